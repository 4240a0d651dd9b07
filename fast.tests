import ./plain

const pieces: List<Text> = [
  " ",
  "  ",
  "\t",
  "\n",
  "\r",
  "\r\n",
  "\n\n",
  "\n# ",
  "\n#",
  "\na",
  "*",
  "_",
  "\\",
  "^",
  "^[",
  "[",
  "]",
  "](",
  ")",
  "<",
  "<i",
  ">",
  "\"",
  "<!--",
  "-",
  "-->",
  "é",
  "“",
  "😀",
  "\u{a0}",
  "\u{2003}",
  "\u{3000}",
  "\u{feff}",
]

const prose = "The “whale” rose,\nand  we rowed\r\non. ".repeat(6)

fn expect_agreement(text: [u8]) { expect scan(text) == plain.scan(text) }

test "the scanners agree on each piece at every place in a block" {
  for before in ["", "a^[", "# ", "<!--", "<a ", "<a \"", "[a]("] {
    for piece in pieces {
      for size in 0..140 {
        expect_agreement(concat([before, prose.bytes[..size], piece, prose]))
      }
    }
  }
}

test "the scanners agree on a jumble of prose and markup" (choices: List<(u8, u8)>) {
  var text = List<u8>()
  for (piece, size) in choices {
    text.extend(pieces[piece % pieces.size])
    if size >= 128 { text.extend(prose.bytes[..size - 128]) }
  }

  expect_agreement(text + prose.bytes)
}
