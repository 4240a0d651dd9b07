import ./bench/books
import ./bits { window_size }
import ./plain
import ./tests/jumble { all_pieces, prose }

fn expect_agreement(text: [u8]) { expect scan(text) == plain.scan(text) }

test "the scanners agree on each piece at every place in a block" {
  set_time_limit(120s)
  starts = ["", "a^[", "# ", "<!--", "<a ", "<a \"", "<a b=", "<a b='", "[a](", "[^1]:", "---\n"]
  for before in starts {
    for piece in all_pieces {
      for size in 0..140 {
        expect_agreement(concat([before, prose.bytes[..size], piece, prose]))
      }
    }
  }
}

test "the scanners agree on a jumble of prose and markup" (choices: List<(u8, u8)>) {
  var text = List<u8>()
  for (piece, size) in choices {
    text.extend(all_pieces[piece % all_pieces.size])
    if size >= 128 { text.extend(prose.bytes[..size - 128]) }
  }

  expect_agreement(text + prose.bytes)
}

test "the scanners agree on a long jumble whose markup is mostly closed" (seed: u64) {
  expect_agreement(jumble.manuscript(seed, 10_000))
}

test "the scanners agree on the books that are timed" {
  size = 100_000
  expect_agreement(each(books.novel(size), books.wrapped_novel(size), books.scholarly_book(size)))
}

test "the scanners agree on the books with labelled notes" {
  expect_agreement(books.labelled_book(each(books.Placement.all), 100_000))
}

test "the scanners agree on each piece at every place near the end of a window" {
  set_time_limit(120s)
  filler = prose.repeat(20).bytes
  for piece in all_pieces {
    for size in window_size - piece.size - 2..window_size + 2 {
      expect_agreement(concat([filler[..size], piece, prose]))
      expect_agreement(concat(["[^[", filler[3..size], piece, "]](a)", prose]))
    }
  }
}

test "the counts are the same in any number of parts" (seed: u64, count: u8) {
  text = jumble.manuscript(seed, 3000)
  expect scan_in_parts(text, count) == plain.scan(text)
}

test "the counts are the same when markup is open at a cut" {
  opener = each("", "# ", "[", "^[", "<a ", "<a \"", "<a b='", "<!--", "[a](", "[^1]:")
  lines = each(
    "a\n",
    "a\n\n",
    "a\n\n\t",
    "[^1]: a\n",
    "\n<!-- a\n\n-->\n\n\ta\n",
    "[^1]\n\n# a\n",
    "> a\n>\n",
    "a\r",
    "a\r\n",
    "a ",
    "# a\n",
  ).repeat(100)
  text = "# One\n\n{opener}{lines}{each("", "](b)]\"'-->)\n# Two\n^[c")}"
  expect scan_in_parts(text, each(2, 3, 50, 1000)) == plain.scan(text)
}

test "front matter opens only in the first part, and may run on through the others" {
  lines = each("a\n", "a\n\n", "---\n", "\n---\n").repeat(100)
  text = "{each("---\n", "\u{feff}--- \r\n", "--\n", "")}{lines}{each("", "...\n# One\na <i")}"
  expect scan_in_parts(text, each(1, 2, 3, 50, 1000)) == plain.scan(text)
}

test "the scanners agree on a manuscript that's long enough to be read in parts" {
  long = each(prose.repeat(500), "word ".repeat(20_000)).first_bytes(part_size)
  (opener, closer) = each(("<!--", "-->"), ("", "\n\n<i\n\n"), ("", "\n\n^[a"))
  expect_agreement("# One\n{opener}{long}{closer}")
}
