// Makes random manuscripts for comparing the scanners. Most of their markup is closed, so that the
// scan goes on to the end, but any piece may be followed by any other.

import random

// Single signs, and every kind of white space and of character that's read specially.
const pieces: List<Text> = [
  " ",
  "  ",
  "\t",
  "\u{b}",
  "\u{c}",
  "\u{1}",
  "\n",
  "\r",
  "\r\n",
  "\n\n",
  "\n\n\t",
  "\n\n   ",
  "\r\r",
  "\r\n \r\n",
  "\n# ",
  "\n#",
  "\n ## ",
  "\n# # #\n",
  "#",
  "\na",
  "*",
  "_",
  "\\",
  "^",
  "[",
  "[^",
  "]",
  "(",
  ")",
  ">",
  "\n>",
  "\n> > ",
  "\n>\n",
  "\"",
  "'",
  "=",
  ":",
  "-",
  "-->",
  "\n---",
  "\n...\n",
  "é",
  "à",
  "£",
  "“",
  "…",
  "た",
  "😀",
  "\u{85}",
  "\u{a0}",
  "\u{1680}",
  "\u{2003}",
  "\u{200b}",
  "\u{2028}",
  "\u{202f}",
  "\u{205f}",
  "\u{3000}",
  "\u{feff}",
]

// These are likely to leave some markup unclosed.
const openers: List<Text> = [
  "^[", "](", "<", "<i", "<!", "<!-", "<!--", "<i\n# >", "<a b='>", "[a](\r## )",
]

const closed_markup: List<Text> = [
  "<i>",
  "</i>",
  "<br>",
  "</P>",
  "<hr/>",
  "<pre>",
  "<blockquote a>",
  "<h1\u{a0}a>",
  "<t\u{feff}d>",
  "<li\r\n>",
  "<?x?>",
  "<!x>",
  "<!->",
  "<a b=\"c\"\r\nd>",
  "<a b=\"c\n#d #e\">",
  "<a b=\">\">",
  "<a b=\"<\">",
  "<a b='\"' c=\"='\">",
  "<a b='>'>",
  "<a b =\u{a0}'<'>",
  "<a b=\n'c'>",
  "<a b=c's>",
  "< ",
  "<3",
  "<!---->",
  "<!-- a <b> -->",
  "\n\n<!-- a -->",
  "<!-->-->",
  "<!-- <!- <-->",
  "<!--\n\n# a -->",
  "<!-- \"a\nb\" -->",
  "<!-- -\u{feff}-> a -->",
  "<\u{feff}i>",
  "[a](b)",
  "[a b](c_(d))",
  "[a\nb](#c\n[d)",
  "[]()",
  "[sic]",
  "[a]\u{feff}(b)",
  "^[a b]",
  "^[]",
  "^[a [b](c) *d* <i>e ^[f] \\] g]",
  "^\u{feff}[a]",
  "[^1]",
  "[^é*]",
  "[\u{feff}^1\u{feff}]",
  "[^[a]",
  "\n[^1]",
  "\n[^1]:",
  "\n\n [^é*]: ",
  "\\*",
  "\\\\",
  "\\[",
  "\\<",
  "\\^[",
  "\\par",
  "\\a\u{feff}b",
  "\\“",
  "\\ ",
]

pub const all_pieces = pieces + openers + closed_markup

pub const prose = "The “whale” rose,\nand  we rowed\r\non. ".repeat(6)

// Each manuscript has its own density of markup, and its own chance of leaving some unclosed.
pub fn manuscript(seed: u64, size: Size) -> List<u8> {
  var text = List<u8>(), rng = random.new(seed)
  longest_prose = [1, 8, 60, prose.size][rng.below(4)]
  rarity = [30, 1000, 1_000_000][rng.below(3)]
  if rng.below(8) == 0 {
    text.extend(["---", "---\n", "\u{feff}--- \r\n"][rng.below(3)])
  }

  while text.size < size {
    match rng.below(20) {
      _ if rng.below(rarity) == 0 => text.extend(openers[rng.below(openers.size)])
      0 => text.push(u8(0x80 + rng.below(0x80)))  // The scanners also agree on broken UTF-8.
      1 => text.extend(" ^[a {prose.first_bytes(rng.below(prose.size))}b]")
      2 => text.extend(" [a](b{"/c".repeat(rng.below(80))})")
      3..=9 => text.extend(closed_markup[rng.below(closed_markup.size)])
      else => text.extend(pieces[rng.below(pieces.size)])
    }

    start = rng.below(longest_prose)
    text.extend(prose.bytes[start..start + rng.below(longest_prose - start)])
  }

  text
}
