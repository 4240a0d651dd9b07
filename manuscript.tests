// Body words, footnote words, and characters with and without spaces.
type Numbers = (Int, Int, Int, Int)

fn numbers_of(counted: Counts) -> Numbers {
  (
    counted.body_words,
    counted.footnote_words,
    counted.characters_with_spaces,
    counted.characters_without_spaces,
  )
}

fn numbers(text: Str) -> Numbers { numbers_of(count(text)) }

test "words are separated by white space" {
  expect numbers("") == (0, 0, 0, 0)
  expect numbers(" \n\t\n") == (0, 0, 0, 0)
  expect numbers("Call me Ishmael.") == (3, 0, 16, 14)
  expect numbers("well-known—isn't it") == (2, 0, 19, 18)
  expect numbers("café\u{a0}“naïve” 😀") == (3, 0, 14, 12)
}

test "the white space between two words prints as one space" {
  expect numbers(each("a b", "  a   b  ", "a\tb", "a\nb\n", "a \r\n b", "a\rb")) == (2, 0, 3, 2)
}

test "there's no space between paragraphs" {
  expect numbers(each("a\n\nb", "a \n \t\n\n b", "a\r\n\r\nb", "a\r\rb")) == (2, 0, 2, 2)
}

test "a word with emphasis in its middle is counted once" {
  expect numbers(each("un*believ*able", "un_believ_able", "**un**believable")) == (1, 0, 12, 12)
}

test "emphasized words are counted, and markers aren't" {
  expect numbers("a *very good* book") == (4, 0, 16, 13)
  expect numbers("one\n\n* * *\n\ntwo") == (2, 0, 6, 6)
}
