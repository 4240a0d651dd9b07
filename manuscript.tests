// Words, white space, and what a failure tells its caller. Each kind of markup has a file in
// tests/.

import ./tests/helpers { numbers, unclosed_in }

test "words are separated by white space" {
  expect numbers("") == (0, 0, 0, 0)
  expect numbers(" \n\t\n") == (0, 0, 0, 0)
  expect numbers("Call me Ishmael.") == (3, 0, 16, 14)
  expect numbers("well-known—isn't it") == (2, 0, 19, 18)
  expect numbers("café\u{a0}“naïve” 😀") == (3, 0, 14, 12)
}

test "the white space between two words prints as one space" {
  expect numbers(each("a b", "  a   b  ", "a\tb", "a\nb\n", "a \r\n b", "a\rb")) == (2, 0, 3, 2)
}

test "there's no space between paragraphs" {
  expect numbers(each("a\n\nb", "a \n \t\n\n b", "a\r\n\r\nb", "a\r\rb")) == (2, 0, 2, 2)
}

test "unclosed markup has an offset in bytes, and a message" {
  expect count("é\n<i") fails Unclosed { offset: 3, .. }
  expect "{unclosed_in("é\n<i")}" == "line 2: unclosed tag"
}

test "the chapters before unclosed markup are kept" {
  unclosed = unclosed_in("# A\n# B\nb <!--\n# C")
  expect unclosed.line == 3 and unclosed.before == count("# A\n# B\nb ")
}

test "the message says which markup is unclosed" {
  (text, name) = each(("<!--", "comment"), ("[a](", "link target"), ("^[", "footnote"))
  expect "{unclosed_in(text)}" == "line 1: unclosed {name}"
}
