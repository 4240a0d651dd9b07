// Footnotes, ^[text].

import manuscript { Markup }
import ./helpers { numbers, refusal }

test "a footnote's text is counted only as footnote words" {
  expect numbers("one^[two three] four") == (2, 2, 8, 7)
  expect numbers("one ^[ two\nthree ]^[four](five)") == (2, 3, 10, 9)
  expect numbers("^[] ^[ * ]") == (0, 0, 0, 0)
}

test "a word with a footnote in its middle is counted once" {
  expect numbers("un^[a b]done") == (1, 2, 6, 6)
}

test "a footnote can hold other markup, and be in a link" {
  expect numbers(`a^[teh [sic] [ma*p*](x]y) \] <!-- ] --> <a b]>end] b`) == (2, 5, 3, 2)
  expect numbers("[a^[b] c](x)") == (2, 1, 3, 2)
  expect numbers("a^[b ^[c] d] e") == (2, 3, 3, 2)
}

test "a ^ that doesn't open a footnote is printed" {
  expect numbers(`x^2 ^^[a] \^[b] ^`) == (4, 1, 12, 9)
}

test "an unclosed footnote is reported, and counted to the end of its paragraph" {
  rest = each("", "\n\nfive] six")
  expect refusal("one\ntwo^[three\n<i>four{rest}") == (Markup.footnote, 2, (2, 2, 7, 6))
}

test "an unclosed tag in a footnote is reported before the footnote is" {
  expect refusal("one^[two\nthree <i four] five") == (Markup.tag, 2, (1, 2, 3, 3))
}
