// Links, [text](target), and other square brackets.

import manuscript { Markup }
import ./helpers { numbers, refusal }

test "a link's text is counted, and its target isn't" {
  expect numbers(`see [the *old* map](https://example.com/a_(b) "A title").`) == (4, 0, 16, 13)
  expect numbers("un[believ](x)able") == (1, 0, 12, 12)
  expect numbers("a [<img src=x>](y) b") == (2, 0, 3, 2)
  expect numbers("[a [sic] b](x)") == (3, 0, 9, 7)
}

test "brackets that aren't a link are printed" {
  expect numbers("teh [sic] (really)") == (3, 0, 18, 16)
  expect numbers("a](b) [c") == (2, 0, 8, 7)
  expect numbers("[a\n\nb](c)") == (2, 0, 7, 7)
  expect numbers("[]") == (1, 0, 2, 2)
}

test "an unclosed link target is reported" {
  rest = each("", "x(y) three", "x\n\nthree)")
  expect refusal("one\n[two]({rest}") == (Markup.link_target, 2, (2, 0, 7, 6))
}
