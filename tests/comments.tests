// Comments, <!-- text -->.

import manuscript { Markup }
import ./helpers { numbers, refusal }

test "comments are ignored" {
  expect numbers(
    each("a <!-- x --> b", "a <!----> b", "a <!-- <i> - -> -- > \" ---> b", "a <!-- x\n\ny --> b")
  ) == (2, 0, 3, 2)
  expect numbers("mid<!-- x -->word") == (1, 0, 7, 7)
}

test "a comment may hold part of an opener" {
  inner = each("<", "<! ", "<!- ", "<!-x", "<-- ", "<!DOCTYPE x>", "< !-- ", "<!-> ")
  expect numbers("a <!-- {inner}--> b") == (2, 0, 3, 2)
}

test "an unclosed comment is reported with its line and the counts before it" {
  rest = each("<!--", "<!-->", "<!-- three\n\n<i>four</i> --")
  expect refusal("one <!-- a\r\nb -->\r\ntwo {rest}") == (Markup.comment, 3, (2, 0, 7, 6))
}

test "an unclosed comment isn't closed by a later comment's -->" {
  rest = each("<!---->", "<<!-- b -->", "a\n\n# Two\n\nthree <!-- b --> four", "<!-- b --> c -->")
  expect refusal("one\ntwo <!-- {rest}") == (Markup.comment, 2, (2, 0, 7, 6))
}
