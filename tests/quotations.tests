// Block quotations, whose lines start with >.

import manuscript { Markup, Unclosed, count }
import ./helpers { numbers, outline, refusal }

test "a > at the start of a line prints nothing" {
  expect numbers("> one two\n> three four\n>\n> five") == (5, 0, 22, 19)
  expect numbers("> > a^[b\n>> c] d") == (2, 2, 3, 2)
  expect outline(count("> # T")) == [("(none)", 1, (2, 0, 3, 2))]
  expect numbers(`\> a > b`) == (4, 0, 7, 4)
  expect numbers("<i\n>a") == (1, 0, 1, 1)
}

test "a line of nothing but > signs is blank" {
  text = "> a^[b\n>\n> c]"
  expect refusal(text) == (Markup.footnote, 1, (1, 1, 1, 1))
  expect count(text) fails Unclosed { offset: 3, .. }
}

test "any other > is printed" {
  expect numbers("{each("*", "<i>", "<!-- a -->", "<i\n>", "[^1]", `\par`, "> *")} > a")
    == (2, 0, 3, 2)
  expect numbers(each("# > a", "> \\> a")) == (2, 0, 3, 2)
}

test "no note starts after a >, and it's no indent" {
  expect numbers("> [^1]: a") == (2, 0, 3, 2)
  expect numbers("[^1]: a\n\n{each(">    ", ">\t", "  >  ")}b") == (1, 1, 1, 1)
  expect numbers("[^1]: a\n{each("> ", ">\n\t", "\n> >\n    ", "\n    > ")}b") == (0, 2, 0, 0)
}

test "a line with a > isn't blank in a tag, a comment, a target or front matter" {
  expect numbers(each("a [b](\n>\n)", "a <i c='\n>\n'>b", "a <i\n>\nb", "a <!--\n>\n-->b"))
    == (2, 0, 3, 2)
  expect numbers("---\n> # a\n> ---\n---\nb") == (1, 0, 1, 1)
}
