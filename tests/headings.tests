// Headings, the chapters that they start, and the scene breaks that look like them.

import manuscript { Markup, Unclosed, count }
import ./helpers { numbers, numbers_of, outline, refusal, unclosed_in }

test "each chapter is counted by itself, with its heading" {
  line_end = each("\n", "\r\n", "\r")
  report = count("# One\na b^[c]\n## Part\nd\n\n  #\u{a0}*Two* \ne".replace("\n", line_end))
  expect outline(report) == [("One", 1, (5, 1, 11, 10)), ("*Two*", 6, (2, 0, 4, 4))]
  expect numbers_of(report.total) == (7, 1, 15, 14)
}

test "text before the first heading is a chapter only if it prints something" {
  expect outline(count("For Ann\n# A")) == [("(none)", 1, (2, 0, 7, 6)), ("A", 2, (1, 0, 1, 1))]
  expect outline(count("<!-- draft -->\n# A")) == [("A", 2, (1, 0, 1, 1))]
  expect outline(count("\u{feff}# A\n# *")) == [("A", 1, (1, 0, 1, 1)), ("*", 2, (0, 0, 0, 0))]
  expect count("").chapters.is_empty()
}

test "a title has no byte-order mark, and is trimmed without it" {
  heading = each("#% One", "# O%ne %").replace("%", "\u{feff}")
  expect outline(count(heading)) == [("One", 1, (1, 0, 3, 3))]
}

test "a title may start with # signs" {
  expect outline(count("a\n#  ## #b c"))
    == [("(none)", 1, (1, 0, 1, 1)), ("## #b c", 2, (3, 0, 7, 5))]
  expect numbers("[^1]: a\n## # b\nc") == (3, 1, 4, 3)
  expect refusal("a^[b\n# # c]") == (Markup.footnote, 1, (1, 1, 1, 1))
}

test "what would close some markup is a title too, so its chapter isn't lost" {
  (opener, closer, markup) =
    each(("b<i", ">", Markup.tag), ("[b](", ")", Markup.link_target), ("b^[", "]", Markup.footnote))
  expect refusal("{opener}\n{each("# ", "# # ", "## #")}{closer}") == (markup, 1, (1, 0, 1, 1))
}

test "a heading is one even if its title starts with unclosed markup" {
  text = "a\n# {each("<i", "<!--")}"
  expect count(text) fails Unclosed { line: 2, offset: 4, .. }
  expect outline(unclosed_in(text).before)
    == [("(none)", 1, (1, 0, 1, 1)), (text[4..], 2, (0, 0, 0, 0))]
}

test "a # that doesn't begin a heading is printed" {
  expect outline(count("a # b\n#1\n###\r\n\\# c\n#")) == [("(none)", 1, (8, 0, 18, 11))]
}

test "a line of nothing but # signs and white space isn't a heading" {
  expect outline(count("# One\na b\n\n# # #\n\nc d")) == [("One", 1, (8, 0, 14, 10))]
  expect outline(count("# One\na b\n\n# \n\nc d")) == [("One", 1, (6, 0, 10, 8))]
  expect outline(count("# # x\na")) == [("# x", 1, (3, 0, 4, 3))]
}

test "a line of # signs doesn't end a footnote or front matter" {
  expect numbers("a^[b\n# #\nc]") == (1, 4, 1, 1)
  expect numbers("---\n# #\n---\na") == (1, 0, 1, 1)
}

test "a heading in a comment isn't a chapter" {
  expect outline(count("# A\n<!--\n# B\n-->\nb")) == [("A", 1, (2, 0, 2, 2))]
}

test "a heading's footnote can run on to the next line" {
  expect numbers("# A^[b\nc] d\ne") == (3, 2, 4, 3)
  expect numbers("# A^[b <i\n>[c](\n)] d\ne") == (3, 2, 4, 3)
}

test "a heading ends a footnote that's still open" {
  expect refusal("a^[b\n# C]") == (Markup.footnote, 1, (1, 1, 1, 1))
}

test "a heading ends a tag or a link's target that's still open" {
  (opener, markup) =
    each(("b<i", Markup.tag), (`b<i c="`, Markup.tag), ("[b](", Markup.link_target))
  heading = each("\n# ", "\r\n  ##\t")
  expect refusal("a\n{opener}{heading}Two\n\"c\" > 1) \"d > e") == (markup, 2, (2, 0, 3, 2))
}

test "a # that doesn't begin a heading doesn't end a tag or a link's target" {
  inner = each(" # ", "\n#fff ", "\n##\n", "\n#", "\nx # ", "\n#- # ")
  expect numbers(each("a <i{inner}>b", "a <i c=\"{inner}\">b", "a [b]({inner})")) == (2, 0, 3, 2)
}

test "a tag or a link's target that opens in a heading has to close on that line" {
  (opener, markup) = each(("b<i", Markup.tag), ("[b](", Markup.link_target))
  expect refusal("{each("#", "##")} A {opener}\nc > 1) d") == (markup, 1, (2, 0, 3, 2))
}
