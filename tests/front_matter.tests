// Front matter, between two --- lines at the top of a manuscript.

import manuscript { Counts, Markup, Report, Unclosed, count }
import ./helpers { numbers, outline, refusal, unclosed_in }

test "front matter isn't counted, and lines are still numbered from the top" {
  expect outline(count("---\ntitle: The Whale\nauthor: H. M.\n---\n\n# One\nCall me Ishmael."))
    == [("One", 6, (4, 0, 19, 17))]
  expect outline(count("---\nabstract: |\n  one\n\n  ---\n  two\n...\na b"))
    == [("(none)", 1, (2, 0, 3, 2))]
}

test "markup in front matter opens nothing, and is no mark or note" {
  expect outline(count("---\nnote: x<y ^[a [^1] <!--\n---\n# A\n[^1]: b"))
    == [("A", 4, (1, 1, 1, 1))]
  expect numbers("---\n{each("[^1]: a\n", "[a", "a\\", "[a](")}\n---\n    b](c)") == (1, 0, 5, 5)
}

test "front matter may be empty, and its closing line may end the manuscript" {
  expect count("---\n{each("---", "...")}{each("", " \t", "\n", "\r")}").chapters.is_empty()
}

test "the lines around front matter may have any white space after them, and any line ending" {
  expect numbers("\u{feff}--- \r\na: b\r\n--- \r\nc") == (1, 0, 1, 1)
  line_end = each("", "\t ", "\u{a0}\u{2003}", "\u{feff}") + each("\n", "\r\n", "\r")
  expect numbers("---\na: b\n{each("---", "...", "-\u{feff}--")}\nc".replace("\n", line_end))
    == (1, 0, 1, 1)
}

test "only a line that's exactly --- or ... closes front matter" {
  line =
    each("-", "--", "----", "..", "....", "--.", "..-", " ---", "\t...", "--- a", "- --", "---<i>")
  expect numbers("---\n{line}\na\n---\nb") == (1, 0, 1, 1)
  expect refusal("---\n{line}") == (Markup.front_matter, 1, (0, 0, 0, 0))
}

test "after front matter, a --- line is text" {
  expect numbers("---\na: b\n---\nc\n\n---\n\nd") == (3, 0, 5, 5)
  expect numbers("---\n---\n---\na\n...") == (3, 0, 9, 7)
}

test "only a first line that's exactly --- opens front matter" {
  expect numbers("a\n---\nb\n---") == (4, 0, 11, 8)
  first = each("\n---", " ---", "...", "*---", "<i>---", "---<i>", "-*--", `\---`)
  expect numbers("{first}\na\n---") == (3, 0, 9, 7)
  expect numbers("----\na\n---") == (3, 0, 10, 8)
  expect numbers("--\na\n---") == (3, 0, 8, 6)
  expect numbers(each("--- a\n---", "--- -\n---", "- ---\n---")) == (3, 0, 9, 7)
  expect numbers(each("---", "--- ")) == (1, 0, 3, 3)
}

test "front matter with no closing line is reported at its first -" {
  (start, offset) = each(("", 0), ("\u{feff}", 3))
  unclosed = unclosed_in("{start}---\n{each("title: x\n", "", "a <i\n\nb")}")
  before = Report { chapters: [], total: Counts {} }
  expect unclosed == Unclosed { markup: :front_matter, line: 1, offset, before }
  expect "{unclosed}" == "line 1: unclosed front matter"
}

test "front matter that's left open isn't closed by a scene break in a chapter" {
  heading = each("\n# One", "# One", "  #\tOne", "# # *")
  text = "---\ntitle: x\n{heading}\na\n\n{each("---", "...")}\n\nb\n# Two"
  expect refusal(text) == (Markup.front_matter, 1, (0, 0, 0, 0))
}

test "a # that wouldn't begin a chapter is an ordinary setting" {
  line =
    each("#a", "#", "# ", "## a", "## # a", "  ### a", "a: b # c", "- # a", "--- # a", "#- # a")
  expect outline(count("---\n{line}\n---\n# One")) == [("One", 4, (1, 0, 3, 3))]
}

test "unclosed markup after front matter is placed from the top of the manuscript" {
  text = "---\na: b\n---\nc <i"
  expect refusal(text) == (Markup.tag, 4, (1, 0, 1, 1))
  expect count(text) fails Unclosed { offset: 15, .. }
}
