// Labelled notes, [^label]: text, and where each starts and ends.

import manuscript { Markup, count }
import ./helpers { numbers, outline, refusal }

test "a labelled note's text is counted only as footnote words" {
  expect numbers("The train was late.[^1]\n\n[^1]: It had been late every day since 1987.")
    == (4, 8, 19, 16)
  opening = each("[^1]: ", "[^1]:", " \t\u{a0}[^é*]:\n", "[\u{feff}^1]\u{feff}:")
  expect numbers("a{each("\n", "\r\n", "\r", "\n\n")}{opening}b\nc") == (1, 2, 1, 1)
  expect numbers("[^1]:") == (0, 0, 0, 0)
}

test "only a line that begins with a label and a : starts a note" {
  expect numbers(each("*[^1]: a", "<i>[^1]: a", "[^1][^2]: a", "[^1] : a", "[^1]*: a"))
    == (2, 0, 3, 2)
  expect numbers(each(`\[^1]: a`, "[^^]: a")) == (2, 0, 7, 6)
}

test "no note starts in a tag, a comment, a target or a footnote" {
  expect numbers(each("a<i\n[^1]: b>", "a<!--\n\n[^1]: b-->", "[a](\n[^1]: b)")) == (1, 0, 1, 1)
  expect numbers("a^[b\n[^1]: c] d") == (2, 3, 3, 2)
}

test "a note's markup is read as a footnote's is" {
  expect numbers("a[^1]\n[^1]: *See* [map](x)<br>b<!-- c d --> ^[e] [^2] f]") == (1, 6, 1, 1)
  line =
    each("^[b", "] ", "[^2]", "[^2](b c)", "[^[b", "[^2]b", "[^2", "b[^2]:", "#b", "<!--\n\n-->b")
  expect numbers("[^1]: a{each(" ", "\n")}{line} c") == (0, 3, 0, 0)
  expect numbers("[^1]: [^2]: # a") == (0, 3, 0, 0)
}

test "a note ends the paragraph or the note before it, and ends with its own paragraph" {
  expect numbers("[a\n[^1]: b](c d)\n[^2]:e\n\nf") == (2, 3, 3, 3)
  expect numbers("[^1]: [a\n\nb](c)") == (1, 1, 5, 5)
}

test "a paragraph that starts with a tab or four spaces is more of the note before it" {
  expect numbers("a[^n]\n\n[^n]: one\ntwo\n\n    three four\n\n\tfive\n\n  back") == (2, 5, 5, 5)
  gap = each("\n\n", "\r\n\r\n", "\r\r", "\n  \n\n", "\n\n\t\n\u{a0}\n")
  indent = each("\t", "    ", "      ", "\t\u{a0}", "  \u{feff}  ")
  expect numbers("[^1]: [a{gap}{indent}b](c d)\n^[e]") == (0, 4, 0, 0)
}

test "any other paragraph after a note is body, and so are those after that" {
  gap = each("\n\n", "\n    \n", "\n\n\t\n")
  start = each("", "   ", " \t", "   \t", "\u{a0}    ", "\u{2003}".repeat(4), "\u{b}", "<i>    ")
  expect numbers("[^1]: a{gap}{start}b^[c]\n\n    d") == (2, 2, 2, 2)
}

test "a heading ends a note" {
  expect outline(count("# A\n[^1]: b\n{each("*", "")}\n{each("", "    ", "\t")}# C\n\n    d"))
    == [("A", 1, (1, 1, 1, 1)), ("C", 4, (2, 0, 2, 2))]
  expect numbers("[^1]: a\n## B\nc") == (2, 1, 2, 2)
}

test "lines of comments after a note's paragraph don't decide whether it goes on" {
  note = "a[^1]\n\n[^1]: One.\n\n"
  expect numbers("{note}<!-- c -->\n\n    Two more words.") == (1, 4, 1, 1)
  expect numbers("{note}    <!-- c\n\nd -->\nBody text.") == (3, 1, 11, 10)
  expect numbers("{note}<!-- c\n    d -->    Body text.") == (3, 1, 11, 10)
}

test "a line with more than comments decides by the indent of the line where they began" {
  comments = each("<!-- a -->", "<!--\n\ta\n--> <!---->", "<\u{feff}!--\n    -->\t")
  rest = each("b", "<i>b", "<!x>b", "<!->b", "<", ">", "#", `\*`)
  expect numbers("[^1]: a\n\n{comments}{rest}") == (1, 1, 1, 1)
  expect numbers("[^1]: a\n\n    {comments}{rest}") == (0, 2, 0, 0)
}

test "a line with a tag, or with a > and a comment, isn't passed over" {
  line = each("<i>", "<!x>", "<!---->*", "> <!---->")
  expect numbers("[^1]: a\n\n{line}\n\n    b") == (1, 1, 1, 1)
  expect numbers("[^1]: a\n\n\t{line}\nb") == (0, 2, 0, 0)
}

test "a heading or a note may follow the comments after a note" {
  expect outline(count("[^1]: a\n\n<!-- b -->\n{each("", "\t")}[^2]: c\n\n\t<!---->\n# D"))
    == [("(none)", 1, (0, 2, 0, 0)), ("D", 7, (1, 0, 1, 1))]
}

test "a comment that's left open after a note is reported" {
  expect refusal("[^1]: a\n\n<!---->\n<!-- b\n\n# C") == (Markup.comment, 4, (0, 1, 0, 0))
}

test "markup that's left open in a note is reported, with the note's words so far" {
  (opener, markup) =
    each(("c<i", Markup.tag), ("c<!--", Markup.comment), ("[^c](", Markup.link_target))
  expect refusal("a\n[^1]: b\n{opener} d{each("", "\n\n    e")}") == (markup, 3, (1, 2, 1, 1))
}
