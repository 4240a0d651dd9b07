import ./tests/helpers { footnote_words, numbers, numbers_of, outline, refusal, unclosed_in }

test "words are separated by white space" {
  expect numbers("") == (0, 0, 0, 0)
  expect numbers(" \n\t\n") == (0, 0, 0, 0)
  expect numbers("Call me Ishmael.") == (3, 0, 16, 14)
  expect numbers("well-known—isn't it") == (2, 0, 19, 18)
  expect numbers("café\u{a0}“naïve” 😀") == (3, 0, 14, 12)
}

test "the white space between two words prints as one space" {
  expect numbers(each("a b", "  a   b  ", "a\tb", "a\nb\n", "a \r\n b", "a\rb")) == (2, 0, 3, 2)
}

test "there's no space between paragraphs" {
  expect numbers(each("a\n\nb", "a \n \t\n\n b", "a\r\n\r\nb", "a\r\rb")) == (2, 0, 2, 2)
}

test "unclosed markup has an offset in bytes, and a message" {
  expect count("é\n<i") fails Unclosed { offset: 3, .. }
  expect "{unclosed_in("é\n<i")}" == "line 2: unclosed tag"
}

test "a mark prints nothing, and splits no word" {
  expect numbers("un[^{each("1", "a*b_", "é語", "#(:)>", "*", "a\u{feff}")}]done") == (1, 0, 6, 6)
  expect numbers(each("[sic][^1][^2]", "[sic]\u{feff}[\u{feff}^1]")) == (1, 0, 5, 5)
  expect numbers(each("a [^1] b", "a\n[^1]\nb", "[a[^1] b](x)", `a \par[^1]b`)) == (2, 0, 3, 2)
  expect numbers(each("# a[^1]", "## [^1] a", "a[^1]")) == (1, 0, 1, 1)
  expect numbers(`a\\[^1]`) == (1, 0, 2, 2)
}

test "what follows a mark is ordinary text" {
  expect numbers("a[^1](b)") == (1, 0, 4, 4)
  expect numbers("so[^1]: yes") == (2, 0, 7, 6)
  expect numbers("[^1]# a") == (2, 0, 3, 2)
}

test "a [^ with no label and ] after it is counted as any other text" {
  expect numbers(each("a[^b c]", "a[^b\nc]", "a[^b\u{a0}c]", "a[^b<br>c]")) == (2, 0, 7, 6)
  expect numbers(each("a[^]", "a[^\u{feff}]", "a[^b", "a[^*b_", "a[^<i>b")) == (1, 0, 4, 4)
  expect numbers(each("a[^b^]", "a[^b[]", `a[^b\!]`, "a[^b<]", "a[*^b*c]")) == (1, 0, 6, 6)
  expect numbers("[^b c](x)") == (2, 0, 4, 3)
  expect numbers("[^[a b]c](x)") == (1, 2, 1, 1)
  expect numbers("[^a[^1]b]") == (1, 0, 5, 5)
}

test "there's no mark after a backslash, in a footnote or in hidden text" {
  expect numbers(`a\[^1]`) == (1, 0, 5, 5)
  expect numbers(each("a^[b [^1] c]", "a^[b [^1](x y) c]", "a^[^1 b c]")) == (1, 3, 1, 1)
  expect numbers(each("a<i [^1>b]", "a<!--[^1-->b]", "[a]([^1)b]")) == (1, 0, 3, 3)
}

test "the chapters before unclosed markup are kept" {
  unclosed = unclosed_in("# A\n# B\nb <!--\n# C")
  expect unclosed.line == 3 and unclosed.before == count("# A\n# B\nb ")
}

test "the message says which markup is unclosed" {
  (text, name) = each(("<!--", "comment"), ("[a](", "link target"), ("^[", "footnote"))
  expect "{unclosed_in(text)}" == "line 1: unclosed {name}"
}

test "a labelled note's text is counted only as footnote words" {
  expect numbers("The train was late.[^1]\n\n[^1]: It had been late every day since 1987.")
    == (4, 8, 19, 16)
  opening = each("[^1]: ", "[^1]:", " \t\u{a0}[^é*]:\n", "[\u{feff}^1]\u{feff}:")
  expect numbers("a{each("\n", "\r\n", "\r", "\n\n")}{opening}b\nc") == (1, 2, 1, 1)
  expect numbers("[^1]:") == (0, 0, 0, 0)
}

test "a note ends the paragraph or the note before it, and ends with its own paragraph" {
  expect numbers("[a\n[^1]: b](c d)\n[^2]:e\n\nf") == (2, 3, 3, 3)
  expect numbers("[^1]: [a\n\nb](c)") == (1, 1, 5, 5)
}

test "a paragraph that starts with a tab or four spaces is more of the note before it" {
  expect numbers("a[^n]\n\n[^n]: one\ntwo\n\n    three four\n\n\tfive\n\n  back") == (2, 5, 5, 5)
  gap = each("\n\n", "\r\n\r\n", "\r\r", "\n  \n\n", "\n\n\t\n\u{a0}\n")
  indent = each("\t", "    ", "      ", "\t\u{a0}", "  \u{feff}  ")
  expect numbers("[^1]: [a{gap}{indent}b](c d)\n^[e]") == (0, 4, 0, 0)
}

test "any other paragraph after a note is body, and so are those after that" {
  gap = each("\n\n", "\n    \n", "\n\n\t\n")
  start = each("", "   ", " \t", "   \t", "\u{a0}    ", "\u{2003}".repeat(4), "\u{b}", "<i>    ")
  expect numbers("[^1]: a{gap}{start}b^[c]\n\n    d") == (2, 2, 2, 2)
}

test "lines of comments after a note's paragraph don't decide whether it goes on" {
  note = "a[^1]\n\n[^1]: One.\n\n"
  expect numbers("{note}<!-- c -->\n\n    Two more words.") == (1, 4, 1, 1)
  expect numbers("{note}    <!-- c\n\nd -->\nBody text.") == (3, 1, 11, 10)
  expect numbers("{note}<!-- c\n    d -->    Body text.") == (3, 1, 11, 10)
}

test "a line with more than comments decides by the indent of the line where they began" {
  comments = each("<!-- a -->", "<!--\n\ta\n--> <!---->", "<\u{feff}!--\n    -->\t")
  rest = each("b", "<i>b", "<!x>b", "<!->b", "<", ">", "#", `\*`)
  expect numbers("[^1]: a\n\n{comments}{rest}") == (1, 1, 1, 1)
  expect numbers("[^1]: a\n\n    {comments}{rest}") == (0, 2, 0, 0)
}

test "a line with a tag, or with a > and a comment, isn't passed over" {
  line = each("<i>", "<!x>", "<!---->*", "> <!---->")
  expect numbers("[^1]: a\n\n{line}\n\n    b") == (1, 1, 1, 1)
  expect numbers("[^1]: a\n\n\t{line}\nb") == (0, 2, 0, 0)
}

test "a heading or a note may follow the comments after a note" {
  expect outline(count("[^1]: a\n\n<!-- b -->\n{each("", "\t")}[^2]: c\n\n\t<!---->\n# D"))
    == [("(none)", 1, (0, 2, 0, 0)), ("D", 7, (1, 0, 1, 1))]
}

test "a comment that's left open after a note is reported" {
  expect refusal("[^1]: a\n\n<!---->\n<!-- b\n\n# C") == (Markup.comment, 4, (0, 1, 0, 0))
}

test "only a line that begins with a label and a : starts a note" {
  expect numbers(each("*[^1]: a", "<i>[^1]: a", "[^1][^2]: a", "[^1] : a", "[^1]*: a"))
    == (2, 0, 3, 2)
  expect numbers(each(`\[^1]: a`, "[^^]: a")) == (2, 0, 7, 6)
}

test "no note starts in a tag, a comment, a target or a footnote" {
  expect numbers(each("a<i\n[^1]: b>", "a<!--\n\n[^1]: b-->", "[a](\n[^1]: b)")) == (1, 0, 1, 1)
  expect numbers("a^[b\n[^1]: c] d") == (2, 3, 3, 2)
}

test "a note's markup is read as a footnote's is" {
  expect numbers("a[^1]\n[^1]: *See* [map](x)<br>b<!-- c d --> ^[e] [^2] f]") == (1, 6, 1, 1)
  line =
    each("^[b", "] ", "[^2]", "[^2](b c)", "[^[b", "[^2]b", "[^2", "b[^2]:", "#b", "<!--\n\n-->b")
  expect numbers("[^1]: a{each(" ", "\n")}{line} c") == (0, 3, 0, 0)
  expect numbers("[^1]: [^2]: # a") == (0, 3, 0, 0)
}

test "a heading ends a note" {
  expect outline(count("# A\n[^1]: b\n{each("*", "")}\n{each("", "    ", "\t")}# C\n\n    d"))
    == [("A", 1, (1, 1, 1, 1)), ("C", 4, (2, 0, 2, 2))]
  expect numbers("[^1]: a\n## B\nc") == (2, 1, 2, 2)
}

test "markup that's left open in a note is reported, with the note's words so far" {
  (opener, markup) =
    each(("c<i", Markup.tag), ("c<!--", Markup.comment), ("[^c](", Markup.link_target))
  expect refusal("a\n[^1]: b\n{opener} d{each("", "\n\n    e")}") == (markup, 3, (1, 2, 1, 1))
}

test "a note's words go to the chapter of its mark" {
  notes = "[^z]: one\n[^x]: two words\n[^y]: three more words\n[^Z]: stray"
  report = count("# One\na[^x] b[^y]\n# Two\nc[^z]\n# Notes\n{notes}")
  expect outline(report)
    == [("One", 1, (3, 5, 6, 5)), ("Two", 3, (2, 1, 4, 4)), ("Notes", 5, (1, 1, 5, 5))]
  expect numbers_of(report.total) == (6, 7, 15, 14)
}

test "each chapter can start again from the same label" {
  expect outline(count("# A\nx[^1]\n[^1]: one\n# B\ny[^1]\n[^1]: two words"))
    == [("A", 1, (2, 1, 2, 2)), ("B", 4, (2, 2, 2, 2))]
}

test "any other note is counted once, for the latest mark before it or else where it stands" {
  expect footnote_words("# A[^1]\n# B[^1][^1]\n# C\n[^1]: a\n# D[^1]") == [0, 1, 0, 0]
  expect footnote_words("# A[^1]\n# B\n[^1]: a\n# C\n[^1]: b\n\n\tc") == [3, 0, 0]
  expect footnote_words("# A\n[^1]: a\n# B\n[^1]: b c\n# C[^1][^2]") == [1, 2, 0]
}

test "a label's notes pair off with the chapters that cite it, if there are as many" {
  notes = "[^1]: one\n[^1]: two words"
  expect outline(count("# A\na[^1]\n# B\nb[^1]\n# Notes\n{notes}"))
    == [("A", 1, (2, 1, 2, 2)), ("B", 3, (2, 2, 2, 2)), ("Notes", 5, (1, 0, 5, 5))]
  expect outline(count("# A\na[^1] a[^1]\n# B\nb[^1]\n## Notes\n{notes}"))
    == [("A", 1, (3, 1, 4, 3)), ("B", 3, (3, 2, 7, 7))]
}

test "a note that pairs off may stand before its mark" {
  expect footnote_words("# A\na[^1]\n\n[^1]: one\n\n# B\n[^1]: two words\n\nb[^1]") == [1, 2]
  expect footnote_words("# A\n[^1]: one\n# B\nb[^1]") == [0, 1]
  expect footnote_words("# A\na[^1]\n# B\nb[^1]\n[^1]: two words") == [0, 2]
}

test "the text before the first heading pairs off as a chapter" {
  expect footnote_words("[^1]\n# A[^1]\n[^1]: a\n[^1]: b c") == [1, 2]
}

test "only the marks and notes before unclosed markup pair off" {
  (text, words) = each(
    ("# A[^1]\n# B[^1]\n[^1]: a <i\n\n[^1]: b c", [0, 1]),
    ("# A[^1]\n# B[^1]\n[^1]: a\n[^1]: b c <i\n\n# C[^1]", [1, 2]),
  )
  expect unclosed_in(text).before.chapters.map(chapter => chapter.counts.footnote_words) == words
}

test "a label is cited only by a mark" {
  other = each("^[[^1]]", "<i [^1]>", "<!--[^1]-->", "[]([^1])", `\[^1]`, "[^2]: [^1]\n[^1]")
  expect footnote_words("# A\n[a[^1]](x)\n# B\n{other}\n# C\n[^1]: a")[0] == 1
}

test "labels match only if they have the same characters" {
  (mark, note) = each(("a", "A"), ("é", "è"), ("a", "a*"), ("1", "01"), ("ab", "a"), ("😀", "😁"))
  expect footnote_words("# A[^{mark}]\n# B\n[^{note}]: a\n[^{mark}]: b c") == [2, 1]
  expect footnote_words("# A[^\u{feff}a\u{feff}b]\n# B\n[^ab\u{feff}]: a") == [1, 0]
}

test "text before the first heading is a chapter if it gets a note's words" {
  expect outline(count("[^1]\n# A\n[^1]: one\n\n    # B\nc"))
    == [("(none)", 1, (0, 1, 0, 0)), ("A", 2, (1, 0, 1, 1)), ("B", 5, (2, 0, 2, 2))]
  expect outline(count("[^1]\n# A\n{each("[^1]:", "")}")) == [("A", 2, (1, 0, 1, 1))]
}

test "the counts before unclosed markup have a note's words in the chapter that cites it" {
  text = "# A\nx[^1]\n# B\n[^1]: one <i two\n\n[^2]: three"
  expect count(text) fails Unclosed { markup: :tag, line: 4, offset: 24, .. }
  expect outline(unclosed_in(text).before) == [("A", 1, (2, 1, 2, 2)), ("B", 3, (1, 0, 1, 1))]
}

test "each limit in README.md is counted as it says, and so is what to write instead" {
  (written, counted, instead, printed) = each(
    ("[map][m]\n\n[m]: x", (3, 0, 14, 13), "[map](x)", (1, 0, 3, 3)),
    ("a[^1]", (1, 0, 1, 1), "a[^1]\n[^1]: b", (1, 1, 1, 1)),
    ("a\n[^1]: b", (1, 1, 1, 1), "a[^1]\n[^1]: b", (1, 1, 1, 1)),
    ("> 3", (1, 0, 1, 1), `\> 3`, (2, 0, 3, 2)),
    ("x<y and y>z", (1, 0, 2, 2), `x\<y and y>z`, (3, 0, 11, 9)),
    ("(see [map](x and more)", (2, 0, 8, 7), "(see [map](x) and more)", (4, 0, 18, 15)),
    ("he [ . . . ] went", (6, 0, 16, 11), `he \[ . . . ] went`, (7, 0, 17, 11)),
    ("2 * 3 snake_case", (3, 0, 13, 11), `2 \* 3 snake\_case`, (4, 0, 16, 13)),
    (`C:\Users`, (1, 0, 2, 2), `C:\\Users`, (1, 0, 8, 8)),
    ("# A^[b\nc] d", (2, 2, 3, 2), "# A^[b]\nc d", (3, 1, 4, 3)),
    ("![alt](x.png)", (1, 0, 4, 4), `<img src="x.png" alt="alt">`, (0, 0, 0, 0)),
    ("---\na\n\n---\nb", (1, 0, 1, 1), "\n---\na\n\n---\nb", (4, 0, 10, 8)),
    ("---\na\n\n---\nb", (1, 0, 1, 1), "\\---\na\n\n---\nb", (4, 0, 10, 8)),
    ("&amp;", (1, 0, 5, 5), "&", (1, 0, 1, 1)),
    ("<https://example.com>", (0, 0, 0, 0), "https://example.com", (1, 0, 19, 19)),
  )
  expect numbers(written) == counted and numbers(instead) == printed
}

test "gathered notes with one too few or too many all go to the last chapter that cites them" {
  (notes, words) = each((2, [0, 0, 2]), (3, [1, 1, 1]), (4, [0, 0, 4]))
  expect footnote_words("# A[^1]\n".repeat(3) + "[^1]: a\n".repeat(notes)) == words
}

// The rules in proved.stet leave this out.
test "a mark may follow an escaped backslash or ^" {
  expect footnote_words("# A {each(`\\`, `\^`)}[^1]\n# B\n[^1]: a") == [1, 0]
}
