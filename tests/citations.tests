// Which chapter gets a labelled note's words.

import manuscript { Unclosed, count }
import ./helpers { footnote_words, numbers_of, outline, unclosed_in }

test "a note's words go to the chapter of its mark" {
  notes = "[^z]: one\n[^x]: two words\n[^y]: three more words\n[^Z]: stray"
  report = count("# One\na[^x] b[^y]\n# Two\nc[^z]\n# Notes\n{notes}")
  expect outline(report)
    == [("One", 1, (3, 5, 6, 5)), ("Two", 3, (2, 1, 4, 4)), ("Notes", 5, (1, 1, 5, 5))]
  expect numbers_of(report.total) == (6, 7, 15, 14)
}

test "each chapter can start again from the same label" {
  expect outline(count("# A\nx[^1]\n[^1]: one\n# B\ny[^1]\n[^1]: two words"))
    == [("A", 1, (2, 1, 2, 2)), ("B", 4, (2, 2, 2, 2))]
}

test "a label's notes pair off with the chapters that cite it, if there are as many" {
  notes = "[^1]: one\n[^1]: two words"
  expect outline(count("# A\na[^1]\n# B\nb[^1]\n# Notes\n{notes}"))
    == [("A", 1, (2, 1, 2, 2)), ("B", 3, (2, 2, 2, 2)), ("Notes", 5, (1, 0, 5, 5))]
  expect outline(count("# A\na[^1] a[^1]\n# B\nb[^1]\n## Notes\n{notes}"))
    == [("A", 1, (3, 1, 4, 3)), ("B", 3, (3, 2, 7, 7))]
}

test "a note that pairs off may stand before its mark" {
  expect footnote_words("# A\na[^1]\n\n[^1]: one\n\n# B\n[^1]: two words\n\nb[^1]") == [1, 2]
  expect footnote_words("# A\n[^1]: one\n# B\nb[^1]") == [0, 1]
  expect footnote_words("# A\na[^1]\n# B\nb[^1]\n[^1]: two words") == [0, 2]
}

test "the text before the first heading pairs off as a chapter" {
  expect footnote_words("[^1]\n# A[^1]\n[^1]: a\n[^1]: b c") == [1, 2]
}

test "one label may pair off while another doesn't" {
  notes = "[^1]: x\n[^2]: y y\n[^1]: z z z"
  expect outline(count("# A\na[^1] b[^2]\n# B\nc[^1] d[^2]\n# N\n{notes}"))
    == [("A", 1, (3, 1, 4, 3)), ("B", 3, (3, 5, 4, 3)), ("N", 5, (1, 0, 1, 1))]
}

test "any other note is counted once, for the latest mark before it or else where it stands" {
  expect footnote_words("# A[^1]\n# B[^1][^1]\n# C\n[^1]: a\n# D[^1]") == [0, 1, 0, 0]
  expect footnote_words("# A[^1]\n# B\n[^1]: a\n# C\n[^1]: b\n\n\tc") == [3, 0, 0]
  expect footnote_words("# A\n[^1]: a\n# B\n[^1]: b c\n# C[^1][^2]") == [1, 2, 0]
}

test "a label is cited only by a mark" {
  other = each("^[[^1]]", "<i [^1]>", "<!--[^1]-->", "[]([^1])", `\[^1]`, "[^2]: [^1]\n[^1]")
  expect footnote_words("# A\n[a[^1]](x)\n# B\n{other}\n# C\n[^1]: a")[0] == 1
}

test "labels match only if they have the same characters" {
  (mark, note) = each(("a", "A"), ("é", "è"), ("a", "a*"), ("1", "01"), ("ab", "a"), ("😀", "😁"))
  expect footnote_words("# A[^{mark}]\n# B\n[^{note}]: a\n[^{mark}]: b c") == [2, 1]
  expect footnote_words("# A[^\u{feff}a\u{feff}b]\n# B\n[^ab\u{feff}]: a") == [1, 0]
}

test "text before the first heading is a chapter if it gets a note's words" {
  expect outline(count("[^1]\n# A\n[^1]: one\n\n    # B\nc"))
    == [("(none)", 1, (0, 1, 0, 0)), ("A", 2, (1, 0, 1, 1)), ("B", 5, (2, 0, 2, 2))]
  expect outline(count("[^1]\n# A\n{each("[^1]:", "")}")) == [("A", 2, (1, 0, 1, 1))]
}

test "only the marks and notes before unclosed markup pair off" {
  (text, words) = each(
    ("# A[^1]\n# B[^1]\n[^1]: a <i\n\n[^1]: b c", [0, 1]),
    ("# A[^1]\n# B[^1]\n[^1]: a\n[^1]: b c <i\n\n# C[^1]", [1, 2]),
  )
  expect unclosed_in(text).before.chapters.map(chapter => chapter.counts.footnote_words) == words
}

test "the counts before unclosed markup have a note's words in the chapter that cites it" {
  text = "# A\nx[^1]\n# B\n[^1]: one <i two\n\n[^2]: three"
  expect count(text) fails Unclosed { markup: :tag, line: 4, offset: 24, .. }
  expect outline(unclosed_in(text).before) == [("A", 1, (2, 1, 2, 2)), ("B", 3, (1, 0, 1, 1))]
}
