// Counts manuscripts that are far longer than a book, and ones that are nothing but markup.

import manuscript { Counts }

fn check(name: Str, text: Str, chapters: Int, total: Counts) {
  report = manuscript.count(text)
  if report.chapters.size != chapters or report.total != total {
    panic("{name}: {report.chapters.size} chapters, and {report.total}")
  }
}

fn counts(words: Int, footnote_words: Int, spaces: Int, characters: Int) -> Counts {
  Counts {
    body_words: words,
    footnote_words,
    characters_with_spaces: characters + spaces,
    characters_without_spaces: characters,
  }
}

fn main() {
  // 82 words of 404 characters in all, and a footnote of 3.
  paragraph = "“It’s late,” said the\r\nold purser, and sighed. ".repeat(10)
    + "Un*believ*able,^[See page 9.] <!-- cut? -->[truthfully…](x)\n\n"
  chapter = "# One\n" + paragraph.repeat(100)
  check(
    "60 MB of prose",
    chapter.repeat(1000),
    1000,
    counts(8_201_000, 300_000, 8_100_000, 40_403_000),
  )

  n = 1_000_000
  check("tiny chapters", "# a\n".repeat(n), n, counts(n, 0, 0, n))
  check("nested links", "[".repeat(n) + "a" + "](b)".repeat(n), 1, counts(1, 0, 0, 1))
  check("brackets in a footnote", "^[" + "[".repeat(n) + "]".repeat(n + 1), 1, counts(0, 1, 0, 0))
  check("a deep quotation", "> ".repeat(n) + "a", 1, counts(1, 0, 0, 1))
  check("a long quotation", "> a\n>\tb\n>\n".repeat(n), 1, counts(2 * n, 0, n, 2 * n))
  check("a long scene break", "# ".repeat(n), 1, counts(n, 0, n - 1, n))
  check("a word of markers", "a*".repeat(n), 1, counts(1, 0, 0, n))
  check("line breaks", "a<br>".repeat(n), 1, counts(n, 0, n - 1, n))
  check("a long name", "a<p" + "p".repeat(n) + ">b", 1, counts(1, 0, 0, 2))
  check("many values", "a<p" + " b = '\">'".repeat(n) + ">b", 1, counts(2, 0, 1, 2))
  check("spaces before a value", "a<i b=" + " ".repeat(n) + "'>'>b", 1, counts(1, 0, 0, 2))
  check("a long comment", "<!--" + "- <a> ".repeat(n) + "-->", 0, counts(0, 0, 0, 0))
  check("many settings", "---\n" + "a: <b ^[c\n\n".repeat(n) + "...\nd", 1, counts(1, 0, 0, 1))
  check("a long setting", "---\n" + "a - b".repeat(n) + "\n---", 0, counts(0, 0, 0, 0))
  check("spaces after dashes", "---" + " ".repeat(n) + "a", 1, counts(2, 0, 1, 4))

  marks = List.filled_by(n, k => "# a[^{k}]\n").join("")
  notes = List.filled_by(n, k => "[^{k}]: b c\n").join("")
  check("many labels", marks + notes, n, counts(n, 2 * n, 0, n))
  if manuscript.count(marks + notes).chapters.any(each => each.counts.footnote_words != 2) {
    panic("a note didn't go to the chapter of its mark")
  }

  restarted = "# a[^1]\n".repeat(n) + "[^1]: b c\n".repeat(n)
  if manuscript.count(restarted).chapters.any(each => each.counts.footnote_words != 2) {
    panic("a note didn't pair off with its chapter")
  }

  check("notes with no marks", marks.replace("^", "^x") + notes, n, counts(n, 2 * n, 0, n))
  check("one label", "a[^1]".repeat(n) + "\n[^1]: b".repeat(n), 1, counts(1, n, 0, n))
  check("long labels", "[^{"a".repeat(n)}]\n[^{"a".repeat(n)}]: b", 1, counts(0, 1, 0, 0))
  check("labels that never end", "[^a".repeat(n), 1, counts(1, 0, 0, 3 * n))
  check(
    "comments in a note",
    "[^1]: a\n\n" + "<!--\n-->\n".repeat(n) + "\tb",
    1,
    counts(0, 2, 0, 0),
  )
  check("a long note", "[^1]:" + "\ta b\n\n".repeat(n), 1, counts(0, 2 * n, 0, 0))
}
