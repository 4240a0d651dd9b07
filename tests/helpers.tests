// Puts what `count` reports into forms that are short to write in a test.

import manuscript { Counts, Markup, Report, Unclosed, count }

// Body words, footnote words, and characters with and without spaces.
pub type Numbers = (Int, Int, Int, Int)

pub fn numbers_of(counted: Counts) -> Numbers {
  (
    counted.body_words,
    counted.footnote_words,
    counted.characters_with_spaces,
    counted.characters_without_spaces,
  )
}

pub fn numbers(text: Str) -> Numbers { numbers_of(count(text).total) }

// Each chapter's title, line and numbers.
pub fn outline(report: Report) -> List<(Text, Int, Numbers)> {
  report.chapters.map(
    chapter => (chapter.title else "(none)", chapter.line, numbers_of(chapter.counts))
  )
}

// Each chapter's footnote words.
pub fn footnote_words(text: Str) -> List<Int> {
  count(text).chapters.map(chapter => chapter.counts.footnote_words)
}

pub data NothingIsUnclosed {}

// What `count` fails with. If it succeeds, this fails, and the test with it.
pub fn unclosed_in(text: Str) -> Unclosed {
  _ = count(text) catch unclosed { return unclosed }
  fail NothingIsUnclosed {}
}

// The markup that's unclosed, its line, and the numbers before it.
pub fn refusal(text: Str) -> (Markup, Int, Numbers) {
  unclosed = unclosed_in(text)
  (unclosed.markup, unclosed.line, numbers_of(unclosed.before.total))
}
