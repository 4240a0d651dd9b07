// Counts three books 1,000 times each, as an editor does at every save.

import manuscript
import ./books

const saves = 1000

fn time_saves(name: Str, text: Str) {
  var words = 0, footnote_words = 0
  start = Clock.monotonic()
  for _ in 0..saves {
    total = manuscript.count(text).total
    words += total.body_words
    footnote_words += total.footnote_words
  }

  Log.line("{(Clock.monotonic() - start).micros() / saves} us a count")
  Console.print("{name}: {words / saves} words, and {footnote_words / saves} in footnotes")
}

fn main() {
  time_saves("novel", books.novel())
  time_saves("wrapped novel", books.wrapped_novel())
  time_saves("scholarly book", books.scholarly_book())
}
