// Counts some books 1,000 times each, as an editor does at every save.

import manuscript
import ./books

const saves = 1000

fn time_saves(name: Str, text: Str) {
  var words = 0, footnote_words = 0, times = List<Int>()
  for _ in 0..saves {
    start = Clock.monotonic()
    total = manuscript.count(text).total
    times.push((Clock.monotonic() - start).micros())
    words += total.body_words
    footnote_words += total.footnote_words
  }

  times.sort()
  Log.line("us a count: mean {times.sum() / saves}, median {times[saves / 2]}, best {times[0]}")
  Console.print("{name}: {words / saves} words, and {footnote_words / saves} in footnotes")
}

fn main() {
  time_saves("novel", books.novel())
  time_saves("novel with front matter", books.front_matter + books.novel())
  time_saves("wrapped novel", books.wrapped_novel())
  time_saves("novel with a tenth quoted", books.quoted_novel(10))
  time_saves("novel that's all quoted", books.quoted_novel(1))
  time_saves("scholarly book", books.scholarly_book())
  for placement in books.Placement.all {
    time_saves("notes after the {placement.name}", books.labelled_book(placement))
  }
}
