// Times the two scanners on ordinary, unusual and tiny manuscripts. The long ones have 3 MB, which
// is about the size of War and Peace.

import extra/timing
import ../fast
import ../plain
import ./books { book_size }

fn main() {
  prose = "the whale and the harbour ".repeat(14)
  (novel, wrapped) = (books.novel(), books.wrapped_novel())
  manuscripts = [
    ("a line for each paragraph", novel),
    ("wrapped lines", wrapped.replace("\r\n", "\n")),
    ("wrapped lines with CR LF", wrapped),
    ("Russian", books.novel_in(books.russian)),
    ("French, with no-break spaces", books.novel_in(books.french)),
    ("Japanese", books.novel_in(books.japanese)),
    ("no blank lines", novel.replace("\n\n", "\n")),
    ("lines that end with CR", wrapped.replace("\r\n", "\r")),
    ("markup in every word", books.novel_in(books.markup)),
    ("HTML in every word", books.novel_in(books.html)),
    ("all in a comment", "<!--{novel.replace("--", "")}-->"),
    ("all in front matter", "---\n{novel.replace("# ", "")}---"),
    ("nothing but markers", "a" + "*".repeat(book_size)),
    ("nothing but headings", "# A\nB\n".repeat(book_size / 6)),
    ("nothing but odd tags", "Some words <!x> ".repeat(book_size / 16)),
    ("a note under each paragraph", books.numbered("{prose}[^N].\n\n[^N]: {prose}\n\n")),
    ("nothing but labels", books.numbered("a[^N]\n[^N]: b\n\n")),
    ("a sentence", "Call me *Ish*mael.^[Not his name.]"),
    ("a paragraph", novel.first_bytes(300)),
    ("a page", novel.first_bytes(2000)),
  ]

  for (name, text) in manuscripts {
    if fast.scan(text) != plain.scan(text) { panic("the scanners disagree") }
    inputs = timing.inputs_with_size([text], "B", each => each.size)
    report = timing.run(timing.Options { rounds: 20 }, (edit bench) => {
      bench.time("plain", inputs, each => plain.scan(each))
      bench.time("fast", inputs, each => fast.scan(each))
    })

    Console.print("{name}\n{report.comparison_text("plain")}")
  }
}
