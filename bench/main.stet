// Times the two scanners on ordinary, unusual and tiny manuscripts. The long ones have 3 MB, which
// is about the size of War and Peace.

import random
import extra/timing
import ../fast
import ../plain

const book_size = 3_000_000

const english: List<Text> = [
  "the", "of", "a", "whale", "and", "harbour,", "“Never,”", "it’s", "morning.",
]

const russian: List<Text> = ["и", "не", "князь", "сказал", "«Нет»,", "—", "утром."]

const french: List<Text> = [
  "le",
  "été",
  "«\u{a0}Non\u{a0}»,",
  "dit-il",
  "à",
  "matin\u{a0}!",
  "de",
  "la",
]

const japanese: List<Text> = ["わたしは", "先生と、", "「そうです」", "呼んでいた。", "カメラを"]
const markup: List<Text> = ["*so*", "<i>so</i>", "[so](https://example.com/)", "so^[See above.]"]
const html: List<Text> = ["so<br>", "<td>so</td>", `<p class="a">so</p>`, "<a href='b'>so</a>"]

// The words come in a random order, so that the processor can't learn where the markup is.
fn book(words: [Text], words_per_line: Int, words_per_markup: Int) -> Text {
  var text = "", rng = random.new(1)
  while text.size < book_size {
    if rng.below(40) == 0 { text.add("# Chapter\n\n") }
    for index in 1..20 + rng.below(120) {
      choices = if rng.below(words_per_markup) == 0 { markup[..] } else { words }
      text.add(choices[rng.below(choices.size)])
      text.add(if index % words_per_line == 0 { "\n" } else { " " })
    }

    text.add("end.\n\n")
  }

  text
}

// Repeats a passage, with a new number for its N each time.
fn numbered(passage: Str) -> Text {
  List.filled_by(book_size / passage.size, n => passage.replace("N", "{n}")).join("")
}

fn main() {
  prose = "the whale and the harbour ".repeat(14)
  books = [
    ("a line for each paragraph", book(english, 1000, 200)),
    ("wrapped lines", book(english, 12, 200)),
    ("wrapped lines with CR LF", book(english, 12, 200).replace("\n", "\r\n")),
    ("Russian", book(russian, 1000, 200)),
    ("French, with no-break spaces", book(french, 1000, 200)),
    ("Japanese", book(japanese, 1000, 200)),
    ("no blank lines", book(english, 1000, 200).replace("\n\n", "\n")),
    ("lines that end with CR", book(english, 12, 200).replace("\n", "\r")),
    ("markup in every word", book(english, 1000, 1)),
    ("HTML in every word", book(html, 1000, 200)),
    ("all in a comment", "<!--{book(english, 1000, 200)}-->"),
    ("all in front matter", "---\n{book(english, 1000, 200).replace("# ", "")}---"),
    ("nothing but markers", "a" + "*".repeat(book_size)),
    ("nothing but headings", "# A\nB\n".repeat(book_size / 6)),
    ("nothing but odd tags", "Some words <!x> ".repeat(book_size / 16)),
    ("a note under each paragraph", numbered("{prose}[^N].\n\n[^N]: {prose}\n\n")),
    ("nothing but labels", numbered("a[^N]\n[^N]: b\n\n")),
    ("a sentence", "Call me *Ish*mael.^[Not his name.]"),
    ("a paragraph", book(english, 1000, 200).first_bytes(300)),
    ("a page", book(english, 1000, 200).first_bytes(2000)),
  ]

  for (name, text) in books {
    if fast.scan(text) != plain.scan(text) { panic("the scanners disagree") }
    inputs = timing.inputs_with_size([text], "B", each => each.size)
    report = timing.run(timing.Options { rounds: 20 }, (edit bench) => {
      bench.time("plain", inputs, each => plain.scan(each))
      bench.time("fast", inputs, each => fast.scan(each))
    })

    Console.print("{name}\n{report.comparison_text("plain")}")
  }
}
