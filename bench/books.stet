// Writes manuscripts like those that an editor counts at every save. The words come in a random
// order, so that the processor can't guess where the markup is.

import random

// About the size of War and Peace, in bytes.
pub const book_size = 3_000_000

pub const front_matter = "---\ntitle: The Whale\nauthor: H. M.\nlang: en\n---\n\n"

const chapter_size = book_size / 100
const line_width = 72

const english: List<Text> = [
  "the", "of", "and", "a", "to", "in", "was", "she", "that", "with", "which", "whale", "before",
  "harbour,", "morning.", "nothing", "towards", "remember", "afternoon", "lighthouse", "window",
  "answered", "little", "people", "captain", "again;", "through", "water", "would", "never",
  "I", "he", "it", "at", "had", "not", "his",
]

const wide_english: List<Text> = [
  "it’s", "don’t", "Mara’s", "late—or", "1914–18", "café", "naïve", "Zoë", "déjà", "well…",
]

// The words of the unusual novels.
pub const russian: List<Text> = ["и", "не", "князь", "сказал", "«Нет»,", "—", "утром."]

pub const japanese: List<Text> = [
  "わたしは", "先生と、", "「そうです」", "呼んでいた。", "カメラを",
]

pub const french: List<Text> = [
  "le",
  "été",
  "«\u{a0}Non\u{a0}»,",
  "dit-il",
  "à",
  "matin\u{a0}!",
  "de",
  "la",
]

pub const markup: List<Text> = [
  "*so*", "<i>so</i>", "[so](https://example.com/)", "so^[See above.]",
]

pub const html: List<Text> = ["so<br>", "<td>so</td>", `<p class="a">so</p>`, "<a href='b'>so</a>"]

// Where labelled notes are gathered.
pub type Placement = paragraph | chapter | book

type Author {
  rng: random.Rng,
  words: List<Text> = english,
  rare_words: List<Text> = wide_english,
  words_per_markup: Int,
  is_scholar: Bool,

  // If the footnotes are labelled, where they go, and those that haven't been placed yet.
  placement: Placement? = none,
  notes: Text = "",
  labels: Int = 0,
}

// A novel with a line for each paragraph. Half of them are dialogue.
pub fn novel(size: Size = book_size) -> Text {
  var author = Author { rng: random.new(1), words_per_markup: 100, is_scholar: false }
  author.book(size)
}

// A novel in other words, with half as much markup around them.
pub fn novel_in(words: [Text]) -> Text {
  var author = Author {
    rng: random.new(1),
    words,
    rare_words: words,
    words_per_markup: 200,
    is_scholar: false,
  }

  author.book(book_size)
}

// The English novel, with its lines wrapped and ended by CR LF.
pub fn wrapped_novel(size: Size = book_size) -> Text {
  var text = ""
  for line in novel(size).lines() {
    var width = 0
    for word in line.words() {
      if width + 1 + word.size > line_width {
        text.add("\r\n")
        width = 0
      } else if width > 0 {
        text.add(" ")
        width += 1
      }

      text.add(word)
      width += word.size
    }

    text.add("\r\n")
  }

  text
}

// The wrapped novel, with one paragraph in each so many set as a block quotation. Where two of
// those meet, the line between them has a > too.
pub fn quoted_novel(one_in: Int, size: Size = book_size) -> Text {
  var text = "", rng = random.new(3), was_quotation = false
  for paragraph in wrapped_novel(size).split_text("\r\n\r\n") {
    is_quotation = rng.below(one_in) == 0 and not paragraph.starts_with("#")
    text.add(if was_quotation and is_quotation { "\r\n>\r\n" } else { "\r\n\r\n" })
    text.add(if is_quotation { "> " + paragraph.replace("\n", "\n> ") } else { paragraph })
    was_quotation = is_quotation
  }

  text
}

// A book with four times the novel's markup, and some 4,000 long footnotes in 3 MB.
pub fn scholarly_book(size: Size = book_size) -> Text {
  var author = Author { rng: random.new(2), words_per_markup: 25, is_scholar: true }
  author.book(size)
}

// The same book with labelled notes. Those of a chapter have no blank lines between them, and are
// numbered from 1.
pub fn labelled_book(placement: Placement, size: Size = book_size) -> Text {
  var author = Author { rng: random.new(2), words_per_markup: 25, is_scholar: true, placement }
  author.book(size)
}

// Repeats a passage, with a new number for its N each time.
pub fn numbered(passage: Str) -> Text {
  List.filled_by(book_size / passage.size, n => passage.replace("N", "{n}")).join("")
}

fn Author.book(edit self, size: Size) -> Text {
  var text = "", chapters = 0
  text.reserve(size + chapter_size)
  while text.size + @notes.size < size {
    if text.size + @notes.size >= chapters * chapter_size {
      if @placement is some(:chapter) {
        text.add(replace(edit @notes, ""))
        @labels = 0
      }

      chapters += 1
      text.add("# Chapter {chapters}\n\n")
    }

    is_dialogue = not @is_scholar and @rng.below(2) == 0
    text.add(if is_dialogue { "“{@prose(3, 20)}”" } else { @prose(30, 160) })
    text.add("\n\n")
    if @placement is some(:paragraph) { text.add(replace(edit @notes, "")) }
  }

  text + @notes
}

fn Author.prose(edit self, fewest: Int, most: Int) -> Text {
  count = fewest + @rng.below(most - fewest + 1)
  List.filled_by(count, _ => if @wants_markup() { @markup() } else { @word() }).join(" ")
}

// A footnote, or the mark of a labelled one.
fn Author.citation(edit self) -> Text {
  text = @footnote()
  placement = @placement else return "^[{text}]"
  @labels += 1
  @notes.add("[^{@labels}]: {text}\n{if placement is :chapter { "" } else { "\n" }}")
  "[^{@labels}]"
}

fn Author.footnote(edit self) -> Text {
  count = if @is_scholar { 10 + @rng.below(51) } else { 3 + @rng.below(13) }
  List.filled_by(count, _ => if @wants_markup() { @footnote_markup() } else { @word() }).join(" ")
}

fn Author.wants_markup(edit self) -> Bool { @rng.below(@words_per_markup) == 0 }

fn Author.word(edit self) -> Text {
  if @rng.below(30) == 0 { return @rare_words[@rng.below(@rare_words.size)] }
  @words[@rng.below(@words.size)]
}

fn Author.footnote_markup(edit self) -> Text {
  word = @word()
  if @rng.below(3) == 0 { @link(word) } else { "*{word}*" }
}

fn Author.markup(edit self) -> Text {
  word = @word()
  if @rng.below(100) < (if @is_scholar { 29 } else { 5 }) { return "{word}{@citation()}" }

  match @rng.below(20) {
    0 | 1 => "<span class=\"name\">{word}</span>"
    2 => "{word} <!-- Check this against the {@word()} draft. -->"
    3 | 4 => @link(word)
    5 => if @rng.below(2) == 0 { "\\*{word}" } else { "\\noindent {word}" }
    6 | 7 => "**{word}**"
    8..=11 => "_{word} {@word()}_"
    else => "*{word}*"
  }
}

fn Author.link(edit self, word: Str) -> Text {
  "[{word} {@word()}](https://example.com/notes/{@rng.below(10_000)})"
}
