// Writes random manuscripts together with what a publisher would print for them, and counts the
// printed text with none of the package's code.

import manuscript { Chapter, Counts, Markup, Report }
import sim
import ./helpers { unclosed_in }

// A piece of a manuscript, and what it puts on the page and in the footnotes.
data Piece { source: Text = "", page: Text = "", footnotes: Text = "" }

fn Piece.append(edit self, other: Piece) {
  @source += other.source
  @page += other.page
  @footnotes += other.footnotes
}

fn pick(choices: [Str]) -> Text { sim.one_of(choices) }

fn any_prose() -> Piece {
  var piece = Piece {}
  for _ in 0..Sim.below(sim.one_of([3, 40])) {
    word = pick(["a", "whale", "No.#1", "“café”", "—", "😀", "it's", "(so)", "5>4", "£9", "語"])
    space = if Sim.below(8) > 0 { " " } else { pick(["", "  ", "\t", "\u{a0}", "\u{2009}"]) }
    piece.append(Piece { source: word + space, page: word + if space == "" { "" } else { " " } })
  }

  piece
}

// What a line may start with if it's in a block quotation, to any depth.
fn any_quotation_signs() -> Text {
  List
    .filled_by(Sim.below(5), _ => pick([">", ">", "> ", " ", "\t", "\u{a0}", "\u{feff}"]))
    .join("")
}

const spacing_names: List<Text> = [
  "br", "hr", "p", "div", "blockquote", "li", "td", "th", "h1", "h2", "h3", "h4", "h5", "h6",
]

// A spacing tag's name, or one that's a letter away from it, in a mix of cases.
fn any_name() -> Text {
  name = sim.one_of(spacing_names)
  at = 1 + Sim.below(name.size)
  letter = pick(["", "d", "i", "r", "0", "7", "-", "é"])
  near = match Sim.below(6) {
    0 => name[..at] + letter
    1 => name[..at] + letter + name[at..]
    2 => pick(["a", "b", "h", "t"]) + name[1..]
    else => name
  }

  near.chars.map(c => if Sim.below(3) == 0 { "{c}".upper_ascii() } else { "{c}" }).join("")
}

// Its value is in either kind of quotes, with anything else in them, or is bare.
fn any_attribute() -> Text {
  equals = pick(["=", "=", " = ", "=\t\u{a0}", "=\n"])
  quote = pick(["\"", "'", ""])
  if quote == "" { return " a{equals}{pick(["b", "it's", "é' '"])}" }

  contents = List.filled_by(Sim.below(6), _ => pick([
    "b c", " ", "<", ">", "=", "'", "\"", "\nd", "<!-- -->",
  ]))
  " a{equals}{quote}{contents.join("").replace(quote, "")}{quote}"
}

fn any_tag() -> Piece {
  name = any_name()
  attributes = List.filled_by(Sim.below(4), _ => any_attribute()).join("")
  rest = attributes + pick(["", "/", " /", "\t", "\u{a0}p", "\r\nbr"])
  Piece {
    source: "<{pick(["", "/"])}{name}{rest}>",
    page: if spacing_names.has(name.lower_ascii()) { " " } else { "" },
  }
}

// Prose with markup in it, which is nested no deeper than this.
fn any_passage(depth: Int, is_in_footnote: Bool) -> Piece {
  var passage = Piece {}
  for _ in 0..Sim.below(2 + 3 * depth) {
    passage.append(any_prose())
    passage.append(any_markup(depth, is_in_footnote))
  }

  passage
}

fn any_markup(depth: Int, is_in_footnote: Bool) -> Piece {
  match Sim.below(if depth == 0 { 5 } else { 9 }) {
    0 => Piece { source: pick(["<i>", "</i>", "<a b=\">\"\nc>", "<!-- a\n\n# <b -->", `\par_`]) }
    1 => {
      escaped = pick(["*", "_", "<", "[", "]", "^", "#", ">", "\\"])
      Piece { source: "\\{escaped}", page: escaped }
    }
    2 => {
      line_end = pick(["\n", "\r\n", " \n ", "\\\n"])
      Piece { source: "a{line_end}{any_quotation_signs()}b", page: "a b" }
    }
    3 => Piece { source: "x^2 < 3 > 1", page: "x^2 < 3 > 1" }
    4 => any_tag()
    5 => {
      marker = pick(["*", "**", "_"])
      inner = any_passage(depth - 1, is_in_footnote)
      Piece { ..inner, source: marker + inner.source + marker }
    }
    6 => {
      inner = any_passage(depth - 1, is_in_footnote)
      Piece { ..inner, source: "[{inner.source}]({pick(["", "a_(b)", "x \"a ] <\""])})" }
    }
    7 if not is_in_footnote => {
      inner = any_passage(depth - 1, true)
      Piece { source: "^[{inner.source}]", footnotes: "{inner.page} " }
    }
    else => {
      inner = any_passage(depth - 1, is_in_footnote)
      Piece { ..inner, source: "[a{inner.source}].", page: "[a{inner.page}]." }
    }
  }
}

// The page has a line for each paragraph.
fn counts_of(piece: Piece) -> Counts {
  paragraphs = piece.page.lines().map(line => line.words().list().join(" "))
  Counts {
    body_words: piece.page.words().count(),
    footnote_words: piece.footnotes.words().count(),
    characters_with_spaces: paragraphs.sum(paragraph => paragraph.char_count()),
    characters_without_spaces: piece.page.chars.filter(c => not c.is_space()).size,
  }
}

fn last_line(source: Str) -> Int { source.count("\n") + 1 }

// A manuscript that ends in the middle of a paragraph, and its report.
fn any_book(chapter_count: Int) -> (Text, Report) {
  var book = Piece {}, chapters = List<Chapter>()
  for number in 0..chapter_count {
    if number > 0 { book.append(Piece { source: "\n", page: "\n" }) }
    title = "Part {number}"
    var chapter = Piece { source: "# {title}\n", page: "{title}\n" }
    for _ in 0..Sim.below(3) {
      chapter.source += any_quotation_signs()
      chapter.append(any_passage(2, false))
      line_end = pick(["\n", "\r\n"])
      chapter.append(Piece { source: line_end + any_quotation_signs() + line_end, page: "\n" })
    }

    if Sim.below(2) == 0 {
      chapter.append(Piece { source: "## Later\n", page: "Later\n" })
    }

    chapter.append(any_passage(2, false))
    chapters.push(Chapter { title, line: last_line(book.source), counts: counts_of(chapter) })
    book.append(chapter)
  }

  (book.source, Report { chapters, total: counts_of(book) })
}

test "the counts are those of the printed text" (size: u8) {
  (source, expected) = any_book(size % 4)
  trace(source)
  expect manuscript.count(source) == expected
}

fn any_label() -> Text { pick(["1", "2", "12", "a", "A", "a*", "é", "è", "(#:)"]) }

// Comments, some of several lines, each with any white space after it.
fn any_comments() -> Text {
  comments = ["<!---->", "<!-- a <b> -->", "<!--\n\n    a\n-->", "<!-- a\r\n\t[^1]: b -->"]
  List.filled_by(Sim.below(3), _ => pick(comments) + pick(["", " ", "    ", "\t"])).join("")
}

// Lines with nothing to print, which may come between any two paragraphs of a note, or after it.
fn any_lines_of_comments() -> Text {
  indents = ["", "  ", "    ", "\t", "\u{a0}"]
  List.filled_by(Sim.below(3), _ => pick(indents) + any_comments() + pick(["\n", "\r\n"])).join("")
}

// A labelled note of one or more paragraphs, without a line ending.
fn any_note(label: Str) -> Piece {
  var note = Piece { source: "{pick(["", "  ", "\t", "\u{a0}"])}[^{label}]:" }
  for number in 0..1 + Sim.below(3) {
    if number > 0 {
      line_end = pick(["\n", "\r\n"])
      blank_lines = List.filled_by(1 + Sim.below(2), _ => any_quotation_signs() + line_end).join("")
      indent = pick(["\t", "    ", "     "]) + pick([any_quotation_signs(), any_comments()])
      note.source += line_end + blank_lines + any_lines_of_comments() + indent
    }

    text = pick(["a ", "] ", "^[a] ", "[^{any_label()}] "])
    inner = any_passage(1, true)
    note.append(Piece { source: text + inner.source, footnotes: "{text}{inner.page} " })
  }

  note
}

// A manuscript with marks and notes, and each chapter with the notes that belong to it.
fn any_labelled_book(chapter_count: Int) -> (Text, List<Piece>) {
  var source = "", chapters = List<Piece>(), marks = List<(Text, Int)>()

  // Each one's label, its chapter if it's unpaired, and its text
  var notes = List<(Text, Int, Text)>()
  for number in 0..chapter_count {
    source += "# Part\n"
    chapters.push(Piece { page: "Part\n" })
    var is_after_note = false
    for _ in 0..Sim.below(5) {
      label = any_label()
      if Sim.below(2) == 0 {
        note = any_note(label)
        notes.push(
          (label, marks.last_where(mark => mark.0 == label)?.1 else number, note.footnotes)
        )
        source += pick(["", "\n"]) + note.source + "\n"
        is_after_note = true
      } else {
        (before, after) = (any_passage(1, false), any_passage(1, false))
        indent = pick(
          if is_after_note { ["", "   ", " \t", ">\t", "  >    "] } else { ["", "\t", "    "] }
        )
        source += "\n{any_lines_of_comments()}{indent}{any_comments()}"
        source += "a{before.source}[^{label}]{after.source}.\n"
        chapters[number].page += "a{before.page}{after.page}.\n"
        chapters[number].footnotes += before.footnotes + after.footnotes
        marks.push((label, number))
        is_after_note = false
      }
    }
  }

  for label, group in notes.group_by(note => note.0) {
    citing = Set.of(marks.filter(mark => mark.0 == label).map(mark => mark.1)).keys()
    for at, (_, unpaired, text) in group {
      chapters[if citing.size == group.size { citing[at] } else { unpaired }].footnotes += text
    }
  }

  (source, chapters)
}

test "each note's words are counted once, in the chapter that its label gives" (size: u8) {
  (book, chapters) = any_labelled_book(size % 5)
  source = book + pick(["", "<i", "<!-- a\n\n[^1]: b"])
  trace(source)
  report = manuscript.count(source) catch unclosed {
    expect unclosed.offset == book.size
    unclosed.before
  }

  expect report.chapters.map(chapter => chapter.counts) == chapters.map(each => counts_of(each))
}

// The author knows which chapter each note is for, and keeps the notes of one label in order.
test "each chapter gets the notes that were written for it, wherever they're put" (size: u8) {
  chapter_count = 1 + size % 19
  var blocks = List<Text>(), notes = List<(Text, Text)>(), expected = List<Int>()
  for number in 0..chapter_count {
    blocks.push(if number == 0 and Sim.below(2) == 0 { "Preface" } else { "# Part" })
    expected.push(0)
    for label in Set.of(List.filled_by(Sim.below(4), _ => any_label())) {
      words = 1 + Sim.below(20)
      for _ in 0..1 + Sim.below(2) { blocks.push("a[^{label}]") }
      notes.push((label, "[^{label}]:{" a".repeat(words)}"))
      expected[number] += words
    }
  }

  var next_places = Map<Text, Int>(), gathered = List<Text>.filled(blocks.size, "")
  for (label, note) in notes {
    edit place = next_places.get_or_insert(label, 0)
    place += Sim.below(blocks.size - place)
    gathered[place] += "{note}\n\n"
  }

  source = List.filled_by(blocks.size, at => "{blocks[at]}\n\n{gathered[at]}").join("")
  trace(source)
  expect manuscript.count(source).chapters.map(each => each.counts.footnote_words) == expected
}

// Front matter, with the line ending after it. Its settings are nearly markup or closing lines.
fn any_front_matter() -> Text {
  var lines: List<Text> = ["---" + pick(["", " ", "\t\u{a0}"])]
  for _ in 0..Sim.below(6) {
    start = pick(["", "  ", "a: ", " ---", "--", "----", "..", "---.", "...a", "##", "[^1]:"])
    lines.push(
      start + pick(["", "x<y", " ^[a", "[^1]", " <!--", "[a](", "\\", " " + any_prose().page])
    )
  }

  lines.push(pick(["---", "..."]) + pick(["", " ", "\t\u{a0}"]))
  pick(["", "\u{feff}"]) + lines.map(line => line + pick(["\n", "\r\n"])).join("")
}

test "front matter changes nothing in a book's report but its lines" (size: u8) {
  front = any_front_matter()
  (book, expected) = any_book(size % 4)
  trace(front + book)
  moved = expected.chapters.map(each => Chapter { ..each, line: each.line + front.count("\n") })
  expect manuscript.count(front + book) == Report { chapters: moved, total: expected.total }
}

test "an unclosed tag or comment has the counts of the printed text before it" (size: u8) {
  (source, expected) = any_book(size % 4)
  (opener, markup) = sim.one_of([("<i ", Markup.tag), ("<!--", Markup.comment)])
  rest = "\n\n# More\n<b>words</b>\n" + any_book(size / 4 % 3).0
  broken = source + opener + any_prose().source.replace(">", "") + rest
  trace(broken)
  unclosed = unclosed_in(broken)
  expect (unclosed.markup, unclosed.line) == (markup, last_line(source))
  expect unclosed.offset == source.size and unclosed.before == expected
}

test "a tag or a target is reported at the end of its paragraph, whatever would close it later" (
  size: u8,
) {
  (book, _) = any_book(size % 3)
  is_in_heading = Sim.below(2) == 0
  source = book + if is_in_heading { pick(["\n# A ", "\n ## A "]) } else { "" }
  (opener, closer, markup) = sim.one_of([
    ("<i ", ">", Markup.tag),
    (`<a b="`, `">`, Markup.tag),
    ("<a b = '>", "'>", Markup.tag),
    ("[](", ")", Markup.link_target),
    ("[]((", "))", Markup.link_target),
  ])
  line_end = pick(["\n", "\r\n", "\r"])
  next = if is_in_heading { "" } else { pick([line_end, "# ", " ##\t", "#\u{a0}"]) }
  prose = any_prose().source.replace(">", "")
  inner = if opener.has('\'') { prose.replace("'", "") } else { prose }
  broken = source + opener + inner + line_end + next + "a" + closer
  trace(broken)
  unclosed = unclosed_in(broken)
  expect (unclosed.markup, unclosed.line) == (markup, last_line(source))
  expect unclosed.before.total == manuscript.count(source).total
}
