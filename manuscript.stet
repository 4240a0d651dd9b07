// Counts the words and characters that each chapter of a marked-up manuscript prints.
//
//     report = manuscript.count("# One\n\nCall me *Ish*mael.^[Not his name.]")
//     expect report.total.body_words == 4 and report.total.footnote_words == 3
//
// README.md and docs/MARKUP.md define the markup.

pub module

import unicode
import ./counts
import ./fast
import ./labels
import ./machine { Opening, Place, Section, stretches, sums_of }
import ./model { Stretch, Sums }
import ./plain
import ./proofs/places { has_headings, line_at }
import ./symbols { line_endings }

pub type Counts = counts.Counts
pub type Markup = machine.Markup

pub data Chapter {
  // The rest of the heading's line, with any markup left in. Text that comes before the first
  // heading is a chapter with no title.
  title: Text?,

  // The line that it starts on. Lines are numbered from 1.
  line: Int,
  counts: Counts,
}

pub data Report { chapters: List<Chapter>, total: Counts }

// Markup that was opened and never closed.
pub data Unclosed {
  markup: Markup,

  // Where it was opened. The offset counts bytes from 0.
  line: Int,
  offset: Size,

  // The counts of the text before it. If it's a footnote, they also have that footnote's words, up
  // to the end of its paragraph.
  before: Report,
}

Unclosed is Shown {
  fn text(self) -> LogLine {
    match @markup {
      :tag => "line {@line}: unclosed tag"
      :comment => "line {@line}: unclosed comment"
      :link_target => "line {@line}: unclosed link target"
      :footnote => "line {@line}: unclosed footnote"
      :front_matter => "line {@line}: unclosed front matter"
    }
  }
}

// Counts each chapter of a manuscript. If some markup isn't closed, it fails with the counts so
// far.
pub fn count(manuscript: Str) -> Report fails Unclosed {
  spec found = plain.scan(manuscript)
  spec sections = labels.sections_of(manuscript, found.outcome())

  // It reports what the state machine finds, a character at a time, with each labelled note's words
  // in the section that they belong to.
  claim fails == (found.unclosed is not none)
  claim if succeeds { result.is_on(manuscript, sections) }
  claim if fails unclosed {
    found.unclosed == (Opening {
      markup: unclosed.markup,
      place: Place { line: unclosed.line, offset: unclosed.offset },
    }) and unclosed.before.is_on(manuscript, sections)
  }

  // Unclosed markup is reported where it opens, with the line that it's really on.
  claim if fails unclosed {
    unclosed.offset < manuscript.size
      and manuscript[unclosed.offset] == places.opening_byte(unclosed.markup)
      and unclosed.line == line_at(manuscript, unclosed.offset)
  }

  claim never panics
  claim terminates

  var tally = fast.scan(manuscript)
  proof places.outcome_is_sound(manuscript)
  spec outcome = tally.outcome()
  proof labels.crediting_is_sound(manuscript, outcome.sections, outcome.labels, outcome.labels.size)
  labels.credit_notes(edit tally.sections, tally.labels, manuscript)
  report = report_on(manuscript, tally.sections)
  opening = tally.unclosed else return report
  fail Unclosed {
    markup: opening.markup,
    line: opening.place.line,
    offset: opening.place.offset,
    before: report,
  }
}

// Whether a report has a chapter for each section, in order, and their total. Only the text before
// the first heading is left out, and just when it has nothing to count.
spec fn Report.is_on(self, manuscript: Str, sections: [Stretch]) -> Bool {
  left_out = Int(sections.size > 0 and sections[0].sums == (Sums {}))
  @chapters.size == sections.size - left_out
    and (every i, chapter in @chapters { chapter.is_for(manuscript, sections[i + left_out]) })
    and @total.body_words == @chapters.sum(chapter => chapter.counts.body_words)
    and @total.footnote_words == @chapters.sum(chapter => chapter.counts.footnote_words)
    and @total.characters_with_spaces
      == @chapters.sum(chapter => chapter.counts.characters_with_spaces)
    and @total.characters_without_spaces
      == @chapters.sum(chapter => chapter.counts.characters_without_spaces)
}

// A chapter starts on the line of its #. Its title is the rest of that line, without any byte-order
// marks, and then trimmed.
spec fn Chapter.is_for(self, manuscript: Str, section: Stretch) -> Bool {
  has_counts = sums_of(@counts) == section.sums
  heading = section.heading else return has_counts and @title is none and @line == 1
  has_counts
    and 0 <= heading.offset < manuscript.size
    and manuscript[heading.offset] == '#'
    and @line == line_at(manuscript, heading.offset)
    and @title is some(title)
    and title == tidied(manuscript[heading.offset + 1..line_end(manuscript, heading.offset + 1)])
}

spec fn tidied(line: Str) -> [u8] { unicode.trim(line.replace("\u{feff}", "")) }

spec fn line_end(text: [u8], at: Int) -> Int {
  require 0 <= at <= text.size
  claim at <= result <= text.size and (result == text.size or text[result] is '\r' | '\n')
  claim every i in at..result { text[i] is not '\r' | '\n' }
  decreases text.size - at

  if at == text.size or text[at] is '\r' | '\n' { at } else { line_end(text, at + 1) }
}

fn report_on(manuscript: Str, sections: [Section]) -> Report {
  proved require has_headings(manuscript, stretches(sections), manuscript.size)
  proved require every section in stretches(sections) { section.sums.is_sensible() }
  proved require model.weight_of(stretches(sections)) <= manuscript.size
  claim result.is_on(manuscript, stretches(sections))
  claim never panics
  claim terminates

  var chapters = List<Chapter>(), total = Counts {}
  for at, section in sections {
    invariant (Report { chapters, total }).is_on(manuscript, stretches(sections)[..at])
    invariant total.is_sensible()
    invariant total.characters_without_spaces + total.footnote_words
      <= model.weight_of(stretches(sections)[..at])

    prove stretches(sections)[at] == section.stretch()
    prove model.weight_of(stretches(sections)[..at + 1]) <= manuscript.size
    if section.heading is none and section.counts == (Counts {}) { continue }

    title = section.heading.map(heading => title_at(manuscript, heading.offset))
    chapters.push(Chapter { title, line: section.heading?.line else 1, counts: section.counts })
    total = total.plus(section.counts)
  }

  Report { chapters, total }
}

// The title of the chapter whose # is at this offset.
fn title_at(manuscript: Str, offset: Size) -> Text {
  proved require offset < manuscript.size, manuscript[offset] == '#'
  claim result == tidied(manuscript[offset + 1..line_end(manuscript, offset + 1)])
  claim never panics
  claim terminates

  rest = manuscript[offset + 1..]
  line = rest[..rest.find_in_or_end(line_endings)]
  unicode.trim(line.replace("\u{feff}", ""))
}
