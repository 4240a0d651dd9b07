// Counts the words and characters that each chapter of a marked-up manuscript prints.
//
//     report = manuscript.count("# One\n\nCall me *Ish*mael.^[Not his name.]")
//     expect report.total.body_words == 4 and report.total.footnote_words == 3
//
// README.md defines the markup.

pub module

import unicode
import ./counts
import ./fast
import ./machine { Section }
import ./symbols { line_endings }

pub type Counts = counts.Counts
pub type Markup = machine.Markup

pub data Chapter {
  // The rest of the heading's line, with any markup left in. Text that comes before the first
  // heading is a chapter with no title.
  title: Text?,

  // The line that it starts on. Lines are numbered from 1.
  line: Int,
  counts: Counts,
}

pub data Report { chapters: List<Chapter>, total: Counts }

// Markup that was opened and never closed.
pub data Unclosed {
  markup: Markup,

  // Where it was opened. The offset counts bytes from 0.
  line: Int,
  offset: Size,

  // The counts of the text before it. If it's a footnote, they also have that footnote's words, up
  // to the end of its paragraph.
  before: Report,
}

Unclosed is Shown {
  fn text(self) -> LogLine {
    match @markup {
      :tag => "line {@line}: unclosed tag"
      :comment => "line {@line}: unclosed comment"
      :link_target => "line {@line}: unclosed link target"
      :footnote => "line {@line}: unclosed footnote"
    }
  }
}

// Counts each chapter of a manuscript. If some markup isn't closed, it fails with the counts so
// far.
pub fn count(manuscript: Str) -> Report fails Unclosed {
  tally = fast.scan(manuscript)
  report = report_on(manuscript, tally.sections)
  opening = tally.unclosed else return report
  fail Unclosed {
    markup: opening.markup,
    line: opening.place.line,
    offset: opening.place.offset,
    before: report,
  }
}

fn report_on(manuscript: Str, sections: [Section]) -> Report {
  var chapters = List<Chapter>(), total = Counts {}
  for section in sections {
    if section.heading is none and section.counts == (Counts {}) { continue }

    title = section.heading.map(heading => title_at(manuscript, heading.offset))
    chapters.push(Chapter { title, line: section.heading?.line else 1, counts: section.counts })
    total = total.plus(section.counts)
  }

  Report { chapters, total }
}

// The title of the chapter whose # is at this offset.
fn title_at(manuscript: Str, offset: Size) -> Text {
  rest = manuscript[offset + 1..]
  unicode.trim(rest[..rest.find_in_or_end(line_endings)])
}
