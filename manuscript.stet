// Counts the words and characters that a marked-up manuscript prints.

pub module

import ./counts
import ./machine
import ./plain

pub type Counts = counts.Counts
pub type Markup = machine.Markup

// Markup that was opened and never closed.
pub data Unclosed {
  markup: Markup,

  // Where it was opened. Lines are numbered from 1, and the offset counts bytes from 0.
  line: Int,
  offset: Size,

  // The counts of the text before it. If it's a footnote, they also have that footnote's words, up
  // to the end of its paragraph.
  before: Counts,
}

Unclosed is Shown {
  fn text(self) -> Text { "line {@line}: unclosed {@markup.name.replace("_", " ")}" }
}

pub fn count(manuscript: Str) -> Counts fails Unclosed {
  tally = plain.scan(manuscript)
  opening = tally.unclosed else return tally.counts
  fail Unclosed {
    markup: opening.markup,
    line: opening.place.line,
    offset: opening.place.offset,
    before: tally.counts,
  }
}
