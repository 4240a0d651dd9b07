// Says that a closed tag, a closed comment and an empty footnote leave the model as they found it.

import ../model { State, outcome_of }
import ../symbols { Lines, byte_in, symbol_in }
import ../terms { ends_in_prose, is_closed_comment, is_closed_tag, is_in_text }
import ./alike { Extra, end_alike }
import ./footnotes
import ./hidden { can_open, waiting }
import ./places { later_text_is_unseen, reads_on, state_at }
import ./prose

proof fn tag_is_passed(text: [u8], opener: Int, close: Int) {
  require 0 <= opener, can_open(state_at(text, opener)), is_closed_tag(text, opener, close)
  claim state_at(text, close + 1) == waiting(text, opener, :text, close + 1)

  hidden.tag_is_followed(text, opener, close)
}

proof fn comment_is_passed(text: [u8], opener: Int, close: Int) {
  require 0 <= opener, can_open(state_at(text, opener)), is_closed_comment(text, opener, close)
  claim state_at(text, close + 1) == waiting(text, opener, :text, close + 1)

  hidden.comment_is_followed(text, opener, close)
}

pub proof fn markup_changes_nothing(before: [u8], markup: [u8], after: [u8], brackets: Int) {
  spec text = before + markup + after
  spec close = before.size + markup.size - 1

  require is_in_text(before, brackets), ends_in_prose(before), byte_in(after, 0) is not 0x80..=0xbf
  require is_closed_tag(text, before.size, close)
    or is_closed_comment(text, before.size, close)
    or (markup == "^[]" and brackets == 0)

  claim end_alike(outcome_of(text), outcome_of(before + after), Extra {})

  hidden.markup_can_open(text, before, brackets)
  later_text_is_unseen(text, before, before.size)
  later_text_is_unseen(before + after, before, before.size)
  reads_on(before, before.size)
  hidden.phase_fits_the_text(before, before.size)
  prose.command_fits_the_text(before, before.size)
  if is_closed_tag(text, before.size, close) {
    tag_is_passed(text, before.size, close)
  } else if is_closed_comment(text, before.size, close) {
    comment_is_passed(text, before.size, close)
  } else {
    footnotes.caret_opens(text, before.size)
    footnotes.empty_footnote_is_read(text, before.size)
  }

  alike.outcomes_are_alike(text, close + 1, before + after, before.size, Extra {})
}
