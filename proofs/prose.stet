// Follows the model through words and emphasis, from what the text says of them.

import ../model { State, Stretch, Sums, outcome_of }
import ../symbols { Lines, byte_in, symbol_in }
import ../terms {
  characters_in, ends_in_word, has_front_matter, is_plain_text, is_in_command, is_in_label,
  is_in_spacing_name, is_in_word, is_line_blank, is_plain_at, last_symbol, words_in,
}
import ./alike { Edit, Extra, end_alike, find_alike }
import ./front { released }
import ./hidden
import ./places { is_cut_after, later_text_is_unseen, reads_on, state_at }

pub proof fn command_fits_the_text(text: [u8], at: Int) {
  require 0 <= at
  claim if state_at(text, at).phase is :command { is_in_command(text, at) }
  claim if is_line_blank(text, at) { last_symbol(text, at) is ' ' | '\n' }

  if at > 0 {
    command_fits_the_text(text, at - 1)
    hidden.phase_fits_the_text(text, at - 1)
    unfold state_at(text, at - 1).read(symbol_in(text, at - 1), byte_in(text, at - 1), at - 1)
  }
}

pub proof fn marker_changes_nothing(before: [u8], marker: u8, after: [u8]) {
  spec emphasized = before + [marker] + after
  spec change = Edit {
    start: before.size,
    end: before.size + 1,
    other_end: before.size,
    is_in_label: is_in_label(before),
  }

  require ends_in_word(before), not is_in_spacing_name(before)
  require marker is '*' | '_', byte_in(after, 0) is not 0x80..=0xbf

  claim find_alike(outcome_of(emphasized), outcome_of(before + after), change)
  claim is_in_label(before) or end_alike(emphasized, before + after, Extra {})

  state = state_at(before, before.size)
  reads_on(before, before.size)
  hidden.phase_fits_the_text(before, before.size)
  command_fits_the_text(before, before.size)
  later_text_is_unseen(emphasized, before, before.size)
  later_text_is_unseen(before + after, before, before.size)
  prove state.read(marker, marker, before.size) == state
  places.labels_are_behind(before, before.size)
  alike.scans_are_alike(emphasized, before + after, change)
  if not is_in_label(before) { alike.outcomes_are_alike(emphasized, before + after, change) }
}

pub proof fn prose_is_followed(text: [u8], end: Int) {
  spec state = released(state_at(text, end))
  spec sums = state.section.sums

  require 0 <= end <= text.size, is_plain_text(text, 0, end), not has_front_matter(text)

  claim state.phase is :text and state.footnote is none and state.finished.size == 0
  claim state.note is none and state.margin is none and state.labels.size == 0
  claim (state.gap is :nothing) == is_in_word(text, 0, end)
  claim sums.words == words_in(text, 0, end)
    and sums.characters == characters_in(text, 0, end)
    and sums.footnote_words == 0

  if end > 0 {
    prose_is_followed(text, end - 1)
    front.releasing_can_wait(text, end - 1)
    reads_on(text, end - 1)
    prove is_plain_at(text, end - 1)
  }
}
