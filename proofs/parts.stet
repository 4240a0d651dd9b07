// Says that reading on from a join is the same as joining what's read on from a guess.

part of parts

spec fn renumbered(spot: Spot, lines_before: Int) -> Spot {
  Spot { line: spot.line + lines_before, offset: spot.offset }
}

spec fn renumbered_phase(phase: Phase, lines_before: Int) -> Phase {
  match phase {
    :angle(opened) => :angle(renumbered(opened, lines_before))
    :caret(opened) => :caret(renumbered(opened, lines_before))
    :square_caret(opened, starts_line) =>
      :square_caret(renumbered(opened, lines_before), starts_line)
    :hashes(opened, count) => :hashes(renumbered(opened, lines_before), count)
    :spaced_hashes(opened, row) => :spaced_hashes(renumbered(opened, lines_before), row)
    :target(opened, depth, lead) => :target(renumbered(opened, lines_before), depth, lead)
    :tag(opened, part, lead) => :tag(renumbered(opened, lines_before), part, lead)
    :comment(opened, part) => :comment(renumbered(opened, lines_before), part)
    :stopped(markup, opened) => :stopped(markup, renumbered(opened, lines_before))
    :dashes(opened, count) => :dashes(renumbered(opened, lines_before), count)
    :spaced_dashes(opened) => :spaced_dashes(renumbered(opened, lines_before))
    :front_matter(opened, fence) => :front_matter(renumbered(opened, lines_before), fence)
    :text
      | :top
      | :bracket
      | :backslash
      | :command
      | :quotation
      | :square(_)
      | :label(_, _, _)
      | :label_end(_, _, _) => phase
  }
}

spec fn renumbered_section(section: Stretch, lines_before: Int) -> Stretch {
  heading = section.heading else return section
  Stretch { heading: renumbered(heading, lines_before), sums: section.sums }
}

// The state with all of its lines moved down.
spec fn renumbered_state(state: State, lines_before: Int) -> State {
  State {
    ..state,
    phase: renumbered_phase(state.phase, lines_before),
    lines: Lines { ..state.lines, number: state.lines.number + lines_before },
    footnote: if state.footnote is some(footnote) {
      Footnote { ..footnote, opened: renumbered(footnote.opened, lines_before) }
    } else {
      none
    },
    section: renumbered_section(state.section, lines_before),
    finished: state.finished.map(section => renumbered_section(section, lines_before)),
  }
}

spec fn merged(earlier: Stretch, later: Stretch) -> Stretch {
  Stretch { heading: earlier.heading, sums: earlier.sums.plus(later.sums) }
}

// A later part's sections, after those that came before it.
spec fn appended(earlier: State, sections: [Stretch]) -> List<Stretch> {
  if sections.size == 0 { return earlier.finished }
  earlier.finished + sections.with_item_at(0, merged(earlier.section, sections[0]))
}

spec fn shifted(label: Entry, sections_before: Int) -> Entry {
  Entry { ..label, section: label.section + sections_before }
}

spec fn appended_state(earlier: State, later: State) -> State {
  State {
    ..later,
    section: if later.finished.size == 0 {
      merged(earlier.section, later.section)
    } else {
      later.section
    },
    finished: appended(earlier, later.finished),
    note: if later.note is some(note) { shifted(note, earlier.finished.size) } else { none },
    labels: earlier.labels + later.labels.map(label => shifted(label, earlier.finished.size)),
  }
}

pub spec fn joined(earlier: State, later: State) -> State {
  appended_state(earlier, renumbered_state(later, earlier.lines.number - 1))
}

spec fn joined_outcome(earlier: State, later: Outcome) -> Outcome {
  lines_before = earlier.lines.number - 1
  Outcome {
    sections: appended(
      earlier,
      later.sections.map(section => renumbered_section(section, lines_before)),
    ),
    labels: earlier.labels + later.labels.map(label => shifted(label, earlier.finished.size)),
    unclosed: if later.unclosed is some((markup, opened)) {
      (markup, renumbered(opened, lines_before))
    } else {
      none
    },
  }
}

// A whole step has too many cases for one search, so each of these lemmas takes it in pieces.
proof fn renumbering_can_wait(state: State, lines_before: Int, symbol: u8?, byte: u8, offset: Int) {
  spec moved = renumbered_state(state, lines_before)
  claim moved.read(symbol, byte, offset)
    == renumbered_state(state.read(symbol, byte, offset), lines_before)

  if symbol is some(seen) {
    here = Spot { line: state.lines.number, offset }
    ready = state.in_margin(seen, byte).titled(seen)
    prove moved.in_margin(seen, byte) == renumbered_state(state.in_margin(seen, byte), lines_before)
    title_is_renumbered(state.in_margin(seen, byte), lines_before, seen)
    prove renumbered_state(ready, lines_before).continues(seen) == ready.continues(seen)
    settling_is_renumbered(ready, lines_before)
    markup_is_renumbered(ready, lines_before, seen, here)
    text_is_renumbered(ready.settled(), lines_before, seen, here)
  }
}

proof fn title_is_renumbered(state: State, shift: Int, symbol: u8) {
  claim renumbered_state(state, shift).titled(symbol)
    == renumbered_state(state.titled(symbol), shift)
}

proof fn settling_is_renumbered(state: State, shift: Int) {
  claim renumbered_state(state, shift).settled() == renumbered_state(state.settled(), shift)
}

proof fn markup_is_renumbered(state: State, shift: Int, symbol: u8, here: Spot) {
  claim renumbered_state(state, shift).in_markup(symbol, renumbered(here, shift))
    == renumbered_state(state.in_markup(symbol, here), shift)
}

proof fn text_is_renumbered(state: State, shift: Int, symbol: u8, here: Spot) {
  claim renumbered_state(state, shift).in_text(symbol, renumbered(here, shift))
    == renumbered_state(state.in_text(symbol, here), shift)
}

proof fn appending_can_wait(earlier: State, later: State, symbol: u8?, byte: u8, offset: Int) {
  spec whole = appended_state(earlier, later)
  claim whole.read(symbol, byte, offset)
    == appended_state(earlier, later.read(symbol, byte, offset))

  if symbol is some(seen) {
    here = Spot { line: later.lines.number, offset }
    ready = later.in_margin(seen, byte).titled(seen)
    prove whole.in_margin(seen, byte) == appended_state(earlier, later.in_margin(seen, byte))
    title_is_appended(earlier, later.in_margin(seen, byte), seen)
    prove appended_state(earlier, ready).continues(seen) == ready.continues(seen)
    settling_is_appended(earlier, ready)
    markup_is_appended(earlier, ready, seen, here)
    text_is_appended(earlier, ready.settled(), seen, here)
  }
}

proof fn title_is_appended(earlier: State, later: State, symbol: u8) {
  claim appended_state(earlier, later).titled(symbol)
    == appended_state(earlier, later.titled(symbol))
}

proof fn settling_is_appended(earlier: State, later: State) {
  claim appended_state(earlier, later).settled() == appended_state(earlier, later.settled())
}

proof fn markup_is_appended(earlier: State, later: State, symbol: u8, here: Spot) {
  claim appended_state(earlier, later).in_markup(symbol, here)
    == appended_state(earlier, later.in_markup(symbol, here))
}

proof fn text_is_appended(earlier: State, later: State, symbol: u8, here: Spot) {
  claim appended_state(earlier, later).in_text(symbol, here)
    == appended_state(earlier, later.in_text(symbol, here))
}

proof fn joining_can_wait(earlier: State, later: State, text: [u8], at: Int) {
  claim joined(earlier, later).outcome(text, at, 0)
    == joined_outcome(earlier, later.outcome(text, at, 0))
  decreases text.size - at

  if at < text.size {
    (symbol, byte) = (symbol_in(text, at), byte_in(text, at))
    renumbering_can_wait(later, earlier.lines.number - 1, symbol, byte, at)
    appending_can_wait(earlier, renumbered_state(later, earlier.lines.number - 1), symbol, byte, at)
    joining_can_wait(earlier, later.read(symbol, byte, at), text, at + 1)
  } else {
    prove joined(earlier, later).finish() == joined_outcome(earlier, later.finish())
  }
}

proof fn joining_is_sound(earlier: State, later: State) {
  require earlier.is_sound(),
    later.is_sound(),
    earlier.phase is :text | :top,
    earlier.footnote is none
  require earlier.note is none
  claim joined(earlier, later).is_sound()
  claim joined(earlier, later).weight() <= earlier.weight() + later.weight()
}

// If a guess fits, and has read on to `end`, then so has the join.
pub proof fn join_reads_on(cut: Cut, machine: Machine, later: State, text: [u8], end: Int) {
  require cut.fits(machine), machine.state().is_sound()
  require cut.guess().state().leads_to(later, text, cut.offset, end, 0)
  claim machine.state().leads_to(joined(machine.state(), later), text, cut.offset, end, 0)

  prove joined(machine.state(), cut.guess().state()) == machine.state()

  joining_can_wait(machine.state(), cut.guess().state(), text, cut.offset)
  joining_is_sound(machine.state(), later)
}
