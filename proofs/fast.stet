// Says how a window and the machine keep in step, as they take turns at the text.

part of fast

// Whether these are where a part starts and ends, and a machine that has read it from a guess.
spec fn is_reading(reading: (Cut, Size, Machine), text: [u8], part: Int, count: Int) -> Bool {
  require 0 <= part < count <= Int.max_value(), text.size <= model.max_size

  (cut, end, later) = reading
  cut == cut_before(text, part, count)
    and end == cut_before(text, part + 1, count).offset
    and cut.offset <= end <= text.size
    and later.is_sound(end - cut.offset)
    and cut.guess().state().leads_to(later.state(), text, cut.offset, end, 0)
}

// Whether the window could start a run at an offset that it covers, for a machine in this state.
spec fn keeps_up(window: Window, state: State, text: [u8], at: Int) -> Bool {
  window.start <= at <= text.size
    and window.flags.are_padded()
    and if at < window.end() {
      window.is_ready(text[window.start..], at - window.start)
        and (state.phase is :stopped(_, _)
          or state.lines == window.lines_at(text[window.start..], at - window.start))
    }
}

// Whether a later state has followed the text's lines. One that has stopped no longer does.
spec fn has_followed(earlier: State, later: State, text: [u8], start: Int, end: Int) -> Bool {
  later.phase is :stopped(_, _)
    or (earlier.phase is not :stopped(_, _)
      and later.lines == earlier.lines.after(text, start, end))
}

proof fn window_keeps_up(
  window: Window,
  earlier: State,
  later: State,
  text: [u8],
  start: Int,
  end: Int,
) {
  require keeps_up(window, earlier, text, start), has_followed(earlier, later, text, start, end)
  require start <= end <= text.size
  claim keeps_up(window, later, text, end)

  symbols.lines_carry_on(window.first_lines(), text, window.start, start, end)
}

// Until the next of its delimiters, hidden text leaves the state as it is.
proof fn hidden_text_is_skipped(machine: Machine, text: [u8], start: Int, end: Int) {
  spec state = machine.state()

  require state.is_sound(), is_in_hidden_text(machine), 0 <= start <= end <= text.size
  require every at in start..end {
    not (if machine.mode is :tag(_, _) {
      tag_delimiters.has(text[at])
    } else {
      hidden_delimiters.has(text[at])
    })
  }

  claim state.outcome(text, end, 0) == state.outcome(text, start, 0)
  claim state.lines.after(text, start, end) == state.lines

  decreases end - start

  if start < end {
    hidden_text_is_skipped(machine, text, start, end - 1)
    prove state.read(symbols.symbol_in(text, end - 1), symbols.byte_in(text, end - 1), end - 1)
      == state
  }
}
