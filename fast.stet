// Counts a manuscript by skipping runs of prose, and giving the state machine what's between them.
// A long one is read in parts, on several cores.

part proofs/fast

import parallel
import ./machine as machines { Machine, Tally }
import ./model { State, outcome_of }
import ./parts { Cut }
import ./plain
import ./runs { count_run }
import ./symbols { symbol_at }
import ./window as windows { Window, bytes_needed }

// A part takes some 10 us to read, which is long enough to be worth handing to another core.
const part_size = 96_000

// How far to look for the end of a paragraph to cut at.
const cut_reach = 4000

// A run of any length costs about as much as the machine takes for this many bytes. After a shorter
// one, the machine reads on by itself for a while. It reads less at a label, since one short run is
// usual there, as between a mark at the end of a paragraph and the note under it.
const short_run = 24
const stretch_after_short_run = 256

// The only characters that can change the machine while it's in a tag, or in other hidden text.
const tag_delimiters = ascii_set("\r\n<>\"'=")
const hidden_delimiters = ascii_set("\r\n<>()-")

pub fn scan(text: [u8]) -> Tally {
  claim same as plain.scan
  claim result.outcome() == outcome_of(text)
  claim never panics
  claim terminates

  tally = scan_in_parts(text, text.size.ceil_div(part_size))

  // Both scanners find the model's outcome, and only one tally has that outcome.
  proof machines.outcome_decides(tally, plain.scan(text))
  tally
}

pub fn scan_in_parts(text: [u8], count: Int) -> Tally {
  claim result.outcome() == outcome_of(text)
  claim never panics
  claim terminates

  var machine = Machine {}
  if count <= 1 {
    read(edit machine, text, 0, text.size)
    return machine.finish()
  }

  readings = read_parts(text, count)
  for part, (cut, end, guess) in take readings {
    spec at = cut_before(text, part, count).offset

    invariant machine.is_sound(at) and machine.state().outcome(text, at, 0) == outcome_of(text)

    prove is_reading((cut, end, guess), text, part, count)
    parts.end_note_at(edit machine, text, cut.offset)
    if cut.fits(machine) {
      proof parts.join_reads_on(cut, machine, guess.state(), text, end)
      parts.join(edit machine, guess)
    } else {
      read(edit machine, text, cut.offset, end)
    }
  }

  machine.finish()
}

fn read_parts(text: [u8], count: Int) -> List<(Cut, Size, Machine)> {
  require 0 < count
  claim result.size == count
  claim every part, reading in result { is_reading(reading, text, part, count) }
  claim never panics
  claim terminates

  parallel.filled_by(count, part => read_part(text, part, count))
}

// Returns where a part starts and ends, and the machine that has read it from a guess.
fn read_part(text: [u8], part: Int, count: Int) -> (Cut, Size, Machine) {
  require 0 <= part < count
  claim is_reading(result, text, part, count)
  claim never panics
  claim terminates

  (cut, end) = (cut_before(text, part, count), cut_before(text, part + 1, count).offset)
  var guess = cut.guess()
  read(edit guess, text, cut.offset, end)
  (cut, end, guess)
}

fn cut_before(text: [u8], part: Int, count: Int) -> Cut {
  require 0 <= part <= count, 0 < count
  claim part * (text.size / count) <= result.offset <= text.size
  claim if part < count {
    result.offset <= (part + 1) * (text.size / count)
  } else {
    result.offset == text.size
  }

  claim if part == 0 { result.offset == 0 }
  claim never panics
  claim terminates

  if part == 0 { return Cut { offset: 0, gap: :paragraph } }
  if part == count { return Cut { offset: text.size, gap: :paragraph } }

  share = text.size / count
  parts.cut_between(text, part * share, part * share + min(share, cut_reach))
}

// Has the machine read the text between two offsets. It skips what it can, and then steps on a bit.
fn read(edit machine: Machine, text: [u8], start: Size, end: Size) {
  spec first = (old machine).state()
  proved require start <= end <= text.size, machine.is_sound(start)
  claim first.leads_to(machine.state(), text, start, end, 0) and machine.is_sound(end)
  claim never panics
  claim terminates

  var window = Window {}, at = start
  while at < end and machine.mode is not :stopped(_) {
    invariant first.leads_to(machine.state(), text, start, at, 0)

    // The window is still good for a later run, however far the machine has stepped into it.
    invariant keeps_up(window, machine.state(), text, at)
    decreases end - at

    // How many bytes the machine is to read, after whatever is skipped.
    var steps = 1
    if can_start_run(machine) {
      run_start = at
      at = skip_run(edit machine, edit window, text, at, end)
      steps = steps_after_run(machine, window, text, run_start, at, end)
    } else if is_in_hidden_text(machine) {
      delimiter = at + next_delimiter(machine, text[at..end])
      proof hidden_text_is_skipped(machine, text, at, delimiter)
      proof window_keeps_up(window, machine.state(), machine.state(), text, at, delimiter)
      at = delimiter
    }

    stop = min(at + steps, end)
    spec earlier = machine.state()
    step_through(edit machine, text, at, stop)
    proof window_keeps_up(window, earlier, machine.state(), text, at, stop)
    at = stop
  }

  proof if at < end { model.stopping_is_final(machine.state(), text, at, 0) }
}

inline fn can_start_run(machine: Machine) -> Bool {
  machine.mode is :text and not machine.is_in_heading and machine.margin is none
}

// Counts the run that starts at an offset, and returns where it ends. It moves the window on if it
// has to. If too little of the manuscript is left for that, there's no run.
inline fn skip_run(
  edit machine: Machine,
  edit window: Window,
  text: [u8],
  start: Size,
  end: Size,
) -> Size {
  spec first = (old machine).state()
  proved require start < end <= text.size, machine.is_sound(start), can_start_run(machine)
  proved require window.end() <= end, keeps_up(window, first, text, start)
  claim start <= result <= end and window.end() <= end and machine.is_sound(result)
  claim first.leads_to(machine.state(), text, start, result, 0)
  claim keeps_up(window, machine.state(), text, result)
  claim never panics
  claim terminates

  if start >= window.end() {
    if start + bytes_needed > text.size { return start }
    window.move_to(text, start, end, machine.line, machine.is_line_blank)
  }

  proof model.earlier_text_is_unseen(machine.state(), text, window.start, start - window.start)
  run_end = count_run(edit machine, text, edit window, start - window.start)
  proof model.earlier_text_is_unseen(machine.state(), text, window.start, run_end)
  window.start + run_end
}

// How many bytes the machine reads before another run is tried. This only affects the speed.
inline fn steps_after_run(
  machine: Machine,
  window: Window,
  text: [u8],
  run_start: Size,
  run_end: Size,
  end: Size,
) -> Size {
  proved require run_start <= run_end <= end <= text.size, window.end() <= end

  if run_start >= window.end() { return end - run_start }  // What's left is too short for a block.
  if run_end >= window.end() { return 0 }
  if not (0 < run_end - run_start < short_run) { return 1 }

  is_at_label = text[run_end] == '[' or machine.note is not none
  if is_at_label { short_run } else { stretch_after_short_run }
}

fn step_through(edit machine: Machine, text: [u8], start: Size, end: Size) {
  spec first = (old machine).state()
  proved require start <= end <= text.size, machine.is_sound(start)
  claim first.leads_to(machine.state(), text, start, end, 0) and machine.is_sound(end)
  claim has_followed(first, machine.state(), text, start, end)
  claim never panics

  for at in start..end {
    invariant first.leads_to(machine.state(), text, start, at, 0) and machine.is_sound(at)
    invariant has_followed(first, machine.state(), text, start, at)

    if symbol_at(text, at) is some(symbol) { machine.step(symbol, text[at], at) }
  }
}

// Whether the machine is in the middle of a line of a comment, a tag, a target or front matter.
inline fn is_in_hidden_text(machine: Machine) -> Bool {
  not machine.is_line_blank and match machine.mode {
    :comment(:inside) | :target(_, :other) | :front_matter(:setting(:other)) => true
    :tag(part, :other) => part is :unquoted | :double_quoted | :single_quoted
    else => false
  }
}

// Each search is of a constant set, so that it becomes vector instructions.
inline fn next_delimiter(machine: Machine, rest: [u8]) -> Size {
  if machine.mode is :tag(_, _) { return rest.find_in_or_end(tag_delimiters) }
  rest.find_in_or_end(hidden_delimiters)
}
