// Says what's always true of a state, which is why none of a machine's sums can overflow.

part of model

pub spec fn Sums.is_sensible(self) -> Bool {
  0 <= @footnote_words and 0 <= @spaces <= @words <= @characters
}

pub spec fn Spot.is_by(self, line: Int) -> Bool { 1 <= @line <= line }

pub spec fn Stretch.is_sound(self, line: Int) -> Bool {
  @sums.is_sensible() and (if @heading is some(heading) { heading.is_by(line) })
}

pub spec fn Entry.is_sound(self, last_section: Int) -> Bool {
  0 <= @section <= last_section and 0 <= @words
}

pub spec fn State.is_sound(self) -> Bool {
  // The body's open brackets have been counted, and may yet turn out to be links'.
  links = @brackets + Int(@phase is :bracket and @footnote is none)
  line = @lines.number
  1 <= line
    and 0 <= @brackets
    and (if @note is some(note) {
      note.is_sound(@finished.size) and @footnote is none
    } else {
      @section.sums.words + links <= @section.sums.characters
    })
    and (match @phase {
      :hashes(opened, count) => opened.is_by(line) and count >= 1
      :spaced_hashes(opened, row) =>
        opened.is_by(line) and row.level >= 1 and 0 <= row.words <= row.signs
      :target(opened, depth, _) => opened.is_by(line) and depth >= 0
      :caret(opened) => opened.is_by(line) and @footnote is none and @note is none
      :angle(opened) | :tag(opened, _, _) | :comment(opened, _) | :stopped(_, opened) =>
        opened.is_by(line)
      :square_caret(opened, _) => opened.is_by(line) and @footnote is none
      :label(_, _, size) => size >= 0 and @footnote is none
      :label_end(_, _, _) => @footnote is none
      :dashes(opened, count) => opened.is_by(line) and 1 <= count <= 3
      :spaced_dashes(opened) | :front_matter(opened, _) => opened.is_by(line)
      :text | :quotation | :bracket | :backslash | :command | :square(_) | :top => true
    })
    and (if @margin is not none {
      @note is not none
        and @brackets == 0
        and @gap is :paragraph
        and @phase is :text
          | :quotation
          | :angle(_)
          | :tag(_, :bang | :bang_dash, _)
          | :comment(_, _)
          | :stopped(_, _)
    })
    and (if @footnote is some(footnote) { footnote.opened.is_by(line) and 0 <= footnote.brackets })
    and @section.is_sound(line)
    and (every section in @finished { section.is_sound(line) })
    and every label in @labels { label.is_sound(@finished.size) }
}

pub spec fn Stretch.weight(self) -> Int { max(@sums.characters + @sums.footnote_words, 0) }

pub spec fn weight_of(sections: [Stretch]) -> Int {
  claim 0 <= result and every section in sections { section.weight() <= result }

  sections.sum(section => section.weight())
}

pub spec fn Entry.weight(self) -> Int { 1 + max(@words, 0) }

pub spec fn weight_of_labels(labels: [Entry]) -> Int {
  claim labels.size <= result and every label in labels { label.weight() <= result }

  labels.sum(label => label.weight())
}

// A state can't have read fewer bytes than this.
pub spec fn State.weight(self) -> Int {
  held = match @phase {
    :hashes(_, count) | :dashes(_, count) | :target(_, count, _) => count
    :angle(_) | :bracket | :caret(_) | :square(_) => 1
    :square_caret(_, _) | :label_end(_, _, _) => 2
    :spaced_hashes(_, row) => row.level + 1 + row.signs
    :spaced_dashes(_) => 3
    :label(_, _, size) => size + 2
    else => 0
  }

  footnote_brackets = if @footnote is some(footnote) { footnote.brackets } else { 0 }
  @lines.number
    - 1
    + held
    + footnote_brackets
    + @section.weight()
    + weight_of(@finished)
    + 2 * @finished.size
    + (if @note is some(note) { note.weight() + @brackets } else { 0 })
    + weight_of_labels(@labels)
}

pub proof fn reading_is_sound(state: State, symbol: u8?, byte: u8, offset: Int) {
  require state.is_sound()
  claim state.read(symbol, byte, offset).is_sound()
  claim state.read(symbol, byte, offset).weight() <= state.weight() + 1

  if symbol is some(seen) {
    here = Spot { line: state.lines.number, offset }
    margin_is_sound(state, seen, byte)
    title_is_sound(state.in_margin(seen, byte), seen)
    ready = state.in_margin(seen, byte).titled(seen)
    if ready.continues(seen) {
      markup_is_sound(ready, seen, here)
    } else {
      settling_is_sound(ready)
      text_is_sound(ready.settled(), seen, here)
    }
  }
}

pub spec fn State.follows(self, earlier: State, size: Int) -> Bool {
  @is_sound() and @lines == earlier.lines and @weight() <= earlier.weight() + size
}

pub proof fn margin_is_sound(state: State, symbol: u8, byte: u8) {
  spec next = state.in_margin(symbol, byte)

  require state.is_sound()

  claim next.follows(state, 0) and (next.margin is none or next.passes_over(symbol))
}

pub proof fn title_is_sound(state: State, symbol: u8) {
  require state.is_sound()
  claim state.titled(symbol).follows(state, 0)
}

pub proof fn settling_is_sound(state: State) {
  require state.is_sound(), state.margin is none or state.phase is :text
  claim state.settled().follows(state, 0)
}

proof fn markup_is_sound(state: State, symbol: u8, here: Spot) {
  require state.is_sound(), state.continues(symbol), here.is_by(state.lines.number)
  require state.margin is none or state.passes_over(symbol)
  claim state.in_markup(symbol, here).follows(state, Int(symbol != '\n'))
}

proof fn text_is_sound(state: State, symbol: u8, here: Spot) {
  require state.is_sound(), state.phase is :text, here.is_by(state.lines.number)
  require state.margin is none or state.passes_over(symbol)
  claim state.in_text(symbol, here).follows(state, Int(symbol != '\n'))
}

pub proof fn stopping_is_final(state: State, text: [u8], at: Int, origin: Int) {
  require state.phase is :stopped(_, _)
  claim state.outcome(text, at, origin) == state.finish()
  decreases text.size - at

  if at < text.size { stopping_is_final(state, text, at + 1, origin) }
}

// How much of a comment's closing --> comes just before `end`, if the comment's text is from
// `start` and has no <.
pub spec fn dashes_before(text: [u8], start: Int, end: Int) -> CommentPart {
  claim result is :inside | :dash | :two_dashes
  decreases end - start

  if end <= start { return :inside }
  earlier = dashes_before(text, start, end - 1)
  symbol = symbol_in(text, end - 1) else return earlier
  if symbol != '-' { :inside } else if earlier is :inside { :dash } else { :two_dashes }
}

// Whether this state at `start` can be replaced by a later one at `end`. That needn't be the one
// that the model comes to, as long as the outcome is the same. For example, a run prints the first
// < of `<<` at once, where the machine waits to see the second.
pub spec fn State.leads_to(
  self,
  later: State,
  text: [u8],
  start: Int,
  end: Int,
  origin: Int,
) -> Bool {
  later.outcome(text, end, origin) == @outcome(text, start, origin)
    and later.is_sound()
    and later.weight() <= @weight() + end - start
}

pub proof fn earlier_text_is_unseen(state: State, text: [u8], origin: Int, at: Int) {
  require 0 <= origin <= text.size, 0 <= at
  claim state.outcome(text[origin..], at, origin) == state.outcome(text, origin + at, 0)
  decreases text.size - origin - at

  if origin + at < text.size {
    earlier_text_is_unseen(
      state.read(symbol_in(text, origin + at), byte_in(text, origin + at), origin + at),
      text,
      origin,
      at + 1,
    )
  }
}
