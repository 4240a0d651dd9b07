// Says what a window's sets and its list of signs hold, in terms of the text that it's on.

part of window

// Whether the window is ready for a run from `from`. `bytes` is the text from its start on. A run
// changes the printed characters, the spaces and the paragraphs' ends, but only those that it has
// passed.
pub spec fn Window.is_ready(self, bytes: [u8], from: Int) -> Bool {
  @size + 2 <= bytes.size
    and @flags.are_padded()
    and has_characters(@flags.printed, @flags.spaces, bytes, from, @size)
    and has_lines(@breaks, @paragraph_ends, bytes, @first_lines(), from, @size)
    and (every at in 0..@size { holds(@flags.spaces, at) or not holds(@paragraph_ends, at) })
    and bits.are_occupied(@paragraph_ends, @blocks_with_paragraph_ends)
    and has_signs(@signs, bytes, @size)
    and @next_sign <= signs_before(bytes, from)
}

pub spec fn Window.first_lines(self) -> Lines {
  Lines { number: @first_line, is_blank: @was_blank }
}

pub spec fn Window.lines_at(self, bytes: [u8], at: Int) -> Lines {
  @first_lines().after(bytes, 0, at)
}

pub spec fn has_characters(
  printed: [u64],
  spaces: [u64],
  bytes: [u8],
  from: Int,
  size: Int,
) -> Bool {
  (every at in from..size {
    holds(printed, at) == is_printed(bytes, at) and holds(spaces, at) == is_white_space(bytes, at)
  })
    and every at in 0..size {
      if is_white_space(bytes, at) { holds(spaces, at) }
    }
    and every at in 0..size { not (holds(printed, at) and holds(spaces, at)) }
}

pub spec fn ends_paragraph(bytes: [u8], first: Lines, at: Int) -> Bool {
  is_break(bytes, at) and first.after(bytes, 0, at).is_blank
}

pub spec fn has_lines(
  breaks: [u64],
  paragraph_ends: [u64],
  bytes: [u8],
  first: Lines,
  from: Int,
  size: Int,
) -> Bool {
  (every at in 0..size { holds(breaks, at) == is_break(bytes, at) }) and every at in from..size {
    holds(paragraph_ends, at) == ends_paragraph(bytes, first, at)
  }
}

pub spec fn signs_before(bytes: [u8], end: Int) -> Int {
  claim 0 <= result <= max(end, 0)

  if end <= 0 {
    0
  } else {
    signs_before(bytes, end - 1) + Int(is_sign(byte_in(bytes, end - 1)))
  }
}

// Whether this is the offset of the sign that has `index` others before it.
pub spec fn is_nth_sign(bytes: [u8], index: Int, at: Int) -> Bool {
  is_sign(byte_in(bytes, at)) and signs_before(bytes, at) == index
}

pub spec fn has_signs(signs: [u16], bytes: [u8], size: Int) -> Bool {
  count = signs_before(bytes, size)
  count < signs.size
    and signs[count] >= size
    and every i in 0..count { is_nth_sign(bytes, i, signs[i]) }
}

pub proof fn signs_add_up(bytes: [u8], start: Int, end: Int) {
  require 0 <= start <= end
  claim signs_before(bytes, start) <= signs_before(bytes, end)
  claim (signs_before(bytes, start) == signs_before(bytes, end))
    == every at in start..end { not is_sign(byte_in(bytes, at)) }
  decreases end - start

  if start < end { signs_add_up(bytes, start, end - 1) }
}

// Whether the sign with this index comes before an offset, and if it's the first that doesn't, that
// there's none between.
pub proof fn sign_is_in_order(signs: [u16], bytes: [u8], size: Int, index: Int, from: Int) {
  require has_signs(signs, bytes, size), 0 <= from <= size, 0 <= index <= signs_before(bytes, from)
  claim index < signs.size and (signs[index] < from) == (index < signs_before(bytes, from))
  claim if signs[index] >= from {
    every at in from..min(Int(signs[index]), size) { not is_sign(byte_in(bytes, at)) }
  }

  claim if signs[index] < size { is_nth_sign(bytes, index, signs[index]) }
}

// Whether the sets of the first `size` bytes are right, and the rest are empty.
spec fn Window.is_right_at(self, bytes: [u8], size: Int, at: Int) -> Bool {
  holds(@flags.printed, at) == (at < size and is_printed(bytes, at))
    and holds(@flags.spaces, at) == (at < size and is_white_space(bytes, at))
    and holds(@breaks, at) == (at < size and is_break(bytes, at))
}

// Whether `correct` would make them right.
spec fn Window.is_nearly_right_at(self, bytes: [u8], at: Int) -> Bool {
  (first, second, third) = (byte_in(bytes, at), byte_in(bytes, at + 1), byte_in(bytes, at + 2))
  is_space = is_other_space(first, second, third)
  is_printed(bytes, at)
      == (holds(@flags.printed, at)
        and not is_space
        and not is_byte_order_mark(first, second, third))
    and is_white_space(bytes, at) == (holds(@flags.spaces, at) or is_space)
    and is_break(bytes, at) == (holds(@breaks, at) or (first == '\r' and second != '\n'))
}

spec fn has_signs_and_ink(major: [u64], minor: [u64], bytes: [u8], size: Int) -> Bool {
  every at in 0..window_size {
    (holds(major, at) and holds(minor, at)) == (at < size and is_sign(byte_in(bytes, at)))
      and (at < size and is_ink(bytes, at))
        == (at < size and is_printed(bytes, at)
          or holds(major, at) and not (at < size and is_white_space(bytes, at)))
  }
}

proof fn blank_lines_have_no_ink(ink: Bits, breaks: Bits, bytes: [u8], first: Lines, end: Int) {
  require 0 <= end
  require every at in 0..end {
    holds(ink, at) == is_ink(bytes, at) and holds(breaks, at) == is_break(bytes, at)
  }

  claim first.after(bytes, 0, end).is_blank
    == not bits.is_led_at(ink, breaks, not first.is_blank, end)
  decreases end

  if end > 0 { blank_lines_have_no_ink(ink, breaks, bytes, first, end - 1) }
}

pub proof fn breaks_are_counted(breaks: Bits, bytes: [u8], first: Lines, end: Int) {
  require 0 <= end, every at in 0..end { holds(breaks, at) == is_break(bytes, at) }
  claim first.after(bytes, 0, end).number == first.number + bits.size_before(breaks, end)
  decreases end

  if end > 0 { breaks_are_counted(breaks, bytes, first, end - 1) }
}
