// Says what a window's sets count up to, when they're read an offset at a time.

import ../bits { Ranges, holds, is_led_at, size_before, window_size }
import ../machine { Gap }

pub spec data Sets { printed: List<u64>, spaces: List<u64>, paragraph_ends: List<u64> }

// How a byte is counted, toward the main text or toward the footnotes.
pub spec type Kind = skipped | printed | space | paragraph_end

pub spec fn Sets.kind(self, ranges: Ranges, at: Int) -> Kind {
  if not ranges.holds(at) { return :skipped }
  if holds(@paragraph_ends, at) { return :paragraph_end }
  if holds(@spaces, at) { return :space }
  if holds(@printed, at) { :printed } else { :skipped }
}

pub spec data Totals { gap: Gap, words: Int = 0, spaces: Int = 0, characters: Int = 0 }

pub spec fn Totals.past(self, kind: Kind) -> Totals {
  match kind {
    :skipped => self
    :paragraph_end => Totals { ..self, gap: :paragraph }
    :space => Totals { ..self, gap: if @gap is :nothing { :space } else { @gap } }
    :printed => Totals {
      gap: :nothing,
      words: @words + Int(@gap is not :nothing),
      spaces: @spaces + Int(@gap is :space),
      characters: @characters + 1,
    }
  }
}

// The totals of the offsets before `end` that are in some ranges, starting from a gap.
pub spec fn Sets.totals(self, ranges: Ranges, gap: Gap, end: Int) -> Totals {
  claim 0 <= result.spaces <= result.words <= result.characters <= max(end, 0)

  if end <= 0 { Totals { gap } } else { @totals(ranges, gap, end - 1).past(@kind(ranges, end - 1)) }
}

// The totals don't change when more bytes are skipped, or when the sets change further on.
pub proof fn skipping_adds_nothing(
  was: Sets,
  had: Ranges,
  sets: Sets,
  ranges: Ranges,
  gap: Gap,
  start: Int,
  end: Int,
) {
  require 0 <= start <= end
  require every at in 0..start { sets.kind(ranges, at) == was.kind(had, at) }
  require every at in start..end { sets.kind(ranges, at) is :skipped }
  claim sets.totals(ranges, gap, end) == was.totals(had, gap, start)
  decreases end

  if end > 0 {
    skipping_adds_nothing(was, had, sets, ranges, gap, min(start, end - 1), end - 1)
  }
}

// The same, where one byte isn't skipped.
pub proof fn one_byte_is_added(
  was: Sets,
  had: Ranges,
  sets: Sets,
  ranges: Ranges,
  gap: Gap,
  start: Int,
  one: Int,
  end: Int,
) {
  require 0 <= start <= one < end
  require every at in 0..start { sets.kind(ranges, at) == was.kind(had, at) }
  require every at in start..end { at == one or sets.kind(ranges, at) is :skipped }
  claim sets.totals(ranges, gap, end) == was.totals(had, gap, start).past(sets.kind(ranges, one))

  skipping_adds_nothing(was, had, sets, ranges, gap, start, one)
}

// Whether each offset in the ranges is of one kind at most, but that a paragraph's end is a space.
pub spec fn Sets.are_apart(self, ranges: Ranges) -> Bool {
  every at in 0..window_size {
    if ranges.holds(at) {
      not (holds(@printed, at) and holds(@spaces, at))
        and (holds(@spaces, at) or not holds(@paragraph_ends, at))
    }
  }
}

pub spec fn is_within(part: [u64], whole: [u64], ranges: Ranges) -> Bool {
  every at in 0..window_size { holds(part, at) == (holds(whole, at) and ranges.holds(at)) }
}

// A word starts at each printed character that's the first since a space.
pub proof fn words_are_counted(
  sets: Sets,
  ranges: Ranges,
  gap: Gap,
  printed: [u64],
  spaces: [u64],
  starts: [u64],
  end: Int,
) {
  spec was_in_gap = gap is not :nothing
  spec totals = sets.totals(ranges, gap, end)

  require 0 <= end <= window_size, sets.are_apart(ranges)
  require is_within(printed, sets.printed, ranges), is_within(spaces, sets.spaces, ranges)
  require bits.are_firsts(starts, spaces, printed, was_in_gap)

  claim totals.characters == size_before(printed, end) and totals.words == size_before(starts, end)
  claim (totals.gap is not :nothing) == is_led_at(spaces, printed, was_in_gap, end)

  decreases end

  if end > 0 {
    words_are_counted(sets, ranges, gap, printed, spaces, starts, end - 1)
  }
}

// Each word either starts a paragraph, or has a space before it.
pub proof fn paragraphs_are_counted(
  sets: Sets,
  ranges: Ranges,
  gap: Gap,
  printed: [u64],
  ends: [u64],
  starts: [u64],
  end: Int,
) {
  spec was_in_break = gap is :paragraph
  spec totals = sets.totals(ranges, gap, end)

  require 0 <= end <= window_size, sets.are_apart(ranges)
  require is_within(printed, sets.printed, ranges), is_within(ends, sets.paragraph_ends, ranges)
  require bits.are_firsts(starts, ends, printed, was_in_break)

  claim totals.words - totals.spaces == size_before(starts, end)
  claim (totals.gap is :paragraph) == is_led_at(ends, printed, was_in_break, end)

  decreases end

  if end > 0 {
    paragraphs_are_counted(sets, ranges, gap, printed, ends, starts, end - 1)
  }
}
