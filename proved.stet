// What's proved about unclosed tags and comments, for a whole manuscript. Nothing here is compiled.

import ./machine { Machine, Opening, Place }
import ./plain
import ./symbols { symbol_at }

// A tag or a comment that's reported is at a <, on the line that's given, and the counts are those
// of a manuscript that ends just before it.
pub proof fn unclosed_has_its_line_and_the_counts_before_it(text: [u8], opening: Opening) {
  require plain.scan(text).unclosed == opening, opening.markup is :tag | :comment
  claim opening.place.offset < text.size and text[opening.place.offset] == '<'
  claim opening.place.line == line_at(text, opening.place.offset)
  claim plain.scan(text).sections == plain.scan(text[..opening.place.offset]).sections

  offset = opening.place.offset
  prove every i in 0..text.size + 1 { plain.scan.given(text).reaches(i) }
  counts_wait_for_the_close(text, text.size)
  prove offset < text.size and text[offset] == '<'
  lines_are_counted(text, offset)
  prove every i in 0..offset + 1 { plain.scan.given(text[..offset]).reaches(i) }
  later_text_is_unseen(text, offset, offset)
}

// A line ends with LF, CR LF or CR.
pub spec fn line_at(text: [u8], offset: Int) -> Int {
  require 0 <= offset <= text.size

  if offset == 0 { return 1 }
  is_line_end = text[offset - 1] == '\n'
    or (text[offset - 1] == '\r' and (offset == text.size or text[offset] != '\n'))
  line_at(text, offset - 1) + Int(is_line_end)
}

// The < that the machine is reading on from, if it may be a tag's or a comment's.
spec fn open_angle(state: Machine) -> Place? {
  match state.mode {
    :angle | :tag(_) | :comment(_) => state.opened
    :stopped(opening) if opening.markup is :tag | :comment => opening.place
    else => none
  }
}

// Whether `later` has the counts that `earlier` would end with, and opened its < on that line.
spec fn has_waited(later: Machine, earlier: Machine, place: Place) -> Bool {
  earlier.mode is not :stopped(_)
    and place.line == earlier.line
    and later.finished + [later.section] == earlier.finish().sections
}

proof fn counts_wait_for_the_close(text: [u8], at: Size) {
  require at <= text.size, every i in 0..at + 1 { plain.scan.given(text).reaches(i) }
  claim if open_angle(plain.scan.given(text).after(at).machine) is some(place) {
    place.offset < at
      and text[place.offset] == '<'
      and has_waited(
        plain.scan.given(text).after(at).machine,
        plain.scan.given(text).after(place.offset).machine,
        place,
      )
  }

  decreases at

  if at > 0 {
    counts_wait_for_the_close(text, at - 1)
    angle_opens_or_stays(text, at - 1)
  }
}

proof fn angle_opens_or_stays(text: [u8], at: Size) {
  require at < text.size
  require plain.scan.given(text).reaches(at), plain.scan.given(text).reaches(at + 1)

  spec earlier = plain.scan.given(text).after(at).machine
  spec later = plain.scan.given(text).after(at + 1).machine
  claim if open_angle(later) is some(place) {
    (place.offset == at and text[at] == '<' and has_waited(later, earlier, place))
      or (open_angle(earlier) == place
        and later.finished == earlier.finished
        and later.section == earlier.section)
  }
}

proof fn lines_are_counted(text: [u8], at: Size) {
  require at <= text.size, every i in 0..at + 1 { plain.scan.given(text).reaches(i) }

  spec state = plain.scan.given(text).after(at).machine
  claim state.mode is :stopped(_) or state.line == line_at(text, at)

  decreases at

  if at > 0 { lines_are_counted(text, at - 1) }
}

// Cutting the text off at a < doesn't change how anything before it is read.
proof fn later_text_is_unseen(text: [u8], cut: Size, at: Size) {
  require at <= cut < text.size, text[cut] == '<'
  require every i in 0..at + 1 { plain.scan.given(text).reaches(i) }
  require every i in 0..at + 1 { plain.scan.given(text[..cut]).reaches(i) }
  claim plain.scan.given(text[..cut]).after(at).machine == plain.scan.given(text).after(at).machine
  decreases at

  if at > 0 {
    later_text_is_unseen(text, cut, at - 1)
    prove symbol_at(text[..cut], at - 1) == symbol_at(text, at - 1)
  }
}
