// Says what's always true of the state machine, which is why none of its sums can overflow.

part of machine

// Whether the machine's numbers are possible after this many bytes.
pub spec fn Machine.is_sound(self, size: Int) -> Bool {
  counts = @section.counts

  // The marks that have been read and may yet be printed.
  held = match @mode {
    :hashes(count) => count
    :angle | :bracket | :caret => 1
    else => 0
  }

  // The body's open brackets, which have been counted and may yet turn out to be links.
  links = if @footnote is some(footnote) {
    footnote.body.brackets
  } else {
    @flow.brackets + Int(@mode is :bracket)
  }

  1 <= @line <= size + 1
    and 0 <= @flow.brackets <= size
    and 0 <= links
    and (if @mode is :hashes(count) { count >= 1 })
    and (if @mode is :target(depth) { 0 <= depth <= size })
    and (if @mode is :caret { @footnote is none })
    and 0 <= counts.footnote_words <= size - held
    and 0 <= counts.body_words <= counts.characters_without_spaces - links
    and counts.characters_without_spaces <= size - held
    and 0 <= counts.characters_with_spaces - counts.characters_without_spaces <= counts.body_words
    and 2 * @finished.size <= size - held
    and every section in @finished { section.counts.is_sensible() }
}
