// What's proved about unclosed tags and comments, for a whole manuscript. Nothing here is compiled.

import ./fast
import ./machine { Opening }
import ./proofs/places { line_at }

// A tag or a comment that's reported is at a <, on the line that's given, and the counts are those
// of a manuscript that ends just before it.
pub proof fn unclosed_has_its_line_and_the_counts_before_it(text: [u8], opening: Opening) {
  require fast.scan(text).unclosed == opening, opening.markup is :tag | :comment
  claim opening.place.offset < text.size and text[opening.place.offset] == '<'
  claim opening.place.line == line_at(text, opening.place.offset)
  claim fast.scan(text).sections == fast.scan(text[..opening.place.offset]).sections

  places.unclosed_has_the_sections_before_it(text, opening.place.spot())
  shorter = fast.scan(text[..opening.place.offset])
  machine.outcome_decides(fast.scan(text), machine.Tally { ..shorter, unclosed: opening })
}
