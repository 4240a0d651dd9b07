// Says that the part of a tag which the model is in agrees with the tag's text.

import ../machine { TagPart }
import ../model { first_part, next_part, quote_of }
import ../names { Name }
import ../symbols { byte_in, symbol_in }
import ../terms { follows_equals, is_spacing_tag, open_quote, opens_tag }

// The part of a tag that an offset is in, if the tag is still open there.
pub spec fn part_at(text: [u8], opener: Int, at: Int) -> TagPart {
  decreases at - opener

  if at <= opener + 2 { return first_part(byte_in(text, opener + 1)) }
  earlier = part_at(text, opener, at - 1)
  if symbol_in(text, at - 1) is some(symbol) { next_part(earlier, symbol) } else { earlier }
}

// Whether a tag has added its space before an offset.
pub spec fn has_spaced(text: [u8], opener: Int, at: Int) -> Bool {
  is_spacing_tag(text, opener) and part_at(text, opener, at) is not :name(_)
}

pub proof fn quotes_fit_the_text(text: [u8], opener: Int, at: Int) {
  spec part = part_at(text, opener, at)
  spec quote = open_quote(text, opener, at)

  require 0 <= opener, opener + 2 <= at, opens_tag(text, opener)

  claim quote_of(part) == quote and quote == open_quote(text, opener + 2, at)
  claim (part is :equals) == (quote is none and follows_equals(text, at))
  claim part is not :bang_dash and (if part is :bang { byte_in(text, at).is_letter() })

  decreases at - opener

  if at > opener + 2 { quotes_fit_the_text(text, opener, at - 1) }
}

proof fn name_fits_the_text(text: [u8], opener: Int, at: Int) {
  require 0 <= opener, opener + 2 <= at <= text.size, opens_tag(text, opener)
  claim if part_at(text, opener, at) is :name(name) {
    name.is_spacing_from(text, at) == is_spacing_tag(text, opener)
  }

  claim if at == opener + 2 { not has_spaced(text, opener, at) }
  decreases at - opener

  if at == opener + 2 {
    names.name_starts(text, opener + 1)
  } else {
    name_fits_the_text(text, opener, at - 1)
    if part_at(text, opener, at - 1) is :name(name) { names.name_is_followed(name, text, at - 1) }
  }
}

// A tag adds its space where a spacing tag's name ends, and nowhere else.
pub proof fn space_fits_the_text(text: [u8], opener: Int, at: Int) {
  spec ends_name = part_at(text, opener, at) is :name(:whole)
    and symbol_in(text, at) is some(symbol)
    and names.is_end(symbol)

  require 0 <= opener, opener + 2 <= at <= text.size, opens_tag(text, opener)

  claim if at == opener + 2 { not has_spaced(text, opener, at) }
  claim has_spaced(text, opener, at + 1) == (has_spaced(text, opener, at) or ends_name)
  claim if byte_in(text, at) == '>' {
    has_spaced(text, opener, at + 1) == is_spacing_tag(text, opener)
  }

  name_fits_the_text(text, opener, at)
  if at < text.size and part_at(text, opener, at) is :name(name) {
    names.name_is_followed(name, text, at)
  }
}
