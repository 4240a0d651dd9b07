// The terms that proved.stet's rules use. Nothing here is compiled.
//
// Apart from those that ask what `count` would find unclosed or take for a heading, a name, a
// label, a note or front matter, they're about the text alone, and owe nothing to the state
// machine. They go by symbols, so they look past a byte-order mark.

import ./flags { is_sign }
import ./labels { latest_mark, partner_of, spelling }
import ./model { Entry, outcome_of }
import ./proofs/pieces { opens_comment }
import ./proofs/places { state_at }
import ./symbols { Lines, byte_in, symbol_in }

// --- Characters and lines ---

// The symbol of the last character before `end`. A text starts as if after a line ending.
pub spec fn last_symbol(text: [u8], end: Int) -> u8 {
  if end <= 0 { '\n' } else { symbol_in(text, end - 1) else last_symbol(text, end - 1) }
}

// The symbol of the first character from `at` on.
pub spec fn next_symbol(text: [u8], at: Int) -> u8? {
  decreases text.size - at

  if at >= text.size { none } else { symbol_in(text, at) else next_symbol(text, at + 1) }
}

// The first symbol from `at` on that isn't a space. A text ends as if with a line ending.
pub spec fn next_ink(text: [u8], at: Int) -> u8 {
  decreases text.size - at

  if at >= text.size { return '\n' }
  if symbol_in(text, at) is some(symbol) and symbol != ' ' {
    symbol
  } else {
    next_ink(text, at + 1)
  }
}

pub spec fn is_line_blank(text: [u8], end: Int) -> Bool { Lines {}.after(text, 0, end).is_blank }

pub spec fn ends_blank_line(text: [u8], at: Int) -> Bool {
  symbol_in(text, at) is some('\n') and is_line_blank(text, at)
}

pub spec fn is_on_first_line(text: [u8], at: Int) -> Bool {
  Lines {}.after(text, 0, at).number == 1
}

// --- Plain text and its words ---

// Whether this byte is none of # < [ \ ] and ^, nor a > at the start of its line.
pub spec fn is_plain_at(text: [u8], at: Int) -> Bool {
  if byte_in(text, at) == '>' {
    not is_line_blank(text, at)
  } else {
    not is_sign(byte_in(text, at))
  }
}

// Whether a stretch of text has no markup but emphasis.
pub spec fn is_plain_text(text: [u8], start: Int, end: Int) -> Bool {
  every at in start..end { is_plain_at(text, at) }
}

// Whether a stretch of such text has a character at its end that isn't a space, ignoring emphasis
// markers.
pub spec fn is_in_word(text: [u8], start: Int, end: Int) -> Bool {
  decreases end - start

  if end <= start { return false }
  match symbol_in(text, end - 1) {
    none | some('*' | '_') => is_in_word(text, start, end - 1)
    some(symbol) => symbol is not ' ' | '\n'
  }
}

pub spec fn words_in(text: [u8], start: Int, end: Int) -> Int {
  decreases end - start

  if end <= start { return 0 }
  words_in(text, start, end - 1)
    + Int(is_in_word(text, start, end) and not is_in_word(text, start, end - 1))
}

pub spec fn characters_in(text: [u8], start: Int, end: Int) -> Int {
  decreases end - start

  if end <= start { return 0 }
  characters_in(text, start, end - 1)
    + Int(symbol_in(text, end - 1) is not none | some(' ' | '\n' | '*' | '_'))
}

// Whether a text ends with a letter, a digit or a character beyond ASCII that isn't a space, and
// not with an escape sequence such as \newpage.
pub spec fn ends_in_word(before: [u8]) -> Bool {
  last = last_symbol(before, before.size)
  (last.is_letter() or last.is_digit() or last >= 0x80) and not is_in_command(before, before.size)
}

// Whether a backslash and one or more ASCII letters come just before `end`.
pub spec fn is_in_command(text: [u8], end: Int) -> Bool {
  if end <= 0 { return false }
  symbol = symbol_in(text, end - 1) else return is_in_command(text, end - 1)
  symbol.is_letter() and (last_symbol(text, end - 1) == '\\' or is_in_command(text, end - 1))
}

// --- Where markup can open ---

// Whether `count` would find nothing unclosed in these bytes.
pub spec fn is_closed(text: [u8]) -> Bool { outcome_of(text).unclosed is none }

// Whether markup could open at the end of this text. It isn't in a tag, a comment, a target or
// front matter, or after a backslash. It may be in a footnote, which this many ] would close.
pub spec fn is_in_text(before: [u8], brackets: Int) -> Bool {
  0 <= brackets
    and is_closed(before + repeated_byte(']', brackets))
    and not is_in_front_matter(before)
    and last_symbol(before, before.size) != '\\'
}

// Whether a text ends partway through a line that isn't blank, and not with a sign or an escape
// sequence, whose meaning would depend on what came next.
pub spec fn ends_in_prose(before: [u8]) -> Bool {
  last = last_symbol(before, before.size)
  last != '\n'
    and not is_line_blank(before, before.size)
    and (last == '>' or not is_sign(last))
    and not is_in_command(before, before.size)
}

// Whether anything put between these two texts may change what kind of line they meet in. That's
// a scene break, a quotation's blank line or its > signs, or a line of comments after a note.
pub spec fn is_line_at_stake(before: [u8], after: [u8]) -> Bool {
  (state, next) = (state_at(before, before.size), next_ink(after, 0))
  (lacks_title(before) and next is '\n' | '#')
    or (state.phase is :quotation and next is '\n' | '>')
    or (is_after_note(before) and next is '\n' | '<')
}

// --- Headings and chapters ---

// How many # the line has had just before `end`, or 0 if anything but spaces came before them.
pub spec fn hashes_before(text: [u8], end: Int) -> Int {
  claim result >= 0

  if end <= 0 { return 0 }
  earlier = hashes_before(text, end - 1)
  symbol = symbol_in(text, end - 1) else return earlier
  if symbol != '#' { return 0 }
  if is_line_blank(text, end - 1) { 1 } else if earlier > 0 { earlier + 1 } else { 0 }
}

// The level of the heading that a title at `end` would make, or 0 if it would make none. The line
// has had that many # and a space, and then only more of either.
pub spec fn heading_level_at(text: [u8], end: Int) -> Int {
  claim result >= 0

  if end <= 0 { return 0 }
  symbol = symbol_in(text, end - 1) else return heading_level_at(text, end - 1)
  if symbol == ' ' and hashes_before(text, end - 1) > 0 { return hashes_before(text, end - 1) }
  if symbol is ' ' | '#' { heading_level_at(text, end - 1) } else { 0 }
}

// Whether a character starts here that a scene break can't hold.
pub spec fn is_for_title(text: [u8], at: Int) -> Bool {
  symbol_in(text, at) is not none | some('#' | ' ' | '\n')
}

// Whether the rest of a line has such a character.
pub spec fn has_title(text: [u8], at: Int) -> Bool {
  decreases text.size - at

  if at >= text.size or symbol_in(text, at) is some('\n') { return false }
  is_for_title(text, at) or has_title(text, at + 1)
}

// Whether this is the character that makes its line a chapter's heading.
pub spec fn begins_chapter(text: [u8], at: Int) -> Bool {
  is_for_title(text, at) and heading_level_at(text, at) == 1
}

// Whether `count` would take a word after these bytes for the start of a heading's title, or for
// more of a title that has had only # signs.
pub spec fn lacks_title(before: [u8]) -> Bool {
  state_at(before, before.size).phase is :spaced_hashes(_, _)
}

// Whether `count` takes this offset to be in a heading, and not in one of its footnotes.
pub spec fn is_in_heading(text: [u8], at: Int) -> Bool {
  state_at(text, at).resumed().is_in_heading and state_at(text, at).resumed().footnote is none
}

// Whether this character shows that the paragraph which `opener` is in has ended. It ends a blank
// line, or makes its line a heading, or ends the heading that `opener` is in.
pub spec fn leaves_paragraph(text: [u8], opener: Int, at: Int) -> Bool {
  ends_blank_line(text, at)
    or (is_for_title(text, at) and heading_level_at(text, at) > 0)
    or (symbol_in(text, at) is some('\n') and is_in_heading(text, opener))
}

// The number of the chapter that a word after this text would be in. The text before the first
// heading is number 0.
pub spec fn chapter_at(before: [u8]) -> Int {
  state_at(before, before.size).resumed().finished.size
}

// --- Block quotations ---

// Whether these bytes are a > and any more of those and spaces.
pub spec fn is_quotation_prefix(signs: [u8]) -> Bool {
  byte_in(signs, 0) == '>' and every byte in signs { byte is '>' | ' ' }
}

// --- Footnotes ---

// Whether a footnote that opens after `before` stays open through the text inside it, whatever
// markup that has, and is then closed by a ].
pub spec fn is_footnote(before: [u8], inside: [u8]) -> Bool {
  outcome_of(before + "^[" + inside).unclosed is some((:footnote, opened))
    and opened.offset == before.size
    and is_closed(before + "^[" + inside + "]")
}

// --- Marks and labelled notes ---

// Whether a [^label] starts at `opener`, and has its ] at `close`. This leaves out one with a
// byte-order mark before its label's first character.
pub spec fn is_label(text: [u8], opener: Int, close: Int) -> Bool {
  opener + 2 < close
    and byte_in(text, opener) == '['
    and byte_in(text, opener + 1) == '^'
    and symbol_in(text, opener + 2) is not none
    and byte_in(text, close) == ']'
    and every at in opener + 2..close {
      symbol_in(text, at) is not some(' ' | '\n' | '[' | ']' | '^' | '<' | '\\')
    }
}

// Whether a [^label] after this text would be a mark or a note's opening, given where it stands.
pub spec fn can_have_label(before: [u8]) -> Bool {
  is_in_text(before, 0)
    and last_symbol(before, before.size) != '^'
    and (is_line_blank(before, before.size) or not is_in_note(before))
}

// Whether `count` would be in what may be a label after these bytes, between its [^ and its ].
pub spec fn is_in_label(before: [u8]) -> Bool {
  state_at(before, before.size).phase is :square_caret(_, _) | :label(_, _, _)
}

// Whether `count` would take a word after these bytes for part of a labelled note.
pub spec fn is_in_note(before: [u8]) -> Bool {
  state_at(before, before.size).resumed().note is not none
}

// Whether `count` would take these bytes to end after a blank line that has ended a note's
// paragraph, with only more blank lines and comments since.
pub spec fn is_after_note(before: [u8]) -> Bool { state_at(before, before.size).margin is not none }

// The marks and the notes that `count` finds.
pub spec fn labels_in(text: [u8]) -> List<Entry> { outcome_of(text).labels }

// The chapter for a note of the text that comes after `before`. It's the one that the note pairs
// off with, or else that of the latest mark before it with its label, or else its own.
pub spec fn chapter_for(text: [u8], before: [u8], label: [u8]) -> Int {
  (earlier, name) = (labels_in(before), spelling(label, 0))
  partner_of(text, labels_in(text), earlier.size, name)
    else latest_mark(before, earlier, earlier.size, name)
    else chapter_at(before)
}

// --- Tags ---

// This leaves out a tag that starts with <! and no letter.
pub spec fn opens_tag(text: [u8], at: Int) -> Bool {
  second = byte_in(text, at + 1)
  byte_in(text, at) == '<'
    and (second.is_letter()
      or second is '/' | '?'
      or (second == '!' and byte_in(text, at + 2).is_letter()))
}

// Whether an = comes before `end`, with nothing but white space between.
pub spec fn follows_equals(text: [u8], end: Int) -> Bool {
  if end <= 0 { return false }
  symbol = symbol_in(text, end - 1)
  if symbol is none | some(' ' | '\n') {
    follows_equals(text, end - 1)
  } else {
    symbol is some('=')
  }
}

// The quote that has opened a value in a tag, and hasn't come again before `end`. Outside a value,
// any double quote opens one, and so does a single quote that follows an =.
pub spec fn open_quote(text: [u8], opener: Int, end: Int) -> u8? {
  claim result is none | some('"' | '\'')
  decreases end - opener

  if end <= opener { return none }
  byte = byte_in(text, end - 1)
  if open_quote(text, opener, end - 1) is some(quote) {
    return if byte == quote { none } else { quote }
  }

  if byte == '"' or (byte == '\'' and follows_equals(text, end - 1)) { byte } else { none }
}

pub spec fn ends_tag(text: [u8], opener: Int, at: Int) -> Bool {
  byte_in(text, at) == '>' and open_quote(text, opener, at) is none
}

pub spec fn gives_tag_up(text: [u8], opener: Int, at: Int) -> Bool {
  leaves_paragraph(text, opener, at)
    or (byte_in(text, at) == '<' and open_quote(text, opener, at) is none)
}

pub spec fn is_closed_tag(text: [u8], opener: Int, close: Int) -> Bool {
  opener < close
    and opens_tag(text, opener)
    and ends_tag(text, opener, close)
    and not gives_tag_up(text, opener, close)
    and every at in opener + 1..close {
      not ends_tag(text, opener, at) and not gives_tag_up(text, opener, at)
    }
}

// --- Spacing tags ---

// A tag's name in lower case. It runs from the < or </ to the first white space, / or >.
pub spec fn tag_name(text: [u8], opener: Int) -> [u8] {
  name_from(text, opener + 1 + Int(byte_in(text, opener + 1) == '/'))
}

pub spec fn name_from(text: [u8], at: Int) -> [u8] {
  decreases text.size - at

  if at >= text.size { return [] }
  symbol = symbol_in(text, at) else return name_from(text, at + 1)
  if symbol is ' ' | '\n' | '/' | '>' { return [] }
  [symbol.lower_ascii()] + name_from(text, at + 1)
}

pub spec fn is_spacing_name(name: [u8]) -> Bool {
  opaque

  name == "br"
    or name == "hr"
    or name == "p"
    or name == "div"
    or name == "blockquote"
    or name == "li"
    or name == "td"
    or name == "th"
    or (name.size == 2 and name[0] == 'h' and name[1] is '1'..='6')
}

pub spec fn is_spacing_tag(text: [u8], opener: Int) -> Bool {
  opaque

  is_spacing_name(tag_name(text, opener))
}

// Whether `count` would be in a tag's name after these bytes, and it may yet be a spacing tag's.
pub spec fn is_in_spacing_name(before: [u8]) -> Bool {
  state_at(before, before.size).phase is :tag(_, :name(_), _)
}

// --- Comments ---

// Whether this is the > of a --> whose dashes aren't the opener's.
pub spec fn ends_comment(text: [u8], opener: Int, at: Int) -> Bool {
  byte_in(text, at) == '>' and dashes_in_a_row(text, opener + 4, at) >= 2
}

pub spec fn dashes_in_a_row(text: [u8], start: Int, end: Int) -> Int {
  claim result >= 0
  decreases end - start

  if end <= start { return 0 }
  symbol = symbol_in(text, end - 1) else return dashes_in_a_row(text, start, end - 1)
  if symbol == '-' { dashes_in_a_row(text, start, end - 1) + 1 } else { 0 }
}

// Whether this is the last - of a <!--, so that the next --> belongs to a later comment.
pub spec fn gives_comment_up(text: [u8], at: Int) -> Bool {
  byte_in(text, at) == '-' and follows_opener(text, at, 3)
}

// Whether the first `size` characters of a <!-- come just before `end`.
pub spec fn follows_opener(text: [u8], end: Int, size: Int) -> Bool {
  decreases end

  if size <= 0 { return true }
  if end <= 0 { return false }
  symbol = symbol_in(text, end - 1) else return follows_opener(text, end - 1, size)
  expected: u8 = if size == 1 { '<' } else if size == 2 { '!' } else { '-' }
  symbol == expected and follows_opener(text, end - 1, size - 1)
}

pub spec fn is_closed_comment(text: [u8], opener: Int, close: Int) -> Bool {
  opens_comment(text, opener)
    and ends_comment(text, opener, close)
    and every at in opener + 4..close {
      not ends_comment(text, opener, at) and not gives_comment_up(text, at)
    }
}

// Whether `count` would find a comment unclosed in these bytes.
pub spec fn is_in_comment(before: [u8]) -> Bool {
  outcome_of(before).unclosed is some((:comment, _))
}

// --- Front matter ---

// Whether the line has had this many of one character before `end`, and nothing else.
pub spec fn follows_only(text: [u8], end: Int, character: u8, size: Int) -> Bool {
  decreases end

  if end <= 0 { return size == 0 }
  symbol = symbol_in(text, end - 1) else return follows_only(text, end - 1, character, size)
  if size == 0 { return symbol == '\n' }
  symbol == character and follows_only(text, end - 1, character, size - 1)
}

// Whether the line has had three of one character before `end`, and then only white space.
pub spec fn follows_fence(text: [u8], end: Int, character: u8) -> Bool {
  if end <= 0 { return false }
  if symbol_in(text, end - 1) is none | some(' ') { return follows_fence(text, end - 1, character) }
  follows_only(text, end, character, 3)
}

// Whether this is the line ending of a first line that opens front matter.
pub spec fn opens_front_matter(text: [u8], at: Int) -> Bool {
  symbol_in(text, at) is some('\n') and is_on_first_line(text, at) and follows_fence(text, at, '-')
}

pub spec fn has_front_matter(text: [u8]) -> Bool {
  any at in 0..text.size { opens_front_matter(text, at) }
}

// Whether a line that would close front matter ends here, with a line ending or the manuscript.
pub spec fn closes_front_matter(text: [u8], at: Int) -> Bool {
  (at == text.size or symbol_in(text, at) is some('\n'))
    and (follows_fence(text, at, '-') or follows_fence(text, at, '.'))
}

// Whether front matter opens at `opener`, and has had no closing line or chapter before `end`.
pub spec fn has_settings(text: [u8], opener: Int, end: Int) -> Bool {
  0 <= opener < end <= text.size
    and opens_front_matter(text, opener)
    and every at in opener + 1..end {
      not closes_front_matter(text, at) and not begins_chapter(text, at)
    }
}

// Whether `count` would be in front matter after these bytes, even on its closing line.
pub spec fn is_in_front_matter(before: [u8]) -> Bool {
  state_at(before, before.size).phase is :front_matter(_, _)
}
