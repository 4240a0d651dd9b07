// Reads tags and comments, which both open with a <.

part of machine

// A tag that has only had <! or <!- may yet turn out to be a comment. Its name is followed for as
// long as it may be a spacing tag's. `equals` is after an = and any white space, outside quotes.
pub type TagPart = bang | bang_dash | name(Name) | unquoted | equals | double_quoted | single_quoted

// How much has just been read of a comment's closing -->, or of another comment's <!--.
pub type CommentPart = inside | dash | two_dashes | angle | bang | bang_dash

// A < opens a tag only before a letter, a /, a ! or a ?.
inline fn Machine.read_after_angle(edit self, symbol: u8) -> Bool {
  match symbol {
    '!' => @mode = :tag(:bang, :other)
    '/' => @mode = :tag(:name(:empty), :other)
    _ if symbol.is_letter() or symbol == '?' => @mode = :tag(in_name(:empty, symbol), :other)
    else => return false
  }

  true
}

// A tag is given up at the next <, or at the end of its paragraph. Otherwise one that lacked its >
// would silently hide everything up to the end of the next tag.
inline fn Machine.read_tag(edit self, part: TagPart, lead: Lead, symbol: u8) -> Bool {
  // The space needn't wait for the >, since nothing is counted after an unclosed tag.
  if part is :name(:whole) and names.is_end(symbol) { @space() }

  unclosed = Mode.stopped(Opening { markup: :tag, place: @opened })
  @mode = match (part, symbol) {
    _ if @leaves_paragraph(lead, symbol) => unclosed
    (:double_quoted, '"') | (:single_quoted, '\'') => :tag(:unquoted, :other)
    (:double_quoted | :single_quoted, _) => :tag(part, @lead_after(lead, symbol))
    (_, '"') => :tag(:double_quoted, :other)
    (:equals, '\'') => :tag(:single_quoted, :other)
    (_, '=') | (:equals, ' ' | '\n') => :tag(:equals, @lead_after(lead, symbol))
    (_, '<') => unclosed
    (_, '>') => :text
    (:bang, '-') => :tag(:bang_dash, :other)
    (:bang_dash, '-') => :comment(:inside)
    (:name(name), _) => :tag(in_name(name, symbol), @lead_after(lead, symbol))
    else => :tag(:unquoted, @lead_after(lead, symbol))
  }

  true
}

fn in_name(name: Name, symbol: u8) -> TagPart {
  if name.after(symbol) is some(longer) { :name(longer) } else { :unquoted }
}

// A comment is given up at the next <!--. Otherwise one that lacked its --> would silently hide
// everything up to the end of the next comment.
inline fn Machine.read_comment(edit self, part: CommentPart, symbol: u8) -> Bool {
  @mode = match (part, symbol) {
    (_, '<') => :comment(:angle)
    (:angle, '!') => :comment(:bang)
    (:bang, '-') => :comment(:bang_dash)
    (:bang_dash, '-') => :stopped(Opening { markup: :comment, place: @opened })
    (:dash | :two_dashes, '-') => :comment(:two_dashes)
    (_, '-') => :comment(:dash)
    (:two_dashes, '>') => :text
    else => :comment(:inside)
  }

  true
}
