// Describes the flags an offset at a time, and says that they're right wherever there's no doubt.

part of flags

// A sign is a byte other than an emphasis marker that may be markup, depending on where it stands.
pub spec fn is_sign(byte: u8) -> Bool { byte is '#' | '<' | '>' | '[' | '\\' | ']' | '^' }

// Whether a character starts here that's always printed.
pub spec fn is_printed(text: [u8], at: Int) -> Bool {
  symbol_in(text, at) is some(symbol)
    and symbol is not ' ' | '\n' | '*' | '_'
    and not is_sign(symbol)
}

// This includes the CR of a CR LF, which has no symbol.
pub spec fn is_white_space(text: [u8], at: Int) -> Bool {
  symbol_in(text, at) is some(' ' | '\n') or byte_in(text, at) == '\r'
}

pub spec fn is_break(text: [u8], at: Int) -> Bool { symbol_in(text, at) is some('\n') }

pub spec fn is_ink(text: [u8], at: Int) -> Bool {
  symbol_in(text, at) is some(symbol) and symbol is not ' ' | '\n'
}

// The flags that were read for the first `size` bytes of a text.
pub spec fn flags_at(text: [u8], size: Int, at: Int) -> u8 {
  if at < size { flags_of(byte_in(text, at)) } else { 0 }
}

pub spec fn Flags.are_at(self, at: Int, flags: u8) -> Bool {
  holds(@printed, at) == (flags & printed_flag != 0)
    and holds(@spaces, at) == (flags & space_flag != 0)
    and holds(@major, at) == (flags & major_flag != 0)
    and holds(@minor, at) == (flags & minor_flag != 0)
}

pub spec fn Flags.block(self, block: Int) -> (u64, u64, u64, u64) {
  require 0 <= block <= block_count

  (@printed[block], @spaces[block], @major[block], @minor[block])
}

// Whether the block that's looked ahead to from the last one is empty.
pub spec fn Flags.are_padded(self) -> Bool {
  @spaces[block_count] == 0 and @minor[block_count] == 0
}

pub spec fn Flags.is_line_feed(self, at: Int) -> Bool { holds(@spaces, at) and holds(@major, at) }

pub spec fn Flags.is_safe_third(self, at: Int) -> Bool {
  holds(@minor, at) and not (holds(@printed, at) or holds(@spaces, at) or holds(@major, at))
}

pub spec fn Flags.is_doubtful(self, at: Int) -> Bool {
  (holds(@spaces, at) and holds(@minor, at) and not @is_line_feed(at + 1))
    or (holds(@printed, at)
      and (holds(@major, at) or (holds(@minor, at) and not @is_safe_third(at + 2))))
}

// Whether a byte's flags say what it is, unless it's one of the characters that need correcting.
pub spec fn Flags.are_nearly_right(self, text: [u8], at: Int) -> Bool {
  (first, second, third) = (byte_in(text, at), byte_in(text, at + 1), byte_in(text, at + 2))
  is_space = is_other_space(first, second, third)
  is_printed(text, at)
      == (holds(@printed, at) and not is_space and not is_byte_order_mark(first, second, third))
    and is_white_space(text, at) == (holds(@spaces, at) or is_space)
    and is_break(text, at) == (@is_line_feed(at) or (first == '\r' and second != '\n'))
    and is_sign(first) == (holds(@major, at) and holds(@minor, at))
    and is_ink(text, at)
      == (is_printed(text, at) or (holds(@major, at) and not is_white_space(text, at)))
}

pub spec fn needs_correcting(text: [u8], at: Int) -> Bool {
  (first, second, third) = (byte_in(text, at), byte_in(text, at + 1), byte_in(text, at + 2))
  is_other_space(first, second, third)
    or is_byte_order_mark(first, second, third)
    or (first == '\r' and second != '\n')
}

pub proof fn flags_are_nearly_right(flags: Flags, text: [u8], at: Int) {
  require 0 <= at < text.size, flags.are_at(at, flags_of(text[at]))
  claim flags.are_nearly_right(text, at)
}

pub proof fn the_rest_are_doubted(flags: Flags, text: [u8], at: Int) {
  require 0 <= at, at + 2 < text.size, flags.are_at(at, flags_of(text[at]))
  require flags.are_at(at + 1, flags_of(text[at + 1])) or not holds(flags.spaces, at + 1)
  require flags.are_at(at + 2, flags_of(text[at + 2])) or not holds(flags.minor, at + 2)
  claim if needs_correcting(text, at) { flags.is_doubtful(at) }
}
