// Reads front matter, and the first line of a manuscript, which is the only one that can open it.

part of machine

// How much the first line has had of an opening ---, and of the white space after that.
pub type TopPart = empty | dashes(count: Int) | spaced_dashes

// How much a line of front matter has had of a closing --- or ..., until it's known to be a
// setting.
pub type Fence = empty | dash | two_dashes | dot | two_dots | whole | setting(Lead)

inline fn Machine.read_top(edit self, part: TopPart, symbol: u8, offset: Size) -> Bool {
  match part {
    :empty if symbol == '-' => @open(:top(:dashes(1)), offset)
    :dashes(count) if symbol == '-' and count < 3 => @mode = :top(:dashes(count + 1))
    :dashes(3) | :spaced_dashes if symbol == ' ' => @mode = :top(:spaced_dashes)
    :dashes(3) | :spaced_dashes if symbol == '\n' => @mode = :front_matter(:empty)
    else => return false
  }

  true
}

// Dashes that don't open front matter are printed.
fn Machine.settle_top(edit self, part: TopPart) {
  match part {
    :empty => {}
    :dashes(count) => @print_words(1, count)
    :spaced_dashes => {
      @print_words(1, 3)
      @space()
    }
  }
}

// Front matter is given up at a chapter's heading. Otherwise some that lacked its closing line
// would silently hide every chapter up to the next scene break.
inline fn Machine.read_front_matter(edit self, fence: Fence, symbol: u8) -> Bool {
  @mode = match (fence, symbol) {
    (:setting(lead), _) if lead.begins_chapter(symbol) =>
      :stopped(Opening { markup: :front_matter, place: @opened })
    (:whole, '\n') => :text
    (_, '\n') => :front_matter(:empty)
    (:setting(lead), _) => :front_matter(:setting(@lead_after(lead, symbol)))
    (:empty, '-') => :front_matter(:dash)
    (:dash, '-') => :front_matter(:two_dashes)
    (:empty, '.') => :front_matter(:dot)
    (:dot, '.') => :front_matter(:two_dots)
    (:two_dashes, '-') | (:two_dots, '.') | (:whole, ' ') => :front_matter(:whole)
    else => :front_matter(:setting(@lead_after(:other, symbol)))
  }

  true
}
