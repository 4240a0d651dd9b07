// Reads the # signs that start a line, which make it a heading or a scene break.

part of machine

// How much of a heading a line has had: one # or several, and then a space. Text, a tag, a target
// and front matter each follow their lines with this, since a heading ends any of them.
pub type Lead = hash | hashes | spaced_hash | spaced_hashes | other

// A line of text that has had only # signs and white space. Its counts are held here until it's
// known whether the line is a heading.
pub type Hashes {
  lead: Lead = :hash,

  // How many # came before the first space. A heading doesn't print those.
  level: Int = 1,

  // What has come since, which would be the start of a heading's title.
  words: Int = 0,
  signs: Int = 0,
  is_in_word: Bool = false,
}
  claim @lead is not :other and @level >= 1 and (@lead is :hash | :spaced_hash) == (@level == 1)
  claim @lead.is_spaced() or (@words == 0 and @signs == 0 and not @is_in_word)

inline fn Lead.after(self, symbol: u8) -> Lead {
  match symbol {
    '#' => if self is :hash { :hashes } else { self }
    ' ' if self is :hash => :spaced_hash
    ' ' => if self is :hashes { :spaced_hashes } else { self }
    else => :other
  }
}

// The lead after one more symbol of hidden text, where any line may start with a #.
fn Machine.lead_after(self, lead: Lead, symbol: u8) -> Lead {
  if symbol == '#' and @is_line_blank { :hash } else { lead.after(symbol) }
}

inline fn Lead.is_spaced(self) -> Bool { self is :spaced_hash | :spaced_hashes }

// A heading needs a title. A line of nothing but # signs and white space is a scene break.
inline fn Lead.begins_heading(self, symbol: u8) -> Bool {
  @is_spaced() and symbol is not '#' | ' ' | '\n'
}

inline fn Lead.begins_chapter(self, symbol: u8) -> Bool {
  self is :spaced_hash and @begins_heading(symbol)
}

inline fn Machine.read_hashes(edit self, hashes: Hashes, symbol: u8) -> Bool {
  if symbol is not '#' | ' ' { return false }

  lead = hashes.lead.after(symbol)
  @mode = :hashes(
    if symbol == ' ' {
      Hashes { ..hashes, lead, is_in_word: false }
    } else if lead.is_spaced() {
      words = hashes.words + Int(not hashes.is_in_word)
      Hashes { ..hashes, words, signs: hashes.signs + 1, is_in_word: true }
    } else {
      Hashes { lead, level: hashes.level + 1 }
    }
  )

  true
}

// A line that isn't a heading prints all of its # signs.
fn Machine.settle_hashes(edit self, hashes: Hashes) {
  @print_words(1 + hashes.words, hashes.level + hashes.signs)
}

// Whether this symbol makes a heading of the line of text that's being read.
inline fn Machine.is_at_title(self, symbol: u8) -> Bool {
  @mode is :hashes(hashes) and hashes.lead.begins_heading(symbol)
}

// A heading is a paragraph of its own, and one with a single # begins a chapter.
fn Machine.begin_heading(edit self) {
  :hashes(hashes) = @mode else panic("a heading has no # signs")
  @mode = :text
  @end_note()
  @end_paragraph()
  if @mode is :stopped(_) { return }

  @is_in_heading = true
  if hashes.level == 1 {
    @finished.push(replace(edit @section, Section { heading: @opened }))
  }

  if hashes.words > 0 { @print_words(hashes.words, hashes.signs) }
  if not hashes.is_in_word { @space() }
}
