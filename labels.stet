// Matches each labelled note with its mark, once the whole manuscript has been read.

part proofs/labels

import ./machine { Label, Section, entries, stretches }
import ./model { Entry, Outcome, Stretch, Sums, max_size }
import ./symbols { byte_in, is_byte_order_mark }

// How a label has been used: the sections that have a mark of it, and how many notes it has.
data Uses { sections: List<Int> = [], notes: Int = 0 }

// A mark or a note: the position of its label's uses, and how they stood just before it.
data Turn { position: Int, earlier_notes: Int, latest_mark: Int? }

// Adds each note's words to its section. If a label has as many notes as sections that cite it,
// they pair off in order. Any other note goes to the section of the latest mark before it that has
// its label, or else to the section where it stands.
pub fn credit_notes(edit sections: [Section], labels: [Label], text: [u8]) {
  spec first = stretches(old sections)
  spec found = entries(labels)
  proved require every label in found { label.is_sound(sections.size - 1) }
  proved require every label in found { 0 <= label.start <= label.end <= text.size }
  proved require model.weight_of(first) + model.weight_of_labels(found) <= max_size
  proved require every section in first { section.sums.is_sensible() }
  claim stretches(sections) == credited(text, first, found, found.size)
  claim never panics
  claim terminates

  (uses_by_name, turns) = find_uses(labels, text)
  for at, label in labels {
    invariant stretches(sections) == credited(text, first, found, at)

    prove found[at] == label.entry()
    proof crediting_is_sound(text, first, found, at + 1)
    if label.role is :mark { continue }

    turn = turns[at]
    uses = uses_by_name.value_at(turn.position)
    proof note_is_among_them(text, found, at, found.size)
    proof home_is_a_section(text, found, at, first.size - 1)
    home = if uses.notes == uses.sections.size {
      uses.sections[turn.earlier_notes]
    } else {
      turn.latest_mark else label.section
    }

    prove home == home_of(text, found, at)
    sections[home].counts.footnote_words += label.words
  }
}

// Returns the uses of each label in the whole manuscript, and a turn for each mark or note.
fn find_uses(labels: [Label], text: [u8]) -> (Map<List<u8>, Uses>, List<Turn>) {
  spec found = entries(labels)
  proved require every label in found { 0 <= label.start <= label.end <= text.size }
  claim every k in 0..result.0.size {
    result.0.value_at(k).are_of(text, found, found.size, result.0.key_at(k))
  }

  claim result.1.size == labels.size
    and every k, turn in result.1 { turn.is_of(text, found, k, result.0) }
  claim never panics
  claim terminates

  var uses_by_name = Map<List<u8>, Uses>(), turns = List<Turn>(), name = List<u8>()
  turns.reserve(labels.size)
  for at, label in labels {
    invariant every other: List<u8> {
      (uses_by_name.get(other) else Uses {}).are_of(text, found, at, other)
    }

    invariant turns.size == at
      and every k, turn in turns { turn.is_of(text, found, k, uses_by_name) }

    prove found[at] == label.entry()
    spell(edit name, text, label.start, label.end)
    proof last_citing_is_latest(text, found, at, name)
    position = uses_by_name.position_or_insert(name, Uses {})
    edit uses = uses_by_name.value_at(position)
    turns.push(Turn { position, earlier_notes: uses.notes, latest_mark: uses.sections.last() })
    match label.role {
      :mark => if uses.sections.last() != label.section { uses.sections.push(label.section) }
      :note => uses.notes += 1
    }
  }

  (uses_by_name, turns)
}

// Makes `name` the characters of the label between two offsets.
fn spell(edit name: List<u8>, text: [u8], start: Int, end: Int) {
  proved require 0 <= start <= end <= text.size
  claim name == spelling(text[start..end], 0)
  claim never panics
  claim terminates

  written = text[start..end]
  name.clear()
  var at = 0
  while at < written.size {
    // What's been copied, and what's left to copy, make the whole name.
    invariant 0 <= at and name.size <= at and name + spelling(written, at) == spelling(written, 0)
    decreases written.size - at

    if written[at..].starts_with("\u{feff}") {
      at += 3
    } else {
      name.push(written[at])
      at += 1
    }
  }
}

// The bytes from an offset on, without any byte-order marks.
pub spec fn spelling(written: [u8], at: Int) -> [u8] {
  decreases written.size - at

  if at >= written.size { return [] }
  if is_byte_order_mark(byte_in(written, at), byte_in(written, at + 1), byte_in(written, at + 2)) {
    return spelling(written, at + 3)
  }

  [byte_in(written, at)] + spelling(written, at + 1)
}

pub spec fn name_of(text: [u8], label: Entry) -> [u8] {
  opaque

  if 0 <= label.start <= label.end <= text.size {
    spelling(text[label.start..label.end], 0)
  } else {
    []
  }
}

// The section of the last mark with this name, among the first `count` labels.
pub spec fn latest_mark(text: [u8], labels: [Entry], count: Int, name: [u8]) -> Int? {
  if not (0 < count <= labels.size) { return none }
  label = labels[count - 1]
  if label.role is :mark and name_of(text, label) == name { return label.section }
  latest_mark(text, labels, count - 1, name)
}

// The sections that have a mark with this name, among the first `count` labels.
pub spec fn citing(text: [u8], labels: [Entry], count: Int, name: [u8]) -> List<Int> {
  if not (0 < count <= labels.size) { return [] }
  (earlier, label) = (citing(text, labels, count - 1, name), labels[count - 1])
  is_new = label.role is :mark and name_of(text, label) == name and earlier.last() != label.section
  if is_new { earlier + [label.section] } else { earlier }
}

// How many of the first `count` labels are notes with this name.
pub spec fn notes_named(text: [u8], labels: [Entry], count: Int, name: [u8]) -> Int {
  claim 0 <= result <= max(count, 0)

  if not (0 < count <= labels.size) { return 0 }
  label = labels[count - 1]
  notes_named(text, labels, count - 1, name)
    + Int(label.role is :note and name_of(text, label) == name)
}

// The section that the note with this index pairs off with, if it has this name.
pub spec fn partner_of(text: [u8], labels: [Entry], index: Int, name: [u8]) -> Int? {
  sections = citing(text, labels, labels.size, name)
  if notes_named(text, labels, labels.size, name) != sections.size { return none }
  sections.get(notes_named(text, labels, index, name))
}

// The section that gets the words of the note with this index.
pub spec fn home_of(text: [u8], labels: [Entry], index: Int) -> Int {
  require 0 <= index < labels.size

  name = name_of(text, labels[index])
  partner_of(text, labels, index, name)
    else latest_mark(text, labels, index, name)
    else labels[index].section
}

// The sections, with the words of the notes among the first `count` labels.
pub spec fn credited(
  text: [u8],
  sections: [Stretch],
  labels: [Entry],
  count: Int,
) -> List<Stretch> {
  claim result.size == sections.size

  if not (0 < count <= labels.size) { return sections }
  earlier = credited(text, sections, labels, count - 1)
  (label, home) = (labels[count - 1], home_of(text, labels, count - 1))
  if label.role is :mark or not (0 <= home < sections.size) { return earlier }
  sums = earlier[home].sums.plus(Sums { footnote_words: label.words })
  earlier.with_item_at(home, Stretch { ..earlier[home], sums })
}

// What's reported for each section, given what a scan has found.
pub spec fn sections_of(text: [u8], found: Outcome) -> List<Stretch> {
  credited(text, found.sections, found.labels, found.labels.size)
}
