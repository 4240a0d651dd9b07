// Matches each labelled note with its mark, once the whole manuscript has been read.

part proofs/labels

import ./machine { Label, Section, entries, stretches }
import ./model { Entry, Outcome, Stretch, Sums, max_size }
import ./symbols { byte_in, is_order_mark }

// Adds each note's words to the section of the latest mark before it that has its label, or else to
// the section where it stands.
pub fn credit_notes(edit sections: [Section], labels: [Label], text: [u8]) {
  spec first = stretches(old sections)
  spec found = entries(labels)
  proved require every label in found { label.is_sound(sections.size - 1) }
  proved require every label in found { 0 <= label.start <= label.end <= text.size }
  proved require model.weight_of(first) + model.weight_of_labels(found) <= max_size
  proved require every section in first { section.sums.is_sensible() }
  claim stretches(sections) == credited(text, first, found, found.size)
  claim never panics
  claim terminates

  var cited_in = Map<List<u8>, Int>(), name = List<u8>()
  for at, label in labels {
    invariant stretches(sections) == credited(text, first, found, at)
    invariant every other: List<u8> { cited_in.get(other) == latest_mark(text, found, at, other) }

    prove found[at] == label.entry()
    proof crediting_is_sound(text, first, found, at + 1)
    proof home_is_a_section(text, found, at, name_of(text, found[at]), first.size - 1)
    spell(edit name, text, label.start, label.end)
    match label.role {
      :mark => cited_in[name] = label.section
      :note => sections[cited_in.get(name) else label.section].counts.footnote_words += label.words
    }
  }
}

// Makes `name` the characters of the label between two offsets.
fn spell(edit name: List<u8>, text: [u8], start: Int, end: Int) {
  proved require 0 <= start <= end <= text.size
  claim name == spelling(text[start..end], 0)
  claim never panics
  claim terminates

  written = text[start..end]
  name.clear()
  var at = 0
  while at < written.size {
    // What's been copied, and what's left to copy, make the whole name.
    invariant 0 <= at and name.size <= at and name + spelling(written, at) == spelling(written, 0)
    decreases written.size - at

    if written[at..].starts_with("\u{feff}") {
      at += 3
    } else {
      name.push(written[at])
      at += 1
    }
  }
}

// The bytes from an offset on, without any byte-order marks.
pub spec fn spelling(written: [u8], at: Int) -> [u8] {
  decreases written.size - at

  if at >= written.size { return [] }
  if is_order_mark(byte_in(written, at), byte_in(written, at + 1), byte_in(written, at + 2)) {
    return spelling(written, at + 3)
  }

  [byte_in(written, at)] + spelling(written, at + 1)
}

pub spec fn name_of(text: [u8], label: Entry) -> [u8] {
  opaque

  if 0 <= label.start <= label.end <= text.size {
    spelling(text[label.start..label.end], 0)
  } else {
    []
  }
}

// The section of the last mark with this name, among the first `count` labels.
pub spec fn latest_mark(text: [u8], labels: [Entry], count: Int, name: [u8]) -> Int? {
  if not (0 < count <= labels.size) { return none }
  label = labels[count - 1]
  if label.role is :mark and name_of(text, label) == name { return label.section }
  latest_mark(text, labels, count - 1, name)
}

// The section that gets the words of the note with this index.
pub spec fn home_of(text: [u8], labels: [Entry], index: Int) -> Int {
  require 0 <= index < labels.size

  latest_mark(text, labels, index, name_of(text, labels[index])) else labels[index].section
}

// The sections, with the words of the notes among the first `count` labels.
pub spec fn credited(
  text: [u8],
  sections: [Stretch],
  labels: [Entry],
  count: Int,
) -> List<Stretch> {
  claim result.size == sections.size

  if not (0 < count <= labels.size) { return sections }
  earlier = credited(text, sections, labels, count - 1)
  (label, home) = (labels[count - 1], home_of(text, labels, count - 1))
  if label.role is :mark or not (0 <= home < sections.size) { return earlier }
  sums = earlier[home].sums.plus(Sums { footnote_words: label.words })
  earlier.with_item_at(home, Stretch { ..earlier[home], sums })
}

// What's reported for each section, given what a scan has found.
pub spec fn sections_of(text: [u8], found: Outcome) -> List<Stretch> {
  credited(text, found.sections, found.labels, found.labels.size)
}
