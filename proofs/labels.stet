// Says that giving the notes' words to their sections changes nothing else, and loses none.

part of labels

spec fn Uses.are_of(self, text: [u8], labels: [Entry], count: Int, name: [u8]) -> Bool {
  @sections == citing(text, labels, count, name)
    and @notes == notes_named(text, labels, count, name)
}

spec fn Turn.is_of(
  self,
  text: [u8],
  labels: [Entry],
  index: Int,
  uses: Map<List<u8>, Uses>,
) -> Bool {
  require 0 <= index < labels.size

  name = name_of(text, labels[index])
  0 <= @position < uses.size
    and uses.key_at(@position) == name
    and @earlier_notes == notes_named(text, labels, index, name)
    and @latest_mark == latest_mark(text, labels, index, name)
}

proof fn last_citing_is_latest(text: [u8], labels: [Entry], count: Int, name: [u8]) {
  claim citing(text, labels, count, name).last() == latest_mark(text, labels, count, name)

  if 0 < count { last_citing_is_latest(text, labels, count - 1, name) }
}

proof fn note_is_among_them(text: [u8], labels: [Entry], index: Int, count: Int) {
  require 0 <= index < count <= labels.size, labels[index].role is :note

  spec name = name_of(text, labels[index])
  claim notes_named(text, labels, index, name) < notes_named(text, labels, count, name)

  decreases count

  if index + 1 < count { note_is_among_them(text, labels, index, count - 1) }
}

proof fn marks_are_in_sections(text: [u8], labels: [Entry], count: Int, name: [u8], last: Int) {
  require every label in labels { label.is_sound(last) }
  claim if latest_mark(text, labels, count, name) is some(section) { 0 <= section <= last }
  claim every section in citing(text, labels, count, name) { 0 <= section <= last }

  if 0 < count { marks_are_in_sections(text, labels, count - 1, name, last) }
}

pub proof fn home_is_a_section(text: [u8], labels: [Entry], index: Int, last: Int) {
  require 0 <= index < labels.size, every label in labels { label.is_sound(last) }
  claim 0 <= home_of(text, labels, index) <= last

  marks_are_in_sections(text, labels, index, name_of(text, labels[index]), last)
}

// Whether a section has only gained footnote words.
pub spec fn has_gained(section: Stretch, was: Stretch) -> Bool {
  section.heading == was.heading
    and section.sums.footnote_words >= was.sums.footnote_words
    and section.sums == Sums { ..was.sums, footnote_words: section.sums.footnote_words }
}

pub proof fn crediting_is_sound(text: [u8], sections: [Stretch], labels: [Entry], count: Int) {
  spec after = credited(text, sections, labels, count)

  require 0 <= count <= labels.size, every label in labels { label.is_sound(sections.size - 1) }

  claim every i in 0..sections.size { has_gained(after[i], sections[i]) }
  claim model.weight_of(after)
    <= model.weight_of(sections) + model.weight_of_labels(labels[..count])

  if count > 0 { crediting_is_sound(text, sections, labels, count - 1) }
}

// Whether no mark is in an earlier section than a label before it.
pub spec fn are_in_order(labels: [Entry]) -> Bool {
  every later in 0..labels.size {
    every i in 0..later {
      labels[later].role is :note or labels[i].section <= labels[later].section
    }
  }
}

pub proof fn citing_follows_the_marks(text: [u8], labels: [Entry], count: Int, name: [u8]) {
  spec sections = citing(text, labels, count, name)

  require 0 <= count <= labels.size, are_in_order(labels)

  claim every i in 1..sections.size { sections[i - 1] < sections[i] }
  claim every number: Int {
    sections.has(number) == any i in 0..count {
      labels[i].role is :mark and name_of(text, labels[i]) == name and labels[i].section == number
    }
  }

  if count > 0 { citing_follows_the_marks(text, labels, count - 1, name) }
}
