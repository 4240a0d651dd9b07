// Says that giving the notes' words to their sections changes nothing else, and loses none.

part of labels

pub proof fn home_is_a_section(text: [u8], labels: [Entry], count: Int, name: [u8], last: Int) {
  require every label in labels { label.is_sound(last) }
  claim if latest_mark(text, labels, count, name) is some(section) { 0 <= section <= last }

  if 0 < count { home_is_a_section(text, labels, count - 1, name, last) }
}

// Whether a section has only gained footnote words.
pub spec fn has_gained(section: Stretch, was: Stretch) -> Bool {
  section.heading == was.heading
    and section.sums.footnote_words >= was.sums.footnote_words
    and section.sums == Sums { ..was.sums, footnote_words: section.sums.footnote_words }
}

pub proof fn crediting_is_sound(text: [u8], sections: [Stretch], labels: [Entry], count: Int) {
  spec after = credited(text, sections, labels, count)

  require 0 <= count <= labels.size, every label in labels { label.is_sound(sections.size - 1) }

  claim every i in 0..sections.size { has_gained(after[i], sections[i]) }
  claim model.weight_of(after)
    <= model.weight_of(sections) + model.weight_of_labels(labels[..count])

  if count > 0 { crediting_is_sound(text, sections, labels, count - 1) }
}
