// Matches each labelled note with its mark, once the whole manuscript has been read.

import ./machine { Label, Section }

// Adds each note's words to the section of the latest mark before it that has its label, or else to
// the section where it stands.
pub fn credit_notes(edit sections: [Section], labels: [Label], text: [u8]) {
  var cited_in = Map<List<u8>, Int>(), name = List<u8>()
  for label in labels {
    spell(edit name, text[label.start..label.end])
    match label.role {
      :mark => cited_in[name] = label.section
      :note => sections[cited_in.get(name) else label.section].counts.footnote_words += label.words
    }
  }
}

// Makes `name` a label's characters, which a byte-order mark isn't one of.
fn spell(edit name: List<u8>, written: [u8]) {
  name.clear()
  var at = 0
  while at < written.size {
    if written[at..].starts_with("\u{feff}") {
      at += 3
    } else {
      name.push(written[at])
      at += 1
    }
  }
}
