// Says how a report's counts follow from the model's outcome.

part of proved

spec fn total_of(sections: [Stretch]) -> Sums {
  Sums {
    words: sections.sum(section => section.sums.words),
    footnote_words: sections.sum(section => section.sums.footnote_words),
    spaces: sections.sum(section => section.sums.spaces),
    characters: sections.sum(section => section.sums.characters),
  }
}

spec fn has_sums(report: Report, sections: [Stretch]) -> Bool {
  left_out = sections.size - report.chapters.size
  sections.size > 0
    and left_out == Int(sections[0].sums == (Sums {}))
    and (every i, chapter in report.chapters {
      sums_of(chapter.counts) == sections[i + left_out].sums
    })
    and sums_of(report.total) == total_of(sections)
}

// Whether each section that has a heading is a chapter with a title, on that heading's line.
spec fn has_lines(report: Report, sections: [Stretch]) -> Bool {
  left_out = sections.size - report.chapters.size
  0 <= left_out <= 1 and every i, chapter in report.chapters {
    if sections[i + left_out].heading is some(heading) {
      chapter.title is not none and chapter.line == heading.line
    } else {
      chapter.title is none
    }
  }
}

proof fn chapters_add_up(chapters: [Chapter], sections: [Stretch], left_out: Int, size: Int) {
  require 0 <= size <= chapters.size, sections.size == chapters.size + left_out
  require left_out == 0 or (left_out == 1 and sections[0].sums == (Sums {}))
  require every i, chapter in chapters { sums_of(chapter.counts) == sections[i + left_out].sums }

  spec total = total_of(sections[..size + left_out])
  claim chapters[..size].sum(chapter => chapter.counts.body_words) == total.words
  claim chapters[..size].sum(chapter => chapter.counts.footnote_words) == total.footnote_words
  claim chapters[..size].sum(chapter => chapter.counts.characters_with_spaces)
    == total.characters + total.spaces
  claim chapters[..size].sum(chapter => chapter.counts.characters_without_spaces)
    == total.characters

  decreases size

  if size > 0 { chapters_add_up(chapters, sections, left_out, size - 1) }
}

proof fn totals_differ(sections: [Stretch], others: [Stretch], extra: Extra) {
  require differ_by(sections, others, extra), 0 <= extra.section
  claim total_of(sections) == total_of(others)
    .plus(Sums { footnote_words: if extra.section < sections.size { extra.words } else { 0 } })
  decreases sections.size

  if sections.size > 0 {
    totals_differ(sections[..sections.size - 1], others[..others.size - 1], extra)
  }
}

spec fn words_of_notes(found: [Entry]) -> Int {
  found.sum(label => if label.role is :note { label.words } else { 0 })
}

proof fn same_notes_have_same_words(found: [Entry], others: [Entry]) {
  require found.size == others.size,
    every i in 0..found.size {
      found[i].role == others[i].role and found[i].words == others[i].words
    }

  claim words_of_notes(found) == words_of_notes(others)
  decreases found.size

  if found.size > 0 {
    same_notes_have_same_words(found[..found.size - 1], others[..others.size - 1])
  }
}

proof fn crediting_adds_up(text: [u8], sections: [Stretch], found: [Entry], size: Int) {
  require 0 <= size <= found.size, every label in found { label.is_sound(sections.size - 1) }
  claim total_of(credited(text, sections, found, size))
    == total_of(sections).plus(Sums { footnote_words: words_of_notes(found[..size]) })

  if size > 0 {
    crediting_adds_up(text, sections, found, size - 1)
    labels.home_is_a_section(text, found, size - 1, sections.size - 1)
  }
}

proof fn no_word_is_lost(text: [u8]) {
  spec found = outcome_of(text)
  claim total_of(reported(text))
    == total_of(found.sections).plus(Sums { footnote_words: words_of_notes(found.labels) })

  places.outcome_is_sound(text)
  crediting_adds_up(text, found.sections, found.labels, found.labels.size)
}

proof fn chapters_are_sections(text: Str) {
  spec sections = reported(text)
  claim every number in 0..sections.size {
    sums_of(counts_in(report_of(text), number)) == sections[number].sums
  }

  claim every number: Int {
    0 <= number < sections.size or counts_in(report_of(text), number) == Counts {}
  }

  found = outcome_of(text)
  places.outcome_is_sound(text)
  labels.crediting_is_sound(text, found.sections, found.labels, found.labels.size)
  prove sections[0].heading is none and (sections.size == 1 or sections[1].heading is not none)
}
