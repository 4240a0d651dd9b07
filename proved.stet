// The rules that `count` keeps, for every manuscript. Nothing here is compiled.
//
// In each rule, the `require` lines say which manuscripts it's about, and the `claim` lines say
// what holds for them. The rest is its proof. terms.stet defines the terms that they use.

part proofs/reports

import ./labels { citing, credited }
import ./machine { sums_of }
import ./manuscript { Chapter, Counts, Report, Unclosed, count }
import ./model { Entry, Spot, Stretch, Sums, outcome_of }
import ./plain
import ./proofs/alike { Edit, Extra, differ_by }
import ./proofs/closed
import ./proofs/footnotes
import ./proofs/front
import ./proofs/headings
import ./proofs/hidden
import ./proofs/notes
import ./proofs/passed
import ./proofs/pieces { opens_comment }
import ./proofs/places { reported }
import ./proofs/prose
import ./symbols { symbol_in }
import ./terms {
  begins_chapter, can_have_label, chapter_at, chapter_for, characters_in, closes_front_matter,
  ends_blank_line, ends_comment, ends_in_prose, ends_in_word, ends_tag, gives_comment_up,
  gives_tag_up, has_front_matter, has_settings, has_title, is_after_note, is_closed_comment,
  is_closed_tag, is_footnote, is_for_title, is_in_comment, is_in_label, is_in_note,
  is_in_spacing_name, is_in_text, is_label, is_line_at_stake, is_line_blank, is_on_first_line,
  is_plain_text, is_quotation_prefix, is_spacing_tag, labels_in, lacks_title, next_ink, next_symbol,
  opens_tag, words_in,
}

// --- Comparing reports ---

// The counts that a caller gets, whether or not some markup is unclosed.
pub fn report_of(text: Str) -> Report {
  claim has_sums(result, reported(text))
  claim has_lines(result, reported(text))

  report = count(text) catch unclosed { unclosed.before }
  spec sections = reported(text)
  proof chapters_add_up(
    report.chapters,
    sections,
    sections.size - report.chapters.size,
    report.chapters.size,
  )
  report
}

pub spec fn have_same_counts(report: Report, other: Report) -> Bool {
  report.total == other.total
    and report.chapters.size == other.chapters.size
    and every i in 0..report.chapters.size { report.chapters[i].counts == other.chapters[i].counts }
}

pub spec fn has_more_footnote_words(counts: Counts, other: Counts, words: Int) -> Bool {
  counts.footnote_words == other.footnote_words + words
    and counts == Counts { ..other, footnote_words: counts.footnote_words }
}

// The counts of the chapter with this number. The text before the first heading is number 0, even
// if it isn't listed.
pub spec fn counts_in(report: Report, number: Int) -> Counts {
  index = number - Int(report.chapters.size == 0 or report.chapters[0].title is not none)
  if 0 <= index < report.chapters.size { report.chapters[index].counts } else { Counts {} }
}

// --- Words and emphasis ---

// In a manuscript whose only markup is emphasis, each run of characters between white space is one
// word, whatever markers are in it, and the markers aren't characters.
pub proof fn each_word_is_counted_once(text: Str) {
  require is_plain_text(text, 0, text.size), not has_front_matter(text)

  spec total = count(text).total
  claim count(text) succeeds
  claim total.body_words == words_in(text, 0, text.size) and total.footnote_words == 0
  claim total.characters_without_spaces == characters_in(text, 0, text.size)

  prose.prose_is_followed(text, text.size)
  front.released_reads_on(text, text.size)
  prove count(text) == report_of(text)
}

// In any manuscript, an emphasis marker changes no count if it comes after a letter, a digit or a
// character beyond ASCII, other than at the end of an escape sequence or in a spacing tag's name.
// In a label it makes another label, so it may move a note's words to another chapter.
pub proof fn emphasis_does_not_split_a_word(
  emphasized: Str,
  without: Str,
  before: Str,
  marker: u8,
  after: Str,
) {
  require emphasized == before + [marker] + after, without == before + after
  require ends_in_word(before), not is_in_spacing_name(before), marker is '*' | '_'
  claim report_of(emphasized).total == report_of(without).total
  claim is_in_label(before) or have_same_counts(report_of(emphasized), report_of(without))
  claim (count(emphasized) succeeds) == (count(without) succeeds)

  prose.marker_changes_nothing(before, marker, after)
  (found, other) = (outcome_of(emphasized), outcome_of(without))
  totals_differ(found.sections, other.sections, Extra {})
  same_notes_have_same_words(found.labels, other.labels)
  no_word_is_lost(emphasized)
  no_word_is_lost(without)
}

// --- Footnotes ---

// Whatever is written in a footnote, it changes nothing in the total but the footnote words.
pub proof fn a_footnote_adds_nothing_to_the_body(
  text: Str,
  emptied: Str,
  before: Str,
  inside: Str,
  after: Str,
) {
  require text == before + "^[" + inside + "]" + after, emptied == before + "^[]" + after
  require is_footnote(before, inside)

  spec words = report_of(text).total.footnote_words - report_of(emptied).total.footnote_words
  claim words >= 0
    and has_more_footnote_words(report_of(text).total, report_of(emptied).total, words)

  footnotes.any_footnote_keeps_the_body(before, inside, after)
  extra = footnotes.extra_in(text, before.size, text.size - after.size - 1)
  totals_differ(reported(text), reported(emptied), extra)
}

// A footnote of one paragraph, whose only markup is emphasis, adds exactly its words. (There are
// none in a labelled note.)
pub proof fn a_footnote_adds_its_words(
  text: Str,
  emptied: Str,
  before: Str,
  inside: Str,
  after: Str,
) {
  spec start = before.size + 2
  spec end = start + inside.size

  require text == before + "^[" + inside + "]" + after, emptied == before + "^[]" + after
  require is_in_text(before, 0), not is_in_note(before), is_plain_text(text, start, end)
  require every at in start..end { not ends_blank_line(text, at) }

  claim is_footnote(before, inside)
  claim has_more_footnote_words(
    report_of(text).total,
    report_of(emptied).total,
    words_in(text, start, end),
  )

  footnotes.prose_footnote_has_its_words(before, inside, after)
  extra = footnotes.extra_in(text, before.size, end)
  totals_differ(reported(text), reported(emptied), extra)
}

// --- Marks and labelled notes ---

// A [^label] in the body is found as a mark of the chapter that it stands in, next after the marks
// and notes before it, unless it starts a note.
pub proof fn a_mark_is_found(text: Str, opener: Size, close: Size) {
  require opener < close < text.size

  spec before = text.bytes[..opener]
  spec index = labels_in(before).size

  require can_have_label(before), not is_in_note(before), is_label(text, opener, close)
  require not (is_line_blank(before, opener) and next_symbol(text, close + 1) is some(':'))

  claim labels_in(text).get(index) is some(mark)
    and mark.role is :mark
    and mark.start == opener + 2
    and mark.end == close
    and mark.section == chapter_at(before)

  notes.mark_is_listed(text, before, close)
}

// Whatever the labels are, and whether or not they have partners, the total has the words of each
// note that's found exactly once, and only as footnote words.
pub proof fn each_note_is_counted_once(text: Str) {
  spec found = outcome_of(text)
  claim sums_of(report_of(text).total)
    == total_of(found.sections).plus(Sums { footnote_words: words_of_notes(found.labels) })

  no_word_is_lost(text)
}

// The chapters that a label's notes may pair off with are those that have a mark of it, once each
// and in order.
pub proof fn each_citing_chapter_is_listed_once(text: Str, name: [u8]) {
  spec found = labels_in(text)
  spec chapters = citing(text, found, found.size, name)

  claim every i in 1..chapters.size { chapters[i - 1] < chapters[i] }
  claim every number: Int {
    chapters.has(number) == any label in found {
      label.role is :mark and labels.name_of(text, label) == name and label.section == number
    }
  }

  notes.marks_are_in_order(text)
  labels.citing_follows_the_marks(text, found, found.size, name)
}

// A labelled note of one paragraph, whose only markup is emphasis, adds exactly its words to the
// chapter that it pairs off with, or else to that of the latest mark before it that has its label,
// or else to its own. It changes no other count. The note's text is taken up to the end of any of
// its lines, or of the manuscript.
pub proof fn a_note_adds_its_words_to_one_chapter(
  text: Str,
  emptied: Str,
  before: Str,
  label: Str,
  note: Str,
  after: Str,
) {
  spec close = before.size + 2 + label.size
  spec end = close + 2 + note.size
  spec words = words_in(text, close + 2, end)

  require text == before + "[^" + label + "]:" + note + after
  require emptied == before + "[^" + label + "]:\n" + after
  require can_have_label(before),
    is_line_blank(before, before.size),
    is_label(text, before.size, close)
  require is_plain_text(text, close + 2, end),
    after.size == 0 or symbol_in(text, end - 1) is some('\n')
  require every at in close + 2..end { not ends_blank_line(text, at) }

  claim has_more_footnote_words(report_of(text).total, report_of(emptied).total, words)
  claim every number: Int {
    has_more_footnote_words(
      counts_in(report_of(text), number),
      counts_in(report_of(emptied), number),
      if number == chapter_for(text, before, label) { words } else { 0 },
    )
  }

  claim (count(text) succeeds) == (count(emptied) succeeds)

  prove text[before.size + 2..close] == label
  notes.note_has_its_words(text, emptied, before, close, end)
  totals_differ(reported(text), reported(emptied), Extra {
    section: chapter_for(text, before, label),
    words,
  })

  chapters_are_sections(text)
  chapters_are_sections(emptied)
}

// After a blank line that has ended a note's paragraph, a line that has only a comment counts as
// one more blank line.
pub proof fn a_comment_line_after_a_note_is_blank(
  text: Str,
  blank: Str,
  before: Str,
  comment: Str,
  after: Str,
  brackets: Size,
) {
  require text == before + comment + "\n" + after, blank == before + " \n" + after
  require is_in_text(before, brackets), is_line_blank(before, before.size)
  require is_after_note(before)
  require is_closed_comment(text, before.size, before.size + comment.size - 1)

  claim have_same_counts(report_of(text), report_of(blank))
  claim (count(text) succeeds) == (count(blank) succeeds)

  passed.line_is_like_a_blank_one(before, comment, after, brackets)
  totals_differ(reported(text), reported(blank), Extra {})
}

// If the line has more, its comment counts as a * does, so only the indent before it can carry the
// note on. No heading or note starts after it.
pub proof fn a_comment_after_a_note_is_no_indent(
  text: Str,
  starred: Str,
  before: Str,
  comment: Str,
  after: Str,
  brackets: Size,
) {
  require text == before + comment + after, starred == before + "*" + after
  require is_in_text(before, brackets), is_line_blank(before, before.size)
  require is_after_note(before)
  require is_closed_comment(text, before.size, before.size + comment.size - 1)
  require next_ink(after, 0) is not '\n' | '<'

  claim have_same_counts(report_of(starred), report_of(text))
  claim (count(text) succeeds) == (count(starred) succeeds)

  passed.start_is_like_a_marker(before, comment, after, brackets)
  totals_differ(reported(starred), reported(text), Extra {})
}

// --- Block quotations ---

// A line that has only a block quotation's > signs counts as a blank line.
pub proof fn an_empty_quotation_line_is_blank(
  text: Str,
  blank: Str,
  before: Str,
  signs: Str,
  after: Str,
  brackets: Size,
) {
  require text == before + signs + "\n" + after, blank == before + " \n" + after
  require is_in_text(before, brackets), is_line_blank(before, before.size)
  require is_quotation_prefix(signs)

  claim have_same_counts(report_of(text), report_of(blank))
  claim (count(text) succeeds) == (count(blank) succeeds)

  passed.line_is_like_a_blank_one(before, signs, after, brackets)
  totals_differ(reported(text), reported(blank), Extra {})
}

// If the line has more, its > signs count as a * does. That prints nothing and is no indent, and no
// heading or note starts after it.
pub proof fn quotation_signs_print_nothing(
  text: Str,
  starred: Str,
  before: Str,
  signs: Str,
  after: Str,
  brackets: Size,
) {
  require text == before + signs + after, starred == before + "*" + after
  require is_in_text(before, brackets), is_line_blank(before, before.size)
  require is_quotation_prefix(signs)
  require next_ink(after, 0) is not '\n' | '>'

  claim have_same_counts(report_of(starred), report_of(text))
  claim (count(text) succeeds) == (count(starred) succeeds)

  passed.start_is_like_a_marker(before, signs, after, brackets)
  totals_differ(reported(starred), reported(text), Extra {})
}

// --- Closed tags and comments ---

// After some prose, a closed tag other than a spacing one, a closed comment or an empty footnote
// changes no count, and isn't reported as unclosed. In what would be a label, it leaves no label,
// and in what would open front matter, it leaves none. Nor does it leave a line that had to have
// nothing else in it.
pub proof fn closed_markup_counts_for_nothing(
  text: Str,
  without: Str,
  before: Str,
  markup: Str,
  after: Str,
  brackets: Size,
) {
  spec close = before.size + markup.size - 1

  require text == before + markup + after, without == before + after
  require is_in_text(before, brackets), ends_in_prose(before), not is_in_label(before)
  require not (is_on_first_line(before, before.size) and has_front_matter(without))
  require not is_line_at_stake(before, after)
  require (is_closed_tag(text, before.size, close) and not is_spacing_tag(text, before.size))
    or is_closed_comment(text, before.size, close)
    or (markup == "^[]" and brackets == 0 and not is_in_note(before))

  claim have_same_counts(report_of(text), report_of(without))
  claim (count(text) succeeds) == (count(without) succeeds)

  closed.markup_changes_nothing(before, markup, after, brackets)
  totals_differ(reported(text), reported(without), Extra {})
}

// Whatever is in a closed tag, it counts as an emphasis marker does, which prints nothing but keeps
// its line from being blank. A spacing tag counts as a marker and a space, or after some prose as
// just a space.
pub proof fn a_closed_tag_only_parts_words(
  text: Str,
  replaced: Str,
  before: Str,
  tag: Str,
  stand_in: Str,
  after: Str,
  brackets: Size,
) {
  require text == before + tag + after, replaced == before + stand_in + after
  require is_in_text(before, brackets), is_closed_tag(text, before.size, before.size + tag.size - 1)
  require not is_in_label(before)
  require not (is_on_first_line(before, before.size) and has_front_matter(replaced))
  require if is_spacing_tag(text, before.size) {
    stand_in == "* "
      or (stand_in == " " and ends_in_prose(before) and not is_line_at_stake(before, after))
  } else {
    stand_in == "*"
  }

  claim have_same_counts(report_of(text), report_of(replaced))
  claim (count(text) succeeds) == (count(replaced) succeeds)

  closed.tag_is_like_its_stand_in(before, tag, stand_in, after, brackets)
  totals_differ(reported(text), reported(replaced), Extra {})
}

// --- Unclosed tags and comments ---

// A tag is reported if the manuscript ends, or the tag is given up, before it has a > to end it.
pub proof fn an_unclosed_tag_is_noticed(text: Str, opener: Size, brackets: Size, end: Size) {
  require opener < end <= text.size, is_in_text(text[..opener], brackets), opens_tag(text, opener)
  require every at in opener + 1..end { not ends_tag(text, opener, at) }
  require end == text.size or gives_tag_up(text, opener, end)
  claim count(text) fails unclosed and unclosed.markup is :tag and unclosed.offset == opener

  hidden.tag_is_unclosed(text, opener, brackets, end)
}

// A comment is reported if the manuscript ends, or another comment opens, before it has a -->.
pub proof fn an_unclosed_comment_is_noticed(text: Str, opener: Size, brackets: Size, end: Size) {
  require opener + 4 <= end <= text.size
  require is_in_text(text[..opener], brackets), opens_comment(text, opener)
  require every at in opener + 4..end { not ends_comment(text, opener, at) }
  require end == text.size or gives_comment_up(text, end)
  claim count(text) fails unclosed and unclosed.markup is :comment and unclosed.offset == opener

  hidden.comment_is_unclosed(text, opener, brackets, end)
}

// A tag or a comment that's reported comes with the counts of a manuscript that ends just before
// it. If it's all that gives a heading a title, a * takes its place, so that's still a heading.
// `count` itself claims that the offset is of a <, and that the line is that offset's.
pub proof fn unclosed_has_the_counts_before_it(text: Str, unclosed: Unclosed, before: Str) {
  require count(text) fails failure and failure == unclosed, unclosed.markup is :tag | :comment
  require unclosed.offset <= text.size

  spec cut = text.bytes[..unclosed.offset]

  require before == if lacks_title(cut) { cut + "*" } else { cut }

  claim have_same_counts(unclosed.before, report_of(before))

  places.unclosed_has_the_sections_before_it(
    text,
    Spot { line: unclosed.line, offset: unclosed.offset },
    before,
  )

  alike.cutting_keeps_the_report(text, before, unclosed.offset)
  totals_differ(reported(text), reported(before), Extra {})
  prove unclosed.before == report_of(text)
}

// --- Front matter ---

// Whatever is in closed front matter, the manuscript is counted as if it were one blank line.
pub proof fn front_matter_counts_for_nothing(text: Str, without: Str, opener: Size, close: Size) {
  require has_settings(text, opener, close), closes_front_matter(text, close)
  require without == "\n" + text.bytes[min(close + 1, text.size)..]
  claim have_same_counts(report_of(text), report_of(without))
  claim (count(text) succeeds) == (count(without) succeeds)

  closed.front_matter_is_like_a_blank_line(text, opener, close, without)
  totals_differ(reported(text), reported(without), Extra {})
}

// Front matter is reported at its first -, with nothing counted, if the manuscript ends or a
// chapter begins before it has a closing line. `count` itself claims that the offset is of a -.
pub proof fn unclosed_front_matter_is_noticed(text: Str, opener: Size, end: Size) {
  require has_settings(text, opener, end), not closes_front_matter(text, end)
  require end == text.size or begins_chapter(text, end)
  claim count(text) fails unclosed
    and unclosed.markup is :front_matter
    and unclosed.line == 1
    and (every at in 0..unclosed.offset { symbol_in(text, at) is none })
    and unclosed.before.chapters.size == 0
    and unclosed.before.total == Counts {}

  front.front_matter_is_unclosed(text, opener, end)
}

// --- Chapters ---

// No markup but a comment can hide a chapter. Any other line that starts with a # and a space, and
// has more than # signs and white space, is listed as one, or else `count` fails.
pub proof fn no_chapter_is_lost(text: Str, at: Size, title: Size) {
  require at < text.size, is_line_blank(text, at), not is_in_comment(text[..at])
  require text[at] == '#', symbol_in(text, at + 1) is some(' ')
  require at < title,
    is_for_title(text, title),
    every i in at..title { symbol_in(text, i) is not some('\n') }
  claim if count(text) succeeds {
    any chapter in count(text).chapters {
      chapter.title is not none and chapter.line == places.line_at(text, at)
    }
  }

  headings.heading_is_kept(text, at, title)
  places.outcome_is_sound(text)
  found = outcome_of(text)
  labels.crediting_is_sound(text, found.sections, found.labels, found.labels.size)
  if count(text) succeeds { prove count(text) == report_of(text) }
}

// A line of nothing but # signs and white space never starts a chapter.
pub proof fn each_chapter_has_a_title(text: Str) {
  claim every section in outcome_of(text).sections {
    if section.heading is some(heading) { has_title(text, heading.offset) }
  }

  headings.titles_are_found(text, text.size)
  places.reads_on(text, text.size)
}

// --- The rules' conditions ---

// The rules above would be empty if no manuscript met their conditions. Any prose is text that
// markup can open after, and here's an example of each of the others.
pub proof fn the_conditions_can_be_met(before: Str) {
  require is_plain_text(before, 0, before.size), not has_front_matter(before)
  claim is_in_text(before, 0) and not is_in_label(before) and not is_in_note(before)
  claim not is_line_at_stake(before, "") and not lacks_title(before)
  claim ends_in_word("un") and not is_in_spacing_name("un") and ends_in_prose("a, ")
  claim is_closed_tag("a<i>", 1, 3) and is_closed_comment("<!---->", 0, 6)
  claim is_closed_tag("<a='>'>", 0, 6) and is_closed_tag("<a'>", 0, 3)
  claim is_spacing_tag("</Br>", 0) and not is_spacing_tag("<pre>", 0)
  claim gives_tag_up("<i\n\n", 0, 3) and gives_tag_up("<i<", 0, 2)
  claim gives_tag_up("<i\n# >", 0, 5) and gives_tag_up("# <i\n", 2, 4)
  claim is_quotation_prefix("> >") and is_after_note("[^1]:\n\n") and is_in_text("[^1]:\n\n", 0)
  claim gives_comment_up("<!--<!--", 7)
  claim can_have_label("") and can_have_label("a") and is_label("[^1]", 0, 3)
  claim has_settings("---\n...", 3, 7) and closes_front_matter("---\n...", 7)
  claim has_settings("---\n# a", 3, 6) and begins_chapter("---\n# a", 6)
  claim not has_front_matter("---") and not has_front_matter("\n---\n")

  prose.prose_is_followed(before, before.size)
  places.reads_on(before, before.size)
}
