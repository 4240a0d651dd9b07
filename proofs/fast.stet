// Says what the state machine does on a run of prose.

part of fast

// Whether `later` is `earlier` with the prose from `start` to `end` counted.
spec fn has_counted_run(
  later: Machine,
  earlier: Machine,
  text: [u8],
  start: Int,
  before: Ending,
  end: Int,
) -> Bool {
  words = runs.words_up_to(text, start, before, end)
  characters = runs.characters_up_to(text, start, end)
  (now, then) = (later.section.counts, earlier.section.counts)
  is_body = earlier.footnote is none

  prose_ending(later) == runs.ending_up_to(text, start, before, end)
    and later.line == earlier.line + runs.line_breaks_up_to(text, start, end)
    and now.footnote_words == then.footnote_words + (if is_body { 0 } else { words })
    and now.body_words == then.body_words + (if is_body { words } else { 0 })
    and now.characters_with_spaces
      == then.characters_with_spaces + (if is_body { characters + words } else { 0 })
    and now.characters_without_spaces
      == then.characters_without_spaces + (if is_body { characters } else { 0 })
    and later.opened == earlier.opened
    and later.flow.brackets == earlier.flow.brackets
    and later.footnote == earlier.footnote
    and later.section.heading == earlier.section.heading
    and later.finished == earlier.finished
}

proof fn ordinary_symbol(text: [u8], at: Size, ending: Ending) {
  require at < text.size, runs.is_ordinary(text, at, ending)
  claim symbol_at(text, at)
    == if runs.is_printed(text, at) or text[at] is ' ' | '\n' { some(text[at]) } else { none }
  claim text[at] is not '*' | '_' | '<' | '^' | '\\' | '[' | ']'
}

proof fn plain_counts_byte(text: [u8], earlier: Machine, start: Size, before: Ending, at: Size) {
  require start <= at < text.size
  require plain.scan.given(text).reaches(at), plain.scan.given(text).reaches(at + 1)
  require has_counted_run(
    plain.scan.given(text).after(at).machine,
    earlier,
    text,
    start,
    before,
    at,
  )
  require runs.is_ordinary(text, at, runs.ending_up_to(text, start, before, at))
  claim has_counted_run(
    plain.scan.given(text).after(at + 1).machine,
    earlier,
    text,
    start,
    before,
    at + 1,
  )

  ordinary_symbol(text, at, runs.ending_up_to(text, start, before, at))
}

proof fn plain_ignores_byte(text: [u8], at: Size) {
  require at < text.size
  require plain.scan.given(text).reaches(at), plain.scan.given(text).reaches(at + 1)
  require is_in_hidden_text(plain.scan.given(text).after(at).machine),
    not hidden_marks.has(text[at])
  claim plain.scan.given(text).after(at + 1).machine == plain.scan.given(text).after(at).machine
}

proof fn plain_counts_run(text: [u8], earlier: Machine, start: Size, before: Ending, end: Size) {
  require start <= end <= text.size
  require every i in start..end + 1 { plain.scan.given(text).reaches(i) }
  require earlier == plain.scan.given(text).after(start).machine, prose_ending(earlier) == before
  require every i in start..end {
    runs.is_ordinary(text, i, runs.ending_up_to(text, start, before, i))
  }

  claim has_counted_run(
    plain.scan.given(text).after(end).machine,
    earlier,
    text,
    start,
    before,
    end,
  )
  decreases end

  if end > start {
    plain_counts_run(text, earlier, start, before, end - 1)
    plain_counts_byte(text, earlier, start, before, end - 1)
  }
}

proof fn plain_ignores_hidden_text(text: [u8], start: Size, end: Size) {
  require start <= end <= text.size
  require every i in start..end + 1 { plain.scan.given(text).reaches(i) }
  require is_in_hidden_text(plain.scan.given(text).after(start).machine)
  require every i in start..end { not hidden_marks.has(text[i]) }
  claim plain.scan.given(text).after(end).machine == plain.scan.given(text).after(start).machine
  decreases end

  if end > start {
    plain_ignores_hidden_text(text, start, end - 1)
    plain_ignores_byte(text, end - 1)
  }
}
