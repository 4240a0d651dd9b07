// Says that the totals of a whole window are those of its run.

part of runs

spec fn has_room(counts: Counts) -> Bool {
  sums_of(counts).is_sensible() and counts.characters_without_spaces <= max_size
}

proof fn run_is_totaled(setting: Setting, run: Run, sets: Sets, layout: Layout) {
  require setting.has_sets(sets, run.end), layout.is_closed_from(run.end)
  claim sets.are_apart(layout.main_text) and sets.are_apart(layout.footnotes)
  claim sets.totals(layout.main_text, setting.first.gap, window_size)
    == sets.totals(layout.main_text, setting.first.gap, run.end)
  claim sets.totals(layout.footnotes, setting.first_gap, window_size)
    == sets.totals(layout.footnotes, setting.first_gap, run.end)
  claim setting.page.lines(setting.start).number <= setting.page.lines(run.end).number

  totals.skipping_adds_nothing(
    sets, layout.main_text, sets, layout.main_text, setting.first.gap, run.end, window_size,
  )
  totals.skipping_adds_nothing(
    sets, layout.footnotes, sets, layout.footnotes, setting.first_gap, run.end, window_size,
  )
  prove every at in setting.start..run.end + 1 {
    setting.page.lines(setting.start).number <= setting.page.lines(at).number
  }
}
