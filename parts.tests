// A cut that never fit would still give the right counts, but on one core.
test "a cut is after a blank line if there's one, and otherwise after a line" {
  expect cut_between("a\nb\n\nc\n", 0, 7) == Cut { offset: 5, gap: :paragraph }
  expect cut_between("a\r\n \r\nb", 0, 7) == Cut { offset: 6, gap: :paragraph }
  expect cut_between("a\rb\r\rc\r", 0, 7) == Cut { offset: 5, gap: :paragraph }
  expect cut_between("a\n> b\n>\n> c", 0, 11) == Cut { offset: 8, gap: :paragraph }
  expect cut_between("a\nb\nc\n", 1, 6) == Cut { offset: 2, gap: :space }
}

test "the first part's cut fits the top of the manuscript" {
  expect (Cut { offset: 0, gap: :paragraph }).fits(Machine {})
}

test "a cut fits ordinary prose" {
  text = each("a [b](c)^[d]\n\ne", "a\nb", "---\n---\n\na")
  cut = cut_between(text, 0, text.size)
  var machine = Machine {}
  for at in 0..cut.offset { machine.step(text[at], text[at], at) }
  expect cut.fits(machine)
}

test "a cut fits after a note, unless the note carries on" {
  (next, fits) = each(("b", true), ("[^2]: b", true), ("\tb", false))
  text = "\n[^1]: a\n\n{next}"
  cut = cut_between(text, 0, text.size)
  var machine = Machine {}
  for at in 0..cut.offset { machine.step(text[at], text[at], at) }
  end_note_at(edit machine, text, cut.offset)
  expect cut.fits(machine) == fits
}
