import ./window { bytes_needed }

// A scanner that never skipped anything would still have the right counts.
test "ordinary prose is one run, whatever its alphabet and however it's wrapped" {
  line = each("“It’s *late*—go…” he said.", "«Нет», —\u{a0}_сказал_ он.", "そう *です*、 はい 😀。")
  prose = (line + each(" ", "\n", "\r\n", "\n\n\t")).repeat(20)
  text = prose + "<!x>" + " ".repeat(bytes_needed)
  var machine = Machine { mode: :text }, window = Window {}
  window.move_to(text, 0, text.size, 1, true)
  expect count_run(edit machine, text, edit window, 0) == prose.size
  expect machine.section.counts.body_words == 80 and machine.line == prose.count("\n") + 1
  expect machine.section.counts.characters_without_spaces == (line.char_count() - 5) * 20
}

test "the usual markup doesn't end a run" {
  markup = each(
    "a^[b [c](d) *e*] f",
    `<a href="b">c</a>`,
    `<p class="a">b<br/>c</p>`,
    "<BLOCKQUOTE><b>“a”</b></blockquote>",
    `<a href='b' title = '5" c' alt="it's" d=it's>e</a>`,
    "<!-- a\r\nb -->",
    "[sic]",
    `\* \par`,
    "a^2 < 3 > #4",
    "> a\n>\n> > \r\n > >> “b”",
  )
  text = "{markup}\n\n{markup} <!x>" + " ".repeat(2 * bytes_needed)
  var machine = Machine { mode: :text }, window = Window {}
  window.move_to(text, 0, text.size, 1, true)
  expect count_run(edit machine, text, edit window, 0) == text.find_bytes("<!x>")
}

test "a labelled note's paragraph is one run" {
  note = "[^1]: a [b](c) <i>*d*</i>\ne] [f]\n"
  text = "{note}\n{" ".repeat(2 * bytes_needed)}"
  var machine = Machine {}, window = Window {}
  for at in 0..5 { machine.step(text[at], text[at], at) }
  window.move_to(text, 0, text.size, 1, true)
  expect count_run(edit machine, text, edit window, 5) == note.size
  expect machine.note?.words == 5 and machine.section.counts == (Counts {})
}
