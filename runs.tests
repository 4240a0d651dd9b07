// A scanner that never skipped anything would still have the right counts.
test "ordinary prose is one run, whatever its alphabet and however it's wrapped" {
  line = each("“It’s late—go…” he said.", "«Нет», — сказал он.", "そう です、 はい 😀。")
  prose = (line + each(" ", "\n", "\r\n")).repeat(20)
  run = run_at(prose + "*" + " ".repeat(bytes_needed), 0, :space)
  expect run.end == prose.size and run.words == 80 and run.line_breaks == prose.count("\n")
  expect run.characters == (line.char_count() - 3) * 20
}
