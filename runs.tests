// A scanner that never skipped anything would still have the right counts.
test "ordinary prose is one run, whatever its alphabet" {
  sentence = each("“It’s late—go…” he said. ", "«Нет», — сказал он. ", "そう です、 はい 😀。 ")
  text = sentence.repeat(20) + "*" + " ".repeat(bytes_needed)
  run = run_at(text, 0, true)
  expect run.end == sentence.size * 20 and run.words == 80 and run.ends_in_space
  expect run.characters == (sentence.char_count() - 4) * 20
}
