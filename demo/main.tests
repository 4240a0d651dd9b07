import server/scenarios { CommandResult, run_command, write_file }

const sample: [u8] = embed "sample.md"

test "it prints the counts of each chapter" with scenarios {
  scenarios.run(main, autostart: false, () => {
    write_file("sample.md", sample)
    stdout = """
      Chapter       Words  In footnotes  Characters  Without spaces
      (no title)        4             0          20              17
      The Harbour      17             8          99              85
      The Crossing     12             0          65              56
      Total            33             8         184             158

      """
    expect run_command("sample.md") == CommandResult { stdout }
  })
}

test "it reports unclosed markup after the counts so far" with scenarios {
  scenarios.run(main, autostart: false, () => {
    write_file("draft.md", "# One\nsee [here](oops")
    stdout = """
      Chapter  Words  In footnotes  Characters  Without spaces
      One          3             0          11              10
      Total        3             0          11              10

      """
    stderr = "line 2: unclosed link target, so the counts stop there\n"
    expect run_command("draft.md") == CommandResult { exit_code: 1, stdout, stderr }
  })
}

test "it takes ASCII in UTF-16 with no byte-order mark for UTF-8" with scenarios {
  scenarios.run(main, autostart: false, () => {
    write_file("wide.md", "#\u{0} \u{0}A\u{0}")
    stdout = """
      Chapter     Words  In footnotes  Characters  Without spaces
      (no title)      2             0           6               5
      Total           2             0           6               5

      """
    expect run_command("wide.md") == CommandResult { stdout }
  })
}
