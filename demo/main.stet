// Prints the counts of each chapter in a manuscript file.

import io
import manuscript { Counts, Report }
import unicode

fn row(name: Str, counts: Counts) -> List<Text> {
  numbers = [
    counts.body_words,
    counts.footnote_words,
    counts.characters_with_spaces,
    counts.characters_without_spaces,
  ]
  var cells: List<Text> = [name]
  for number in numbers { cells.push(number.with_commas()) }
  cells
}

fn print(report: Report) {
  var rows: List<List<Text>> = [
    ["Chapter", "Words", "In footnotes", "Characters", "Without spaces"],
  ]
  for chapter in report.chapters {
    rows.push(row(chapter.title else "(no title)", chapter.counts))
  }

  rows.push(row("Total", report.total))
  Stdout.write(unicode.format_table(rows, [:left, :right, :right, :right, :right]))
}

fn main() -> u8 {
  [file] = Env.args() else return io.report(2, "usage: count FILE")
  report = manuscript.count(io.read_text("{file}")) catch manuscript.Unclosed(unclosed) {
    print(unclosed.before)
    return io.report(1, "{unclosed}, so the counts stop there")
  }

  print(report)
  0
}
