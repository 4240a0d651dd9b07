// Changes random manuscripts in ways that shouldn't matter, wherever in their markup that falls.

import manuscript { Markup, Report }
import sim
import ./jumble { all_pieces }

// Each test tries this many manuscripts in a run.
const tries = 20

fn any_jumble() -> Text {
  List.filled_by(Sim.below(6), _ => sim.one_of(all_pieces)).join("")
}

// A jumble that's likely to end with some markup open, and one that's likely to close it.
fn any_surroundings() -> (Text, Text) {
  (opener, closer) = sim.one_of([
    ("", ""),
    ("# a", ""),
    ("^[", "]"),
    ("# a^[", "]"),
    ("[", "](a)"),
    ("[a](", ")"),
    ("<a ", ">"),
    ("<a b=", "'>'>"),
    (`<a b="`, `">`),
    ("<!--", "-->"),
    ("---\n", "---\n"),
    ("[^1]: a", ""),
    ("[^1]: a\n", "\n\t"),
  ])
  (opener + any_jumble(), closer + any_jumble() + "a")
}

// All that a caller is told, apart from an offset.
fn found_in(text: Str) -> (Report, (Markup, Int)?) {
  report = manuscript.count(text) catch unclosed {
    return (unclosed.before, (unclosed.markup, unclosed.line))
  }

  (report, none)
}

test "a line of # signs and white space is counted as a line of letters would be" (_: u8) {
  for _ in 0..tries {
    (before, after) = any_surroundings()
    characters = ["#", "#", "##", " ", " ", "\t", "    ", "\u{a0}", "\u{feff}"]
    line = List.filled_by(1 + Sim.below(6), _ => sim.one_of(characters)).join("")
    start = before + sim.one_of(["\n", "\r"])
    rest = sim.one_of(["", "\n{after}", "\r\n{after}"])
    trace(start + line + rest)
    expect found_in(start + line + rest) == found_in(start + line.replace("#", "x") + rest)
  }
}

// One between a CR and an LF would part them into two line endings.
test "byte-order characters change nothing that's reported but an offset" (_: u8) {
  for _ in 0..tries {
    (before, after) = any_surroundings()
    text = (before + after).replace("\u{feff}", "")
    var sprinkled = ""
    for character in text.chars {
      is_in_line_ending = character == '\n' and sprinkled.ends_with("\r")
      if not is_in_line_ending { sprinkled.add("\u{feff}".repeat(Sim.below(3))) }
      sprinkled.push_char(character)
    }

    trace(sprinkled)
    expect found_in(sprinkled) == found_in(text)
  }
}
