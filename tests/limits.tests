// The limits that README.md lists, where a count isn't what the writer may have meant.

import manuscript { count }
import ./helpers { footnote_words, numbers, outline }

test "each of these limits is counted as README.md says, and so is what to write instead" {
  (written, counted, instead, printed) = each(
    ("[map][m]\n\n[m]: x", (3, 0, 14, 13), "[map](x)", (1, 0, 3, 3)),
    ("a[^1]", (1, 0, 1, 1), "a[^1]\n[^1]: b", (1, 1, 1, 1)),
    ("a\n[^1]: b", (1, 1, 1, 1), "a[^1]\n[^1]: b", (1, 1, 1, 1)),
    ("> 3", (1, 0, 1, 1), `\> 3`, (2, 0, 3, 2)),
    ("x<y and y>z", (1, 0, 2, 2), `x\<y and y>z`, (3, 0, 11, 9)),
    ("(see [map](x and more)", (2, 0, 8, 7), "(see [map](x) and more)", (4, 0, 18, 15)),
    ("he [ . . . ] went", (6, 0, 16, 11), `he \[ . . . ] went`, (7, 0, 17, 11)),
    ("2 * 3 snake_case", (3, 0, 13, 11), `2 \* 3 snake\_case`, (4, 0, 16, 13)),
    (`C:\Users`, (1, 0, 2, 2), `C:\\Users`, (1, 0, 8, 8)),
    ("# A^[b\nc] d", (2, 2, 3, 2), "# A^[b]\nc d", (3, 1, 4, 3)),
    ("![alt](x.png)", (1, 0, 4, 4), `<img src="x.png" alt="alt">`, (0, 0, 0, 0)),
    ("---\na\n\n---\nb", (1, 0, 1, 1), "\n---\na\n\n---\nb", (4, 0, 10, 8)),
    ("---\na\n\n---\nb", (1, 0, 1, 1), "\\---\na\n\n---\nb", (4, 0, 10, 8)),
    ("&amp;", (1, 0, 5, 5), "&", (1, 0, 1, 1)),
    ("<https://example.com>", (0, 0, 0, 0), "https://example.com", (1, 0, 19, 19)),
  )
  expect numbers(written) == counted and numbers(instead) == printed
}

test "gathered notes with one too few or too many all go to the last chapter that cites them" {
  (notes, words) = each((2, [0, 0, 2]), (3, [1, 1, 1]), (4, [0, 0, 4]))
  expect footnote_words("# A[^1]\n".repeat(3) + "[^1]: a\n".repeat(notes)) == words
}

test "a labelled note takes in the indented paragraphs of the body after it" {
  expect numbers("\tOne.[^1]\n\n[^1]: Note.\n\n\tTwo is body.\n\n\tSo is three.") == (1, 7, 4, 4)
  expect numbers("\tOne.[^1]\n\n[^1]: Note.\n\nTwo is body.\n\n\tSo is three.") == (7, 1, 28, 24)
}

test "a # line in quoted code starts a chapter, even in a note" {
  expect outline(count("a[^1]\n\n[^1]: Run:\n\n    # list\n    ls"))
    == [("(none)", 1, (1, 1, 1, 1)), ("list", 5, (2, 0, 6, 6))]
  expect outline(count("a[^1]\n\n[^1]: Run:\n\n    \\# list\n    ls"))
    == [("(none)", 1, (1, 4, 1, 1))]
}

test "a bracket with no partner moves words between a footnote and the body" {
  expect numbers("a^[On (0, 1] it is flat.] b") == (5, 3, 16, 12)
  expect numbers(`a^[On (0, 1\] it is flat.] b`) == (2, 6, 3, 2)
}

test "no note starts after a comment on its line, or with a space before its :" {
  expect numbers(each("a[^1]\n\n<!-- x -->[^1]: b c d", "a[^1]\n\n[^1] : b c d")) == (5, 0, 8, 5)
}

test "a heading's id, a list's dashes and a style sheet are text" {
  expect outline(count("# One \{#one}\n- a\n- b")) == [(`One {#one}`, 1, (6, 0, 17, 13))]
  expect numbers(`<style>p { x }</style>a`) == (4, 0, 8, 5)
}

test "speech in angle brackets has a tag" {
  expect numbers("<<Bonjour mon ami>> dit-il") == (2, 0, 9, 8)
  expect numbers("«Bonjour mon ami» dit-il") == (4, 0, 24, 21)
}

test "U+2028 and U+2029 end no line" {
  text = "# One%a b%# Two%c".replace("%", each("\u{2028}", "\u{2029}"))
  expect outline(count(text)) == [(text[2..], 1, (6, 0, 15, 10))]
}

test "an arrow in the prose closes a comment that was left open" {
  expect outline(count("# One\na <!-- cut\n\n# Two\nb c d\n\n# Three\nA --> B"))
    == [("One", 1, (3, 0, 6, 5))]
}

test "a scene break before the first chapter closes front matter that was left open" {
  expect outline(count("---\ntitle: x\n\nA prologue.\n\n---\n\n# One\nb"))
    == [("One", 8, (2, 0, 4, 4))]
}
