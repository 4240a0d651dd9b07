// The limits that README.md lists, where a count isn't what the writer may have meant.

import ./helpers { footnote_words, numbers }

test "each limit in README.md is counted as it says, and so is what to write instead" {
  (written, counted, instead, printed) = each(
    ("[map][m]\n\n[m]: x", (3, 0, 14, 13), "[map](x)", (1, 0, 3, 3)),
    ("a[^1]", (1, 0, 1, 1), "a[^1]\n[^1]: b", (1, 1, 1, 1)),
    ("a\n[^1]: b", (1, 1, 1, 1), "a[^1]\n[^1]: b", (1, 1, 1, 1)),
    ("> 3", (1, 0, 1, 1), `\> 3`, (2, 0, 3, 2)),
    ("x<y and y>z", (1, 0, 2, 2), `x\<y and y>z`, (3, 0, 11, 9)),
    ("(see [map](x and more)", (2, 0, 8, 7), "(see [map](x) and more)", (4, 0, 18, 15)),
    ("he [ . . . ] went", (6, 0, 16, 11), `he \[ . . . ] went`, (7, 0, 17, 11)),
    ("2 * 3 snake_case", (3, 0, 13, 11), `2 \* 3 snake\_case`, (4, 0, 16, 13)),
    (`C:\Users`, (1, 0, 2, 2), `C:\\Users`, (1, 0, 8, 8)),
    ("# A^[b\nc] d", (2, 2, 3, 2), "# A^[b]\nc d", (3, 1, 4, 3)),
    ("![alt](x.png)", (1, 0, 4, 4), `<img src="x.png" alt="alt">`, (0, 0, 0, 0)),
    ("---\na\n\n---\nb", (1, 0, 1, 1), "\n---\na\n\n---\nb", (4, 0, 10, 8)),
    ("---\na\n\n---\nb", (1, 0, 1, 1), "\\---\na\n\n---\nb", (4, 0, 10, 8)),
    ("&amp;", (1, 0, 5, 5), "&", (1, 0, 1, 1)),
    ("<https://example.com>", (0, 0, 0, 0), "https://example.com", (1, 0, 19, 19)),
  )
  expect numbers(written) == counted and numbers(instead) == printed
}

test "gathered notes with one too few or too many all go to the last chapter that cites them" {
  (notes, words) = each((2, [0, 0, 2]), (3, [1, 1, 1]), (4, [0, 0, 4]))
  expect footnote_words("# A[^1]\n".repeat(3) + "[^1]: a\n".repeat(notes)) == words
}
