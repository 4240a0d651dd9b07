# Notes

## Open questions about the spec
- Is `# <i` or `# <!--` a heading, if that markup is never closed? The line holds more than `#` marks,
  so it's taken for one, and the counts before the `<` end with an empty chapter. But a manuscript that
  ended at the `<` would have a scene break there, and its `#` would be a word. Rule 6 is read as the
  counts of the text where it stands, and not as if the rest were cut off.

## Rules that must always hold
1. Skipping over prose never changes my counts: they're exactly those of reading one character at a
   time.
2. A word with an emphasis marker in its middle is counted once.
3. What I write in a footnote is counted only as footnote words, never as body words.
4. Nothing written inside a tag, a comment or a link's target is counted, and the text in emphasis and
   links always is.
5. A closed tag changes my counts only by parting words, and only if it's a spacing tag such as `<br>`.
   (One in the middle of other markup breaks that up, so `[^a<i>]` isn't a mark, `# <i>` isn't a scene
   break, the `>` of `<i>> a` is printed, and `---<i>` neither opens nor closes front matter.)
6. If I leave a tag or a comment open, I'm told its line, and I get the counts of the text before it.
7. No markup that I leave open makes a chapter vanish without my being told.
8. No manuscript crashes or hangs my editor, however many labels it has.
9. Each labelled note's words are counted exactly once, as footnote words and never as body words.
   If its label has as many notes as there are chapters that cite it, they pair off in order. Any
   other note goes to the chapter of the latest mark before it that has its label, or else to the
   chapter where it stands.
10. Labelled notes don't slow down a book that has none, and a 3 MB book with 4,000 of them takes a few
    milliseconds at most.
11. Nothing in my front matter is ever counted, and looking for it doesn't slow down a book.

## Other rules
- A hyphen or a dash doesn't split a word, and punctuation that stands alone is a word. Text in a
  script that has no spaces is one word for each run.
- A footnote doesn't split a word either, so `un^[note]done` has one body word.
- White space is Unicode's, which includes the no-break space. A line ends with LF, CR LF or CR.
- A byte-order mark isn't a character, wherever it is, so it's no part of a label, an indent or a title.
- A link's target may hold parentheses in pairs. A backslash means nothing in a target, a tag or a
  comment.
- A backslash before white space or at the end of the manuscript is ignored.
- Footnotes don't nest. Inside one, `^[` and its `]` are printed.
- `^[^1]` is a `^[…]` footnote, and not a `^` and a mark.
- A `*` or a `_` in a label is part of it, so `[^a*]` doesn't match `[^a]`.
- A line that has only a mark isn't blank, and a `#` after a mark doesn't start a heading.
- Only a tab or four ordinary spaces at the very start of a line carry a note on. Two spaces and a
  tab don't, and nor do no-break spaces.
- A line with a `>` and a comment is neither blank nor only comments, so it decides whether a note goes
  on, by the indent before its `>`.
- A bracket that's open at the end of a note's paragraph isn't closed in its next one.
- Front matter has to close before any line that would start a chapter, even an indented one. `#x` and
  `## x` are ordinary settings.
- A heading may be indented, and needs a space after its `#`.
- Anything but `#` and white space makes a title, even if it prints nothing, as in `# *` or `# <!---->`.
- A chapter's title is the rest of its heading's line, trimmed, with any markup left in.
- The text before the first heading is listed only if it has something to count, so an empty
  manuscript has no chapters.
- Only the first unclosed markup is reported. If a tag, a comment or a target is unclosed inside a
  footnote, that's what is reported, and not the footnote.
