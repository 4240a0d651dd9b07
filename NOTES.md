# Notes
SPEC.md gives the brief. README.md and its page docs/MARKUP.md give the rules of the markup.

## Rules that must always hold
1. Skipping over prose never changes my counts: they're exactly those of reading one character at a
   time.
2. A word with an emphasis marker in its middle is counted once.
3. What I write in a footnote or a labelled note is counted exactly once, as footnote words and never
   as body words.
4. If a label has as many notes as there are chapters that cite it, they pair off in order. Any other
   note's words go to the chapter of the latest mark before it that has its label, or else to the
   chapter where it stands.
5. Nothing written inside a tag, a comment, a link's target or my front matter is counted, and the text
   in emphasis and links always is. A closed tag changes my counts only by parting words, and only if
   it's a spacing tag such as `<br>`. (One in the middle of other markup breaks that up, so `[^a<i>]`
   isn't a mark, `# <i>` isn't a scene break, the `>` of `<i>> a` is printed, and `---<i>` neither opens
   nor closes front matter.)
6. If I leave a tag or a comment open, I'm told its line, and I get the counts of the text before it.
   No markup that I leave open makes a chapter vanish without my being told. (Any `-->` closes a
   comment, even one that I meant as text.)
7. No manuscript crashes or hangs my editor, however many labels it has.
8. A 3 MB book with 4,000 labelled notes takes a few milliseconds at most. Looking for labelled notes
   and front matter doesn't slow a book down.

## Other rules
- A hyphen or a dash doesn't split a word, and nor does a footnote, so `un^[note]done` has one body
  word. Punctuation that stands alone is a word. Text in a script that has no spaces is one word for
  each run.
- White space is Unicode's, which includes the no-break space. A line ends with LF, CR LF or CR.
- A byte-order mark isn't a character, wherever it is, so it's no part of a label, an indent or a title.
- A link's target may hold parentheses in pairs.
- A backslash is ignored before white space or at the end of the manuscript, and means nothing in a
  target, a tag or a comment.
- Footnotes don't nest. Inside one, `^[` and its `]` are printed.
- `^[^1]` is a `^[…]` footnote, and not a `^` and a mark.
- A line that has only a mark isn't blank, and a `#` after a mark doesn't start a heading.
- A note's indent has to be at the very start of its line, so two spaces and a tab don't carry it on,
  and nor do no-break spaces. A line with a `>` and a comment is neither blank nor only comments, so it
  decides whether the note goes on, by the indent before its `>`.
- A bracket that's open at the end of a note's paragraph isn't closed in its next one.
- A heading may be indented, and needs a space after its `#`.
- Anything but `#` and white space makes a title, even if it prints nothing, as in `# *` or `# <!---->`.
  So `# <i` and `# <!--` are headings even if that markup is never closed, and the counts before the `<`
  end with an empty chapter.
- If a tag, a comment or a target is unclosed inside a footnote, that's what is reported, and not the
  footnote.
