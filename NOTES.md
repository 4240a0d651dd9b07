# Notes

## Open questions about the spec
- **Which markup is it?** SPEC.md names its parts, but not how they're written. We use a small
  markup that's spelled like Pandoc's Markdown. README.md defines it.
- **Does `\*` count as a character?** Escape sequences are to be ignored, but the counts are to match
  what's printed, and `\*` prints an asterisk. So the backslash is never counted, and the mark that
  it protects is. A sequence that prints nothing, such as `\newpage`, is ignored altogether.
- **Do a footnote's characters count?** Its text is "counted only as footnote words", so they don't.
  Both counts of characters are of the body alone.
- **May a comment hold a `<!--`?** We say no, as HTML does, and report the first comment as unclosed.
  Otherwise a forgotten `-->` would hide everything up to the next comment, with no warning. So a
  passage that has a comment in it can't be commented out.
- **Should these counts be closer to what's printed?** Each follows from the rules as they stand, and
  comes with no warning. They're listed worst first.

  | Written | Counted today | The alternative |
  |-|-|-|
  | `a[^1]`, and later `[^1]: A note` | All as body words | Read this form of footnote too |
  | `if x<y and y>z` | As `if xz`, since it has a tag | Take only known names for tags |
  | `(see [map](x and more)` | As `(see map`, since the `)` closes the target | Allow no space in a target, but before a quoted title |
  | `he [ . . . ] went` | 6 words, and not 7 | Look ahead to see whether a `[` is a link's |
  | `2 * 3`, `snake_case`, `C:\Users` | Without the `*`, the `_` or `\Users` | Print a marker that has no pair, and an unknown escape |
  | `![alt](x.png)`, `&amp;`, `<https://example.com>` | As `!alt`, as 5 characters, and as nothing | Read images, entities and bare links |
  | `# Title^[note`, with a `]` on the next line | As a footnote that runs on | Report it, as we do a tag or a target |

## Rules that must always hold
1. Skipping over prose never changes my counts: they're exactly those of reading one character at a
   time.
2. A word with an emphasis marker in its middle is counted once.
3. What I write in a footnote is counted only as footnote words, never as body words.
4. Tags, comments and link targets are never counted, and the text in emphasis and links always is.
5. A closed tag changes my counts only by parting words, and only if it's a spacing tag such as `<br>`.
6. If I leave a tag or a comment open, I'm told its line, and I get the counts of the text before it.
7. No markup that I leave open makes a chapter vanish without my being told.
8. No manuscript crashes or hangs my editor.

## Other rules
- A hyphen or a dash doesn't split a word, and punctuation that stands alone is a word. Text in a
  script that has no spaces is one word for each run.
- A footnote doesn't split a word either, so `un^[note]done` has one body word.
- White space is Unicode's, which includes the no-break space. A line ends with LF, CR LF or CR.
- A byte-order mark isn't a character, wherever it is.
- Emphasis markers needn't be paired, so `* * *` counts as nothing and `snake_case` as 9 characters.
- An entity such as `&amp;` is ordinary text, and `<https://example.com>` is a tag.
- A `[` that isn't a link's counts as a character, but never as a word by itself, and the space after
  such a lone `[` isn't counted.
- A link's target may hold parentheses in pairs. A backslash means nothing in a target, a tag or a
  comment.
- A backslash before white space or at the end of the manuscript is ignored.
- Footnotes don't nest. Inside one, `^[` and its `]` are printed.
- A heading may be indented, and needs a space after its `#`.
- A chapter's title is the rest of its heading's line, trimmed, with any markup left in.
- The text before the first heading is listed only if it has something to count, so an empty
  manuscript has no chapters.
- Only the first unclosed markup is reported. If a tag, a comment or a target is unclosed inside a
  footnote, that's what is reported, and not the footnote.
