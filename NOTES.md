# Notes

## Open questions about the spec
- **Which markup is it?** SPEC.md names its parts, but not how they're written. We use a small
  markup that's spelled like Pandoc's Markdown. README.md defines it.
- **Does `\*` count as a character?** Escape sequences are to be ignored, but the counts are to match
  what's printed, and `\*` prints an asterisk. So the backslash is never counted, and the mark that
  it protects is. A sequence that prints nothing, such as `\newpage`, is ignored altogether.
- **Do a footnote's characters count?** Its text is "counted only as footnote words", so they don't.
  Both counts of characters are of the body alone.

## Rules that must always hold
1. Skipping over prose never changes my counts: they're exactly those of reading one character at a
   time.
2. A word with an emphasis marker in its middle is counted once.
3. What I write in a footnote is counted only as footnote words, never as body words.
4. Tags, comments and link targets are never counted, and the text in emphasis and links always is.
5. If I leave a tag or a comment open, I'm told its line, and I get the counts of the text before it.
6. No manuscript crashes or hangs my editor.
