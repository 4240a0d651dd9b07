# The markup in full
[README.md](../README.md) has a table of the markup, and its limits. This page has the rest of its rules,
apart from a few fine points in [NOTES.md](../NOTES.md).

## Words and characters
A word is a run of printed characters between white space, and a character is a Unicode code point.
The white space between two words of a paragraph counts as one space, even if it's a line break. Both
counts of characters are of the body alone, and leave out the footnotes.

## Chapters
A chapter needs a title, and so does a subheading. A line of nothing but `#` signs and white space,
such as the scene break `# # #`, is text. It doesn't end a paragraph, a note, a tag, a target or front
matter.

A chapter starts on the line of its `#`. Its title is the rest of that line, trimmed, with any markup
left in. The text before the first heading is a chapter with no title. It's listed only if it has
something to count, so an empty manuscript has no chapters.

## Block quotations
In the body or a footnote of either kind, a `>` prints nothing if it has only white space or other
such `>` before it on its line. A line with only those is a blank line. No heading or note starts after
such a `>`, and it's no indent. Any other `>`, and `\>`, is printed. A list's bullets and numbers
are text.

## Tags
A spacing tag is one whose name is `br`, `hr`, `p`, `div`, `blockquote`, `li`, `td`, `th`, or `h1` to
`h6`, in either case. The name runs from the `<` or `</` to the first white space, `/` or `>`. Such a
tag parts words, but doesn't end a line, a paragraph or a heading, and a `#` after it doesn't start a
heading. In a footnote it parts only the footnote's words. No other tag, and no comment, splits a word.

In a tag and outside quotes, a `"` opens a quoted value, and so does a `'` that follows an `=`, with or
without white space between. The value runs to the next quote of the same kind, and a `<`, a `>` or
the other quote means nothing in it. Any other `'` is ordinary, as in `<a title=it's>`.

## Markup that has to close
A comment can be of any length, but has to close before the next `<!--`. A tag, a link's target or a
footnote has to close within its paragraph, and a tag before the next `<` that isn't in quotes.
Otherwise it's unclosed, and counting stops there. An unclosed footnote's own words are still counted
as footnote words. A heading is a paragraph of its own, which ends with its line unless a comment or a
footnote is open there. Only the first unclosed markup is reported.

## Front matter
    ---
    title: The Whale
    ---

Only the manuscript's very first line opens front matter. That line is exactly `---`, then any white
space, then a line ending. The closing line is exactly `---` or `...`, with no indent and only white
space after it, and may end the manuscript. Anywhere else, such a line is text.

The settings may include blank and indented lines, or there may be none. They aren't reported, and a
`<`, a `^[` or a `[^1]` in them means nothing. The text after the closing line starts a new paragraph,
and lines and offsets are still numbered from the top of the manuscript.

If there's no closing line, or a chapter's heading comes before it, `count` fails with `line 1:
unclosed front matter`. The offset is that of the first `-`, and the counts before it have no chapters.

## Labelled notes
    The train was late.[^1]

    [^1]: It had been late every day since 1987.

        An indented paragraph is more of the note.

A label is one or more characters, none of them white space, `[`, `]`, `^`, `<` or `\`. Two labels
match only if they're exactly the same, including case and any `*` or `_`.

A mark can be anywhere in the body, even in a heading or a link's text. A `(` after it is ordinary
text, and so is a `:` unless it starts a note. There are no marks in a tag, a comment, a target or a
footnote of either kind, and `\[^1]` isn't one.

A line that begins with `[^label]:`, after any white space, starts a note, unless it's in a tag, a
comment, a target or a `^[…]` footnote. It ends the paragraph or the note before it. The note runs to
the end of its paragraph, and on through each next one whose first line starts with a tab or four
spaces. A heading always ends it. Its markup is read as in a `^[…]` footnote, so a `^[` is printed,
and so is a `]` that closes nothing. A note is never unclosed, but a tag, a comment or a target in it
can be, and the counts before that include the note's words so far.

Once a blank line has ended a note's paragraph, lines that hold only comments and white space are
passed over, indented or not. The next line with anything else decides whether the note goes on, by its
own indent. If it began inside a comment, its indent is that of the line where those comments began.

If a label has exactly as many notes as there are chapters with a mark of it, they pair off in order,
wherever the notes stand. The first note's words go to the first such chapter, and so on. So you can
start again from `[^1]` in each chapter, gather your notes at the end of the book, or do both. With any
other label, a note's words go to the chapter of the latest mark before it that has that label, or else
to the chapter where it stands. If `count` fails, only the marks and notes before it stops take part.

A note is counted once however many marks have its label, and two notes with one label are both
counted. The text before the first heading is a chapter for all of this, and is listed as one if it
gets any of these words.
