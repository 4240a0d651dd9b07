# manuscript
Counts what a marked-up manuscript will print: each chapter's body words, footnote words, and
characters with and without spaces. It skips over prose 4 KB at a time, and shares a long manuscript
among the cores, so an editor can call it at every save. A book of 3 MB takes 0.1 to 0.2 ms on four
cores, or just over 1 ms if it has 4,000 labelled notes.

## Using it
Add the package to your project with `stet add PATH/TO/THIS/FOLDER books/manuscript`.

```stet
import books/manuscript

fn main() {
  text = "# Loomings\n\nCall me *Ish*mael.^[Not his name.] <!-- Too abrupt? -->"
  report = manuscript.count(text) catch unclosed {
    Log.line("{unclosed}")  // Such as "line 3: unclosed comment"
    unclosed.before
  }

  for chapter in report.chapters {
    counts = chapter.counts
    title = chapter.title else "(no title)"
    Console.print("{title}: {counts.body_words} words, {counts.footnote_words} in footnotes")
  }
}
```
That prints `Loomings: 4 words, 3 in footnotes`.

| Type | Fields |
|-|-|
| `Report` | `chapters`, and their `total` |
| `Chapter` | `title`, the `line` that it starts on, and `counts`. Text before the first heading is a chapter with no title |
| `Counts` | `body_words`, `footnote_words`, `characters_with_spaces` and `characters_without_spaces` |
| `Unclosed`, which `count` fails with | The kind of `markup`, the `line` and byte `offset` where it opens, and a Report on the text `before` it |

The demo prints a table of a file's counts:

    stet build demo/main.stet -o tmp/count
    tmp/count demo/sample.md

## The markup
It's spelled like Pandoc's Markdown, but this is all of it. Anything else is counted as text.

| Markup | Written | What's counted |
|-|-|-|
| Front matter | Settings between two `---` lines, at the very top | Nothing |
| Chapter | `# Title`, at the start of a line | The title, as part of the body |
| Subheading | `## Title`, with two or more `#` | The same, but it doesn't start a chapter |
| Paragraph break | A blank line | Nothing |
| Block quotation | `> text`, or `> > text`, at the start of a line | The text, and not the `>` |
| Emphasis | `*` or `_`, anywhere | The text, and not the markers |
| Link | `[text](target)` | The text. Other brackets, as in `[sic]`, are printed |
| Footnote | `^[text]` | The text's words, as footnote words only |
| Mark | `[^label]` | Nothing, and it splits no word |
| Labelled note | `[^label]: text`, at the start of a line | The text's words, as footnote words of the chapter that cites it |
| Tag | `<i>`, `</i>`, `<a href="x">` | Nothing. A `<` opens one only before an ASCII letter, `/`, `!` or `?` |
| Spacing tag | `<br>`, `<BR />`, `</p>`, `<td class="x">` | White space |
| Comment | `<!-- text -->` | Nothing |
| Escape sequence | `\*`, `\<`, `\\`, or `\` and any other mark | The mark, and not the backslash |
| | `\newpage`, or `\` and any other ASCII letters | Nothing |

A chapter needs a title, and so does a subheading. A line of nothing but `#` marks and white space,
such as the scene break `# # #`, is text. It doesn't end a paragraph, a note, a tag, a target or front
matter.

In the body or a footnote of either kind, a `>` prints nothing if it has only white space or other
such `>` before it on its line. A line with only those is a blank line. No heading or note starts after
such a `>`, and it's no indent. Any other `>`, and `\>`, is printed. A list's marks are text.

A word is a run of printed characters between white space, and a character is a Unicode code point.
The white space between two words of a paragraph counts as one space, even if it's a line break. Both
counts of characters are of the body alone, and leave out the footnotes.

A spacing tag is one whose name is `br`, `hr`, `p`, `div`, `blockquote`, `li`, `td`, `th`, or `h1` to
`h6`, in either case. The name runs from the `<` or `</` to the first white space, `/` or `>`. Such a
tag parts words, but doesn't end a line, a paragraph or a heading, and a `#` after it doesn't start a
heading. In a footnote it parts only the footnote's words. No other tag, and no comment, splits a word.

In a tag and outside quotes, a `"` opens a quoted value, and so does a `'` that follows an `=`, with or
without white space between. The value runs to the next quote of the same kind, and a `<`, a `>` or
the other quote means nothing in it. Any other `'` is ordinary, as in `<a title=it's>`.

A comment can be of any length, but has to close before the next `<!--`. A tag, a link's target or a
footnote has to close within its paragraph, and a tag before the next `<` that isn't in quotes.
Otherwise it's unclosed, and counting stops there. An unclosed footnote's own words are still counted
as footnote words. A heading is a paragraph of its own, which ends with its line unless a comment or a
footnote is open there.

### Front matter
    ---
    title: The Whale
    ---

Only the manuscript's very first line opens front matter. That line is exactly `---`, then any white
space, then a line ending. The closing line is exactly `---` or `...`, with no indent and only white
space after it, and may end the manuscript. Anywhere else, such a line is text.

The settings may include blank and indented lines, or there may be none. They aren't reported, and a
`<`, a `^[` or a `[^1]` in them means nothing. The text after the closing line starts a new paragraph,
and lines and offsets are still numbered from the top of the manuscript.

If there's no closing line, or a chapter's heading comes before it, `count` fails with `line 1:
unclosed front matter`. The offset is that of the first `-`, and the counts before it have no chapters.

### Labelled notes
    The train was late.[^1]

    [^1]: It had been late every day since 1987.

        An indented paragraph is more of the note.

A label is one or more characters, none of them white space, `[`, `]`, `^`, `<` or `\`. Two labels
match only if they're exactly the same, including case.

A mark can be anywhere in the body, even in a heading or a link's text. A `(` after it is ordinary
text, and so is a `:` unless it starts a note. There are no marks in a tag, a comment, a target or a
footnote of either kind, and `\[^1]` isn't one.

A line that begins with `[^label]:`, after any white space, starts a note, unless it's in a tag, a
comment, a target or a `^[…]` footnote. It ends the paragraph or the note before it. The note runs to
the end of its paragraph, and on through each next one whose first line starts with a tab or four
spaces. A heading always ends it. Its markup is read as in a `^[…]` footnote, so a `^[` is printed,
and so is a `]` that closes nothing. A note is never unclosed, but a tag, a comment or a target in it
can be, and the counts before that include the note's words so far.

Once a blank line has ended a note's paragraph, lines that hold only comments and white space are
passed over, indented or not. The next line with anything else decides whether the note goes on, by its
own indent. If it began inside a comment, its indent is that of the line where those comments began.

If a label has exactly as many notes as there are chapters with a mark of it, they pair off in order,
wherever the notes stand. The first note's words go to the first such chapter, and so on. So you can
start again from `[^1]` in each chapter, gather your notes at the end of the book, or do both. With any
other label, a note's words go to the chapter of the latest mark before it that has that label, or else
to the chapter where it stands. If `count` fails, only the marks and notes before it stops take part.

A note is counted once however many marks have its label, and two notes with one label are both
counted. The text before the first heading is a chapter for all of this, and is listed as one if it
gets any of these words.

### Limits
A comment can't hold a `<!--`, and is reported as unclosed if it does. To comment out a passage that
has a comment in it, close your comment before that one, and open another after it.

Front matter can't hold a line that would start a chapter, such as the YAML comment `# draft`, even
if it's indented. It's reported as unclosed if it does, since otherwise a forgotten closing line would
hide every chapter up to the first scene break. Write `#draft` or `## draft` instead.

These are counted differently from what a publisher may print, with no warning.

| Written | How it's counted | Write instead |
|-|-|-|
| A scene break, `---`, on the first line | As front matter, so nothing is counted up to the next `---` or `...` line. (If there's none before a chapter or the end, it's reported as unclosed) | A blank line before it, or `\---` |
| A reference link such as `[map][m]`, and its line `[m]: x` | All as body text | `[map](x)` |
| A mark, `a[^1]`, with no note | As `a`, since the mark adds nothing | A line `[^1]: b` for the mark |
| A note, `[^1]: b`, with no mark | As footnote words of the chapter where it stands | `a[^1]` where it's cited |
| Gathered notes whose numbers restart, with one `[^1]:` missing or one too many | Every `[^1]:` as footnote words of the last chapter before it that has a `[^1]`, since they don't pair off | One `[^1]:` for each chapter that has a `[^1]`, or labels that don't repeat |
| `> 3`, meant as "over 3", at the start of a line | As `3`, since it's a block quotation | `\> 3` |
| `x<y and y>z` | As `xz`, since it has a tag | `x\<y and y>z`, or `x < y` |
| `(see [map](x and more)` | As `(see map`, since a target may hold spaces, and ends at the next `)` | `(see [map](x) and more)` |
| `he [ . . . ] went` | As 6 words and not 7, since a lone `[` is no word, and the space after it isn't counted | `he \[ . . . ] went` |
| `2 * 3`, `snake_case` | Without the `*` or the `_`, since a marker needn't have a pair | `2 \* 3`, `snake\_case` |
| `C:\Users` | As `C:`, since `\Users` is an escape sequence | `C:\\Users` |
| `# Title^[note`, with a `]` on a later line | As a footnote that runs on, and the heading with it | The `]` on the heading's line |
| `![alt](x.png)` | As `!alt` | `<img src="x.png" alt="alt">` |
| `&amp;` | As 5 characters | `&` |
| `<https://example.com>` | As nothing, since it's a tag | `https://example.com` |

## What's proved
The markup is defined by a state machine that reads one character at a time (machine.stet). `count`
runs a faster scanner, which skips over prose.

### For every manuscript
- Skipping changes nothing. The scanner finds exactly the same chapters, counts, marks, notes and
  unclosed markup as the machine, however the work is shared among the cores (fast.stet).
- `count` always finishes, and never panics, unless memory runs out. No count is negative, and a
  chapter never has more body words than characters.
- `count` reports what the machine finds, and fails just when that's unclosed markup (manuscript.stet).
  It lists each chapter in order, with the line of its `#`. The title is the rest of that line, trimmed
  once its byte-order marks are taken out. The total is the sum of the chapters. Only the text before
  the first heading is ever left out, and just when it has nothing to count.
- Each labelled note that the machine finds has its words counted exactly once, as footnote words.
  If its label has as many notes as chapters with a mark of it, they pair off in order. Otherwise the
  words go to the chapter of the latest mark found before it with the same label, or else to the
  chapter where it stands (labels.stet).
- Unclosed markup is reported at a `<`, a `(`, a `^` or a `-`, as its kind says, with the line that
  this character is really on.

### For each kind of markup
These rules are in proved.stet, with their terms in terms.stet. Here *plain text* has no markup but
emphasis: it has no front matter, no line that starts with `>`, and none of `#`, `<`, `[`, `\`, `]`
and `^`.

| Rule | What's proved | Where the proof stops |
|-|-|-|
| A word with emphasis in it is counted once | In a manuscript of plain text, the words and the characters without spaces are exactly right. In any other, a `*` or a `_` changes no count if it follows a letter, a digit or a character beyond ASCII that isn't white space | It leaves out a marker after an escape sequence such as `\par`, or in what may be a spacing tag's name, as in `<b*r>`. In a label it's only about the total, since `[^a*]` isn't `[^a]` |
| A footnote's text is only footnote words | What's in a closed `^[…]` footnote changes nothing but the footnote words. One paragraph of plain text adds exactly its words | It's about the total, and not each chapter |
| A labelled note's words go to the chapter that cites it | A line that begins with `[^label]:` starts a note. A first paragraph of plain text adds exactly its words to that chapter's footnote words, and changes no other count | It leaves out later paragraphs, and that the `[^label]:` itself counts for nothing |
| Comments don't end a note | After a blank line that ends a note's paragraph, a line with only a comment counts as one more blank line. Before other text, the comment counts as a `*` does, so the indent before it decides | It's about a line's first comment, with a line ending straight after it or else text that doesn't start with `<`. Several comments on a line, and which indent carries a note on, are only tested |
| A quotation's `>` isn't counted | A line with only `>` marks and ordinary spaces counts as a blank line. Before other text, they count as a `*` does, which prints nothing and is no indent | Other white space among the marks, and that every other `>` is printed in text that isn't plain, are only tested |
| A mark is noticed | A `[^label]` in the body that doesn't start a note is a mark of the chapter that it stands in | It leaves out one after `\^`. That a mark prints nothing, and that nothing else is taken for one, are only tested |
| Closed markup isn't counted | Adding a closed comment, an empty footnote or a closed tag other than a spacing one changes no count, and doesn't make `count` fail | It has to come after some text on its line, and not straight after `#`, `<`, `[`, `]`, `^` or an escape sequence. It leaves out a `^[]` in a footnote of either kind, which is printed. If its line has had only `#` marks, only `>` marks, or only comments after a note, it has to be followed on that line by something other than one more `#`, `>` or `<` |
| A closed tag only parts words | Even at the start of a line, a closed tag counts as a `*` does, which prints nothing but keeps its line from being blank. A spacing tag also adds white space. Neither makes `count` fail | |
| An unclosed tag or comment is noticed | It's reported at its own `<` if it doesn't close where "The markup" says that it has to | Any `>` or `-->` that comes in time closes it, even one that you meant as text |
| Its counts are those of the text before it | When a tag or a comment is reported, each chapter's counts and the total are those of a manuscript that ends just before its `<`. If it's what gives a heading a title, as in `# <i`, that line is still a heading, and counts as `# *` does | The counts that come with an unclosed target or footnote are only tested |
| Front matter isn't counted | If it closes before any chapter's heading, it counts as one blank line would, and doesn't make `count` fail | That nothing else is taken for front matter is proved only for plain text |
| Unclosed front matter is noticed | If the manuscript ends or a chapter begins before the closing line, it's reported on line 1, at the first `-`, with no chapters before it | A scene break before the first chapter is taken for the closing line. So if you forget that line, a prologue can go uncounted with no warning |
| No chapter outside a comment is lost without warning | Unless `count` fails, each line outside a comment that starts with `#` and a space, and has more than `#` marks and white space, is listed as a chapter | If you leave a comment open, a later `-->` in your prose closes it, and hides the chapters between with no warning |
| A scene break isn't a chapter | Each chapter's line has something other than `#` marks and white space after its `#` | That no other line is listed, and that a scene break is counted as text and ends nothing, are only tested |

Several of these rules share some gaps.
- Where a rule depends on being in a comment, a footnote, a label or a heading, it goes by what `count`
  takes for one. That nothing else is taken for a comment, for example, is only tested.
- The rules on tags, comments, footnotes, quotations, marks and notes leave out one that:
  - comes straight after a backslash, even an escaped one
  - follows other unclosed markup, since only the first is reported
  - is in front matter or on its closing line
  - has a byte-order mark in its opening characters, or is a tag that starts with `<!` and no letter.
- The two rules on closed markup don't apply in what may be a label, or on a line that would otherwise
  open front matter. `[^a<i>]` isn't a mark, and `---<i>` opens nothing.

### For each step of the machine
These go by what the machine takes to be open, and don't say that it opens or closes in the right place.
- While a tag, a comment, a link's target or front matter is open, nothing is counted, and no mark or
  note is found.
- While a footnote of either kind is open, nothing is counted toward the body, and no mark is found.
- Apart from the labelled notes' words, nothing outside a `^[…]` footnote adds a footnote word.

### If you change the markup
Both scanners are proved to find the outcome of one model, in model.stet. So a change to the markup
has to be made in the machine, in the model, and in the runs if it's to a form that they follow. All
three take the spacing tags' names from names.stet, which is proved to match the list in terms.stet.
The lemmas are in proofs/.

## What's only tested
- The rest of the table of markup. There are examples of each rule, and random manuscripts are compared
  with a separate count of the text that they print. That covers:
  - that the text of a link or a heading is counted, and what an escape sequence prints
  - how many spaces are counted, and the words of a footnote that isn't plain text
  - where a subheading, a link or an escape sequence starts and ends, where a heading or a labelled
    note ends, and which `]` ends a footnote that holds other markup
  - that an unclosed target or footnote is noticed.
- That a byte-order mark changes no count, line or title, wherever it is, other than between a CR and
  an LF.
- Which characters are white space, and where a character starts. The proofs take those from
  symbols.stet, which is tried on all of Unicode.
- That the built program agrees with its source, since a proof doesn't see vector instructions or
  threads. The built scanners are compared on whole books and on 20,000 random manuscripts.
- That ordinary prose and the usual markup really are skipped, and that a cut usually fits. Nothing is
  proved about time or memory. A script counts manuscripts that have a million labels.

## Speed
A manuscript of over 96 KB is cut into parts, which are read on several cores (parts.stet). Each part
is sorted into sets of bytes, a window of 4 KB at a time (flags.stet and window.stet). A run follows
the markup in a window from mark to mark (markup.stet), looks up each tag's name (names.stet), and then
counts the words and characters from the sets (runs.stet). Front matter, headings, scene breaks,
labels, odd markup, a tag or a target of several lines, and anything unclosed are left to the state
machine. The notes are matched with their marks at the end, by a hash table (labels.stet).

These times are for 3 MB, on a Xeon server with AVX-512. bench/load.stet times the books, and
bench/main.stet the rest.

| Manuscript | Four cores | One core | A character at a time |
|-|-:|-:|-:|
| A novel, with its lines wrapped or not | 0.12 ms | 0.37 ms | 22 ms |
| A scholarly book with 4,000 footnotes | 0.18 ms | 0.58 ms | |
| The same with labelled notes, wherever they're gathered | 1.2 ms | 2.1 ms | |
| Russian, French or Japanese prose | 0.3 ms | 0.8 ms | 15 to 25 ms |
| All in one comment | 0.9 ms | 1.0 ms | 17 ms |
| Markup in every word | 1.8 ms | 5.0 ms | 17 ms |
| HTML in every word | 3.0 ms | 7.8 ms | 23 ms |
| Nothing but labels, before they're matched | 21 ms | 40 ms | 22 ms |
| Nothing but headings | 38 ms | 43 ms | 20 ms |

Each line of a block quotation adds about 10 ns. So a wrapped novel takes a quarter longer if a tenth
of it is quoted, and three times as long if it all is.

With AVX2 alone, the books take three to four times as long. `STET_CORES=1` keeps a program on one
core. Apart from its report, a count needs about 20 KB of stack on each core, a few hundred bytes for
each part, and about 130 bytes for each mark or note. The runtime's threads add about 1.4 MB to a
program that didn't use any.
