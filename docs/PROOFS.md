# What's proved, and where each proof stops
[README.md](../README.md) has this in short, and says what's only tested.

The markup is defined by a state machine that reads one character at a time (machine.stet and
machine/). `count` runs a faster scanner, which skips over prose.

## For every manuscript
- Skipping changes nothing. The scanner finds exactly the same chapters, counts, marks, notes and
  unclosed markup as the machine, however the work is shared among the cores (fast.stet).
- `count` always finishes, and never panics, unless memory runs out. No count is negative, and a
  chapter never has more body words than characters.
- `count` reports what the machine finds, and fails just when that's unclosed markup (manuscript.stet).
  It lists each chapter in order, with the line of its `#`. The title is the rest of that line, trimmed
  once its byte-order marks are taken out. The total is the sum of the chapters. Only the text before
  the first heading is ever left out, and just when it has nothing to count.
- Each labelled note that the machine finds has its words counted exactly once, as footnote words.
  If its label has as many notes as chapters with a mark of it, they pair off in order. Otherwise the
  words go to the chapter of the latest mark found before it with the same label, or else to the
  chapter where it stands (labels.stet).
- Unclosed markup is reported at a `<`, a `(`, a `^` or a `-`, as its kind says, with the line that
  this character is really on.

## For each kind of markup
These rules are in proved.stet, with their terms in terms.stet. Here *plain text* has no markup but
emphasis: it has no front matter, no line that starts with `>`, and none of `#`, `<`, `[`, `\`, `]`
and `^`.

| Rule | What's proved | Where the proof stops |
|-|-|-|
| A word with emphasis in it is counted once | In a manuscript of plain text, the words and the characters without spaces are exactly right. In any other, a `*` or a `_` changes no count if it follows a letter, a digit or a character beyond ASCII that isn't white space | It leaves out a marker after an escape sequence such as `\par`, or in what may be a spacing tag's name, as in `<b*r>`. In a label it's only about the total, since `[^a*]` isn't `[^a]` |
| A footnote's text is only footnote words | What's in a closed `^[…]` footnote changes nothing but the footnote words. One paragraph of plain text adds exactly its words | It's about the total, and not each chapter |
| A labelled note's words go to the chapter that cites it | A line that begins with `[^label]:` starts a note. A first paragraph of plain text adds exactly its words to that chapter's footnote words, and changes no other count | It leaves out later paragraphs, and that the `[^label]:` itself counts for nothing |
| Comments don't end a note | After a blank line that ends a note's paragraph, a line with only a comment counts as one more blank line. Before other text, the comment counts as a `*` does, so the indent before it decides | It's about a line's first comment, with a line ending straight after it or else text that doesn't start with `<`. Several comments on a line, and which indent carries a note on, are only tested |
| A quotation's `>` isn't counted | A line with only `>` signs and ordinary spaces counts as a blank line. Before other text, they count as a `*` does, which prints nothing and is no indent | Other white space among the signs, and that every other `>` is printed in text that isn't plain, are only tested |
| A mark is noticed | A `[^label]` in the body that doesn't start a note is a mark of the chapter that it stands in | It leaves out one after `\^`. That a mark prints nothing, and that nothing else is taken for one, are only tested |
| Closed markup isn't counted | Adding a closed comment, an empty footnote or a closed tag other than a spacing one changes no count, and doesn't make `count` fail | It has to come after some text on its line, and not straight after `#`, `<`, `[`, `]`, `^` or an escape sequence. It leaves out a `^[]` in a footnote of either kind, which is printed. If its line has had only `#` signs, only `>` signs, or only comments after a note, it has to be followed on that line by something other than one more `#`, `>` or `<` |
| A closed tag only parts words | Even at the start of a line, a closed tag counts as a `*` does, which prints nothing but keeps its line from being blank. A spacing tag also adds white space. Neither makes `count` fail | |
| An unclosed tag or comment is noticed | It's reported at its own `<` if it doesn't close where [MARKUP.md](MARKUP.md) says that it has to | Any `>` or `-->` that comes in time closes it, even one that you meant as text |
| Its counts are those of the text before it | When a tag or a comment is reported, each chapter's counts and the total are those of a manuscript that ends just before its `<`. If it's what gives a heading a title, as in `# <i`, that line is still a heading, and counts as `# *` does | The counts that come with an unclosed target or footnote are only tested |
| Front matter isn't counted | If it closes before any chapter's heading, it counts as one blank line would, and doesn't make `count` fail | That nothing else is taken for front matter is proved only for plain text |
| Unclosed front matter is noticed | If the manuscript ends or a chapter begins before the closing line, it's reported on line 1, at the first `-`, with no chapters before it | A scene break before the first chapter is taken for the closing line. So if you forget that line, a prologue can go uncounted with no warning |
| No chapter outside a comment is lost without warning | Unless `count` fails, each line outside a comment that starts with `#` and a space, and has more than `#` signs and white space, is listed as a chapter | If you leave a comment open, a later `-->` in your prose closes it, and hides the chapters between with no warning |
| A scene break isn't a chapter | Each chapter's line has something other than `#` signs and white space after its `#` | That no other line is listed, and that a scene break is counted as text and ends nothing, are only tested |

Several of these rules share some gaps.
- Where a rule depends on being in a comment, a footnote, a label or a heading, it goes by what `count`
  takes for one. That nothing else is taken for a comment, for example, is only tested.
- The rules on tags, comments, footnotes, quotations, marks and notes leave out one that:
  - comes straight after a backslash, even an escaped one
  - follows other unclosed markup, since only the first is reported
  - is in front matter or on its closing line
  - has a byte-order mark in its opening characters, or is a tag that starts with `<!` and no letter.
- The two rules on closed markup don't apply in what may be a label, or on a line that would otherwise
  open front matter. `[^a<i>]` isn't a mark, and `---<i>` opens nothing.

## For each step of the machine
These go by what the machine takes to be open, and don't say that it opens or closes in the right place.
- While a tag, a comment, a link's target or front matter is open, nothing is counted, and no mark or
  note is found.
- While a footnote of either kind is open, nothing is counted toward the body, and no mark is found.
- Apart from the labelled notes' words, nothing outside a `^[…]` footnote adds a footnote word.

## If you change the markup
Both scanners are proved to find the outcome of one model, in model.stet. So a change to the markup
has to be made in the machine, in the model, and in the runs if it's to a form that they follow. All
three take the spacing tags' names from names.stet, which is proved to match the list in terms.stet.
The lemmas are in proofs/.
