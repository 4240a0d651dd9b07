# manuscript
Counts what a marked-up manuscript will print: each chapter's body words, footnote words, and
characters with and without spaces. It skips over prose 4 KB at a time, and shares a long manuscript
among the cores, so an editor can call it at every save. A book of 3 MB takes 0.1 to 0.2 ms on four
cores.

## Using it
Add the package to your project with `stet add PATH/TO/THIS/FOLDER books/manuscript`.

```stet
import books/manuscript

fn main() {
  text = "# Loomings\n\nCall me *Ish*mael.^[Not his name.] <!-- Too abrupt? -->"
  report = manuscript.count(text) catch unclosed {
    Log.line("{unclosed}")  // Such as "line 3: unclosed comment"
    unclosed.before
  }

  for chapter in report.chapters {
    counts = chapter.counts
    title = chapter.title else "(no title)"
    Console.print("{title}: {counts.body_words} words, {counts.footnote_words} in footnotes")
  }
}
```
That prints `Loomings: 4 words, 3 in footnotes`.

| Type | Fields |
|-|-|
| `Report` | `chapters`, and their `total` |
| `Chapter` | `title`, the `line` that it starts on, and `counts`. Text before the first heading is a chapter with no title |
| `Counts` | `body_words`, `footnote_words`, `characters_with_spaces` and `characters_without_spaces` |
| `Unclosed`, which `count` fails with | The kind of `markup`, the `line` and byte `offset` where it opens, and a Report on the text `before` it |

The demo prints a table of a file's counts:

    stet build demo/main.stet -o tmp/count
    tmp/count demo/sample.md

## The markup
It's spelled like Pandoc's Markdown, but this is all of it. Anything else is counted as text.

| Markup | Written | What's counted |
|-|-|-|
| Chapter | `# Title`, at the start of a line | The title, as part of the body |
| Subheading | `## Title`, with two or more `#` | The same, but it doesn't start a chapter |
| Paragraph break | A blank line | Nothing |
| Emphasis | `*` or `_`, anywhere | The text, and not the markers |
| Link | `[text](target)` | The text. Other brackets, as in `[sic]`, are printed |
| Footnote | `^[text]` | The text's words, as footnote words only |
| Tag | `<i>`, `</i>`, `<a href="x">` | Nothing. A `<` opens one only before an ASCII letter, `/`, `!` or `?` |
| Comment | `<!-- text -->` | Nothing |
| Escape sequence | `\*`, `\<`, `\\`, or `\` and any other mark | The mark, and not the backslash |
| | `\newpage`, or `\` and any other ASCII letters | Nothing |

A word is a run of printed characters between white space, and a character is a Unicode code point.
The white space between two words of a paragraph counts as one space, even if it's a line break.

A comment can be of any length. A tag, a link's target or a footnote has to close within its
paragraph, and a tag before the next `<` that isn't in double quotes. Otherwise it's unclosed, and
counting stops there. An unclosed footnote's own words are still counted as footnote words.

## What's proved
All of this is proved of the state machine, when it's given one character at a time (plain.stet and
machine.stet). `count` uses the scanner that skips, which is only tested against it.

These hold for every input.
- The machine always finishes, and never panics. No count that it finds is negative, and a chapter
  never has more body words than characters.
- When a tag or a comment is reported as unclosed, it's at a `<` on the line that's given, and the
  counts are those of a manuscript that ends just before that `<` (proved.stet).

These are proved of each step that the state machine takes.
- An emphasis marker in the middle of a word changes nothing, and an ASCII letter that continues a
  word doesn't count it again.
- While a footnote is open, the body's counts don't change, and only a `]` ends it. Nothing outside
  a footnote adds a footnote word.
- While a tag, a comment or a link's target is open, nothing is counted.

## What's only tested
- That the scanner that skips (fast.stet) finds exactly the same chapters, counts and unclosed markup
  as the state machine, and that it finishes and doesn't panic. The two are compared on whole books,
  on each kind of markup at the edges of a block and a window, and on 20,000 random manuscripts, both
  whole and in parts.
- That markup opens and closes where the table says, so that unclosed markup is noticed and the
  counts match the printed text. There are examples of each rule, and random manuscripts are
  compared with a separate count of the text that they print.
- Which characters are white space. That's tried on all of Unicode.
- The last step of `count`, which turns the scanner's findings into a Report, with titles and a total.
- That ordinary prose and the usual markup really are skipped.

## Speed
A manuscript of over 96 KB is cut into parts, which are read on several cores (parts.stet). Each part
is sorted into sets of bytes, a window of 4 KB at a time (flags.stet and window.stet). A run follows
the markup in a window from mark to mark (markup.stet), and then counts the words and characters from
the sets (runs.stet). Headings, odd markup and anything unclosed are left to the state machine.

These times are for 3 MB, on a Xeon server with AVX-512. bench/load.stet times the three books, and
bench/main.stet the rest.

| Manuscript | Four cores | One core | A character at a time |
|-|-:|-:|-:|
| A novel, with its lines wrapped or not | 0.12 ms | 0.37 ms | 22 ms |
| A scholarly book with 4,000 footnotes | 0.18 ms | 0.58 ms | |
| Russian, French or Japanese prose | 0.3 ms | 0.8 ms | 15 to 25 ms |
| All in one comment | 0.9 ms | 1.0 ms | 17 ms |
| Markup in every word | 1.7 ms | 4.7 ms | 17 ms |
| Nothing but headings | 36 ms | 39 ms | 23 ms |

With AVX2 alone, the books take three to four times as long. `STET_CORES=1` keeps a program on one
core. Apart from its report, a count needs about 20 KB of stack on each core, and a few hundred bytes
for each part. The runtime's threads add about 1.4 MB to a program that didn't use any.
