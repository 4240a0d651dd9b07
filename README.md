# manuscript
Counts what a marked-up manuscript will print: each chapter's body words, footnote words, and
characters with and without spaces. It skips over prose 64 bytes at a time, so an editor can call it
at every save. A book of 3 MB takes 1 to 2 ms.

## Using it
Add the package to your project with `stet add PATH/TO/THIS/FOLDER books/manuscript`.

```stet
import books/manuscript

fn main() {
  text = "# Loomings\n\nCall me *Ish*mael.^[Not his name.] <!-- Too abrupt? -->"
  report = manuscript.count(text) catch unclosed {
    Log.line("{unclosed}")  // Such as "line 3: unclosed comment"
    unclosed.before
  }

  for chapter in report.chapters {
    counts = chapter.counts
    title = chapter.title else "(no title)"
    Console.print("{title}: {counts.body_words} words, {counts.footnote_words} in footnotes")
  }
}
```
That prints `Loomings: 4 words, 3 in footnotes`.

| Type | Fields |
|-|-|
| `Report` | `chapters`, and their `total` |
| `Chapter` | `title`, the `line` that it starts on, and `counts`. Text before the first heading is a chapter with no title |
| `Counts` | `body_words`, `footnote_words`, `characters_with_spaces` and `characters_without_spaces` |
| `Unclosed`, which `count` fails with | The kind of `markup`, the `line` and byte `offset` where it opens, and a Report on the text `before` it |

The demo prints a table of a file's counts:

    stet build demo/main.stet -o tmp/count
    tmp/count demo/sample.md

## The markup
It's spelled like Pandoc's Markdown, but this is all of it. Anything else is counted as text.

| Markup | Written | What's counted |
|-|-|-|
| Chapter | `# Title`, at the start of a line | The title, as part of the body |
| Subheading | `## Title`, with two or more `#` | The same, but it doesn't start a chapter |
| Paragraph break | A blank line | Nothing |
| Emphasis | `*` or `_`, anywhere | The text, and not the markers |
| Link | `[text](target)` | The text. Other brackets, as in `[sic]`, are printed |
| Footnote | `^[text]` | The text's words, as footnote words only |
| Tag | `<i>`, `</i>`, `<a href="x">` | Nothing. A `<` opens one only before an ASCII letter, `/`, `!` or `?` |
| Comment | `<!-- text -->` | Nothing |
| Escape sequence | `\*`, `\<`, `\\`, or `\` and any other mark | The mark, and not the backslash |
| | `\newpage`, or `\` and any other ASCII letters | Nothing |

A word is a run of printed characters between white space, and a character is a Unicode code point.
The white space between two words of a paragraph counts as one space, even if it's a line break.

A comment can be of any length. A tag, a link's target or a footnote has to close within its
paragraph, and a tag before the next `<` that isn't in double quotes. Otherwise it's unclosed, and
counting stops there. An unclosed footnote's own words are still counted as footnote words.

## What's proved
These hold for every input.
- The scanner that skips (fast.stet) finds exactly the same chapters, counts and unclosed markup as
  the state machine does when it's given one character at a time (plain.stet and machine.stet).
- Both scanners always finish, and never panic. No count that they find is negative, and a chapter
  never has more body words than characters.
- When a tag or a comment is reported as unclosed, it's at a `<` on the line that's given, and the
  counts are those of a manuscript that ends just before that `<` (proved.stet).

These are proved of each step that the state machine takes.
- An emphasis marker in the middle of a word changes nothing, and an ASCII letter that continues a
  word doesn't count it again.
- While a footnote is open, the body's counts don't change, and only a `]` ends it. Nothing outside
  a footnote adds a footnote word.
- While a tag, a comment or a link's target is open, nothing is counted.

## What's only tested
- That markup opens and closes where the table says, so that unclosed markup is noticed and the
  counts match the printed text. There are examples of each rule, and random manuscripts are
  compared with a separate count of the text that they print.
- Which characters are white space. That's tried on all of Unicode.
- The last step of `count`, which turns the scanner's findings into a Report, with titles and a total.
- That ordinary prose really is skipped.

## Speed
bench/main.stet times both scanners on manuscripts of 3 MB. These are from one core of a Xeon server.

| Manuscript | Skipping | A character at a time |
|-|-:|-:|
| English or Russian prose, with its lines wrapped or not | 1.2 ms | 19 ms |
| All in one comment | 0.6 ms | 15 ms |
| Markup in every word | 18 ms | 14 ms |
| Nothing but emphasis markers | 23 ms | 11 ms |
