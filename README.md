# manuscript
This package counts the words and characters that a marked-up manuscript will print. You hand it the
text, and for each chapter it gives you the words in the body, the words in footnotes, and the
characters with and without spaces. Tags, comments and the targets of links aren't counted.

It's meant for editors that count a whole book at every save, so it skips over ordinary prose and
doesn't read it one character at a time. An ordinary book of 3 MB takes a few milliseconds at
most.

## Counting a manuscript
Add the package to your project with `stet add PATH/TO/THIS/FOLDER books/manuscript`. Then put this in
src/main.stet, and run it with `stet run`.

```stet
import books/manuscript

fn main() {
  text = "# Loomings\n\nCall me *Ish*mael.^[Not his name.] <!-- Too abrupt? -->"
  report = manuscript.count(text) catch unclosed {
    Log.line("{unclosed}")  // Such as "line 3: unclosed comment"
    unclosed.before
  }

  for chapter in report.chapters {
    counts = chapter.counts
    title = chapter.title else "(no title)"
    Console.print("{title}: {counts.body_words} words, {counts.footnote_words} in footnotes")
  }
}
```

It prints this, since a chapter's title is counted with its body:

    Loomings: 4 words, 3 in footnotes

If the manuscript leaves some markup open, such as a comment, `count` fails. The failure says where that
markup opened, and has the counts up to there.

| Type | Fields |
|-|-|
| `Report` | `chapters`, and their `total` |
| `Chapter` | `title`, the `line` that it starts on, and `counts`. Text before the first heading is a chapter with no title |
| `Counts` | `body_words`, `footnote_words`, `characters_with_spaces` and `characters_without_spaces` |
| `Unclosed`, which `count` fails with | The kind of `markup`, the `line` and byte `offset` where it opens, and a Report on the text `before` it |

To count a file without writing any code, build the demo in this folder:

    $ stet build demo/main.stet -o tmp/count
    $ tmp/count demo/sample.md
    Chapter       Words  In footnotes  Characters  Without spaces
    (no title)        4             0          20              17
    The Harbour      17             8          99              85
    The Crossing     12             0          65              56
    Total            33             8         184             158

## What's proved, and what's only tested
A state machine that reads one character at a time defines the markup, and `count` runs a faster
scanner. These things are proved for every manuscript:
- Skipping changes nothing. `count` reports exactly what the state machine finds, however the work is
  shared among the cores.
- `count` always finishes, and never panics unless memory runs out.
- The total is the sum of the chapters. When unclosed markup is reported, its line is the right one.
- Each labelled note that's found is counted exactly once, as footnote words, in the chapter that the
  rules give it to.

These are proved too, but each proof leaves out some cases, such as markup straight after a backslash.
[docs/PROOFS.md](docs/PROOFS.md) says where each one stops.
- A word with an emphasis marker in its middle is counted once.
- What's in a footnote adds only to the footnote words.
- Comments, front matter and a quotation's `>` aren't counted, and a tag can only part words.
- An unclosed tag or comment is reported, with the counts of the text before it. Unclosed front matter
  is reported too.
- No chapter outside a comment is lost without warning, and a line of only `#` signs is never one.

The rest is only tested. Each rule has examples, and random manuscripts are compared with a separate
count of the text that they print.
- Only tests show that the text of a link or a heading is counted, what an escape sequence prints, how
  many spaces are counted, and how many words a footnote has if it holds markup other than emphasis.
- Only tests show where a subheading, a link or an escape sequence starts and ends, where a heading or a
  labelled note ends, which `]` ends a footnote that holds other markup, and that an unclosed target or
  footnote is noticed.
- Random tests show that a byte-order mark changes no count, line or title, unless it's between a CR and
  an LF.
- The proofs take it from symbols.stet which characters are white space, and where a character starts.
  That's tried on all of Unicode.
- A proof doesn't see vector instructions or threads. So the built scanners are compared on whole books
  and on 20,000 random manuscripts.
- Nothing is proved about time or memory. Tests check that ordinary prose and the usual markup really
  are skipped, and that a book can usually be shared among the cores. A script counts manuscripts that
  have a million labels.

## The markup
It's spelled like Pandoc's Markdown, but this is all of it. Anything else is counted as text.
[docs/MARKUP.md](docs/MARKUP.md) has the rules in full.

| Markup | Written | What's counted |
|-|-|-|
| Front matter | Settings between two `---` lines, at the very top | Nothing |
| Chapter | `# Title`, at the start of a line | The title, as part of the body |
| Subheading | `## Title`, with two or more `#` | The same, but it doesn't start a chapter |
| Paragraph break | A blank line | Nothing |
| Block quotation | `> text`, or `> > text`, at the start of a line | The text, and not the `>` |
| Emphasis | `*` or `_`, anywhere | The text, and not the markers |
| Link | `[text](target)` | The text. Other brackets, as in `[sic]`, are printed |
| Footnote | `^[text]` | The text's words, as footnote words only |
| Mark | `[^label]` | Nothing, and it splits no word |
| Labelled note | `[^label]: text`, at the start of a line | The text's words, as footnote words of the chapter that cites it |
| Tag | `<i>`, `</i>`, `<a href="x">` | Nothing. A `<` opens one only before an ASCII letter, `/`, `!` or `?` |
| Spacing tag | `<br>`, `<BR />`, `</p>`, `<td class="x">` | White space |
| Comment | `<!-- text -->` | Nothing |
| Escape sequence | `\*`, `\<`, `\\`, or `\` and any other character but an ASCII letter or white space | The character, and not the backslash |
| | `\newpage`, or `\` and any other ASCII letters | Nothing |

## Limits
A comment can't hold a `<!--`, and is reported as unclosed if it does. To comment out a passage that
has a comment in it, close your comment before that one, and open another after it.

Front matter can't hold a line that would start a chapter, such as the YAML comment `# draft`, even
if it's indented. It's reported as unclosed if it does, since otherwise a forgotten closing line would
hide every chapter up to the first scene break. Write `#draft` or `## draft` instead.

The demo takes ASCII in UTF-16 for UTF-8 if the file has no byte-order mark, and so miscounts it.

These are counted differently from what a publisher may print, with no warning.

| Written | How it's counted | Write instead |
|-|-|-|
| A scene break, `---`, on the first line | As front matter, so nothing is counted up to the next `---` or `...` line. (If there's none before a chapter or the end, it's reported as unclosed) | A blank line before it, or `\---` |
| A reference link such as `[map][m]`, and its line `[m]: x` | All as body text | `[map](x)` |
| A mark, `a[^1]`, with no note | As `a`, since the mark adds nothing | A line `[^1]: b` for the mark |
| A note, `[^1]: b`, with no mark | As footnote words of the chapter where it stands | `a[^1]` where it's cited |
| Gathered notes whose numbers restart, with one `[^1]:` missing or one too many | Every `[^1]:` as footnote words of the last chapter before it that has a `[^1]`, since they don't pair off | One `[^1]:` for each chapter that has a `[^1]`, or labels that don't repeat |
| `> 3`, meant as "over 3", at the start of a line | As `3`, since it's a block quotation | `\> 3` |
| `x<y and y>z` | As `xz`, since it has a tag | `x\<y and y>z`, or `x < y` |
| `(see [map](x and more)` | As `(see map`, since a target may hold spaces, and ends at the next `)` | `(see [map](x) and more)` |
| `he [ . . . ] went` | As 6 words and not 7, since a lone `[` is no word, and the space after it isn't counted | `he \[ . . . ] went` |
| `2 * 3`, `snake_case` | Without the `*` or the `_`, since a marker needn't have a pair | `2 \* 3`, `snake\_case` |
| `C:\Users` | As `C:`, since `\Users` is an escape sequence | `C:\\Users` |
| `# Title^[note`, with a `]` on a later line | As a footnote that runs on, and the heading with it | The `]` on the heading's line |
| `![alt](x.png)` | As `!alt` | `<img src="x.png" alt="alt">` |
| `&amp;` | As 5 characters | `&` |
| `<https://example.com>` | As nothing, since it's a tag | `https://example.com` |
| `<<Bonjour mon ami>>` | As `<>`, since it has a tag | `«Bonjour mon ami»` |
| `# One {#id}`, or `<style>p { x }</style>` | With `{#id}` or `p { x }` as text | Those in a comment, or not at all |
| Indented paragraphs of the body, after a labelled note | As more of the note | The first of them with no indent |
| A `# ` line in quoted code, even in a note | As the start of a chapter | `\# ` |
| `^[On (0, 1] it is flat.]`, or any bracket with no partner in a footnote | With words moved between the footnote and the body | `\]` or `\[` |
| `<!-- x -->[^1]: b`, or `[^1] : b` | As body text, since no note starts after a comment on its line, or with a space before its `:` | `[^1]: b` |
| U+2028 or U+2029 between lines | As white space that ends no line | LF, CR LF or CR |
| A comment that's left open, with an arrow, `-->`, in the prose after it | As closed by that arrow, so the chapters between are lost | A `-->` at the comment's end |
| Front matter that's left open, with a scene break, `---`, before the first chapter | As closed by that scene break, so a prologue is lost | A closing line after the settings |

## Speed
These times are for 3 MB, on a Xeon server with AVX-512. They're for counts made back to back. With a
pause before each, as there is between saves, a count takes longer: on four cores, about 0.4 ms for the
novel and 1.8 ms with labelled notes, and on one core 1 ms and 4 ms.
bench/load.stet times the books, and bench/main.stet the rest.

| Manuscript | Four cores | One core | A character at a time |
|-|-:|-:|-:|
| A novel, with its lines wrapped or not | 0.11 ms | 0.30 ms | 18 ms |
| The wrapped novel, with a tenth of it quoted | 0.13 ms | 0.38 ms | |
| The same, all of it quoted | 0.33 ms | 0.96 ms | |
| A scholarly book with 4,000 footnotes | 0.15 ms | 0.45 ms | |
| The same with labelled notes, wherever they're gathered | 0.9 to 1.2 ms | 1.5 to 1.9 ms | |
| Russian, French or Japanese prose | 0.19 ms | 0.55 ms | 10 to 18 ms |
| All in one comment | 0.9 ms | 0.9 ms | 15 ms |
| Markup in every word | 1.3 ms | 3.6 ms | 13 ms |
| HTML in every word | 2.1 ms | 5.4 ms | 17 ms |
| Nothing but labels, before they're matched | 15 ms | 33 ms | 17 ms |
| Nothing but headings | 23 ms | 33 ms | 17 ms |

With AVX2 alone, the books take three to four times as long. `STET_CORES=1` keeps a program on one
core. Apart from its report, a count needs about 20 KB of stack on each core, a few hundred bytes for
each part, and about 130 bytes for each mark or note. The runtime's threads add about 1.4 MB to a
program that didn't use any.

## Finding your way around
| Where | What's there |
|-|-|
| manuscript.stet | `count`, and the types that it returns |
| symbols.stet, machine.stet, machine/ | The state machine, with a file for each kind of markup. plain.stet gives it every character |
| fast.stet, parts.stet | The fast scanner. It cuts a manuscript of over 96 KB into parts, which are read on several cores |
| flags.stet, window.stet, bits.stet | These sort a part into sets of bytes, a *window* of 4 KB at a time |
| markup.stet, names.stet, runs.stet | A *run* follows the usual markup in a window, and then counts from the sets. It leaves the machine front matter, headings, scene breaks, labels, odd markup, a tag or a target of several lines, and anything unclosed |
| labels.stet | This matches the notes with their marks at the end, by a hash table |
| proved.stet, terms.stet | The rules that are proved, and their terms, by subject |
| model.stet, proofs/ | The model that both scanners are proved to match, and the lemmas |
| tests/, test/ | The tests of each kind of markup, the random tests, and the scripts that run built code |

The code uses this page's words. A *footnote* is a `^[…]`, a *note* is a labelled one, and a *mark* is
the `[^label]` that cites it. A *quotation* starts with `>`, and a *quote* is a `"` or a `'` in a tag. A
*sign* is any of the bytes `#`, `<`, `>`, `[`, `\`, `]` and `^`, which may be markup.
