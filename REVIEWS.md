# Reviews

## 2027-01-07, of b5e518b
**No bug found.**

### What was tried
- A separate counter, written in Python from the rules in README.md and NOTES.md. It agreed with the
  built package on every chapter, title, line, count and unclosed place, for 400,000 random
  manuscripts, every text of up to six characters from `a []^:(#` and a line ending, and 150 random
  books of up to 1.7 million characters.
- About 120 cases by hand: text that resembles markup, two kinds of markup that meet, repeated labels,
  one manuscript joined to another, byte-order marks, and each kind of line ending.
- 39 shapes of manuscript, most meant to be slow, at 3 MB and 24 MB. None took over 1.3 s. A 3 MB book
  with 4,000 labelled notes took about 1 ms.
- A manuscript of 4.6 GB, 16 counts started in parallel, one core against four, and a run under
  valgrind, which has no AVX-512. All gave the expected counts.
- README.md's example in a new project, and the demo on a pipe, a link, and files that are empty,
  missing, cut short or not UTF-8.

### For the owner to decide
Each of these follows the rules in README.md, but could hurt a writer. The worst are first, and `⏎` is
a line ending. All but the first happen with no warning.

1. **A YAML comment in front matter stops the whole count.** `---⏎title: x⏎# draft⏎---⏎# One⏎Call me.`
   fails with `line 1: unclosed front matter` and no chapters, though it's closed. So does an indented
   `# Summary` in an abstract. TICKET.md says that settings aren't checked, which would give `One` with
   3 words. This is the open question in NOTES.md.
2. **Front matter that's left open can still hide text.** Only a `# ` heading gives it away, and a scene
   break before that closes it. `---⏎title: x⏎⏎A prologue of six words here.⏎⏎---⏎⏎# One⏎b` has only
   `One`, and loses the prologue. In a book whose chapters are `##`, or a story with none, everything
   up to the first scene break is lost. So the failure in 1 buys only part of the protection.
3. **A comment that's left open is closed by an arrow in the prose.**
   `# One⏎a <!-- cut⏎⏎# Two⏎b c d⏎⏎# Three⏎A --> B` has only `One`, with 3 words. Two chapters vanish,
   which rule 7 in NOTES.md reads as forbidding, but they can't be told from chapters that were
   commented out.
4. **If the body's paragraphs are indented, a labelled note takes in the rest of its chapter.**
   `⇥One.[^1]⏎⏎[^1]: Note.⏎⏎⇥Two is body.⏎⏎⇥So is three.`, where `⇥` is a tab, has 1 body word and 7
   footnote words, and the writer meant 7 and 1. It's the same if paragraphs have no blank lines
   between them. README.md's limits don't list this.
5. **Notes that start again from 1 in each chapter, and are gathered at the end, go to the wrong
   chapter.** `# A⏎a[^1]⏎# B⏎b[^1]⏎# Notes⏎[^1]: one⏎[^1]: two words` gives `A` no footnote words and
   `B` 3, where the writer meant 1 and 2. README.md offers both habits, and doesn't say that they
   can't be combined.
6. **A `# ` line in quoted code starts a chapter, even in a note.** `a[^1]⏎⏎[^1]: Run:⏎⏎    # list⏎    ls`
   has a chapter `list`, with the rest of the note as its 2 body words.
7. **Speech in angle brackets is dropped as a tag.** `<<Bonjour mon ami>> dit-il` has 2 words and not 4.
   It's the limit that README.md shows as `x<y and y>z`.
