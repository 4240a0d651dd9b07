# Reviews

## 2027-01-07, of b5e518b
**No bug found.**

### What was tried
- A separate counter, written in Python from the rules in README.md and NOTES.md. It agreed with the
  built package on every chapter, title, line, count and unclosed place, for 400,000 random
  manuscripts, every text of up to six characters from `a []^:(#` and a line ending, and 150 random
  books of up to 1.7 million characters.
- About 120 cases by hand: text that resembles markup, two kinds of markup that meet, repeated labels,
  one manuscript joined to another, byte-order marks, and each kind of line ending.
- 39 shapes of manuscript, most meant to be slow, at 3 MB and 24 MB. None took over 1.3 s. A 3 MB book
  with 4,000 labelled notes took about 1 ms.
- A manuscript of 4.6 GB, 16 counts started in parallel, one core against four, and a run under
  valgrind, which has no AVX-512. All gave the expected counts.
- README.md's example in a new project, and the demo on a pipe, a link, and files that are empty,
  missing, cut short or not UTF-8.

### For the owner to decide
Each of these follows the rules in README.md, but could hurt a writer. The worst are first, and `⏎` is
a line ending. All but the first happen with no warning.

1. **A YAML comment in front matter stops the whole count.** `---⏎title: x⏎# draft⏎---⏎# One⏎Call me.`
   fails with `line 1: unclosed front matter` and no chapters, though it's closed. So does an indented
   `# Summary` in an abstract. TICKET.md says that settings aren't checked, which would give `One` with
   3 words. This is the open question in NOTES.md.
2. **Front matter that's left open can still hide text.** Only a `# ` heading gives it away, and a scene
   break before that closes it. `---⏎title: x⏎⏎A prologue of six words here.⏎⏎---⏎⏎# One⏎b` has only
   `One`, and loses the prologue. In a book whose chapters are `##`, or a story with none, everything
   up to the first scene break is lost. So the failure in 1 buys only part of the protection.
3. **A comment that's left open is closed by an arrow in the prose.**
   `# One⏎a <!-- cut⏎⏎# Two⏎b c d⏎⏎# Three⏎A --> B` has only `One`, with 3 words. Two chapters vanish,
   which rule 7 in NOTES.md reads as forbidding, but they can't be told from chapters that were
   commented out.
4. **If the body's paragraphs are indented, a labelled note takes in the rest of its chapter.**
   `⇥One.[^1]⏎⏎[^1]: Note.⏎⏎⇥Two is body.⏎⏎⇥So is three.`, where `⇥` is a tab, has 1 body word and 7
   footnote words, and the writer meant 7 and 1. It's the same if paragraphs have no blank lines
   between them. README.md's limits don't list this.
5. **Notes that start again from 1 in each chapter, and are gathered at the end, go to the wrong
   chapter.** `# A⏎a[^1]⏎# B⏎b[^1]⏎# Notes⏎[^1]: one⏎[^1]: two words` gives `A` no footnote words and
   `B` 3, where the writer meant 1 and 2. README.md offers both habits, and doesn't say that they
   can't be combined.
6. **A `# ` line in quoted code starts a chapter, even in a note.** `a[^1]⏎⏎[^1]: Run:⏎⏎    # list⏎    ls`
   has a chapter `list`, with the rest of the note as its 2 body words.
7. **Speech in angle brackets is dropped as a tag.** `<<Bonjour mon ami>> dit-il` has 2 words and not 4.
   It's the limit that README.md shows as `x<y and y>z`.

## 2027-01-07, of 03c794c
**No bug found.** This review looked where the one above didn't.

### What was tried
- Other builds. A small library around `count` gave the same chapters, titles, lines, counts and
  unclosed places as JavaScript, as Wasm, and from Python with and without AVX-512, on 12,000 random
  manuscripts (126 MB). A 3 MB book took about 70 ms as JavaScript, and 13 ms as Wasm.
- A caller in C, with 36,000 manuscripts placed against unreadable memory at either end, 16 threads
  with small stacks, and a fork while they were counting. None crashed or gave another count.
- An editor that stays open. Memory stayed level over 200,000 counts, half of them failures, and the
  idle threads used next to no processor time. A count that's stopped by a task's limit doesn't spoil
  the next one.
- 872 real documents: manuals, READMEs and licences. Their 29,898 plain paragraphs matched a simple
  split at white space. Their counts didn't change with the line endings, a byte-order mark or front
  matter. Of the 846 with nothing unclosed, those that don't start with `---` had the expected
  chapters, and added up when joined in 30 orders. The other 26 were reported as having an unclosed tag.
- About 60 cases by hand, mostly writers' habits and what other programs export, and the demo on odd
  titles, a folder and a full disk.
- README.md's times and its memory for each label, and `stet release`, which passes.

### For the owner to decide
Each of these follows the rules in README.md, and none is in its table of limits. All happen with no
warning. The worst are first, `⏎` is a line ending, and `·` is a space at the end of a line.

1. **A scene break written with `#` can start a chapter.** `# One⏎a b⏎⏎# # #⏎⏎c d` has a second
   chapter, `# #`, which takes the rest of `One`. A lone `#`, the usual scene break in a submitted
   manuscript, is a word, but `#·` starts a chapter with an empty title. So a space that can't be seen
   changes the chapters.
2. **Each line of a block quotation adds a word.** `> one two⏎> three four⏎>⏎> five` has 9 words, and
   prints 5. So does each `- ` in a list. `# One {#one .unnumbered}` adds 2, and what's between
   `<style>` and `</style>` is counted too. README.md says that anything else is text, but also that the
   markup is spelled like Pandoc's, and its limits list rarer forms than these.
3. **A bracket with no partner moves words between a footnote and the body.**
   `a^[On (0, 1] it is flat.] b` has 5 body words and 3 footnote words, and the writer meant 2 and 6.
   `a^[On [0, 1) it is flat.] Body on (0, 1] too.` has 2 and 10, for 6 and 6. Writing `\[` and `\]`
   avoids it.
4. **A comment can turn a labelled note into body text.**
   `a[^1]⏎⏎[^1]: One.⏎⏎<!-- c -->⏎⏎    Two more words.` has 4 body words and 1 footnote word, and
   without the comment it has 1 and 4. `a[^1]⏎⏎<!-- x -->[^1]: b c d` has no footnote words, and nor
   does a note written `[^1] : b`, as French spacing would have it, or `> [^1]: b`, in a quotation.
5. **A note that's put before its mark goes to an earlier chapter, if labels start again from 1.**
   `# A⏎a[^1]⏎⏎[^1]: one⏎⏎# B⏎[^1]: two words⏎⏎b[^1]` gives `A` 3 footnote words and `B` none, for 1
   and 2.
6. **Text whose paragraphs end with U+2029 is all one line,** as it is with U+2028. Some editors hand
   over their text that way. With either for each `⏎`, `# One⏎a b⏎# Two⏎c` is one chapter, whose title
   is the whole manuscript.
7. **The demo counts UTF-16 that has no byte-order mark, if it's all ASCII.** `# One⏎a b c⏎# Two⏎d e`
   then has one untitled chapter, with 42 characters and not 14.
8. **A title keeps a byte-order mark.** `#`, a byte-order mark and ` One` has the right counts, but its
   title is that mark, a space and `One`. NOTES.md says that one isn't a character, wherever it is.

README.md's times are those of counts made back to back. With a pause of 0.1 s before each, as between
saves, the novel's median was 0.6 ms and not 0.15, and that of the book with 4,000 labelled notes was
2.7 ms and not 1.8. On one core that book took 5 ms, so rule 10 in NOTES.md holds with little to spare.
