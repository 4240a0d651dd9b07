// Compares the scanners as they're built, since other tests run vector code a lane at a time, and
// parts one after another.

import ../bench/books
import ../fast
import ../plain
import ../tests/jumble

fn check(name: Str, text: [u8]) {
  expected = plain.scan(text)
  if fast.scan(text) != expected or fast.scan_in_parts(text, 2 + text.size % 30) != expected {
    panic("the scanners disagree on {name}")
  }
}

fn main() {
  check("the novel", books.novel())
  check("the wrapped novel", books.wrapped_novel())
  check("the scholarly book", books.scholarly_book())
  for seed in 0..10_000 {
    check("jumble {seed}", jumble.manuscript(u64(seed), 2 * seed))
  }
}
