// Compares the scanners as they're built, since other tests run vector code a lane at a time, and
// parts one after another.

import random
import ../bench/books
import ../fast
import ../plain
import ../tests/jumble

fn check(name: Str, text: [u8]) {
  expected = plain.scan(text)
  if fast.scan(text) != expected or fast.scan_in_parts(text, 2 + text.size % 30) != expected {
    panic("the scanners disagree on {name}")
  }
}

// Random bytes from a few that matter, so that each is often beside each of the others.
fn noise(seed: u64) -> List<u8> {
  bytes = "abp/ \t\r\n\n*_#<>!-\"'=[]()^:\\\u{a0}\u{2003}“\u{feff}".bytes
  var rng = random.new(seed)
  alphabet = List.filled_by(1 + rng.below(12), _ => bytes[rng.below(bytes.size)])
  List.filled_by(rng.below(10_000), _ => alphabet[rng.below(alphabet.size)])
}

fn main() {
  check("the novel", books.novel())
  check("the novel with front matter", books.front_matter + books.novel())
  check("the wrapped novel", books.wrapped_novel())
  check("the quoted novel", books.quoted_novel(2))
  check("the scholarly book", books.scholarly_book())
  for placement in books.Placement.all {
    check("the book with notes after the {placement.name}", books.labelled_book(placement))
  }

  for seed in 0..10_000 {
    check("jumble {seed}", jumble.manuscript(u64(seed), 2 * seed))
    check("noise {seed}", noise(u64(seed)))
  }
}
