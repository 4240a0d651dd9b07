// Counts the words and characters that a marked-up manuscript prints.

pub module

import ./counts
import ./plain

pub type Counts = counts.Counts

pub fn count(manuscript: Str) -> Counts { plain.scan(manuscript) }
