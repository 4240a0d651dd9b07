// The numbers that are reported for a stretch of a manuscript.

// Both counts of characters are of the body alone.
pub data Counts {
  body_words: Int = 0,
  footnote_words: Int = 0,
  characters_with_spaces: Int = 0,
  characters_without_spaces: Int = 0,
}
