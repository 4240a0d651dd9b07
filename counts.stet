// The numbers that are reported for a stretch of a manuscript.

// Both counts of characters are of the body alone.
pub data Counts {
  body_words: Int = 0,
  footnote_words: Int = 0,
  characters_with_spaces: Int = 0,
  characters_without_spaces: Int = 0,
}

pub fn Counts.plus(self, other: Counts) -> Counts {
  Counts {
    body_words: @body_words + other.body_words,
    footnote_words: @footnote_words + other.footnote_words,
    characters_with_spaces: @characters_with_spaces + other.characters_with_spaces,
    characters_without_spaces: @characters_without_spaces + other.characters_without_spaces,
  }
}

// No count is negative, each word has a character, and there are no more spaces than words.
pub spec fn Counts.is_sensible(self) -> Bool {
  0 <= @footnote_words
    and 0 <= @body_words <= @characters_without_spaces
    and 0 <= @characters_with_spaces - @characters_without_spaces <= @body_words
}

pub spec fn Counts.words(self) -> Int { @body_words + @footnote_words }
