# manuscript
Counts the words, footnote words and characters in each chapter of a marked-up manuscript.
