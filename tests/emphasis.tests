// Emphasis markers, * and _.

import ./helpers { numbers }

test "a word with emphasis in its middle is counted once" {
  expect numbers(each("un*believ*able", "un_believ_able", "**un**believable")) == (1, 0, 12, 12)
}

test "emphasized words are counted, and markers aren't" {
  expect numbers("a *very good* book") == (4, 0, 16, 13)
  expect numbers("one\n\n* * *\n\ntwo") == (2, 0, 6, 6)
}

// The rules in proved.stet leave this out.
test "emphasis after punctuation or an escape sequence doesn't split a word" {
  expect numbers(each("<i>a-*b*", "<i>a’*b*", `a-\par*b*`, "[a-](c)*b*")) == (1, 0, 3, 3)
}

// The rules in proved.stet leave this out.
test "an emphasis marker in a tag's name makes it another name" {
  expect numbers(each("one<b*r>two", "one<p_>two", "one</h_1>two")) == (1, 0, 6, 6)
}
