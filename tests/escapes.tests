// Escape sequences, which start with a backslash.

import manuscript { Markup }
import ./helpers { numbers, refusal }

test "an escaped character is printed, and its backslash isn't" {
  expect numbers(`2 \* 3`) == (3, 0, 5, 3)
  expect numbers(`\<i> \\ \[a](b)`) == (3, 0, 12, 10)
}

test "an escape sequence that prints nothing is ignored" {
  expect numbers(each(`a \newpage b`, `a\ b`, "a\\\nb", `a b\`, `a \par\noindent b\par`))
    == (2, 0, 3, 2)
}

// The rules in proved.stet leave this out.
test "markup opens after an escaped backslash" {
  expect numbers(each(`a\\<i>b`, `a\\<!-- c -->b`, `a\\*b`)) == (1, 0, 3, 3)
  expect numbers(`a\\<br>b`) == (2, 0, 4, 3)
  expect numbers(`a\\^[c d]b`) == (1, 2, 3, 3)
  (opener, markup) = each(("<i", Markup.tag), ("<!--", Markup.comment))
  expect refusal(`a\\` + opener) == (markup, 1, (1, 0, 2, 2))
}
