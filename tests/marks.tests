// Marks, [^label].

import ./helpers { footnote_words, numbers }

test "a mark prints nothing, and splits no word" {
  expect numbers("un[^{each("1", "a*b_", "é語", "#(:)>", "*", "a\u{feff}")}]done") == (1, 0, 6, 6)
  expect numbers(each("[sic][^1][^2]", "[sic]\u{feff}[\u{feff}^1]")) == (1, 0, 5, 5)
  expect numbers(each("a [^1] b", "a\n[^1]\nb", "[a[^1] b](x)", `a \par[^1]b`)) == (2, 0, 3, 2)
  expect numbers(each("# a[^1]", "## [^1] a", "a[^1]")) == (1, 0, 1, 1)
  expect numbers(`a\\[^1]`) == (1, 0, 2, 2)
}

test "what follows a mark is ordinary text" {
  expect numbers("a[^1](b)") == (1, 0, 4, 4)
  expect numbers("so[^1]: yes") == (2, 0, 7, 6)
  expect numbers("[^1]# a") == (2, 0, 3, 2)
}

test "a [^ with no label and ] after it is counted as any other text" {
  expect numbers(each("a[^b c]", "a[^b\nc]", "a[^b\u{a0}c]", "a[^b<br>c]")) == (2, 0, 7, 6)
  expect numbers(each("a[^]", "a[^\u{feff}]", "a[^b", "a[^*b_", "a[^<i>b")) == (1, 0, 4, 4)
  expect numbers(each("a[^b^]", "a[^b[]", `a[^b\!]`, "a[^b<]", "a[*^b*c]")) == (1, 0, 6, 6)
  expect numbers("[^b c](x)") == (2, 0, 4, 3)
  expect numbers("[^[a b]c](x)") == (1, 2, 1, 1)
  expect numbers("[^a[^1]b]") == (1, 0, 5, 5)
}

test "there's no mark after a backslash, in a footnote or in hidden text" {
  expect numbers(`a\[^1]`) == (1, 0, 5, 5)
  expect numbers(each("a^[b [^1] c]", "a^[b [^1](x y) c]", "a^[^1 b c]")) == (1, 3, 1, 1)
  expect numbers(each("a<i [^1>b]", "a<!--[^1-->b]", "[a]([^1)b]")) == (1, 0, 3, 3)
}

// The rules in proved.stet leave this out.
test "a mark may follow an escaped backslash or ^" {
  expect footnote_words("# A {each(`\\`, `\^`)}[^1]\n# B\n[^1]: a") == [1, 0]
}
