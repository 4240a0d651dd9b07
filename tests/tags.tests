// Tags, their quoted values, and the spacing tags such as <br>.

import manuscript { Markup, Unclosed, count }
import ./helpers { numbers, outline, refusal }

test "tags are ignored" {
  expect numbers(`<p class="first">one <i>tw</i>o</p>`) == (2, 0, 7, 6)
  expect numbers(
    each(`a <img alt="1 > 0 < 2"> b`, "a <br\n/> b", "a <?x?> b", "a <!x> b", "a <!-> b")
  ) == (2, 0, 3, 2)
}

test "a < that can't open a tag is printed" {
  expect numbers("1 < 2 > 0 <3 <") == (7, 0, 14, 8)
  expect numbers("<<i>a</i>") == (1, 0, 2, 2)
}

test "single quotes after an = protect what's in them" {
  expect numbers("See <img alt='1 > 0'> here") == (2, 0, 8, 7)
  equals = each("=", " = ", "==", "=\t\u{a0}", "=\r\n", "=\u{feff}")
  value = each("", "1 > 0", "<b>", `"`, `">"`, "b=", "\n>")
  expect numbers("See <img alt{equals}'{value}'> here") == (2, 0, 8, 7)
}

test "a double quote in single quotes doesn't leave its tag open" {
  report = count("A <span title='a 5\" nail'>long nail</span> here.\n\n# Two\n\nMore.")
  expect outline(report) == [("(none)", 1, (4, 0, 17, 14)), ("Two", 3, (2, 0, 8, 8))]
}

test "any other single quote in a tag is ordinary" {
  expect numbers(each("<a title=it's>go</a> on", `<a title="x='y">go</a> on`)) == (2, 0, 5, 4)
  tag = each("<a'>", "<a 'b>", "<a b='c''>", "<a b='='c'>", `<a b=""'>`, `<a b="="'>`, "<a b=é'>")
  expect numbers("{tag}go on") == (2, 0, 5, 4)
}

test "a spacing tag, such as <br> or <p>, counts as white space" {
  expect numbers(
    each(
      "one<br>two",
      "one <BR /> two",
      `<p class="a">one</p><p>two</p>`,
      "<td>one</td><td>two</td>",
    )
  ) == (2, 0, 7, 6)
}

test "a tag's name runs to the first white space, / or >" {
  tag = each("<br/>", "</Br>", "<p\r\n>", "<p\ta>", "<p\u{a0}a>", "<p/a>", "<b\u{feff}r>")
  expect numbers("one{tag}two") == (2, 0, 7, 6)
}

test "any other tag splits no word" {
  expect numbers(each("one<b>two</b>", "one<pre>two", "one<br-x>two")) == (1, 0, 6, 6)
  tag = each(
    "<h7>",
    "</>",
    "<//p>",
    "</ p>",
    "<a p>",
    "<?p>",
    "<!p>",
    `<p"">`,
    "<pé>",
    "<!--<p>-->",
  )
  expect numbers("one{tag}two") == (1, 0, 6, 6)
}

test "a spacing tag is one space between words, and nothing at either end of a paragraph" {
  expect numbers(each("a<br><hr>b", "a <br> b", "a<br>\n<br>\nb", "<p>a</p>\n<p>b</p>"))
    == (2, 0, 3, 2)
  expect numbers("<p>a</p>\n\n<p>b</p>") == (2, 0, 2, 2)
}

test "a spacing tag in a footnote parts only the footnote's words" {
  expect numbers("un^[a<br>b]done") == (1, 2, 6, 6)
  expect numbers("un^[<p>a</p>]done") == (1, 1, 6, 6)
}

test "a spacing tag neither ends a heading nor starts one" {
  expect outline(count("# One<br>Two\na<br><br># b")) == [("One<br>Two", 1, (5, 0, 12, 9))]
  expect outline(count(each("<br># a", "#<br>a"))) == [("(none)", 1, (2, 0, 3, 2))]
}

// The rules in proved.stet leave this out.
test "a spacing tag may have a byte-order mark in its opener" {
  expect numbers(each("a<\u{feff}p>b", "a<\u{feff}/p>b")) == (2, 0, 3, 2)
}

test "an unclosed tag is reported with its line and the counts before it" {
  rest =
    each("<i", "<i four\nfive", "<!-", `<a href="x>four`, "<i four <b>five</b>", "<i four\n\n5 > 4")
  expect refusal("one\ntwo three {rest}") == (Markup.tag, 2, (3, 0, 13, 11))
}

test "a spacing tag that's left open is reported" {
  expect refusal("one\ntwo{each("<br", "<br three", "<p\n\n>a", "<p<p>")}")
    == (Markup.tag, 2, (2, 0, 7, 6))
}

test "a tag whose single quote is open at the end of its paragraph is reported" {
  text = "one\ntwo <a href = 'x>three" + each("", "\n\n'>", "\n# Two '>")
  expect refusal(text) == (Markup.tag, 2, (2, 0, 7, 6))
  expect count(text) fails Unclosed { offset: 8, .. }
}

// The rules in proved.stet leave this out.
test "an odd opener is still noticed" {
  expect refusal("a {each("<!", "<!1 b", "<\u{feff}i b")}") == (Markup.tag, 1, (1, 0, 1, 1))
  expect refusal("a <!\u{feff}-- b >") == (Markup.comment, 1, (1, 0, 1, 1))
}
