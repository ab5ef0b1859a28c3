fn said(words: [Word]) -> Text { words.map(word => word.said[..]).join("|") }

expect said(split("  Well, \"Bill’s\" mule is 1,000.5 feet!.."))
  == "Well|Bill's|mule|is|1,000.5|feet"

expect said(split("a\tb\u{1b}c ... #3 .5")) == "a|b|c|3|.5"

test "phrases match whole words, in any case" {
  words = split("As TALL as a barn")
  expect after(words, "as high|as tall as").map(rest => said(rest)) == "a|barn"
  expect after(words, "a") is none and after(words, "as tall as a barn door") is none
  expect before(words, "a barn").map(rest => said(rest)) == "As|TALL|as"
  expect cut(words, "tall as") is some((left, right))
    and (said(left), said(right)) == ("As", "a|barn")
  expect is_just(words, "as tall|as tall as a barn") and not is_just(words, "as tall")
}
