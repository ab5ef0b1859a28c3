fn whole_of(text: Str) -> Text? {
  all = words.split(text)
  number = try read(all)
  if number.rest.is_empty() { "{number.value}" } else { none }
}

test "reads digits and words exactly" {
  (said, value) = each(
    ("3", "3"),
    ("1,200", "1,200"),
    ("0.1", "1/10"),
    (".75", "3/4"),
    ("6/8", "3/4"),
    ("2 1/2", "2 1/2"),
    ("1.5 million", "1,500,000"),
    ("nineteen", "19"),
    ("Forty-two", "42"),
    ("ninety nine", "99"),
    ("a dozen", "12"),
    ("half a dozen", "6"),
    ("a couple", "2"),
    ("two-thirds", "2/3"),
    ("an eighth", "1/8"),
    ("two and a half", "2 1/2"),
    ("two and a half million", "2,500,000"),
    ("two hundred and one third", "200 1/3"),
    ("three hundred and six thousand five", "306,005"),
    ("one million two hundred thousand", "1,200,000"),
    ("a trillion trillion", "1,000,000,000,000,000,000,000,000"),
  )

  expect whole_of(said) == value
}

expect whole_of(each("", "a", "barn", "1,5", "1.2.3", "1e9", "twenty-ten", "3/x", "-", "2 2"))
  is none

expect whole_of(each("0", "0.00", "zero", "-3", "minus three", "1/0", "0/4")) fails NotPositive {}

type Positive = Int where it > 0

test "reads back any fraction that it writes" (top: Positive, bottom: Positive) {
  text = "{Fraction(top, bottom)}"
  expect whole_of(text) == text
}

test "a number may have more digits than any machine integer" {
  expect whole_of("1" + "000".repeat(2000)) == "1" + ",000".repeat(2000)
}

test "a part right after a dozen or a million is a part of one of those" {
  (count, times) = each(
    ("a", Fraction(1)),
    ("twenty-one", Fraction(21)),
    ("a hundred", Fraction(100)),
    ("1.5", Fraction(3, 2)),
    ("half a", Fraction(1, 2)),
    ("two and a half", Fraction(5, 2)),
  )

  (scale, size) = each(
    ("dozen", 12),
    ("million", 1_000_000),
    ("billion", 1_000_000_000),
    ("trillion", 1_000_000_000_000),
  )

  (part, top, bottom) =
    each(("a half", 1, 2), ("a third", 1, 3), ("three quarters", 3, 4), ("2/5", 2, 5))
  expect whole_of("{count} {scale} and {part}")
    == "{times.plus(Fraction(top, bottom)).times(Fraction(size))}"
}

test "only the word right before a part says what it's a part of" {
  (said, value) = each(
    ("a billion two million and a half", "1,002,500,000"),
    ("a hundred and a half", "100 1/2"),
    ("a thousand and a half", "1,000 1/2"),
    ("a million two thousand and a half", "1,002,000 1/2"),
    ("a million six and a half", "1,000,006 1/2"),
    ("1,000,000 and a half", "1,000,000 1/2"),
    ("a dozen 1/2", "12 1/2"),
    ("a million and six", "1,000,006"),
  )

  expect whole_of(said) == value
}
