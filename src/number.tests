fn whole_of(text: Str) -> Text? {
  all = words.split(text)
  number = try read(all)
  if number.rest.is_empty() { "{number.value}" } else { none }
}

test "reads digits and words exactly" {
  (said, value) = each(
    ("3", "3"),
    ("1,200", "1,200"),
    ("0.1", "1/10"),
    (".75", "3/4"),
    ("6/8", "3/4"),
    ("2 1/2", "2 1/2"),
    ("1.5 million", "1,500,000"),
    ("nineteen", "19"),
    ("Forty-two", "42"),
    ("ninety nine", "99"),
    ("a dozen", "12"),
    ("half a dozen", "6"),
    ("a couple", "2"),
    ("two-thirds", "2/3"),
    ("an eighth", "1/8"),
    ("two and a half", "2 1/2"),
    ("two and a half million", "2,500,000"),
    ("two hundred and one third", "200 1/3"),
    ("three hundred and six thousand five", "306,005"),
    ("one million two hundred thousand", "1,200,000"),
    ("a trillion trillion", "1,000,000,000,000,000,000,000,000"),
  )

  expect whole_of(said) == value
}

expect whole_of(each("", "a", "barn", "1,5", "1.2.3", "1e9", "twenty-ten", "3/x", "-", "2 2"))
  is none

expect whole_of(each("0", "0.00", "zero", "-3", "minus three", "1/0", "0/4")) fails NotPositive {}

type Positive = Int where it > 0

test "reads back any fraction that it writes" (top: Positive, bottom: Positive) {
  text = "{Fraction(top, bottom)}"
  expect whole_of(text) == text
}

test "a number may have more digits than any machine integer" {
  expect whole_of("1" + "000".repeat(2000)) == "1" + ",000".repeat(2000)
}

test "a part right after a dozen or a million is a part of one of those" {
  (count, times) = each(
    ("a", Fraction(1)),
    ("twenty-one", Fraction(21)),
    ("a hundred", Fraction(100)),
    ("1.5", Fraction(3, 2)),
    ("half a", Fraction(1, 2)),
    ("two and a half", Fraction(5, 2)),
  )

  (scale, size) = each(
    ("dozen", 12),
    ("million", 1_000_000),
    ("billion", 1_000_000_000),
    ("trillion", 1_000_000_000_000),
  )

  (part, top, bottom) =
    each(("a half", 1, 2), ("a third", 1, 3), ("three quarters", 3, 4), ("2/5", 2, 5))
  expect whole_of("{count} {scale} and {part}")
    == "{times.plus(Fraction(top, bottom)).times(Fraction(size))}"
}

test "only the word right before a part says what it's a part of" {
  (said, value) = each(
    ("a billion two million and a half", "1,002,500,000"),
    ("a hundred and a half", "100 1/2"),
    ("a thousand and a half", "1,000 1/2"),
    ("a million two thousand and a half", "1,002,000 1/2"),
    ("a million six and a half", "1,000,006 1/2"),
    ("1,000,000 and a half", "1,000,000 1/2"),
    ("a dozen 1/2", "12 1/2"),
    ("a million and six", "1,000,006"),
  )

  expect whole_of(said) == value
}

const below_twenty = [
  "", "one", "two", "three", "four", "five", "six", "seven", "eight", "nine", "ten", "eleven",
  "twelve", "thirteen", "fourteen", "fifteen", "sixteen", "seventeen", "eighteen", "nineteen",
]

const by_tens = [
  "", "", "twenty", "thirty", "forty", "fifty", "sixty", "seventy", "eighty", "ninety",
]

// Writes a number in words. Zero is written as nothing.
fn spelled(number: Int) -> Text {
  for (size, name) in [(1_000_000, "million"), (1000, "thousand"), (100, "hundred")] {
    if number >= size {
      return "{spelled(number / size)} {name} {spelled(number % size)}"
    }
  }

  if number < 20 { return below_twenty[number] }
  "{by_tens[number / 10]}-{below_twenty[number % 10]}".trim_suffix("-")
}

test "reads every number to a thousand in words, with or without hyphens" {
  for number in 1..=1000 {
    expect whole_of(spelled(number)) == number.with_commas()
    expect whole_of(spelled(number).replace("-", " ")) == number.with_commas()
  }
}

type BelowBillion = Int where 0 < it < 1_000_000_000

test "reads larger numbers in words" (number: BelowBillion) {
  expect whole_of(spelled(number)) == number.with_commas()
}

test "reads each part by its name or its sign" {
  for at, name in "half third fourth fifth sixth seventh eighth ninth tenth".words().list() {
    expect whole_of("one {name}") == "1/{at + 2}"
  }

  for (said, value) in [
    ("three quarters", "3/4"),
    ("three hundredths", "3/100"),
    ("three thousandths", "3/1,000"),
    ("three millionths", "3/1,000,000"),
    ("¼", "1/4"),
    ("2½", "2 1/2"),
    ("¾", "3/4"),
  ] {
    expect whole_of(said) == value
  }
}

// Writes "sixteenth" or "ten thousandth".
fn spelled_part(parts: Int) -> Text {
  number = spelled(parts).words().list().join(" ")
  for (ending, ordinal) in [
    ("one", "first"),
    ("two", "second"),
    ("three", "third"),
    ("ve", "fth"),
    ("eight", "eighth"),
    ("nine", "ninth"),
    ("y", "ieth"),
  ] {
    if number.strip_suffix(ending) is some(stem) { return "{stem}{ordinal}" }
  }

  "{number}th"
}

test "reads any count of any part, with or without hyphens" {
  (count, top) = each(("a", 1), ("one", 1), ("1", 1), ("three", 3), ("7", 7), ("twenty-five", 25))
  var bottoms: List<Int> = [100, 200, 1000, 10_000, 50_000, 1_000_000, 10_000_000]
  for bottom in 3..100 { bottoms.push(bottom) }
  for bottom in bottoms {
    part = spelled_part(bottom) + if top == 1 { "" } else { "s" }
    for name in [part.replace(" ", "-"), part.replace("-", " ")] {
      all = words.split("{count} {name} of")
      expect read(all) is some(found)
        and found.value == Fraction(top, bottom)
        and found.rest.size == 1
    }
  }
}

expect whole_of("a hundred-thousandth") == "1/100,000"
expect whole_of("one-hundredth") == "1/100"
expect whole_of("twenty five hundredths") == "1/4"
expect whole_of("two and a sixteenth") == "2 1/16"

// These are places in line, a time and some coins.
expect whole_of(each("twenty-fifth", "ten-thousandth", "a thirty-second", "3 quarters")) is none

test "0,125 isn't 125" { expect whole_of("0,125") is none }

test "a figure with commas is only read if that's how it's written" {
  said =
    each("0", "01", "7", "70", "700", "7000") + each(",5", ",500", ",5000", ",000,001", ",00,001")
  written = (said.replace(",", "").to_int() else panic("it's all digits")).with_commas()
  if said == written { expect whole_of(said) == said } else { expect whole_of(said) is none }
}
