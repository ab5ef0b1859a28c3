fn standard(text: Str) -> Text {
  match read_standard(words.split(text), Topic(none)) {
    :amount(amount) => "{amount}"
    :things(count, thing) => "{count} × {thing.name}"
  }
}

test "reads amounts" {
  (said, understood) = each(
    ("90 ft", "90 feet"),
    ("90mph", "90 miles an hour"),
    ("2½ tons", "2 1/2 tons"),
    ("half a mile", "1/2 of a mile"),
    ("a mile and a half", "1 1/2 miles"),
    ("6 feet 3 inches", "6 1/4 feet"),
    ("an hour and 20 minutes", "1 1/3 hours"),
    ("three tons of bricks", "3 tons"),
    ("a mile a minute", "60 miles an hour"),
    ("10 miles in 2 hours", "5 miles an hour"),
    ("3 feet per second", "3 feet a second"),
  )

  expect standard(said) == understood
}

test "reads counts of things" {
  (said, understood) = each(
    ("three barns stacked up", "3 × a barn"),
    ("half a barn", "1/2 × a barn"),
    ("two of my horses", "2 × your horses"),
    ("a couple of oxen", "2 × an ox"),
    ("a quarter horse", "1 × a quarter horse"),
    ("a quarter of a horse", "1/4 × a horse"),
    ("a pound cake", "1 × a pound cake"),
    ("a ten gallon hat", "1 × a ten gallon hat"),
  )

  expect standard(said) == understood
}

expect standard(
  each("3 feet 2 pounds", "3 hours a day", "1e9 barns", "a barn and a half", "3", "")
) fails :unclear

expect standard(each("a few barns", "hundreds of cows")) fails :vague_number
expect standard("his hat") fails :who
