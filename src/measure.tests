type Part = Int where 1 <= it <= 1_000_000

fn size_of(count: Int, unit: NamedUnit) -> Fraction {
  Amount { count: Fraction(count), unit: :named(unit) }.size()
}

fn told(measure: Measure, top: Int, bottom: Int = 1) -> Text {
  "{Amount.of(measure, Fraction(top, bottom))}"
}

test "each unit is what its definition says" {
  definitions: List<(Int, NamedUnit, Int, NamedUnit)> = [
    (1, :mile, 1760, :yard),
    (1, :yard, 3, :foot),
    (1, :foot, 12, :inch),
    (1, :hand, 4, :inch),
    (100, :inch, 254, :centimeter),
    (1, :meter, 100, :centimeter),
    (1, :kilometer, 1000, :meter),
    (1, :ton, 2000, :pound),
    (1, :pound, 16, :ounce),
    (1, :kilogram, 1000, :gram),
    (100_000, :pound, 45_359_237, :gram),
    (1, :century, 100, :year),
    (1, :year, 12, :month),
    (1, :year, 365, :day),
    (1, :week, 7, :day),
    (1, :day, 24, :hour),
    (1, :hour, 60, :minute),
    (1, :minute, 60, :second),
  ]

  for (count, unit, other_count, other) in definitions {
    expect unit.measure == other.measure and size_of(count, unit) == size_of(other_count, other)
  }

  speeds: List<(NamedUnit, NamedUnit, NamedUnit)> = [
    (:mph, :mile, :hour),
    (:fps, :foot, :second),
    (:fpm, :foot, :minute),
    (:kph, :kilometer, :hour),
    (:ipd, :inch, :day),
  ]

  for (speed, distance, time) in speeds { expect speed.size() == distance.size().over(time.size()) }
}

test "no two units share a name" {
  unit = each(NamedUnit.all)
  expect NamedUnit.spelled(unit.singular) == unit and NamedUnit.spelled(unit.plural) == unit
  for alias in unit.aliases.words() { expect NamedUnit.spelled(alias) == unit }
}

expect told(:height, 90) == "90 feet"
expect told(:height, 7920) == "1 1/2 miles"
expect told(:height, 1, 24) == "1/2 of an inch"
expect told(:height, 2500, 381) == "2 meters"
expect told(:height, 30, 7) == "4 2/7 feet"
expect told(:weight, 2000) == "1 ton"
expect told(:speed, 88) == "60 miles an hour"
expect told(:time, 8100) == "2 1/4 hours"
expect told(:time, 11_820) == "197 minutes"

test "choosing a unit keeps the size and the measure" (measure: Measure, top: Part, bottom: Part) {
  amount = Amount.of(measure, Fraction(top, bottom))
  expect amount.unit.measure() == measure and amount.size() == Fraction(top, bottom)
}

test "a size that comes from any unit is below one only in a smallest unit" (
  unit: NamedUnit,
  top: Part,
  bottom: Part,
) {
  for count in [Fraction(top, bottom), Fraction(1, bottom)] {
    amount = Amount.of(unit.measure, count.times(unit.size()))
    if amount.count.is_below_one() and unit.measure is not :speed {
      expect "inch centimeter ounce gram second".words().has(amount.unit.singular())
    }
  }
}

expect told(:speed, 22, 15 * 97) == "1/97 of a mile an hour"

test "a metric figure with no decimal that ends keeps its fraction" {
  (top, bottom, unit, text) = each(
    (1, 3, Unit.named(:meter), "1/3 of a meter"),
    (10, 3, Unit.named(:kilogram), "3 1/3 kilograms"),
    (7, 6, Unit.named(:kph), "1 1/6 kilometers an hour"),
    (1397, 75_000, Unit.per(:meter, :second), "1,397/75,000 of a meter a second"),
  )

  expect "{Amount { count: Fraction(top, bottom), unit }}" == text
}
