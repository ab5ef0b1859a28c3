// The four kinds of measure, and the units that each is told in.
import ./fraction { Fraction }
import ./meaning { in_base_units, value_of }

// The columns have the words in "is as tall as", "must be taller than" and "is shorter than".
pub table Measure | verb: Str | plain_verb: Str | adverb: Str | more: Str | less: Str {
  height          | "is"      | "be"            | "tall"      | "taller"  | "shorter"
  weight          | "weighs"  | "weigh"         | "much"      | "more"    | "less"
  speed           | "goes"    | "go"            | "fast"      | "faster"  | "slower"
  time            | "takes"   | "take"          | "long"      | "longer"  | "less time"
}

// A unit is top / bottom of its measure's base unit: a foot, a pound, a foot a second or a second.
// The jackalope picks among those marked `is_spoken`, and prefers the earlier ones.
pub table NamedUnit | measure: Measure | top: Int | bottom: Int | is_spoken: Bool | singular: Str
    | plural: Str | aliases: Str {
  mile       | :height | 5280          | 1          | true  | "mile"              | "miles"              | "mi"
  yard       | :height | 3             | 1          | false | "yard"              | "yards"              | "yd"
  foot       | :height | 1             | 1          | true  | "foot"              | "feet"               | "ft"
  hand       | :height | 1             | 3          | false | "hand"              | "hands"              | ""
  inch       | :height | 1             | 12         | true  | "inch"              | "inches"             | ""
  kilometer  | :height | 1_250_000     | 381        | true  | "kilometer"         | "kilometers"         | "km kilometre kilometres"
  meter      | :height | 1250          | 381        | true  | "meter"             | "meters"             | "m metre metres"
  centimeter | :height | 25            | 762        | true  | "centimeter"        | "centimeters"        | "cm centimetre centimetres"
  ton        | :weight | 2000          | 1          | true  | "ton"               | "tons"               | ""
  pound      | :weight | 1             | 1          | true  | "pound"             | "pounds"             | "lb lbs"
  ounce      | :weight | 1             | 16         | true  | "ounce"             | "ounces"             | "oz"
  kilogram   | :weight | 100_000_000   | 45_359_237 | true  | "kilogram"          | "kilograms"          | "kg kilo kilos"
  gram       | :weight | 100_000       | 45_359_237 | true  | "gram"              | "grams"              | "g"
  mph        | :speed  | 22            | 15         | true  | "mile an hour"      | "miles an hour"      | "mph"
  fps        | :speed  | 1             | 1          | true  | "foot a second"     | "feet a second"      | "ft/s"
  fpm        | :speed  | 1             | 60         | true  | "foot a minute"     | "feet a minute"      | ""
  kph        | :speed  | 3125          | 3429       | true  | "kilometer an hour" | "kilometers an hour" | "kph km/h"
  ipd        | :speed  | 1             | 1_036_800  | true  | "inch a day"        | "inches a day"       | ""
  century    | :time   | 3_153_600_000 | 1          | false | "century"           | "centuries"          | ""
  year       | :time   | 31_536_000    | 1          | true  | "year"              | "years"              | ""
  month      | :time   | 2_628_000     | 1          | false | "month"             | "months"             | ""
  week       | :time   | 604_800       | 1          | false | "week"              | "weeks"              | ""
  day        | :time   | 86_400        | 1          | true  | "day"               | "days"               | ""
  hour       | :time   | 3600          | 1          | true  | "hour"              | "hours"              | "hr hrs"
  minute     | :time   | 60            | 1          | true  | "minute"            | "minutes"            | "min mins"
  second     | :time   | 1             | 1          | true  | "second"            | "seconds"            | "sec secs"
}

pub fn NamedUnit.spelled(word: Str) -> NamedUnit? {
  for unit in NamedUnit.all {
    if word == unit.singular or word == unit.plural or unit.aliases.words().has(word) {
      return unit
    }
  }

  none
}

// True of "ft", but not of "metre".
pub fn NamedUnit.is_short_form(word: Str) -> Bool {
  NamedUnit.all.any(unit => unit.aliases.words().has(word) and word.size < unit.singular.size)
}

pub fn NamedUnit.size(self) -> Fraction { Fraction(@top, @bottom) }

fn NamedUnit.is_metric(self) -> Bool {
  self is :kilometer | :meter | :centimeter | :kilogram | :gram | :kph
}

pub type HeightUnit = NamedUnit where it.measure is :height
pub type TimeUnit = NamedUnit where it.measure is :time

// A speed can also be told in any unit of height for any unit of time.
pub type Unit = named(NamedUnit) | per(distance: HeightUnit, time: TimeUnit)

pub fn Unit.measure(self) -> Measure {
  match self {
    :named(unit) => unit.measure
    :per(_, _) => :speed
  }
}

fn Unit.is_metric(self) -> Bool {
  match self {
    :named(unit) => unit.is_metric()
    :per(distance, _) => distance.is_metric()
  }
}

fn Unit.size(self) -> Fraction {
  claim value_of(result).equals(meaning.unit_value(self))

  match self {
    :named(unit) => unit.size()
    :per(distance, time) => distance.size().over(time.size())
  }
}

pub fn Unit.singular(self) -> Text {
  match self {
    :named(unit) => unit.singular
    :per(distance, time) => "{distance.singular} {with_article(time.singular)}"
  }
}

pub fn Unit.plural(self) -> Text {
  match self {
    :named(unit) => unit.plural
    :per(distance, time) => "{distance.plural} {with_article(time.singular)}"
  }
}

fn with_article(unit: Str) -> Text {
  if unit.cut(' ').0 is "inch" | "ounce" | "hour" { "an {unit}" } else { "a {unit}" }
}

pub data Amount { count: Fraction, unit: Unit }

// Returns the amount in its measure's base unit.
pub fn Amount.size(self) -> Fraction {
  claim value_of(result).equals(in_base_units(self))

  @count.times(@unit.size())
}

pub fn Amount.times(self, factor: Fraction) -> Amount {
  Amount { ..self, count: factor.times(@count) }
}

pub fn Amount.in_unit(self, unit: Unit) -> Amount {
  require unit.measure() == @unit.measure()
  claim result.unit == unit and in_base_units(result).equals(in_base_units(self))

  Amount.counted_in(unit, @size())
}

fn Amount.counted_in(unit: Unit, size: Fraction) -> Amount {
  claim result.unit == unit and value_of(size).equals(in_base_units(result))

  one = unit.size()
  count = size.over(one)
  proof meaning.product_of_equals(size, count, one, value_of(size), meaning.unit_value(unit))
  Amount { count, unit }
}

// Tells a size in the unit that reads best. The size itself is never rounded.
pub fn Amount.of(measure: Measure, size: Fraction) -> Amount {
  claim result.unit.measure() == measure
  claim value_of(size).equals(in_base_units(result))

  // No height, weight or time is told as a sliver of a large unit.
  claim if measure is not :speed and result.count.top() < result.count.bottom() {
    result.unit is :named(:inch | :centimeter | :ounce | :gram | :second)
  }

  spoken = NamedUnit.all.filter(unit => unit.measure == measure and unit.is_spoken)
  amounts = spoken.map(unit => Amount.counted_in(:named(unit), size))
  readable = amounts.filter(amount => amount.is_readable())
  readable.min_by(amount => awkwardness(amount.count)) else panic("a smallest unit suits any size")
}

fn Amount.is_readable(self) -> Bool {
  @unit is :named(:inch | :centimeter | :ounce | :gram | :second)
    or @unit.measure() is :speed
    or not @count.is_below_one()
}

// Halves, thirds and quarters read as easily as whole numbers do. Other counts go by their length.
fn awkwardness(count: Fraction) -> Int {
  is_simple = count.denominator.to_u64() is some(parts) and parts <= 4
  digits = count.numerator.bit_length() + count.denominator.bit_length()
  if is_simple and not count.is_below_one() {
    0
  } else if count.is_below_one() {
    digits + 8
  } else {
    digits
  }
}

// A metric figure is a decimal, unless it would have to be rounded, as 1/3 of a meter would.
pub Amount is Shown {
  fn text(self) -> Text {
    name = if @count.is_one() { @unit.singular() } else { @unit.plural() }
    if @unit.is_metric() and @count.decimal() is some(figure) { return "{figure} {name}" }
    if @count.is_below_one() { return "{@count} of {with_article(@unit.singular())}" }

    "{@count} {name}"
  }
}
