// Reads the jackalope's lines for the tests, as a player would. It has its own grammar, numbers and
// units, so that a slip in the program's isn't made here too. It shares only the arithmetic of
// fractions, which is proved.
import big { Nat }
import system
import ./fraction { Fraction }

pub table Kind | verbs: Str             | adverb: Str | greater: Str | lesser: Str {
  height       | "is am are be"         | "tall"      | "taller"     | "shorter"
  weight       | "weighs weigh"         | "much"      | "more"       | "less"
  speed        | "goes go covers cover" | "fast"      | "faster"     | "slower"
  time         | "takes take"           | "long"      | "longer"     | "less time"
}

// The sizes are the legal ones, in micrometers, nanograms and seconds.
pub table Unit | kind: Kind | plural: Str   | size: Int {
  mile         | :height    | "miles"       | 1_609_344_000
  yard         | :height    | "yards"       | 914_400
  foot         | :height    | "feet"        | 304_800
  hand         | :height    | "hands"       | 101_600
  inch         | :height    | "inches"      | 25_400
  kilometer    | :height    | "kilometers"  | 1_000_000_000
  meter        | :height    | "meters"      | 1_000_000
  centimeter   | :height    | "centimeters" | 10_000
  ton          | :weight    | "tons"        | 907_184_740_000_000
  pound        | :weight    | "pounds"      | 453_592_370_000
  ounce        | :weight    | "ounces"      | 28_349_523_125
  kilogram     | :weight    | "kilograms"   | 1_000_000_000_000
  gram         | :weight    | "grams"       | 1_000_000_000
  century      | :time      | "centuries"   | 3_153_600_000
  year         | :time      | "years"       | 31_536_000
  month        | :time      | "months"      | 2_628_000
  week         | :time      | "weeks"       | 604_800
  day          | :time      | "days"        | 86_400
  hour         | :time      | "hours"       | 3600
  minute       | :time      | "minutes"     | 60
  second       | :time      | "seconds"     | 1
}

// One measure of one thing. The name is in the jackalope's words, with no article or plural.
pub data Term { name: Text, kind: Kind }

pub table Sense | said: Str {
  exactly       | ""
  more_than     | "more than "
  at_least      | "at least "
  less_than     | "less than "
  at_most       | "at most "
}

// Says how left stands to ratio × right. With no right side, it says how left stands to the ratio.
pub data Fact { left: Term, sense: Sense = :exactly, ratio: Fraction, right: Term? }

// `line` is the whole of "#3 I say a barn is 30 feet tall."
pub data Numbered { number: Int, is_players: Bool, fact: Fact, line: Text }

pub fn boast_in(line: Str) -> Numbered? {
  numbered = try line.cut('#').1
  (number, rest) = numbered.cut(' ')
  players = (try rest).strip_prefix("You say ")
  said = players else try (try rest).strip_prefix("I say ")
  Numbered {
    number: try number.to_int(),
    is_players: players is not none,
    fact: fact_in(said),
    line: "#{numbered}",
  }
}

pub fn conclusion_in(line: Str) -> Fact? {
  fact_in(line.strip_prefix("So ") else try line.strip_prefix("Told straight, "))
}

pub fn boasts_in(lines: [Text]) -> List<Numbered> { lines.filter_map(line => boast_in(line)) }

pub fn conclusions_in(lines: [Text]) -> List<Fact> { lines.filter_map(line => conclusion_in(line)) }

// These are the conclusions that aren't corrections.
pub fn toppers_in(lines: [Text]) -> List<Fact> {
  conclusions_in(lines.filter(line => line.starts_with("So ")))
}

pub fn figures_in(lines: [Text]) -> List<Fact> {
  lines.filter_map(line => line.strip_prefix("By my figures, ").map(said => fact_in(said)))
}

pub fn fact_in(sentence: Str) -> Fact {
  read_fact(sentence.trim_chars(ascii_set(".!")).replace(" must ", " "))
    else panic("the jackalope's sentence makes no sense: {sentence}")
}

fn read_fact(sentence: Str) -> Fact? {
  for kind in Kind.all {
    for verb in kind.verbs.words() {
      (subject, some(rest)) = sentence.cut_text(" {verb} ") else continue
      left = Term { name: plain_name(subject), kind }
      sense =
        Sense.all.last_where(each => rest.starts_with(each.said)) else panic("one has no words")
      exact = rest.trim_prefix(sense.said)
      fact = if verb.starts_with("cover") {
        read_pace(left, exact)
      } else {
        read_comparison(left, exact) else read_rate(left, exact) else read_figure(left, exact)
      }

      return fact.map(found => Fact { ..found, sense }) else read_comparative(left, rest)
    }
  }

  none
}

// Reads "taller than your horse" or "less time than 3 winters".
fn read_comparative(left: Term, text: Str) -> Fact? {
  (comparative, other) = text.cut_text(" than ")
  if comparative != left.kind.greater and comparative != left.kind.lesser { return none }
  sense: Sense = if comparative == left.kind.greater { :more_than } else { :less_than }
  (ratio, name) = try read_counted("", try other)
  Fact { left, sense, ratio, right: Term { name, kind: left.kind } }
}

// Reads "twice as tall as your horse" or "as tall as 3 barns".
fn read_comparison(left: Term, text: Str) -> Fact? {
  (multiple, other) = text.cut_text("as {left.kind.adverb} as ")
  (ratio, name) = try read_counted(multiple, try other)
  Fact { left, ratio, right: Term { name, kind: left.kind } }
}

// Reads "the height of 3 barns in 1 minute".
fn read_pace(left: Term, text: Str) -> Fact? {
  (distance, span) = text.cut_text(" in ")
  (multiple, other) = distance.cut_text("the height of ")
  (count, name) = try read_counted(multiple, try other)
  ratio = count.over(try read_amount(:time, try span))
  Fact { left, ratio, right: Term { name, kind: :height } }
}

// Reads "1 minute for every 2 feet of your horse's height".
fn read_rate(left: Term, text: Str) -> Fact? {
  (amount, basis) = text.cut_text(" for every ")
  var parts = (try basis).split_text(" of ").map(part => copy part)
  whose = try parts.pop()
  (owner, measure) = whose.cut_last(' ')
  kind = try Kind.from_name(try measure)
  step = parts.join(" of ")
  per = read_unit(kind, step, is_plural: false) else try read_amount(kind, step)
  ratio = (try read_figure(left, amount)).ratio.over(per)
  Fact { left, ratio, right: Term { name: plain_name(owner), kind } }
}

// Reads "90 feet tall" or "3 tons".
fn read_figure(left: Term, text: Str) -> Fact? {
  amount = if left.kind is :height { try text.strip_suffix(" tall") } else { text }
  Fact { left, ratio: try read_amount(left.kind, amount), right: none }
}

// The count is either in front, as "twice" or "3 times", or with the name, as in "3 barns".
fn read_counted(multiple: Str, other: Str) -> (Fraction, Text)? {
  if multiple.is_empty() {
    (count, name) = read_number(other) else (Fraction(1), other)
    return (count, plain_name(name))
  }

  if multiple == "twice " { return (Fraction(2), plain_name(other)) }
  if multiple == "half " { return (Fraction(1, 2), plain_name(other)) }
  (count, "" | "times " | "of ") = try read_number(multiple) else return none
  (count, plain_name(other))
}

// Reads "2 1/2 tons", "1/3 of a mile an hour" or "0.75 meters". A metric figure is refused in any
// form but its own, so each line that's read is held to that.
fn read_amount(kind: Kind, text: Str) -> Fraction? {
  if text.cut(' ') is (figure, some(name)) and is_metric(name) and not figure.has('/') {
    count = try read_decimal(figure)
    if decimal_of(count) != figure { return none }
    return count.times(try read_unit(kind, name, is_plural: not count.is_one()))
  }

  (count, rest) = try read_number(text)
  unit = rest.trim_prefix("of an ").trim_prefix("of a ")
  if is_metric(unit) and decimal_of(count) is not none { return none }
  count.times(try read_unit(kind, unit, is_plural: count.is_above_one()))
}

fn is_metric(unit: Str) -> Bool {
  unit.cut(' ').0.trim_suffix("s") is "kilometer" | "meter" | "centimeter" | "kilogram" | "gram"
}

// Returns how a count of this unit should be written.
pub fn figure_for(count: Fraction, unit: Str) -> Text {
  if is_metric(unit) and decimal_of(count) is some(figure) { figure } else { "{count}" }
}

// Moves the point a place at a time. If that cancels nothing, the decimal never ends.
fn decimal_of(count: Fraction) -> Text? {
  var moved = copy count, places = 0
  while moved.denominator != Nat.from_u64(1) {
    next = moved.times(Fraction(10))
    if next.denominator == moved.denominator { return none }
    moved = next
    places += 1
  }

  var whole = moved.numerator.decimal().pad_start(places + 1, '0')
  part = copy whole[whole.size - places..]
  whole.truncate(whole.size - places)
  var at = whole.size - 3
  while at > 0 {
    whole.insert(at, ",")
    at -= 3
  }

  if places == 0 { whole } else { "{whole}.{part}" }
}

fn read_decimal(word: Str) -> Fraction? {
  (whole, point) = word.cut('.')
  places = point else ""
  read_digits("{whole}{places}/1{"0".repeat(places.size)}")
}

// Returns the size of a unit, if it's one for this kind of measure.
fn read_unit(kind: Kind, text: Str, is_plural: Bool) -> Fraction? {
  if kind is :speed {
    [distance, "a" | "an", time] = text.words().list() else return none
    return (try read_unit(:height, distance, is_plural)).over(try read_unit(:time, time, false))
  }

  unit = try Unit.all.first_where(each => text == if is_plural { each.plural } else { each.name })
  if unit.kind == kind { Fraction(unit.size) } else { none }
}

// Reads the "1,200", "2/3" or "7 1/2" that the text begins with, and returns what follows.
fn read_number(text: Str) -> (Fraction, Str)? {
  (first, after_first) = text.cut(' ')
  rest = after_first else ""
  (second, after_second) = rest.cut(' ')
  value = try read_digits(first)
  if not second.has('/') { return (value, rest) }
  (value.plus(try read_digits(second)), after_second else "")
}

fn read_digits(word: Str) -> Fraction? {
  digits = word.replace(",", "")
  (top, bottom) = digits.cut('/')
  Fraction.of(
    try Nat.parse_decimal(top, system.no_limit),
    try Nat.parse_decimal(bottom else "1", system.no_limit),
  )
}

// Makes one name of "a barn", "the barn", "barns" and "barns'". It only knows plurals in s.
fn plain_name(name: Str) -> Text {
  if name is "I" | "me" | "my" { return "I" }
  if name is "you" | "your" { return "you" }
  name.lower_ascii()
    .words()
    .filter(word => word is not "a" | "an" | "the")
    .map(word => word.trim_suffix("'s").trim_suffix("'").trim_suffix("s"))
    .join(" ")
}

test "the listener reads a figure, and refuses one in another measure's unit" {
  barn = Term { name: "barn", kind: :height }
  expect fact_in("barns must be 2.5 meters tall!")
    == Fact { left: barn, ratio: Fraction(2_500_000), right: none }
  expect read_fact(each("a barn is 3 tons tall", "a barn weighs twice as tall as me")) is none
}

test "the listener takes a figure in just one form" {
  for figure in ["1 meter", "0.75 meters", "1,200.0625 meters", "3 1/3 meters", "1/3 of a meter"] {
    expect read_amount(:height, figure) is not none
  }

  for figure in """
      2 1/2 meters, 3/4 of a meter, 0.75 meter, 0.75 of a meter, .75 meters, 2.50 meters, 2.0 meters
      1200.5 meters, 0.062,5 meters, 1 meters, 2.5 feet
      """.lines()
      .flat_map(line => line.split_text(", ")) {
    expect read_amount(:height, figure) is none
  }

  expect read_fact("a barn is 2.5 times as tall as me") is none
}
