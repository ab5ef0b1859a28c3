// Reads a figure in units, such as "6 feet 2 inches" or "a mile a minute".
import ./fraction { Fraction }
import ./measure { Amount, NamedUnit }
import ./number { NotPositive }
import ./thing
import ./words { Word, after, is_just, skip }

pub data AmountReading { amount: Amount, rest: [Word] }

// Three tons of bricks weigh three tons, but a pound cake is a thing.
pub fn AmountReading.is_whole(self) -> Bool { @rest.is_empty() or after(@rest, "of") is not none }

// Reads the amount that the words begin with, such as "6 feet 2 inches" or "a mile a minute".
pub fn read_amount(words: [Word]) -> AmountReading? {
  first = try read_sum(words)
  if first.amount.unit.measure() is not :height { return first }
  span = read_span(first.rest) else return first
  speed = first.amount.size().over(span.amount.size())
  AmountReading { amount: Amount.of(:speed, speed), rest: span.rest }
}

pub const span_openings = "a|an|per|every|each|in"

// Reads the time that a distance is covered in: "an hour", "per second" or "in 3 minutes".
pub fn read_span(words: [Word]) -> AmountReading? { read_time(try after(words, span_openings)) }

// Reads "3 minutes", or a lone "minute".
pub fn read_time(words: [Word]) -> AmountReading? {
  span = read_sum(words) else (try read_unit(Fraction(1), words)).with_part()
  if span.amount.unit.measure() is :time { span } else { none }
}

fn read_sum(words: [Word]) -> AmountReading? {
  var sum = (try read_term(words)).with_part()
  measure = sum.amount.unit.measure()
  while read_term(skip(sum.rest, "and")) is some(next) {
    term = next.with_part()

    // "3 hours a day" isn't a sum.
    if term.amount.unit.measure() != measure or after(sum.rest, "a|an") is not none { break }
    sum = AmountReading {
      amount: Amount.of(measure, sum.amount.size().plus(term.amount.size())),
      rest: term.rest,
    }
  }

  sum
}

fn read_term(words: [Word]) -> AmountReading? {
  if read_run_together(try words.first()) is some(amount) {
    return AmountReading { amount, rest: words[1..] }
  }

  if number.read(words) is some(count) {
    return read_unit(
      count.value,
      skip(count.rest, if count.value.is_below_one() { "of an|of a|an|a" } else { "of" }),
    )
  }

  read_unit(Fraction(1), try after(words, "a|an"))
}

// Reads "90mph".
fn read_run_together(word: Word) -> Amount? {
  at = try word.lower.bytes.find_where(byte => byte.is_letter())
  unit = try NamedUnit.spelled(word.lower[at..])
  Amount { count: try number.read_digits(word.lower[..at]), unit: :named(unit) }
}

fn read_unit(count: Fraction, words: [Word]) -> AmountReading? {
  from words

  unit = try NamedUnit.spelled((try words.first()).lower)
  AmountReading { amount: Amount { count, unit: :named(unit) }, rest: words[1..] }
}

// Reads the end of "a mile and a half", unless that part has a unit of its own.
fn AmountReading.with_part(take self) -> AmountReading {
  more = after(@rest, "and") else return self
  extra = number.read_part(more) else return self
  if read_term(more) is not none { return self }
  AmountReading {
    amount: Amount { count: @amount.count.plus(extra.value), unit: @amount.unit },
    rest: extra.rest,
  }
}

pub fn ends_in_unit(words: [Word]) -> Bool {
  words.last() is some(last)
    and NamedUnit.spelled(last.lower.trim_chars(ascii_set("-.,0123456789"))) is not none
}

// True if "2 tons" or "per day" is anywhere among the words.
pub fn has_amount(words: [Word]) -> Bool {
  for at in 0..words.size {
    if read_term(words[at..]) is not none or read_span(words[at..]) is not none { return true }
  }

  false
}

// Says whether a name, less its article, begins with a number and a unit: "100-foot pine", or
// "thousand pound bull".
pub fn starts_with_size(name: [Word]) -> Bool {
  pieces = words.split(name.map(word => word.lower.replace("-", " ")).join(" "))
  first = pieces.first() else return false
  if NamedUnit.spelled(first.lower) is not none { return false }  // A pound cake has no number.
  with_article = words.split("a") + pieces
  (read_term(pieces) is not none or read_term(with_article) is not none) catch NotPositive(_) {
    pieces.get(1) is some(second) and NamedUnit.spelled(second.lower) is not none
  }
}

// Returns the bull in "a thousand pound bull", where the number is no count. "A thousand pound
// cakes" and "a thousand pounds of flour" have none.
pub fn after_size(words: [Word]) -> [Word]? {
  if after(words, "a") is none { return none }
  size = (if number.read(words) is none { none } else { read_amount(words) }) catch NotPositive(_) {
    none
  }

  name = (try size).rest
  is_one = after(name, "of") is none and thing.is_singular(name.map(word => word.said))
  if is_one { name } else { none }
}

pub fn starts_with_figure(words: [Word]) -> Bool {
  first = words.first() else return false
  is_just([first], "a|an")
    or first.lower[0].is_digit()
    or number.read(words) is not none
    or read_amount(words) is not none
}
