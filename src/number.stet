// Reads an exact number, in digits or in words.
import big { Nat }
import system
import ./fraction { Fraction }
import ./words { Word, after, skip }

// A number that's zero, negative or divided by zero.
pub data NotPositive {}

// A number, and the words that follow it.
pub data Reading { value: Fraction, rest: [Word] }

const ones = "one two three four five six seven eight nine ten eleven twelve thirteen fourteen fifteen sixteen seventeen eighteen nineteen"
const tens = "twenty thirty forty fifty sixty seventy eighty ninety"

table Scale | size: Int {
  dozen     | 12
  hundred   | 100
  thousand  | 1000
  million   | 1_000_000
  billion   | 1_000_000_000
  trillion  | 1_000_000_000_000
}

table Part   | parts: Int {
  half       | 2
  third      | 3
  quarter    | 4
  fourth     | 4
  fifth      | 5
  sixth      | 6
  seventh    | 7
  eighth     | 8
  ninth      | 9
  tenth      | 10
  hundredth  | 100
  thousandth | 1000
  millionth  | 1_000_000
}

// Reads the number that the words begin with, such as "2 1/2", "two and a half" or "half a dozen".
pub fn read(words: [Word]) -> Reading? {
  var number = read_part(words) else try read_mixed(words)
  loop {
    rest = if number.value.is_below_one() { skip(number.rest, "of a|a") } else { number.rest }
    scale = scale_at(rest) else return number
    value = number.value.times(Fraction(scale.size))
    number = add_part_of_scale(value, scale, rest[1..]) else Reading { value, rest: rest[1..] }
  }
}

fn read_mixed(words: [Word]) -> Reading? {
  whole = try read_whole(words, none)
  last_read = words.size - whole.rest.size - 1
  if scale_at(words[last_read..]) is some(scale)
      and add_part_of_scale(whole.value, scale, whole.rest) is some(sum) {
    return sum
  }

  extra = read_part(skip(whole.rest, "and")) else return whole
  Reading { value: whole.value.plus(extra.value), rest: extra.rest }
}

// Reads the end of "a dozen and a half", which is half a dozen more. "A hundred and a half" isn't
// said that way.
fn add_part_of_scale(value: Fraction, scale: Scale, rest: [Word]) -> Reading? {
  from rest

  if scale is :hundred | :thousand { return none }
  extra = try read_part(try after(rest, "and"))
  Reading { value: value.plus(extra.value.times(Fraction(scale.size))), rest: extra.rest }
}

// Reads "3/4", "half", "a third", "two thirds" or "two-thirds".
pub fn read_part(words: [Word]) -> Reading? {
  first = (try words.first()).lower
  if first.cut('/') is (top, some(bottom)) {
    return Reading { value: (try read_digits(top)).over(try read_digits(bottom)), rest: words[1..] }
  }

  if first == "half" { return Reading { value: Fraction(1, 2), rest: words[1..] } }
  if first.cut('-') is (count, some(name)) and part_of(count, name) is some(value) {
    return Reading { value, rest: words[1..] }
  }

  Reading { value: try part_of(first, (try words.get(1)).lower), rest: words[2..] }
}

fn part_of(count: Str, name: Str) -> Fraction? {
  part = try Part.from_name(name.trim_suffix("s"))
  Fraction(if count == "a" or count == "an" { 1 } else { try below_hundred(count) }, part.parts)
}

// Reads "12.5", "a dozen" or "two hundred and six". What follows a scale may only use smaller ones.
fn read_whole(words: [Word], below: Scale?) -> Reading? {
  var number = try read_small(words)
  while scale_at(number.rest) is some(scale) {
    if below is some(limit) and scale.size >= limit.size { break }
    number = Reading { value: number.value.times(Fraction(scale.size)), rest: number.rest[1..] }
    rest = skip(number.rest, "and")
    if read_part(rest) is none and read_whole(rest, scale) is some(extra) {
      number = Reading { value: number.value.plus(extra.value), rest: extra.rest }
    }
  }

  number
}

fn read_small(words: [Word]) -> Reading? {
  first = (try words.first()).lower
  rest = words[1..]
  if first == "zero" or first == "minus" or first == "negative" { fail NotPositive {} }
  if first == "a" and scale_at(rest) is not none { return Reading { value: Fraction(1), rest } }
  if after(words, "a couple|a pair") is some(more) {
    return Reading { value: Fraction(2), rest: more }
  }

  if read_digits(first) is some(value) { return Reading { value, rest } }
  if rest.first() is some(next) and below_hundred("{first}-{next.lower}") is some(both) {
    return Reading { value: Fraction(both), rest: rest[1..] }
  }

  Reading { value: Fraction(try below_hundred(first)), rest }
}

// Reads "six", "sixty" or "sixty-six".
fn below_hundred(word: Str) -> Int? {
  if ones.words().list().find(word) is some(at) { return at + 1 }
  (first, second) = word.cut('-')
  round = 20 + 10 * try tens.words().list().find(first)
  extra = second else return round
  round + 1 + try ones.words().list()[..9].find(extra)
}

fn scale_at(words: [Word]) -> Scale? { Scale.from_name((try words.first()).lower) }

// Reads "1,200" or "0.75". Commas have to set off thousands, so "1,5" is no number.
pub fn read_digits(text: Str) -> Fraction? {
  (whole, point) = text.trim_prefix("-").cut('.')
  groups = whole.split(',').list()
  if groups[1..].any(group => group.size != 3) { return none }
  places = point else ""
  top = try Nat.parse_decimal(groups.join("") + places, system.no_limit)
  if text.starts_with("-") { fail NotPositive {} }
  Fraction.of(top, Nat.from_u64(10).pow(places.size)) else fail NotPositive {}
}
