// Reads an exact number, in digits or in words.
import big { Nat }
import system
import ./fraction { Fraction }
import ./words { Word, after, skip }

// A number that's zero, negative or divided by zero.
pub data NotPositive {}

// A number, and the words that follow it.
pub data Reading { value: Fraction, rest: [Word] }

const ones = "one two three four five six seven eight nine ten eleven twelve thirteen fourteen fifteen sixteen seventeen eighteen nineteen"
const tens = "twenty thirty forty fifty sixty seventy eighty ninety"
const ordinal_ones = "first second third fourth fifth sixth seventh eighth ninth tenth eleventh twelfth thirteenth fourteenth fifteenth sixteenth seventeenth eighteenth nineteenth"
const ordinal_tens = "twentieth thirtieth fortieth fiftieth sixtieth seventieth eightieth ninetieth"

table Magnitude | size: Int {
  dozen         | 12
  hundred       | 100
  thousand      | 1000
  million       | 1_000_000
  billion       | 1_000_000_000
  trillion      | 1_000_000_000_000
}

// Reads the number that the words begin with, such as "2 1/2", "two and a half" or "half a dozen".
pub fn read(words: [Word]) -> Reading? {
  var number = read_part(words) else try read_mixed(words)
  loop {
    rest = if number.value.is_below_one() { skip(number.rest, "of a|a") } else { number.rest }
    magnitude = magnitude_at(rest) else return number
    value = number.value.times(Fraction(magnitude.size))
    number = add_part_of_magnitude(value, magnitude, rest[1..])
      else Reading { value, rest: rest[1..] }
  }
}

fn read_mixed(words: [Word]) -> Reading? {
  whole = try read_whole(words, none)
  last_read = words.size - whole.rest.size - 1
  if magnitude_at(words[last_read..]) is some(magnitude)
      and add_part_of_magnitude(whole.value, magnitude, whole.rest) is some(sum) {
    return sum
  }

  // With no "and", "6 half hours" are 3.
  if after(whole.rest, "half") is some(rest) {
    return Reading { value: whole.value.over(Fraction(2)), rest }
  }

  extra = read_part(skip(whole.rest, "and")) else return whole
  Reading { value: whole.value.plus(extra.value), rest: extra.rest }
}

// Reads the end of "a dozen and a half", which is half a dozen more. "A hundred and a half" isn't
// said that way.
fn add_part_of_magnitude(value: Fraction, magnitude: Magnitude, rest: [Word]) -> Reading? {
  from rest

  if magnitude is :hundred | :thousand { return none }
  extra = try read_part(try after(rest, "and"))
  Reading { value: value.plus(extra.value.times(Fraction(magnitude.size))), rest: extra.rest }
}

// Reads "3/4", "half", "a third", "two thirds" or "two-thirds".
pub fn read_part(words: [Word]) -> Reading? {
  first = (try words.first()).lower
  if first.cut('/') is (top, some(bottom)) {
    return Reading { value: (try read_digits(top)).over(try read_digits(bottom)), rest: words[1..] }
  }

  if first == "half" { return Reading { value: Fraction(1, 2), rest: words[1..] } }

  // "Twenty-fifth" isn't twenty fifths.
  if parts_in(first) is not none and not first.starts_with("one-") { return none }
  if first.cut('-') is (count, some(name)) and parts_in(name.trim_suffix("s")) is some(parts) {
    return Reading { value: Fraction(try count_in(count), parts), rest: words[1..] }
  }

  // Alone, "3 quarters" are coins.
  if first.to_u64() is not none {
    part = try read_part_name(words[1..])
    if not leads_to_whole(part.rest) { return none }
    return Reading { value: part.value.times(try read_digits(first)), rest: part.rest }
  }

  pair = below_hundred("{first}-{(try words.get(1)).lower}")
  count = pair else try count_in(first)
  part = try read_part_name(words[if pair is none { 1 } else { 2 }..])
  Reading { value: part.value.times(Fraction(count)), rest: part.rest }
}

fn count_in(word: Str) -> Int? {
  if word == "a" or word == "an" { 1 } else { below_hundred(word) }
}

// Reads "thirds", "sixty-fourth" or "ten thousandths" as one such part.
fn read_part_name(words: [Word]) -> Reading? {
  for size in 1..=min(words.size, 2) {
    name = words[..size].map(word => word.lower[..]).join("-")
    parts = parts_in(name.trim_suffix("s")) else continue

    // A thirty-second nap is a whole one.
    if name.contains("second") and not leads_to_whole(words[size..]) { return none }
    return Reading { value: Fraction(1, parts), rest: words[size..] }
  }

  none
}

// Says whether these words go on to say what a part is of.
fn leads_to_whole(words: [Word]) -> Bool { after(words, "of|as|a|an|the") is not none }

// Returns how many make a whole, which is 16 for "sixteenth".
pub fn parts_in(name: Str) -> Int? {
  if name == "half" { return 2 }
  if name == "quarter" { return 4 }
  if ordinal_ones.words().list()[2..].find(name) is some(at) { return at + 3 }
  if ordinal_tens.words().list().find(name) is some(at) { return 20 + 10 * at }
  (first, second) = name.cut('-')
  last = second else return magnitude_of_part(name)
  if magnitude_of_part(last) is some(size) {
    return size * if first == "hundred" { 100 } else { try below_hundred(first) }
  }

  21 + 10 * (try tens.words().list().find(first)) + try ordinal_ones.words().list()[..9].find(last)
}

fn magnitude_of_part(name: Str) -> Int? { Magnitude.from_name(try name.strip_suffix("th"))?.size }

// Reads "12.5", "a dozen" or "two hundred and six". What follows a magnitude may only use smaller
// ones.
fn read_whole(words: [Word], below: Magnitude?) -> Reading? {
  var number = try read_small(words)
  while magnitude_at(number.rest) is some(magnitude) {
    if below is some(limit) and magnitude.size >= limit.size { break }
    number = Reading { value: number.value.times(Fraction(magnitude.size)), rest: number.rest[1..] }
    rest = skip(number.rest, "and")
    if read_part(rest) is none and read_whole(rest, magnitude) is some(extra) {
      number = Reading { value: number.value.plus(extra.value), rest: extra.rest }
    }
  }

  number
}

fn read_small(words: [Word]) -> Reading? {
  first = (try words.first()).lower
  rest = words[1..]
  if first == "zero" or first == "minus" or first == "negative" { fail NotPositive {} }
  if first == "a" and magnitude_at(rest) is not none { return Reading { value: Fraction(1), rest } }
  if after(words, "a couple|a pair") is some(more) {
    return Reading { value: Fraction(2), rest: skip(more, "of") }
  }

  if read_digits(first) is some(value) { return Reading { value, rest } }
  if rest.first() is some(next) and below_hundred("{first}-{next.lower}") is some(both) {
    return Reading { value: Fraction(both), rest: rest[1..] }
  }

  Reading { value: Fraction(try below_hundred(first)), rest }
}

// Reads "six", "sixty" or "sixty-six".
fn below_hundred(word: Str) -> Int? {
  if ones.words().list().find(word) is some(at) { return at + 1 }
  (first, second) = word.cut('-')
  round = 20 + 10 * try tens.words().list().find(first)
  extra = second else return round
  round + 1 + try ones.words().list()[..9].find(extra)
}

fn magnitude_at(words: [Word]) -> Magnitude? { Magnitude.from_name((try words.first()).lower) }

// Reads "1,200" or "0.75". Commas have to set off thousands, so "1,5" is no number.
pub fn read_digits(text: Str) -> Fraction? {
  (whole, point) = text.trim_prefix("-").cut('.')
  groups = whole.split(',').list()
  if groups[1..].any(group => group.size != 3) { return none }
  if groups.size > 1 and (groups[0].size > 3 or groups[0].starts_with("0")) { return none }
  places = point else ""
  top = try Nat.parse_decimal(groups.join("") + places, system.no_limit)
  if text.starts_with("-") { fail NotPositive {} }
  Fraction.of(top, Nat.from_u64(10).pow(places.size)) else fail NotPositive {}
}
