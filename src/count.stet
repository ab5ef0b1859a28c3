// Decides where a count ends and a name begins, as in "a quarter of a horse" and "a quarter horse".
// `overlap` has the rule, and `is_part_of_measure` its one exception.
import ./amount { after_size }
import ./fraction { Fraction }
import ./number { Reading }
import ./small_words { object_openers }
import ./vocabulary { read_measure_of }
import ./words { Word, after, is_just, skip }

// Which words of a number belong to the name after it.
type Overlap =
  | nothing                    // "three barns", or "a quarter of a horse"
  | all                        // "a quarter horse"
  | last_word(count: Reading)  // "two quarter horses"

// After one of these, a number is all count, since no name could go on that way.
const count_endings = "of|times|this|these|those|{object_openers}"

// A part such as "quarter" belongs to the name if "a", "an" or a count above one comes before it,
// unless the next word shows what it's a part of.
fn overlap(words: [Word], found: Reading) -> Overlap {
  from words

  if after(found.rest, count_endings) is not none or is_just(found.rest, "it") { return :nothing }
  if found.value.is_below_one() and after(words, "a|an") is not none { return :all }
  last = words.size - found.rest.size - 1
  if number.parts_in(words[last].lower) is not none
      and number.read(words[..last]) is some(whole)
      and whole.rest.is_empty()
      and whole.value.is_above_one() {
    return :last_word(Reading { value: whole.value, rest: words[last..] })
  }

  :nothing
}

// Where a named measure stands. It's right after the verb in "my dog is a third Bill's height".
pub type Place = after_verb | elsewhere

// Before a capitalized owner's measure, a part is a part after all. Only its capital tells "a third
// Bill's height" from "a third grader's height". In "A Quarter Horse's height is …" the part has a
// capital too, so the name is one, but right after the verb even that is a part.
fn is_part_of_measure(words: [Word], found: Reading, place: Place) -> Bool {
  if found.rest.first()?.is_capitalized() != true { return false }
  match overlap(words, found) {
    :nothing => false
    :all => place is :after_verb or not words[1].is_capitalized()
    :last_word(_) => true
  }
}

// Reads as much of a number as isn't part of the name after it.
pub fn read_count(words: [Word]) -> Reading? {
  found = try read_number(words)
  match overlap(words, found) {
    :nothing => without_link(found)
    :all => none
    :last_word(count) => count
  }
}

// Splits off the multiple before a named measure, as in "twice two horses' height". The owner keeps
// its own count, for `read_count` to read as it would if the owner stood alone.
pub fn split_multiple(words: [Word], place: Place) -> Reading {
  if read_multiplier(words) is some(multiple) { return multiple }
  found = read_number(words) else return once(words)
  is_multiple = after(found.rest, "times") is not none
    or read_measure_of(skip(found.rest, "of")) is not none
    or is_part_of_measure(words, found, place)
  if is_multiple { without_link(found) } else { once(words) }
}

// Reads "twice", "3 times" or "a quarter", where no name is expected, as before "as tall as".
pub fn read_multiple(words: [Word]) -> Reading? {
  read_multiplier(words) else without_link(try read_number(words))
}

pub fn once(words: [Word]) -> Reading { Reading { value: Fraction(1), rest: words } }

pub const multipliers = "twice|double|thrice|triple"

fn read_multiplier(words: [Word]) -> Reading? {
  rest = try after(words, multipliers)
  Reading { value: Fraction(if words[0].lower is "twice" | "double" { 2 } else { 3 }), rest }
}

// The number in "a thousand pound bull" counts nothing.
fn read_number(words: [Word]) -> Reading? {
  if after_size(words) is none { number.read(words) } else { none }
}

fn without_link(take found: Reading) -> Reading {
  Reading { value: found.value, rest: skip(found.rest, "of|times") }
}
