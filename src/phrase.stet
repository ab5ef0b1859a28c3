// Reads the parts of a sentence: names, counts of things, and what a thing is held up against.
import unicode
import ./amount { after_size, has_amount, read_amount, starts_with_size }
import ./boast { Quantity }
import ./confusion { Confusion }
import ./count { read_count }
import ./fraction { Fraction }
import ./hedge
import ./measure { Amount, Measure, NamedUnit }
import ./number { Reading }
import ./small_words { inner_pronouns, is_among, object_openers, pointers, possessives, pronouns }
import ./stray
import ./thing { Thing, Topic }
import ./vocabulary { read_measure_of }
import ./words { Word, after, before, cut, has_pause, is_just, skip }

// What a thing is held up against: "three barns", or "90 feet".
pub type Standard = things(count: Fraction, thing: Thing) | amount(Amount)

// A name with one of these in it is more likely two boasts, or one that says more than was read.
const joining_words =
  "as|than|times|and|or|but|plus|not|never|isn't|is|are|weighs|takes|lasts|for every"

const question_words = "what|what's|who|which|where|when|does|do|did|if|suppose"

// A measure of a thing is no thing, so "my horse's weight" is refused here. Otherwise it could be
// given a height.
pub fn read_thing(words: [Word], topic: Topic) -> Thing {
  meant = if after(words, possessives) is some([_, ..]) { topic.his } else { topic.him }
  if meant is none and after(words, pronouns) is not none { fail Confusion.who }
  if is_just(words, pointers) { fail Confusion.who }
  named = Thing.named(name_words(words), topic) else fail Confusion.unclear
  if read_measure_of(words) is not none or split_owner(words) is not none {
    fail Confusion.which_measure
  }

  if starts_with_size(skip(words, "a|an|the|that")) { named.with_size() } else { named }
}

// Reads a thing whose measure is wanted. The name may repeat that measure, but not give another.
pub fn read_thing_for(measure: Measure, words: [Word], topic: Topic) -> Thing {
  quantity = read_quantity(words, topic) else return read_thing(words, topic)
  if quantity.measure != measure { fail Confusion.which_measure }
  quantity.thing
}

// Reads a name that's being counted, such as "barns".
pub fn read_kind(words: [Word]) -> Thing {
  kind = Thing.counted(name_words(words))
  if starts_with_size(words) { kind.with_size() } else { kind }
}

// The "an" that counting puts before the "it" of "how tall am I in it" is no part of the name.
pub fn name_of(thing: Thing) -> List<Word> {
  words.split(if is_among(thing.key, pronouns) { thing.key } else { thing.name })
}

// True of "the top of his hat", which would be one thing whoever was meant.
pub fn hides_pronoun(name: [Word]) -> Bool {
  rest = name.slice(1, name.size) else return false
  rest.any(word => is_among(thing.owner_in(word.lower) else word.lower, inner_pronouns))
}

// Reads "the height of my horse" or "my horse's height".
pub fn read_quantity(words: [Word], topic: Topic) -> Quantity? {
  if read_measure_of(words) is some((measure, name)) {
    return Quantity { thing: read_thing(name, topic), measure }
  }

  (owner, measure) = try split_owner(words)
  if after(words, possessives) is some([_]) {
    return Quantity { thing: topic.his else fail Confusion.who, measure }
  }

  Quantity { thing: read_thing(owner, topic), measure }
}

// Splits "my horse's height" or "your speed" into the owner's name and the measure.
pub fn split_owner(said: [Word]) -> (List<Word>, Measure)? {
  measure = try Measure.from_name((try said.last()).lower)
  var owner = copy said[..said.size - 1]
  if is_just(owner, "my|our") { return (words.split("me"), measure) }
  if is_just(owner, "your") { return (words.split("you"), measure) }
  if is_just(owner, possessives) { return (owner, measure) }
  edit last = owner.last() else return none
  bare = try thing.owner_in(last.said)
  last = Word { ..last, said: bare, lower: unicode.lower(bare) }
  (owner, measure)
}

pub fn is_joined(words: [Word]) -> Bool {
  // The "and" in "a hundred and fifty pound dog" is part of a number.
  cut(after_size(words) else words, joining_words) is not none
}

fn name_words(words: [Word]) -> List<Text> {
  first = words.first() else fail Confusion.unclear
  has_speaker = words.size > 1 and cut(words, "i|i've") is not none
  if not is_joined(words) and (has_speaker or has_pause(words)) { fail Confusion.trimmings }
  if after(words, hedge.inexact_openings) is not none { fail Confusion.vague_number }
  if after(words, question_words) is not none { fail Confusion.unclear }
  if first.lower[0].is_digit() or is_joined(words) { fail Confusion.unclear }
  if skip(words, "a|an") is [only] and NamedUnit.spelled(only.lower) is not none {
    fail Confusion.unit_as_thing
  }

  turned_around(words)
}

// Turns "the roof of my barn" into "the roof of your barn". The first word is left for Thing.named.
fn turned_around(words: [Word]) -> List<Text> {
  var turned: List<Text> = words.map(word => word.said)
  for at in 1..words.size {
    follows_of = words[at - 1].lower == "of"
    turned[at] = match words[at].lower[..] {
      "my" | "our" => "your"
      "your" => "my"
      "me" if follows_of => "you"
      "you" if follows_of => "me"
      "mine" if follows_of => "yours"
      "yours" if follows_of => "mine"
      else => continue
    }
  }

  turned
}

pub fn read_standard(words: [Word], topic: Topic) -> Standard {
  unstacked = stray.without_stacking(words)
  plain =
    stray.without_stacking(before(unstacked, "put together|end to end|combined") else unstacked)
  if read_amount(plain) is some(reading) {
    if reading.is_whole() {
      if is_joined(reading.rest) or has_amount(reading.rest) { fail Confusion.unclear }
      return :amount(reading.amount)
    }

    if after(plain, "a|an") is none { fail Confusion.unclear }
  }

  (count, thing) = read_things(plain, topic)
  :things(count, thing)
}

// Reads "my horse", "three barns", "half a barn" or "two of my horses".
pub fn read_things(words: [Word], topic: Topic) -> (Fraction, Thing) {
  Reading { value, rest } = read_count(words) else return (Fraction(1), read_thing(words, topic))
  is_named = after(rest, object_openers) is not none
    or is_just(rest, "it")
    or rest.any(word => word.lower.has('\'') and not thing.drops_last_letter(word.lower))
  if is_named { return (value, read_thing(rest, topic)) }

  // "Two of mine" names nothing, but one mine is a hole in the ground.
  if is_just(rest, pointers) and not is_just(words, "one mine|1 mine") { fail Confusion.who }
  (value, read_kind(rest))
}
