// Reads all that a boast says after its verb. It tells the forms apart, and reads those that hold
// another: a rate, a limit, and a comparison with a pace.
import ./amount { read_amount, starts_with_figure }
import ./boast { Assertion, Predicate }
import ./bound { Relation }
import ./comparison { Comparison }
import ./confusion { Confusion }
import ./count { once, read_multiple }
import ./fraction { Fraction }
import ./hedge { Comparative, emphasis, read_comparative, read_limit }
import ./mention { check_unit, measure_of, predicate_for, read_mention, read_quantities }
import ./number
import ./pace
import ./phrase { read_thing }
import ./thing { Topic }
import ./vocabulary { Adjective, Verb }
import ./words { Word, after, before, cut, is_just, skip }

pub fn read_assertion(verb: Verb, said: [Word], topic: Topic) -> Assertion {
  words = pace.without_at(verb, said)
  if cut(words, "for every|for each") is some((amount, basis)) {
    return read_rate(verb, amount, basis, topic)
  }

  if read_comparative(words) is some(found) { return read_than(verb, found, topic) }
  if read_limit(words) is some((relation, rest)) {
    // "Is over the hill" has no limit in it.
    return read_limited(verb, relation, rest, topic) catch Confusion.unclear {
      read_exact(verb, :exactly, words, topic)
    }
  }

  read_exact(verb, :exactly, words, topic)
}

// Reads the two sides of "1 minute for every 2 feet of my horse's height".
fn read_rate(verb: Verb, amount_words: [Word], basis: [Word], topic: Topic) -> Assertion {
  Assertion { relation, predicate: :measured(amount) } =
    read_assertion(verb, amount_words, topic) else fail Confusion.unclear
  counted = words.split("one") + copy basis  // "Every foot" is every one foot.
  per = read_amount(basis) else read_amount(counted) else fail Confusion.unclear
  whose = after(per.rest, "of") else fail Confusion.unclear
  if phrase.read_quantity(whose, topic) is some(quantity) {
    check_unit(quantity.measure, per.amount)
    return Assertion { relation, predicate: :rated(amount, per.amount, quantity.thing) }
  }

  Assertion { relation, predicate: :rated(amount, per.amount, read_thing(whose, topic)) }
}

// Reads "taller than a barn", or the limit in "more than 30 feet tall".
fn read_than(verb: Verb, comparative: Comparative, topic: Topic) -> Assertion {
  Comparative { relation, adjective, names_time, rest } = comparative
  if names_time and verb is not :last { fail Confusion.which_measure }
  if adjective is :much | :little and not names_time and has_own_figure(verb, rest, topic) {
    return read_limited(verb, adjective.directs(relation), rest, topic)
  }

  compare(verb, Comparison.of(comparative), topic)
}

// Says whether the words after "more than" are for an exact boast, as "30 feet tall" is. "My ox"
// and "a traffic light" are only names.
fn has_own_figure(verb: Verb, words: [Word], topic: Topic) -> Bool {
  after(words, "at|{emphasis}") is not none
    or read_multiple(words) is not none
    or (read_amount(words) is some(reading) and (verb is :be or reading.is_whole()))
    or cut(words, "as") is not none
    or before(words, "tall|high|heavy|fast|long") is not none
    or (verb is :go and cut(words, "in") is not none)
    or pace.is_meant(verb, none, words)
    or (verb is :be and read_quantities(words, topic) is not none)
}

fn read_limited(verb: Verb, relation: Relation, words: [Word], topic: Topic) -> Assertion {
  read_exact(verb, relation, pace.without_at(verb, skip(words, emphasis)), topic)
}

// Reads the words of an exact boast. `relation` is from any limit in front of them. Each form could
// be mistaken for a later one, since any words can be a name.
fn read_exact(verb: Verb, relation: Relation, words: [Word], topic: Topic) -> Assertion {
  if pace.names_distance(verb, words) { return pace.read(relation, words, topic) }
  multiple = read_multiple(words) else once(words)
  if pace.after_speed_of(verb, words, multiple) is some(speed) {
    return scale_pace(relation, multiple.value, speed, topic)
  }

  if comparison.read(relation, words, multiple) is some(found) {
    return compare(verb, found, topic)
  }

  if comparison.read_named(verb, words, multiple, topic) is some(predicate) {
    return Assertion { relation, predicate }
  }

  pace.read_bare(verb, relation, words, topic)
    else Assertion { relation, predicate: read_figure(verb, words, topic) }
}

fn compare(verb: Verb, said: Comparison, topic: Topic) -> Assertion {
  if pace.is_meant(verb, said.adjective, said.other) {
    scale_pace(said.direction(), said.factor(), said.other, topic)
  } else {
    said.with_standard(verb, topic)
  }
}

// Reads a pace as if it followed "runs", and multiplies it.
fn scale_pace(relation: Relation, factor: Fraction, words: [Word], topic: Topic) -> Assertion {
  said = read_limited(:go, :exactly, words, topic)
  Assertion {
    relation: pace.only_limit([relation, said.relation]),
    predicate: said.predicate.times(factor),
  }
}

// Reads the end of "is 90 feet tall", "is three barns tall" or "weighs three cows".
fn read_figure(verb: Verb, words: [Word], topic: Topic) -> Predicate {
  if cut(words, "than") is not none { fail Confusion.by_how_much }
  (counted, adjective) = split_adjective(words)
  if adjective is not none and not starts_with_figure(counted) { fail Confusion.no_figure }
  mention = read_mention(counted, topic)
  is_counted =
    mention.standard is :amount(_) or adjective is not none or number.read(counted) is not none
  if not is_counted { fail Confusion.unclear }
  measure = measure_of(verb, adjective, mention.standard)
  predicate_for(measure, Fraction(1), mention.standard_for(measure))
}

fn split_adjective(words: [Word]) -> ([Word], Adjective?) {
  last = words.last() else return (words, none)
  if is_just([last], "wide|deep|old|around|across") { fail Confusion.which_measure }
  adjective = Adjective.from_name(last.lower) else return (words, none)
  (words[..words.size - 1], adjective)
}
