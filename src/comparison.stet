// Reads a comparison, such as "twice as tall as a barn" or "half the weight of a cow".
import ./boast { Assertion, Predicate }
import ./bound { Relation }
import ./confusion { Confusion }
import ./count { split_multiple }
import ./fraction { Fraction }
import ./hedge { Comparative }
import ./mention { measure_of, predicate_for, read_mention, read_quantities }
import ./number { Reading }
import ./pace
import ./thing { Topic }
import ./vocabulary { Adjective, Verb }
import ./words { Word, after, before, cut }

// A comparison as it was said, with its other side still unread. A likeness has "as … as", and not
// "than".
pub data Comparison {
  relation: Relation,
  times: Fraction,
  adjective: Adjective,
  is_likeness: Bool = false,
  other: [Word],
}

// Makes one of "taller than …", which has no multiple.
pub fn Comparison.of(found: Comparative) -> Comparison {
  Comparison {
    relation: found.relation,
    times: Fraction(1),
    adjective: found.adjective,
    other: found.rest,
  }
}

// Reads "twice as tall as …" or "3 times slower than …". The words begin with `multiple`.
pub fn read(relation: Relation, words: [Word], multiple: Reading) -> Comparison? {
  Reading { value: times, rest } = multiple
  [first, second, ..] = rest else return none
  if first.lower == "as" and after(rest[2..], "as") is some(other) {
    adjective = Adjective.from_name(second.lower) else fail Confusion.which_measure
    return Comparison { relation, times, adjective, is_likeness: true, other }
  }

  // "A third taller" adds, so only a multiple that says "times" will do here.
  says_times = before(words[..words.size - rest.size], "times|twice|thrice") is not none
  if second.lower != "than" or not says_times { return none }
  adjective = Adjective.of_comparative(first) else fail Confusion.which_measure
  Comparison { relation, times, adjective, other: rest[2..] }
}

// Reads the other side as things or as an amount.
pub fn Comparison.with_standard(self, verb: Verb, topic: Topic) -> Assertion {
  other = read_mention(@other, topic)
  measure = measure_of(verb, @adjective, other.standard) catch confusion {
    is_height = @adjective is :short and is_short_a_height(verb, @relation, @is_likeness)
    if is_height { :height } else { fail confusion }
  }

  Assertion {
    relation: @direction(),
    predicate: predicate_for(measure, @factor(), other.standard_for(measure)),
  }
}

// "At least twice as slow" is at most half as fast.
pub fn Comparison.direction(self) -> Relation { @adjective.directs(@relation) }
pub fn Comparison.factor(self) -> Fraction { @adjective.factor(@times) }

// "Short" may be said of a height or a time, so it names no measure. Where nothing makes it a time,
// it's a height after "is", in a limit, and in "Al's height is as short as". The owner has ruled
// that "stands as short as" and "Al's height is 3 times shorter" still get "Which measure?".
table is_short_a_height(verb: Verb, relation: Relation, is_likeness: Bool) -> Bool {
  :be                    | _        | _     => true
  :be_tall               | :exactly | false => false
  :be_tall               | _        | _     => true
  :stand                 | :exactly | _     => false
  :stand                 | _        | _     => true
  :weigh or :go or :last | _        | _     => false
}

// Reads "half the weight of a cow" or "twice my dog's height", which name their measure in place of
// an adjective. The words begin with `multiple`.
pub fn read_named(verb: Verb, words: [Word], multiple: Reading, topic: Topic) -> Predicate? {
  has_adjective = after(multiple.rest, "as") is not none
    or cut(multiple.rest, "than") is not none
    or before(multiple.rest, "tall|high|heavy|fast") is not none
  if has_adjective { return none }
  Reading { value: times, rest } = split_multiple(words, :after_verb)
  (measure, standard) = try read_quantities(rest, topic)

  // What's covered in a time is a height.
  is_distance = standard is :things(_, _) and pace.is_meant(verb, none, multiple.rest)
  if is_distance or (verb.measure else measure) != measure { fail Confusion.which_measure }
  predicate_for(measure, times, standard)
}
