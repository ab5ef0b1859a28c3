// Reads a boast once its verb is known.
import ./amount { read_amount }
import ./assertion { read_assertion }
import ./boast { Assertion, Boast }
import ./confusion { Confusion }
import ./fraction { Fraction }
import ./hedge { emphasis }
import ./margin
import ./measure { Measure }
import ./mention { read_named_measure }
import ./number { NotPositive }
import ./owner
import ./phrase { read_things }
import ./stray
import ./thing { Thing, Topic }
import ./vocabulary { Verb }
import ./words { Word, skip }

// Reads a boast from the words on each side of its verb.
pub fn read(
  opening: [Word],
  verb: Verb,
  ending: [Word],
  topic: Topic,
  is_plural: Bool = false,
) -> Boast fails Confusion {
  subject = stray.without_stacking(stray.trim_end(opening))
  rest = skip(stray.trim_start(ending), emphasis)
  if hedge.has_up_to_figure(rest) { fail Confusion.vague_number }
  {
    if verb is :be and read_named_measure(subject, topic)?.named is some(measure) {
      read_sides(subject, Verb.for_measure(measure), rest, topic)
    } else if is_plural and not thing.has_owner(subject.map(word => word.said)) {
      // "Barns" in "Barns are tall" only has its capital because it comes first. An owner keeps its
      // capital, since it's likelier to be a name.
      read_sides(without_first_capital(subject), verb, rest, topic)
    } else {
      read_sides(subject, verb, rest, topic)
    }
  } catch NotPositive(_) {
    fail Confusion.not_positive
  }
}

fn without_first_capital(plural: [Word]) -> List<Word> {
  var subject = copy plural
  if edit subject.first() is some(first) { first.said = first.lower }
  subject
}

fn read_sides(subject: [Word], verb: Verb, rest: [Word], topic: Topic) -> Boast {
  if margin.ends_comparison(verb, rest) { fail Confusion.margin }

  // "My dog is twice his height" isn't about the dog's own, so it's read again.
  if owner.topic_after(subject, rest, topic) is some(own) {
    boast = boast_about(subject, read_assertion(verb, rest, own), topic)
    if not boast.compares_with_itself() { return boast }
  }

  boast_about(subject, read_assertion(verb, rest, topic), topic)
}

fn boast_about(subject: [Word], assertion: Assertion, topic: Topic) -> Boast {
  Assertion { relation, predicate } = assertion

  // A ton of hay may be given a height, but not a weight.
  if read_amount(subject) is some(reading) and reading.is_whole() {
    is_own_measure = reading.amount.unit.measure() == predicate.measure()
    if reading.rest.is_empty() or is_own_measure { fail Confusion.unit_as_thing }
  }

  // Ten cows that weigh five tons weigh half a ton each, but together they're no faster.
  (count, thing) = read_subject(predicate.measure(), subject, topic)
  boast = Boast { subject: thing, relation, predicate }
  if count.is_one() { return boast }
  if boast.measure() is :speed { fail Confusion.unclear }
  boast.with_ratio(boast.equation().ratio.over(count))
}

fn read_subject(measure: Measure, words: [Word], topic: Topic) -> (Fraction, Thing) {
  mention = read_named_measure(words, topic) else return read_things(words, topic)
  :things(count, thing) = mention.standard_for(measure) else fail Confusion.unit_as_thing
  (count, thing)
}
