// Reads a whole boast.
import ./amount { ends_in_unit, read_amount }
import ./assertion { read_assertion }
import ./boast { Assertion, Boast }
import ./confusion { Confusion }
import ./fraction { Fraction }
import ./hedge { emphasis, starts_with_limit }
import ./measure { Measure }
import ./mention { Mention, read_named_measure }
import ./number { NotPositive }
import ./phrase { read_things }
import ./small_words { possessives }
import ./stray
import ./thing { Thing, Topic }
import ./vocabulary { Verb, may_follow_verb, verb_of }
import ./words { Word, after, before, cut, is_just, skip }

const modals = "can|could|must|will"

// Says whether a modal can go with this verb, as it can with "run" but not "runs" or "ran".
fn is_plain_form(verb: Word) -> Bool {
  has_ending = verb.lower.ends_with("s") and not verb.lower.ends_with("ss")
  not has_ending and not is_just([verb], "are|am|were|stood|weighed|went|ran|flew|lasted|took")
}

// True of "can only run …", which has no subject.
pub fn starts_with_verb(words: [Word]) -> Bool {
  rest = stray.trim_start(skip(stray.trim_start(words), modals))
  rest.first() is some(word) and verb_of(word) is not none
}

// Any word that could be the verb is tried, since the first may be part of a name, as in "the
// cattle run takes a week".
pub fn read_boast(words: [Word], topic: Topic) -> Boast fails Confusion {
  plain = plain_words(words)
  var confusion = Confusion.unclear
  for (at, verb) in find_verbs(plain) {
    return read_around(plain, at, verb, topic) catch reason {
      if reason is :second_limit { fail reason }
      if reason is :no_figure and confusion is :unclear and says_more(plain, at) { continue }
      confusion.note(reason)
      continue
    }
  }

  fail confusion
}

// Refuses a denial, and drops the words at the end that add nothing.
pub fn plain_words(words: [Word]) -> [Word] {
  if words.any(word => word.lower == "cannot" or word.lower.ends_with("n't")) {
    fail Confusion.unclear
  }

  said = stray.without_too(words)
  stray.without_last_verb(before(said, "flat|exactly") else said)
}

// Returns each word that could be the verb, with its position, likeliest first. That's one that a
// figure or an article follows, then one that a limit follows, and then one like "runs", so that a
// race horse doesn't race.
fn find_verbs(words: [Word]) -> List<(Int, Verb)> {
  var verbs = List<(Int, Verb)>()
  for at in 1..words.size {
    if verb_of(words[at]) is some(verb) { verbs.push((at, verb)) }
  }

  verbs.sorted_by(((at, _)) => {
    rest = words[at + 1..]
    (not may_follow_verb(rest), not starts_with_limit(rest), is_plain_form(words[at]))
  })
}

// With a denial or a second verb in the line, a missing figure isn't what's wrong with it.
fn says_more(words: [Word], verb_at: Int) -> Bool {
  phrase.is_joined(words[..verb_at])
    or cut(words[verb_at + 1..], "not|never|is|are|was|were|stands|weighs|takes|lasts") is not none
}

fn read_around(words: [Word], at: Int, verb: Verb, topic: Topic) -> Boast {
  opening = stray.trim_end(words[..at])

  // The can in "my tin can weighs" stays.
  is_plain = is_plain_form(words[at])
  before_modal = if is_plain { before(opening, modals) } else { none }

  // "Will Bo run …" is a question.
  is_inverted = after(opening, "{modals}|would|should|might|was|were") is not none
  if is_inverted and is_plain and before_modal is none { fail Confusion.unclear }
  is_plural =
    is_just(words[at..=at], "are|were|stand|weigh|go|run|last|take") and before_modal is none
  read_parts(before_modal else opening, verb, words[at + 1..], topic, is_plural)
}

// Reads a boast from the words on each side of its verb.
pub fn read_parts(
  opening: [Word],
  verb: Verb,
  ending: [Word],
  topic: Topic,
  is_plural: Bool = false,
) -> Boast fails Confusion {
  read_trimmed(opening, verb, ending, topic, is_plural) catch NotPositive(_) {
    fail Confusion.not_positive
  }
}

fn read_trimmed(
  opening: [Word],
  verb: Verb,
  ending: [Word],
  topic: Topic,
  is_plural: Bool,
) -> Boast {
  subject_words = stray.without_stacking(stray.trim_end(opening))
  rest = skip(stray.trim_start(ending), emphasis)
  if hedge.has_up_to_figure(rest) { fail Confusion.vague_number }
  if verb is :be
      and read_named_measure(subject_words, topic) is some(Mention { named: some(measure), .. }) {
    return read_clause(subject_words, Verb.for_measure(measure), rest, topic)
  }

  // "Barns" in "Barns are tall" only has its capital because it comes first. An owner keeps its
  // capital, since it's likelier to be a name.
  if is_plural and not thing.has_owner(subject_words.map(word => word.said)) {
    var subject = copy subject_words
    if edit subject.first() is some(first) { first.said = first.lower }
    return read_clause(subject, verb, rest, topic)
  }

  read_clause(subject_words, verb, rest, topic)
}

// After the verb, "his" is the subject's if it can be, and otherwise the last boast's subject's.
fn read_clause(subject: [Word], verb: Verb, rest: [Word], topic: Topic) -> Boast {
  if before_margin(rest) is some(lead) and is_comparison(verb, lead) { fail Confusion.margin }
  if cut(rest, possessives) is not none {
    // A subject that can't be read is refused by boast_about. Until then anyone may stand in for
    // it, so that the player isn't asked who "his" is instead.
    his = read_owner(subject, topic) catch _ { thing.player }
    boast = boast_about(subject, read_assertion(verb, rest, Topic { ..topic, his }), topic)
    if not boast.compares_with_itself() { return boast }
  }

  boast_about(subject, read_assertion(verb, rest, topic), topic)
}

// Returns what comes before a final "by 3 feet", "by over a ton" or "by a few inches".
fn before_margin(words: [Word]) -> [Word]? {
  at = try words.find_last_where(word => word.lower == "by")
  margin = hedge.read(words[at + 1..]).rest
  is_vague = after(margin, hedge.vague_counts) is some([_]) and ends_in_unit(margin)
  is_amount = (read_amount(margin) is some(reading) and reading.is_whole()) catch NotPositive(_) {
    ends_in_unit(margin)
  }

  if is_vague or is_amount { words[..at] } else { none }
}

// It doesn't matter here who "he" is.
fn is_comparison(verb: Verb, words: [Word]) -> Bool {
  if cut(words, "as|than") is not none { return true }
  assertion = read_assertion(verb, words, Topic(thing.player)) catch _ { return false }
  assertion.predicate is :compared(_, _, _)
}

// Returns who "his" is after this subject.
fn read_owner(subject: [Word], topic: Topic) -> Thing? {
  named = match read_named_measure(subject, topic)?.standard {
    some(:things(_, measured)) => measured
    else => read_things(subject, topic).1
  }

  if named.first_owner is some(owner) { return owner.value }
  is_i_or_you =
    named.person is :player | :jackalope and cut(subject, "jackalope|jackalope's") is none
  if is_i_or_you { topic.his } else { named }
}

fn boast_about(subject: [Word], assertion: Assertion, topic: Topic) -> Boast {
  Assertion { relation, predicate } = assertion

  // A ton of hay may be given a height, but not a weight.
  if read_amount(subject) is some(reading) and reading.is_whole() {
    is_own_measure = reading.amount.unit.measure() == predicate.measure()
    if reading.rest.is_empty() or is_own_measure { fail Confusion.unit_as_thing }
  }

  // Ten cows that weigh five tons weigh half a ton each, but together they're no faster.
  (count, thing) = read_subject(predicate.measure(), subject, topic)
  boast = Boast { subject: thing, relation, predicate }
  if count.is_one() { return boast }
  if boast.measure() is :speed { fail Confusion.unclear }
  boast.with_ratio(boast.equation().ratio.over(count))
}

fn read_subject(measure: Measure, words: [Word], topic: Topic) -> (Fraction, Thing) {
  mention = read_named_measure(words, topic) else return read_things(words, topic)
  :things(count, thing) = mention.standard_for(measure) else fail Confusion.unit_as_thing
  (count, thing)
}
