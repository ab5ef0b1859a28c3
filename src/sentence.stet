// Reads a whole boast.
import ./amount { ends_in_unit, read_amount, starts_with_figure }
import ./boast { Assertion, Boast }
import ./bound { Relation }
import ./confusion { Confusion }
import ./count { once, read_multiple, split_multiple }
import ./fraction { Fraction }
import ./hedge { Comparative, emphasis, read_comparative, read_limit, starts_with_limit }
import ./measure { Measure }
import ./mention {
  Mention, check_unit, predicate_for, read_mention, read_named_measure, read_quantities,
}
import ./number { NotPositive, Reading }
import ./pace
import ./phrase { Standard, read_thing, read_things }
import ./small_words { possessives }
import ./stray
import ./thing { Thing, Topic }
import ./vocabulary { Adjective, Verb, may_follow_verb, named_measure, verb_of }
import ./words { Word, after, before, cut, is_just, skip }

const modals = "can|could|must|will"

// Says whether a modal can go with this verb, as it can with "run" but not "runs" or "ran".
fn is_plain_form(verb: Word) -> Bool {
  has_ending = verb.lower.ends_with("s") and not verb.lower.ends_with("ss")
  not has_ending and not is_just([verb], "are|am|were|stood|weighed|went|ran|flew|lasted|took")
}

// True of "can only run …", which has no subject.
pub fn starts_with_verb(words: [Word]) -> Bool {
  rest = stray.trim_start(skip(stray.trim_start(words), modals))
  rest.first() is some(word) and verb_of(word) is not none
}

// Any word that could be the verb is tried, since the first may be part of a name, as in "the
// cattle run takes a week".
pub fn read_boast(words: [Word], topic: Topic) -> Boast fails Confusion {
  plain = plain_words(words)
  var confusion = Confusion.unclear
  for (at, verb) in find_verbs(plain) {
    return read_around(plain, at, verb, topic) catch reason {
      if reason is :second_limit { fail reason }
      if reason is :no_figure and confusion is :unclear and says_more(plain, at) { continue }
      confusion.note(reason)
      continue
    }
  }

  fail confusion
}

// Refuses a denial, and drops the words at the end that add nothing.
pub fn plain_words(words: [Word]) -> [Word] {
  if words.any(word => word.lower == "cannot" or word.lower.ends_with("n't")) {
    fail Confusion.unclear
  }

  said = stray.without_too(words)
  stray.without_last_verb(before(said, "flat|exactly") else said)
}

// Returns each word that could be the verb, with its position, likeliest first. That's one that a
// figure or an article follows, then one that a limit follows, and then one like "runs", so that a
// race horse doesn't race.
fn find_verbs(words: [Word]) -> List<(Int, Verb)> {
  var verbs = List<(Int, Verb)>()
  for at in 1..words.size {
    if verb_of(words[at]) is some(verb) { verbs.push((at, verb)) }
  }

  verbs.sorted_by(((at, _)) => {
    rest = words[at + 1..]
    (not may_follow_verb(rest), not starts_with_limit(rest), is_plain_form(words[at]))
  })
}

// With a denial or a second verb in the line, a missing figure isn't what's wrong with it.
fn says_more(words: [Word], verb_at: Int) -> Bool {
  phrase.is_joined(words[..verb_at])
    or cut(words[verb_at + 1..], "not|never|is|are|was|were|stands|weighs|takes|lasts") is not none
}

fn read_around(words: [Word], at: Int, verb: Verb, topic: Topic) -> Boast {
  opening = stray.trim_end(words[..at])

  // The can in "my tin can weighs" stays.
  is_plain = is_plain_form(words[at])
  before_modal = if is_plain { before(opening, modals) } else { none }

  // "Will Bo run …" is a question.
  is_inverted = after(opening, "{modals}|would|should|might|was|were") is not none
  if is_inverted and is_plain and before_modal is none { fail Confusion.unclear }
  is_plural =
    is_just(words[at..=at], "are|were|stand|weigh|go|run|last|take") and before_modal is none
  read_parts(before_modal else opening, verb, words[at + 1..], topic, is_plural)
}

// Reads a boast from the words on each side of its verb.
pub fn read_parts(
  opening: [Word],
  verb: Verb,
  ending: [Word],
  topic: Topic,
  is_plural: Bool = false,
) -> Boast fails Confusion {
  read_trimmed(opening, verb, ending, topic, is_plural) catch NotPositive(_) {
    fail Confusion.not_positive
  }
}

fn read_trimmed(
  opening: [Word],
  verb: Verb,
  ending: [Word],
  topic: Topic,
  is_plural: Bool,
) -> Boast {
  subject_words = stray.without_stacking(stray.trim_end(opening))
  rest = skip(stray.trim_start(ending), emphasis)
  if hedge.has_up_to_figure(rest) { fail Confusion.vague_number }
  if verb is :be
      and read_named_measure(subject_words, topic) is some(Mention { named: some(measure), .. }) {
    return read_clause(subject_words, Verb.for_measure(measure), rest, topic)
  }

  // "Barns" in "Barns are tall" only has its capital because it comes first. An owner keeps its
  // capital, since it's likelier to be a name.
  if is_plural and not thing.has_owner(subject_words.map(word => word.said)) {
    var subject = copy subject_words
    if edit subject.first() is some(first) { first.said = first.lower }
    return read_clause(subject, verb, rest, topic)
  }

  read_clause(subject_words, verb, rest, topic)
}

// After the verb, "his" is the subject's if it can be, and otherwise the last boast's subject's.
fn read_clause(subject: [Word], verb: Verb, rest: [Word], topic: Topic) -> Boast {
  if before_margin(rest) is some(lead) and is_comparison(verb, lead) { fail Confusion.margin }
  if cut(rest, possessives) is not none {
    // A subject that can't be read is refused by boast_about. Until then anyone may stand in for
    // it, so that the player isn't asked who "his" is instead.
    his = read_owner(subject, topic) catch _ { thing.player }
    boast = boast_about(subject, read_assertion(verb, rest, Topic { ..topic, his }), topic)
    if not boast.compares_with_itself() { return boast }
  }

  boast_about(subject, read_assertion(verb, rest, topic), topic)
}

// Returns what comes before a final "by 3 feet", "by over a ton" or "by a few inches".
fn before_margin(words: [Word]) -> [Word]? {
  at = try words.find_last_where(word => word.lower == "by")
  margin = hedge.read(words[at + 1..]).rest
  is_vague = after(margin, hedge.vague_counts) is some([_]) and ends_in_unit(margin)
  is_amount = (read_amount(margin) is some(reading) and reading.is_whole()) catch NotPositive(_) {
    ends_in_unit(margin)
  }

  if is_vague or is_amount { words[..at] } else { none }
}

// It doesn't matter here who "he" is.
fn is_comparison(verb: Verb, words: [Word]) -> Bool {
  if cut(words, "as|than") is not none { return true }
  assertion = read_assertion(verb, words, Topic(thing.player)) catch _ { return false }
  assertion.predicate is :compared(_, _, _)
}

// Returns who "his" is after this subject.
fn read_owner(subject: [Word], topic: Topic) -> Thing? {
  named = match read_named_measure(subject, topic)?.standard {
    some(:things(_, measured)) => measured
    else => read_things(subject, topic).1
  }

  if named.first_owner is some(owner) { return owner.value }
  is_i_or_you =
    named.person is :player | :jackalope and cut(subject, "jackalope|jackalope's") is none
  if is_i_or_you { topic.his } else { named }
}

fn boast_about(subject: [Word], assertion: Assertion, topic: Topic) -> Boast {
  Assertion { relation, predicate } = assertion

  // A ton of hay may be given a height, but not a weight.
  if read_amount(subject) is some(reading) and reading.is_whole() {
    is_own_measure = reading.amount.unit.measure() == predicate.measure()
    if reading.rest.is_empty() or is_own_measure { fail Confusion.unit_as_thing }
  }

  // Ten cows that weigh five tons weigh half a ton each, but together they're no faster.
  (count, thing) = read_subject(predicate.measure(), subject, topic)
  boast = Boast { subject: thing, relation, predicate }
  if count.is_one() { return boast }
  if boast.measure() is :speed { fail Confusion.unclear }
  boast.with_ratio(boast.equation().ratio.over(count))
}

fn read_subject(measure: Measure, words: [Word], topic: Topic) -> (Fraction, Thing) {
  mention = read_named_measure(words, topic) else return read_things(words, topic)
  :things(count, thing) = mention.standard_for(measure) else fail Confusion.unit_as_thing
  (count, thing)
}

fn read_assertion(verb: Verb, said: [Word], topic: Topic) -> Assertion {
  words = pace.without_at(verb, said)
  if cut(words, "for every|for each") is some((amount, basis)) {
    return read_rate(verb, amount, basis, topic)
  }

  if read_comparative(words) is some(found) { return read_than(verb, found, topic) }
  if read_limit(words) is some((relation, rest)) {
    // "Is over the hill" has no limit in it.
    return read_limited(verb, relation, rest, topic) catch Confusion.unclear {
      read_predicate(verb, :exactly, words, topic)
    }
  }

  read_predicate(verb, :exactly, words, topic)
}

fn read_limited(verb: Verb, relation: Relation, words: [Word], topic: Topic) -> Assertion {
  read_predicate(verb, relation, pace.without_at(verb, skip(words, emphasis)), topic)
}

fn read_than(verb: Verb, comparative: Comparative, topic: Topic) -> Assertion {
  Comparative { relation, adjective, names_time, rest } = comparative
  if names_time and verb is not :last { fail Confusion.which_measure }
  if adjective is :much | :little and not names_time and has_own_figure(verb, rest, topic) {
    return read_limited(verb, adjective.directs(relation), rest, topic)
  }

  if pace.is_meant(verb, adjective, rest) {
    return compare_with_pace(adjective.directs(relation), Fraction(1), rest, topic)
  }

  mention = read_mention(rest, topic)
  compare(
    relation,
    Fraction(1),
    adjective,
    measure_or_height(verb, adjective, mention.standard),
    mention,
  )
}

// Says whether the words after "more than" are for an exact boast, as "30 feet tall" is. "My ox"
// and "a traffic light" are only names.
fn has_own_figure(verb: Verb, words: [Word], topic: Topic) -> Bool {
  after(words, "at|{emphasis}") is not none
    or read_multiple(words) is not none
    or (read_amount(words) is some(reading) and (verb is :be or reading.is_whole()))
    or cut(words, "as") is not none
    or before(words, "tall|high|heavy|fast|long") is not none
    or (verb is :go and cut(words, "in") is not none)
    or pace.is_meant(verb, none, words)
    or (verb is :be and read_quantities(words, topic) is not none)
}

// Reads the words of an exact boast. `relation` is from any limit in front of them.
fn read_predicate(verb: Verb, relation: Relation, words: [Word], topic: Topic) -> Assertion {
  if pace.names_distance(verb, words) { return pace.read(relation, words, topic) }
  if read_comparison(verb, relation, words, topic) is some(comparison) { return comparison }
  if pace.read_bare(verb, relation, words, topic) is some(speed) { return speed }
  if cut(words, "than") is not none { fail Confusion.by_how_much }

  // What's left is "is 90 feet tall", "is three barns tall" or "weighs three cows".
  (counted, adjective) = split_adjective(words)
  if adjective is not none and not starts_with_figure(counted) { fail Confusion.no_figure }
  mention = read_mention(counted, topic)
  is_counted =
    mention.standard is :amount(_) or adjective is not none or number.read(counted) is not none
  if not is_counted { fail Confusion.unclear }
  measure = measure_of(verb, adjective, mention.standard)
  Assertion {
    relation,
    predicate: predicate_for(measure, Fraction(1), mention.standard_for(measure)),
  }
}

// Reads "twice as tall as …", "3 times slower than …" or "half the weight of …".
fn read_comparison(verb: Verb, relation: Relation, words: [Word], topic: Topic) -> Assertion? {
  Reading { value: times, rest } = (read_multiple(words) else once(words))
  if after(rest, "the speed of") is some(speed) and pace.is_meant(verb, :fast, speed) {
    // With no figure, "climbs the speed of the moon in a minute" takes a speed for a height.
    has_figure =
      rest.size < words.size or read_multiple(speed) is not none or read_amount(speed) is not none
    if verb is :be or has_figure { return compare_with_pace(relation, times, speed, topic) }
  }

  has_adjective = after(rest, "as") is not none
    or cut(rest, "than") is not none
    or before(rest, "tall|high|heavy|fast") is not none
  measured = split_multiple(words, :after_verb)
  if not has_adjective and read_quantities(measured.rest, topic) is some((measure, standard)) {
    // What's covered in a time is a height.
    is_distance = standard is :things(_, _) and pace.is_meant(verb, none, rest)
    if is_distance or (verb.measure else measure) != measure { fail Confusion.which_measure }
    return Assertion { relation, predicate: predicate_for(measure, measured.value, standard) }
  }

  [first, second, ..] = rest else return none
  is_likeness = first.lower == "as" and after(rest[2..], "as") is not none
  adjective = if is_likeness {
    Adjective.from_name(second.lower) else fail Confusion.which_measure
  } else {
    // "A third taller" adds, so only a multiple that says "times" will do here.
    says_times = before(words[..words.size - rest.size], "times|twice|thrice") is not none
    if second.lower != "than" or not says_times { return none }
    Adjective.of_comparative(first) else fail Confusion.which_measure
  }

  other = rest[if is_likeness { 3 } else { 2 }..]
  if pace.is_meant(verb, adjective, other) {
    return compare_with_pace(adjective.directs(relation), adjective.factor(times), other, topic)
  }

  mention = read_mention(other, topic)
  measure = if relation is not :exactly or verb is :be or (verb is :be_tall and is_likeness) {
    measure_or_height(verb, adjective, mention.standard)
  } else {
    measure_of(verb, adjective, mention.standard)
  }

  compare(relation, times, adjective, measure, mention)
}

// "At least twice as slow" is at most half as fast.
fn compare(
  relation: Relation,
  times: Fraction,
  adjective: Adjective,
  measure: Measure,
  mention: Mention,
) -> Assertion {
  Assertion {
    relation: adjective.directs(relation),
    predicate: predicate_for(measure, adjective.factor(times), mention.standard_for(measure)),
  }
}

fn compare_with_pace(
  relation: Relation,
  factor: Fraction,
  words: [Word],
  topic: Topic,
) -> Assertion {
  said = read_limited(:go, :exactly, words, topic)
  Assertion {
    relation: pace.only_limit([relation, said.relation]),
    predicate: said.predicate.times(factor),
  }
}

// Reads the two sides of "1 minute for every 2 feet of my horse's height".
fn read_rate(verb: Verb, amount_words: [Word], basis: [Word], topic: Topic) -> Assertion {
  Assertion { relation, predicate: :measured(amount) } =
    read_assertion(verb, amount_words, topic) else fail Confusion.unclear
  counted = words.split("one") + copy basis  // "Every foot" is every one foot.
  per = read_amount(basis) else read_amount(counted) else fail Confusion.unclear
  whose = after(per.rest, "of") else fail Confusion.unclear
  if phrase.read_quantity(whose, topic) is some(quantity) {
    check_unit(quantity.measure, per.amount)
    return Assertion { relation, predicate: :rated(amount, per.amount, quantity.thing) }
  }

  Assertion { relation, predicate: :rated(amount, per.amount, read_thing(whose, topic)) }
}

fn split_adjective(words: [Word]) -> ([Word], Adjective?) {
  last = words.last() else return (words, none)
  if is_just([last], "wide|deep|old|around|across") { fail Confusion.which_measure }
  adjective = Adjective.from_name(last.lower) else return (words, none)
  (words[..words.size - 1], adjective)
}

// These have no length but a time, so "is as long as" one of them is plain enough.
const events = """
    winter summer autumn night morning afternoon evening lifetime drought storm thunderstorm sermon
    speech song rodeo dance war nap siesta breakfast lunch supper dinner wait sneeze blink wink
    yawn heartbeat
    """

// The verb and the adjective have to agree. If neither names a measure, a unit or an event may.
fn measure_of(verb: Verb, adjective: Adjective?, standard: Standard) -> Measure {
  if verb is :be and standard is :amount(amount) {
    is_long_time = adjective is some(:long | :short) and amount.unit.measure() is :time
    if adjective is none or is_long_time { return amount.unit.measure() }
  }

  if verb is :be and adjective is some(:long | :short) and standard is :things(_, other) {
    if events.words().any(event => other.is_a(event)) { return :time }
  }

  named_measure(verb, adjective) else fail Confusion.which_measure
}

// "Is shorter" and "is as short as" are heights, unless a unit or an event makes them times.
fn measure_or_height(verb: Verb, adjective: Adjective, standard: Standard) -> Measure {
  measure_of(verb, adjective, standard) catch confusion {
    if adjective is :short and verb is :be | :be_tall | :stand { :height } else { fail confusion }
  }
}
