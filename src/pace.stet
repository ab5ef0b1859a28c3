// Says where words are a pace, such as "three barns a minute", and reads the speed that they give.
import ./amount { ends_in_unit, read_amount, read_time, span_openings }
import ./boast { Assertion }
import ./bound { Relation }
import ./confusion { Confusion }
import ./count { read_multiple }
import ./fraction { Fraction }
import ./hedge { read_limit, starts_with_limit }
import ./measure { Amount }
import ./mention { predicate_for, read_mention }
import ./number { NotPositive, Reading }
import ./thing { Thing, Topic }
import ./vocabulary { Adjective, Verb, named_measure }
import ./words { Word, after, before, cut, is_just, skip }

// Wherever a speed is wanted, words that end in a time are a pace. "Three barns a minute" is no
// thing to be as fast as.
pub fn is_meant(verb: Verb, adjective: Adjective?, words: [Word]) -> Bool {
  named_measure(verb, adjective) == :speed and find(words) is not none
}

// True of what follows the verb in "covers twice the height of a barn in a minute". That has the
// look of a comparison of heights.
pub fn names_distance(verb: Verb, words: [Word]) -> Bool {
  verb is :go
    and cut(words, "the height of") is some((lead, _))
    and cut(lead, "as|than|the speed of") is none
}

// Returns the pace in "twice the speed of three barns a minute". The words begin with `multiple`.
pub fn after_speed_of(verb: Verb, words: [Word], multiple: Reading) -> [Word]? {
  speed = try after(multiple.rest, "the speed of")
  if not is_meant(verb, :fast, speed) { return none }

  // With no figure, "climbs the speed of the moon in a minute" takes a speed for a height.
  has_figure = multiple.rest.size < words.size
    or read_multiple(speed) is not none
    or read_amount(speed) is not none
  if verb is :be or has_figure { speed } else { none }
}

// Reads words that compare nothing, if they have to be a pace. They do after "runs", but after "is"
// only a distance in units shows it.
pub fn read_bare(verb: Verb, relation: Relation, words: [Word], topic: Topic) -> Assertion? {
  is_pace =
    verb is :go or (verb is :be and find(words) is some(found) and found.speed() is not none)
  if not is_pace { return none }
  if cut(without_time(words), "than") is not none { fail Confusion.by_how_much }
  read(relation, words, topic)
}

// Drops the "at" that may come before a speed, but not that of "at least". "At the speed of" goes
// whole before a pace, and is needed before a name.
pub fn without_at(verb: Verb, words: [Word]) -> [Word] {
  if verb is not :go or read_limit(words) is not none { return words }
  if after(words, "at the speed of") is some(speed) and find(speed) is not none { return speed }
  skip(words, "at a speed of|at")
}

// Finds the time in "my cat half the speed of 3 barns a minute", which isn't said of a subject.
pub fn start_of_time(words: [Word]) -> Int? {
  (subject, speed) = try cut(words, "the speed of")
  found = try (find(speed) catch NotPositive(_) { none })
  if subject.is_empty() { none } else { words.size - speed.size + found.distance.size }
}

// Reads "60 miles an hour" or "three barns in under a minute".
pub fn read(relation: Relation, words: [Word], topic: Topic) -> Assertion {
  if read_amount(words) is some(speed) and speed.rest.is_empty() {
    return Assertion {
      relation,
      predicate: predicate_for(:speed, Fraction(1), :amount(speed.amount)),
    }
  }

  found = find(words)
    else fail if cut(words, "in|within") is none {
      Confusion.unclear
    } else {
      Confusion.needs_clock
    }

  if not found.limits.is_empty() and starts_with_limit(found.distance) {
    fail Confusion.second_limit
  }

  limit = only_limit([relation, found.relation()])
  if found.speed() is some(speed) {
    return Assertion { relation: limit, predicate: :measured(speed) }
  }

  (count, other) = read_distance(found.distance, topic)
  Assertion { relation: limit, predicate: :covers(count, other, found.span) }
}

// Reads "three barns" or "twice the height of a barn".
fn read_distance(words: [Word], topic: Topic) -> (Fraction, Thing) {
  (multiple, counted) = cut(words, "the height of") else (words[..0], words)
  :things(count, other) =
    read_mention(counted, topic).standard_for(:height) else fail Confusion.unclear
  if multiple.is_empty() { return (count, other) }
  times = read_multiple(multiple) else fail Confusion.unclear
  if not times.rest.is_empty() { fail Confusion.unclear }
  (times.value.times(count), other)
}

// `limits` are on the time, as the "under" is in "three barns in under a minute".
data Pace { distance: [Word], span: Amount, limits: List<Relation>, is_rough: Bool }

// Finds the time that the words end with.
fn find(words: [Word]) -> Pace? {
  var at = 1
  while at < words.size {
    (distance, time) = (words[..at], words[at..])
    opened = after_opening(time) else {
      at += 1
      continue
    }

    hedges = hedge.read(opened)
    span = read_time(hedges.rest) catch NotPositive(e) {
      // "In zero gravity" is no time.
      if ends_in_unit(words) { fail e }
      none
    }

    if span is some(found) and found.rest.is_empty() {
      is_rough = hedges.is_rough or ends_roughly(distance, time)
      return Pace { distance, span: found.amount, limits: hedges.limits, is_rough }
    }

    at = words.size - hedges.rest.size
  }

  none
}

// "Within" is a limit as well as an opening, so it stays.
fn after_opening(time: [Word]) -> [Word]? {
  if is_within(time) { time } else { after(time, span_openings) }
}

fn is_within(time: [Word]) -> Bool {
  after(skip(skip(time, "only"), hedge.precise), "within") is not none
}

// True of what's left of "a mile almost every day" or "a mile in a little under a day". But "in a
// day" may follow "the peak folks talk about".
fn ends_roughly(distance: [Word], time: [Word]) -> Bool {
  if is_within(time) or after(time, "in") is not none {
    return before(distance, "almost|nearly") is not none
  }

  before(distance, hedge.rough) is not none
    or (before(distance, "under|over") is some(lead) and cut(lead, "in") is not none)
}

// Drops the end of "three barns in less than a sneeze", whose "than" compares nothing.
fn without_time(words: [Word]) -> [Word] {
  at = words.find_last_where(word => is_just([word], "in|within")) else return words
  if cut(hedge.read(words[at + 1..]).rest, "than") is none { words[..at] } else { words }
}

// Says how the speed stands to the distance over the time. Less time is more speed.
fn Pace.relation(self) -> Relation {
  if @is_rough { fail Confusion.vague_number }
  only_limit(@limits).turned()
}

// Returns the speed, if the distance is in units.
fn Pace.speed(self) -> Amount? {
  length = try read_amount(@distance)
  if length.amount.unit.measure() is not :height or not length.rest.is_empty() { return none }
  Amount.of(:speed, length.amount.size().over(@span.size()))
}

// A boast has one limit at most.
pub fn only_limit(relations: [Relation]) -> Relation {
  match relations.filter(relation => relation is not :exactly) {
    [] => :exactly
    [limit] => limit
    else => fail Confusion.second_limit
  }
}
