// Works out what a line asks for.
import ./amount { read_amount, read_span }
import ./asking
import ./boast { Boast, Quantity }
import ./confusion { Confusion }
import ./measure { HeightUnit, Measure, NamedUnit, Unit }
import ./number
import ./phrase
import ./sentence
import ./stray
import ./thing { Thing, Topic }
import ./vocabulary { Adjective, Verb, named_measure, verb_of }
import ./words { Word, after, before, cut, is_just, skip }

pub type Request =
  | boast(Boast)
  | ask(Quantity, Scale)
  | check(Boast)
  | blame(number: Int)
  | blame_newest
  | forget(number: Int)
  | explain
  | recite
  | help
  | quit

// What a question wants its answer in.
pub type Scale = anything | unit(Unit) | thing(Thing)

const openers = "well|why|now|and|but|so|oh|okay|ok|howdy|heck|shoot|shucks|actually|i reckon|i swear|i say|i tell you|that"

pub fn read(line: Str, last_subject: Thing?) -> Request fails Confusion {
  asked = read_request(line, Topic(last_subject))

  // This waits until the verb is settled. Otherwise "the man who rides his horse runs 9 miles an
  // hour" would be read again, around "rides".
  if asked.names().any(name => phrase.hides_pronoun(name)) { fail Confusion.who }
  asked
}

fn Request.names(self) -> List<List<Word>> {
  match self {
    :boast(boast) | :check(boast) => boast.things().map(thing => phrase.name_of(thing))
    :ask(quantity, :thing(other)) => [uncounted(quantity.thing), uncounted(other)]
    :ask(quantity, _) => [uncounted(quantity.thing)]
    else => []
  }
}

// A question counts nothing, so there "two of his horses" has been read as one name.
fn uncounted(thing: Thing) -> List<Word> {
  name = phrase.name_of(thing)
  count = (number.read(name) catch _ { none }) else return name
  copy skip(count.rest, "of")
}

fn read_request(line: Str, topic: Topic) -> Request fails Confusion {
  all = stray.without_own(words.split(line))
  if is_just(all, "bye|goodbye|good night|goodnight|so long|adios|quit|exit") { return :quit }
  if is_just(all, "help") or line.trim() == "?" { return :help }
  if is_just(all, "why|how so|how come|prove it") { return :explain }
  if is_just(all, "tale|tales|list|boasts") { return :recite }

  var rest = all[..]
  while after(rest, openers) is some(shorter) { rest = shorter }
  start = all.size - rest.size
  if read_taking_back(rest) is some(asked) {
    if asks_or_points(all, start) { fail Confusion.unclear }
    return asked
  }

  if after(rest, "what is|what's") is some(asked) {
    quantity = phrase.read_quantity(stray.trim_up_to_name(stray.without_too(asked)), topic)
    return :ask(quantity else fail Confusion.unclear, :anything)
  }

  if after(rest, "how") is some(question) {
    return read_question(stray.without_too(question), topic)
  }

  if asking.read(rest, topic) is some(boast) { return :check(boast) }

  // "That" is an opener in "that tower is …", but in "that weighs …" it's all the name there is,
  // and the line is refused.
  if all[..start].find_last_where(word => word.lower == "that") is some(at)
      and sentence.starts_with_verb(all[at + 1..]) {
    _ = sentence.read_boast(all[at..], topic) catch :trimmings {}  // An opener may have a comma.
  }

  :boast(sentence.read_boast(without_contraction(rest), topic))
}

fn read_taking_back(words: [Word]) -> Request? {
  if is_just(words, "new|the new one|the last one|my new one|last") { return :blame_newest }
  if read_boast_number(before(words, "was stretched") else words) is some(blamed) {
    return :blame(blamed)
  }

  named = try after(words, "forget|take back|i stretched|you stretched")
  :forget(read_boast_number(named) else fail Confusion.unclear)
}

// True of "why 3" and "that one", where a word before `start` is more than an opener.
fn asks_or_points(words: [Word], start: Int) -> Bool {
  for at in 0..start {
    if words[at].lower == "why" and not words[at + 1].follows_comma { return true }
    if after(words[at..], "that one") is not none { return true }
  }

  false
}

// Reads what follows "how": "tall is my horse", or "much does my horse weigh in cows".
fn read_question(words: [Word], topic: Topic) -> Request {
  first = words.first() else fail Confusion.unclear
  adjective = Adjective.from_name(first.lower) else fail Confusion.which_measure
  (asked, scale, named) = split_scale(stray.trim_start(words[1..]), topic)
  (verb, name) = split_verb(asked) else fail Confusion.unclear

  // Only a time can be asked for with "long", and nothing is recorded, so "is" will do.
  is_time = adjective is :long and verb is :be
  measure = if is_time {
    :time
  } else {
    named_measure(verb, adjective) else fail Confusion.which_measure
  }

  if scale is :unit(unit) and unit.measure() != measure { fail Confusion.wrong_unit(measure, unit) }
  if (named else measure) != measure { fail Confusion.which_measure }
  :ask(Quantity { thing: phrase.read_thing_for(measure, name, topic), measure }, scale)
}

fn split_verb(words: [Word]) -> (Verb, [Word])? {
  if after(words, "is|are|am|was|were") is some(name) { return (:be, stray.trim_up_to_name(name)) }
  rest = stray.trim_end(stray.trim_up_to_name(try after(words, "does|do|did|must|can")))
  (try verb_of(try rest.last()), stray.trim_end(rest[..rest.size - 1]))
}

// A name may have an "in" of its own, as "the man in the moon" does. A scale has no article.
// The measure is the one that the scale names, as in "next to my horse's height".
fn split_scale(words: [Word], topic: Topic) -> ([Word], Scale, Measure?) {
  if cut(words, "next to|compared to|compared with|beside") is some((asked, other)) {
    quantity = phrase.read_quantity(other, topic)
      else return (asked, :thing(phrase.read_thing(other, topic)), none)
    return (asked, :thing(quantity.thing), quantity.measure)
  }

  at = words.find_last_where(word => word.lower == "in") else return (words, :anything, none)
  scale = words[at + 1..]
  if after(scale, "a|an|the|my|your") is not none { return (words, :anything, none) }
  if read_unit(scale) is some(unit) { return (words[..at], :unit(unit), none) }
  (words[..at], :thing(phrase.read_kind(stray.without_stacking(scale))), none)
}

// Reads "tons" or "km per hour".
fn read_unit(name: [Word]) -> Unit? {
  if read_unit_pair(name) is some(pair) { return pair }
  one = words.split("1") + copy name
  reading = try (read_amount(one) catch number.NotPositive(_) { none })
  if not reading.rest.is_empty() { return none }
  amount = reading.amount

  // "Dozen miles an hour" is no unit, and no thing either.
  if amount.unit.measure() is :speed and name.size > 1 { fail Confusion.unclear }
  if amount.count.is_one() { amount.unit } else { none }
}

// Reads "miles a minute", and refuses "miles every 2 hours".
fn read_unit_pair(name: [Word]) -> Unit? {
  distance = try HeightUnit.of(try NamedUnit.spelled((try name.first()).lower))
  span = try (read_span(name[1..]) catch number.NotPositive(_) { fail Confusion.unclear })
  if not span.rest.is_empty() { return none }
  if not span.amount.count.is_one() { fail Confusion.unclear }
  :named(time) = span.amount.unit else panic("a span is a time")
  :per(distance, time)
}

fn read_boast_number(words: [Word]) -> Int? {
  found = try (number.read(skip(words, "number|boast")) catch _ { none })
  if not found.rest.is_empty() or found.value.denominator.to_u64() != 1 { return none }
  Int.of(try found.value.numerator.to_u64())
}

// Opens up "I'm" or "he's" at the start. Anywhere else, 's marks an owner.
fn without_contraction(said: [Word]) -> List<Word> {
  if after(said, "i'm|you're|he's|she's|it's|they're") is some(rest) {
    return words.split("{said[0].said.cut('\'').0} is") + copy rest
  }

  copy said
}
