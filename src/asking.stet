// Reads a boast that's put as a question, with its verb or a "does" in front.
import ./amount { read_amount }
import ./boast { Boast }
import ./clause
import ./confusion { Confusion }
import ./hedge { qualifiers, starts_with_limit }
import ./measure { Measure }
import ./number { NotPositive }
import ./pace
import ./phrase
import ./sentence
import ./small_words { definite_determiners, possessives }
import ./stray
import ./thing { Topic }
import ./vocabulary { Verb, may_follow_verb, read_measure_of, verb_of }
import ./words { Word, after, before, has_pause, is_just, skip }

const assertion_openings = "{qualifiers}|our|{possessives}"

// One way to divide the words after "is" or "does".
data Split { subject: [Word], verb: Verb, rest: [Word] }

// Returns none if the words make no sense as a question.
pub fn read(words: [Word], topic: Topic) -> Boast? fails Confusion {
  question = try after(words, "is|are|am|do|does")
  asked = stray.trim_up_to_name(sentence.plain_words(question))
  splits = if after(words, "do|does") is none {
    splits_at_gaps(asked)
  } else {
    splits_at_verbs(asked)
  }

  likely = best_reading(splits.filter(split => starts_assertion(split.rest)), topic)
  likely else best_reading(splits.filter(split => not starts_assertion(split.rest)), topic)
}

// What the question means if it's split in one way.
data Candidate { boast: Boast, subject_size: Size }

// Any word can be part of a name, so the best reading leaves no pronoun inside one, and the fewest
// words in the other thing's, and then in the subject's.
fn Candidate.oddness(self) -> (Bool, Int, Int) {
  names = @boast.things().map(thing => phrase.name_of(thing))
  (names.any(name => phrase.hides_pronoun(name)), names[1..].sum(name => name.size), @subject_size)
}

fn best_reading(splits: [Split], topic: Topic) -> Boast? fails Confusion {
  var candidates = List<Candidate>(), confusion = Confusion.unclear
  for Split { subject, verb, rest } in splits {
    boast = clause.read(subject, verb, rest, topic) catch reason {
      confusion.note(reason)
      continue
    }

    candidates.push(Candidate { boast, subject_size: subject.size })
  }

  if candidates.is_empty() and confusion is not :unclear { fail confusion }
  (try candidates.min_by(candidate => candidate.oddness())).boast
}

fn splits_at_verbs(words: [Word]) -> List<Split> {
  var splits = List<Split>()
  for at in 1..words.size {
    verb = verb_of(words[at]) else continue
    if verb is :be or lacks_noun(words[..at]) { continue }
    splits.push(Split { subject: words[..at], verb, rest: words[at + 1..] })
  }

  splits
}

// After "is", no verb shows where the subject ends. This lists where it could, last place first.
fn splits_at_gaps(words: [Word]) -> List<Split> {
  // "Bill's height" may follow a subject, and it can begin with any word.
  names_measure = words.last() is some(last) and Measure.from_name(last.lower) is not none
  var splits = List<Split>(), at = 1
  end = pace.start_of_time(words) else words.size
  while at < end and not is_just(words[at - 1..at], "as|than|times") {
    (subject, rest) = (words[..at], words[at..])
    if not (names_measure or starts_assertion(rest)) or is_unfinished(subject) {
      at += 1
      continue
    }

    is_numbered = starts_with_label(rest)

    // A word like "about" begins what's said of a subject, so it can't end its name.
    is_gap = before(subject, qualifiers) is none
      and not (is_numbered and after(rest[1..], "as|{definite_determiners}") is not none)
    if is_gap { splits.push(Split { subject, verb: :be, rest }) }

    // "My cat's speed 3 barns within" isn't the subject of "a minute".
    if phrase.split_owner(subject) is some((_, :speed)) and starts_assertion(rest) { break }

    // "My horse 3 feet" isn't the subject of "taller than a barn".
    beyond = if is_numbered {
      none
    } else {
      after_figure(rest) catch NotPositive(_) { none }
    }

    if beyond is some(more)
        and starts_with_limit(more)
        and not has_pause(rest[..rest.size - more.size]) {
      break
    }

    at = words.size - (beyond else rest[1..]).size
  }

  splits.reversed()
}

fn starts_assertion(words: [Word]) -> Bool {
  may_follow_verb(words)
    or starts_with_limit(words)
    or after(stray.trim_start(words), assertion_openings) is not none
}

// True of "my", "the roof of" and "the height of half".
fn is_unfinished(name: [Word]) -> Bool {
  before(name, "of|in|on|to|from|with|and|at") is not none or lacks_noun(name)
}

// "That" and "the top of her" are whole subjects, so that the player is asked who they mean.
fn lacks_noun(name: [Word]) -> Bool {
  measured = read_measure_of(name).map(found => found.1) else name
  stray.wants_noun(measured)
    and not is_just(measured, "this|that")
    and before(measured, "of her|of its|of their") is none
}

// True of the words after "Apollo" in "Apollo 11 as tall as a barn".
fn starts_with_label(words: [Word]) -> Bool {
  count = (number.read(words) catch NotPositive(_) { none }) else return false
  count.rest.size == words.size - 1
    and count.value.denominator.to_u64() == 1
    and starts_assertion(count.rest)
}

// Returns what follows "3 feet", "two barns", "a head" or "a third".
fn after_figure(words: [Word]) -> [Word]? {
  if read_amount(words) is some(amount) { return amount.rest }
  count = number.read(words) else {
    one = try after(words, "a|an")
    return one.slice(1, one.size)
  }

  counted = skip(count.rest, "of an|of a|an|a")
  if starts_with_limit(counted) { return counted }

  // A half brother is no figure.
  if count.value.is_below_one() and not starts_assertion(skip(count.rest, "of")) { return none }
  counted.slice(1, counted.size)
}
