// Finds the verb of a boast, and reads the boast around it.
import ./boast { Boast }
import ./clause
import ./confusion { Confusion }
import ./hedge { starts_with_limit }
import ./phrase
import ./stray
import ./thing { Topic }
import ./vocabulary { Verb, may_follow_verb, verb_of }
import ./words { Word, after, before, cut, is_just, skip }

const modals = "can|could|must|will"

// Says whether a modal can go with this verb, as it can with "run" but not "runs" or "ran".
fn is_plain_form(verb: Word) -> Bool {
  has_ending = verb.lower.ends_with("s") and not verb.lower.ends_with("ss")
  not has_ending and not is_just([verb], "are|am|were|stood|weighed|went|ran|flew|lasted|took")
}

// True of "can only run …", which has no subject.
pub fn starts_with_verb(words: [Word]) -> Bool {
  rest = stray.trim_start(skip(stray.trim_start(words), modals))
  rest.first() is some(word) and verb_of(word) is not none
}

// Any word that could be the verb is tried, since the first may be part of a name, as in "the
// cattle run takes a week".
pub fn read_boast(words: [Word], topic: Topic) -> Boast fails Confusion {
  plain = plain_words(words)
  var confusion = Confusion.unclear
  for (at, verb) in find_verbs(plain) {
    return read_around(plain, at, verb, topic) catch reason {
      if reason is :second_limit { fail reason }
      if reason is :no_figure and confusion is :unclear and says_more(plain, at) { continue }
      confusion.note(reason)
      continue
    }
  }

  fail confusion
}

// Refuses a denial, and drops the words at the end that add nothing.
pub fn plain_words(words: [Word]) -> [Word] {
  if words.any(word => word.lower == "cannot" or word.lower.ends_with("n't")) {
    fail Confusion.unclear
  }

  said = stray.without_too(words)
  stray.without_last_verb(before(said, "flat|exactly") else said)
}

// Returns each word that could be the verb, with its position, likeliest first. That's one that a
// figure or an article follows, then one that a limit follows, and then one like "runs", so that a
// race horse doesn't race.
fn find_verbs(words: [Word]) -> List<(Int, Verb)> {
  var verbs = List<(Int, Verb)>()
  for at in 1..words.size {
    if verb_of(words[at]) is some(verb) { verbs.push((at, verb)) }
  }

  verbs.sorted_by(((at, _)) => {
    rest = words[at + 1..]
    (not may_follow_verb(rest), not starts_with_limit(rest), is_plain_form(words[at]))
  })
}

// With a denial or a second verb in the line, a missing figure isn't what's wrong with it.
fn says_more(words: [Word], verb_at: Int) -> Bool {
  phrase.is_joined(words[..verb_at])
    or cut(words[verb_at + 1..], "not|never|is|are|was|were|stands|weighs|takes|lasts") is not none
}

fn read_around(words: [Word], at: Int, verb: Verb, topic: Topic) -> Boast {
  opening = stray.trim_end(words[..at])

  // The can in "my tin can weighs" stays.
  is_plain = is_plain_form(words[at])
  before_modal = if is_plain { before(opening, modals) } else { none }

  // "Will Bo run …" is a question.
  is_inverted = after(opening, "{modals}|would|should|might|was|were") is not none
  if is_inverted and is_plain and before_modal is none { fail Confusion.unclear }
  is_plural =
    is_just(words[at..=at], "are|were|stand|weigh|go|run|last|take") and before_modal is none
  clause.read(before_modal else opening, verb, words[at + 1..], topic, is_plural)
}
