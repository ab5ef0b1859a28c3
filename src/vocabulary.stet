// The verbs, adjectives and nouns that say which measure a line is about.
import ./amount { starts_with_figure }
import ./bound { Relation }
import ./fraction { Fraction }
import ./measure { Measure }
import ./number { NotPositive }
import ./stray
import ./words { Word, after }

// Each form is listed without its final s. `be_tall` is the "is" after "my horse's height".
pub table Verb | measure: Measure? | forms: Str {
  be           | none              | "be is are am was were"
  be_tall      | :height           | ""
  stand        | :height           | "stand stood tower"
  weigh        | :weight           | "weigh weighed"
  go           | :speed            | "go goe went run ran gallop trot walk fly flie flew swim crawl creep move travel ride race roll blow hop climb cross crosse cover dig flow slither"
  last         | :time             | "last lasted take took"
}

pub fn verb_of(word: Word) -> Verb? {
  for verb in Verb.all {
    if verb.forms.words().any(form => word.lower == form or word.lower.trim_suffix("s") == form) {
      return verb
    }
  }

  none
}

// Returns the verb for "my horse's height is …" and its like.
pub fn Verb.for_measure(measure: Measure) -> Verb {
  Verb.all.first_where(each => each.measure == measure) else panic("each measure has a verb")
}

// Says whether these words begin as an exact boast does after its verb.
pub fn may_follow_verb(words: [Word]) -> Bool {
  rest = stray.trim_start(words)
  if after(rest, "at|as|twice|the|my|your") is not none { return true }
  starts_with_figure(rest) catch NotPositive(_) { true }
}

// One with no measure leaves that to the verb, since "is as long as" could be about a rope or a
// nap.
pub table Adjective | measure: Measure? | is_inverse: Bool | comparative: Str {
  tall              | :height           | false            | "taller"
  high              | :height           | false            | "higher"
  heavy             | :weight           | false            | "heavier"
  light             | :weight           | true             | "lighter"
  fast              | :speed            | false            | "faster"
  quick             | :speed            | false            | "quicker"
  swift             | :speed            | false            | "swifter"
  slow              | :speed            | true             | "slower"
  long              | none              | false            | "longer"
  short             | none              | true             | "shorter"
  much              | none              | false            | "more"
  little            | none              | true             | "less"
  big               | none              | false            | "bigger"
  small             | none              | true             | "smaller"
}

pub fn Adjective.of_comparative(word: Word) -> Adjective? {
  Adjective.all.first_where(each => each.comparative == word.lower)
}

// Turns a limit on slowness into one on speed.
pub fn Adjective.directs(self, relation: Relation) -> Relation {
  if @is_inverse { relation.turned() } else { relation }
}

// Turns twice as slow into half as fast.
pub fn Adjective.factor(self, times: Fraction) -> Fraction {
  if @is_inverse { times.inverse() } else { times }
}

// Returns the one measure that these words are about, if there is just one.
pub fn named_measure(verb: Verb, adjective: Adjective?) -> Measure? {
  word = adjective else return verb.measure
  if word is :long | :short {
    return if verb is :last { :time } else { none }
  }

  measure = word.measure else return verb.measure
  if (verb.measure else measure) == measure { measure } else { none }
}

// Reads the start of "the height of a barn".
pub fn read_measure_of(words: [Word]) -> (Measure, [Word])? {
  rest = try after(words, "the")
  (try Measure.from_name((try rest.first()).lower), try after(rest[1..], "of"))
}
