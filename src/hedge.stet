// The words that qualify a figure: those that limit it, stress it or make it vague.
import ./amount { read_amount }
import ./bound { Relation, Side }
import ./count { multipliers, read_multiple }
import ./number { NotPositive }
import ./stray
import ./vocabulary { Adjective, may_follow_verb }
import ./words { Word, after, before, skip }

// "More than" and "less than" aren't here, since they're read as comparatives.
table Limit | said: Str  | relation: Relation {
  over      | "over"     | :more_than
  under     | "under"    | :less_than
  at_least  | "at least" | :at_least
  at_most   | "at most"  | :at_most
}

fn limits_on(side: Side) -> Text {
  Limit.all.filter(limit => limit.relation.side == side).map(limit => limit.said).join("|")
}

// This sounds like a limit, but it's refused.
const up_to = "up to"

// These are passed over after the verb. "Just" and "only" are too, as stray words.
pub const emphasis = "exactly|every bit"

// These are passed over in the middle of a line, as in "a mile in just an hour".
pub const precise = "just|only|exactly"

// These are passed over before a comparative.
const intensifiers = "much|far"

pub const rough = "about|almost|nearly"
pub const vague_counts = "several|many|some|a few|few|a lot|lots|no|dozens|hundreds|thousands|millions|a zillion|a gazillion|umpteen"

// A name can't begin with one of these, so "is over the hill" is asked for a figure. The upper
// limits are left out, so "Under Dog" is a name, and the "at most" of "as tall as at most 3 barns"
// joins one.
pub const inexact_openings = "{vague_counts}|{rough}|{limits_on(:lower)}"

// All that may come before a figure or a comparative, whether it's then read or refused.
pub const qualifiers =
  "{inexact_openings}|{limits_on(:upper)}|{up_to}|{intensifiers}|{multipliers}|{emphasis}"

// Reads "over" or "at most".
pub fn read_limit(words: [Word]) -> (Relation, [Word])? {
  for limit in Limit.all {
    if after(words, limit.said) is some(rest) { return (limit.relation, rest) }
  }

  none
}

// The relation goes with the adjective, so "no slower than" is at most as slow as.
pub data Comparative { relation: Relation, adjective: Adjective, names_time: Bool, rest: [Word] }

// Reads "much taller than", "no more than" or "less time than".
pub fn read_comparative(words: [Word]) -> Comparative? {
  relation: Relation = if after(words, "no") is none { :more_than } else { :at_most }
  var said = skip(words, "no")
  while after(said, intensifiers) is some(shorter) { said = shorter }
  adjective = try Adjective.of_comparative(try said.first())
  timed = after(said, "more time|less time")
  rest = try after(timed else said[1..], "than")
  Comparative { relation, adjective, names_time: timed is not none, rest }
}

pub fn starts_with_limit(words: [Word]) -> Bool {
  rest = stray.trim_start(words)
  read_limit(rest) is not none or read_comparative(rest) is not none
}

// The words that qualify a figure in the middle of a line, as in "a mile in just under an hour".
pub data Hedges { limits: List<Relation>, is_rough: Bool, rest: [Word] }

pub fn read(words: [Word]) -> Hedges {
  var limits = List<Relation>(), is_rough = false, rest = words
  loop {
    if after(rest, precise) is some(more) {
      rest = more
    } else if after(rest, rough) is some(more) {
      is_rough = true
      rest = more
    } else if read_inner_limit(rest) is some((relation, more)) {
      limits.push(relation)
      rest = more
    } else {
      return Hedges { limits, is_rough, rest }
    }
  }
}

// In the middle of a line, "within" is a limit too, and so is "less than" or "no longer than".
fn read_inner_limit(words: [Word]) -> (Relation, [Word])? {
  if after(words, "within") is some(rest) { return (:at_most, rest) }
  found = read_comparative(words) else return read_limit(words)
  if found.adjective.measure is not none { return none }
  (found.adjective.directs(found.relation), found.rest)
}

// True of "up to 60 mph" and "as tall as up to three barns", but not of "as long as the climb up to
// Two Rivers".
pub fn has_up_to_figure(words: [Word]) -> Bool {
  for at in 0..words.size {
    rest = after(words[at..], up_to) else continue
    figure = skip(stray.trim_start(rest), inexact_openings)
    is_in_name = before(words[..at], "at|as|than|of|over|under|least|most") is none
      and (may_follow_verb(words) or starts_with_limit(words))
    is_figure = (read_amount(figure) is not none
        or (not is_in_name and read_multiple(figure) is not none)) catch NotPositive(_) {
      true
    }

    if is_figure { return true }
  }

  false
}
