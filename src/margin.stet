// Finds the "by 3 feet" at the end of a comparison, which a boast has no way to record.
import ./amount { ends_in_unit, read_amount }
import ./assertion { read_assertion }
import ./hedge
import ./number { NotPositive }
import ./thing { Topic }
import ./vocabulary { Verb }
import ./words { Word, after, cut }

// Says whether the words after the verb are a comparison with a margin.
pub fn ends_comparison(verb: Verb, words: [Word]) -> Bool {
  before_margin(words) is some(lead) and is_comparison(verb, lead)
}

// Returns what comes before a final "by 3 feet", "by over a ton" or "by a few inches".
fn before_margin(words: [Word]) -> [Word]? {
  at = try words.find_last_where(word => word.lower == "by")
  margin = hedge.read(words[at + 1..]).rest
  is_vague = after(margin, hedge.vague_counts) is some([_]) and ends_in_unit(margin)
  is_amount = (read_amount(margin) is some(reading) and reading.is_whole()) catch NotPositive(_) {
    ends_in_unit(margin)
  }

  if is_vague or is_amount { words[..at] } else { none }
}

// It doesn't matter here who "he" is.
fn is_comparison(verb: Verb, words: [Word]) -> Bool {
  if cut(words, "as|than") is not none { return true }
  assertion = read_assertion(verb, words, Topic(thing.player)) catch _ { return false }
  assertion.predicate is :compared(_, _, _)
}
