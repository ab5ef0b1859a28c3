// Reads the words that qualify a figure in the middle of a line, as in "a mile in just under an
// hour".
import ./bound { Relation }
import ./sentence
import ./words { Word, after }

pub const precise = "just|only|exactly"
pub const rough = "about|almost|nearly"

pub data Hedges { limits: List<Relation>, is_rough: Bool, rest: [Word] }

pub fn read(words: [Word]) -> Hedges {
  var limits = List<Relation>(), is_rough = false, rest = words
  loop {
    if after(rest, precise) is some(more) {
      rest = more
    } else if after(rest, rough) is some(more) {
      is_rough = true
      rest = more
    } else if read_limit(rest) is some((relation, more)) {
      limits.push(relation)
      rest = more
    } else {
      return Hedges { limits, is_rough, rest }
    }
  }
}

fn read_limit(words: [Word]) -> (Relation, [Word])? {
  if after(words, "within") is some(rest) { return (:at_most, rest) }
  found = sentence.read_comparative(words) else return sentence.read_limit(words)
  if found.adjective.measure is not none { return none }
  (found.adjective.directs(found.relation), found.rest)
}
