// Finds the time at the end of a pace, and the limit that it puts on the speed.
import ./bound { Relation }
import ./hedge
import ./measure { Amount }
import ./number { NotPositive }
import ./phrase { Confusion }
import ./words { Word, after, before, cut, is_just, skip }

// `limits` are on the time, as the "under" is in "three barns in under a minute".
pub data Pace { distance: [Word], span: Amount, limits: List<Relation>, is_rough: Bool }

pub fn read(words: [Word]) -> Pace? {
  for at in 1..words.size {
    found = split_at(words, at) catch NotPositive(e) {
      // "In zero gravity" is no time.
      if phrase.ends_in_unit(words) { fail e }
      continue
    }

    if found is not none { return found }
  }

  none
}

fn split_at(words: [Word], at: Int) -> Pace? {
  (distance, time) = (words[..at], words[at..])
  is_within = after(skip(time, "only just|{hedge.precise}"), "within") is not none
  hedges = hedge.read(if is_within { time } else { try after(time, phrase.span_openings) })
  span = try phrase.read_time(hedges.rest)
  if not span.rest.is_empty() { return none }
  is_rough = hedges.is_rough or ends_roughly(distance, is_within or after(time, "in") is not none)
  Pace { distance, span: span.amount, limits: hedges.limits, is_rough }
}

// True of what's left of "a mile almost every day" or "a mile in a little under a day". But "in a
// day" may follow "the peak folks talk about".
fn ends_roughly(distance: [Word], is_before_in: Bool) -> Bool {
  if is_before_in { return before(distance, "almost|nearly") is not none }
  before(distance, hedge.rough) is not none
    or (before(distance, "under|over") is some(lead) and cut(lead, "in") is not none)
}

// Drops the end of "three barns in less than a sneeze", whose "than" compares nothing.
pub fn without_time(words: [Word]) -> [Word] {
  at = words.find_last_where(word => is_just([word], "in|within")) else return words
  if cut(hedge.read(words[at + 1..]).rest, "than") is none { words[..at] } else { words }
}

// Says how the speed stands to the distance over the time. Less time is more speed.
pub fn Pace.relation(self) -> Relation {
  if @is_rough { fail Confusion.vague_number }
  only_limit(@limits).turned()
}

// Returns the speed, if the distance is in units.
pub fn Pace.speed(self) -> Amount? {
  length = try phrase.read_amount(@distance)
  if length.amount.unit.measure() is not :height or not length.rest.is_empty() { return none }
  Amount.of(:speed, length.amount.size().over(@span.size()))
}

// A boast has one limit at most.
pub fn only_limit(relations: [Relation]) -> Relation {
  match relations.filter(relation => relation is not :exactly) {
    [] => :exactly
    [limit] => limit
    else => fail Confusion.second_limit
  }
}
