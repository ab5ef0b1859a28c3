// Finds the time at the end of a pace, and the limit that it puts on the speed.
import ./amount { ends_in_unit, read_amount, read_time, span_openings }
import ./bound { Relation }
import ./confusion { Confusion }
import ./hedge
import ./measure { Amount }
import ./number { NotPositive }
import ./phrase
import ./words { Word, after, before, cut, is_just, skip }

// `limits` are on the time, as the "under" is in "three barns in under a minute".
pub data Pace { distance: [Word], span: Amount, limits: List<Relation>, is_rough: Bool }

pub fn read(words: [Word]) -> Pace? {
  var at = 1
  while at < words.size {
    (distance, time) = (words[..at], words[at..])
    opened = after_opening(time) else {
      at += 1
      continue
    }

    hedges = hedge.read(opened)
    span = read_time(hedges.rest) catch NotPositive(e) {
      // "In zero gravity" is no time.
      if ends_in_unit(words) { fail e }
      none
    }

    if span is some(found) and found.rest.is_empty() {
      is_rough = hedges.is_rough or ends_roughly(distance, time)
      return Pace { distance, span: found.amount, limits: hedges.limits, is_rough }
    }

    at = words.size - hedges.rest.size
  }

  none
}

// "Within" is a limit as well as an opening, so it stays.
fn after_opening(time: [Word]) -> [Word]? {
  if is_within(time) { time } else { after(time, span_openings) }
}

fn is_within(time: [Word]) -> Bool {
  after(skip(skip(time, "only"), hedge.precise), "within") is not none
}

// True of what's left of "a mile almost every day" or "a mile in a little under a day". But "in a
// day" may follow "the peak folks talk about".
fn ends_roughly(distance: [Word], time: [Word]) -> Bool {
  if is_within(time) or after(time, "in") is not none {
    return before(distance, "almost|nearly") is not none
  }

  before(distance, hedge.rough) is not none
    or (before(distance, "under|over") is some(lead) and cut(lead, "in") is not none)
}

// Drops the end of "three barns in less than a sneeze", whose "than" compares nothing.
pub fn without_time(words: [Word]) -> [Word] {
  at = words.find_last_where(word => is_just([word], "in|within")) else return words
  if cut(hedge.read(words[at + 1..]).rest, "than") is none { words[..at] } else { words }
}

// Says how the speed stands to the distance over the time. Less time is more speed.
pub fn Pace.relation(self) -> Relation {
  if @is_rough { fail Confusion.vague_number }
  only_limit(@limits).turned()
}

// Returns the speed, if the distance is in units.
pub fn Pace.speed(self) -> Amount? {
  length = try read_amount(@distance)
  if length.amount.unit.measure() is not :height or not length.rest.is_empty() { return none }
  Amount.of(:speed, length.amount.size().over(@span.size()))
}

// A boast has one limit at most.
pub fn only_limit(relations: [Relation]) -> Relation {
  match relations.filter(relation => relation is not :exactly) {
    [] => :exactly
    [limit] => limit
    else => fail Confusion.second_limit
  }
}
