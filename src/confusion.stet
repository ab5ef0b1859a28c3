// Why a line wasn't understood.
import ./measure { Measure, Unit }

// A line is tried in several ways, with one word after another as its verb. The last three cases
// print another's message, and are only apart from it because they change how that search goes on.
pub type Confusion =
  | unclear
  | not_positive
  | wrong_unit(wanted: Measure, found: Unit)
  | which_measure
  | by_how_much
  | vague_number
  | unit_as_thing
  | needs_clock
  | who
  | trimmings
  // "Taller than a barn by 3 feet" is told as `by_how_much` is, but ends the search. Read another
  // way, the comparison would only be lost in a name.
  | margin
  // "Over a mile in under a minute" is told as `unclear` is, but ends the search for a boast's
  // verb, where a limit could be lost in the same way.
  | second_limit
  // "Is very tall" is told as `vague_number` is, but is passed over if the boast has a denial or a
  // second verb.
  | no_figure

// Takes in why one more way to read a line failed, and fails if no other should be tried. The
// likeliest ways are tried first, so the first reason that says more than `unclear` is kept.
pub fn Confusion.note(edit self, reason: Confusion) fails Confusion {
  if reason is :margin { fail reason }
  if self is :unclear { self = reason }
}
