// How one size stands to a multiple of another: exactly that much, or limited by it.
import ./fraction { Fraction, is_product }

part proofs/bound

pub type Side = lower | upper

pub table Side.opposite(self) -> Side {
  :lower => :upper
  :upper => :lower
}

// A strict limit rules out its own figure.
pub table Relation | side: Side? | is_strict: Bool | words: Str {
  exactly          | none        | false           | "exactly"
  more_than        | :lower      | true            | "more than"
  at_least         | :lower      | false           | "at least"
  less_than        | :upper      | true            | "less than"
  at_most          | :upper      | false           | "at most"
}

pub spec fn Relation.holds(self, a: Int, b: Int) -> Bool {
  match self {
    :exactly => a == b
    :more_than => a > b
    :at_least => a >= b
    :less_than => a < b
    :at_most => a <= b
  }
}

pub table Relation.limit(side: Side, is_strict: Bool) -> Relation {
  :lower | true  => :more_than
  :lower | false => :at_least
  :upper | true  => :less_than
  :upper | false => :at_most
}

// An exact figure is a limit on both sides.
pub fn Relation.limits(self, side: Side) -> Bool { (@side else side) == side }

// Says whether the two can be steps of one chain. Nothing follows from "more" and then "less".
pub fn Relation.goes_with(self, other: Relation) -> Bool { other.limits(@side else return true) }

pub fn Relation.then(self, next: Relation) -> Relation {
  Relation.limit(@side else next.side else return :exactly, @is_strict or next.is_strict)
}

// Says the same with the two sizes swapped.
pub fn Relation.turned(self) -> Relation {
  Relation.limit((@side else return self).opposite(), @is_strict)
}

// Returns the ways for it to be false.
pub fn Relation.denials(self) -> List<Relation> {
  claim every a: Int {
    @holds(a, 0) == not any denial in result { denial.holds(a, 0) }
  }

  side = @side else return [:less_than, :more_than]
  [Relation.limit(side.opposite(), not @is_strict)]
}

// "More than 3 times", or "exactly half".
pub data Bound { relation: Relation, ratio: Fraction }

pub fn exactly(take ratio: Fraction) -> Bound { Bound { relation: :exactly, ratio } }

// How far a is above ratio × b. Only its sign matters.
pub spec fn excess(a: Int, ratio: Fraction, b: Int) -> Int { a * ratio.bottom() - ratio.top() * b }

pub spec fn Bound.holds(self, a: Int, b: Int) -> Bool { @relation.holds(excess(a, @ratio, b), 0) }

// Says that one is a floor and the other a ceiling, with no room between them.
pub spec fn Bound.clashes_with(self, other: Bound) -> Bool {
  leave_no_room(self, other) or leave_no_room(other, self)
}

spec fn leave_no_room(floor: Bound, ceiling: Bound) -> Bool {
  overlap = excess(floor.ratio.top(), ceiling.ratio, floor.ratio.bottom())
  floor.relation.limits(:lower)
    and ceiling.relation.limits(:upper)
    and (overlap > 0 or (overlap == 0 and (floor.relation.is_strict or ceiling.relation.is_strict)))
}

// Returns the limit on one side, which is "at least 3 times" for the lower side of "3 times".
pub fn Bound.on(self, side: Side) -> Bound {
  require @relation.limits(side)

  Bound { ..self, relation: Relation.limit(side, @relation.is_strict) }
}

// Says how b stands to a, where this says how a stands to b.
pub fn Bound.turned(self) -> Bound {
  Bound { relation: @relation.turned(), ratio: @ratio.inverse() }
}

// Says how a stands to c, where this says how a stands to b, and `next` how b stands to c.
pub fn Bound.then(self, next: Bound) -> Bound {
  require @relation.goes_with(next.relation)
  claim result.relation == @relation.then(next.relation)
  claim is_product(result.ratio, @ratio, next.ratio)

  Bound { relation: @relation.then(next.relation), ratio: @ratio.times(next.ratio) }
}

// Says whether no two sizes can stand to each other in both ways.
pub fn Bound.rules_out(self, other: Bound) -> Bool {
  claim result == @clashes_with(other)

  order = @ratio.compare(other.ratio)
  is_open = @relation.is_strict or other.relation.is_strict
  is_above = @relation.limits(:lower) and other.relation.limits(:upper) and order >= 0
  is_below = @relation.limits(:upper) and other.relation.limits(:lower) and order <= 0
  (is_above or is_below) and (order != 0 or is_open)
}

// Says whether this one is at least as tight as the other.
pub fn Bound.implies(self, other: Bound) -> Bool {
  order = @ratio.compare(other.ratio)
  side = other.relation.side else return @relation is :exactly and order == 0
  if not @relation.limits(side) { return false }
  if order == 0 { return @relation.is_strict or not other.relation.is_strict }
  (order > 0) == (side is :lower)
}
