// What it means for a boast to be true. Only claims use this. It's written apart from
// Boast.equation, which is proved against it.
import ./boast { Boast, Quantity }
import ./bound { Bound, excess, have_one_sign, signs_add }
import ./fraction { Fraction, is_product }
import ./measure { Amount, Measure, Unit }

part proofs/meaning

// A fraction that a proof has worked out.
pub spec data Value { top: Int, bottom: Int }

pub spec fn Value.is_positive(self) -> Bool { @top > 0 and @bottom > 0 }

pub spec fn Value.times(self, other: Value) -> Value {
  Value { top: @top * other.top, bottom: @bottom * other.bottom }
}

pub spec fn Value.equals(self, other: Value) -> Bool { @top * other.bottom == other.top * @bottom }

pub spec fn value_of(number: Fraction) -> Value {
  Value { top: number.top(), bottom: number.bottom() }
}

pub spec fn unit_value(unit: Unit) -> Value {
  match unit {
    :named(named) => Value { top: named.top, bottom: named.bottom }
    :per(distance, time) => Value {
      top: distance.top * time.bottom,
      bottom: distance.bottom * time.top,
    }
  }
}

pub spec fn in_base_units(amount: Amount) -> Value {
  claim result.is_positive()

  value_of(amount.count).times(unit_value(amount.unit))
}

pub spec data Drawn { length: Int } where length > 0

// A world gives each measure of each thing a size of its own. They're drawn to a scale that makes
// them all whole, on which a base unit is `yardstick`, and so is anything that isn't listed.
pub spec data World { sizes: SpecMap<(Text, Measure), Drawn>, yardstick: Drawn }

// `none` stands for the base unit.
pub spec fn World.size_of(self, quantity: Quantity?) -> Int {
  claim result > 0

  named = quantity else return @yardstick.length
  (@sizes.get((named.thing.key, named.measure)) else @yardstick).length
}

pub spec fn World.meets(self, left: Quantity, bound: Bound, right: Quantity?) -> Bool {
  bound.holds(@size_of(left), @size_of(right))
}

// Sets left × left_times against right × right_times.
pub spec data Balance { left: Quantity, left_times: Value, right: Quantity?, right_times: Value }

pub spec fn meaning_of(boast: Boast) -> Balance {
  opaque

  claim result.left_times.is_positive() and result.right_times.is_positive()

  thing = boast.subject
  once = Value { top: 1, bottom: 1 }
  match boast.predicate {
    :compared(measure, times, other) => Balance {
      left: Quantity { thing, measure },
      left_times: once,
      right: Quantity { thing: other, measure },
      right_times: value_of(times),
    }
    :measured(amount) => Balance {
      left: Quantity { thing, measure: amount.unit.measure() },
      left_times: once,
      right: none,
      right_times: in_base_units(amount),
    }
    // The subject is to the amount as the other thing is to `per`.
    :rated(amount, per, other) => Balance {
      left: Quantity { thing, measure: amount.unit.measure() },
      left_times: in_base_units(per),
      right: Quantity { thing: other, measure: per.unit.measure() },
      right_times: in_base_units(amount),
    }
    // A speed times a time is a distance.
    :covers(times, other, span) => Balance {
      left: Quantity { thing, measure: :speed },
      left_times: in_base_units(span),
      right: Quantity { thing: other, measure: :height },
      right_times: value_of(times),
    }
  }
}

pub spec fn is_true(boast: Boast, world: World) -> Bool {
  opaque

  meant = meaning_of(boast)
  (left, right) = (world.size_of(meant.left), world.size_of(meant.right))
  boast.relation.holds(tilt(left, meant.left_times, right, meant.right_times), 0)
}

// Has the sign of a × a_times - b × b_times.
spec fn tilt(a: Int, a_times: Value, b: Int, b_times: Value) -> Int {
  a * a_times.top * b_times.bottom - b * b_times.top * a_times.bottom
}

// Says that the boast gives `left` in terms of `right`, or else in units.
pub spec fn is_about(boast: Boast, left: Quantity, right: Quantity?) -> Bool {
  meaning_of(boast).left == left and meaning_of(boast).right == right
}

// Says that the boast's figure comes to left = ratio × right.
pub spec fn comes_to(boast: Boast, left: Quantity, ratio: Fraction, right: Quantity?) -> Bool {
  meant = meaning_of(boast)
  is_about(boast, left, right) and value_of(ratio).times(meant.left_times).equals(meant.right_times)
}

// A boast is true in just the worlds where the bound that it comes to holds.
pub proof fn truth_is_equation(
  boast: Boast,
  left: Quantity,
  bound: Bound,
  right: Quantity?,
  world: World,
) {
  require comes_to(boast, left, bound.ratio, right), bound.relation == boast.relation
  claim is_true(boast, world) == world.meets(left, bound, right)

  spec meant = meaning_of(boast)
  balance_is_ratio(
    world.size_of(left),
    meant.left_times,
    world.size_of(right),
    meant.right_times,
    bound.ratio,
  )
}
