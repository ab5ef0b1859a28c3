import ./bound { exactly }
import ./fraction { Fraction }

const unknown_count = 5

type Few = Int where 0 <= it < unknown_count
type Exponent = Int where -2 <= it <= 2
type Step = offer(Few, Exponent, Few) | retract(u8)

// A link whose ratio is a power of two, so that the model only has to add exponents.
data Told { number: Int, left: Few, exponent: Exponent, right: Few }

fn power_of_two(exponent: Int) -> Fraction {
  if exponent < 0 { Fraction(1, 1 << -exponent) } else { Fraction(1 << exponent) }
}

// Returns the exponent of left / right, by going over all that was told until nothing more follows.
fn modeled_exponent(told: [Told], left: Few, right: Few) -> Int? {
  var known = List<Int?>.filled(unknown_count, none)
  known[right] = 0
  for _ in 0..unknown_count {
    for each in told {
      if known[each.right] is some(n) { known[each.left] = n + each.exponent }
      if known[each.left] is some(n) { known[each.right] = n - each.exponent }
    }
  }

  known[left]
}

fn ledger_with(count: Int) -> Ledger {
  var ledger = Ledger()
  for _ in 0..count { _ = ledger.add_unknown() }
  ledger
}

test "deduces and refuses just what a slow model does" (steps: List<Step>) {
  var ledger = ledger_with(unknown_count), told = List<Told>()
  for number, step in steps {
    match step {
      :offer(left, exponent, right) => {
        agrees = (modeled_exponent(told, left, right) else exponent) == exponent
        against = ledger.offer(Link { number, left, bound: exactly(power_of_two(exponent)), right })
        expect (against is none) == agrees
        if agrees { told.push(Told { number, left, exponent, right }) }
      }
      :retract(which) => if not told.is_empty() {
        ledger.retract(told.remove(Int(which) % told.size).number)
      }
    }

    expect ledger.links.map(link => link.number) == told.map(each => each.number)
  }

  for left in 0..unknown_count {
    for right in 0..unknown_count {
      expect ledger.chain(left, right).map(found => found.bound.ratio)
        == modeled_exponent(told, left, right).map(exponent => power_of_two(exponent))
    }
  }
}

test "a chain takes the shortest way, and the long way once that's taken back" {
  var ledger = ledger_with(4)
  for number, (left, ratio, right) in [(0, 2, 1), (1, 3, 2), (2, 5, 3), (0, 6, 2)] {
    expect ledger.offer(Link { number, left, bound: exactly(Fraction(ratio)), right }) is none
  }

  wrong = Link { number: 9, left: 0, bound: exactly(Fraction(31)), right: 3 }
  expect ledger.offer(wrong) is some(short) and short.links.map(link => link.number) == [3, 2]
  ledger.retract(3)
  expect ledger.offer(wrong) is some(long) and long.links.map(link => link.number) == [0, 1, 2]
  ledger.retract(1)
  expect ledger.offer(wrong) is none
}

test "a chain goes the short way round a ring" {
  size = 7
  var ledger = ledger_with(size)
  for at in 0..size {
    expect ledger.offer(Link {
      number: at,
      left: at,
      bound: exactly(Fraction(1)),
      right: (at + 1) % size,
    }) is none
  }

  for start in 0..size {
    for end in 0..size {
      apart = (start - end).abs()
      expect ledger.chain(start, end) is some(found)
        and found.links.size == min(apart, size - apart)
    }
  }
}
