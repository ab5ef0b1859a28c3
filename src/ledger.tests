import ./bound { Relation, exactly }
import ./fraction { Fraction }

const unknown_count = 5

type Few = Int where 0 <= it < unknown_count
type Exponent = Int where -2 <= it <= 2
type Step = offer(Few, Exponent, Few) | retract(u8)

// A link whose ratio is a power of two, so that the model only has to add exponents.
data Told { number: Int, left: Few, exponent: Exponent, right: Few }

fn power_of_two(exponent: Int) -> Fraction {
  if exponent < 0 { Fraction(1, 1 << -exponent) } else { Fraction(1 << exponent) }
}

// Returns the exponent of left / right, by going over all that was told until nothing more follows.
fn modeled_exponent(told: [Told], left: Few, right: Few) -> Int? {
  var known = List<Int?>.filled(unknown_count, none)
  known[right] = 0
  for _ in 0..unknown_count {
    for each in told {
      if known[each.right] is some(n) { known[each.left] = n + each.exponent }
      if known[each.left] is some(n) { known[each.right] = n - each.exponent }
    }
  }

  known[left]
}

fn ledger_with(count: Int) -> Ledger {
  var ledger = Ledger()
  for _ in 0..count { _ = ledger.add_unknown() }
  ledger
}

test "deduces and refuses just what a slow model does" (steps: List<Step>) {
  var ledger = ledger_with(unknown_count), told = List<Told>()
  for number, step in steps {
    match step {
      :offer(left, exponent, right) => {
        agrees = (modeled_exponent(told, left, right) else exponent) == exponent
        against = ledger.offer(Link { number, left, bound: exactly(power_of_two(exponent)), right })
        expect (against is none) == agrees
        if agrees { told.push(Told { number, left, exponent, right }) }
      }
      :retract(which) => if not told.is_empty() {
        ledger.retract(told.remove(Int(which) % told.size).number)
      }
    }

    expect ledger.links.map(link => link.number) == told.map(each => each.number)
  }

  for left in 0..unknown_count {
    for right in 0..unknown_count {
      expect ledger.chain(left, right).map(found => found.bound.ratio)
        == modeled_exponent(told, left, right).map(exponent => power_of_two(exponent))
    }
  }
}

test "a chain takes the shortest way, and the long way once that's taken back" {
  var ledger = ledger_with(4)
  for number, (left, ratio, right) in [(0, 2, 1), (1, 3, 2), (2, 5, 3), (0, 6, 2)] {
    expect ledger.offer(Link { number, left, bound: exactly(Fraction(ratio)), right }) is none
  }

  wrong = Link { number: 9, left: 0, bound: exactly(Fraction(31)), right: 3 }
  expect ledger.offer(wrong) is some(short) and short.links.map(link => link.number) == [3, 2]
  ledger.retract(3)
  expect ledger.offer(wrong) is some(long) and long.links.map(link => link.number) == [0, 1, 2]
  ledger.retract(1)
  expect ledger.offer(wrong) is none
}

test "a chain goes the short way round a ring" {
  size = 7
  var ledger = ledger_with(size)
  for at in 0..size {
    expect ledger.offer(Link {
      number: at,
      left: at,
      bound: exactly(Fraction(1)),
      right: (at + 1) % size,
    }) is none
  }

  for start in 0..size {
    for end in 0..size {
      apart = (start - end).abs()
      expect ledger.chain(start, end) is some(found)
        and found.links.size == min(apart, size - apart)
    }
  }
}

type Move = offer(Few, Relation, Exponent, Few) | retract(u8)

// The model of limits measures in logarithms. A strict limit is a hair higher than one that's not,
// and a doubling is more hairs than any chain can gather.
const doubling = 100

// Says that `high` is above `low` by at least `gap`.
data Floor { high: Unknown, gap: Int, low: Unknown }

fn floors_of(left: Unknown, bound: Bound, right: Unknown) -> List<Floor> {
  gap = doubling * (bound.ratio.numerator.bit_length() - bound.ratio.denominator.bit_length())
  (over, under) =
    (Floor { high: left, gap, low: right }, Floor { high: right, gap: -gap, low: left })
  match bound.relation {
    :exactly => [over, under]
    :more_than => [Floor { ..over, gap: gap + 1 }]
    :at_least => [over]
    :less_than => [Floor { ..under, gap: 1 - gap }]
    :at_most => [under]
  }
}

// Returns the widest gap that a chain of at most this length proves.
fn widest_gap(links: [Link], high: Unknown, low: Unknown, length: Int = unknown_count) -> Int? {
  var gaps = List<Int?>.filled(unknown_count, none)
  gaps[low] = 0
  for _ in 0..length {
    before = copy gaps
    for floor in links.flat_map(link => floors_of(link.left, link.bound, link.right)) {
      gap = floor.gap + (before[floor.low] else continue)
      gaps[floor.high] = max(gap, gaps[floor.high] else gap)
    }
  }

  gaps[high].map(gap => gap - gap.floor_mod(doubling) + min(gap.floor_mod(doubling), 1))
}

// Counts the links in a shortest chain that rules this one out.
fn fewest_against(links: [Link], link: Link) -> Int? {
  for length in 0..=unknown_count {
    for floor in floors_of(link.left, link.bound, link.right) {
      if widest_gap(links, floor.low, floor.high, length) is some(back) and floor.gap + back > 0 {
        return length
      }
    }
  }

  none
}

fn follows(links: [Link], link: Link) -> Bool {
  floors_of(link.left, link.bound, link.right)
    .all(floor => widest_gap(links, floor.high, floor.low) is some(gap) and gap >= floor.gap)
}

test "with limits too, it deduces and refuses just what a slow model does" (moves: List<Move>) {
  var ledger = ledger_with(unknown_count), links = List<Link>()
  for number, move in moves {
    match move {
      :offer(left, relation, exponent, right) => {
        link = Link {
          number,
          left,
          bound: Bound { relation, ratio: power_of_two(exponent) },
          right,
        }

        expect (ledger.grounds(link) is not none) == follows(links, link)
        if ledger.grounds(link) is some(reasons) { expect follows(reasons, link) }

        against = ledger.offer(link)
        expect against.map(found => found.links.size) == fewest_against(links, link)
        match against {
          some(found) => expect fewest_against(found.links, link) is not none
          none => links.push(link)
        }
      }
      :retract(which) => if not links.is_empty() {
        ledger.retract(links.remove(Int(which) % links.size).number)
      }
    }

    expect ledger.links == links
  }

  for left in 0..unknown_count {
    for right in 0..unknown_count {
      expect ledger.tightest(left, right).flat_map(found => floors_of(left, found.bound, right))
        == [(left, right), (right, left)].filter_map(
          ((high, low)) => widest_gap(links, high, low).map(gap => Floor { high, gap, low })
        )
    }
  }
}
