// The ratios are 1, 2 and 3, so a size of up to 7 against one of 2 tries each stretch between them.
fn bounds() -> List<Bound> {
  Relation.all.flat_map(relation => [1, 2, 3].map(times => Bound {
    relation,
    ratio: Fraction(times),
  }))
}

fn is_met(bound: Bound, a: Int, b: Int) -> Bool {
  share = Fraction(a, b).over(bound.ratio)
  match bound.relation {
    :exactly => share.is_one()
    :more_than => share.is_above_one()
    :at_least => not share.is_below_one()
    :less_than => share.is_below_one()
    :at_most => not share.is_above_one()
  }
}

test "one bound rules out or implies another just when the sizes that meet them say so" {
  for first in bounds() {
    for second in bounds() {
      sizes = [1, 2, 3, 4, 5, 6, 7].filter(a => is_met(first, a, 2))
      expect first.rules_out(second) == sizes.all(a => not is_met(second, a, 2))
      expect first.implies(second) == sizes.all(a => is_met(second, a, 2))
    }
  }
}

test "a bound that's turned says the same of the sizes swapped" {
  bound = each(bounds())
  for a in 1..=7 { expect is_met(bound.turned(), 2, a) == is_met(bound, a, 2) }
}

test "two steps multiply, and are strict if either is" {
  (first, second, both) = each(
    (Relation.exactly, Relation.exactly, Relation.exactly),
    (Relation.exactly, Relation.at_most, Relation.at_most),
    (Relation.more_than, Relation.exactly, Relation.more_than),
    (Relation.at_least, Relation.at_least, Relation.at_least),
    (Relation.at_least, Relation.more_than, Relation.more_than),
    (Relation.less_than, Relation.at_most, Relation.less_than),
  )

  expect Bound { relation: first, ratio: Fraction(2) }.then(Bound {
    relation: second,
    ratio: Fraction(3),
  }) == Bound { relation: both, ratio: Fraction(6) }
}
