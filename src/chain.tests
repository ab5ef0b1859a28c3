import ./bound { Relation }

const horse = 0
const barn = 1
const cactus = 2

test "a chain multiplies along a link, and divides against one" {
  var chain = Chain(horse)
  chain.follow(Link { number: 1, left: horse, bound: exactly(Fraction(3)), right: barn })
  chain.follow(Link { number: 2, left: cactus, bound: exactly(Fraction(2, 7)), right: barn })
  expect chain.end == cactus and chain.bound.ratio == Fraction(21, 2)

  expect not chain.contradicts(Link {
    number: 3,
    left: horse,
    bound: exactly(Fraction(21, 2)),
    right: cactus,
  })

  expect chain.contradicts(Link {
    number: 3,
    left: horse,
    bound: exactly(Fraction(10)),
    right: cactus,
  })
}

test "nothing is twice its own size" {
  expect Chain(horse)
    .contradicts(Link { number: 1, left: horse, bound: exactly(Fraction(2)), right: horse })
}

test "a limit is turned when it's followed backward, and only a strict one rules out its own figure" {
  relation = each(Relation.less_than, Relation.at_most)
  var chain = Chain(horse)
  chain.follow(Link { number: 1, left: horse, bound: exactly(Fraction(3)), right: barn })
  chain.follow(Link {
    number: 2,
    left: cactus,
    bound: Bound { relation, ratio: Fraction(1, 2) },
    right: barn,
  })

  expect chain.bound.relation.side == :lower and chain.bound.ratio == Fraction(6)

  for (times, is_ruled_out) in [(5, true), (6, relation is :less_than), (7, false)] {
    link = Link { number: 3, left: horse, bound: exactly(Fraction(times)), right: cactus }
    expect chain.contradicts(link) == is_ruled_out
  }
}
