const horse = 0
const barn = 1
const cactus = 2

test "a chain multiplies along a link, and divides against one" {
  var chain = Chain(horse)
  chain.follow(Link { number: 1, left: horse, ratio: Fraction(3), right: barn })
  chain.follow(Link { number: 2, left: cactus, ratio: Fraction(2, 7), right: barn })
  expect chain.end == cactus and chain.ratio == Fraction(21, 2)

  expect not chain.contradicts(Link {
    number: 3,
    left: horse,
    ratio: Fraction(21, 2),
    right: cactus,
  })

  expect chain.contradicts(Link { number: 3, left: horse, ratio: Fraction(10), right: cactus })
}

test "nothing is twice its own size" {
  expect Chain(horse).contradicts(Link { number: 1, left: horse, ratio: Fraction(2), right: horse })
}
