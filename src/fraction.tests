type Part = Int where 1 <= it <= 1_000_000

expect "{Fraction(1200)}" == "1,200"
expect "{Fraction(4, 6)}" == "2/3"
expect "{Fraction(15, 2)}" == "7 1/2"
expect "{Fraction(123_456_001, 1000)}" == "123,456 1/1,000"
expect Fraction.of(Nat.zero(), Nat.from_u64(1)) is none
expect Fraction.of(Nat.from_u64(1), Nat.zero()) is none

test "arithmetic matches machine integers, in lowest terms" (a: Part, b: Part, c: Part, d: Part) {
  x = Fraction(a, b)
  y = Fraction(c, d)
  expect x.numerator.to_u64() == u64(a / a.gcd(b))
  expect x.times(y) == Fraction(a * c, b * d)
  expect x.over(y) == Fraction(a * d, b * c)
  expect x.plus(y) == Fraction(a * d + c * b, b * d)
  expect x.compare(y).sign() == (a * d - c * b).sign()
  expect (x.is_below_one(), x.is_one(), x.is_above_one()) == (a < b, a == b, a > b)
}

test "nothing is lost far beyond 64 bits" {
  var size = Fraction(1, 3)
  for _ in 0..10 { size = size.times(Fraction(1000)) }
  expect "{size}" == "333,333,333,333,333,333,333,333,333,333 1/3"

  for _ in 0..10 { size = size.over(Fraction(1000)) }
  expect size == Fraction(1, 3)
}
