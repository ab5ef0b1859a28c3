type Part = Int where 1 <= it <= 1_000_000

expect "{Fraction(1200)}" == "1,200"
expect "{Fraction(4, 6)}" == "2/3"
expect "{Fraction(15, 2)}" == "7 1/2"
expect "{Fraction(123_456_001, 1000)}" == "123,456 1/1,000"
expect Fraction.of(Nat.zero(), Nat.from_u64(1)) is none
expect Fraction.of(Nat.from_u64(1), Nat.zero()) is none

test "arithmetic matches machine integers, in lowest terms" (a: Part, b: Part, c: Part, d: Part) {
  x = Fraction(a, b)
  y = Fraction(c, d)
  expect x.numerator.to_u64() == u64(a / a.gcd(b))
  expect x.times(y) == Fraction(a * c, b * d)
  expect x.over(y) == Fraction(a * d, b * c)
  expect x.plus(y) == Fraction(a * d + c * b, b * d)
  expect x.compare(y).sign() == (a * d - c * b).sign()
  expect (x.is_below_one(), x.is_one(), x.is_above_one()) == (a < b, a == b, a > b)
}

test "nothing is lost far beyond 64 bits" {
  var size = Fraction(1, 3)
  for _ in 0..10 { size = size.times(Fraction(1000)) }
  expect "{size}" == "333,333,333,333,333,333,333,333,333,333 1/3"

  for _ in 0..10 { size = size.over(Fraction(1000)) }
  expect size == Fraction(1, 3)
}

expect Fraction(1200).decimal() == "1,200"
expect Fraction(3, 4).decimal() == "0.75"
expect Fraction(201, 20).decimal() == "10.05"
expect Fraction(1, 1024).decimal() == "0.0009765625"
expect Fraction(136_077_711, 50_000).decimal() == "2,721.55422"
expect Fraction(each(1, 1001), each(3, 6, 15, 1143)).decimal() is none

// Divides as on paper. No denominator here needs more than 40 places if its decimal ends.
fn long_division(top: Int, bottom: Int) -> Text? {
  var places = "", left = top % bottom
  while left > 0 {
    if places.size == 40 { return none }
    places.add_int(left * 10 / bottom)
    left = left * 10 % bottom
  }

  "{(top / bottom).with_commas()}{if places.is_empty() { "" } else { "." }}{places}"
}

test "a decimal is what long division gives" (top: Part, other: Part) {
  for twos in 0..=10 {
    for fives in 0..=5 {
      round = Int(2).pow(twos) * Int(5).pow(fives)
      for bottom in [round, round * other] {
        expect Fraction(top, bottom).decimal() == long_division(top, bottom)
      }
    }
  }
}

test "a decimal keeps every digit far beyond 64 bits" {
  var small = Fraction(1), large = Fraction(1)
  for _ in 0..100 {
    small = small.over(Fraction(1000))
    large = large.times(Fraction(1000))
  }

  expect large.plus(small).decimal() == "1{",000".repeat(100)}.{"0".repeat(299)}1"
  expect small.over(Fraction(3)).decimal() is none
}
