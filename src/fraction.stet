// Exact positive fractions of any size. Nothing in a tall tale measures zero or less, so every
// fraction has an inverse.
import big { Nat, power }

part proofs/fraction

pub type Fraction { pub readonly numerator: Nat, pub readonly denominator: Nat }
  claim @numerator.value() > 0 and @denominator.value() > 0

pub spec fn Fraction.top(self) -> Int { @numerator.value() }
pub spec fn Fraction.bottom(self) -> Int { @denominator.value() }

// Says that a = b.
pub spec fn are_equal(a: Fraction, b: Fraction) -> Bool {
  a.top() * b.bottom() == b.top() * a.bottom()
}

// Says that product = a × b.
pub spec fn is_product(product: Fraction, a: Fraction, b: Fraction) -> Bool {
  product.top() * a.bottom() * b.bottom() == a.top() * b.top() * product.bottom()
}

// Returns the fraction in its lowest terms, or none if either part is zero.
pub fn Fraction.of(numerator: Nat, denominator: Nat) -> Fraction? {
  claim (result is not none) == (numerator.value() > 0 and denominator.value() > 0)
  claim if result is some(fraction) {
    fraction.top() * denominator.value() == numerator.value() * fraction.bottom()
  }

  if numerator.is_zero() or denominator.is_zero() { return none }
  lowest_terms(numerator, denominator)
}

pub fn Fraction.new(numerator: Int, denominator: Int = 1) -> Fraction {
  require numerator > 0, denominator > 0
  claim result.top() * denominator == numerator * result.bottom()

  lowest_terms(Nat.from_u64(u64(numerator)), Nat.from_u64(u64(denominator)))
}

fn lowest_terms(numerator: Nat, denominator: Nat) -> Fraction {
  proved require numerator.value() > 0 and denominator.value() > 0
  claim result.top() * denominator.value() == numerator.value() * result.bottom()

  divisor = numerator.gcd(denominator)
  Fraction {
    numerator: divide_evenly(numerator, divisor),
    denominator: divide_evenly(denominator, divisor),
  }
}

// The library's gcd isn't proved, so the remainder is checked here.
fn divide_evenly(number: Nat, divisor: Nat) -> Nat {
  claim divisor.value() > 0 and result.value() * divisor.value() == number.value()

  division = number.div_rem(divisor) else panic("the gcd of positive numbers is positive")
  if not division.remainder.is_zero() { panic("a gcd divides both of its numbers") }
  division.quotient
}

pub fn Fraction.times(self, other: Fraction) -> Fraction {
  claim is_product(result, self, other)

  // Canceling crosswise first is quick when one side is small, as it is along a chain of boasts.
  first = lowest_terms(@numerator, other.denominator)
  second = lowest_terms(other.numerator, @denominator)
  Fraction {
    numerator: first.numerator.mul(second.numerator),
    denominator: first.denominator.mul(second.denominator),
  }
}

pub fn Fraction.inverse(self) -> Fraction {
  claim result.top() == @bottom() and result.bottom() == @top()

  Fraction { numerator: @denominator, denominator: @numerator }
}

pub fn Fraction.over(self, divisor: Fraction) -> Fraction {
  claim is_product(self, result, divisor)

  @times(divisor.inverse())
}

pub fn Fraction.plus(self, other: Fraction) -> Fraction {
  claim result.top() * (@bottom() * other.bottom())
    == (@top() * other.bottom() + other.top() * @bottom()) * result.bottom()

  numerator = @numerator.mul(other.denominator).add(other.numerator.mul(@denominator))
  lowest_terms(numerator, @denominator.mul(other.denominator))
}

// Returns a number below zero if this is the smaller, and one above zero if it's the greater.
pub fn Fraction.compare(self, other: Fraction) -> Int {
  claim (result == 0) == are_equal(self, other)
  claim (result < 0) == (@top() * other.bottom() < other.top() * @bottom())

  if self == other { return 0 }  // This spares two long multiplications.
  @numerator.mul(other.denominator).compare(other.numerator.mul(@denominator))
}

pub fn Fraction.is_one(self) -> Bool {
  claim result == (@top() == @bottom())

  proof @numerator.equals_by_value(@denominator)
  @numerator == @denominator
}

pub fn Fraction.is_below_one(self) -> Bool { @numerator.compare(@denominator) < 0 }
pub fn Fraction.is_above_one(self) -> Bool { @numerator.compare(@denominator) > 0 }

// Writes "1,200", "2/3" or "7 1/2".
pub Fraction is Shown {
  fn text(self) -> Text {
    division = @numerator.div_rem(@denominator) else panic("a denominator is positive")
    whole = with_commas(division.quotient.decimal())
    if division.remainder.is_zero() { return whole }
    part = "{with_commas(division.remainder.decimal())}/{with_commas(@denominator.decimal())}"
    if division.quotient.is_zero() { part } else { "{whole} {part}" }
  }
}

// Says that the number can be written exactly with this many digits after the point.
spec fn Fraction.ends_within(self, places: Int) -> Bool {
  (@top() * power(10, places)) % @bottom() == 0
}

// Writes "1,200", "0.75" or "7.5". Returns none for a number like 1/3, whose decimal never ends.
pub fn Fraction.decimal(self) -> Text? {
  claim every places: Int {
    if places >= 0 and @ends_within(places) { result is not none }
  }

  Shifted { whole_number, places } = try @shifted()
  digits = whole_number.decimal().pad_start(places + 1, '0')
  point = digits.size - places
  whole = with_commas(digits[..point])
  last = digits[point..].bytes.find_last_where(digit => digit != '0') else return whole
  "{whole}.{digits[point..=point + last]}"
}

// A number whose point has been moved to the right by `places`.
data Shifted { whole_number: Nat, places: Size }

fn Fraction.shifted(self) -> Shifted? {
  // Nothing is rounded off.
  claim if result is some(moved) {
    moved.whole_number.value() * @bottom() == @top() * power(10, moved.places)
  }

  claim every enough: Int {
    if enough >= 0 and @ends_within(enough) { result is not none }
  } by {
    bits_are_enough_places(@top(), @bottom(), enough, @denominator.bit_length())
  }

  // Each place cancels a 2 and a 5, and the denominator has fewer of either than it has bits.
  places = @denominator.bit_length()
  scaled = @numerator.mul(Nat.from_u64(10).pow(places))
  division = scaled.div_rem(@denominator) else panic("a denominator is positive")
  if not division.remainder.is_zero() { return none }
  Shifted { whole_number: division.quotient, places }
}

fn with_commas(digits: Str) -> Text {
  var text = ""
  for at, digit in digits.bytes {
    if at > 0 and (digits.size - at) % 3 == 0 { text.push(',') }
    text.push(digit)
  }

  text
}
