part of fraction

// A decimal that ends at all does so within as many places as its denominator has bits.
proof fn bits_are_enough_places(top: Int, bottom: Int, places: Int, bits: Int) {
  require top > 0, bottom > 0, bits >= 0, bottom < power(2, bits)
  claim if places >= 0 and (top * power(10, places)) % bottom == 0 {
    (top * power(10, bits)) % bottom == 0
  }

  if places >= 0 and (top * power(10, places)) % bottom == 0 {
    spec whole = fewer_places(top, bottom, places, (top * power(10, places)) / bottom, bits)
    multiple_leaves_nothing(whole, bottom)
  }
}

proof fn multiple_leaves_nothing(whole: Int, bottom: Int) {
  require bottom > 0
  claim (whole * bottom) % bottom == 0
}

// Given the digits for some number of places, returns those for `bits` places. Each step takes a 2
// or a 5 out of the denominator. If it has neither, the last digit is a 0, and is dropped.
spec fn fewer_places(top: Int, bottom: Int, places: Int, digits: Int, bits: Int) -> Int {
  require bottom > 0, bits >= 0, places >= 0, bottom < power(2, bits)
  require digits * bottom == top * power(10, places)
  decreases bits + places
  claim result * bottom == top * power(10, bits)

  if places == 0 { return digits * power(10, bits) }
  if bottom % 2 == 0 {
    return 5 * fewer_places(top, bottom / 2, places, digits * 2, bits - 1)
  }

  if bottom % 5 == 0 {
    return 2 * fewer_places(top, bottom / 5, places, digits * 5, bits - 1)
  }

  fewer_places(top, bottom, places - 1, digits / 10, bits)
}
