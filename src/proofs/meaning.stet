// The algebra that ties the code's fractions to the values in a boast's meaning.
part of meaning

// If product = a × b, then that's so of any values that equal `product` and `b`.
pub proof fn product_of_equals(
  product: Fraction,
  a: Fraction,
  b: Fraction,
  product_value: Value,
  b_value: Value,
) {
  require is_product(product, a, b)
  require value_of(product).equals(product_value), value_of(b).equals(b_value)
  claim value_of(a).times(b_value).equals(product_value)

  // Scale the three given equations until their sides meet, and then cancel what was added.
  multiply_sides(
    value_of(product),
    value_of(a).times(value_of(b)),
    b_value.bottom * product_value.bottom,
  )
  multiply_sides(value_of(product), product_value, a.bottom() * b.bottom() * b_value.bottom)
  multiply_sides(value_of(b), b_value, a.top() * product.bottom() * product_value.bottom)
  cancel_sides(value_of(a).times(b_value), product_value, product.bottom() * b.bottom())
}

// If ratio × a_times = b_times, then a × a_times stands to b × b_times as a does to ratio × b.
proof fn balance_is_ratio(a: Int, a_times: Value, b: Int, b_times: Value, ratio: Fraction) {
  require a_times.is_positive(),
    b_times.is_positive(),
    value_of(ratio).times(a_times).equals(b_times)
  claim have_one_sign(tilt(a, a_times, b, b_times), excess(a, ratio, b))

  equals_tilt_alike(a, b, value_of(ratio), Value {
    top: b_times.top * a_times.bottom,
    bottom: a_times.top * b_times.bottom,
  })
}

// A figure says the same in any unit of its measure.
pub proof fn unit_is_ignored(boast: Boast, a: Amount, b: Amount, world: World) {
  require a.unit.measure() == b.unit.measure() and in_base_units(a).equals(in_base_units(b))
  claim is_true(Boast { ..boast, predicate: :measured(a) }, world)
    == is_true(Boast { ..boast, predicate: :measured(b) }, world)

  spec size = world.size_of(Quantity { thing: boast.subject, measure: a.unit.measure() })
  equals_tilt_alike(size, world.size_of(none), in_base_units(a), in_base_units(b))
}

// If r = s, then a stands to r × b as it does to s × b.
proof fn equals_tilt_alike(a: Int, b: Int, r: Value, s: Value) {
  require r.bottom > 0, s.bottom > 0, r.equals(s)
  claim have_one_sign(a * r.bottom - b * r.top, a * s.bottom - b * s.top)
}

// Multiplies both sides of the equation that says a = b.
proof fn multiply_sides(a: Value, b: Value, factor: Int) {
  require a.equals(b)
  claim a.top * b.bottom * factor == b.top * a.bottom * factor
}

// Cancels a factor from both sides of that equation.
proof fn cancel_sides(a: Value, b: Value, factor: Int) {
  require factor > 0, a.top * b.bottom * factor == b.top * a.bottom * factor
  claim a.equals(b)
}
