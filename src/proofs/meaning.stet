// The algebra that ties the code's fractions to the values in a boast's meaning.
part of meaning

// If product = a × b, then that's so of any values that equal `product` and `b`.
pub proof fn product_of_equals(
  product: Fraction,
  a: Fraction,
  b: Fraction,
  product_value: Value,
  b_value: Value,
) {
  require is_product(product, a, b)
  require value_of(product).equals(product_value), value_of(b).equals(b_value)
  claim value_of(a).times(b_value).equals(product_value)

  // Scale the three given equations until their sides meet, and then cancel what was added.
  multiply_sides(
    value_of(product),
    value_of(a).times(value_of(b)),
    b_value.bottom * product_value.bottom,
  )
  multiply_sides(value_of(product), product_value, a.bottom() * b.bottom() * b_value.bottom)
  multiply_sides(value_of(b), b_value, a.top() * product.bottom() * product_value.bottom)
  cancel_sides(value_of(a).times(b_value), product_value, product.bottom() * b.bottom())
}

// If ratio × a_times = b_times, then a × a_times = b × b_times just when a = ratio × b.
proof fn balance_is_ratio(
  a: Fraction,
  a_times: Value,
  b: Fraction,
  b_times: Value,
  ratio: Fraction,
) {
  require a_times.is_positive(),
    b_times.is_positive(),
    value_of(ratio).times(a_times).equals(b_times)
  claim value_of(a).times(a_times).equals(value_of(b).times(b_times)) == is_product(a, ratio, b)

  // Both say what a / b is.
  equals_both_or_neither(
    Value { top: a.top() * b.bottom(), bottom: b.top() * a.bottom() },
    value_of(ratio),
    Value { top: b_times.top * a_times.bottom, bottom: a_times.top * b_times.bottom },
  )
}

// A figure says the same in any unit of its measure.
pub proof fn unit_is_ignored(subject: Thing, a: Amount, b: Amount, world: World) {
  require a.unit.measure() == b.unit.measure() and in_base_units(a).equals(in_base_units(b))
  claim is_true(Boast { subject, predicate: :measured(a) }, world)
    == is_true(Boast { subject, predicate: :measured(b) }, world)

  spec size = world.size_of(Quantity { thing: subject, measure: a.unit.measure() })
  spec figure = Value {
    top: size.top() * world.yardstick.bottom(),
    bottom: size.bottom() * world.yardstick.top(),
  }

  equals_both_or_neither(figure, in_base_units(a), in_base_units(b))
}

proof fn equals_both_or_neither(x: Value, a: Value, b: Value) {
  require a.bottom > 0, b.bottom > 0, a.equals(b)
  claim x.equals(a) == x.equals(b)
}

// Multiplies both sides of the equation that says a = b.
proof fn multiply_sides(a: Value, b: Value, factor: Int) {
  require a.equals(b)
  claim a.top * b.bottom * factor == b.top * a.bottom * factor
}

// Cancels a factor from both sides of that equation.
proof fn cancel_sides(a: Value, b: Value, factor: Int) {
  require factor > 0, a.top * b.bottom * factor == b.top * a.bottom * factor
  claim a.equals(b)
}
