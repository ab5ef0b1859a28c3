// The algebra of fractions that chains and the ledger rely on.
part of fraction

// If a = r × b and b = s × c, then a = (r × s) × c.
pub proof fn products_compose(
  a: Fraction,
  r: Fraction,
  b: Fraction,
  s: Fraction,
  c: Fraction,
  rs: Fraction,
) {
  require is_product(a, r, b), is_product(b, s, c), is_product(rs, r, s)
  claim is_product(a, rs, c)

  // Scale the three given equations until their sides meet, and then cancel what was added.
  multiply_product(a, r, b, rs.bottom() * c.bottom() * s.bottom())
  multiply_product(b, s, c, r.top() * a.bottom() * rs.bottom())
  multiply_product(rs, r, s, c.top() * b.bottom() * a.bottom())
  cancel_product(a, rs, c, r.bottom() * s.bottom() * b.bottom())
}

// If a = r × b and c = s × b, then a = (r / s) × c.
pub proof fn quotients_compose(
  a: Fraction,
  r: Fraction,
  b: Fraction,
  s: Fraction,
  c: Fraction,
  quotient: Fraction,
) {
  require is_product(a, r, b), is_product(c, s, b), is_product(r, quotient, s)
  claim is_product(a, quotient, c)

  // Scale the three given equations until their sides meet, and then cancel what was added.
  multiply_product(a, r, b, quotient.bottom() * c.bottom() * s.top())
  multiply_product(c, s, b, r.top() * a.bottom() * quotient.bottom())
  multiply_product(r, quotient, s, c.top() * b.bottom() * a.bottom())
  cancel_product(a, quotient, c, r.bottom() * b.bottom() * s.top())
}

// Two sizes have just one ratio.
pub proof fn ratio_is_unique(a: Fraction, r: Fraction, s: Fraction, b: Fraction) {
  require is_product(a, r, b)
  claim is_product(a, s, b) == are_equal(r, s)

  scaling_keeps_order(a.top() * s.bottom() * b.bottom(), s.top() * b.top() * a.bottom(), r.bottom())
  scaling_keeps_order(r.top() * s.bottom(), s.top() * r.bottom(), b.top() * a.bottom())
}

// If a = r × b, then k × a = r × (k × b).
pub proof fn scaling_keeps_ratio(
  a: Fraction,
  r: Fraction,
  b: Fraction,
  k: Fraction,
  ka: Fraction,
  kb: Fraction,
) {
  require is_product(a, r, b), is_product(ka, k, a), is_product(kb, k, b)
  claim is_product(ka, r, kb)

  // Scale the three given equations until their sides meet, and then cancel what was added.
  multiply_product(ka, k, a, r.bottom() * kb.bottom() * b.bottom())
  multiply_product(a, r, b, k.top() * ka.bottom() * kb.bottom())
  multiply_product(kb, k, b, r.top() * a.bottom() * ka.bottom())
  cancel_product(ka, r, kb, k.bottom() * a.bottom() * b.bottom())
}

// If k × a is wanted, and what's wanted is r × b, then k × a = r × b.
pub proof fn scaling_reaches(
  ka: Fraction,
  wanted: Fraction,
  k: Fraction,
  a: Fraction,
  r: Fraction,
  b: Fraction,
) {
  require is_product(ka, k, a), is_product(wanted, k, a), is_product(wanted, r, b)
  claim is_product(ka, r, b)

  // Scale the three given equations until their sides meet, and then cancel what was added.
  multiply_product(ka, k, a, r.bottom() * b.bottom() * wanted.bottom())
  multiply_product(wanted, k, a, ka.bottom() * r.bottom() * b.bottom())
  multiply_product(wanted, r, b, k.bottom() * a.bottom() * ka.bottom())
  cancel_product(ka, r, b, k.bottom() * a.bottom() * wanted.bottom())
}

// Multiplies both sides of the equation that says product = a × b.
proof fn multiply_product(product: Fraction, a: Fraction, b: Fraction, factor: Int) {
  require is_product(product, a, b)
  claim product.top() * a.bottom() * b.bottom() * factor
    == a.top() * b.top() * product.bottom() * factor
}

// Cancels a factor from both sides of that equation.
proof fn cancel_product(product: Fraction, a: Fraction, b: Fraction, factor: Int) {
  require factor > 0
  require product.top() * a.bottom() * b.bottom() * factor
    == a.top() * b.top() * product.bottom() * factor
  claim is_product(product, a, b)
}
