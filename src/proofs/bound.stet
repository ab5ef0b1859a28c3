// The algebra of bounds that chains rely on.
part of bound

pub spec fn have_one_sign(a: Int, b: Int) -> Bool { (a > 0) == (b > 0) and (a < 0) == (b < 0) }

// If `first` holds of a and b, and `next` of b and c, then `both` holds of a and c.
pub proof fn steps_compose(a: Int, first: Bound, b: Int, next: Bound, c: Int, both: Bound) {
  require first.relation.goes_with(next.relation), first.holds(a, b), next.holds(b, c)
  require both.relation == first.relation.then(next.relation)
  require is_product(both.ratio, first.ratio, next.ratio)
  claim both.holds(a, c)

  excesses_add(a, first.ratio, b, next.ratio, c, both.ratio)
}

proof fn excesses_add(a: Int, r: Fraction, b: Int, s: Fraction, c: Int, rs: Fraction) {
  require is_product(rs, r, s)
  claim is_like_sum(excess(a, rs, c), excess(a, r, b), excess(b, s, c))

  signs_add(
    excess(a, rs, c),
    r.bottom() * s.bottom(),
    excess(a, r, b),
    s.bottom() * rs.bottom(),
    excess(b, s, c),
    r.top() * rs.bottom(),
  )
}

// If a is above r × b, and r is above s, then a is above s × b. So it is for below, or equal.
pub proof fn order_carries(a: Int, r: Fraction, s: Fraction, b: Int) {
  require b > 0
  claim is_like_sum(excess(a, s, b), excess(a, r, b), excess(r.top(), s, r.bottom()))
  claim excess(r.top(), s, r.bottom()) == -excess(s.top(), r, s.bottom())

  signs_add(
    excess(a, s, b),
    r.bottom(),
    excess(a, r, b),
    s.bottom(),
    excess(r.top(), s, r.bottom()),
    b,
  )
}

// Says that the total has the sign of x + y, unless those two pull against each other.
pub spec fn is_like_sum(total: Int, x: Int, y: Int) -> Bool {
  (x < 0 and y > 0) or (x > 0 and y < 0) or have_one_sign(total, x + y)
}

pub proof fn signs_add(total: Int, total_times: Int, x: Int, x_times: Int, y: Int, y_times: Int) {
  require total_times > 0, x_times > 0, y_times > 0
  require total * total_times == x * x_times + y * y_times
  claim is_like_sum(total, x, y)
}
