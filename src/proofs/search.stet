// Shows that limits which no link could tighten are the tightest that there are.
part of search

// Has the sign of a - ratio × b.
spec fn excess_of(a: Fraction, ratio: Fraction, b: Fraction) -> Int {
  excess(a.top() * b.bottom(), ratio, b.top() * a.bottom())
}

// Says that the link could tighten the limit at neither of its ends.
spec fn is_spent(link: Link, found: [Bound?], side: Side) -> Bool {
  if link.left >= found.size or link.right >= found.size { return false }
  (left, right) = (found[link.left], found[link.right])
  gap = if left is some(a) and right is some(b) {
    excess_of(a.ratio, link.bound.ratio, b.ratio)
  } else {
    0
  }

  order = if gap > 0 { 1 } else if gap < 0 { -1 } else { 0 }
  is_passed_on(link.bound.relation, side, left?.relation, right?.relation, order)
}

// Says that the limits are against the right end of `wanted`, and don't rule it out.
spec fn is_open(wanted: Link, found: [Bound?], side: Side) -> Bool {
  wanted.left < found.size
    and wanted.right < found.size
    and wanted.bound.relation.side == side.opposite()
    and found[wanted.right] is some(own)
    and own.ratio.top() == own.ratio.bottom()
    and not own.relation.is_strict
    and if found[wanted.left] is some(known) {
      known.relation.limits(side) and not known.clashes_with(wanted.bound)
    } else {
      true
    }
}

proof fn settled_limits_leave_room(found: [Bound?], links: [Link], side: Side, wanted: Link) {
  require agree(links, found.size), is_open(wanted, found, side)
  require every link in links { is_spent(link, found, side) }
  claim leave_room(links, found.size, wanted.left, wanted.bound, wanted.right)

  prove every world: Sizes {
    if fits(world, links, found.size) {
      leave_room(links, found.size, wanted.left, wanted.bound, wanted.right)
    }
  } by {
    spec pushed = pushed_to_limits(world, found, side, links + [wanted])
    prove every link in links { holds(link, pushed) } by {
      spent_link_leans_right(link, world, found, side)
    }

    open_link_leans_right(wanted, world, found, side)
  }
}

// A world is pushed to its limits in four layers, each of which only breaks the ties of those
// before it.
spec type Layer =
  | boundless  // What has no ceiling dwarfs all that has one.
  | at_limit   // The rest are put at their limits.
  | reached    // What may reach its ceiling is lifted over what may not.
  | as_it_was  // What isn't fixed at its limit keeps its old proportions.

spec fn size_in(layer: Layer, side: Side, limit: Bound?, at_limit: Int, size: Int) -> Int {
  is_reached = limit is some(known) and not known.relation.is_strict
  match layer {
    :boundless => if side is :upper and limit is none { size } else { 0 }
    :at_limit => at_limit
    :reached => if side is :upper and is_reached { at_limit } else { 0 }
    :as_it_was => if is_reached { 0 } else { size }
  }
}

spec fn sizes_in(layer: Layer, world: Sizes, found: [Bound?], side: Side) -> [Int] {
  opaque

  require world.all.size == found.size
  claim result.size == found.size
  claim every at in 0..found.size {
    result[at] == size_in(layer, side, found[at], drawn(found).all[at], world.all[at])
  }

  range_list(0, found.size)
    .map(at => size_in(layer, side, found[at], drawn(found).all[at], world.all[at]))
}

// The link's excess in the first layer where it has any.
spec fn lean(link: Link, world: Sizes, found: [Bound?], side: Side) -> Int {
  require world.all.size == found.size

  boundless = excess_in(sizes_in(:boundless, world, found, side), link)
  at_limit = excess_in(sizes_in(:at_limit, world, found, side), link)
  reached = excess_in(sizes_in(:reached, world, found, side), link)
  if boundless != 0 { return boundless }
  if at_limit != 0 { return at_limit }
  if reached != 0 { reached } else { excess_in(sizes_in(:as_it_was, world, found, side), link) }
}

spec fn pushed_to_limits(world: Sizes, found: [Bound?], side: Side, links: [Link]) -> Sizes {
  opaque

  require world.all.size == found.size
  claim result.all.size == found.size
  claim every link in links {
    have_one_sign(excess_in(result.all, link), lean(link, world, found, side))
  }

  fine =
    refined(sizes_in(:reached, world, found, side), sizes_in(:as_it_was, world, found, side), links)
  limited = refined(sizes_in(:at_limit, world, found, side), fine, links)
  Sizes { all: refined(sizes_in(:boundless, world, found, side), limited, links) }
}

proof fn spent_link_leans_right(link: Link, world: Sizes, found: [Bound?], side: Side) {
  require world.all.size == found.size, holds(link, world), is_spent(link, found, side)
  claim link.bound.relation.holds(lean(link, world, found, side), 0)

  ends_are_drawn_alike(link, found)
}

proof fn open_link_leans_right(link: Link, world: Sizes, found: [Bound?], side: Side) {
  require world.all.size == found.size, is_open(link, found, side)
  claim link.bound.relation.holds(lean(link, world, found, side), 0)

  ends_are_drawn_alike(link, found)
  if found[link.left] is some(known) and found[link.right] is some(own) {
    scaling_keeps_order(
      excess(known.ratio.top(), link.bound.ratio, known.ratio.bottom()),
      0,
      own.ratio.top(),
    )
  }
}

// The limits' figures over a common denominator, which is `unit`. Where there's no limit, it has 0.
spec data Drawing { all: List<Int>, unit: Int }

spec fn is_drawn(limit: Bound?, size: Int, unit: Int) -> Bool {
  known = limit else return size == 0
  size > 0 and excess(size, known.ratio, unit) == 0
}

spec fn drawn(found: [Bound?]) -> Drawing {
  opaque

  claim result.unit > 0 and result.all.size == found.size
  claim every at in 0..found.size { is_drawn(found[at], result.all[at], result.unit) }

  last = found.last() else return Drawing { all: [], unit: 1 }
  earlier = drawn(found[..found.size - 1])
  known = last else return Drawing { all: earlier.all + [0], unit: earlier.unit }
  bottom = known.ratio.bottom()
  prove every at in 0..earlier.all.size {
    is_drawn(found[at], earlier.all[at] * bottom, earlier.unit * bottom)
  } by {
    drawing_scales(found[at], earlier.all[at], earlier.unit, bottom)
  }

  Drawing {
    all: earlier.all.map(size => size * bottom) + [known.ratio.top() * earlier.unit],
    unit: earlier.unit * bottom,
  }
}

proof fn drawing_scales(limit: Bound?, size: Int, unit: Int, factor: Int) {
  require is_drawn(limit, size, unit), factor > 0
  claim is_drawn(limit, size * factor, unit * factor)
}

proof fn ends_are_drawn_alike(link: Link, found: [Bound?]) {
  require link.left < found.size, link.right < found.size
  claim if found[link.left] is some(a) and found[link.right] is some(b) {
    have_one_sign(excess_in(drawn(found).all, link), excess_of(a.ratio, link.bound.ratio, b.ratio))
  }

  if found[link.left] is some(a) and found[link.right] is some(b) {
    drawing_keeps_order(
      a.ratio,
      link.bound.ratio,
      b.ratio,
      drawn(found).all[link.left],
      drawn(found).all[link.right],
      drawn(found).unit,
    )
  }
}

proof fn drawing_keeps_order(a: Fraction, ratio: Fraction, b: Fraction, x: Int, y: Int, unit: Int) {
  require unit > 0, excess(x, a, unit) == 0, excess(y, b, unit) == 0
  claim have_one_sign(excess(x, ratio, y), excess_of(a, ratio, b))

  signs_add(excess(x, ratio, y), a.bottom() * b.bottom(), excess_of(a, ratio, b), unit, 0, 1)
}

proof fn product_keeps_order(a: Fraction, ratio: Fraction, b: Fraction, product: Fraction) {
  require is_product(product, ratio, b)
  claim have_one_sign(excess(a.top(), product, a.bottom()), excess_of(a, ratio, b))

  signs_add(
    excess(a.top(), product, a.bottom()),
    ratio.bottom() * b.bottom(),
    excess_of(a, ratio, b),
    product.bottom(),
    0,
    1,
  )
}
