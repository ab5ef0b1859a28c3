// Builds worlds in which links hold, to show what those links leave room for. Only proofs use this.
import ./bound { Bound, excess, have_one_sign, signs_add }
import ./chain { Link, Sizes, Unknown, all_hold, holds, relates }
import ./fraction { Fraction }

pub spec fn fits(world: Sizes, links: [Link], count: Int) -> Bool {
  world.all.size == count and all_hold(links, world)
}

// Says that the links, among this many unknowns, can all be true at once.
pub spec fn agree(links: [Link], count: Int) -> Bool {
  any world: Sizes { fits(world, links, count) }
}

// Says that they can be true along with this bound.
pub spec fn leave_room(
  links: [Link],
  count: Int,
  left: Unknown,
  bound: Bound,
  right: Unknown,
) -> Bool {
  any world: Sizes {
    fits(world, links, count) and relates(world, left, bound, right)
  }
}

// Says that no link joins an unknown in the group to one outside it.
pub spec fn stands_apart(links: [Link], groups: [Unknown], group: Unknown) -> Bool {
  every link in links {
    link.left < groups.size
      and link.right < groups.size
      and (groups[link.left] == group) == (groups[link.right] == group)
  }
}

// A group that stands apart can be any size against the rest.
pub proof fn group_is_free(
  links: [Link],
  groups: [Unknown],
  group: Unknown,
  left: Unknown,
  bound: Bound,
  right: Unknown,
) {
  require agree(links, groups.size), stands_apart(links, groups, group)
  require left < groups.size,
    right < groups.size,
    (groups[left] == group) != (groups[right] == group)
  claim leave_room(links, groups.size, left, bound, right)

  prove every world: Sizes {
    if fits(world, links, groups.size) { leave_room(links, groups.size, left, bound, right) }
  } by {
    // These bring the two ends to the bound's ratio, and then double one if it has to be past that.
    spec left_times = bound.ratio.top() * world.all[right]
      * if bound.relation is :more_than { 2 } else { 1 }
    spec right_times = bound.ratio.bottom() * world.all[left]
      * if bound.relation is :less_than { 2 } else { 1 }
    spec factors = groups.map(each => if (each == group) == (groups[left] == group) {
      left_times
    } else {
      right_times
    })

    spec moved = scaled(world, factors)
    prove every link in links { holds(link, moved) } by {
      scaling_keeps_sign(
        world.all[link.left],
        link.bound.ratio,
        world.all[link.right],
        factors[link.left],
      )
    }

    prove fits(moved, links, groups.size) and relates(moved, left, bound, right)
  }
}

spec fn scaled(world: Sizes, factors: [Int]) -> Sizes {
  require factors.size == world.all.size, every factor in factors { factor > 0 }
  claim result.all.size == factors.size
  claim every at in 0..factors.size { result.all[at] == world.all[at] * factors[at] }

  Sizes { all: range_list(0, factors.size).map(at => world.all[at] * factors[at]) }
}

proof fn scaling_keeps_sign(a: Int, ratio: Fraction, b: Int, factor: Int) {
  require factor > 0
  claim have_one_sign(excess(a * factor, ratio, b * factor), excess(a, ratio, b))
}

// An unknown that no link mentions can be given a size.
pub proof fn one_more_fits(links: [Link], count: Int) {
  require agree(links, count)
  claim agree(links, count + 1)

  prove every world: Sizes {
    if fits(world, links, count) { agree(links, count + 1) }
  } by {
    prove fits(Sizes { all: world.all + [1] }, links, count + 1)
  }
}

// How far the link's left side is above its right, for sizes that may be zero.
pub spec fn excess_in(sizes: [Int], link: Link) -> Int {
  excess(sizes.get(link.left) else 0, link.bound.ratio, sizes.get(link.right) else 0)
}

// Links are linear, so in a mix of two lists of sizes, a link's excess is the same mix of its two.
spec fn mixed(a: [Int], a_times: Int, b: [Int], b_times: Int) -> [Int] {
  opaque

  require a.size == b.size
  claim result.size == a.size
  claim every at in 0..a.size { result[at] == a[at] * a_times + b[at] * b_times }

  range_list(0, a.size).map(at => a[at] * a_times + b[at] * b_times)
}

proof fn excesses_mix(a: [Int], a_times: Int, b: [Int], b_times: Int, link: Link) {
  require a.size == b.size
  claim excess_in(mixed(a, a_times, b, b_times), link)
    == excess_in(a, link) * a_times + excess_in(b, link) * b_times
}

// If there's room for "at least" and for "at most", then a mix of those two worlds hits the figure.
pub proof fn sides_meet(links: [Link], count: Int, left: Unknown, bound: Bound, right: Unknown) {
  require bound.relation is :exactly
  require leave_room(links, count, left, Bound { ..bound, relation: :at_least }, right)
  require leave_room(links, count, left, Bound { ..bound, relation: :at_most }, right)
  claim leave_room(links, count, left, bound, right)

  spec wanted = Link { number: 0, left, bound, right }
  prove every high: Sizes {
    every low: Sizes {
      if straddle(high, low, links, count, wanted) { leave_room(links, count, left, bound, right) }
    }
  } by {
    mix_hits(high, low, links, count, wanted)
  }
}

spec fn straddle(high: Sizes, low: Sizes, links: [Link], count: Int, wanted: Link) -> Bool {
  fits(high, links, count)
    and fits(low, links, count)
    and wanted.left < count
    and wanted.right < count
    and excess_in(low.all, wanted) <= 0 <= excess_in(high.all, wanted)
}

proof fn mix_hits(high: Sizes, low: Sizes, links: [Link], count: Int, wanted: Link) {
  require straddle(high, low, links, count, wanted), wanted.bound.relation is :exactly
  claim leave_room(links, count, wanted.left, wanted.bound, wanted.right)

  spec (over, under) = (excess_in(high.all, wanted), -excess_in(low.all, wanted))
  if over > 0 and under > 0 {
    spec between = Sizes { all: mixed(high.all, under, low.all, over) }
    prove every link in links { holds(link, between) } by {
      // A link that holds in both worlds holds in any mix of them.
      excesses_mix(high.all, under, low.all, over, link)
      signs_add(
        excess_in(between.all, link),
        1,
        excess_in(high.all, link),
        under,
        excess_in(low.all, link),
        over,
      )
    }

    excesses_mix(high.all, under, low.all, over, wanted)
  }
}

// Draws `coarse` so large that `fine`, added to it, only breaks its ties.
pub spec fn refined(coarse: [Int], fine: [Int], links: [Link]) -> [Int] {
  opaque

  require coarse.size == fine.size
  claim result.size == coarse.size
  claim every at in 0..coarse.size {
    if coarse[at] >= 0 { result[at] >= coarse[at] + fine[at] }
  }

  claim every link in links {
    breaks_tie(excess_in(result, link), excess_in(coarse, link), excess_in(fine, link))
  }

  scale = above_every_excess(fine, links)
  both = mixed(coarse, scale, fine, 1)
  prove every link in links {
    breaks_tie(excess_in(both, link), excess_in(coarse, link), excess_in(fine, link))
  } by {
    excesses_mix(coarse, scale, fine, 1, link)
    scaling_keeps_order(excess_in(coarse, link), 0, scale)
  }

  both
}

pub spec fn breaks_tie(total: Int, coarse: Int, fine: Int) -> Bool {
  have_one_sign(total, if coarse != 0 { coarse } else { fine })
}

spec fn above_every_excess(sizes: [Int], links: [Link]) -> Int {
  claim result > 0 and every link in links { -result < excess_in(sizes, link) < result }

  link = links.last() else return 1
  last = excess_in(sizes, link)
  above_every_excess(sizes, links[..links.size - 1]) + max(last, -last)
}
