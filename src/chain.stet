// The arithmetic of a chain of boasts. This module knows nothing of words or measures: an unknown
// is just a number that stands for some size.
import ./bound { Bound, exactly, order_carries, steps_compose }
import ./fraction { Fraction }

pub type Unknown = Size

// What the boast with this number says of how left stands to right.
pub data Link { number: Int, left: Unknown, bound: Bound, right: Unknown }

pub fn Link.is_exact(self) -> Bool { @bound.relation is :exactly }

pub fn Link.other_end(self, end: Unknown) -> Unknown {
  if @left == end { @right } else { @left }
}

// Says how this end stands to the other, whichever way round the link was told.
pub fn Link.seen_from(self, end: Unknown) -> Bound {
  if @left == end { @bound } else { @bound.turned() }
}

// A world gives each unknown a size. Links only compare sizes, so a world of fractions can be drawn
// to a scale that makes them all whole.
pub spec data Sizes { all: List<Int> } where every size in all { size > 0 }

pub spec fn relates(world: Sizes, left: Unknown, bound: Bound, right: Unknown) -> Bool {
  left < world.all.size
    and right < world.all.size
    and bound.holds(world.all[left], world.all[right])
}

pub spec fn holds(link: Link, world: Sizes) -> Bool {
  relates(world, link.left, link.bound, link.right)
}

pub spec fn all_hold(links: [Link], world: Sizes) -> Bool {
  every link in links { holds(link, world) }
}

// Links that lead from one unknown to another, and so show how start stands to end.
pub type Chain {
  pub readonly start: Unknown,
  pub readonly bound: Bound,
  pub readonly end: Unknown,
  pub readonly links: List<Link>,
}
  // The conclusion is true in every world where the links are.
  claim every world: Sizes {
    if @start < world.all.size and all_hold(@links, world) { relates(world, @start, @bound, @end) }
  }

// Says that it leads from start to end, by some of these links.
pub spec fn Chain.leads(self, links: [Link], start: Unknown, end: Unknown) -> Bool {
  @start == start and @end == end and every link in @links { links.has(link) }
}

pub fn Chain.new(start: Unknown) -> Chain {
  claim result.start == start and result.end == start and result.links.is_empty()
  claim result.bound.relation is :exactly

  Chain { start, bound: exactly(Fraction(1)), end: start, links: [] }
}

// Adds a link that touches the chain's end, whichever way round it was told.
pub fn Chain.follow(edit self, link: Link) {
  require link.left == @end or link.right == @end
  claim @start == old @start and @links == old @links + [link]
  claim @end == if link.left == old @end { link.right } else { link.left }
  claim if link.bound.relation is :exactly { @bound.relation == old @bound.relation }

  (step, end) = (link.seen_from(@end), link.other_end(@end))
  bound = @bound.then(step)
  prove every world: Sizes {
    if relates(world, @start, @bound, @end) and holds(link, world) {
      relates(world, @start, bound, end)
    }
  } by {
    steps_compose(world.all[@start], @bound, world.all[@end], step, world.all[end], bound)
  }

  @bound = bound
  @end = end
  @links.push(link)
}

pub spec fn Chain.disproves(self, link: Link) -> Bool {
  every world: Sizes { not (all_hold(@links, world) and holds(link, world)) }
}

pub fn Chain.contradicts(self, link: Link) -> Bool {
  require link.left == @start and link.right == @end
  claim if result { @disproves(link) }
  claim if not result and @bound.relation is :exactly {
    every world: Sizes {
      if @start < world.all.size and all_hold(@links, world) { holds(link, world) }
    }
  }

  proof figure_settles(self, link.bound)
  @bound.rules_out(link.bound)
}

// Wherever a chain holds, a bound that clashes with it is false. If it's exact, any other is true.
pub proof fn figure_settles(chain: Chain, bound: Bound) {
  claim every world: Sizes {
    if relates(world, chain.start, chain.bound, chain.end) {
      if chain.bound.clashes_with(bound) {
        not relates(world, chain.start, bound, chain.end)
      } else {
        relates(world, chain.start, bound, chain.end) or chain.bound.relation is not :exactly
      }
    }
  } by {
    order_carries(world.all[chain.start], chain.bound.ratio, bound.ratio, world.all[chain.end])
  }
}
