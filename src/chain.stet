// The arithmetic of a chain of boasts. This module knows nothing of words or measures: an unknown
// is just a number that stands for some size.
import ./fraction { Fraction, is_product }

pub type Unknown = Size

// What the boast with this number says: left = ratio × right.
pub data Link { number: Int, left: Unknown, ratio: Fraction, right: Unknown }

// A world gives each unknown a size.
pub spec fn relates(world: [Fraction], left: Unknown, ratio: Fraction, right: Unknown) -> Bool {
  left < world.size and right < world.size and is_product(world[left], ratio, world[right])
}

pub spec fn holds(link: Link, world: [Fraction]) -> Bool {
  relates(world, link.left, link.ratio, link.right)
}

pub spec fn all_hold(links: [Link], world: [Fraction]) -> Bool {
  every link in links { holds(link, world) }
}

// Links that lead from one unknown to another, and so show that start = ratio × end.
pub type Chain {
  pub readonly start: Unknown,
  pub readonly ratio: Fraction,
  pub readonly end: Unknown,
  pub readonly links: List<Link>,
}
  // The conclusion is true in every world where the links are.
  claim every world: List<Fraction> {
    if @start < world.size and all_hold(@links, world) { relates(world, @start, @ratio, @end) }
  }

pub fn Chain.new(start: Unknown) -> Chain {
  claim result.start == start and result.end == start and result.links.is_empty()

  Chain { start, ratio: Fraction(1), end: start, links: [] }
}

// Adds a link that touches the chain's end, whichever way round it was told.
pub fn Chain.follow(edit self, link: Link) {
  require link.left == @end or link.right == @end
  claim @start == old @start and @links == old @links + [link]
  claim @end == if link.left == old @end { link.right } else { link.left }

  is_forward = link.left == @end
  ratio = if is_forward { @ratio.times(link.ratio) } else { @ratio.over(link.ratio) }
  end = if is_forward { link.right } else { link.left }
  prove every world: List<Fraction> {
    if relates(world, @start, @ratio, @end) and holds(link, world) {
      relates(world, @start, ratio, end)
    }
  } by {
    if is_forward {
      fraction.products_compose(world[@start], @ratio, world[@end], link.ratio, world[end], ratio)
    } else {
      fraction.quotients_compose(world[@start], @ratio, world[@end], link.ratio, world[end], ratio)
    }
  }

  @ratio = ratio
  @end = end
  @links.push(link)
}

pub fn Chain.contradicts(self, link: Link) -> Bool {
  require link.left == @start and link.right == @end
  claim if result {
    every world: List<Fraction> { not (all_hold(@links, world) and holds(link, world)) }
  }

  claim if not result {
    every world: List<Fraction> {
      if @start < world.size and all_hold(@links, world) { holds(link, world) }
    }
  }

  prove every world: List<Fraction> {
    if relates(world, @start, @ratio, @end) {
      holds(link, world) == fraction.are_equal(@ratio, link.ratio)
    }
  } by {
    fraction.ratio_is_unique(world[@start], @ratio, link.ratio, world[@end])
  }

  not @ratio.equals(link.ratio)
}
