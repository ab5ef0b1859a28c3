// Finds the limits that links put on one unknown against another. The search itself isn't proved.
// Its answer is checked, and one that passes is proved to leave nothing out.
import ./bound { Bound, Relation, Side, excess, have_one_sign, signs_add }
import ./chain { Chain, Link, Sizes, Unknown, holds }
import ./fraction { Fraction, is_product }
import ./room { agree, excess_in, fits, leave_room, refined }

part proofs/search

// The first link of a chain that limits `start` against the goal. `link` and `next` are positions,
// among the links and the steps.
data Step { start: Unknown, limit: Bound, length: Size, onward: Onward? }
data Onward { link: Size, next: Size }

// `steps` has the shorter chains first, and keeps a longer one only if it's tighter. `tightest`
// has the position of each unknown's last step.
type Search { goal: Unknown, steps: List<Step>, tightest: List<Size?> }

// This is Bellman and Ford's search, breadth first. It ends because the links agree, so that no
// way round a ring makes a limit tighter.
fn Search.new(links: [Link], count: Size, side: Side, goal: Unknown) -> Search {
  claim result.goal == goal

  var leading_to = List.filled(count, List<Size>())
  for at, link in links {
    if link.left == link.right { continue }
    if link.bound.relation.limits(side) { leading_to[link.right].push(at) }
    if link.bound.relation.limits(side.opposite()) { leading_to[link.left].push(at) }
  }

  own_size = Bound { relation: Relation.limit(side, is_strict: false), ratio: Fraction(1) }
  var steps: List<Step> = [Step { start: goal, limit: own_size, length: 0, onward: none }]
  var tightest = List<Size?>.filled(count, none), next = 0
  tightest[goal] = 0
  while next < steps.size {
    (near, length) = (steps[next].start, steps[next].length + 1)
    for at in leading_to[near] {
      if steps[next].onward?.link == at { continue }
      start = links[at].other_end(near)
      limit = links[at].seen_from(start).then(steps[next].limit)
      step = Step { start, limit, length, onward: Onward { link: at, next } }
      match tightest[start] {
        some(rival) if steps[rival].limit.implies(step.limit) => {}
        some(rival) if steps[rival].length == length => steps[rival] = step
        else => {
          tightest[start] = steps.size
          steps.push(step)
        }
      }
    }

    next += 1
  }

  Search { goal, steps, tightest }
}

fn Search.limits(self) -> List<Bound?> {
  @tightest.map(found => found.map(at => copy @steps[at].limit))
}

fn Search.chain(self, links: [Link], start: Unknown, first: Size) -> Chain {
  claim result.leads(links, start, @goal)

  var found = Chain(start), at = first
  while found.end != @goal {
    onward = @steps[at].onward else panic("only the goal's step leads nowhere")
    found.follow(links[onward.link])
    at = onward.next
  }

  found
}

// Returns each unknown's tightest limit on this side, against the goal.
pub fn limits(links: [Link], count: Size, side: Side, goal: Unknown) -> List<Bound?> {
  Search(links, count, side, goal).limits()
}

// Returns a shortest chain among those that limit `start` most tightly on this side.
pub fn tightest(links: [Link], count: Size, start: Unknown, side: Side, end: Unknown) -> Chain? {
  proved require agree(links, count)
  claim if result is some(found) {
    found.leads(links, start, end) and found.bound.relation.limits(side)
  }

  // Whatever that chain doesn't rule out on this side, nothing does.
  claim every limit: Bound {
    if limit.relation.side == side.opposite()
        and not (result is some(found) and found.bound.clashes_with(limit)) {
      leave_room(links, count, start, limit, end)
    }
  }

  search = Search(links, count, side, end)
  known = checked(search.limits(), links, count, start, side, end) else return none
  found = search.chain(links, start, search.tightest[start] else panic("a limit has a step"))
  if found.bound.on(side) != known { panic("a step's chain proves its limit") }
  found
}

// Returns a shortest chain that rules out this limit. It needn't be the tightest.
pub fn shortest_against(
  links: [Link],
  count: Size,
  start: Unknown,
  limit: Bound,
  end: Unknown,
) -> Chain? {
  proved require agree(links, count)
  claim if result is some(found) { found.leads(links, start, end) }

  claim if result is none { leave_room(links, count, start, limit, end) }

  side = (limit.relation.side else panic("a limit has a side")).opposite()
  search = Search(links, count, side, end)
  first = search.steps.find_where(
    step => step.start == start and step.limit.rules_out(limit)
  ) else {
    if checked(search.limits(), links, count, start, side, end) is some(known)
        and known.rules_out(limit) {
      panic("the tightest limit is among the steps")
    }

    return none
  }

  search.chain(links, start, first)
}

// Returns the limit on `start`, once it's checked that no link could make any limit tighter.
fn checked(
  found: [Bound?],
  links: [Link],
  count: Size,
  start: Unknown,
  side: Side,
  end: Unknown,
) -> Bound? {
  proved require agree(links, count)
  require found.size == count
  claim every limit: Bound {
    if limit.relation.side == side.opposite()
        and not (result is some(known) and known.clashes_with(limit)) {
      leave_room(links, count, start, limit, end)
    }
  } by {
    settled_limits_leave_room(found, links, side, Link {
      number: 0,
      left: start,
      bound: limit,
      right: end,
    })
  }

  is_sound = found[end] is some(own)
    and own.ratio.is_one()
    and not own.relation.is_strict
    and (found[start]?.relation else :exactly).limits(side)
  if not is_sound {
    panic("a search keeps to its side, and a size is only as big as itself")
  }

  for link in links {
    if not adds_nothing(link, found, side) { panic("a search follows every link") }
  }

  found[start]
}

fn adds_nothing(link: Link, found: [Bound?], side: Side) -> Bool {
  claim result == is_spent(link, found, side)

  (left, right) = (found[link.left], found[link.right])
  var order = 0
  if left is some(a) and right is some(b) {
    reached = link.bound.ratio.times(b.ratio)
    proof product_keeps_order(a.ratio, link.bound.ratio, b.ratio, reached)
    order = a.ratio.compare(reached)
  }

  is_passed_on(link.bound.relation, side, left?.relation, right?.relation, order)
}

// Says whether each end of a link already has the limit that the other end would give it. `order`
// compares the figure on the left with the link's ratio times the figure on the right.
fn is_passed_on(link: Relation, side: Side, left: Relation?, right: Relation?, order: Int) -> Bool {
  if left is not none and right is not none and order != 0 {
    return link.side == if order > 0 { Side.lower } else { Side.upper }
  }

  (not link.limits(side) or is_as_strict(left, link, right))
    and (not link.limits(side.opposite()) or is_as_strict(right, link, left))
}

fn is_as_strict(far: Relation?, link: Relation, near: Relation?) -> Bool {
  given = link.then(near else return true)
  far is some(had) and (had.is_strict or not given.is_strict)
}
