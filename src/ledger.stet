// The links that have been accepted, which never disagree.
import ./bound { Bound, Side }
import ./chain { Chain, Link, Sizes, Unknown, all_hold, holds }
import ./room { agree, fits }
import ./search

// Two unknowns have the same label in `groups` when a chain of exact links connects them.
pub type Ledger { pub readonly links: List<Link> = [], groups: List<Unknown> = [] }
  claim agree(@links, @groups.size)
  claim stay_in_groups(@links, @groups)

spec fn stay_in_groups(links: [Link], groups: [Unknown]) -> Bool {
  every link in links {
    link.left < groups.size
      and link.right < groups.size
      and (not link.is_exact() or groups[link.left] == groups[link.right])
  }
}

// Says that the links can all be true along with this bound.
pub spec fn Ledger.allows(self, start: Unknown, bound: Bound, end: Unknown) -> Bool {
  room.leave_room(@links, @groups.size, start, bound, end)
}

pub spec fn Ledger.allows_denial(self, link: Link) -> Bool {
  any relation in link.bound.relation.denials() {
    @allows(link.left, Bound { ..link.bound, relation }, link.right)
  }
}

pub fn Ledger.new() -> Ledger {
  prove fits(Sizes { all: [] }, [], 0)
  Ledger {}
}

pub fn Ledger.unknown_count(self) -> Size { @groups.size }

pub fn Ledger.add_unknown(edit self) -> Unknown {
  claim @links == old @links and result == old @unknown_count() and @unknown_count() == result + 1

  unknown = @groups.size
  proof room.one_more_fits(@links, unknown)
  @groups.push(unknown)
  unknown
}

pub fn Ledger.connects(self, a: Unknown, b: Unknown) -> Bool { @groups[a] == @groups[b] }

// Returns a shortest chain of exact links from `start` to `end`, if there is one.
pub fn Ledger.chain(self, start: Unknown, end: Unknown) -> Chain? {
  claim (result is not none) == @connects(start, end)
  claim if result is some(found) {
    found.leads(@links, start, end) and found.bound.relation is :exactly
  }

  if not @connects(start, end) { return none }
  signposts = signposts_to(end, @links, @groups.size)
  var found = Chain(start)
  while found.end != end {
    at = signposts[found.end] else panic("a chain connects any two unknowns in a group")
    if not @links[at].is_exact() { panic("a signpost points along an exact link") }
    found.follow(@links[at])
  }

  found
}

// For each unknown that can reach `goal`, finds the position of the link that starts the way there.
fn signposts_to(goal: Unknown, links: [Link], unknown_count: Size) -> List<Int?> {
  var touching = List.filled(unknown_count, List<Int>())
  for at, link in links {
    if not link.is_exact() { continue }
    touching[link.left].push(at)
    touching[link.right].push(at)
  }

  var signposts = List<Int?>.filled(unknown_count, none), queue = Deque<Unknown>()
  queue.push_back(goal)
  while queue.pop_front() is some(near) {
    for at in touching[near] {
      far = links[at].other_end(near)
      if far == goal or signposts[far] is not none { continue }
      signposts[far] = at
      queue.push_back(far)
    }
  }

  signposts
}

// Says whether a limit touches the groups of both. If not, there's no need to search for one.
fn Ledger.may_limit(self, a: Unknown, b: Unknown) -> Bool {
  require a < @unknown_count() and b < @unknown_count()
  claim every bound: Bound {
    if not result and not @connects(a, b) { @allows(a, bound, b) }
  } by {
    spec group = if room.stands_apart(@links, @groups, @groups[a]) {
      @groups[a]
    } else {
      @groups[b]
    }

    room.group_is_free(@links, @groups, group, a, bound, b)
  }

  @has_limit(a) and @has_limit(b)
}

fn Ledger.has_limit(self, unknown: Unknown) -> Bool {
  require unknown < @unknown_count()
  claim result or room.stands_apart(@links, @groups, @groups[unknown])

  @links.any(
    link => not link.is_exact()
      and (@connects(link.left, unknown) or @connects(link.right, unknown))
  )
}

// Returns the chain that gives an exact figure, or else those for the tightest limits, lower first.
pub fn Ledger.tightest(self, start: Unknown, end: Unknown) -> List<Chain> {
  claim every found in result { found.leads(@links, start, end) }
  claim if @connects(start, end) { result is [only] and only.bound.relation is :exactly }

  // What they don't rule out, nothing does.
  claim every bound: Bound {
    if every found in result { not found.bound.clashes_with(bound) } { @allows(start, bound, end) }
  }

  if @chain(start, end) is some(exact) {
    prove every bound: Bound {
      if not exact.bound.clashes_with(bound) { @allows(start, bound, end) }
    } by {
      chain.figure_settles(exact, bound)
    }

    return [exact]
  }

  if not @may_limit(start, end) { return [] }
  var chains = List<Chain>()
  if search.tightest(@links, @groups.size, start, :lower, end) is some(floor) { chains.push(floor) }
  if search.tightest(@links, @groups.size, start, :upper, end) is some(ceiling) {
    chains.push(ceiling)
  }

  prove every bound: Bound {
    if bound.relation is :exactly
        and every found in chains { not found.bound.clashes_with(bound) } {
      @allows(start, bound, end)
    }
  } by {
    room.sides_meet(@links, @groups.size, start, bound, end)
  }

  chains
}

// Returns the other unknowns that have a figure or a limit against this one.
pub fn Ledger.limited_against(self, goal: Unknown) -> List<Unknown> {
  sides = if @has_limit(goal) { Side.all.map(side => @limits(side, goal)) } else { [] }
  var found = List<Unknown>()
  for unknown in 0..@groups.size {
    is_limited = @connects(unknown, goal) or sides.any(limits => limits[unknown] is not none)
    if is_limited and unknown != goal { found.push(unknown) }
  }

  found
}

// Returns the unknowns that `near` would have a new or tighter limit against, if it had this one
// against `far`. It's none if it has no unknown yet.
pub fn Ledger.tightened(self, near: Unknown?, limit: Bound, far: Unknown) -> List<Unknown> {
  // A search tells how the others stand to its goal, so the limit is seen from their side.
  step = limit.turned()
  side = step.relation.side else panic("a limit has a side")
  before = near.map(goal => @limits(side, goal))
  var found = List<Unknown>()
  for unknown, to_far in @limits(side, far) {
    after = (to_far else continue).then(step)
    is_known = before is some(limits) and limits[unknown] is some(known) and known.implies(after)
    if not is_known { found.push(unknown) }
  }

  found
}

fn Ledger.limits(self, side: Side, goal: Unknown) -> List<Bound?> {
  search.limits(@links, @groups.size, side, goal)
}

// Returns a shortest chain that rules the link out, if it can't be true along with the others.
pub fn Ledger.refutation(self, link: Link) -> Chain? {
  claim (result is none) == @allows(link.left, link.bound, link.right)
  claim if result is some(against) {
    against.leads(@links, link.left, link.right) and against.disproves(link)
  }

  exact = @chain(link.left, link.right)
  if exact is some(found) and not found.contradicts(link) { return none }
  if not @may_limit(link.left, link.right) { return exact }

  // Even an exact figure may be ruled out sooner by a limit.
  against = @refutation_on(link, :lower) else @refutation_on(link, :upper)
  proof if against is none and link.is_exact() {
    room.sides_meet(@links, @groups.size, link.left, link.bound, link.right)
  }

  against
}

fn Ledger.refutation_on(self, link: Link, side: Side) -> Chain? {
  if not link.bound.relation.limits(side) { return none }
  against =
    try search.shortest_against(@links, @groups.size, link.left, link.bound.on(side), link.right)
  if not against.contradicts(link) { panic("a step's chain proves its limit") }
  against
}

// If the link can't be false, returns the links that rule out each way for it to be.
pub fn Ledger.grounds(self, link: Link) -> List<Link>? {
  claim if result is some(reasons) {
    every reason in reasons { @links.has(reason) }
  }

  claim (result is none) == @allows_denial(link)

  if link.is_exact() and @chain(link.left, link.right) is some(found) {
    return if found.contradicts(link) { none } else { found.links }
  }

  var reasons = List<Link>()
  for relation in link.bound.relation.denials() {
    against = try @refutation(Link { ..link, bound: Bound { ..link.bound, relation } })
    for reason in against.links { reasons.push_unique(reason) }
  }

  reasons
}

// Accepts the link, or else returns the chain that contradicts it.
pub fn Ledger.offer(edit self, link: Link) -> Chain? {
  require link.left < @unknown_count() and link.right < @unknown_count()
  claim @unknown_count() == old @unknown_count()
  claim @links == if result is none { old @links + [link] } else { old @links }

  // A link is only refused with accepted links that can't be true along with it.
  claim if result is some(against) {
    against.leads(@links, link.left, link.right) and against.disproves(link)
  }

  if @refutation(link) is some(against) { return against }
  if link.is_exact() { join_groups(edit @groups, link) }
  @links.push(link)
  none
}

fn join_groups(edit groups: List<Unknown>, link: Link) {
  claim groups.size == old groups.size
  claim every at in 0..groups.size {
    groups[at]
      == if (old groups)[at] == (old groups)[link.left] {
        (old groups)[link.right]
      } else {
        (old groups)[at]
      }
  }

  (from, to) = (groups[link.left], groups[link.right])
  for edit group in groups {
    if group == from { group = to }
  }
}

// Takes back the link with this number, and all that followed from it alone.
pub fn Ledger.retract(edit self, number: Int) {
  claim @links == (old @links).filter(link => link.number != number)
  claim @unknown_count() == old @unknown_count()

  @links.retain(link => link.number != number)
  @groups = find_groups(@links, @groups.size)
}

fn find_groups(links: [Link], unknown_count: Size) -> List<Unknown> {
  proved require every link in links { link.left < unknown_count and link.right < unknown_count }

  claim result.size == unknown_count and stay_in_groups(links, result)

  var groups = List<Unknown>.filled_by(unknown_count, unknown => unknown)
  for link in links {
    if link.is_exact() { join_groups(edit groups, link) }
  }

  groups
}
