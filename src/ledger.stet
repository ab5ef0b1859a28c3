// The links that have been accepted, which never disagree.
import ./chain { Chain, Link, Sizes, Unknown, all_hold, holds }
import ./room { agree }

// Two unknowns have the same label in `groups` when a chain connects them.
pub type Ledger { pub readonly links: List<Link> = [], groups: List<Unknown> = [] }
  claim agree(@links, @groups.size)
  claim stay_in_groups(@links, @groups)

spec fn stay_in_groups(links: [Link], groups: [Unknown]) -> Bool {
  every link in links {
    link.left < groups.size
      and link.right < groups.size
      and link.bound.relation is :exactly
      and groups[link.left] == groups[link.right]
  }
}

pub fn Ledger.new() -> Ledger {
  prove room.fits(Sizes { all: [] }, [], 0)
  Ledger {}
}

pub fn Ledger.unknown_count(self) -> Size { @groups.size }

pub fn Ledger.add_unknown(edit self) -> Unknown {
  claim @links == old @links and result == old @unknown_count() and @unknown_count() == result + 1

  unknown = @groups.size
  proof room.one_more_fits(@links, unknown)
  @groups.push(unknown)
  unknown
}

pub fn Ledger.connects(self, a: Unknown, b: Unknown) -> Bool { @groups[a] == @groups[b] }

// Returns a shortest chain of accepted links from `start` to `end`, if there is one.
pub fn Ledger.chain(self, start: Unknown, end: Unknown) -> Chain? {
  claim (result is not none) == @connects(start, end)
  claim if result is some(found) {
    found.start == start
      and found.end == end
      and found.bound.relation is :exactly
      and every link in found.links { @links.has(link) }
  }

  if not @connects(start, end) { return none }
  signposts = signposts_to(end, @links, @groups.size)
  var found = Chain(start)
  while found.end != end {
    at = signposts[found.end] else panic("a chain connects any two unknowns in a group")
    found.follow(@links[at])
  }

  found
}

// For each unknown that can reach `goal`, finds the position of the link that starts the way there.
fn signposts_to(goal: Unknown, links: [Link], unknown_count: Size) -> List<Int?> {
  var touching = List.filled(unknown_count, List<Int>())
  for at, link in links {
    touching[link.left].push(at)
    touching[link.right].push(at)
  }

  var signposts = List<Int?>.filled(unknown_count, none), queue = Deque<Unknown>()
  queue.push_back(goal)
  while queue.pop_front() is some(near) {
    for at in touching[near] {
      far = if links[at].left == near { links[at].right } else { links[at].left }
      if far == goal or signposts[far] is not none { continue }
      signposts[far] = at
      queue.push_back(far)
    }
  }

  signposts
}

// Accepts the link, or else returns the chain that contradicts it.
pub fn Ledger.offer(edit self, link: Link) -> Chain? {
  require link.left < @unknown_count() and link.right < @unknown_count()
  require link.bound.relation is :exactly
  claim @unknown_count() == old @unknown_count()
  claim @links == if result is none { old @links + [link] } else { old @links }

  // A link is only refused with accepted links that can't be true along with it.
  claim if result is some(against) {
    (every step in against.links { @links.has(step) })
      and every world: Sizes { not (all_hold(against.links, world) and holds(link, world)) }
  }

  if @chain(link.left, link.right) is some(found) {
    if found.contradicts(link) { return found }
  } else {
    proof room.group_is_free(@links, @groups, @groups[link.left], link.left, link.bound, link.right)
    join_groups(edit @groups, link)
  }

  @links.push(link)
  none
}

fn join_groups(edit groups: List<Unknown>, link: Link) {
  claim groups.size == old groups.size
  claim every at in 0..groups.size {
    groups[at]
      == if (old groups)[at] == (old groups)[link.left] {
        (old groups)[link.right]
      } else {
        (old groups)[at]
      }
  }

  (from, to) = (groups[link.left], groups[link.right])
  for edit group in groups {
    if group == from { group = to }
  }
}

// Takes back the link with this number, and all that followed from it alone.
pub fn Ledger.retract(edit self, number: Int) {
  claim @links == (old @links).filter(link => link.number != number)
  claim @unknown_count() == old @unknown_count()

  @links.retain(link => link.number != number)
  @groups = find_groups(@links, @groups.size)
}

fn find_groups(links: [Link], unknown_count: Size) -> List<Unknown> {
  proved require every link in links {
    link.left < unknown_count and link.right < unknown_count and link.bound.relation is :exactly
  }

  claim result.size == unknown_count and stay_in_groups(links, result)

  var groups = List<Unknown>.filled_by(unknown_count, unknown => unknown)
  for link in links { join_groups(edit groups, link) }

  groups
}
