// Finds the limits that links put on one unknown against another.
import ./bound { Bound, Relation, Side }
import ./chain { Chain, Link, Unknown }
import ./fraction { Fraction }

// The first link of a chain that limits `start` against the goal. `link` and `next` are positions,
// among the links and the steps.
data Step { start: Unknown, limit: Bound, length: Size, onward: Onward? }
data Onward { link: Size, next: Size }

// `steps` has the shorter chains first, and keeps a longer one only if it's tighter. `tightest`
// has the position of each unknown's last step.
type Search { goal: Unknown, side: Side, steps: List<Step>, tightest: List<Size?> }

// This is Bellman and Ford's search, breadth first. It ends because the links agree, so that no
// way round a ring makes a limit tighter.
fn Search.new(links: [Link], count: Size, side: Side, goal: Unknown) -> Search {
  var leading_to = List.filled(count, List<Size>())
  for at, link in links {
    if link.bound.relation.limits(side) { leading_to[link.right].push(at) }
    if link.bound.relation.limits(side.opposite()) { leading_to[link.left].push(at) }
  }

  own_size = Bound { relation: Relation.limit(side, is_strict: false), ratio: Fraction(1) }
  var steps: List<Step> = [Step { start: goal, limit: own_size, length: 0, onward: none }]
  var tightest = List<Size?>.filled(count, none), next = 0
  tightest[goal] = 0
  while next < steps.size {
    (near, length) = (steps[next].start, steps[next].length + 1)
    for at in leading_to[near] {
      if steps[next].onward?.link == at { continue }
      start = links[at].other_end(near)
      limit = links[at].seen_from(start).then(steps[next].limit)
      step = Step { start, limit, length, onward: Onward { link: at, next } }
      match tightest[start] {
        some(rival) if steps[rival].limit.implies(step.limit) => {}
        some(rival) if steps[rival].length == length => steps[rival] = step
        else => {
          tightest[start] = steps.size
          steps.push(step)
        }
      }
    }

    next += 1
  }

  Search { goal, side, steps, tightest }
}

fn Search.limits(self) -> List<Bound?> {
  @tightest.map(found => found.map(at => copy @steps[at].limit))
}

fn Search.chain(self, links: [Link], start: Unknown, first: Size) -> Chain {
  claim result.leads(links, start, @goal)

  var found = Chain(start), at = first
  while found.end != @goal {
    onward = @steps[at].onward else panic("only the goal's step leads nowhere")
    found.follow(links[onward.link])
    at = onward.next
  }

  found
}

// Returns each unknown's tightest limit on this side, against the goal.
pub fn limits(links: [Link], count: Size, side: Side, goal: Unknown) -> List<Bound?> {
  Search(links, count, side, goal).limits()
}

// Returns a shortest chain among those that limit `start` most tightly on this side.
pub fn tightest(links: [Link], count: Size, start: Unknown, side: Side, end: Unknown) -> Chain? {
  claim if result is some(found) { found.leads(links, start, end) }

  search = Search(links, count, side, end)
  search.chain(links, start, try search.tightest[start])
}

// Returns a shortest chain that rules out this limit. It needn't be the tightest.
pub fn shortest_against(
  links: [Link],
  count: Size,
  start: Unknown,
  limit: Bound,
  end: Unknown,
) -> Chain? {
  claim if result is some(found) { found.leads(links, start, end) }

  side = limit.relation.side else panic("a limit has a side")
  search = Search(links, count, side.opposite(), end)
  first = try search.steps.find_where(step => step.start == start and step.limit.rules_out(limit))
  search.chain(links, start, first)
}
