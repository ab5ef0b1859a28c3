// Numbers the links from 1.
fn links_of(told: [(Unknown, Relation, Int, Unknown)]) -> List<Link> {
  var links = List<Link>()
  for at, (left, relation, times, right) in told {
    links.push(Link { number: at + 1, left, bound: bound_of(relation, times), right })
  }

  links
}

fn bound_of(relation: Relation, times: Int) -> Bound { Bound { relation, ratio: Fraction(times) } }

fn numbers(found: Chain?) -> List<Int> { (found else return []).links.map(link => link.number) }

// From 0 to 3, each longer way is tighter.
fn ladder() -> List<Link> {
  links_of([
    (0, :at_least, 2, 1),
    (1, :more_than, 1, 2),
    (2, :exactly, 3, 3),
    (1, :at_least, 3, 3),
    (0, :at_least, 5, 3),
  ])
}

test "the tightest chain may be the longest" {
  found = tightest(ladder(), 4, 0, :lower, 3)
  expect numbers(found) == [1, 2, 3] and found?.bound == bound_of(:more_than, 6)
  expect numbers(tightest(ladder(), 4, 3, :upper, 0)) == [3, 2, 1]
  expect tightest(ladder(), 4, 0, :upper, 3) is none
}

test "a limit is ruled out by the shortest chain that's tight enough" {
  expect numbers(shortest_against(ladder(), 4, 0, bound_of(:less_than, 5), 3)) == [5]
  expect numbers(shortest_against(ladder(), 4, 0, bound_of(:at_most, 5), 3)) == [1, 4]
  expect numbers(shortest_against(ladder(), 4, 0, bound_of(:at_most, 6), 3)) == [1, 2, 3]
  expect shortest_against(ladder(), 4, 0, bound_of(:less_than, 7), 3) is none
}

test "two things that are each more than a third aren't limited against each other" {
  links = links_of([(0, :more_than, 1, 2), (1, :more_than, 1, 2)])
  expect tightest(links, 3, 0, each(Side.all), 1) is none
}

test "a search goes round a ring of equals just once" {
  links = links_of([(0, :at_least, 1, 1), (1, :at_least, 1, 2), (2, :at_least, 1, 0)])
  expect limits(links, 3, :upper, 0).all(limit => limit == bound_of(:at_most, 1))
}

test "the check refuses a limit that's missing, too low or not strict enough" {
  var found = limits(ladder(), 4, :lower, 3)
  expect ladder().all(link => adds_nothing(link, found, :lower))

  found[0] = each<Bound?>(none, bound_of(:more_than, 5), bound_of(:at_least, 6))
  expect not ladder().all(link => adds_nothing(link, found, :lower))
}

test "a link from an unknown to itself leads nowhere" {
  expect limits(links_of([(0, :less_than, 2, 0)]), 1, :lower, 0) == [some(bound_of(:at_least, 1))]
}
