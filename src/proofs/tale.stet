// Carries what's proved of the ledger's links over to the boasts that they stand for.
part of tale

// Lists a world's sizes by the ledger's unknowns.
spec fn sizes_in(tale: Tale, world: World) -> Sizes {
  Sizes { all: tale.quantities.map(entry => world.size_of(entry?.quantity)) }
}

proof fn truth_in_ledger(
  tale: Tale,
  boast: Boast,
  left: Unknown,
  bound: Bound,
  right: Unknown,
  world: World,
) {
  require says(boast, left, bound, right, tale.unknowns)
  claim left < tale.quantities.size
  claim is_true(boast, world) == chain.relates(sizes_in(tale, world), left, bound, right)

  meaning.truth_is_equation(boast, meaning_of(boast).left, bound, meaning_of(boast).right, world)
}

// Accepted links hold wherever the boasts with their numbers are true.
proof fn links_hold(tale: Tale, links: [Link], boasts: [Told], world: World) {
  require boasts.size == links.size and all_true(boasts, world)
  require every at, link in links {
    tale.ledger.links.has(link) and tale.has_heard(boasts[at]) and boasts[at].number == link.number
  }

  claim chain.all_hold(links, sizes_in(tale, world))

  prove every at, link in links { chain.holds(link, sizes_in(tale, world)) } by {
    truth_in_ledger(tale, boasts[at].boast, link.left, link.bound, link.right, world)
  }
}

spec fn Tale.fits(self, sizes: Sizes) -> Bool { room.fits(sizes, @ledger.links, @quantities.size) }

// Gives the sizes of the ledger's unknowns their names.
spec fn world_of(tale: Tale, sizes: Sizes) -> World {
  require sizes.all.size == tale.quantities.size

  World {
    sizes: named_sizes(tale, sizes, tale.quantities.size),
    yardstick: Drawn { length: sizes.all[yardstick] },
  }
}

spec fn named_sizes(tale: Tale, sizes: Sizes, count: Int) -> SpecMap<(Text, Measure), Drawn> {
  require sizes.all.size == tale.quantities.size
  claim every key, unknown in tale.unknowns {
    if unknown < count { result.get(key)?.length == sizes.all[unknown] }
  }

  if count <= 0 { return SpecMap() }
  earlier = named_sizes(tale, sizes, count - 1)
  some(some(known)) = tale.quantities.get(count - 1) else return earlier
  earlier.with_entry((known.quantity.thing.key, known.quantity.measure), Drawn {
    length: sizes.all[count - 1],
  })
}

proof fn truth_by_name(
  tale: Tale,
  boast: Boast,
  left: Unknown,
  bound: Bound,
  right: Unknown,
  sizes: Sizes,
) {
  require sizes.all.size == tale.quantities.size, says(boast, left, bound, right, tale.unknowns)
  claim is_true(boast, world_of(tale, sizes)) == chain.relates(sizes, left, bound, right)

  spec meant = meaning_of(boast)
  meaning.truth_is_equation(boast, meant.left, bound, meant.right, world_of(tale, sizes))
}

proof fn standing_are_true(tale: Tale, sizes: Sizes) {
  require tale.fits(sizes)
  claim tale.is_true_in(world_of(tale, sizes))

  prove every link in tale.ledger.links {
    is_true(tale.told[link.number - 1].boast, world_of(tale, sizes))
  } by {
    truth_by_name(tale, tale.told[link.number - 1].boast, link.left, link.bound, link.right, sizes)
  }
}

// The ledger leaves room for a bound just when the standing boasts do.
proof fn room_is_alike(tale: Tale, left: Quantity, bound: Bound, right: Quantity?, ends: Link) {
  require are_ends(tale, left, right, ends)
  claim tale.ledger.allows(ends.left, bound, ends.right) == tale.leaves_open(left, bound, right)

  prove every sizes: Sizes {
    if tale.fits(sizes) and chain.relates(sizes, ends.left, bound, ends.right) {
      tale.leaves_open(left, bound, right)
    }
  } by {
    standing_are_true(tale, sizes)
  }

  prove every world: World {
    if tale.is_true_in(world) and world.meets(left, bound, right) {
      tale.ledger.allows(ends.left, bound, ends.right)
    }
  } by {
    links_hold(
      tale,
      tale.ledger.links,
      tale.ledger.links.map(link => tale.told[link.number - 1]),
      world,
    )
  }
}

spec fn are_ends(tale: Tale, left: Quantity, right: Quantity?, link: Link) -> Bool {
  unknown_of(left, tale.unknowns) == link.left and unknown_of(right, tale.unknowns) == link.right
}

proof fn ledger_decides(tale: Tale, boast: Boast, link: Link) {
  require says(boast, link.left, link.bound, link.right, tale.unknowns)
  claim tale.ledger.allows(link.left, link.bound, link.right) == tale.allows(boast)
  claim tale.ledger.allows_denial(link) == not tale.implies(boast)
  claim tale.allows(boast) or not tale.implies(boast)

  spec (left, right) = (meaning_of(boast).left, meaning_of(boast).right)
  standing_boasts_agree(tale)
  prove every world: World {
    is_true(boast, world) == world.meets(left, link.bound, right)
  } by {
    meaning.truth_is_equation(boast, left, link.bound, right, world)
  }

  prove every bound: Bound {
    tale.ledger.allows(link.left, bound, link.right) == tale.leaves_open(left, bound, right)
  } by {
    room_is_alike(tale, left, bound, right, link)
  }
}

proof fn chains_sum_up(
  tale: Tale,
  chains: [Chain],
  figures: [Deduction],
  left: Quantity,
  right: Quantity?,
  ends: Link,
) {
  require are_ends(tale, left, right, ends), figures.size == chains.size
  require every at, found in figures {
    comes_to(found.conclusion, left, chains[at].bound.ratio, right)
      and found.conclusion.relation == chains[at].bound.relation
  }

  require every bound: Bound {
    if every found in chains { not found.bound.clashes_with(bound) } {
      tale.ledger.allows(ends.left, bound, ends.right)
    }
  }

  claim every bound: Bound {
    every world: World {
      if are_met(figures, world) and world.meets(left, bound, right) {
        tale.leaves_open(left, bound, right)
      }
    }
  } by {
    prove every at, found in chains { not found.bound.clashes_with(bound) } by {
      meaning.truth_is_equation(figures[at].conclusion, left, found.bound, right, world)
      order_carries(world.size_of(left), found.bound.ratio, bound.ratio, world.size_of(right))
    }

    room_is_alike(tale, left, bound, right, ends)
  }
}
