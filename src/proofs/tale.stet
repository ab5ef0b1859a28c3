// Carries what's proved of the ledger's links over to the boasts that they stand for.
part of tale

// Lists a world's sizes by the ledger's unknowns.
spec fn sizes_in(tale: Tale, world: World) -> Sizes {
  Sizes { all: tale.quantities.map(entry => world.size_of(entry?.quantity)) }
}

proof fn truth_in_ledger(
  tale: Tale,
  boast: Boast,
  left: Unknown,
  bound: Bound,
  right: Unknown,
  world: World,
) {
  require says(boast, left, bound, right, tale.unknowns)
  claim left < tale.quantities.size
  claim is_true(boast, world) == chain.relates(sizes_in(tale, world), left, bound, right)

  meaning.truth_is_equation(boast, meaning_of(boast).left, bound, meaning_of(boast).right, world)
}

// Accepted links hold wherever the boasts with their numbers are true.
proof fn links_hold(tale: Tale, links: [Link], boasts: [Told], world: World) {
  require boasts.size == links.size and all_true(boasts, world)
  require every at, link in links {
    tale.ledger.links.has(link) and tale.has_heard(boasts[at]) and boasts[at].number == link.number
  }

  claim chain.all_hold(links, sizes_in(tale, world))

  prove every at, link in links { chain.holds(link, sizes_in(tale, world)) } by {
    truth_in_ledger(tale, boasts[at].boast, link.left, link.bound, link.right, world)
  }
}

spec fn Tale.fits(self, sizes: Sizes) -> Bool { room.fits(sizes, @ledger.links, @quantities.size) }

// Gives the sizes of the ledger's unknowns their names.
spec fn world_of(tale: Tale, sizes: Sizes) -> World {
  require sizes.all.size == tale.quantities.size

  World {
    sizes: named_sizes(tale, sizes, tale.quantities.size),
    yardstick: Drawn { length: sizes.all[yardstick] },
  }
}

spec fn named_sizes(tale: Tale, sizes: Sizes, count: Int) -> SpecMap<(Text, Measure), Drawn> {
  require sizes.all.size == tale.quantities.size
  claim every key, unknown in tale.unknowns {
    if unknown < count { result.get(key)?.length == sizes.all[unknown] }
  }

  if count <= 0 { return SpecMap() }
  earlier = named_sizes(tale, sizes, count - 1)
  some(some(known)) = tale.quantities.get(count - 1) else return earlier
  earlier.with_entry((known.quantity.thing.key, known.quantity.measure), Drawn {
    length: sizes.all[count - 1],
  })
}

proof fn truth_by_name(
  tale: Tale,
  boast: Boast,
  left: Unknown,
  bound: Bound,
  right: Unknown,
  sizes: Sizes,
) {
  require sizes.all.size == tale.quantities.size, says(boast, left, bound, right, tale.unknowns)
  claim is_true(boast, world_of(tale, sizes)) == chain.relates(sizes, left, bound, right)

  spec meant = meaning_of(boast)
  prove world_of(tale, sizes).size_of(meant.left) == sizes.all[left]
  prove world_of(tale, sizes).size_of(meant.right) == sizes.all[right]
  meaning.truth_is_equation(boast, meant.left, bound, meant.right, world_of(tale, sizes))
}

proof fn standing_are_true(tale: Tale, sizes: Sizes) {
  require tale.fits(sizes)
  claim tale.is_true_in(world_of(tale, sizes))

  prove every link in tale.ledger.links {
    is_true(tale.told[link.number - 1].boast, world_of(tale, sizes))
  } by {
    truth_by_name(tale, tale.told[link.number - 1].boast, link.left, link.bound, link.right, sizes)
  }
}
