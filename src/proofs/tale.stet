// Carries what's proved of the ledger's links over to the boasts that they stand for.
part of tale

// Lists a world's sizes by the ledger's unknowns.
spec fn sizes_in(tale: Tale, world: World) -> [Fraction] {
  tale.quantities.map(entry => world.size_of(entry?.quantity))
}

proof fn truth_in_ledger(
  tale: Tale,
  boast: Boast,
  left: Unknown,
  ratio: Fraction,
  right: Unknown,
  world: World,
) {
  require says(boast, left, ratio, right, tale.unknowns)
  claim left < tale.quantities.size
  claim is_true(boast, world) == chain.relates(sizes_in(tale, world), left, ratio, right)

  meaning.truth_is_equation(boast, meaning_of(boast).left, ratio, meaning_of(boast).right, world)
}

// Accepted links hold wherever the boasts with their numbers are true.
proof fn links_hold(tale: Tale, links: [Link], boasts: [Told], world: World) {
  require boasts.size == links.size and all_true(boasts, world)
  require every at, link in links {
    tale.ledger.links.has(link) and tale.has_heard(boasts[at]) and boasts[at].number == link.number
  }

  claim chain.all_hold(links, sizes_in(tale, world))

  prove every at, link in links { chain.holds(link, sizes_in(tale, world)) } by {
    truth_in_ledger(tale, boasts[at].boast, link.left, link.ratio, link.right, world)
  }
}

// The ledger's own sizes, by name.
spec fn ledgers_world(tale: Tale) -> World {
  World { sizes: named_sizes(tale, tale.quantities.size), yardstick: tale.ledger.sizes[yardstick] }
}

spec fn named_sizes(tale: Tale, count: Int) -> SpecMap<(Text, Measure), Fraction> {
  claim every key, unknown in tale.unknowns {
    if unknown < count { result.get(key) == tale.ledger.sizes[unknown] }
  }

  if count <= 0 { return SpecMap() }
  earlier = named_sizes(tale, count - 1)
  some(some(known)) = tale.quantities.get(count - 1) else return earlier
  earlier.with_entry(
    (known.quantity.thing.key, known.quantity.measure),
    tale.ledger.sizes[count - 1],
  )
}

proof fn link_is_true(tale: Tale, link: Link) {
  require tale.ledger.links.has(link)
  claim is_true(tale.told[link.number - 1].boast, ledgers_world(tale))

  spec boast = tale.told[link.number - 1].boast
  spec meant = meaning_of(boast)
  prove ledgers_world(tale).size_of(meant.left) == tale.ledger.sizes[link.left]
  prove ledgers_world(tale).size_of(meant.right) == tale.ledger.sizes[link.right]
  meaning.truth_is_equation(boast, meant.left, link.ratio, meant.right, ledgers_world(tale))
}
