// Carries what's proved of the ledger's links over to the boasts that they stand for.
part of tale

// Lists a world's sizes by the ledger's unknowns.
spec fn sizes_in(tale: Tale, world: World) -> [Fraction] {
  tale.quantities.map(entry => world.size_of(entry?.quantity))
}

proof fn truth_in_ledger(
  tale: Tale,
  boast: Boast,
  left: Unknown,
  ratio: Fraction,
  right: Unknown,
  world: World,
) {
  require says(boast, left, ratio, right, tale.unknowns)
  claim left < tale.quantities.size
  claim is_true(boast, world) == chain.relates(sizes_in(tale, world), left, ratio, right)

  meaning.truth_is_equation(boast, meaning_of(boast).left, ratio, meaning_of(boast).right, world)
}

// Accepted links hold wherever the boasts with their numbers are true.
proof fn links_hold(tale: Tale, links: [Link], boasts: [Told], world: World) {
  require boasts.size == links.size and all_true(boasts, world)
  require every at, link in links {
    tale.ledger.links.has(link) and tale.has_heard(boasts[at]) and boasts[at].number == link.number
  }

  claim chain.all_hold(links, sizes_in(tale, world))

  prove every at, link in links { chain.holds(link, sizes_in(tale, world)) } by {
    truth_in_ledger(tale, boasts[at].boast, link.left, link.ratio, link.right, world)
  }
}
