// The boasts that stand, by number and by name. The ledger does their arithmetic.
import ./boast { Boast, Equation, Predicate, Quantity }
import ./bound { Bound, order_carries }
import ./chain { Chain, Link, Sizes, Unknown }
import ./fraction { Fraction }
import ./ledger { Ledger }
import ./meaning { Drawn, World, comes_to, is_about, is_true, meaning_of }
import ./measure { Amount, Measure, Unit }
import ./room
import ./thing { Thing }

part proofs/tale

pub type Teller = player | jackalope
pub data Told { number: Int, teller: Teller, boast: Boast }

// A conclusion, and the chain of boasts that proves it, in order.
pub type Deduction { pub readonly conclusion: Boast, pub readonly chain: List<Told> }
  claim every world: World {
    if all_true(@chain, world) { is_true(@conclusion, world) }
  }

pub spec fn all_true(boasts: [Told], world: World) -> Bool {
  every told in boasts { is_true(told.boast, world) }
}

// Says that the chain can't be true along with the boast, and that its conclusion is a figure or a
// limit for just what the boast gave one for.
pub spec fn Deduction.refutes(self, boast: Boast) -> Bool {
  is_about(@conclusion, meaning_of(boast).left, meaning_of(boast).right)
    and every world: World { not (all_true(@chain, world) and is_true(boast, world)) }
}

// Tells a figure in another unit.
pub fn Deduction.in_unit(self, unit: Unit) -> Deduction {
  claim result.chain == @chain and is_about(result.conclusion, meaning_of(@conclusion).left, none)
  claim result.conclusion.predicate is :measured(amount) and amount.unit == unit
  claim result.conclusion.relation == @conclusion.relation
  claim every world: World {
    is_true(result.conclusion, world) == is_true(@conclusion, world)
  }

  :measured(amount) = @conclusion.predicate else panic("a figure is in units")
  conclusion = Boast { ..@conclusion, predicate: :measured(amount.in_unit(unit)) }
  prove every world: World { is_true(conclusion, world) == is_true(@conclusion, world) } by {
    meaning.unit_is_ignored(conclusion, amount.in_unit(unit), amount, world)
  }

  Deduction { conclusion, chain: @chain }
}

pub type Verdict = yes | no | could_be

// What the standing boasts make of one that's only asked about, and their figures in its terms.
pub data Ruling { verdict: Verdict, figures: List<Deduction> }

// `is_invented` is true until the player has spoken of the quantity.
pub data Known { quantity: Quantity, is_invented: Bool }

// The ledger's first unknown is the number one, which ties a quantity to a figure in units.
const yardstick: Unknown = 0

// `told` keeps every boast, even one that was refused or taken back. The ledger says which stand.
// `quantities` says what each of the ledger's unknowns is, and has none for the yardstick.
pub type Tale {
  ledger: Ledger,
  pub readonly told: List<Told> = [],
  quantities: List<Known?>,
  unknowns: Unknowns = Map(),
}
  // Each measure of each thing has an unknown of its own, and none has the yardstick's.
  claim @quantities.size == @ledger.unknown_count() and @quantities.size > 0
  claim @quantities[yardstick] is none
  claim every key, unknown in @unknowns {
    unknown < @quantities.size
      and @quantities[unknown] is some(known)
      and key == (known.quantity.thing.key, known.quantity.measure)
  }
  claim every unknown, entry in @quantities { unknown_of(entry?.quantity, @unknowns) == unknown }
  // A number finds its boast, and each link says what the boast with its number does.
  claim every at, told in @told { told.number == at + 1 }
  claim every link in @ledger.links {
    1 <= link.number <= @told.size
      and says(@told[link.number - 1].boast, link.left, link.bound, link.right, @unknowns)
  }

type Unknowns = Map<(Text, Measure), Unknown>

spec fn unknown_of(quantity: Quantity?, unknowns: Unknowns) -> Unknown? {
  named = quantity else return yardstick
  unknowns.get((named.thing.key, named.measure))
}

// Says that the boast comes to this bound between left and right, in the ledger's terms.
spec fn says(
  boast: Boast,
  left: Unknown,
  bound: Bound,
  right: Unknown,
  unknowns: Unknowns,
) -> Bool {
  meant = meaning_of(boast)
  unknown_of(meant.left, unknowns) == left
    and unknown_of(meant.right, unknowns) == right
    and comes_to(boast, meant.left, bound.ratio, meant.right)
    and bound.relation == boast.relation
}

pub spec fn Tale.has_heard(self, told: Told) -> Bool {
  1 <= told.number <= @told.size and @told[told.number - 1] == told
}

pub spec fn Tale.stands(self, told: Told) -> Bool {
  @has_heard(told) and any link in @ledger.links { link.number == told.number }
}

pub spec fn Tale.supports(self, deduction: Deduction) -> Bool {
  every told in deduction.chain { @stands(told) }
}

pub spec fn Tale.is_true_in(self, world: World) -> Bool {
  every told: Told {
    if @stands(told) { is_true(told.boast, world) }
  }
}

// Says that the boast can be true along with those that stand.
pub spec fn Tale.allows(self, boast: Boast) -> Bool {
  any world: World { @is_true_in(world) and is_true(boast, world) }
}

// Says that it can't be false if they're true.
pub spec fn Tale.implies(self, boast: Boast) -> Bool {
  every world: World {
    if @is_true_in(world) { is_true(boast, world) }
  }
}

// Says that no boast has fallen since the earlier tale.
pub spec fn Tale.keeps(self, earlier: Tale) -> Bool {
  every told: Told {
    if earlier.stands(told) { @stands(told) }
  }
}

// Says that one quantity can be worked out exactly from the other. `none` stands for the base unit.
pub spec fn Tale.connects(self, a: Quantity?, b: Quantity?) -> Bool {
  unknown_of(a, @unknowns) is some(start)
    and unknown_of(b, @unknowns) is some(end)
    and @ledger.connects(start, end)
}

pub spec fn Tale.knows(self, quantity: Quantity?) -> Bool {
  unknown_of(quantity, @unknowns) is not none
}

// Says that these rest on standing boasts, and tell `left` in terms of `right` as tightly as those
// boasts do: any bound that could hold along with the figures could hold along with the boasts.
pub spec fn Tale.is_summed_up(
  self,
  figures: [Deduction],
  left: Quantity,
  right: Quantity?,
) -> Bool {
  (every found in figures { @supports(found) and is_about(found.conclusion, left, right) })
    and every bound: Bound {
      if leave_open(figures, left, bound, right) { @leaves_open(left, bound, right) }
    }
}

spec fn leave_open(figures: [Deduction], left: Quantity, bound: Bound, right: Quantity?) -> Bool {
  any world: World { are_met(figures, world) and world.meets(left, bound, right) }
}

spec fn are_met(figures: [Deduction], world: World) -> Bool {
  every found in figures { is_true(found.conclusion, world) }
}

spec fn Tale.leaves_open(self, left: Quantity, bound: Bound, right: Quantity?) -> Bool {
  any world: World { @is_true_in(world) and world.meets(left, bound, right) }
}

// Says that the figures sum up what's known, if both sides have been heard of, and that an exact
// figure is given alone.
pub spec fn Tale.is_answer(self, figures: [Deduction], left: Quantity, right: Quantity?) -> Bool {
  if not @knows(left) or not @knows(right) { return figures.is_empty() }
  @is_summed_up(figures, left, right)
    and (not @connects(left, right) or (figures is [only] and only.conclusion.relation is :exactly))
}

// Any chain of exact boasts connects its ends, whichever way round each was told.
pub proof fn chains_connect(tale: Tale, told: Told, a: Quantity?, b: Quantity?, c: Quantity?) {
  claim if tale.stands(told) and told.boast.relation is :exactly {
    tale.connects(meaning_of(told.boast).left, meaning_of(told.boast).right)
  }

  claim if tale.stands(told) {
    tale.knows(meaning_of(told.boast).left) and tale.knows(meaning_of(told.boast).right)
  }

  claim tale.connects(a, b) == tale.connects(b, a)
  claim if tale.connects(a, b) and tale.connects(b, c) { tale.connects(a, c) }
}

// The boasts that stand can all be true at once.
pub proof fn standing_boasts_agree(tale: Tale) {
  claim any world: World { tale.is_true_in(world) }

  prove every sizes: Sizes {
    if tale.fits(sizes) {
      any world: World { tale.is_true_in(world) }
    }
  } by {
    standing_are_true(tale, sizes)
  }
}

pub fn Tale.new() -> Tale {
  claim result.told.is_empty()

  var ledger = Ledger()
  _ = ledger.add_unknown()
  Tale { ledger, quantities: [none] }
}

// Gives a boast its number. It doesn't stand until it has been offered.
pub fn Tale.hear(edit self, teller: Teller, boast: Boast) -> Told {
  claim result.teller == teller and result.boast == boast
  claim @told == old @told + [result] and result.number == @told.size
  claim every other: Told { @stands(other) == (old self).stands(other) }

  told = Told { number: @told.size + 1, teller, boast }
  @told.push(told)
  told
}

// Accepts a boast that was heard, or else returns what the standing boasts make of its figure.
pub fn Tale.offer(edit self, told: Told) -> Deduction? {
  proved require @has_heard(told)
  claim @told == old @told
  claim every other: Told {
    @stands(other) == ((old self).stands(other) or (result is none and other == told))
  }

  // A boast is only refused with standing boasts that prove it false.
  claim if result is some(against) { @supports(against) and against.refutes(told.boast) }
  claim (result is none) == (old self).allows(told.boast)

  link = @mention_sides(told)
  chain = @ledger.offer(link) else {
    proof standing_boasts_agree(self)
    return none
  }

  against = @conclude(chain, told.boast.with_bound(chain.bound))
  prove every world: World {
    if all_true(against.chain, world) { not is_true(told.boast, world) }
  } by {
    links_hold(self, chain.links, against.chain, world)
    truth_in_ledger(self, told.boast, link.left, link.bound, link.right, world)
  }

  against
}

pub fn Tale.retract(edit self, number: Int) {
  claim @told == old @told
  claim every told: Told {
    @stands(told) == ((old self).stands(told) and told.number != number)
  }

  @ledger.retract(number)
}

pub fn Tale.standing(self) -> List<Told> {
  claim every told: Told { result.has(told) == @stands(told) }

  @told_in(@ledger.links)
}

// Works out a quantity in units, or else against the same measure of another thing.
pub fn Tale.deduce(self, quantity: Quantity, against: Thing?) -> List<Deduction> {
  claim every found in result { found.conclusion.measure() == quantity.measure }
  claim @is_answer(result, quantity, against.map(thing => Quantity { ..quantity, thing }))

  terms: Predicate = match against {
    some(other) => :compared(quantity.measure, Fraction(1), other)
    none => :measured(Amount.of(quantity.measure, Fraction(1)))
  }

  @rework(Boast { subject: quantity.thing, predicate: terms })
}

// Works out what a boast's figure should be, by the boasts that stand. If there's no exact figure,
// it returns the tightest limits, lower first.
pub fn Tale.rework(self, boast: Boast) -> List<Deduction> {
  claim every found in result { found.conclusion.measure() == boast.measure() }
  claim @is_answer(result, meaning_of(boast).left, meaning_of(boast).right)

  link = @link_for(boast) else return []
  chains = @ledger.tightest(link.left, link.right)
  figures = chains.map(chain => @conclude(chain, boast.with_bound(chain.bound)))
  proof chains_sum_up(self, chains, figures, meaning_of(boast).left, meaning_of(boast).right, link)
  figures
}

// Returns the standing boasts that this one already follows from, if it does.
pub fn Tale.grounds(self, boast: Boast) -> List<Told>? {
  @told_in(try @ledger.grounds(try @link_for(boast)))
}

pub fn Tale.judge(self, boast: Boast) -> Ruling {
  claim (result.verdict is :no) == not @allows(boast)
  claim (result.verdict is :yes) == @implies(boast)
  claim @is_summed_up(result.figures, meaning_of(boast).left, meaning_of(boast).right)

  // A copy hears of the boast's things, so that this tale doesn't.
  var supposed = copy self
  link = supposed.mention_sides(Told { number: 0, teller: :player, boast })
  prove every world: World { supposed.is_true_in(world) == @is_true_in(world) }
  proof ledger_decides(supposed, boast, link)
  Ruling { verdict: supposed.verdict(link), figures: supposed.rework(boast) }
}

fn Tale.verdict(self, link: Link) -> Verdict {
  if @ledger.refutation(link) is not none { return :no }
  if @ledger.grounds(link) is not none { :yes } else { :could_be }
}

pub fn Tale.has_heard_of(self, quantity: Quantity) -> Bool { @find(quantity) is not none }

// Says whether the quantity can be told exactly, in units or else against another.
pub fn Tale.has_figure(self, quantity: Quantity, against: Quantity? = none) -> Bool {
  @find(quantity) is some(start) and @find(against) is some(end) and @ledger.connects(start, end)
}

// Returns the other quantities that an exact chain leads to, oldest first. Given none, it returns
// those that have a figure.
pub fn Tale.relatives(self, quantity: Quantity?) -> List<read Known> {
  from self

  var found = List<read Known>()
  start = @find(quantity) else return found
  for unknown, entry in @quantities {
    if entry is some(known) and unknown != start and @ledger.connects(unknown, start) {
      found.push(known)
    }
  }

  found
}

// The same for any chain, even one that only gives a limit.
pub fn Tale.limited_against(self, quantity: Quantity?) -> List<read Known> {
  from self

  var found = List<read Known>()
  goal = @find(quantity) else return found
  for unknown in @ledger.limited_against(goal) {
    if @quantities[unknown] is some(known) { found.push(known) }
  }

  found
}

// Returns what `near` would have a new or tighter limit against, oldest first, if it had this one
// against `far`. `none` stands for the base unit.
pub fn Tale.tightened(self, near: Quantity, limit: Bound, far: Quantity?) -> List<Known?> {
  end = @find(far) else return []
  @ledger.tightened(@find(near), limit, end).map(unknown => copy @quantities[unknown])
}

// Puts a boast in the ledger's terms, if both of its sides have been heard of. The link is only for
// asking about, so it has no boast's number.
fn Tale.link_for(self, boast: Boast) -> Link? {
  claim if result is some(link) { says(boast, link.left, link.bound, link.right, @unknowns) }

  Equation { left, right, .. } = boast.equation()
  Link { number: 0, left: try @find(left), bound: boast.bound(), right: try @find(right) }
}

// Turns a chain of links into the boasts that they stand for.
fn Tale.conclude(self, chain: Chain, take conclusion: Boast) -> Deduction {
  proved require every link in chain.links { @ledger.links.has(link) }
  proved require says(conclusion, chain.start, chain.bound, chain.end, @unknowns)
  claim result.conclusion == conclusion and @supports(result)
  claim result.chain.size == chain.links.size
  claim every at, link in chain.links { result.chain[at].number == link.number }

  boasts = @told_in(chain.links)
  prove every world: World {
    if all_true(boasts, world) { is_true(conclusion, world) }
  } by {
    links_hold(self, chain.links, boasts, world)
    truth_in_ledger(self, conclusion, chain.start, chain.bound, chain.end, world)
  }

  Deduction { conclusion, chain: boasts }
}

fn Tale.told_in(self, links: [Link]) -> List<Told> { links.map(link => @told[link.number - 1]) }

fn Tale.find(self, quantity: Quantity?) -> Unknown? {
  claim result == unknown_of(quantity, @unknowns)

  known = quantity else return yardstick
  @unknowns.get((known.thing.key, known.measure))
}

// Gives each side of a boast an unknown, and returns the link between them.
fn Tale.mention_sides(edit self, told: Told) -> Link {
  claim @told == old @told and @ledger.links == old @ledger.links
  claim result.number == told.number
  claim says(told.boast, result.left, result.bound, result.right, @unknowns)

  equation = told.boast.equation()
  left = @mention(equation.left, told.teller)
  right = if equation.right is some(quantity) { @mention(quantity, told.teller) } else { yardstick }
  Link { number: told.number, left, bound: told.boast.bound(), right }
}

fn Tale.mention(edit self, quantity: Quantity, teller: Teller) -> Unknown {
  claim @told == old @told and @ledger.links == old @ledger.links
  claim unknown_of(quantity, @unknowns) == result
  claim every key, unknown in old @unknowns { @unknowns.get(key) == unknown }

  if @find(quantity) is some(unknown) {
    if teller is :player and edit @quantities[unknown] is some(known) { known.is_invented = false }
    return unknown
  }

  unknown = @ledger.add_unknown()
  @quantities.push(Known { quantity, is_invented: teller is :jackalope })
  @unknowns[(quantity.thing.key, quantity.measure)] = unknown
  unknown
}
