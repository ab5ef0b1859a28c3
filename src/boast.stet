// What a boast says, as an equation and in the jackalope's words.
import ./bound { Bound, Relation, exactly }
import ./fraction { Fraction }
import ./meaning {
  World, comes_to, in_base_units, is_true, meaning_of, product_of_equals, value_of,
}
import ./measure { Amount, Measure }
import ./thing { Thing }

// One measure of one thing, such as the horse's height.
pub data Quantity { thing: Thing, measure: Measure }

pub fn Quantity.is_same(self, other: Quantity) -> Bool {
  @thing.key == other.thing.key and @measure == other.measure
}

pub type Span = Amount where it.unit.measure() is :time

// A comparison has one measure for both of its sides, and an amount gets its measure from its unit,
// so neither can mix two. Only the last two cases join measures, and they name the units that do
// it.
pub type Predicate =
  | compared(measure: Measure, times: Fraction, other: Thing)  // is as tall as 3 barns
  | measured(Amount)  // is 90 feet tall
  | rated(amount: Amount, per: Amount, other: Thing)  // takes 1 minute for every 2 feet of a barn
  | covers(times: Fraction, other: Thing, span: Span)  // covers 3 barns in 1 minute

// A boast is a limit if its relation is "more than" or the like.
pub data Boast { subject: Thing, relation: Relation = :exactly, predicate: Predicate }

// All that a boast says after its verb.
pub data Assertion { relation: Relation, predicate: Predicate }

// Says that left = ratio × right, in base units. With no right side, it says that left = ratio.
// A limit's equation gives the figure that it's above or below.
pub data Equation { left: Quantity, ratio: Fraction, right: Quantity? }

pub fn Boast.measure(self) -> Measure { @predicate.measure() }

pub fn Boast.is_in_units(self) -> Bool { @predicate is :measured(_) }

pub fn Boast.things(self) -> List<Thing> {
  match @predicate {
    :compared(_, _, other) | :rated(_, _, other) | :covers(_, other, _) => [@subject, other]
    :measured(_) => [@subject]
  }
}

pub fn Predicate.measure(self) -> Measure {
  match self {
    :compared(measure, _, _) => measure
    :measured(amount) | :rated(amount, _, _) => amount.unit.measure()
    :covers(_, _, _) => :speed
  }
}

// Multiplies the figure, and keeps its units.
pub fn Predicate.times(self, factor: Fraction) -> Predicate {
  claim result.measure() == @measure()

  match self {
    :compared(measure, times, other) => :compared(measure, factor.times(times), other)
    :measured(amount) => :measured(amount.times(factor))
    :rated(amount, per, other) => :rated(amount.times(factor), per, other)
    :covers(times, other, span) => :covers(factor.times(times), other, span)
  }
}

pub fn Boast.equation(self) -> Equation {
  claim comes_to(self, result.left, result.ratio, result.right)

  // It takes a rate to tie one measure to another.
  claim if result.right is some(right) and right.measure != result.left.measure {
    @predicate is :rated(_, _, _) | :covers(_, _, _)
  }

  left = Quantity { thing: @subject, measure: @measure() }
  match @predicate {
    :compared(measure, times, other) => Equation {
      left,
      ratio: times,
      right: Quantity { thing: other, measure },
    }
    :measured(amount) => Equation { left, ratio: amount.size(), right: none }
    :rated(amount, per, other) => {
      (size, step) = (amount.size(), per.size())
      ratio = size.over(step)
      proof product_of_equals(size, ratio, step, in_base_units(amount), in_base_units(per))
      Equation { left, ratio, right: Quantity { thing: other, measure: per.unit.measure() } }
    }
    :covers(times, other, span) => {
      time = span.size()
      ratio = times.over(time)
      proof product_of_equals(times, ratio, time, value_of(times), in_base_units(span))
      Equation { left, ratio, right: Quantity { thing: other, measure: :height } }
    }
  }
}

pub fn Boast.bound(self) -> Bound {
  claim result.relation == @relation
  claim comes_to(self, meaning_of(self).left, result.ratio, meaning_of(self).right)

  Bound { relation: @relation, ratio: @equation().ratio }
}

// True of "my horse is at least as tall as my horse".
pub fn Boast.says_nothing(self) -> Bool {
  // Such a boast is never weighed, so it has to be one that can't be false.
  claim every world: World {
    if result { is_true(self, world) }
  } by {
    meaning.truth_is_equation(self, @equation().left, @bound(), @equation().right, world)
    bound.order_carries(
      world.size_of(@equation().left),
      Fraction(1),
      @bound().ratio,
      world.size_of(@equation().left),
    )
  }

  @compares_with_itself() and not exactly(Fraction(1)).rules_out(@bound())
}

// True of "my horse is twice as tall as my horse".
pub fn Boast.compares_with_itself(self) -> Bool {
  Equation { left, right, .. } = @equation()
  right is some(other) and other.is_same(left)
}

// True of "my dog is half as tall as a flea", and of "my dog is shorter than a barn".
pub fn Boast.is_of_smallness(self) -> Bool {
  if @relation.side is some(side) { return side is :upper }
  @predicate is :compared(_, times, _) and times.is_below_one()
}

// Returns the same boast with its figure changed, so that its equation has this ratio.
pub fn Boast.with_ratio(self, ratio: Fraction) -> Boast {
  claim result.measure() == @measure()
  claim comes_to(result, meaning_of(self).left, ratio, meaning_of(self).right)

  predicate: Predicate = match @predicate {
    :compared(measure, _, other) => :compared(measure, ratio, other)
    :measured(amount) => :measured(Amount.of(amount.unit.measure(), ratio))
    :rated(amount, per, other) => {
      step = per.size()
      size = ratio.times(step)
      changed = Amount.of(amount.unit.measure(), size)
      proof product_of_equals(size, ratio, step, in_base_units(changed), in_base_units(per))
      :rated(changed, per, other)
    }
    :covers(_, other, span) => {
      time = span.size()
      times = ratio.times(time)
      proof product_of_equals(times, ratio, time, value_of(times), in_base_units(span))
      :covers(times, other, span)
    }
  }

  Boast { subject: @subject, relation: @relation, predicate }
}

// Puts a bound in this boast's terms.
pub fn Boast.with_bound(self, bound: Bound) -> Boast {
  claim result.measure() == @measure() and result.relation == bound.relation
  claim comes_to(result, meaning_of(self).left, bound.ratio, meaning_of(self).right)

  Boast { ..@with_ratio(bound.ratio), relation: bound.relation }
}

// Says it as a fact: "your horse is as tall as 3 barns".
pub fn Boast.stated(self) -> Text {
  (third_person, plain) = @verbs()
  verb = match @subject.person {
    :singular => third_person
    :jackalope if plain == "be" => "am"
    :plural | :player if plain == "be" => "are"
    :plural | :player | :jackalope => plain
  }

  "{@subject.name} {verb} {@complement()}"
}

// Says it as a conclusion: "your horse must be as tall as 3 barns".
pub fn Boast.concluded(self) -> Text { "{@subject.name} must {@verbs().1} {@complement()}" }

fn Boast.verbs(self) -> (Str, Str) {
  if @predicate is :covers(_, _, _) { return ("covers", "cover") }
  (@measure().verb, @measure().plain_verb)
}

fn Boast.complement(self) -> Text {
  (figure, measure) = (@figure_text(), @measure())
  side = @relation.side else return figure
  if @relation.is_strict and figure.strip_prefix("as {measure.adverb} as ") is some(other) {
    return "{if side is :lower { measure.more } else { measure.less }} than {other}"
  }

  "{@relation.words} {figure}"
}

fn Boast.figure_text(self) -> Text {
  match @predicate {
    :compared(measure, times, other) => comparison_text(measure.adverb, times, other)
    :measured(amount) => amount_text(amount)
    :rated(amount, per, other) => {
      step = if per.count.is_one() { per.unit.singular() } else { "{per}" }
      "{amount_text(amount)} for every {step} of {other.possessive()} {per.unit.measure().name}"
    }
    :covers(times, other, span) => "{distance_text(times, other)} in {span}"
  }
}

fn amount_text(amount: Amount) -> Text {
  if amount.unit.measure() is :height { "{amount} tall" } else { "{amount}" }
}

fn comparison_text(adverb: Str, times: Fraction, other: Thing) -> Text {
  if other.plural is some(plural) and times.is_above_one() {
    return "as {adverb} as {times} {plural}"
  }

  likeness = "as {adverb} as {other.object()}"
  if times.is_one() { return likeness }
  if times == Fraction(2) { return "twice {likeness}" }
  if times == Fraction(1, 2) { return "half {likeness}" }
  if times.is_below_one() { "{times} {likeness}" } else { "{times} times {likeness}" }
}

fn distance_text(times: Fraction, other: Thing) -> Text {
  height = "the height of {other.object()}"
  if times.is_one() { return height }
  if times.is_below_one() { return "{times} of {height}" }
  if other.plural is some(plural) {
    "the height of {times} {plural}"
  } else {
    "{times} times {height}"
  }
}
