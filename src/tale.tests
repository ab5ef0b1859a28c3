import ./bound { Relation }
import ./fraction { Fraction }
import ./measure { NamedUnit }

fn kind(name: Str) -> Thing { Thing.counted([name]) }

fn amount(count: Int, unit: NamedUnit) -> Amount {
  Amount { count: Fraction(count), unit: :named(unit) }
}

fn Tale.tell(
  edit self,
  subject: Str,
  predicate: Predicate,
  relation: Relation = :exactly,
) -> Deduction? {
  @offer(@hear(:player, Boast { subject: kind(subject), relation, predicate }))
}

fn Tale.answer(self, name: Str, measure: Measure, against: Thing? = none) -> Text? {
  figures = @deduce(Quantity { thing: kind(name), measure }, against)
  if figures.is_empty() { return none }
  figures.map(found => found.conclusion.stated()).join(", and ")
}

fn ranch() -> Tale {
  var tale = Tale()
  expect tale.tell("horse", :compared(:height, Fraction(3), kind("barn"))) is none
  expect tale.tell("barn", :measured(amount(10, :yard))) is none
  tale
}

test "deduces a size that nobody stated, until a boast is taken back" {
  var tale = ranch()
  expect tale.answer("horse", :height) == "a horse is 90 feet tall"
  expect tale.answer("barn", :height, kind("horse")) == "a barn is 1/3 as tall as a horse"

  tale.retract(2)
  expect tale.answer("horse", :height) is none
  expect tale.standing().map(told => told.number) == [1]
}

test "a refusal gives the chain, and the figure that it leads to" {
  var tale = ranch()
  against = tale.tell("horse", :measured(amount(6, :foot))) else panic("it's refused")
  expect against.conclusion.stated() == "a horse is 90 feet tall"
  expect against.chain.map(told => told.number) == [1, 2]
  expect tale.standing().size == 2
}

test "heights say nothing of any other measure" {
  var tale = ranch()
  measure = each(Measure.weight, Measure.speed, Measure.time)
  expect tale.tell("barn", :measured(Amount.of(measure, Fraction(7)))) is none
  expect tale.answer("horse", measure) is none
    and tale.answer("horse", measure, kind("barn")) is none
  expect tale.tell("horse", :compared(measure, Fraction(5), kind("barn"))) is none
  expect tale.answer("horse", :height) == "a horse is 90 feet tall"
}

test "a rate carries a height over into a time or a speed" {
  var tale = ranch()
  expect tale.tell("breakfast", :rated(amount(1, :minute), amount(24, :inch), kind("horse")))
    is none
  expect tale.answer("breakfast", :time) == "a breakfast takes 45 minutes"
  expect tale.tell("squirrel", :covers(Fraction(44), kind("horse"), amount(1, :minute))) is none
  expect tale.answer("squirrel", :speed) == "a squirrel goes 45 miles an hour"
}

test "a limit is carried through exact boasts and rates" {
  var tale = ranch()
  expect tale.tell("ox", :compared(:height, Fraction(1), kind("horse")), :more_than) is none
  expect tale.tell("nap", :rated(amount(1, :minute), amount(2, :foot), kind("ox"))) is none
  against = tale.tell("nap", :measured(amount(45, :minute)), :at_most) else panic("it's refused")
  expect against.conclusion.stated() == "a nap takes more than 45 minutes"
  expect against.chain.map(told => told.number) == [4, 3, 1, 2]
}

test "with no exact figure, gives the tightest limits, lower first" {
  var tale = ranch()
  expect tale.tell("ox", :compared(:height, Fraction(1), kind("horse")), :less_than) is none
  expect tale.tell("ox", :measured(amount(90, :foot)), :at_most) is none
  expect tale.tell("ox", :measured(amount(20, :yard)), :at_least) is none
  expect tale.answer("ox", :height)
    == "an ox is at least 60 feet tall, and an ox is less than 90 feet tall"
  expect tale.answer("ox", :height, kind("barn"))
    == "an ox is at least as tall as 2 barns, and an ox is shorter than 3 barns"

  expect tale.tell("ox", :measured(amount(70, :foot))) is none
  expect tale.answer("ox", :height) == "an ox is 70 feet tall"
}

test "an exact boast follows from two limits that meet" {
  var tale = Tale()
  exact = Boast { subject: kind("ox"), predicate: :measured(amount(1, :ton)) }
  expect tale.tell("ox", exact.predicate, :at_least) is none and tale.grounds(exact) is none
  expect tale.tell("ox", exact.predicate, :at_most) is none
  expect tale.grounds(exact) == tale.standing()
}
