import ./measure { NamedUnit, Unit }

fn boast_in(text: Str) -> Boast {
  read_boast(words.split(text), Topic(thing.player.owning(["mule"])))
}

fn heard(text: Str) -> Text { boast_in(text).stated() }

test "understands the ways to put a boast" {
  for line in """
      My horse is as tall as three barns. = your horse is as tall as 3 barns
      my horse is three barns high = your horse is as tall as 3 barns
      I stand twice as tall as two oaks = you are as tall as 4 oaks
      he is half the weight of the moon = your mule weighs half as much as the moon
      his ears weigh 3 cows = your mule's ears weigh as much as 3 cows
      Barns are 30 feet tall = barns are 30 feet tall
      ten cows weigh five tons = a cow weighs 1,000 pounds
      you are ten times slower than molasses = I go 1/10 as fast as molasses
      my hat is as light as three feathers = your hat weighs as much as 3 feathers
      Pecos Bill can run a mile a minute = Pecos Bill goes 60 miles an hour
      a fly flies twice as fast as 10 mph = a fly goes 20 miles an hour
      the cattle run takes a week flat = the cattle run takes 1 week
      the wait is twice as long as a Sunday sermon = the wait takes as long as 2 Sunday sermons
      my horse's height is twice my dog's height = your horse is twice as tall as your dog
      the speed of my mule is half the speed of light = your mule goes half as fast as light
      my weight is 3 tons = you weigh 3 tons
      my nap is 3 hours long = your nap takes 3 hours
      my nap lasts 2/3 as long as winter = your nap takes 2/3 as long as winter
      my cat climbs three barns a minute = your cat covers the height of 3 barns in 1 minute
      lunch takes an hour for every ton of me = lunch takes 1 hour for every ton of your weight
      """.lines() {
    (said, some(understood)) = line.cut_text(" = ") else panic("each line has both")
    expect heard(said) == understood
  }
}

test "a unit is only taken for its own measure" {
  unit = each(NamedUnit.all)
  (measure, opening, ending) = each(
    (Measure.height, "is", "tall"),
    (Measure.height, "is twice as tall as", ""),
    (Measure.height, "stands", ""),
    (Measure.weight, "weighs", ""),
    (Measure.weight, "is the weight of", ""),
    (Measure.speed, "runs", ""),
    (Measure.speed, "is as slow as", ""),
    (Measure.time, "takes", ""),
    (Measure.time, "lasts as long as", ""),
  )

  said = "my horse {opening} 3 {unit.plural} {ending}"
  if unit.measure == measure {
    expect boast_in(said).measure() == measure
  } else {
    expect boast_in(said) fails :wrong_unit(_, _)
  }
}

test "refuses to guess" {
  expect heard(
    each(
      "my rope is as long as three barns",
      "my rope is 30 feet long",
      "my horse is as big as a barn",
      "my horse weighs as tall as a barn",
      "my horse's weight is twice my dog's height",
      "my pa is 90 years old",
      "my pa is as mean as a snake",
    )
  ) fails :which_measure
}

expect heard(
  each("I am taller than a barn", "I am 3 feet taller than Bill", "I am a third taller than Bill")
) fails :by_how_much

expect heard(each("I weigh 0 pounds", "I am -2 times as fast as you")) fails :not_positive
expect heard(each("a mile is as tall as 3 barns", "I am as tall as feet")) fails :unit_as_thing
expect heard("I run 3 miles in a sneeze") fails :needs_clock

expect heard("lunch takes 1 hour for every 2 tons of my height") fails :wrong_unit(
  :height,
  :named(:ton),
)

expect heard(
  each(
    "I am not as tall as a barn",
    "my horse takes a nap",
    "does my horse weigh 3 tons",
    "I am as tall as Bo and weigh a ton",
  )
) fails :unclear

table Name | said: Str {
  me       | "I"
  you      | "you"
  horse    | "my horse"
  boots    | "my boots"
  ear      | "your aunt's ear"
  bale     | "a bale of hay"
  ox       | "an ox"
  bill     | "Pecos Bill"
}

type Part = Int where 1 <= it <= 5000
data Count { top: Part, bottom: Part }
type Shape = compared(Measure) | measured(Unit) | rated(Unit, Unit) | covers

fn Name.thing(self) -> Thing { read_thing(words.split(@said), Topic(none)) }

// Turns the jackalope's words into the player's.
fn said_back(text: Str) -> Text {
  swaps = Map.of_pairs([("my", "your"), ("your", "my"), ("I", "you"), ("me", "you"), ("you", "me")])
  text.words().map(word => copy (swaps.get(word) else word)).join(" ")
}

test "whatever the jackalope says means the same when it's said back" (
  subject: Name,
  other: Name,
  shape: Shape,
  first: Count,
  second: Count,
) {
  (a, b) = (Fraction(first.top, first.bottom), Fraction(second.top, second.bottom))
  predicate: Predicate = match shape {
    :compared(measure) => :compared(measure, a, other.thing())
    :measured(unit) => :measured(Amount { count: a, unit })
    :rated(unit, per) =>
      :rated(Amount { count: a, unit }, Amount { count: b, unit: per }, other.thing())
    :covers => :covers(a, other.thing(), Amount { count: b, unit: :named(:minute) })
  }

  boast = Boast { subject: subject.thing(), predicate }
  meant = boast.equation()
  read = boast_in(said_back(each(boast.stated(), boast.concluded()))).equation()
  expect read.ratio == meant.ratio
  expect (read.left.thing.key, read.left.measure) == (meant.left.thing.key, meant.left.measure)
  expect read.right.map(it => (copy it.thing.key, it.measure))
    == meant.right.map(it => (copy it.thing.key, it.measure))
}
