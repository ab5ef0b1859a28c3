import ./boast { Predicate }
import ./bound { Relation }
import ./fraction { Fraction }
import ./helpers { check_refused, filled, frames, is_disputed, is_understood, missed, outcome }
import ./measure { Amount, Measure, NamedUnit, Unit }
import ./phrase { read_thing }
import ./thing { Thing }

fn boasted(text: Str) -> Boast {
  read_boast(words.split(text), Topic(thing.player.owning(["mule"])))
}

fn echoed(text: Str) -> Text { boasted(text).stated() }

test "understands the ways to put a boast" {
  for line in """
      My horse is as tall as three barns. = your horse is as tall as 3 barns
      my horse is three barns high = your horse is as tall as 3 barns
      I stand twice as tall as two oaks = you are as tall as 4 oaks
      he is half the weight of the moon = your mule weighs half as much as the moon
      his ears weigh 3 cows = your mule's ears weigh as much as 3 cows
      Barns are 30 feet tall = barns are 30 feet tall
      ten cows weigh five tons = a cow weighs 1,000 pounds
      you are ten times slower than molasses = I go 1/10 as fast as molasses
      my hat is as light as three feathers = your hat weighs as much as 3 feathers
      Pecos Bill can run a mile a minute = Pecos Bill goes 60 miles an hour
      a fly flies twice as fast as 10 mph = a fly goes 20 miles an hour
      the cattle run takes a week flat = the cattle run takes 1 week
      the wait is twice as long as a Sunday sermon = the wait takes as long as 2 Sunday sermons
      my horse's height is twice my dog's height = your horse is twice as tall as your dog
      the speed of my mule is half the speed of light = your mule goes half as fast as light
      my weight is 3 tons = you weigh 3 tons
      Al is as short as a barn = Al is as tall as a barn
      Al is twice as short as a barn = Al is half as tall as a barn
      Al is half as short as 3 feet = Al is 6 feet tall
      Al's height is twice as short as a barn = Al is half as tall as a barn
      my nap is twice as short as a winter = your nap takes half as long as a winter
      my nap is as short as an hour = your nap takes 1 hour
      my nap is 3 hours long = your nap takes 3 hours
      my nap lasts 2/3 as long as winter = your nap takes 2/3 as long as winter
      my cat climbs three barns a minute = your cat covers the height of 3 barns in 1 minute
      lunch takes an hour for every ton of me = lunch takes 1 hour for every ton of your weight
      """.lines() {
    (said, some(understood)) = line.cut_text(" = ") else panic("each line has both")
    expect echoed(said) == understood
  }
}

test "understands the ways to put a limit" {
  for line in """
      weighs less than a ton = weighs less than 1 ton
      is much taller than a barn = is taller than a barn
      runs far far slower than molasses = goes slower than molasses
      is no taller than 3 barns = is at most as tall as 3 barns
      is no lighter than a cow = weighs at least as much as a cow
      is no more than 30 feet tall = is at most 30 feet tall
      weighs no less than my ox = weighs at least as much as your ox
      is far less than a mile high = is less than 1 mile tall
      is just over a ton = weighs more than 1 ton
      is more than my dog's height = is taller than your dog
      is under half the weight of a cow = weighs less than half as much as a cow
      weighs more than a traffic light = weighs more than a traffic light
      weighs more than a pound cake = weighs more than a pound cake
      weighs more than a quarter horse = weighs more than a quarter horse
      is shorter than a barn = is shorter than a barn
      is 3 times shorter than a barn = is 1/3 as tall as a barn
      is shorter than 3 feet = is less than 3 feet tall
      is shorter than an hour = takes less than 1 hour
      is shorter than a winter = takes less time than a winter
      takes much more time than a barn = takes longer than a barn
      is at least as short as a barn = is at most as tall as a barn
      is at least as short as a wink = takes at most as long as a wink
      is at most as light as 3 cows = weighs at least as much as 3 cows
      is over 3 times slower than Bo = goes less than 1/3 as fast as Bo
      runs at most 60 mph = goes at most 60 miles an hour
      runs at over 60 mph = goes more than 60 miles an hour
      runs at least at the speed of light = goes at least as fast as light
      climbs more than a barn a minute = covers more than the height of a barn in 1 minute
      is slower than a barn a minute = covers less than the height of a barn in 1 minute
      lasts longer than an hour for every ton of me = takes more than 1 hour for every ton of your weight
      lasts longer than the climb up to Two Rivers = takes longer than the climb up to Two Rivers
      is taller than his hat = is taller than Al's hat
      """.lines() {
    (said, some(understood)) = line.cut_text(" = ") else panic("each line has both")
    for subject in ["Al", "Al's race horse", "Al's walk over a hill"] {
      expect echoed("{subject} {said}") == "{subject} {understood}"
    }
  }
}

expect echoed("ten cows weigh over five tons") == "a cow weighs more than 1,000 pounds"

expect echoed(
  "Al is {each("bigger", "longer", "more", "less time")} than a barn"
) fails :which_measure

expect echoed("Al {each("stands", "weighs", "runs")} as short as a barn") fails :which_measure
expect echoed("Al's {each("weight", "speed")} is as short as a barn") fails :which_measure
expect echoed("Al is as {each("long", "big", "small")} as a barn") fails :which_measure
expect echoed("Al is as short as 3 tons") fails :wrong_unit(:height, _)
expect echoed("Al is {each("taller", "shorter")} than 3 tons") fails :wrong_unit(:height, _)

expect echoed(
  "Al {each("is over the hill", "weighs more than up to 3 tons", "climbs under up to 3 barns a minute")}"
) fails :vague_number

expect echoed("Al {each("weighs more than twice my ox", "is under the barn")}") fails :unclear

test "\"is as short as\" has the measure that \"is shorter\" has" {
  subject = each("Al", "my nap", "Al's height", "the time of my nap")
  for other in ["a barn", "3 feet", "a winter", "two sneezes", "an hour", "Bo's height", "3 mph"] {
    shorter = some(boasted("{subject} is shorter than {other}").predicate) catch _ { none }
    as_short = some(boasted("{subject} is as short as {other}").predicate) catch _ { none }
    expect as_short == shorter
  }
}

test "whatever a height is told in, \"short\" is about that height and \"long\" is no time" {
  rulers = "stories|storeys|floors|flights|steps|rungs|heads|spans|poles|logs|bricks|barns"
  units = NamedUnit.all.filter(unit => unit.measure is :height).map(unit => unit.plural)
  ruler = each(rulers.split('|').list() + units)
  for comparison in [
    "shorter than",
    "no shorter than",
    "as short as",
    "at least twice as short as",
  ] {
    expect boasted("Al is {comparison} two {ruler}").measure() == :height
  }

  for comparison in ["as long as two *", "longer than two *", "two * long"] {
    expect echoed("Al is {comparison.replace("*", ruler)}") fails :which_measure
  }
}

expect boasted("Al takes as long as {each("a story", "two stories")}").measure() == :time

test "a unit is only taken for its own measure" {
  unit = each(NamedUnit.all)
  (measure, opening, ending) = each(
    (Measure.height, "is", "tall"),
    (Measure.height, "is twice as tall as", ""),
    (Measure.height, "stands", ""),
    (Measure.weight, "weighs", ""),
    (Measure.weight, "is the weight of", ""),
    (Measure.speed, "runs", ""),
    (Measure.speed, "is as slow as", ""),
    (Measure.time, "takes", ""),
    (Measure.time, "lasts as long as", ""),
  )

  said = "my horse {opening} 3 {unit.plural} {ending}"
  if unit.measure == measure {
    expect boasted(said).measure() == measure
  } else {
    expect boasted(said) fails :wrong_unit(_, _)
  }
}

test "refuses to guess" {
  expect echoed(
    each(
      "my rope is as long as three barns",
      "my rope is 30 feet long",
      "my horse is as big as a barn",
      "my horse weighs as tall as a barn",
      "my horse's weight is twice my dog's height",
      "my pa is 90 years old",
      "my pa is as mean as a snake",
    )
  ) fails :which_measure
}

expect echoed(
  each(
    "I am at least taller than a barn",
    "I am not taller than Bill",
    "I am 3 feet taller than Bill",
    "I am a third taller than Bill",
  )
) fails :by_how_much

expect echoed(each("I weigh 0 pounds", "I am -2 times as fast as you")) fails :not_positive
expect echoed(each("a mile is as tall as 3 barns", "I am as tall as feet")) fails :unit_as_thing
expect echoed("I run 3 miles in a sneeze") fails :needs_clock

expect echoed("lunch takes 1 hour for every 2 tons of my height") fails :wrong_unit(
  :height,
  :named(:ton),
)

expect echoed(
  each(
    "I am not as tall as a barn",
    "my horse takes a nap",
    "does my horse weigh 3 tons",
    "I am as tall as Bo and weigh a ton",
  )
) fails :unclear

table Name | said: Str {
  me       | "I"
  you      | "you"
  horse    | "my horse"
  boots    | "my boots"
  ear      | "your aunt's ear"
  bale     | "a bale of hay"
  ox       | "an ox"
  bill     | "Pecos Bill"
}

type Part = Int where 1 <= it <= 5000
data Count { top: Part, bottom: Part }
type Shape = compared(Measure) | measured(Unit) | rated(Unit, Unit) | covers

fn Name.thing(self) -> Thing { read_thing(words.split(@said), Topic(none)) }

// Turns the jackalope's words into the player's.
fn said_back(text: Str) -> Text {
  swaps = Map.of_pairs([("my", "your"), ("your", "my"), ("I", "you"), ("me", "you"), ("you", "me")])
  text.words().map(word => copy (swaps.get(word) else word)).join(" ")
}

test "whatever the jackalope says means the same when it's said back" (
  subject: Name,
  other: Name,
  relation: Relation,
  shape: Shape,
  first: Count,
  second: Count,
) {
  (a, b) = (Fraction(first.top, first.bottom), Fraction(second.top, second.bottom))
  predicate: Predicate = match shape {
    :compared(measure) => :compared(measure, a, other.thing())
    :measured(unit) => :measured(Amount { count: a, unit })
    :rated(unit, per) =>
      :rated(Amount { count: a, unit }, Amount { count: b, unit: per }, other.thing())
    :covers => :covers(a, other.thing(), Amount { count: b, unit: :named(:minute) })
  }

  boast = Boast { subject: subject.thing(), relation, predicate }
  meant = boast.equation()
  echo = boasted(said_back(each(boast.stated(), boast.concluded())))
  read = echo.equation()
  expect echo.relation == relation and read.ratio == meant.ratio
  expect (read.left.thing.key, read.left.measure) == (meant.left.thing.key, meant.left.measure)
  expect read.right.map(it => (copy it.thing.key, it.measure))
    == meant.right.map(it => (copy it.thing.key, it.measure))
}

test "where the words can't settle the meaning, the rules do" {
  for line in """
      my nap is shorter than a story = your nap is shorter than a story
      Max' hat is twice as tall as his boot = Max' hat is twice as tall as Max' hat's boot
      Al is a third grandpa's height = Al is as tall as a third grandpa
      Al is a Quarter Horse's height = Al is 1/4 as tall as Horse
      Al is as fast as a train every day = Al covers the height of a train in 1 day
      """.lines() {
    (said, some(understood)) = line.cut_text(" = ") else panic("each line has both")
    expect echoed(said) == understood
  }
}

test "a race horse doesn't race" {
  expect outcome("Bill's race horse runs 60 miles an hour")[0]
    .has("#3 You say Bill's race horse goes 60 miles an hour.")
}

test "a name may hold a word that could be a verb" {
  name = each("race horse", "horse fly", "morning walk", "water tower", "last stand", "hops wagon")
  for place in [
    "Bill's * runs 60 miles an hour",
    "The * can go a mile a minute",
    "My old * goes at 3 feet per second",
    "My old * climbs 3 barns a minute",
    "My old * weighs 3 tons",
    "My cat crosses the * in a minute",
    "My cat crosses Bill's old * road in a minute",
  ] {
    expect outcome(place.replace("*", name))[0]
      .has(outcome(place.replace("*", "zorp"))[0][2].replace("zorp", name))
  }
}

expect outcome("Bill's race horse climbs Pikes Peak in a minute")[0]
  .has("#3 You say Bill's race horse covers the height of Pikes Peak in 1 minute.")

test "an oil can isn't oil" {
  expect not is_disputed(["My oil can weighs 2 pounds", "My oil weighs 1 pound"])
}

test "a modal is part of the name, unless the verb's plain form follows it" {
  modal = each("can", "could", "must", "will")
  for (plain, others, figure) in [
    ("be", "is was", "3 feet"),
    ("stand", "stands stood towers", "3 feet"),
    ("weigh", "weighs weighed", "3 tons"),
    ("cross", "goes went ran flies flew crosses", "3 mph"),
    ("last", "lasts lasted takes took", "3 days"),
  ] {
    expect outcome("Uncle {modal} {plain} {figure}")
      == outcome("Uncle {others.cut(' ').0} {figure}")
    for verb in others.words() {
      expect outcome("Uncle {modal} {verb} {figure}")[0]
        .any(line => line.starts_with("#3 You say Uncle {modal} "))
      expect is_understood("{modal} {verb} {figure}")
    }
  }
}

expect is_understood(each("Will Rogers weighs a ton", "Will Rogers can run 30 mph"))

test "a question isn't recorded as a boast" { check_refused("Can my horse run 30 mph?", missed) }

test "no question that wants a yes or a no is recorded" {
  opening = each("Can", "Could", "Must", "Will", "Would", "Should", "Might", "Well, can")
  for name in ["my horse", "a barn", "Bo", "he", "you"] {
    for rest in ["run 30 mph", "weigh 3 tons", "be as tall as an oak", "really take a day"] {
      check_refused("{opening} {name} {rest}?", missed)
    }
  }

  check_refused("{each("Was", "Were")} the water tower 30 feet tall?", missed)
}

test "a denial anywhere in a boast keeps it from being recorded" {
  boasts =
    frames.lines().filter(frame => not frame.starts_with("How") and not frame.starts_with("What"))
  parts = filled(each(boasts)).words().map(word => copy word)
  for at in 0..=parts.size {
    for denial in ["cannot", "doesn't", "Can’t", "ain't,", "WOULDN'T"] {
      var denied = copy parts
      denied.insert(at, denial)
      check_refused(denied.join(" "), missed)
    }
  }
}

expect is_understood(each("My aunt weighs a ton", "A cannon weighs a ton", "I weigh 3 ants"))
