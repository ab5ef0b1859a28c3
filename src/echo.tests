// The "You say" line has to mean what the player did.
import ./game { Game }
import ./listener { Fact, Kind, boasts_in, fact_in }
import ./player { Brag, Comparison, Count, Figure, Name, scales_for }

fn echo_of(line: Str) -> Fact? {
  var game = Game(1)
  boasts_in(game.respond(line)).first()?.fact
}

fn check_echo(subject: Name, brag: Brag) {
  expect echo_of("{subject.subject} {brag.said()}") == brag.meant(subject)
}

test "every comparison is echoed as it was meant" {
  how = each(Comparison.all)
  for count in Count.all {
    for name in Name.all.filter(name => name is not :barn) {
      check_echo(name, :compare(how, count, :barn))
      check_echo(:barn, :compare(how, count, name))
    }
  }
}

test "every unit is echoed as it was meant, wherever a unit can go" {
  kind = each(Kind.all)
  plain = Figure { count: :three, unit: 1 }
  for unit in 0..scales_for(kind).size {
    figure = Figure { count: Count.all[unit % Count.all.size], unit: u8(unit) }
    check_echo(:horse, :measure(kind, figure))
    if kind is :time { check_echo(:horse, :cover(figure.count, :barn, figure)) }
    for other in Kind.all {
      check_echo(:horse, :rate(kind, figure, other, plain, :barn))
      check_echo(:horse, :rate(other, plain, kind, figure, :barn))
    }
  }
}

test "a unit's other names mean that unit" {
  (verb, names, meant) = each(
    ("is", "mi", "miles tall"),
    ("is", "yd", "yards tall"),
    ("is", "ft", "feet tall"),
    ("is", "km kilometre kilometres", "kilometers tall"),
    ("is", "m metre metres", "meters tall"),
    ("is", "cm centimetre centimetres", "centimeters tall"),
    ("weighs", "lb lbs", "pounds"),
    ("weighs", "oz", "ounces"),
    ("weighs", "kg kilo kilos", "kilograms"),
    ("weighs", "g", "grams"),
    ("goes", "mph", "miles an hour"),
    ("goes", "ft/s", "feet a second"),
    ("goes", "kph km/h", "kilometers an hour"),
    ("takes", "hr hrs", "hours"),
    ("takes", "min mins", "minutes"),
    ("takes", "sec secs", "seconds"),
  )

  for name in names.words() {
    expect echo_of("Al {verb} 3 {name}") == fact_in("Al {verb} 3 {meant}")
    expect echo_of("Al {verb} 3{name}") == fact_in("Al {verb} 3 {meant}")
  }
}

test "each word of comparison has its measure and its direction" {
  (verb, words, meant) = each(
    ("is", "tall/taller high/higher", "is 3 times as tall"),
    ("stands", "big/bigger", "is 3 times as tall"),
    ("stands", "small/smaller", "is 1/3 as tall"),
    ("weighs", "heavy/heavier much/more", "weighs 3 times as much"),
    ("weighs", "light/lighter little/less", "weighs 1/3 as much"),
    ("is", "fast/faster quick/quicker swift/swifter", "goes 3 times as fast"),
    ("is", "slow/slower", "goes 1/3 as fast"),
    ("lasts", "long/longer", "takes 3 times as long"),
    ("lasts", "short/shorter", "takes 1/3 as long"),
  )

  for pair in words.words() {
    (plain, some(comparative)) = pair.cut('/') else panic("each has both forms")
    expect echo_of("Al {verb} 3 times as {plain} as Bo") == fact_in("Al {meant} as Bo")
    expect echo_of("Al {verb} 3 times {comparative} than Bo") == fact_in("Al {meant} as Bo")
  }
}

test "a boast with several figures in it is echoed with them all worked in" {
  for line in """
      Al is thrice as tall as two barns = Al is 6 times as tall as a barn
      Al is triple the height of half a barn = Al is 1 1/2 times as tall as a barn
      Al is twice as tall as double the height of 3 barns = Al is 12 times as tall as a barn
      Al is as heavy as twice the weight of 3 tons = Al weighs 6 tons
      Al is three times slower than 12 mph = Al goes 4 miles an hour
      Al is twice as light as six cows = Al weighs 3 times as much as a cow
      four cows weigh as much as six mules = a cow weighs 1 1/2 times as much as a mule
      half a barn is 20 feet tall = a barn is 40 feet tall
      two naps take an hour for every 3 tons of Al = a nap takes 10 minutes for every ton of Al's weight
      Al is 6 feet 2 inches tall = Al is 74 inches tall
      Al weighs a ton and 5 pounds = Al weighs 2,005 pounds
      Al is a mile and a half high = Al is 7,920 feet tall
      Al runs half a mile in an hour and a quarter = Al goes 2/5 of a mile an hour
      Al climbs twice the height of 3 barns in 2 minutes = Al covers the height of a barn in 20 seconds
      """.lines() {
    (said, some(meant)) = line.cut_text(" = ") else panic("each line has both")
    expect echo_of(said) == fact_in(meant)
  }
}

test "each verb has its measure" {
  (verbs, said, meant) = each(
    ("stands stood towers", "3 feet", "is 3 feet tall"),
    ("weighs weighed", "3 tons", "weighs 3 tons"),
    (
      "goes went runs ran gallops trots walks flies flew swims crawls creeps moves",
      "3 mph",
      "goes 3 miles an hour",
    ),
    (
      "travels rides races rolls blows hops climbs crosses covers digs flows slithers",
      "3 mph",
      "goes 3 miles an hour",
    ),
    ("lasts lasted takes took", "3 days", "takes 3 days"),
  )

  for verb in verbs.words() { expect echo_of("Al {verb} {said}") == fact_in("Al {meant}") }
}

// Three horses together are no faster than one.
expect echo_of("three horses run 30 mph") is none
