// Checks that the jackalope hears what the player said, across the ways to say it.
import ./game { Game }
import ./helpers {
  by_how_much, check_refused, exact, filled, frames, is_disputed, is_understood, missed, outcome,
  places, which, yardstick,
}

test "a denial anywhere in a boast keeps it from being recorded" {
  boasts =
    frames.lines().filter(frame => not frame.starts_with("How") and not frame.starts_with("What"))
  parts = filled(each(boasts)).words().map(word => copy word)
  for at in 0..=parts.size {
    for denial in ["cannot", "doesn't", "Can’t", "ain't,", "WOULDN'T"] {
      var denied = copy parts
      denied.insert(at, denial)
      check_refused(denied.join(" "), missed)
    }
  }
}

expect is_understood(each("My aunt weighs a ton", "A cannon weighs a ton", "I weigh 3 ants"))

// Each has a star for its gap.
const gaps = """
    My mule is * tall
    My mule stands * high
    My water tower is * tall
    My mule is * heavy
    My mule weighs * much
    My mule is * fast
    My nap lasts * long
    My mule is * tall for every ton of me
    """

test "a gap that doesn't begin with a figure asks for one" {
  gap = each(gaps.lines())
  for filling in "|very|too|so|really|mighty darn|my horse|the barn|feet|race horse|way over 3 feet".split(
    '|'
  ) {
    check_refused(gap.replace("*", filling), exact)
  }
}

test "a gap may begin with any kind of figure" {
  filling =
    each("3 feet", "90ft", ".5ft", "ninety feet", "half a barn", "a mile", "an oak", "½ a mile")
  expect is_understood("My mule is {filling} tall")
}

test "a line with more wrong than its gap is told that first" {
  (said, answer) = each(
    ("My mule is not 3 feet tall", missed),
    ("My mule does not weigh too much", missed),
    ("My mule weighs a ton and is very tall", missed),
    ("My mule is 1,5 feet tall", missed),
    ("My water tower is 3 barns and a half tall", missed),
    ("My water tower is 3 tons tall", "Tons measure weight, partner, and you were talking height."),
  )

  check_refused(said, answer)
}

// Each begins with a number and a unit.
const sizes = """
    a hundred foot
    a thousand pound
    a million ton
    a dozen yard
    a hundred thousand ton
    a hundred and fifty foot
    a hundred mile an hour
    a two ton
    a half ton
    a quarter mile
    a 100 foot
    an 80ft
    a 0-foot
    a 1,000-pound
    a hundred-foot
    a twenty-five-foot
    a two-and-a-half-ton
    a 60-mile-an-hour
    the 100-foot
    the thousand pound
    """

test "a name with a size in it is one thing, which is never guessed at or counted" {
  name = "{each(sizes.lines())} {each("pine", "bull", "horse")}"
  for (verb, adverb) in [("is", "tall"), ("weighs", "much"), ("goes", "fast")] {
    var game = Game(1)
    reply = game.respond("Bo {verb} 5 times as {adverb} as {name}")
    expect reply.has("#1 You say Bo {verb} 5 times as {adverb} as {name}.")
    expect reply.last() is some(topper) and topper.ends_with(" times as {adverb} as {name}!")
    expect game.respond("{name} {verb} as {adverb} as Bo")[0].contains("WHOA")
  }
}

test "such a name is the same thing wherever it goes" {
  // After "half", "a thousand" is part of the count.
  place = each(places.lines().filter(place => not place.contains("half *")))
  told = outcome(place.replace("*", "a thousand pound bull")).map(reply => reply.join("\n"))
  expect told.map(reply => reply.replace("a thousand pound", "a two ton"))
    == outcome(place.replace("*", "a two ton bull")).map(reply => reply.join("\n"))
}

test "a count is still a count" {
  (said, understood) = each(
    ("a thousand pound cakes", "as much as 1,000 pound cakes"),
    ("a hundred pound sacks of flour", "as much as 100 pound sacks of flour"),
    ("a hundred pound sack of flour", "as much as a hundred pound sack of flour"),
    ("a thousand pounds of flour", "1,000 pounds"),
    ("a thousand pounds", "1,000 pounds"),
    ("a thousand sheep", "as much as 1,000 sheep"),
    ("three pound-cakes", "as much as 3 pound-cakes"),
    ("three two-ton trucks", "3 times as much as a two-ton truck"),
    ("a thousand pound bull's weight", "as much as a thousand pound bull"),
    ("a thousand pound bull's horns", "as much as a thousand pound bull's horns"),
  )

  expect outcome("Bo weighs {said}")[0].has("#3 You say Bo weighs {understood}.")
}

// Each has a star where a name goes, after the measure that's taken of that name.
const measured_places = """
    height: * stands 90 feet tall
    height: * must be as tall as a barn
    height: Half of * stands 9 feet tall
    height: My dog is twice as tall as *
    height: My dog is as tall as half of *
    height: My dog is 3 times taller than *
    height: My dog is half of * tall
    height: My dog climbs * in a minute
    height: How tall is *
    height: How tall is a barn next to *
    weight: * weighs 3 tons
    weight: * weighs a ton for every foot of me
    weight: My dog weighs as much as *
    weight: My dog is as light as *
    weight: My dog weighs less than *
    weight: * weighs over 3 tons
    weight: How much does * weigh
    speed: * can run 30 mph
    speed: * covers 3 barns a minute
    speed: My dog is as fast as *
    speed: My dog runs 3 times slower than *
    time: * takes an hour
    time: My nap lasts as long as *
    time: How long does * take
    """

test "a measure of a thing is that thing where the measures agree, and is refused elsewhere" {
  (wanted, some(place)) = each(measured_places.lines()).cut_text(": ") else panic("each has both")
  for measure in ["height", "weight", "speed", "time"] {
    for (said, name) in [
      ("my horse's {measure}", "my horse"),
      ("the {measure} of the moon", "the moon"),
      ("his {measure}", if place.contains("climbs") { "my dog" } else { "him" }),
      ("your {measure}", "you"),
    ] {
      if measure == wanted {
        expect outcome(place.replace("*", said)) == outcome(place.replace("*", name))
      } else {
        check_refused(place.replace("*", said), which)
      }
    }
  }
}

test "a measure has no measure of its own" {
  check_refused(
    each(
      "My horse's weight's height is 3 feet",
      "My dog is the height of my horse's weight",
      "My dog is as tall as the height of the speed of light",
      "My dog covers the height of my horse's weight in a minute",
      "Lunch takes an hour for every foot of the height of my weight",
      "What is the height of my horse's weight",
    ),
    which,
  )
}

test "a measure may be of several things, or of a figure" {
  (said, plain) = each(
    ("I am as tall as the height of three barns", "I am as tall as three barns"),
    ("I am as tall as twice the height of three barns", "I am as tall as six barns"),
    ("I am as tall as a quarter horse's height", "I am as tall as a quarter horse"),
    ("The height of my mule must be 3 barns", "My mule is as tall as 3 barns"),
    ("I am as fast as the speed of 60 mph", "I am as fast as 60 mph"),
    ("The weight of ten cows weighs five tons", "Ten cows weigh five tons"),
  )

  expect is_understood(said) and outcome(said) == outcome(plain)
}

test "a weight isn't taken for a height in capitals" {
  check_refused("MY HORSE'S WEIGHT IS 3 FEET TALL", which)
}

test "capitals change nothing but capitals" {
  places_of_heights = measured_places.lines()
    .filter_map(line => line.cut_text(": ").1.map(place => place.replace("*", "my horse's height")))
  line = each(frames.lines().map(frame => filled(frame)) + places_of_heights)
  expect outcome(line.upper_ascii()).map(reply => reply.join("\n").lower_ascii())
    == outcome(line).map(reply => reply.join("\n").lower_ascii())
}

test "the weight of ten cows is ten times a cow's" {
  expect is_disputed(["The weight of ten cows is five tons", "A cow weighs 3 tons"])
}

test "\"the weight of … is\" says the same as \"… weighs\", whatever the subject" {
  (measure, verb, figure) = each(
    ("height", "stands", "90 feet"),
    ("weight", "weighs", "3 tons"),
    ("speed", "goes", "30 mph"),
    ("time", "takes", "an hour"),
  )

  for subject in ["my mule", "ten cows", "3 cows", "half a barn", "two of my horses", figure] {
    expect outcome("The {measure} of {subject} is {figure}") == outcome("{subject} {verb} {figure}")
  }

  if measure != "height" {
    check_refused(
      "The {measure} of a mile is {figure}",
      "Miles measure height, partner, and you were talking {measure}.",
    )
  }

  expect outcome("Half of my horse's {measure} is {figure}")
    == outcome("Half of my horse {verb} {figure}")
}

test "the hay isn't dropped from \"3 tons of bricks and 2 tons of hay\"" {
  check_refused("My mule weighs 3 tons of bricks and 2 tons of hay", missed)
}

test "what an amount is of can't hide another figure, another boast or a denial" {
  boast = each(
    "My mule weighs 3 tons of bricks",
    "My mule is twice as heavy as a ton of bricks",
    "My mule is the height of 3 feet of snow",
    "My nap lasts an hour of the night",
  )

  expect is_understood(boast)
  for more in [
    "and 2 tons of hay",
    "plus a cow",
    "times three",
    ", and my dog weighs 2 tons",
    ", my dog runs 30 mph",
    "an hour",
    "per day",
    ", I think not",
  ] {
    check_refused("{boast} {more}", missed)
  }
}

expect is_understood("My mule weighs 3 tons, of course")

test "a ton of bricks can't be given another weight" {
  check_refused("3 tons of bricks weigh as much as my horse", yardstick)
}

test "an amount of something is only boasted of in another measure" {
  figures = [("stands", "foot"), ("weighs", "ton"), ("goes", "mph"), ("takes", "day")]
  (own_verb, unit) = each(figures)
  for count in ["a", "3", "half a"] {
    for (verb, other_unit) in figures {
      line = "{count} {unit} of snow {verb} 2 {other_unit}"
      if verb == own_verb {
        check_refused(line, yardstick)
      } else if verb == "goes" and count != "a" {
        check_refused(line, missed)  // What's counted has no speed.
      } else {
        expect is_understood(line)
      }
    }
  }
}

test "a small part is read as the part that was said" {
  (said, plain) = each(
    ("one ten-thousandth as tall as me", "1/10000 as tall as me"),
    ("a sixteenth of an inch tall", "1/16 of an inch tall"),
    ("3 quarters of an inch tall", "3/4 of an inch tall"),
  )

  expect outcome("My flea is {said}") == outcome("My flea is {plain}")
}

test "a couple of hundred pounds is a figure" {
  expect is_disputed(["I weigh a couple of hundred pounds", "I weigh a ton"])
}

test "two quarter horses aren't half a horse" {
  expect outcome("I weigh as much as two quarter horses")[0]
    .has("#3 You say you weigh as much as 2 quarter horses.")
}

test "a count means the same in words as in digits, whatever it counts" {
  (said, digits) = each(
    ("two", "2"),
    ("twenty-five", "25"),
    ("twenty five", "25"),
    ("a dozen", "12"),
    ("a couple of", "2"),
    ("a couple dozen", "24"),
    ("a couple of dozen", "24"),
    ("a couple of hundred", "200"),
    ("a couple of hundred thousand", "200,000"),
  )

  for counted in [
    "pounds", "cows", "quarter horses", "half brothers", "half tons", "fifth graders",
  ] {
    for place in ["I weigh *", "I weigh as much as *", "* weigh a ton"] {
      expect outcome(place.replace("*", "{said} {counted}"))
        == outcome(place.replace("*", "{digits} {counted}"))
    }
  }
}

expect outcome("I weigh two and three quarter tons") == outcome("I weigh 2 3/4 tons")

test "an oil can isn't oil" {
  expect not is_disputed(["My oil can weighs 2 pounds", "My oil weighs 1 pound"])
}

test "a question isn't recorded as a boast" { check_refused("Can my horse run 30 mph?", missed) }

test "a modal is part of the name, unless the verb's plain form follows it" {
  modal = each("can", "could", "must", "will")
  for (plain, others, figure) in [
    ("be", "is was", "3 feet"),
    ("stand", "stands stood towers", "3 feet"),
    ("weigh", "weighs weighed", "3 tons"),
    ("cross", "goes went ran flies flew crosses", "3 mph"),
    ("last", "lasts lasted takes took", "3 days"),
  ] {
    expect outcome("Uncle {modal} {plain} {figure}")
      == outcome("Uncle {others.cut(' ').0} {figure}")
    for verb in others.words() {
      expect outcome("Uncle {modal} {verb} {figure}")[0]
        .any(line => line.starts_with("#3 You say Uncle {modal} "))
      expect is_understood("{modal} {verb} {figure}")
    }
  }
}

test "no question that wants a yes or a no is recorded" {
  opening = each("Can", "Could", "Must", "Will", "Would", "Should", "Might", "Well, can")
  for name in ["my horse", "a barn", "Bo", "he", "you"] {
    for rest in ["run 30 mph", "weigh 3 tons", "be as tall as an oak", "really take a day"] {
      check_refused("{opening} {name} {rest}?", missed)
    }
  }

  check_refused("{each("Was", "Were")} the water tower 30 feet tall?", missed)
}

test "nor is one that's answered, and it doesn't change who \"he\" is" {
  var lines: List<Text> = [
    "Is the water tower 30 feet tall?",
    "Do I weigh more than your granddaddy?",
  ]
  for name in ["my horse", "a barn", "Bo", "he", "you"] {
    for rest in ["run 30 mph", "weigh 3 tons", "stand as tall as an oak", "really take a day"] {
      lines.push("Does {name} {rest}?")
    }

    check_refused("Does {name} be as tall as an oak?", missed)
  }

  for line in lines {
    expect outcome(line)[0] == ["Could be."] and outcome(line)[1..] == outcome("")[1..]
  }

  expect outcome("Is my horse {each("over", "under")} 9 feet tall?")[2..] == outcome("")[2..]
}

expect is_understood(each("Will Rogers weighs a ton", "Will Rogers can run 30 mph"))

test "a race horse doesn't race" {
  expect outcome("Bill's race horse runs 60 miles an hour")[0]
    .has("#3 You say Bill's race horse goes 60 miles an hour.")
}

test "a name may hold a word that could be a verb" {
  name = each("race horse", "horse fly", "morning walk", "water tower", "last stand", "hops wagon")
  for place in [
    "Bill's * runs 60 miles an hour",
    "The * can go a mile a minute",
    "My old * goes at 3 feet per second",
    "My old * climbs 3 barns a minute",
    "My old * weighs 3 tons",
    "My cat crosses the * in a minute",
    "My cat crosses Bill's old * road in a minute",
  ] {
    expect outcome(place.replace("*", name))[0]
      .has(outcome(place.replace("*", "zorp"))[0][2].replace("zorp", name))
  }
}

expect outcome("Bill's race horse climbs Pikes Peak in a minute")[0]
  .has("#3 You say Bill's race horse covers the height of Pikes Peak in 1 minute.")

test "two half pints aren't echoed as 2 1/2 pints" {
  expect outcome("I am twice as tall as a 1/2 pint")[0]
    .has("#3 You say you are twice as tall as a 1/2 pint.")
}

test "a count is never put right before a name that begins with a digit" {
  name = each("a 1/2 pint", "a 10 gallon hat", "a 2x4", "an 8-ball", "a 1,000 dollar saddle")
  for said in ["is 3 times as tall as {name}", "covers 3 times the height of {name} in 1 hour"] {
    expect outcome("Bo {said}")[0].has("#3 You say Bo {said}.")
  }
}

test "a horse can run at a speed of 60 miles an hour" {
  expect is_disputed(["My horse runs at a speed of 60 miles an hour", "My horse runs 5 mph"])
}

test "\"at\" may come before any way to give a speed" {
  speed = each(
    "60 miles an hour",
    "3 barns a minute",
    "the height of a barn in a minute",
    "the speed of light",
    "twice my horse's speed",
  )

  expect is_understood("Bo runs {speed}")
  expect outcome("Bo runs {each("at", "at a speed of")} {speed}") == outcome("Bo runs {speed}")
}

expect outcome("Bo runs at least 60 miles an hour")[0]
  .has("#3 You say Bo goes at least 60 miles an hour.")

expect outcome("The height of a ton of hay is 9 feet") == outcome("A ton of hay is 9 feet tall")

test "\"up to\" before any number after the verb asks for an exact one" {
  for rest in """
      run * 60 miles an hour
      really can run only * a mile a minute
      run at * 30mph
      run at a speed of * 60 miles an hour
      climb * three barns a minute
      climb the height of * 3 barns in a minute
      climb 3 barns in * 2 minutes
      weigh * three tons
      weigh * a ton
      weigh * a dozen cows
      weigh as much as * half a cow
      are * 30 feet tall
      are as tall as * three barns
      are * twice as tall as a barn
      are * 3 times taller than a barn
      are 3 times taller than * two barns
      are * twice my height
      take * an hour for every ton of me
      take an hour for every * 2 tons of me
      """.lines() {
    for subject in ["My mules", "Bill's race horses"] {
      expect is_understood("{subject} {rest.replace("*", "")}")
      for limit in ["up to", "UP TO", "up to only", "up to about"] {
        check_refused("{subject} {rest.replace("*", limit)}", exact)
      }
    }
  }
}

test "so it does with other words around it" {
  check_refused(
    each(
      "My mule's speed is up to 60 mph",
      "My mule runs at speeds up to 60 miles an hour",
      "My mule runs 50 up to 60 miles an hour",
      "My mule weighs up to 0 tons",
    ),
    exact,
  )
}

test "a name may hold \"up to\"" {
  (place, name) = each(
    ("* takes 3 hours", "the walk up to Two Rivers"),
    ("* takes 3 seconds", "counting up to ten"),
    ("My nap takes as long as *", "the climb up to Two Rivers"),
    ("My cat climbs * in a minute", "the ladder up to a loft"),
  )

  expect outcome(place.replace("*", name))[0][2].contains(" {name}")
}

const comparisons = """
    Bill's race horse is taller than a barn
    Bill's race horse is no shorter than three barns
    Bill's race horse is twice as tall as his hat
    Bill's race horse is 3 times heavier than Bo
    Bill's race horse is over the height of a barn
    Bill's race horse weighs less than my ox
    Bill's race horse weighs over 3 cows
    Bill's race horse runs faster than a train
    Bill's race horse runs twice the speed of a train
    My nap lasts longer than a winter
    Is Bill's race horse taller than a barn
    Is Bill's race horse twice the height of a barn
    Does Bill's race horse run faster than a train
    """

test "a comparison that ends in \"by\" and an amount is refused" {
  comparison = each(comparisons.lines())
  for amount in [
    "3 feet",
    "a ton",
    "half an inch",
    "6 feet 2 inches",
    "an hour and a half",
    "10mph",
    "10 miles an hour",
    "2 tons of bricks",
    "just a foot",
    "about 3 kg",
    "more than a mile",
    "a few inches",
    "a yard exactly, too",
  ] {
    check_refused("{comparison} by {amount}", by_how_much)
  }
}

test "any other \"by\" is part of a name" {
  comparison = each(comparisons.lines())
  for place in [
    "the creek",
    "a creek",
    "the foot of the hill",
    "the yard",
    "a 100 foot pine",
    "day",
  ] {
    expect outcome("{comparison} by {place}")[0].join("\n")
      == outcome("{comparison} near {place}")[0].join("\n").replace(" near ", " by ")
  }
}
