// Checks that the jackalope hears what the player said, across the ways to say it.
import ./helpers {
  by_how_much, check_refused, exact, filled, frames, is_disputed, is_understood, missed, outcome,
}

test "a denial anywhere in a boast keeps it from being recorded" {
  boasts =
    frames.lines().filter(frame => not frame.starts_with("How") and not frame.starts_with("What"))
  parts = filled(each(boasts)).words().map(word => copy word)
  for at in 0..=parts.size {
    for denial in ["cannot", "doesn't", "Can’t", "ain't,", "WOULDN'T"] {
      var denied = copy parts
      denied.insert(at, denial)
      check_refused(denied.join(" "), missed)
    }
  }
}

expect is_understood(each("My aunt weighs a ton", "A cannon weighs a ton", "I weigh 3 ants"))

// Each has a star for its gap.
const gaps = """
    My mule is * tall
    My mule stands * high
    My water tower is * tall
    My mule is * heavy
    My mule weighs * much
    My mule is * fast
    My nap lasts * long
    My mule is * tall for every ton of me
    """

test "a gap that doesn't begin with a figure asks for one" {
  gap = each(gaps.lines())
  for filling in "|very|too|so|really|mighty darn|my horse|the barn|feet|race horse|way over 3 feet".split(
    '|'
  ) {
    check_refused(gap.replace("*", filling), exact)
  }
}

test "a gap may begin with any kind of figure" {
  filling =
    each("3 feet", "90ft", ".5ft", "ninety feet", "half a barn", "a mile", "an oak", "½ a mile")
  expect is_understood("My mule is {filling} tall")
}

test "a line with more wrong than its gap is told that first" {
  (said, answer) = each(
    ("My mule is not 3 feet tall", missed),
    ("My mule does not weigh too much", missed),
    ("My mule weighs a ton and is very tall", missed),
    ("My mule is 1,5 feet tall", missed),
    ("My water tower is 3 barns and a half tall", missed),
    ("My water tower is 3 tons tall", "Tons measure weight, partner, and you were talking height."),
  )

  check_refused(said, answer)
}

test "an oil can isn't oil" {
  expect not is_disputed(["My oil can weighs 2 pounds", "My oil weighs 1 pound"])
}

test "a question isn't recorded as a boast" { check_refused("Can my horse run 30 mph?", missed) }

test "a modal is part of the name, unless the verb's plain form follows it" {
  modal = each("can", "could", "must", "will")
  for (plain, others, figure) in [
    ("be", "is was", "3 feet"),
    ("stand", "stands stood towers", "3 feet"),
    ("weigh", "weighs weighed", "3 tons"),
    ("cross", "goes went ran flies flew crosses", "3 mph"),
    ("last", "lasts lasted takes took", "3 days"),
  ] {
    expect outcome("Uncle {modal} {plain} {figure}")
      == outcome("Uncle {others.cut(' ').0} {figure}")
    for verb in others.words() {
      expect outcome("Uncle {modal} {verb} {figure}")[0]
        .any(line => line.starts_with("#3 You say Uncle {modal} "))
      expect is_understood("{modal} {verb} {figure}")
    }
  }
}

test "no question that wants a yes or a no is recorded" {
  opening = each("Can", "Could", "Must", "Will", "Would", "Should", "Might", "Well, can")
  for name in ["my horse", "a barn", "Bo", "he", "you"] {
    for rest in ["run 30 mph", "weigh 3 tons", "be as tall as an oak", "really take a day"] {
      check_refused("{opening} {name} {rest}?", missed)
    }
  }

  check_refused("{each("Was", "Were")} the water tower 30 feet tall?", missed)
}

test "nor is one that's answered, and it doesn't change who \"he\" is" {
  var lines: List<Text> = [
    "Is the water tower 30 feet tall?",
    "Do I weigh more than your granddaddy?",
  ]
  for name in ["my horse", "a barn", "Bo", "he", "you"] {
    for rest in ["run 30 mph", "weigh 3 tons", "stand as tall as an oak", "really take a day"] {
      lines.push("Does {name} {rest}?")
    }

    check_refused("Does {name} be as tall as an oak?", missed)
  }

  for line in lines {
    expect outcome(line)[0] == ["Could be."] and outcome(line)[1..] == outcome("")[1..]
  }

  expect outcome("Is my horse {each("over", "under")} 9 feet tall?")[2..] == outcome("")[2..]
}

expect is_understood(each("Will Rogers weighs a ton", "Will Rogers can run 30 mph"))

test "a race horse doesn't race" {
  expect outcome("Bill's race horse runs 60 miles an hour")[0]
    .has("#3 You say Bill's race horse goes 60 miles an hour.")
}

test "a name may hold a word that could be a verb" {
  name = each("race horse", "horse fly", "morning walk", "water tower", "last stand", "hops wagon")
  for place in [
    "Bill's * runs 60 miles an hour",
    "The * can go a mile a minute",
    "My old * goes at 3 feet per second",
    "My old * climbs 3 barns a minute",
    "My old * weighs 3 tons",
    "My cat crosses the * in a minute",
    "My cat crosses Bill's old * road in a minute",
  ] {
    expect outcome(place.replace("*", name))[0]
      .has(outcome(place.replace("*", "zorp"))[0][2].replace("zorp", name))
  }
}

expect outcome("Bill's race horse climbs Pikes Peak in a minute")[0]
  .has("#3 You say Bill's race horse covers the height of Pikes Peak in 1 minute.")

test "a horse can run at a speed of 60 miles an hour" {
  expect is_disputed(["My horse runs at a speed of 60 miles an hour", "My horse runs 5 mph"])
}

test "\"at\" may come before any way to give a speed" {
  speed = each(
    "60 miles an hour",
    "3 barns a minute",
    "the height of a barn in a minute",
    "the speed of light",
    "twice my horse's speed",
  )

  expect is_understood("Bo runs {speed}")
  expect outcome("Bo runs {each("at", "at a speed of")} {speed}") == outcome("Bo runs {speed}")
}

expect outcome("Bo runs at least 60 miles an hour")[0]
  .has("#3 You say Bo goes at least 60 miles an hour.")

test "\"up to\" before any number after the verb asks for an exact one" {
  for rest in """
      run * 60 miles an hour
      really can run only * a mile a minute
      run at * 30mph
      run at a speed of * 60 miles an hour
      climb * three barns a minute
      climb the height of * 3 barns in a minute
      climb 3 barns in * 2 minutes
      weigh * three tons
      weigh * a ton
      weigh * a dozen cows
      weigh as much as * half a cow
      are * 30 feet tall
      are as tall as * three barns
      are * twice as tall as a barn
      are * 3 times taller than a barn
      are 3 times taller than * two barns
      are * twice my height
      take * an hour for every ton of me
      take an hour for every * 2 tons of me
      """.lines() {
    for subject in ["My mules", "Bill's race horses"] {
      expect is_understood("{subject} {rest.replace("*", "")}")
      for limit in ["up to", "UP TO", "up to only", "up to about"] {
        check_refused("{subject} {rest.replace("*", limit)}", exact)
      }
    }
  }
}

test "so it does with other words around it" {
  check_refused(
    each(
      "My mule's speed is up to 60 mph",
      "My mule runs at speeds up to 60 miles an hour",
      "My mule runs 50 up to 60 miles an hour",
      "My mule weighs up to 0 tons",
    ),
    exact,
  )
}

test "a name may hold \"up to\"" {
  (place, name) = each(
    ("* takes 3 hours", "the walk up to Two Rivers"),
    ("* takes 3 seconds", "counting up to ten"),
    ("My nap takes as long as *", "the climb up to Two Rivers"),
    ("My cat climbs * in a minute", "the ladder up to a loft"),
  )

  expect outcome(place.replace("*", name))[0][2].contains(" {name}")
}

const comparisons = """
    Bill's race horse is taller than a barn
    Bill's race horse is no shorter than three barns
    Bill's race horse is twice as tall as his hat
    Bill's race horse is 3 times heavier than Bo
    Bill's race horse is over the height of a barn
    Bill's race horse weighs less than my ox
    Bill's race horse weighs over 3 cows
    Bill's race horse runs faster than a train
    Bill's race horse runs twice the speed of a train
    My nap lasts longer than a winter
    Is Bill's race horse taller than a barn
    Is Bill's race horse twice the height of a barn
    Does Bill's race horse run faster than a train
    """

test "a comparison that ends in \"by\" and an amount is refused" {
  comparison = each(comparisons.lines())
  for amount in [
    "3 feet",
    "a ton",
    "half an inch",
    "6 feet 2 inches",
    "an hour and a half",
    "10mph",
    "10 miles an hour",
    "2 tons of bricks",
    "just a foot",
    "about 3 kg",
    "more than a mile",
    "a few inches",
    "a yard exactly, too",
  ] {
    check_refused("{comparison} by {amount}", by_how_much)
  }
}

test "any other \"by\" is part of a name" {
  comparison = each(comparisons.lines())
  for place in [
    "the creek",
    "a creek",
    "the foot of the hill",
    "the yard",
    "a 100 foot pine",
    "day",
  ] {
    expect outcome("{comparison} by {place}")[0].join("\n")
      == outcome("{comparison} near {place}")[0].join("\n").replace(" near ", " by ")
  }
}
