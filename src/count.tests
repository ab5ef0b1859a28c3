// Checks which numbers are counts, and which belong to a name.
import ./game { Game }
import ./helpers { outcome, places }

test "two quarter horses aren't half a horse" {
  expect outcome("I weigh as much as two quarter horses")[0]
    .has("#3 You say you weigh as much as 2 quarter horses.")
}

test "a count means the same in words as in digits, whatever it counts" {
  (said, digits) = each(
    ("two", "2"),
    ("twenty-five", "25"),
    ("twenty five", "25"),
    ("a dozen", "12"),
    ("a couple of", "2"),
    ("a couple dozen", "24"),
    ("a couple of dozen", "24"),
    ("a couple of hundred", "200"),
    ("a couple of hundred thousand", "200,000"),
  )

  for counted in [
    "pounds", "cows", "quarter horses", "half brothers", "half tons", "fifth graders",
  ] {
    for place in ["I weigh *", "I weigh as much as *", "* weigh a ton"] {
      expect outcome(place.replace("*", "{said} {counted}"))
        == outcome(place.replace("*", "{digits} {counted}"))
    }
  }
}

expect outcome("I weigh two and three quarter tons") == outcome("I weigh 2 3/4 tons")

// Each begins with a number and a unit.
const sizes = """
    a hundred foot
    a thousand pound
    a million ton
    a dozen yard
    a hundred thousand ton
    a hundred and fifty foot
    a hundred mile an hour
    a two ton
    a half ton
    a quarter mile
    a 100 foot
    an 80ft
    a 0-foot
    a 1,000-pound
    a hundred-foot
    a twenty-five-foot
    a two-and-a-half-ton
    a 60-mile-an-hour
    the 100-foot
    the thousand pound
    """

test "a name with a size in it is one thing, which is never guessed at or counted" {
  name = "{each(sizes.lines())} {each("pine", "bull", "horse")}"
  for (verb, adverb) in [("is", "tall"), ("weighs", "much"), ("goes", "fast")] {
    var game = Game(1)
    reply = game.respond("Bo {verb} 5 times as {adverb} as {name}")
    expect reply.has("#1 You say Bo {verb} 5 times as {adverb} as {name}.")
    expect reply.last() is some(topper) and topper.ends_with(" times as {adverb} as {name}!")
    expect game.respond("{name} {verb} as {adverb} as Bo")[0].contains("WHOA")
  }
}

test "such a name is the same thing wherever it goes" {
  // After "half", "a thousand" is part of the count.
  place = each(places.lines().filter(place => not place.contains("half *")))
  told = outcome(place.replace("*", "a thousand pound bull")).map(reply => reply.join("\n"))
  expect told.map(reply => reply.replace("a thousand pound", "a two ton"))
    == outcome(place.replace("*", "a two ton bull")).map(reply => reply.join("\n"))
}

test "a count is still a count" {
  (said, understood) = each(
    ("a thousand pound cakes", "as much as 1,000 pound cakes"),
    ("a hundred pound sacks of flour", "as much as 100 pound sacks of flour"),
    ("a hundred pound sack of flour", "as much as a hundred pound sack of flour"),
    ("a thousand pounds of flour", "1,000 pounds"),
    ("a thousand pounds", "1,000 pounds"),
    ("a thousand sheep", "as much as 1,000 sheep"),
    ("three pound-cakes", "as much as 3 pound-cakes"),
    ("three two-ton trucks", "3 times as much as a two-ton truck"),
    ("a thousand pound bull's weight", "as much as a thousand pound bull"),
    ("a thousand pound bull's horns", "as much as a thousand pound bull's horns"),
  )

  expect outcome("Bo weighs {said}")[0].has("#3 You say Bo weighs {understood}.")
}

test "two half pints aren't echoed as 2 1/2 pints" {
  expect outcome("I am twice as tall as a 1/2 pint")[0]
    .has("#3 You say you are twice as tall as a 1/2 pint.")
}

test "a count is never put right before a name that begins with a digit" {
  name = each("a 1/2 pint", "a 10 gallon hat", "a 2x4", "an 8-ball", "a 1,000 dollar saddle")
  for said in ["is 3 times as tall as {name}", "covers 3 times the height of {name} in 1 hour"] {
    expect outcome("Bo {said}")[0].has("#3 You say Bo {said}.")
  }
}
