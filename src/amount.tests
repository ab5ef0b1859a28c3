// Checks how a figure in units is heard, and what may follow it.
import ./helpers { check_refused, is_disputed, is_understood, missed, outcome, yardstick }

test "a small part is read as the part that was said" {
  (said, plain) = each(
    ("one ten-thousandth as tall as me", "1/10000 as tall as me"),
    ("a sixteenth of an inch tall", "1/16 of an inch tall"),
    ("3 quarters of an inch tall", "3/4 of an inch tall"),
  )

  expect outcome("My flea is {said}") == outcome("My flea is {plain}")
}

test "a couple of hundred pounds is a figure" {
  expect is_disputed(["I weigh a couple of hundred pounds", "I weigh a ton"])
}

test "the hay isn't dropped from \"3 tons of bricks and 2 tons of hay\"" {
  check_refused("My mule weighs 3 tons of bricks and 2 tons of hay", missed)
}

test "what an amount is of can't hide another figure, another boast or a denial" {
  boast = each(
    "My mule weighs 3 tons of bricks",
    "My mule is twice as heavy as a ton of bricks",
    "My mule is the height of 3 feet of snow",
    "My nap lasts an hour of the night",
  )

  expect is_understood(boast)
  for more in [
    "and 2 tons of hay",
    "plus a cow",
    "times three",
    ", and my dog weighs 2 tons",
    ", my dog runs 30 mph",
    "an hour",
    "per day",
    ", I think not",
  ] {
    check_refused("{boast} {more}", missed)
  }
}

expect is_understood("My mule weighs 3 tons, of course")

test "a ton of bricks can't be given another weight" {
  check_refused("3 tons of bricks weigh as much as my horse", yardstick)
}

test "an amount of something is only boasted of in another measure" {
  figures = [("stands", "foot"), ("weighs", "ton"), ("goes", "mph"), ("takes", "day")]
  (own_verb, unit) = each(figures)
  for count in ["a", "3", "half a"] {
    for (verb, other_unit) in figures {
      line = "{count} {unit} of snow {verb} 2 {other_unit}"
      if verb == own_verb {
        check_refused(line, yardstick)
      } else if verb == "goes" and count != "a" {
        check_refused(line, missed)  // What's counted has no speed.
      } else {
        expect is_understood(line)
      }
    }
  }
}
