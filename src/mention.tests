// Checks that "my horse's weight" is the horse where a weight is wanted, and is never a height.
import ./helpers { check_refused, filled, frames, is_disputed, is_understood, outcome, which }

// Each has a star where a name goes, after the measure that's taken of that name.
const measured_places = """
    height: * stands 90 feet tall
    height: * must be as tall as a barn
    height: Half of * stands 9 feet tall
    height: My dog is twice as tall as *
    height: My dog is as tall as half of *
    height: My dog is 3 times taller than *
    height: My dog is half of * tall
    height: My dog climbs * in a minute
    height: How tall is *
    height: How tall is a barn next to *
    weight: * weighs 3 tons
    weight: * weighs a ton for every foot of me
    weight: My dog weighs as much as *
    weight: My dog is as light as *
    weight: My dog weighs less than *
    weight: * weighs over 3 tons
    weight: How much does * weigh
    speed: * can run 30 mph
    speed: * covers 3 barns a minute
    speed: My dog is as fast as *
    speed: My dog runs 3 times slower than *
    time: * takes an hour
    time: My nap lasts as long as *
    time: How long does * take
    """

test "a measure of a thing is that thing where the measures agree, and is refused elsewhere" {
  (wanted, some(place)) = each(measured_places.lines()).cut_text(": ") else panic("each has both")
  for measure in ["height", "weight", "speed", "time"] {
    for (said, name) in [
      ("my horse's {measure}", "my horse"),
      ("the {measure} of the moon", "the moon"),
      ("his {measure}", if place.contains("climbs") { "my dog" } else { "him" }),
      ("your {measure}", "you"),
    ] {
      if measure == wanted {
        expect outcome(place.replace("*", said)) == outcome(place.replace("*", name))
      } else {
        check_refused(place.replace("*", said), which)
      }
    }
  }
}

test "a measure has no measure of its own" {
  check_refused(
    each(
      "My horse's weight's height is 3 feet",
      "My dog is the height of my horse's weight",
      "My dog is as tall as the height of the speed of light",
      "My dog covers the height of my horse's weight in a minute",
      "Lunch takes an hour for every foot of the height of my weight",
      "What is the height of my horse's weight",
    ),
    which,
  )
}

test "a measure may be of several things, or of a figure" {
  (said, plain) = each(
    ("I am as tall as the height of three barns", "I am as tall as three barns"),
    ("I am as tall as twice the height of three barns", "I am as tall as six barns"),
    ("I am as tall as a quarter horse's height", "I am as tall as a quarter horse"),
    ("The height of my mule must be 3 barns", "My mule is as tall as 3 barns"),
    ("I am as fast as the speed of 60 mph", "I am as fast as 60 mph"),
    ("The weight of ten cows weighs five tons", "Ten cows weigh five tons"),
  )

  expect is_understood(said) and outcome(said) == outcome(plain)
}

test "a weight isn't taken for a height in capitals" {
  check_refused("MY HORSE'S WEIGHT IS 3 FEET TALL", which)
}

test "capitals change nothing but capitals" {
  places_of_heights = measured_places.lines()
    .filter_map(line => line.cut_text(": ").1.map(place => place.replace("*", "my horse's height")))
  line = each(frames.lines().map(frame => filled(frame)) + places_of_heights)
  expect outcome(line.upper_ascii()).map(reply => reply.join("\n").lower_ascii())
    == outcome(line).map(reply => reply.join("\n").lower_ascii())
}

test "the weight of ten cows is ten times a cow's" {
  expect is_disputed(["The weight of ten cows is five tons", "A cow weighs 3 tons"])
}

test "\"the weight of … is\" says the same as \"… weighs\", whatever the subject" {
  (measure, verb, figure) = each(
    ("height", "stands", "90 feet"),
    ("weight", "weighs", "3 tons"),
    ("speed", "goes", "30 mph"),
    ("time", "takes", "an hour"),
  )

  for subject in ["my mule", "ten cows", "3 cows", "half a barn", "two of my horses", figure] {
    expect outcome("The {measure} of {subject} is {figure}") == outcome("{subject} {verb} {figure}")
  }

  if measure != "height" {
    check_refused(
      "The {measure} of a mile is {figure}",
      "Miles measure height, partner, and you were talking {measure}.",
    )
  }

  expect outcome("Half of my horse's {measure} is {figure}")
    == outcome("Half of my horse {verb} {figure}")
}

expect outcome("The height of a ton of hay is 9 feet") == outcome("A ton of hay is 9 feet tall")
