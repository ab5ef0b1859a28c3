// Checks that a pace is the same speed, or the same limit on it, however it's worded.
import ./helpers { check_refused, exact, heard, is_disputed, is_understood, missed, outcome }

const distances: List<Text> = [
  "a mile",
  "6 feet 3 inches",
  "100m",
  "3 barns",
  "half a barn",
  "his tree",
  "the man in the moon",
  "twice the height of a barn",
]

const times: List<Text> = [
  "a minute", "two minutes", "half an hour", "an hour and a half", "1 hour 20 minutes", "9.58sec",
]

// Expects each line, told or asked, to be heard as the plain boast is.
fn check_heard_as(plain: Str, lines: [Text]) {
  meant = heard(plain)
  for line in lines { expect heard(line) == meant }
}

// Each has what's said before a pace's time, and the limit that this puts on the speed.
const time_limits: List<(Text, Text)> = [
  ("in under", "more than"),
  ("in less than", "more than"),
  ("in far less time than", "more than"),
  ("in just under", "more than"),
  ("in over", "less than"),
  ("in more than", "less than"),
  ("in at least", "at most"),
  ("in no less than", "at most"),
  ("in at most", "at least"),
  ("in no more than", "at least"),
  ("in no longer than", "at least"),
  ("within", "at least"),
  ("just within", "at least"),
  ("within only", "at least"),
  ("in just", ""),
  ("in only just", ""),
  ("in exactly", ""),
]

test "a limit on a pace's time limits the speed the other way" {
  (said, limit) = each(time_limits)
  for distance in distances {
    for time in times {
      pace = "{distance} {said} {time}"
      check_heard_as("Bill's race horse runs {limit} {distance} in {time}", [
        "Bill's race horse runs {pace}",
        "Bill's race horse can run at {pace} flat",
        "Bill's race horse's speed is {pace}",
        "Does Bill's race horse run {pace}?",
        "Is Bill's race horse's speed {pace}?",
      ])
    }
  }
}

test "so it does in a rate, and after a bare \"is\"" {
  (said, limit) = each(time_limits)
  for place in ["Bo runs * for every foot of my height", "Bo is *"] {
    check_heard_as(place.replace("*", "{limit} 2 miles in a minute"), [
      place.replace("*", "2 miles {said} a minute"),
    ])
  }
}

fn check_pace_refused(pace: Str, answer: Str) {
  check_refused("Bill's race horse runs {pace}", answer)
  check_refused("Does Bill's race horse run {pace}?", answer)
}

test "a pace with two limits is refused" {
  first = each("over", "under", "at least", "at most", "more than", "no less than")
  for distance in ["a mile", "3 barns"] {
    for second in ["in under", "in at least", "in more than", "within"] {
      check_pace_refused("{first} {distance} {second} a minute", missed)
      check_pace_refused("{distance} {second} {first} a minute", missed)
    }
  }
}

test "a rough time asks for an exact one" {
  rough = each("about", "almost", "nearly")
  for distance in ["a mile", "3 barns"] {
    for time in [
      "in * a minute", "in just * 2 hours", "within * a day", "in under * a day", "* every day",
    ] {
      expect is_understood("Bo runs {distance} {time.replace("*", "")}")
      check_pace_refused("{distance} {time.replace("*", rough)}", exact)
    }
  }
}

test "so does a rough limit" {
  limit = "{each("well", "a little")} {each("under", "over")}"
  check_pace_refused("{each("a mile", "3 barns")} in {limit} a minute", exact)
}

test "a limited time has to be in units, and more than nothing" {
  (said, _) = each(time_limits)
  for time in ["a sneeze", "0 minutes"] {
    expect outcome("Bo runs 3 barns {said} {time}") == outcome("Bo runs 3 barns in {time}")
  }
}

test "what's covered may have such words in its name" {
  name = each("the barn in Over Creek", "the hill within sight", "the peak folks talk about")
  expect outcome("Bo climbs {name} in a minute")[0]
    .has("#3 You say Bo covers the height of {name} in 1 minute.")
}

// Each has a comparison of speeds, and the limit and the count that it makes of twelve.
const comparisons: List<(Text, Text, Int)> = [
  ("is as fast as", "", 12),
  ("is every bit as quick as", "", 12),
  ("runs as slow as", "", 12),
  ("climbs as much as", "", 12),
  ("runs twice as fast as", "", 24),
  ("is a third as swift as", "", 4),
  ("is twice as slow as", "", 6),
  ("is 3 times faster than", "", 36),
  ("runs 3 times slower than", "", 4),
  ("is half the speed of", "", 6),
  ("runs at the speed of", "", 12),
  ("runs at twice the speed of", "", 24),
  ("is faster than", "more than", 12),
  ("runs no slower than", "at least", 12),
  ("is at least as fast as", "at least", 12),
  ("is more than twice as fast as", "more than", 24),
  ("is at least twice as slow as", "at most", 6),
  ("runs under 3 times slower than", "more than", 4),
  ("is at most the speed of", "at most", 12),
]

fn told_and_asked(comparison: Str, pace: Str) -> List<Text> {
  (verb, some(rest)) = comparison.cut(' ') else panic("each has a verb")
  subject = "Bill's race horse"
  question = if verb == "is" { "Is {subject}" } else { "Does {subject} {verb.trim_suffix("s")}" }
  ["{subject} {comparison} {pace}", "{question} {rest} {pace}?"]
}

test "a pace is a pace in every comparison of speeds" {
  (comparison, limit, count) = each(comparisons)
  for pace in [
    "* barns a minute",
    "* barns in 2 hours",
    "* of his trees every day",
    "* quarter horses per second",
    "the height of * barns in a minute",
    "* times the height of a barn a minute",
    "* miles an hour",
  ] {
    check_heard_as(
      "Bill's race horse runs {limit} {pace.replace("*", "{count}")}",
      told_and_asked(comparison, pace.replace("*", "12")),
    )
  }
}

test "a limit on its time is kept there, unless the comparison has one too" {
  (comparison, limit, count) = each(comparisons)
  for (said, kept) in [
    ("in less than", "more than"),
    ("within", "at least"),
    ("in over", "less than"),
  ] {
    for counted in ["barns", "miles"] {
      lines = told_and_asked(comparison, "12 {counted} {said} an hour")
      if limit.is_empty() {
        check_heard_as("Bill's race horse runs {kept} {count} {counted} an hour", lines)
      } else {
        for line in lines { check_refused(line, missed) }
      }
    }
  }
}

expect outcome("Bo is as fast as a rocket in zero gravity")[0]
  .has("#3 You say Bo goes as fast as a rocket in zero gravity.")

test "a horse can run at a speed of 60 miles an hour" {
  expect is_disputed(["My horse runs at a speed of 60 miles an hour", "My horse runs 5 mph"])
}

test "\"at\" may come before any way to give a speed" {
  speed = each(
    "60 miles an hour",
    "3 barns a minute",
    "the height of a barn in a minute",
    "the speed of light",
    "twice my horse's speed",
  )

  expect is_understood("Bo runs {speed}")
  expect outcome("Bo runs {each("at", "at a speed of")} {speed}") == outcome("Bo runs {speed}")
}

expect outcome("Bo runs at least 60 miles an hour")[0]
  .has("#3 You say Bo goes at least 60 miles an hour.")
