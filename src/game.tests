import ./helpers { heard }

// Makes a game in which just these boasts stand, numbered from 1.
fn game_with(boasts: [Str]) -> Game {
  var game = Game(1)
  for line in boasts {
    expect game.tale.offer(game.tale.hear(:player, heard(line))) is none
  }

  game
}

fn Game.standing(self) -> List<Int> {
  @tale.standing().filter(told => told.teller is :player).map(told => told.number)
}

fn disputed() -> Game {
  var game = game_with([
    "my horse is as tall as 3 barns",
    "I weigh a ton",
    "a barn is twice as tall as an oak",
  ])
  expect game.respond("Well, my horse is as tall as five oaks!") == [
    "Yodel-ay-ee-WHOA! Those figures don't agree.",
    "  Yodel-ay!   #1 You say your horse is as tall as 3 barns.",
    "  Odel-ee!    #3 You say a barn is as tall as 2 oaks.",
    "So your horse must be as tall as 6 oaks!",
    "  But-ee-hoo! #4 You say your horse is as tall as 5 oaks.",
    "Which part was stretched? Say 1, 3 or 4.",
  ]

  game
}

test "blaming the new boast leaves the tale as it was" {
  var game = disputed()
  expect game.respond(each("4", "#4", "the new one"))
    .has("Told straight, your horse is as tall as 6 oaks.")
  expect game.standing() == [1, 2, 3] and game.dispute is none
}

test "blaming an old boast lets the new one in" {
  var game = disputed()
  expect game.respond(each("1", "number one was stretched")) == [
    "Out goes #1. It happens to the best of us.",
    "  ~ I looked up at your horse from down on the flat,",
    "  ~ Leaned back a mite farther, and off came my hat.",
    "#4 You say your horse is as tall as 5 oaks.",
    "So your horse must be as tall as 2 1/2 barns!",
  ]

  expect game.standing() == [2, 3, 4] and game.dispute is none
}

test "says what the stretched boast should have been" {
  var game = game_with([
    "Al is twice as tall as Bo",
    "Bo is twice as tall as Cy",
    "Cy is twice as tall as Di",
  ])
  _ = game.respond("Al is 12 times as tall as Di")
  expect game.respond("2").has("Told straight, Bo is 3 times as tall as Cy.")
}

test "a dispute stays open until a part of its chain is named" {
  var game = disputed()
  reply = game.respond(each("2", "99", "0", "1 1/2", "huh", "I am 9 feet tall"))
  expect reply.last() == "Which part was stretched? Say 1, 3 or 4."
  expect game.standing() == [1, 2, 3] and game.dispute is not none
}

test "a second chain against the same boast is yodeled too" {
  var game = game_with(["I weigh a ton", "I weigh 2000 pounds"])
  expect game.respond("I'm 3 tons").last() == "Which part was stretched? Say 1 or 3."
  expect game.respond("1").last() == "Which part was stretched? Say 2 or 3."
  _ = game.respond("2")
  expect game.standing() == [3]
}

test "a thing is only as big as itself" {
  var game = Game(1)
  expect game.respond("a barn is as tall as the barn")
    == ["Everything matches itself. That's no boast."]
  expect game.respond("it is as tall as two barns").last() == "Which part was stretched? Say 1."
}

fn ranch() -> Game {
  game_with([
    "my horse is as tall as 3 barns",
    "a barn is 30 feet tall",
    "my horse weighs 9 cows",
    "the man in the moon runs 60 mph",
    "my nap takes 90 minutes",
  ])
}

test "answers a question in what it asks for" {
  (question, answer) = each(
    ("How tall is my horse?", "your horse is 90 feet tall"),
    ("how tall is my horse in meters", "your horse is 27.432 meters tall"),
    ("how tall is a barn next to my horse", "a barn is 1/3 as tall as your horse"),
    ("how much does my horse weigh", "your horse weighs as much as 9 cows"),
    ("how heavy is my horse in cows", "your horse weighs as much as 9 cows"),
    ("how fast is the man in the moon", "the man in the moon goes 60 miles an hour"),
    (
      "how fast does the man in the moon run in feet per second",
      "the man in the moon goes 88 feet a second",
    ),
    ("what is the height of my horse", "your horse is 90 feet tall"),
    ("how long is my nap", "your nap takes 1 1/2 hours"),
  )

  var game = ranch()
  expect game.respond(question) == ["By my figures, {answer}."]
}

test "doesn't answer across measures, or beyond the boasts" {
  var game = ranch()
  question = each(
    "how heavy is a barn",
    "how tall is my horse in cows",
    "how heavy is my horse in tons",
    "how long is my horse",
  )
  expect game.respond(question)[0].starts_with("I can't work that out")
  expect game.respond("how tall is my horse in pounds")
    == ["Pounds measure weight, partner, and you were talking height."]
}

test "gives its reasons, but none that were taken back" {
  var game = ranch()
  _ = game.respond("how tall is my horse")
  expect game.respond("Why?") == [
    "  #1 You say your horse is as tall as 3 barns.",
    "  #2 You say a barn is 30 feet tall.",
    "So your horse must be 90 feet tall!",
  ]

  expect game.respond("2") == [voice.no_dispute]
  expect game.respond("forget 2") == ["Out goes #2. It happens to the best of us."]
  expect game.respond("why") == ["Why what? Boast or ask first."]
  expect game.respond("forget 2")[0].starts_with("No boast #2 stands.")
  expect game.respond("tale").map(line => line[..2]) == ["#1", "#3", "#4", "#5"]
}

test "understands every example in its help" {
  for line in voice.help.filter(line => line.starts_with("  ")) {
    for example in line.split_text("  ").filter(part => not part.is_blank()) {
      expect request.read(example, thing.player) is :boast(_) | :ask(_, _) | :check(_)
    }
  }
}

test "a boast that already follows is accepted, and told so" {
  var game = ranch()
  expect game.respond("my horse is 30 yards tall")
    .has("That squares exactly with #1 and #2. An honest liar!")
}

test "guesses at most once for each measure, even if its guess is taken back" {
  var game = Game(1)
  expect game.respond("Al is as tall as 3 barns").has("#2 I say a barn is 30 feet tall.")
  _ = game.respond("forget 2")
  expect not game.respond("Bo is as tall as 3 oaks").has("I've measured one of those myself.")
  expect game.respond("Bo weighs as much as 3 cows").has("I've measured one of those myself.")
}

test "nothing is taken back without a number" {
  var game = ranch()
  expect game.respond("the new one") == [voice.no_dispute]
  expect game.respond(each("forget it", "forget 1/2", "forget 1 and 2"))[0]
    .starts_with("My ears missed")
  expect game.standing() == [1, 2, 3, 4, 5]
}

test "neither \"that one\" nor \"why #1\" says that #1 was stretched" {
  var game = disputed()
  expect game.respond(each("That one.", "Why #1?", "Why? 1"))
    == ["Which part was stretched? Say 1, 3 or 4."]
}

// Each has a star where a boast is named.
const ways_to_blame = ["*", "* was stretched", "forget *", "take back *", "I stretched *"]

test "a line that asks why, or only points, takes nothing back" {
  opener = each("", "Well,", "but", "I reckon")
  var lines: List<Text> = ["why the new one", "why last", "that one", "that one was stretched"]
  for way in ways_to_blame {
    for named in ["1", "#3", "four", "number 1"] {
      lines += ["why {way.replace("*", named)}?", "why that {way.replace("*", named)}?"]
    }
  }

  for line in lines {
    var quarrel = disputed(), calm = ranch()
    _ = quarrel.respond("{opener} {line}")
    _ = calm.respond("{opener} {line}")
    expect quarrel.standing() == [1, 2, 3] and quarrel.dispute is not none
    expect calm.standing() == [1, 2, 3, 4, 5]
  }
}

test "an opener doesn't keep a boast from being taken back" {
  var game = disputed()
  opener = each("Well,", "Why,", "I reckon that", "oh shucks")
  _ = game.respond("{opener} {each(ways_to_blame).replace("*", each("1", "number one"))}")
  expect game.standing() == [2, 3, 4]
}

test "a speed that's known isn't called unknown for its unit" {
  var game = ranch()
  expect not game.respond("how fast is the man in the moon in miles a minute")[0]
    .starts_with("I can't work that out")
}

test "a speed is told in the unit that's asked for, and so is its reason" {
  (names, long, speed) = each(
    ("miles mi", "hour", "60 miles an hour"),
    ("miles mi", "min", "1 mile a minute"),
    ("miles mi", "second", "1/60 of a mile a second"),
    ("feet ft", "second", "88 feet a second"),
    ("feet ft", "minute", "5,280 feet a minute"),
    ("yards yd", "hr", "105,600 yards an hour"),
    ("inches", "day", "91,238,400 inches a day"),
    ("kilometers km", "hour", "96.56064 kilometers an hour"),
    ("centimetres cm", "year", "84,587,120,640 centimeters a year"),
  )

  var game = game_with(["Al runs 60 mph"])
  for far in names.words() {
    for per in ["per", "a", "an", "each", "every", "every 1"] {
      expect game.respond("how fast is Al in {far} {per} {long}")
        == ["By my figures, Al goes {speed}."]
      expect game.respond("why").last() == "So Al must go {speed}!"
    }
  }
}

test "a speed isn't told for a counted time or distance" {
  var game = game_with(["Al runs 60 mph"])
  scale = each(
    "miles every 2 hours",
    "miles every 60 minutes",
    "miles every 0 hours",
    "miles per half hour",
    "miles an hour and a half",
    "dozen miles an hour",
    "hundred mph",
  )

  expect game.respond("how fast is Al in {scale}") == [voice.confused(:unclear)]
}

test "two limits that meet make an exact boast true" {
  var game = game_with(["Al is at least 30 feet tall", "Al is no taller than 10 yards"])
  expect game.respond("Is Al 30 feet tall?") == [
    "Yes.",
    "By my figures, Al is at least 30 feet tall.",
    "By my figures, Al is at most 30 feet tall.",
  ]

  expect game.respond("Al is 30 feet tall")
    .has("That squares exactly with #1 and #2. An honest liar!")
}

test "a thing that nobody has heard of is as big as itself, and could be anything else" {
  var game = Game(1)
  expect game.respond("Is Al taller than Al?") == ["No.", "By my figures, Al is as tall as Al."]
  expect game.respond("Is Al under twice as tall as Al?")[0] == "Yes."
  expect game.respond("Is Al taller than Bo?") == ["Could be."]
}

test "with no terms asked for, limits in units come first, and then an exact comparison" {
  known = ["Al is twice as tall as Bo", "Al is taller than Cy"]
  var exact = game_with(known), limited = game_with(known + ["Cy is 3 feet tall"])
  expect exact.respond("How tall is Al?") == ["By my figures, Al is twice as tall as Bo."]
  expect limited.respond("How tall is Al?") == ["By my figures, Al is more than 3 feet tall."]
}

test "a stretched boast is told straight by the limit that rules it out" {
  var game =
    game_with(["Al is as tall as Bo", "Al is over half as tall as Bo", "Bo is 4 feet tall"])
  _ = game.respond("Al is under 3 feet tall")
  expect game.respond("1").filter(line => line.starts_with("Told straight"))
    == ["Told straight, Al is less than 3/4 as tall as Bo."]
}

// Has the figure echoed, topped, answered, explained, recited, yodeled, told straight, given as a
// limit, and put on both sides of a rate. `typed` is a height.
fn night_of(typed: Str) -> List<Text> {
  var game = Game(1), lines = List<Text>()
  for line in [
    "Al is {typed} tall",
    "Bo is as tall as Al",
    "How tall is Bo in meters?",
    "why",
    "Bo is 7 meters tall",
    "new",
    "Is Bo {typed} tall?",
    "Cy is over {typed} tall",
    "Di is {typed} tall for every {typed} of Cy's height",
    "tale",
  ] {
    lines += game.respond(line)
  }

  lines
}

test "a metric figure is written one way on every line, however it was typed" {
  (figure, ways) = each(
    ("2.5 meters", "2.5 meters|2.500 m|2 1/2 meters|5/2 meters|two and a half meters"),
    ("0.75 meters", "0.75 meters|3/4 of a meter|three quarters of a meter"),
    ("2 meters", "2 meters|2.0 meters|4/2 meters|two meters"),
    ("2 1/3 meters", "2 1/3 meters|7/3 meters|two and a third meters"),
  )

  lines = night_of(figure)
  for way in ways.split('|') { expect night_of(way) == lines }
  for opening in ["#1 You say Al is", "By my figures, Bo is", "Cy is more than"] {
    expect lines.any(line => line.contains("{opening} {figure} tall"))
  }

  expect lines.any(line => line.contains("Di is {figure} tall for every {figure} of"))

  // The jackalope picks the unit of a conclusion, which for 3/4 of a meter is the centimeter.
  picked = if figure == "0.75 meters" { "75 centimeters" } else { figure }
  expect lines.has("So Bo must be {picked} tall!")
    and lines.has("Told straight, Bo is {picked} tall.")
}

test "a figure that's told can be boasted back, and a near miss is yodeled" {
  (known, told, near) = each(
    ("3 tons", "2,721.55422 kilograms", "2,721.554220000000000000001 kilograms"),
    ("1 pound", "0.45359237 kilograms", "0.4535924 kilograms"),
    ("1/3 kg", "1/3 of a kilogram", "0.333333333333333333333333 kilograms"),
  )

  var game = game_with(["Al weighs {known}"])
  expect game.respond("How much does Al weigh in kg?") == ["By my figures, Al weighs {told}."]
  expect game.respond("Al weighs {told}").has("That squares exactly with #1. An honest liar!")
  expect game.respond("Al weighs {near}")
    .any(line => line.contains("But-ee-hoo!") and line.ends_with("Al weighs {near}."))
}

test "two limits that meet are both told, each with its own chain" {
  var game = game_with(["Al is at least 2 1/2 meters tall", "Al is at most 250 cm tall"])
  expect game.respond("How tall is Al?") == [
    "By my figures, Al is at least 2.5 meters tall.",
    "By my figures, Al is at most 2.5 meters tall.",
  ]

  expect game.respond("why") == [
    "  #1 You say Al is at least 2.5 meters tall.",
    "So Al must be at least 2.5 meters tall!",
    "  #2 You say Al is at most 250 centimeters tall.",
    "So Al must be at most 2.5 meters tall!",
  ]
}
