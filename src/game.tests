// Makes a game in which just these boasts stand, numbered from 1.
fn game_with(boasts: [Str]) -> Game {
  var game = Game(1)
  for line in boasts {
    :boast(boast) = request.read(line, none) else panic("it's a boast")
    expect game.tale.offer(game.tale.hear(:player, boast)) is none
  }

  game
}

fn Game.standing(self) -> List<Int> {
  @tale.standing().filter(told => told.teller is :player).map(told => told.number)
}

fn disputed() -> Game {
  var game = game_with([
    "my horse is as tall as 3 barns",
    "I weigh a ton",
    "a barn is twice as tall as an oak",
  ])
  expect game.respond("Well, my horse is as tall as five oaks!") == [
    "Yodel-ay-ee-WHOA! Those figures don't agree.",
    "  Yodel-ay!   #1 You say your horse is as tall as 3 barns.",
    "  Odel-ee!    #3 You say a barn is as tall as 2 oaks.",
    "So your horse must be as tall as 6 oaks!",
    "  But-ee-hoo! #4 You say your horse is as tall as 5 oaks.",
    "Which part was stretched? Say 1, 3 or 4.",
  ]

  game
}

test "blaming the new boast leaves the tale as it was" {
  var game = disputed()
  expect game.respond(each("4", "#4", "the new one"))
    .has("Told straight, your horse is as tall as 6 oaks.")
  expect game.standing() == [1, 2, 3] and game.dispute is none
}

test "blaming an old boast lets the new one in" {
  var game = disputed()
  expect game.respond(each("1", "number one was stretched"))
    .has("Told straight, your horse is as tall as 2 1/2 barns.")
  expect game.standing() == [2, 3, 4] and game.dispute is none
}

test "a dispute stays open until a part of its chain is named" {
  var game = disputed()
  reply = game.respond(each("2", "99", "0", "1 1/2", "huh", "I am 9 feet tall"))
  expect reply.last() == "Which part was stretched? Say 1, 3 or 4."
  expect game.standing() == [1, 2, 3] and game.dispute is not none
}

test "a second chain against the same boast is yodeled too" {
  var game = game_with(["I weigh a ton", "I weigh 2000 pounds"])
  expect game.respond("I'm 3 tons").last() == "Which part was stretched? Say 1 or 3."
  expect game.respond("1").last() == "Which part was stretched? Say 2 or 3."
  _ = game.respond("2")
  expect game.standing() == [3]
}

test "a thing is only as big as itself" {
  var game = Game(1)
  expect game.respond("a barn is as tall as the barn")
    == ["Everything matches itself. That's no boast."]
  expect game.respond("it is as tall as two barns").last() == "Which part was stretched? Say 1."
}
