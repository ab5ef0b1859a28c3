// Checks where a name ends, which words can't be in one, and which names are one thing.
import ./game { Game }
import ./helpers {
  check_refused, filled, frames, is_disputed, is_understood, outcome, places, trimmings, who,
}

test "wherever a name goes, it doesn't run across a comma or hold \"I\"" {
  place = each(places.lines())
  for name in [
    "my mule, partner",
    "listen, my mule",
    "my mule , partner",
    "my mule ,partner",
    "my mule,partner",
    "my \"mule\", partner",
    "the mule I ride",
    "a mule I've got",
  ] {
    check_refused(place.replace("*", name), trimmings)
  }
}

expect outcome("No, my horse weighs 3 tons")[0] == [trimmings]

test "a comma or a pointing word that does no harm is let be" {
  (said, plain) = each(
    ("Well, now, I reckon, my mule, weighs, 3 tons,", "my mule weighs 3 tons"),
    ("My mule is 6 feet, 3 inches tall", "My mule is 6 feet 3 inches tall"),
    ("I reckon that my mule weighs 3 tons", "my mule weighs 3 tons"),
    ("That tower is 3 feet tall", "tower is 3 feet tall"),
    ("I swear that, towers are 3 feet tall", "towers are 3 feet tall"),
    ("That still weighs 3 tons", "still weighs 3 tons"),
    ("My mule is as tall as one mine", "My mule is as tall as a mine"),
  )

  expect is_understood(said) and outcome(said) == outcome(plain)
}

expect is_understood(
  each("I weigh as much as a 1,000 pound bull", "My mine is as tall as I", "This mule weighs a ton")
)

test "there are no \"barns Honests\"" {
  check_refused("My horse is as tall as three barns. Honest!", trimmings)
}

test "the end of a sentence is answered as a comma would be, wherever it comes" {
  parts = filled(each(frames.lines())).words().map(word => copy word)
  for at in 1..parts.size {
    line = "{parts[..at].join(" ")}* {parts[at..].join(" ")}"
    with_comma = outcome(line.replace("*", ","))
    for mark in ["!", "?", ";"] { expect outcome(line.replace("*", mark)) == with_comma }
    is_initial = parts[at - 1].lower_ascii() is "a" | "i"
    expect outcome(line.replace("*", "."))
      == if is_initial { outcome(line.replace("*", "")) } else { with_comma }
  }
}

test "wherever a name goes, it doesn't run across the end of a sentence" {
  place = each(places.lines())
  for name in [
    "my mule. Honest",
    "my mule... honest",
    "my \"mule.\" Honest",
    "my (mule)? Honest",
    "Honest! My mule",
    "my mule; honest",
    "Mr! Smith",
    "John B.; Stetson",
    "Route 6. Honest",
    "a 6 foot. Pine",
    "a 6 metre. Pine",
    "her. Own up",
  ] {
    check_refused(place.replace("*", name), trimmings)
  }
}

test "wherever a name goes, a full stop after a short form changes nothing" {
  place = each(places.lines())
  for name in ["U.S* Grant", "John B* Stetson", "j* r* Ewing", "É* Zola", "MR* Smith's mule"] {
    line = place.replace("*", name)
    expect outcome(line.replace("*", ".")) == outcome(line.replace("*", ""))
  }
}

test "each title and each unit's short form may have a full stop" {
  var names = "Mr Mrs Ms Dr St Mt Jr".words().map(title => "{title}* Smith")
  for unit in "mi yd ft in km m cm lb lbs oz kg g mph kph km/h ft/s hr hrs min mins sec secs".words() {
    for gap in [" ", "-", ""] { names.push("a 6.5{gap}{unit}* zorp") }
  }

  line = "Bo is as tall as {each(names)}"
  expect is_understood(line.replace("*", "."))
  expect outcome(line.replace("*", ".")) == outcome(line.replace("*", ""))
}

expect outcome("I am as tall as the barn we sleep in. Honest")[0] == [trimmings]

test "wherever a name goes, a word that only points isn't one" {
  check_refused(each(places.lines()).replace("*", each("mine", "yours", "this", "That")), who)
}

test "the roof of my barn isn't on the jackalope's" {
  expect outcome("The roof of my barn weighs a ton")[0]
    .has("#3 You say the roof of your barn weighs 1 ton.")
}

test "wherever a name goes, a word that points is heard from the player's side" {
  place = each(places.lines())
  for own in ["himself", "herself", "itself", "themselves"] {
    check_refused(place.replace("*", own), who)
  }

  for (said, answered) in [
    ("the roof of my barn", "the roof of your barn"),
    ("the roof of our barn", "the roof of your barn"),
    ("the tip of your ear", "the tip of my ear"),
    ("the statue of me", "the statue of you"),
    ("the statue of you", "the statue of me"),
    ("the friend of mine", "the friend of yours"),
    ("the friend of yours", "the friend of mine"),
    ("the wagon of mine", "the wagon of yours"),
    ("the gold mine", "the gold mine"),
  ] {
    expect outcome(place.replace("*", said))[0].join("\n")
      == outcome(place.replace("*", "the zorp"))[0].join("\n").replace("the zorp", answered)
  }
}

expect is_disputed(["A statue of me weighs a ton", "3 statues of me weigh a ton"])

expect outcome("A thank you note weighs a ton")[0].has("#3 You say a thank you note weighs 1 ton.")

test "\"that tower\" is one thing on either side of the verb" {
  expect is_disputed([
    "That tower is 30 feet tall",
    "I am as tall as that tower",
    "I am 6 feet tall",
  ])
}

test "wherever a name goes, \"that\" is as good as \"the\"" {
  place = each(places.lines())
  replies = ["that tower", "the tower"].map(name => {
    var game = Game(1)
    for boast in ["is 3 feet tall", "weighs a ton", "goes 1 mph"] {
      _ = game.respond("A tower {boast}")
    }

    game.respond(place.replace("*", name)).join("\n").replace(name, "tower")
  })

  expect replies[0] == replies[1]
}

test "Mary isn't Marie, but firemen are each a fireman" {
  expect not is_disputed(["Mary is 5 feet tall", "Marie is 6 feet tall"])
  expect is_disputed(["A fireman weighs 200 pounds", "3 firemen weigh a ton"])
}
