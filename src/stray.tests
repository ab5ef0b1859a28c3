// Checks that a word that's passed over changes nothing.
import ./game { Game }
import ./helpers { filled, frames, is_understood, outcome, places, trimmings }

expect is_understood(filled(each(frames.lines())))

test "a stray word on either side of the verb changes nothing" {
  frame = each(frames.lines())
  plain = outcome(filled(frame))
  for stray in "only just also still now really actually sure always even easily".words() {
    expect outcome(filled(frame, stray)) == plain
  }

  for at in 0..frame.size {
    if frame[at] != '*' { continue }
    expect outcome(filled("{frame[..at]}, Really only,{frame[at + 1..]}")) == plain
  }
}

test "nor does a final \"too\", or a word on how things are stacked" {
  frame = each(frames.lines())
  plain = outcome(filled(frame))
  for stack in ["stacked", "piled"] {
    for how in ["", "up", "on top of each other"] {
      expect outcome(filled(frame, "still", "{stack} {how}") + ", too!") == plain
    }
  }
}

test "a stray word stays if there's no name without it" {
  (said, name) = each(
    ("My still", "your still"),
    ("A still", "a still"),
    ("The only", "the only"),
    ("Still", "Still"),
    ("One still", "a still"),
    ("This still", "This still"),
    ("Bill's still", "Bill's still"),
    ("Even Steven", "Even Steven"),
    ("Stacked", "Stacked"),
  )

  var game = Game(1)
  expect game.respond("{said} weighs 3 tons").has("#1 You say {name} weighs 3 tons.")
  expect game.respond("How heavy is {name.replace("your", "my")}?")
    == ["By my figures, {name} weighs 3 tons."]
}

test "\"own\" after \"his\" or its like changes nothing" {
  place = each(places.lines())
  for owner in ["his", "her", "its", "Their"] {
    for owned in ["", "hat", "height"] {
      expect outcome(place.replace("*", "{owner} own {owned}"))
        == outcome(place.replace("*", "{owner} {owned}"))
    }
  }
}

expect outcome("My own hat weighs a ton")[0].has("#3 You say your own hat weighs 1 ton.")
expect outcome("I am as tall as her, own it")[0] == [trimmings]

test "a verb at the end of a comparison changes nothing" {
  line = each(
    "My dog is as tall as I",
    "My dog is 3 times taller than you",
    "My dog is shorter than he",
    "My dog weighs more than three cows",
    "My dog weighs at most half as much as my still",
    "My dog runs no faster than his fleas",
  )

  expect is_understood(line)
  for ending in ["am", "is", "are", "do", "DOES", "really is", "is now", "does, too"] {
    expect outcome("{line} {ending}") == outcome(line)
  }
}

expect outcome("Bo weighs as much as {each("my does", "my does do")}")[0]
  .has("#3 You say Bo weighs as much as your does.")
