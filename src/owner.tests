// Checks which words make an owner, and that a name means the same whether or not it owns anything.
import ./helpers { heard, outcome, places }

fn played(line: Str) -> Text { outcome(line).map(reply => reply.join("\n")).join("\n") }

test "wherever a name goes, a word with a dropped letter is a word like any other" {
  place = each(places.lines() + ["* is twice as tall as his tail", "* are 3 feet tall"])
  for (name, word) in [
    ("* Blue", "Ol"),
    ("my * bronco", "buckin"),
    ("my * BRONCO", "BUCKIN"),
    ("three * broncos", "buckin"),
    ("Bill's * mule's ear", "lil"),
    ("* Blue's height", "Ol"),
  ] {
    line = place.replace("*", name)
    expect played(line.replace("*", "{word}'"))
      == played(line.replace("*", "{word}qq")).replace("qq", "'")
  }
}

test "after an s, a final apostrophe makes an owner" {
  place = each(places.lines())
  for name in ["my cows* trough", "James* hat", "THE COWS* TROUGH", "three cows* trough"] {
    line = place.replace("*", name)
    expect outcome(line.replace("*", "'")) == outcome(line.replace("*", "'s"))
  }
}

// Returns what a line comes to, whichever words it's echoed in.
fn gist(line: Str) -> Text {
  boast = heard(line)
  keys = boast.things().map(thing => copy thing.key).join(" | ")
  "{boast.measure().name} {boast.relation.words} {boast.equation().ratio}: {keys}"
}

const names = """
    Bill
    Ol' Blue
    my darlin'
    a horse
    a quarter horse
    a third grader
    a half brother
    a twenty-fifth cousin
    my quarter horse
    two horses
    two quarter horses
    2 quarter horses
    twenty five fifth graders
    three half brothers
    a dozen quarter horses
    half a quarter horse
    a quarter of a horse
    a third my horse
    a third this horse
    two of my quarter horses
    a half ton bull
    a thousand pound bull
    """

fn possessive(name: Str) -> Text {
  if name.ends_with("s") { "{name}'" } else { "{name.trim_suffix("'")}'s" }
}

test "a name has the same count and is the same thing when it owns something" {
  name = each(names.lines())
  for place in [
    "* weighs 40 pounds",
    "The height of * is 2 feet",
    "My mule is twice as tall as *",
    "My mule weighs more than *",
    "My mule climbs * in a minute",
    "Is * over 2 feet tall?",
    "Does my mule weigh as much as *?",
  ] {
    expect gist(place.replace("*", "{possessive(name)} saddle")).replace("\tsaddle", "")
      == gist(place.replace("*", name))
  }
}

test "so it is when it owns a measure" {
  name = each(names.lines())
  for (place, plain) in [
    ("* height is 2 feet", "* is 2 feet tall"),
    ("My mule is * height", "My mule is as tall as *"),
    ("My mule is twice * height", "My mule is twice as tall as *"),
    ("My mule is at least * height", "My mule is at least as tall as *"),
    ("My mule is taller than * height", "My mule is taller than *"),
    ("My mule weighs * weight", "My mule weighs as much as *"),
    ("My mule runs at * speed", "My mule runs as fast as *"),
    ("Is my mule over * height?", "My mule is taller than *"),
  ] {
    expect gist(place.replace("*", possessive(name))) == gist(plain.replace("*", name))
  }

  // With no article to mark the gap, a question's subject would take the "Ol'".
  if name != "Ol' Blue" {
    expect gist("Is my mule {possessive(name)} height?") == gist("My mule is as tall as {name}")
  }
}

test "but a part before a capitalized owner's measure is a part of that measure" {
  (part, owner) =
    (each("a third", "a quarter", "a half"), each("Bill's", "Ol' Blue's", "Bill's hat's"))
  for place in ["My dog is *", "My dog is taller than *", "* is 2 feet", "Is my dog *?"] {
    expect gist(place.replace("*", "{part} {owner} height"))
      == gist(place.replace("*", "{part} of {owner} height"))
  }
}

expect gist("MY DOG IS A THIRD BILL'S HEIGHT") == gist("My dog is a third as tall as Bill")

expect gist("My dog is a third this horse's height")
  == gist("My dog is a third as tall as this horse")

expect gist("A Quarter Horse's height is 5 feet") == gist("A quarter horse is 5 feet tall")
expect heard("A third Bill's hat weighs 2 pounds").stated() == "a third Bill's hat weighs 2 pounds"

expect heard("Bo is three two ton bulls' weight").stated()
  == "Bo weighs 3 times as much as two ton bulls"

expect heard("Bo is a third my height").stated() == "Bo is 1/3 as tall as you"

test "an owner is echoed the same, whatever it owns and whichever verb follows" {
  owner = each("Bill's", "Pecos Bill's", "McCoy's", "Ol' Blue's", "Bill's mule's", "BILL's", "pa's")
  for rest in [
    "boot is 2 feet tall",
    "boots are 2 feet tall",
    "boots were taller than a barn",
    "boots stand 2 feet tall",
    "boots weigh a ton",
    "mules go 3 mph",
    "mules run 3 mph",
    "mules can run 3 mph",
    "naps last a day",
    "naps take a day",
  ] {
    expect heard("{owner} {rest}").subject.name == "{owner} {rest.cut(' ').0}"
  }
}

expect heard("Bill's boots weigh as much as his hat").stated().ends_with(" as Bill's hat")
expect heard("Boots of Bill's are 2 feet tall").stated() == "boots of Bill's are 2 feet tall"
