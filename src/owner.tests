// Checks which words make an owner, that a name means the same whether or not it owns anything, and
// who "his" and other pronouns mean.
import ./game { Game }
import ./helpers {
  check_refused, heard, is_disputed, is_understood, missed, outcome, places, trimmings, which, who,
}

fn played(line: Str) -> Text { outcome(line).map(reply => reply.join("\n")).join("\n") }

test "wherever a name goes, a word with a dropped letter is a word like any other" {
  place = each(places.lines() + ["* is twice as tall as his tail", "* are 3 feet tall"])
  for (name, word) in [
    ("* Blue", "Ol"),
    ("my * bronco", "buckin"),
    ("my * BRONCO", "BUCKIN"),
    ("three * broncos", "buckin"),
    ("Bill's * mule's ear", "lil"),
    ("* Blue's height", "Ol"),
  ] {
    line = place.replace("*", name)
    expect played(line.replace("*", "{word}'"))
      == played(line.replace("*", "{word}qq")).replace("qq", "'")
  }
}

test "after an s, a final apostrophe makes an owner" {
  place = each(places.lines())
  for name in ["my cows* trough", "James* hat", "THE COWS* TROUGH", "three cows* trough"] {
    line = place.replace("*", name)
    expect outcome(line.replace("*", "'")) == outcome(line.replace("*", "'s"))
  }
}

// Returns what a line comes to, whichever words it's echoed in.
fn gist(line: Str) -> Text {
  boast = heard(line)
  keys = boast.things().map(thing => copy thing.key).join(" | ")
  "{boast.measure().name} {boast.relation.words} {boast.equation().ratio}: {keys}"
}

const names = """
    Bill
    Ol' Blue
    my darlin'
    a horse
    a quarter horse
    a third grader
    a half brother
    a twenty-fifth cousin
    my quarter horse
    two horses
    two quarter horses
    2 quarter horses
    twenty five fifth graders
    three half brothers
    a dozen quarter horses
    half a quarter horse
    a quarter of a horse
    a third my horse
    a third this horse
    two of my quarter horses
    a half ton bull
    a thousand pound bull
    """

fn possessive(name: Str) -> Text {
  if name.ends_with("s") { "{name}'" } else { "{name.trim_suffix("'")}'s" }
}

test "a name has the same count and is the same thing when it owns something" {
  name = each(names.lines())
  for place in [
    "* weighs 40 pounds",
    "The height of * is 2 feet",
    "My mule is twice as tall as *",
    "My mule weighs more than *",
    "My mule climbs * in a minute",
    "Is * over 2 feet tall?",
    "Does my mule weigh as much as *?",
  ] {
    expect gist(place.replace("*", "{possessive(name)} saddle")).replace("\tsaddle", "")
      == gist(place.replace("*", name))
  }
}

test "so it is when it owns a measure" {
  name = each(names.lines())
  for (place, plain) in [
    ("* height is 2 feet", "* is 2 feet tall"),
    ("My mule is * height", "My mule is as tall as *"),
    ("My mule is twice * height", "My mule is twice as tall as *"),
    ("My mule is at least * height", "My mule is at least as tall as *"),
    ("My mule is taller than * height", "My mule is taller than *"),
    ("My mule weighs * weight", "My mule weighs as much as *"),
    ("My mule runs at * speed", "My mule runs as fast as *"),
    ("Is my mule over * height?", "My mule is taller than *"),
  ] {
    expect gist(place.replace("*", possessive(name))) == gist(plain.replace("*", name))
  }

  // With no article to mark the gap, a question's subject would take the "Ol'".
  if name != "Ol' Blue" {
    expect gist("Is my mule {possessive(name)} height?") == gist("My mule is as tall as {name}")
  }
}

test "but a part before a capitalized owner's measure is a part of that measure" {
  (part, owner) =
    (each("a third", "a quarter", "a half"), each("Bill's", "Ol' Blue's", "Bill's hat's"))
  for place in ["My dog is *", "My dog is taller than *", "* is 2 feet", "Is my dog *?"] {
    expect gist(place.replace("*", "{part} {owner} height"))
      == gist(place.replace("*", "{part} of {owner} height"))
  }
}

expect gist("MY DOG IS A THIRD BILL'S HEIGHT") == gist("My dog is a third as tall as Bill")

expect gist("My dog is a third this horse's height")
  == gist("My dog is a third as tall as this horse")

expect gist("A Quarter Horse's height is 5 feet") == gist("A quarter horse is 5 feet tall")
expect heard("A third Bill's hat weighs 2 pounds").stated() == "a third Bill's hat weighs 2 pounds"

expect heard("Bo is three two ton bulls' weight").stated()
  == "Bo weighs 3 times as much as two ton bulls"

expect heard("Bo is a third my height").stated() == "Bo is 1/3 as tall as you"

test "an owner is echoed the same, whatever it owns and whichever verb follows" {
  owner = each("Bill's", "Pecos Bill's", "McCoy's", "Ol' Blue's", "Bill's mule's", "BILL's", "pa's")
  for rest in [
    "boot is 2 feet tall",
    "boots are 2 feet tall",
    "boots were taller than a barn",
    "boots stand 2 feet tall",
    "boots weigh a ton",
    "mules go 3 mph",
    "mules run 3 mph",
    "mules can run 3 mph",
    "naps last a day",
    "naps take a day",
  ] {
    expect heard("{owner} {rest}").subject.name == "{owner} {rest.cut(' ').0}"
  }
}

expect heard("Bill's boots weigh as much as his hat").stated().ends_with(" as Bill's hat")
expect heard("Boots of Bill's are 2 feet tall").stated() == "boots of Bill's are 2 feet tall"

test "an article owns nothing" {
  article = each("a", "an", "the", "that", "my", "our", "your", "his", "its", "their")
  check_refused("{article}'s horse is as tall as a barn", missed)

  line = "{article}' a is as tall as a barn"
  if article.ends_with("s") {
    check_refused(line, missed)
  } else {
    expect outcome(line)[0].has("#3 You say {line}.")
  }
}

// Each has a star for an owner.
const owned_places = """
    weighs ten times as much as * saddle
    stands 3 times taller than * hat's brim
    is half the height of * hat
    is twice * hat's weight
    weighs as much as two of * boots
    weighs half * saddle
    climbs * tree in 2 minutes
    covers twice * height in a second
    takes an hour for every ton of * saddle
    weighs a ton for every foot of * height
    """

// Expects the same game whether the star is a pronoun or the owner's name.
fn check_owner(line: Str, owner: Str) {
  expect is_understood(line.replace("*", owner))
  named = outcome(line.replace("*", owner))
  for pronoun in ["his", "her", "its", "Their"] {
    expect outcome(line.replace("*", pronoun)) == named
  }
}

test "after the verb, \"his\" is as good as naming the subject, up to its first owner" {
  (subject, owner) = each(
    ("Bill", "Bill's"),
    ("Well, I reckon Bill really", "Bill's"),
    ("My mule", "my mule's"),
    ("Your aunt", "your aunt's"),
    ("My mules", "my mules'"),
    ("The jackalope", "your"),
    ("Bill's belt", "Bill's"),
    ("My mule's left ear's tip", "my mule's"),
    ("The cowboys' wagon", "the cowboys'"),
    ("The jackalope's ear", "your"),
    ("A two ton bull's horn", "a two ton bull's"),
  )

  for place in owned_places.lines() { check_owner("{subject} {place}", owner) }
}

test "so it is where the subject is counted, or its measure is named" {
  (line, owner) = each(
    ("Ten cows weigh as much as * barn", "a cow's"),
    ("Two of Bill's mules weigh as much as * barn", "Bill's"),
    ("Bill's height is twice * hat's height", "Bill's"),
    ("Twice Bill's belt's height is the height of * hat", "Bill's"),
    ("The weight of Bill's belt is half * weight", "Bill's"),
    ("A barn's shadow is 3 times * height", "a barn's"),
    ("A thousand pound bull's horn weighs as much as * hat", "a thousand pound bull's"),
    ("A two ton bull's shadow is 3 times * height", "a two ton bull's"),
  )

  check_owner(line, owner)
}

test "it's the last boast's subject after \"I\", \"you\" or another pronoun" {
  subject = each("I", "You", "He", "His belt", "Her mule's ear")
  for place in owned_places.lines() { check_owner("{subject} {place}", "my horse's") }
}

test "so it is after their measures, and where a thing would be compared with itself" {
  line = each(
    "My height is twice * hat's height",
    "The height of his belt is twice the height of * hat",
    "Two of his mules weigh as much as * barn",
    "My dog is twice * height",
    "My dog's weight is * weight",
    "Bill's hat is twice as tall as * hat",
    "My dog is 2 feet tall for every foot of * height",
  )

  check_owner(line, "my horse's")
}

test "a lone pronoun is still the last boast's subject" {
  line = each("Bill's belt is twice as tall as *", "Bill climbs * in 2 minutes")
  expect outcome(line.replace("*", each("him", "her", "it", "them")))
    == outcome(line.replace("*", "my horse"))
}

test "a pronoun stands for all of the last boast's subject, and not its first owner" {
  expect is_disputed([
    "Bill's horse's saddle weighs a ton",
    "Bill's horse's hat weighs a ton",
    "Bill's horse weighs a ton",
    "{each("He", "His hat")} weighs twice as much as his saddle",
  ])
}

test "a first boast is asked for a name only if it needs an earlier subject" {
  (said, answer) = each(
    ("Bill is twice as tall as his hat", "#1 You say Bill is twice as tall as Bill's hat."),
    ("Listen, Bill is twice as tall as his hat", trimmings),
    ("Bill is twice his height", who),
    ("Bill is twice as tall as her", who),
    ("I am twice as tall as his hat", who),
    ("His belt is twice as tall as his hat", who),
  )

  var game = Game(1)
  expect game.respond(said).has(answer)
}

test "\"himself\" isn't the subject of the boast before" {
  check_refused("My dog is twice as tall as himself", who)
}

test "\"half of it\" means what \"half of him\" does" {
  line = each(
    "My cat is as tall as half of *",
    "My cat weighs half *",
    "My cat is a third of * tall",
    "My cat climbs two of * in a minute",
    "My cat is the height of 3 times *",
    "Half of * is 9 feet tall",
  )

  expect is_understood(line.replace("*", "it"))
  expect outcome(line.replace("*", "it")) == outcome(line.replace("*", "him"))

  var game = Game(1)
  expect game.respond(line.replace("*", "it")) == [who]
}

test "wherever a name goes, it holds no pronoun after its first word" {
  place = each(places.lines())
  for name in [
    "the top of *",
    "the top of * hat",
    "a cowboy on * horse",
    "cowboys on * horses",
    "Bill's picture of * mule",
    "the friend of * mule's ear",
  ] {
    expect outcome(place.replace("*", name.replace("*", "Bo")))[0] != [who]
    for pronoun in "his her its their him it them HIS It".words() {
      check_refused(place.replace("*", name.replace("*", pronoun)), who)
    }
  }
}

test "nor is such a name read some other way" {
  check_refused(
    each(
      "The man who rides his horse runs 60 miles an hour",
      "A friend of his still weighs a ton",
      "The top of it's hat is 7 feet high",
      "How tall is the cowboy in his saddle",
      "How tall is my horse in tops of his hat",
    ),
    who,
  )
}

test "a measure or a count in front of \"his\" is no part of the name" {
  line = each(
    "The height of his hat is 2 feet",
    "Two of his horses weigh a ton",
    "I weigh as much as two of his horses",
    "I am twice the height of his hat",
    "What is the height of his hat",
  )

  expect outcome(line) == outcome(line.replace("his", "my horse's"))
}

expect outcome("How much do two of his horses weigh")[0][0].starts_with("I can't work that out")
expect is_understood(each("I am twice as tall as him", "I weigh half of it"))

test "a line with more wrong than a pronoun is told that first" {
  (said, answer) = each(
    ("Listen, his hat is 3 feet tall", trimmings),
    ("I am as tall as a barn and his hat is 3 feet tall", missed),
    ("My dog is twice his size", missed),
    ("The height of his hat weighs 3 tons", which),
  )

  check_refused(said, answer)
}
