// Checks which words make an owner, and that a name means the same whether or not it owns anything.
import ./hearing { outcome, places }

fn played(line: Str) -> Text { outcome(line).map(reply => reply.join("\n")).join("\n") }

test "wherever a name goes, a word with a dropped letter is a word like any other" {
  place = each(places.lines() + ["* is twice as tall as his tail", "* are 3 feet tall"])
  for (name, word) in [
    ("* Blue", "Ol"),
    ("my * bronco", "buckin"),
    ("my * BRONCO", "BUCKIN"),
    ("three * broncos", "buckin"),
    ("Bill's * mule's ear", "lil"),
    ("* Blue's height", "Ol"),
  ] {
    line = place.replace("*", name)
    expect played(line.replace("*", "{word}'"))
      == played(line.replace("*", "{word}qq")).replace("qq", "'")
  }
}

test "after an s, a final apostrophe makes an owner" {
  place = each(places.lines())
  for name in ["my cows* trough", "James* hat", "THE COWS* TROUGH", "three cows* trough"] {
    line = place.replace("*", name)
    expect outcome(line.replace("*", "'")) == outcome(line.replace("*", "'s"))
  }
}
