// English plurals, as far as it takes to know that "a barn" and "three barns" are about one thing.
// Every function here takes a single word in lower case.

// Each is a singular and its plural, where the rules below would get one of them wrong.
const irregular: List<(Text, Text)> = [
  ("man", "men"),
  ("woman", "women"),
  ("horseman", "horsemen"),
  ("snowman", "snowmen"),
  ("person", "people"),
  ("child", "children"),
  ("ox", "oxen"),
  ("goose", "geese"),
  ("mouse", "mice"),
  ("louse", "lice"),
  ("tooth", "teeth"),
  ("foot", "feet"),
  ("cactus", "cacti"),
  ("wolf", "wolves"),
  ("calf", "calves"),
  ("hoof", "hooves"),
  ("leaf", "leaves"),
  ("loaf", "loaves"),
  ("knife", "knives"),
  ("wife", "wives"),
  ("life", "lives"),
  ("thief", "thieves"),
  ("shelf", "shelves"),
  ("elf", "elves"),
  ("scarf", "scarves"),
  ("potato", "potatoes"),
  ("tomato", "tomatoes"),
  ("tornado", "tornadoes"),
  ("volcano", "volcanoes"),
  ("mosquito", "mosquitoes"),
  ("echo", "echoes"),
  ("hero", "heroes"),
  ("buffalo", "buffaloes"),
  ("emu", "emus"),
  ("gnu", "gnus"),
  ("ski", "skis"),
  ("taxi", "taxis"),
  ("pie", "pies"),
  ("tie", "ties"),
  ("lie", "lies"),
  ("cookie", "cookies"),
  ("prairie", "prairies"),
  ("movie", "movies"),
  ("bus", "buses"),
  ("walrus", "walruses"),
  ("circus", "circuses"),
  ("octopus", "octopuses"),
]

const unchanging: List<Text> = [
  "sheep", "deer", "elk", "moose", "bison", "fish", "catfish", "trout",
]

const singular_in_s: List<Text> = [
  "molasses", "texas", "kansas", "arkansas", "christmas", "canvas", "atlas", "gas", "lens",
]

pub fn is_plural(word: Str) -> Bool {
  if irregular.any(pair => pair.1 == word) { return true }
  has_singular_ending = ["ss", "us", "is", "'s"].any(ending => word.ends_with(ending))
  word.ends_with("s") and not has_singular_ending and not singular_in_s.has(word)
}

pub fn plural(word: Str) -> Text {
  if is_plural(word) or unchanging.has(word) { return word }
  if irregular.first_where(pair => pair.0 == word) is some(pair) { return pair.1 }
  regular_plural(word)
}

fn regular_plural(word: Str) -> Text {
  if ["s", "x", "z", "ch", "sh"].any(ending => word.ends_with(ending)) { return "{word}es" }
  if word.strip_suffix("y") is some(stem) and not ends_in_vowel(stem) { return "{stem}ies" }
  "{word}s"
}

fn ends_in_vowel(word: Str) -> Bool { word.bytes.last() is some(last) and "aeiou".has(last) }

// This is a guess, so it's only used for wording. `key` decides what's the same thing.
pub fn singular(word: Str) -> Text {
  if irregular.first_where(pair => pair.1 == word) is some(pair) { return pair.0 }
  if not is_plural(word) or word.size < 3 { return word }
  if word.strip_suffix("ies") is some(stem) { return "{stem}y" }
  adds_es = ["sses", "xes", "ches", "shes"].any(ending => word.ends_with(ending))
  word.trim_suffix(if adds_es { "es" } else { "s" })
}

// Returns the same text for a noun and its plural. It goes by the plural, since dropping endings
// would make one thing of "pines" and "pins".
pub fn key(word: Str) -> Text {
  if irregular.first_where(pair => pair.1 == word) is some(pair) { return regular_plural(pair.0) }
  if is_plural(word) { word } else { regular_plural(word) }
}
