// English plurals, as far as it takes to know that "a barn" and "three barns" are about one thing.
// Every function here takes a single word in lower case.

// Each is a singular and its plural, where the rules below would get one of them wrong.
const irregular: List<(Text, Text)> = [
  ("man", "men"),
  ("woman", "women"),
  ("horseman", "horsemen"),
  ("snowman", "snowmen"),
  ("fireman", "firemen"),
  ("lawman", "lawmen"),
  ("cattleman", "cattlemen"),
  ("gentleman", "gentlemen"),
  ("fisherman", "fishermen"),
  ("foreman", "foremen"),
  ("person", "people"),
  ("child", "children"),
  ("ox", "oxen"),
  ("goose", "geese"),
  ("mouse", "mice"),
  ("louse", "lice"),
  ("tooth", "teeth"),
  ("foot", "feet"),
  ("cactus", "cacti"),
  ("wolf", "wolves"),
  ("werewolf", "werewolves"),
  ("calf", "calves"),
  ("hoof", "hooves"),
  ("leaf", "leaves"),
  ("loaf", "loaves"),
  ("knife", "knives"),
  ("wife", "wives"),
  ("life", "lives"),
  ("thief", "thieves"),
  ("shelf", "shelves"),
  ("elf", "elves"),
  ("scarf", "scarves"),
  ("potato", "potatoes"),
  ("tomato", "tomatoes"),
  ("tornado", "tornadoes"),
  ("volcano", "volcanoes"),
  ("mosquito", "mosquitoes"),
  ("echo", "echoes"),
  ("hero", "heroes"),
  ("buffalo", "buffaloes"),
  ("emu", "emus"),
  ("gnu", "gnus"),
  ("ski", "skis"),
  ("taxi", "taxis"),
  ("bayou", "bayous"),
  ("chili", "chilis"),
  ("kiwi", "kiwis"),
]

const unchanging: List<Text> = [
  "sheep", "deer", "elk", "moose", "bison", "fish", "catfish", "trout",
]

const singular_in_s: List<Text> = [
  "molasses", "texas", "kansas", "arkansas", "christmas", "canvas", "atlas", "gas", "lens", "iris",
  "mantis", "trellis", "metropolis", "rhinoceros",
]

// Each just adds an s, though its plural looks like that of "pony", "ranch" or "walrus".
const singular_in_e = """
    pie tie lie die cookie prairie movie brownie collie dogie doggie magpie necktie auntie birdie
    calorie rookie zombie genie pixie eyrie hoodie smoothie goalie hippie sweetie weenie
    ache headache toothache bellyache heartache mustache moustache avalanche cache niche quiche
    axe pickaxe posse crevasse use fuse muse ruse excuse cayuse recluse
    """

pub fn is_plural(word: Str) -> Bool {
  if irregular.any(pair => pair.1 == word) { return true }
  has_singular_ending = ["ss", "us", "is", "'s"].any(ending => word.ends_with(ending))
  word.ends_with("s") and not has_singular_ending and not singular_in_s.has(word)
}

pub fn plural(word: Str) -> Text {
  if is_plural(word) or unchanging.has(word) { return word }
  if irregular.first_where(pair => pair.0 == word) is some(pair) { return pair.1 }
  if ["s", "x", "z", "ch", "sh"].any(ending => word.ends_with(ending)) { return "{word}es" }
  if word.strip_suffix("y") is some(stem) and not ends_in_vowel(stem) { return "{stem}ies" }
  "{word}s"
}

fn ends_in_vowel(word: Str) -> Bool { word.bytes.last() is some(last) and "aeiou".has(last) }

// A plural's ending can have come from two words, so this guesses the commoner.
pub fn singular(word: Str) -> Text {
  // A thing goes by its singular, so Mary is never taken for Marie.
  claim if not is_plural(word) { result == word }

  if not is_plural(word) or word.size < 3 { return word }
  if irregular.first_where(pair => pair.1 == word) is some(pair) { return pair.0 }
  without_s = word.trim_suffix("s")
  if singular_in_e.words().has(without_s) { return without_s }
  if word.strip_suffix("ies") is some(stem) { return "{stem}y" }
  if word.strip_suffix("es") is some(stem) and adds_es(stem) { stem } else { without_s }
}

// True of "box" and "walrus", but not of the "hous" in "houses".
fn adds_es(stem: Str) -> Bool {
  if stem.ends_with("ous") or stem.ends_with("aus") { return false }
  singular_in_s.has(stem)
    or ["ss", "us", "x", "tz", "zz", "ch", "sh"].any(ending => stem.ends_with(ending))
}
