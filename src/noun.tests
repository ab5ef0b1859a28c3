test "a noun and its plural each give the other" {
  (one, many) = each(
    ("barn", "barns"),
    ("horse", "horses"),
    ("pony", "ponies"),
    ("donkey", "donkeys"),
    ("box", "boxes"),
    ("ranch", "ranches"),
    ("glass", "glasses"),
    ("bus", "buses"),
    ("cactus", "cacti"),
    ("ox", "oxen"),
    ("wolf", "wolves"),
    ("sheep", "sheep"),
    ("pie", "pies"),
    ("tornado", "tornadoes"),
    ("rodeo", "rodeos"),
    ("emu", "emus"),
    ("mesa", "mesas"),
  )

  expect singular(one) == one and plural(one) == many and singular(many) == one
}

expect singular("cactuses") == singular("cacti") and singular("tornados") == singular("tornadoes")
expect singular("brownie") == singular("brownies") and singular("texas") == singular("texases")
expect singular("pines") != singular("pins") and singular("planes") != singular("plans")
expect not is_plural("molasses") and not is_plural("grass")

test "no two singulars are made one, however they end" {
  var words: List<Text> = ["b"], longest: List<Text> = ["b"]
  for _ in 0..3 {
    longest = longest.flat_map(word => "acehiosuxyz".char_list().map(letter => "{word}{letter}"))
    words += longest
  }

  singulars = words.filter(word => not is_plural(word))
  expect Set.of(singulars.map(word => singular(word))).size == singulars.size
}

test "each kind of ending leads back to its singular" {
  for pair in """
      collie/collies dogie/dogies magpie/magpies necktie/neckties city/cities puppy/puppies
      mustache/mustaches avalanche/avalanches headache/headaches coach/coaches stomach/stomachs
      posse/posses boss/bosses axe/axes pickaxe/pickaxes tax/taxes waltz/waltzes breeze/breezes
      house/houses pause/pauses fuse/fuses cayuse/cayuses hippopotamus/hippopotamuses
      tortoise/tortoises iris/irises canvas/canvases lens/lenses rose/roses canoe/canoes
      lawman/lawmen cattleman/cattlemen bayou/bayous chili/chilis werewolf/werewolves
      """.words() {
    (one, some(many)) = pair.cut('/') else panic("each has both forms")
    expect singular(one) == one and singular(many) == one
  }
}
