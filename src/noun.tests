test "a noun and its plural have one key, and each gives the other" {
  (one, many) = each(
    ("barn", "barns"),
    ("horse", "horses"),
    ("pony", "ponies"),
    ("donkey", "donkeys"),
    ("box", "boxes"),
    ("ranch", "ranches"),
    ("glass", "glasses"),
    ("bus", "buses"),
    ("cactus", "cacti"),
    ("ox", "oxen"),
    ("wolf", "wolves"),
    ("sheep", "sheep"),
    ("pie", "pies"),
    ("tornado", "tornadoes"),
    ("rodeo", "rodeos"),
    ("emu", "emus"),
    ("mesa", "mesas"),
  )

  expect key(one) == key(many) and plural(one) == many and singular(many) == one
}

expect key("cactuses") == key("cacti") and key("tornados") == key("tornadoes")
expect key("brownie") == key("brownies") and key("texas") == key("texases")
expect key("pines") != key("pins") and key("planes") != key("plans")
expect not is_plural("molasses") and not is_plural("grass")
