fn words_of(text: Str) -> List<Text> { text.words().map(word => copy word) }
fn named(text: Str) -> Thing { Thing.named(words_of(text)) else panic("it's a name") }

test "the jackalope says a name from its own side" {
  (said, answered) = each(
    ("My horse", "your horse"),
    ("your aunt's hat", "my aunt's hat"),
    ("I", "you"),
    ("you", "I"),
    ("the jackalope's ears", "my ears"),
    ("Pecos Bill", "Pecos Bill"),
    ("An oak", "an oak"),
    ("my boots' shine", "your boots' shine"),
  )

  expect named(said).name == answered
}

test "articles, capitals and plurals don't make another thing" {
  bale = Thing.counted(words_of("bales of hay"))
  expect (bale.name, bale.plural) == ("a bale of hay", "bales of hay")
  expect named(each("a bale of hay", "The Bale of HAY", "bales of hay", "bale of hay")).key
    == bale.key
  expect named("the barn's roof").key == named("barns' roofs").key
}

test "an owner does make another thing" {
  names = ["a horse", "my horse", "your horse", "Bill's horse", "my horse's breakfast", "me", "you"]
  expect Set.of(names.map(name => named(name).key)).size == names.size
}

expect named("my horse's breakfast") == named("my horse").owning(["breakfast"])
expect named("my boots").person == :plural and named("James").person == :singular
expect Thing.named([]) is none and Thing.named(["the"]) is none

test "a pronoun stands for the topic" {
  horse = named("my horse")
  expect Thing.named(["He"], Topic(horse)) == horse and Thing.named(["he"]) is none
  expect Thing.named(["his", "ear's", "tip"], Topic(horse)) == named("my horse's ear's tip")
}

expect named(each("my old horse", "Bill's horses")).is_a("horse")
expect not named(each("the tail of a horse", "a herd of horses", "my horse's hat")).is_a("horse")
