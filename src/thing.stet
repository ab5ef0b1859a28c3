// The things that boasts are about, and how the jackalope says their names.
import unicode
import ./noun
import ./small_words { determiners, is_among, lone_pronouns, possessives }

// Which form of a verb goes with a name.
pub type Person = singular | plural | player | jackalope

// Two names for one thing have the same `key`. The name is in the jackalope's words, so the
// player's "my horse" is "your horse". A kind of thing can be counted, and so has a `plural`.
// A key's parts are set off by tabs, which no word contains. `has_size` is true of "a 100 foot
// pine". `first_owner` is Bill for "Bill's belt's buckle", and none for "my horse".
pub data Thing {
  key: Text,
  name: Text,
  person: Person = :singular,
  plural: Text? = none,
  has_size: Bool = false,
  first_owner: Frozen<Thing>? = none,
}

// Who is meant by a pronoun that stands alone, and by one like "his" before a word.
pub data Topic { him: Thing?, his: Thing? }

pub fn Topic.new(last_subject: Thing?) -> Topic {
  meant = last_subject.map(thing => thing.as_one_part())
  Topic { him: meant, his: meant }
}

pub const player = Thing { key: "\tplayer", name: "you", person: :player }
pub const jackalope = Thing { key: "\tjackalope", name: "I", person: :jackalope }

// Makes a thing from the words that the player used, such as "my horse" or "a bale of hay".
pub fn Thing.named(words: [Text], topic: Topic = Topic(none)) -> Thing? {
  parts = split_at_owners(words)
  var thing = try first_part(try parts.first(), topic)
  for owned in parts[1..] { thing = thing.owning(owned) }
  thing
}

// Splits "my horse's left ear" into "my horse" and "left ear".
fn split_at_owners(words: [Text]) -> List<List<Text>> {
  var parts = List<List<Text>>(), current = List<Text>()
  for at, word in words {
    is_last = at == words.size - 1
    owner = if is_last { none } else { owner_in(word) }
    current.push(owner else word)
    if is_last or owner is not none { parts.push(replace(edit current, [])) }
  }

  parts
}

pub fn has_owner(words: [Text]) -> Bool { split_at_owners(words).size > 1 }

// Returns the "horse" in "horse's", or the "horses" in "horses'".
pub fn owner_in(word: Str) -> Str? {
  if drops_last_letter(word) { return none }
  owner = word.strip_suffix("'s") else word.strip_suffix("'S") else try word.strip_suffix("'")
  if owner.is_empty() { none } else { owner }
}

// True of "ol'" and "buckin'".
pub fn drops_last_letter(word: Str) -> Bool {
  word.strip_suffix("'") is some(stem) and stem.bytes.last() is not some('s' | 'S')
}

fn first_part(words: [Text], topic: Topic) -> Thing? {
  rest = try words.slice(1, words.size)
  first = unicode.lower(words[0])
  if rest.is_empty() {
    match first[..] {
      "i" | "me" | "myself" => return player
      "you" | "yourself" | "jackalope" => return jackalope
      else => {}
    }

    if is_among(first, lone_pronouns) { return topic.him }
    if first == "that" or is_among(first, determiners) { return none }
  }

  if is_among(first, possessives) { return (try topic.his).owning(rest) }
  match first[..] {
    "my" | "our" => player.owning(rest).as_one_part()
    "your" => jackalope.owning(rest).as_one_part()
    "a" | "an" => Thing { ..Thing.counted(rest), name: "{first} {rest.join(" ")}" }
    "the" | "that" if key_of(rest) == "jackalope" => jackalope
    "the" | "that" => Thing {
      key: key_of(rest),
      name: "{first} {rest.join(" ")}",
      person: person_of(rest),
    }
    else => {
      is_proper = first != words[0]
      person = if is_proper { Person.singular } else { person_of(words) }
      Thing { key: key_of(words), name: words.join(" "), person }
    }
  }
}

// Makes a kind of thing from the words that follow a number, such as "bales of hay".
pub fn Thing.counted(words: [Text]) -> Thing {
  require not words.is_empty()

  one = with_head(words, noun.singular)
  article = if "aeiouAEIOU".has(one[0]) { "an" } else { "a" }

  // "2 10 gallon hats" would mislead.
  plural = if one[0].is_digit() { none } else { some(with_head(words, noun.plural)) }
  Thing { key: key_of(words), name: "{article} {one}", plural }
}

// Returns the thing that belongs to this one, such as "your horse's breakfast".
pub fn Thing.owning(self, words: [Text]) -> Thing {
  require not words.is_empty()

  name = "{@possessive()} {words.join(" ")}"
  first_owner = @first_owner else Frozen.of(self)
  Thing { key: "{@key}\t{key_of(words)}", name, person: person_of(words), first_owner }
}

// "My horse" and "he" name no owner, whoever they belong to.
fn Thing.as_one_part(self) -> Thing { Thing { ..self, first_owner: none } }

// Marks a name that begins with a size. It loses its plural, since "5 100 foot pines" would
// mislead.
pub fn Thing.with_size(self) -> Thing {
  first_owner = @first_owner.map(owner => Frozen.of(owner.with_size()))
  Thing { ..self, plural: none, has_size: true, first_owner }
}

pub fn Thing.possessive(self) -> Text {
  match @person {
    :player => "your"
    :jackalope => "my"
    :plural if @name.ends_with("s") => "{@name}'"
    :singular | :plural => "{@name}'s"
  }
}

// Says whether it's plainly of this kind, as "my old horse" is, and "the tail of a horse" isn't.
pub fn Thing.is_a(self, kind: Str) -> Bool {
  (whole, owned) = @key.cut_last('\t')
  words = (owned else whole).words().map(word => copy word)
  words[head_of(words)..] is [head] and head == kind
}

pub fn Thing.is_owned(self) -> Bool { @key.has('\t') }

// The name as it's said anywhere but before the verb.
pub fn Thing.object(self) -> Str {
  if @person is :jackalope { "me" } else { @name }
}

// Finds the word that takes the plural, which is "bale" in "big bale of hay".
fn head_of(words: [Text]) -> Int {
  for at in 1..words.size {
    if ["of", "in", "on", "to", "from", "with"].has(unicode.lower(words[at])) { return at - 1 }
  }

  words.size - 1
}

fn person_of(words: [Text]) -> Person {
  if noun.is_plural(unicode.lower(words[head_of(words)])) { :plural } else { :singular }
}

// Goes by the first owner, if there is one, so it's true of "bull's horns".
pub fn is_singular(words: [Text]) -> Bool {
  split_at_owners(words).first() is some(first) and person_of(first) is :singular
}

// "My darlin'" is the owner in "my darlin's hat", where one apostrophe does for two.
fn key_of(words: [Text]) -> Text {
  key = unicode.lower(with_head(words, noun.singular))
  if drops_last_letter(key) and words.last() != "'" { key.trim_suffix("'") } else { key }
}

// Joins the words, with the head in another form.
fn with_head(words: [Text], form: fn(Str) -> Text) -> Text {
  var changed = copy words
  edit head = changed[head_of(words)]
  lower = unicode.lower(head)
  formed = form(lower)
  head = if lower == head { formed } else { capitalized(formed) }
  changed.join(" ")
}

pub fn capitalized(text: Str) -> Text {
  first = unicode.first_graphemes(text, 1)
  unicode.upper(first) + text[first.size..]
}
