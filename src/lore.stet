// The jackalope's own material.
import ./boast { Boast, Quantity }
import ./fraction { Fraction }
import ./measure { Amount, Measure, NamedUnit }
import ./thing { Thing, jackalope }

const close_kin =
  "granddaddy|aunt Hester|uncle Zeke|kid sister|grandma|nephew Clem|old mule|baby brother"

// The jackalope never runs out of relations. For a time, it boasts of one's yawn.
pub fn kin(position: Size, measure: Measure) -> Quantity {
  named = close_kin.split('|').list()
  name = if position < named.size {
    copy named[position]
  } else {
    "{ordinal(position - named.size + 2)} cousin"
  }

  relation = jackalope.owning(name.words().map(word => copy word))
  Quantity { thing: if measure is :time { relation.owning(["yawn"]) } else { relation }, measure }
}

fn ordinal(n: Int) -> Text {
  ending = match n % 10 {
    _ if 11 <= n % 100 <= 13 => "th"
    1 => "st"
    2 => "nd"
    3 => "rd"
    else => "th"
  }

  "{n}{ending}"
}

expect kin(1, :time).thing.name == "my aunt Hester's yawn"
  and kin(8, :speed).thing.name == "my 2nd cousin"

expect [3, 11, 21, 112].map(n => ordinal(n)).join(" ") == "3rd 11th 21st 112th"

pub const scoffs: List<Text> = [
  "Shucks, that's nothing.",
  "You call that a tall one?",
  "Not bad, for someone with no antlers.",
  "That puts me in mind of my own family.",
]

type Suits = critters | objects | anything

// A yarn gives a thing something of its own, which comes to so much for every so much of the thing.
// The rate is the same for every thing, so the jackalope's world has laws.
table Yarn | suits: Suits | title: Str | count: Int | unit: NamedUnit | per: Int
    | per_unit: NamedUnit | aside: Str {
  breakfast | :critters | "breakfast"     | 1  | :minute | 2  | :foot   | "Think how far breakfast has to travel."
  hat       | :critters | "Sunday hat"    | 3  | :ounce  | 1  | :foot   | "It takes a heavy hat to stay on in that wind."
  paint     | :objects  | "paint job"     | 1  | :hour   | 3  | :foot   | "I pity whoever has to paint that."
  siesta    | :critters | "siesta"        | 1  | :minute | 10 | :pound  | "Hauling that much around is tiring work."
  splash    | :anything | "splash"        | 1  | :foot   | 20 | :pound  | "Keep that out of the creek."
  dust      | :anything | "dust cloud"    | 10 | :foot   | 1  | :mph    | "That explains all the dust around here."
  skid      | :anything | "skid"          | 3  | :second | 1  | :mph    | "Going is easy. It's the stopping that's hard."
  coffee    | :anything | "coffee ration" | 1  | :ounce  | 5  | :minute | "Nobody sits through that without coffee."
  cobweb    | :anything | "cobweb"        | 1  | :inch   | 1  | :minute | "The spiders won't waste a wait like that."
}

// A boast of the jackalope's, and the words that lead up to it.
pub data Spun { aside: Text, boast: Boast }

// Returns the yarns that suit a quantity, best first.
pub fn yarns_about(quantity: Quantity) -> List<Spun> {
  owner = quantity.thing
  Yarn.all
    .filter(yarn => yarn.per_unit.measure == quantity.measure)
    .filter(yarn => yarn.suits is :anything or (yarn.suits is :critters) == is_critter(owner))
    .map(yarn => {
      amount = Amount { count: Fraction(yarn.count), unit: :named(yarn.unit) }
      per = Amount { count: Fraction(yarn.per), unit: :named(yarn.per_unit) }
      subject = owner.owning(yarn.title.words().map(word => copy word))
      Spun { aside: yarn.aside, boast: Boast { subject, predicate: :rated(amount, per, owner) } }
    })
}

const critters = """
    horse pony mare stallion bronco mustang mule donkey burro cow bull steer calf ox longhorn buffalo
    dog hound pup cat pig hog goat sheep hen chicken rooster turkey bear wolf coyote snake rattler
    rabbit frog toad catfish mosquito flea armadillo buzzard cowboy cowgirl cowhand cook sheriff boss
    pa ma dad mom daddy mama father mother brother sister uncle aunt cousin grandma grandpa granny
    granddaddy wife husband son daughter baby friend partner giant
    """

fn is_critter(thing: Thing) -> Bool {
  thing.person is :player | :jackalope or critters.words().any(critter => thing.is_a(critter))
}

// What the jackalope will swear to, to give a tale its first figure.
const almanac: List<(Text, Int, NamedUnit)> = [
  ("barn", 30, :foot),
  ("windmill", 40, :foot),
  ("cactus", 12, :foot),
  ("house", 20, :foot),
  ("tree", 50, :foot),
  ("oak", 60, :foot),
  ("pine", 80, :foot),
  ("mountain", 2, :mile),
  ("horse", 6, :foot),
  ("cow", 1200, :pound),
  ("horse", 1000, :pound),
  ("anvil", 150, :pound),
  ("wagon", 1, :ton),
  ("elephant", 6, :ton),
  ("locomotive", 90, :ton),
  ("bull", 1, :ton),
  ("train", 60, :mph),
  ("horse", 30, :mph),
  ("jackrabbit", 40, :mph),
  ("tornado", 200, :mph),
  ("bullet", 900, :mph),
  ("wind", 25, :mph),
  ("winter", 90, :day),
  ("sermon", 2, :hour),
  ("rodeo", 3, :hour),
  ("sneeze", 2, :second),
]

// Only a plain kind is looked up. The player's own horse could be any size, and a 100 foot pine
// needs no guess.
pub fn look_up(quantity: Quantity) -> Spun? {
  if quantity.thing.is_owned() or quantity.thing.has_size { return none }
  (_, count, unit) = try almanac.first_where(
    entry => quantity.thing.is_a(entry.0) and entry.2.measure == quantity.measure
  )

  amount = Amount { count: Fraction(count), unit: :named(unit) }
  Spun {
    aside: "I've measured one of those myself.",
    boast: Boast { subject: quantity.thing, predicate: :measured(amount) },
  }
}
