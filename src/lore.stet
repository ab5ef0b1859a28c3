// The jackalope's own material.
import ./boast { Quantity }
import ./measure { Measure }
import ./thing { Thing, jackalope }

const close_kin =
  "granddaddy|aunt Hester|uncle Zeke|kid sister|grandma|nephew Clem|old mule|baby brother"

// The jackalope never runs out of relations. For a time, it boasts of one's yawn.
pub fn kin(position: Size, measure: Measure) -> Quantity {
  named = close_kin.split('|').list()
  name = if position < named.size {
    copy named[position]
  } else {
    "{ordinal(position - named.size + 2)} cousin"
  }

  relation = jackalope.owning(name.words().map(word => copy word))
  Quantity { thing: if measure is :time { relation.owning(["yawn"]) } else { relation }, measure }
}

fn ordinal(n: Int) -> Text {
  ending = match n % 10 {
    _ if 11 <= n % 100 <= 13 => "th"
    1 => "st"
    2 => "nd"
    3 => "rd"
    else => "th"
  }

  "{n}{ending}"
}

expect kin(1, :time).thing.name == "my aunt Hester's yawn"
  and kin(8, :speed).thing.name == "my 2nd cousin"

expect [3, 11, 21, 112].map(n => ordinal(n)).join(" ") == "3rd 11th 21st 112th"

pub const scoffs: List<Text> = [
  "Shucks, that's nothing.",
  "You call that a tall one?",
  "Not bad, for someone with no antlers.",
  "That puts me in mind of my own family.",
]
