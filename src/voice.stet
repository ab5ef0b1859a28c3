// What the jackalope says. Each function returns whole lines.
import ./boast { Quantity }
import ./confusion { Confusion }
import ./tale { Deduction, Ruling, Told }
import ./thing { capitalized }
import ./topping { Topping }

pub const greeting: List<Text> = [
  "Dusk on the range. Something with long ears and antlers is listening from the",
  "sagebrush, and it never forgets a figure. Tell it a tall one, such as:",
  "  My horse is as tall as three barns.",
  "Say \"help\" for more, or \"bye\" to ride on.",
]

pub const help: List<Text> = [
  "Boast of height, weight, speed or time, one boast to a line:",
  "  My dog is twice as tall as my horse.     A barn is 40 feet tall.",
  "  He weighs as much as a dozen cows.       My hat weighs 2 1/2 tons.",
  "  I run ten times faster than a train.     My cat climbs 3 barns a minute.",
  "  My nap lasts as long as three winters.   A sneeze takes half a second.",
  "  My horse is taller than a mountain.      My mule weighs at least a ton.",
  "Or ask what I've worked out:",
  "  How tall is my dog?   How much does he weigh in cows?   How long is my nap?",
  "  Is my dog taller than my cat?   Does my mule weigh over 3 tons?",
  "\"Why\" gets you my reasons, and \"tale\" every boast that stands.",
  "\"Forget 3\" takes back boast #3, yours or mine. \"Bye\" ends the night.",
]

pub const farewell: List<Text> = ["Two antlers dip into the sage, and the jackalope is gone."]

pub const no_dispute = "Nothing's in dispute. To take a boast back, say \"forget\" and its number."

const yodels = ["Yodel-ay", "Odel-ee", "Ay-ee-oo", "Lay-dee", "Little-ol"]

pub fn numbered(told: Told) -> Text {
  who = if told.teller is :player { "You say" } else { "I say" }
  "#{told.number} {who} {told.boast.stated()}."
}

pub fn concluded(deduction: Deduction) -> Text { "So {deduction.conclusion.concluded()}!" }

pub fn sung(couplet: [Text]) -> List<Text> { couplet.map(line => "  ~ {line}") }

// `grounds` has the boasts that this one already followed from, if it did.
pub fn accepted(told: Told, grounds: List<Told>?) -> List<Text> {
  reasons = grounds else return [numbered(told)]
  numbers = reasons.map(step => "#{step.number}")
  [numbered(told), "That squares exactly with {listed(numbers, "and")}. An honest liar!"]
}

pub fn topped(topping: Topping) -> List<Text> {
  claim every remark in topping.remarks {
    if remark is :consequence(deduction) { result.has(concluded(deduction)) }
  }

  topping.remarks.map(remark => match remark {
    :aside(words) => copy words
    :boast(own) => numbered(own)
    :consequence(deduction) => concluded(deduction)
  })
}

pub fn yodel(told: Told, against: Deduction) -> List<Text> {
  // Nobody is called out without proof, and all of that proof is sung, in order.
  proved require against.refutes(told.boast)
  claim result.size == against.chain.size + 4
  claim every at, step in against.chain { result[at + 1].ends_with(numbered(step)) }
  claim result[result.size - 3] == concluded(against)
  claim result[result.size - 2].ends_with(numbered(told))

  var lines: List<Text> = ["Yodel-ay-ee-WHOA! Those figures don't agree."]
  for at, step in against.chain { lines.push(yodeled(yodels[at % yodels.size], step)) }
  lines.push(concluded(against))
  lines.push(yodeled("But-ee-hoo", told))
  lines.push(ask_which(told, against))
  lines
}

fn yodeled(call: Str, told: Told) -> Text { "  {"{call}!".pad_end(12)}{numbered(told)}" }

pub fn ask_which(told: Told, against: Deduction) -> Text {
  numbers = (against.chain + [told]).map(step => "{step.number}")
  "Which part was stretched? Say {listed(numbers, "or")}."
}

fn listed(items: [Text], conjunction: Str) -> Text {
  require not items.is_empty()

  last = items.size - 1
  if last == 0 { items[0] } else { "{items[..last].join(", ")} {conjunction} {items[last]}" }
}

pub fn struck(told: Told) -> Text {
  match told.teller {
    :player => "Out goes #{told.number}. It happens to the best of us."
    :jackalope => "Out goes #{told.number}. Caught by the antlers! I did stretch that one."
  }
}

pub fn corrected(deduction: Deduction) -> Text { "Told straight, {deduction.conclusion.stated()}." }

pub fn answered(figures: [Deduction]) -> List<Text> {
  figures.map(found => "By my figures, {found.conclusion.stated()}.")
}

pub fn ruled(ruling: Ruling) -> List<Text> {
  claim result is [first, ..]
    and (first == "Yes.") == (ruling.verdict is :yes)
    and (first == "No.") == (ruling.verdict is :no)

  verdict: Text = match ruling.verdict {
    :yes => "Yes."
    :no => "No."
    :could_be => "Could be."
  }

  [verdict] + answered(ruling.figures)
}

pub fn unknown(quantity: Quantity) -> Text {
  "I can't work that out yet. Tell me more about {quantity.thing.possessive()} {quantity.measure.name}."
}

pub fn explained(deductions: [Deduction]) -> List<Text> {
  if deductions.is_empty() { return ["Why what? Boast or ask first."] }
  deductions.flat_map(each => each.chain.map(step => "  {numbered(step)}") + [concluded(each)])
}

pub fn recited(standing: [Told]) -> List<Text> {
  if standing.is_empty() { return ["Not one boast stands. The night is young."] }
  standing.map(told => numbered(told))
}

pub fn confused(confusion: Confusion) -> Text {
  match confusion {
    :unclear | :second_limit =>
      "My ears missed that. Try one boast, like \"my mule weighs as much as six cows\"."
    :not_positive => "Everything out here measures more than nothing. Give me a figure above zero."
    :wrong_unit(wanted, found) => {
      "{capitalized(found.plural())} measure {found.measure().name}, partner, and you were talking {wanted.name}."
    }
    :which_measure =>
      "Which measure? I know \"is as tall as\", \"weighs\", \"is as fast as\" and \"takes\"."
    :by_how_much | :margin => "By how many times? Say it like \"three times taller than a barn\"."
    :vague_number | :no_figure => "I only deal in exact figures. Put a number on it."
    :unit_as_thing => "Even out here a yardstick won't stretch. Boast about something else."
    :needs_clock => "Give me that by the clock, like \"runs three barns in a minute\"."
    :who => "Who's that? Give me a name first."
    :trimmings => "Just the boast, partner. Leave off the trimmings."
  }
}
