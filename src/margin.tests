// Checks which words after a final "by" are a margin.
import ./helpers { by_how_much, check_refused, outcome }

const comparisons = """
    Bill's race horse is taller than a barn
    Bill's race horse is no shorter than three barns
    Bill's race horse is twice as tall as his hat
    Bill's race horse is 3 times heavier than Bo
    Bill's race horse is over the height of a barn
    Bill's race horse weighs less than my ox
    Bill's race horse weighs over 3 cows
    Bill's race horse runs faster than a train
    Bill's race horse runs twice the speed of a train
    My nap lasts longer than a winter
    Is Bill's race horse taller than a barn
    Is Bill's race horse twice the height of a barn
    Does Bill's race horse run faster than a train
    """

test "a comparison that ends in \"by\" and an amount is refused" {
  comparison = each(comparisons.lines())
  for amount in [
    "3 feet",
    "a ton",
    "half an inch",
    "6 feet 2 inches",
    "an hour and a half",
    "10mph",
    "10 miles an hour",
    "2 tons of bricks",
    "just a foot",
    "about 3 kg",
    "more than a mile",
    "a few inches",
    "a yard exactly, too",
  ] {
    check_refused("{comparison} by {amount}", by_how_much)
  }
}

test "any other \"by\" is part of a name" {
  comparison = each(comparisons.lines())
  for place in [
    "the creek",
    "a creek",
    "the foot of the hill",
    "the yard",
    "a 100 foot pine",
    "day",
  ] {
    expect outcome("{comparison} by {place}")[0].join("\n")
      == outcome("{comparison} near {place}")[0].join("\n").replace(" near ", " by ")
  }
}
