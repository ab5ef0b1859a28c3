import ./helpers { heard }

// Has a tale accept each line, and returns how the last is topped. The others aren't.
fn topping_after(lines: [Str], seed: Int = 1) -> List<Text> {
  var tale = Tale(), topper = Topper(seed), said = List<Text>()
  for at, line in lines {
    boast = heard(line)
    survey = topper.survey(tale, boast)
    expect tale.offer(tale.hear(:player, boast)) is none
    if at < lines.size - 1 { continue }
    for remark in topper.top(edit tale, boast, survey).remarks {
      match remark {
        :aside(_) => {}
        :boast(own) => said.push(own.boast.stated())
        :consequence(deduction) => said.push(deduction.conclusion.concluded())
      }
    }
  }

  said
}

test "links two of the player's boasts, with the greater thing first" (seed: Int) {
  expect topping_after(
    ["Bo weighs 3 times as much as Cy", "Al weighs a sixth as much as Bo"],
    seed,
  )[0] == "Cy must weigh twice as much as Al"
}

test "passes a figure along to what had none" (seed: Int) {
  expect topping_after(["Bo is twice as fast as Cy", "Cy runs 30 mph"], seed)[0]
    == "Bo must go 60 miles an hour"
  expect topping_after(["Bo runs 30 mph", "Bo is twice as fast as Cy"], seed)[0]
    == "Cy must go 15 miles an hour"
}

test "with nothing to link, outdoes the boast with a relation that the player hasn't named" {
  said = topping_after(["your granddaddy weighs a ton", "Bo weighs as much as 10 zorps"])
  expect any n in 2..=7 {
    said[1] == "my aunt Hester must weigh as much as {10 * n} zorps"
  }
}

test "works out how long the horse's breakfast must take" (seed: Int) {
  expect topping_after(["my horse is as tall as three barns"], seed) == [
    "a barn is 30 feet tall",
    "your horse must be 90 feet tall",
    "your horse's breakfast takes 1 minute for every 2 feet of your horse's height",
    "your horse's breakfast must take 45 minutes",
  ]
}

test "doesn't guess a figure once the player has given one, or for what's the player's own" {
  expect topping_after(["an oak is 9 feet tall", "I am as tall as a barn"])[0]
    .starts_with("my granddaddy")
  expect topping_after(["I am as tall as my barn"])[0].starts_with("my granddaddy")
}

test "leaves a breakfast that the player has spoken of alone" {
  said = topping_after(["my horse's breakfast takes an hour", "my horse is 8 feet tall"])
  expect said.last() == "your horse's Sunday hat must weigh 1 1/2 pounds"
}

expect topping_after(["my silo is 90 feet tall"]).last()
  == "your silo's paint job must take 1 1/4 days"

test "reaches back to an earlier boast for its figure" (seed: Int) {
  lines = ["Al is twice as tall as Bo", "Cy is 5 feet tall", "Bo is twice as tall as Cy"]
  expect topping_after(lines, seed)
    == ["Al must be 4 times as tall as Cy", "Al must be 20 feet tall"]
}

test "a yarn is spun from the end of the boast that was news" {
  said = topping_after(["my horse is 90 feet tall", "my horse is as tall as 3 silos"])
  expect said.last() == "a silo's paint job must take 10 hours"
}

expect topping_after(["Paul is as tall as 10 pine trees"])[0] == "a pine tree is 50 feet tall"

test "a boast of smallness is outdone with something smaller" (seed: Int) {
  said = topping_after(["Bo is half as tall as a zorp"], seed)
  expect any n in 2..=7 {
    said[1] == "my granddaddy must be 1/{2 * n} as tall as a zorp"
  }
}

test "a limit is topped in units, on its subject or else on the other thing, and then with a yarn" {
  said = topping_after(["my dog is 4 feet tall", "my silo is taller than my dog"])
  expect said is [
    "your silo must be more than 4 feet tall",
    _,
    "your silo's paint job must take more than 1 1/3 hours",
  ]

  turned = topping_after(["my dog is 4 feet tall", "my dog is at least as tall as my cat"])
  expect turned is [
    "your cat must be at most 4 feet tall",
    _,
    "your cat's breakfast must take at most 2 minutes",
  ]

  both = ["Al is at most 9 feet tall", "Bo is at least 2 feet tall", "Al is taller than Bo"]
  expect topping_after(both)[0] == "Al must be more than 2 feet tall"
}

test "a limit in units is news only if it's tighter, as a strict one is" {
  known = ["Al is at least 4 feet tall", "Bo is 4 feet tall"]
  expect topping_after(known + ["Al is taller than Bo"])[0] == "Al must be more than 4 feet tall"
  expect topping_after(known + ["Al is at least as tall as Bo"])[0].starts_with("my granddaddy")
}

test "otherwise it's topped with a third thing, told from the greater side and with no yarn" {
  known = "Al is more than half as tall as Bo"
  expect topping_after([known, "Cy is at most as tall as Bo"])
    == ["Al must be more than half as tall as Cy"]
  expect topping_after([known, "Al is at most as tall as Cy"])
    == ["Cy must be more than half as tall as Bo"]
  expect topping_after([known, "Cy is at least as tall as Bo"])[0].starts_with("my granddaddy")
}

test "a limit that states its own units gets a third thing, and then a yarn" {
  expect topping_after(["my dog is 3 feet tall", "my horse is more than 30 feet tall"]) is [
    "your horse must be more than 10 times as tall as your dog",
    _,
    "your horse's breakfast must take more than 15 minutes",
  ]
}

test "a limit that already follows is topped with what's known exactly" {
  expect topping_after(["my horse is 30 feet tall", "my horse is less than 50 feet tall"]).last()
    == "your horse's breakfast must take 15 minutes"
  expect topping_after(["Al is twice as tall as Bo", "Al is taller than Bo"]).last()
    == "my granddaddy must be 12 times as tall as Bo"
}

expect topping_after(["Al is less than twice as tall as Bo"])
  == ["my granddaddy is 1/6 as tall as Al", "my granddaddy must be less than 1/3 as tall as Bo"]

test "a limit in units stops a guess in its measure, for both kinds of boast" {
  boast = each("I am as tall as a barn", "I am taller than a barn")
  limit = each("more than", "at most")
  expect topping_after(["Al is {limit} 9 feet tall", boast])[0].starts_with("my granddaddy")
  expect topping_after(["Al weighs {limit} a ton", boast])[0] == "a barn is 30 feet tall"
}
