import ./helpers { check_refused, missed, outcome }
import ./thing

fn topic() -> Topic { Topic(thing.player.owning(["old", "gray", "mule"])) }
fn asked(line: Str) -> Boast? { read(words.split(line), topic()) }
fn boasted(line: Str) -> Boast { sentence.read_boast(words.split(line), topic()) }

const subjects = """
    I
    you
    he
    Bill
    my horse
    my horse really
    my still
    still water
    my tin can
    his hat
    Babe the blue ox
    Bill's old race horse
    my old half brother
    my big two ton bull
    my old 10 gallon hat
    a hundred and fifty pound dog
    the roof of a barn
    the man in the moon
    the bridge over the river
    """

const after_is = """
    30 feet tall
    twenty five feet high
    6 feet 2 inches tall
    2 1/2 barns tall
    a mile and a half high
    half a barn tall
    3 tons
    30 miles an hour
    an hour long
    as tall as I am
    every bit as tall as three barns stacked up
    twice as heavy as his saddle
    a third as fast as light
    1/3 as tall as the roof of a house
    3 times taller than an oak
    as short as 6 feet
    twice as short as my dog
    the height of three oaks
    twice my dog's height
    double his boot's weight
    half his boot's weight
    my dog's height
    taller than my cat
    much slower than 3 mph
    no shorter than a winter
    over 30 feet tall
    just under a ton
    no more than a barn tall
    at least half as light as a feather, too
    at most 2 feet tall for every ton of my dog's weight
    """

const after_does = """
    weigh more than my hog does
    weigh 3 cows
    stand at least as tall as his horse
    run under 30 miles an hour
    climb over three barns a minute
    cover the height of a water tower in 2 minutes
    take less time than a winter
    last an hour for every ton of me
    """

test "a boast is read the same when it's asked" {
  subject = each(subjects.lines())
  for rest in after_is.lines() {
    expect asked("Is {subject} {rest}?") == boasted("{subject} is {rest}")
  }

  for line in after_does.lines() {
    (verb, some(rest)) = line.cut(' ') else panic("each line has a verb")
    expect asked("Does {subject} {line}?") == boasted("{subject} {verb}s {rest}")
  }
}

test "so it is when its subject ends in a number, unless that runs on as in \"11 1/3\"" {
  for rest in after_is.lines().filter(line => number.read_part(words.split(line)) is none) {
    expect asked("Is Apollo 11 {rest}?") == boasted("Apollo 11 is {rest}")
  }
}

test "so it is when its subject is counted, or its measure is named" {
  subject = each(
    "ten cows",
    "a hundred and six cows",
    "half a barn",
    "two of my horses",
    "my horse's height",
    "the height of half a barn",
  )
  for rest in ["30 feet tall", "taller than my cat", "over twice my dog's height"] {
    expect asked("Are {subject} {rest}?") == boasted("{subject} are {rest}")
  }
}

expect asked("Does Bill's race horse climb Pikes Peak in a minute")
  == boasted("Bill's race horse climbs Pikes Peak in a minute")

// Where either name could have a word, it's the subject's unless "my" or the like comes first.
expect asked("Is my old horse Sue's height") == boasted("my old horse is Sue's height")
expect asked("Is Bo my aunt Sue's height") == boasted("Bo is my aunt Sue's height")

test "a boast that would be refused is refused in the same way" {
  rest = each(
    "3 feet taller than a barn",
    "two barns taller than an oak",
    "half a barn taller than an oak",
    "over 3 feet taller than a barn",
    "a head taller than Bo",
    "a third taller than Bo",
    "at least taller than Bo",
    "up to 30 feet tall",
    "about 30 feet tall",
    "over 0 feet tall",
    "taller than 3 tons",
    "bigger than a barn",
    "taller than mine",
    "taller than a barn, partner",
  )

  for subject in ["my horse", "Billy the Kid"] {
    expect boasted("{subject} is {rest}") fails reason
      and asked("Is {subject} {rest}?") fails same
      and same == reason
  }
}

expect asked(
  each(
    "Is",
    "Does my horse",
    "Is it so",
    "Is my horse not 3 feet tall",
    "AM radio weighs a ton",
    "Bo is 3 feet tall",
  )
) is none

test "nor is one that's answered, and it doesn't change who \"he\" is" {
  var lines: List<Text> = [
    "Is the water tower 30 feet tall?",
    "Do I weigh more than your granddaddy?",
  ]
  for name in ["my horse", "a barn", "Bo", "he", "you"] {
    for rest in ["run 30 mph", "weigh 3 tons", "stand as tall as an oak", "really take a day"] {
      lines.push("Does {name} {rest}?")
    }

    check_refused("Does {name} be as tall as an oak?", missed)
  }

  for line in lines {
    expect outcome(line)[0] == ["Could be."] and outcome(line)[1..] == outcome("")[1..]
  }

  expect outcome("Is my horse {each("over", "under")} 9 feet tall?")[2..] == outcome("")[2..]
}
