// Plays a whole game for a slow model, and keeps track of the boasts from the printed lines alone.
// What follows from those boasts is left to the models in conversation.tests and limits.tests.
import ./game { Game }
import ./listener { Fact, Numbered, boast_in, boasts_in, conclusion_in, conclusions_in, toppers_in }

// `heard` has every boast, even one that was refused. A model adds to `standing` as it checks each.
pub type Night {
  game: Game,
  pub readonly heard: List<Numbered> = [],
  pub standing: List<Numbered> = [],
}

pub fn Night.new(seed: Int) -> Night { Night { game: Game(seed) } }

// Numbers are given out in turn, and each is always told with the same words.
pub fn Night.say(edit self, line: Str) -> List<Text> {
  lines = @game.respond(line)
  for boast in boasts_in(lines) {
    if boast.number == @heard.size + 1 { @heard.push(boast) }
    expect @heard.get(boast.number - 1) == boast
  }

  lines
}

// Takes a boast back by its number, after a command such as "forget" or after none.
pub fn Night.strike(edit self, command: Str, number: Int) -> List<Text> {
  lines = @say("{command} {number}".trim())
  expect lines[0].starts_with("Out goes #{number}.")
  @standing.retain(boast => boast.number != number)
  lines
}

// `which` picks among the boasts that stand.
pub fn Night.forget(edit self, which: u8) {
  if @standing.is_empty() {
    expect @say("forget 1")[0].starts_with("No boast #1 stands.")
  } else {
    expect @strike("forget", @standing[Int(which) % @standing.size].number).size == 1
  }
}

// "Tale" gives the boasts that stand, and "why" proves each of the latest deductions from them.
// Returns those deductions.
pub fn Night.check_memory(edit self, proves: fn([Numbered], Fact) -> Bool) -> List<Fact> {
  expect boasts_in(@say("tale")) == @standing

  reasons = @say("why")
  var chain = List<Numbered>()
  for line in reasons {
    if boast_in(line) is some(step) { chain.push(step) }
    said = conclusion_in(line) else continue
    expect chain.all(step => @standing.has(step)) and proves(chain, said)
    chain.clear()
  }

  toppers_in(reasons)
}

// `question` is the line that asks which part was stretched.
pub data Yodel { chain: List<Numbered>, conclusion: Fact, newest: Numbered, question: Text }

pub fn Yodel.suspects(self) -> List<Numbered> { @chain + [@newest] }

pub fn Yodel.pick(self, which: u8) -> Numbered { @suspects()[Int(which) % (@chain.size + 1)] }

// Reads the yodel in a reply to a boast or a blame. Its chain has to stand, and each of its boasts
// has to be offered for blame.
pub fn Night.yodel_in(self, lines: [Text]) -> Yodel? {
  is_yodel = lines.any(line => line.contains("WHOA"))
  expect lines.any(line => line.starts_with("Which part")) == is_yodel
  if not is_yodel { return none }

  var chain = boasts_in(lines)
  newest = chain.pop() else panic("a yodel ends with the new boast")
  [conclusion] = conclusions_in(lines) else panic("a yodel has one conclusion")
  yodel = Yodel { chain, conclusion, newest, question: lines[lines.size - 1] }
  expect yodel.chain.all(step => @standing.has(step))

  offered = yodel.question.words().filter_map(word => word.trim_chars(ascii_set(",.")).to_int())
  expect offered == yodel.suspects().map(boast => boast.number)
  yodel
}
