// Plays whole games, and checks what the jackalope prints against a slow model. The model sees
// only the printed lines, which it reads without the program's parser or units.
import ./fraction { Fraction }
import ./game { Game }
import ./listener {
  Fact, Kind, Numbered, Term, boasts_in, conclusion_in, conclusions_in, figures_in, toppers_in,
}
import ./night { Night, Yodel }
import ./player { Brag, Comparison, Count, Figure, Name, Question, Wanted }

// Goes over the boasts until nothing more follows, and returns what they say of left and right.
fn worked_out(boasts: [Numbered], left: Term, right: Term?) -> Fact? {
  var sizes = Map<Term?, Fraction>(), count = 0
  sizes[right] = Fraction(1)
  while sizes.size > count {
    count = sizes.size
    for Numbered { fact, .. } in boasts {
      if sizes.get(fact.right) is some(size) { sizes[fact.left] = size.times(fact.ratio) }
      if sizes.get(fact.left) is some(size) { sizes[fact.right] = size.over(fact.ratio) }
    }
  }

  Fact { left, ratio: try sizes.get(left), right }
}

// Returns what the boasts make of this fact's ratio.
fn implied(boasts: [Numbered], fact: Fact) -> Fraction? {
  worked_out(boasts, fact.left, fact.right)?.ratio
}

// Counts the boasts in a shortest chain between this fact's two sides.
fn distance(boasts: [Numbered], fact: Fact) -> Int? {
  var reached: List<Term?> = [fact.left]
  for steps in 0..=boasts.size {
    if reached.has(fact.right) { return steps }
    touching = boasts.filter(each => reached.has(each.fact.left) or reached.has(each.fact.right))
    for boast in touching {
      reached.push_unique(boast.fact.left)
      reached.push_unique(boast.fact.right)
    }
  }

  none
}

// Walks the chain in its order, and returns where it ends.
fn end_of(chain: [Numbered], start: Term) -> Term? {
  var end: Term? = start
  for Numbered { fact, .. } in chain {
    expect end == fact.left or end == fact.right
    end = if end == fact.left { fact.right } else { fact.left }
  }

  end
}

fn check_yodel(standing: [Numbered], yodel: Yodel) {
  (chain, newest) = (yodel.chain, yodel.newest.fact)
  expect implied(chain, newest) is some(ratio) and ratio != newest.ratio
  expect worked_out(chain, newest.left, newest.right) == yodel.conclusion
  expect end_of(chain, newest.left) == newest.right and distance(standing, newest) == chain.size

  // No part of the chain is idle, so any of them could be the stretched one.
  for idle in chain {
    expect implied(chain.filter(step => step != idle), newest) is none
  }
}

fn check_acceptance(edit standing: List<Numbered>, lines: [Text]) {
  boasts = boasts_in(lines)
  was_open = boasts.first() is some(first) and implied(standing, first.fact) is none
  for boast in boasts {
    expect (implied(standing, boast.fact) else boast.fact.ratio) == boast.fact.ratio
    standing.push(boast)
  }

  for said in conclusions_in(lines) { expect implied(standing, said) == said.ratio }

  newest = boasts.first() else return
  toppers = toppers_in(lines)
  expect not toppers.is_empty()

  // If the boast was news, then nobody stated what tops it, and that wouldn't follow without it.
  if not was_open { return }
  for said in toppers {
    expect standing.all(boast => implied([boast], said) is none)
    expect implied(standing.filter(boast => boast != newest), said) is none
  }
}

// The player's boast is the last in a yodel, and the first otherwise. Only one that's true of
// anything may go without an echo.
fn check_echo(night: Night, meant: Fact, lines: [Text]) {
  echo = night.yodel_in(lines)?.newest else boasts_in(lines).first()
  if meant.right == meant.left and meant.ratio == Fraction(1) {
    expect lines == ["Everything matches itself. That's no boast."]
  } else {
    expect echo is some(boast) and boast.is_players and boast.fact == meant
  }
}

// `deduced` has the conclusions that "why" would explain, and `topic` is who "he" is.
type ExactModel { night: Night, deduced: List<Fact> = [], topic: Name? = none }

fn ExactModel.new(seed: Int) -> ExactModel { ExactModel { night: Night(seed) } }

fn ExactModel.mentioned(self) -> List<Term> {
  terms =
    @night.heard.map(boast => boast.fact.left) + @night.heard.filter_map(boast => boast.fact.right)
  Set.of(terms).keys()
}

// How the player meets a yodel. `part` picks the boast to blame.
data Blame { part: u8 = 0, says_forget: Bool = false, stalls: Bool = false }

// With no name, the boast is about "he".
fn ExactModel.boast(edit self, name: Name?, brag: Brag, blame: Blame = Blame {}) {
  var lines = @night.say("{name?.subject else "He"} {brag.said()}")
  subject = name else @topic else {
    expect lines == ["Who's that? Give me a name first."]
    return
  }

  @topic = subject
  meant = brag.meant(subject)
  check_echo(@night, meant, lines)
  while @night.yodel_in(lines) is some(yodel) {
    check_yodel(@night.standing, yodel)
    @deduced = toppers_in(lines)
    if blame.stalls {
      @stall(yodel)
      @ask(Question { subject, kind: meant.left.kind, wanted: :anything })
    }

    stretched = yodel.pick(blame.part)
    lines = @night.strike(if blame.says_forget { "forget" } else { "number" }, stretched.number)
    if stretched == yodel.newest {
      expect lines is [_, told_straight]
        and conclusion_in(told_straight) == worked_out(@night.standing, meant.left, meant.right)
    } else {
      check_echo(@night, meant, lines)
    }
  }

  check_acceptance(edit @night.standing, lines)
  if not toppers_in(lines).is_empty() { @deduced = toppers_in(lines) }
}

// Says all sorts of things that mustn't settle a dispute, or change the tale.
fn ExactModel.stall(edit self, yodel: Yodel) {
  var stalls: List<Text> = ["My dog weighs 3 tons", "My horse isn't 3 feet tall", "huh", "9999"]
  for bystander in @night.heard.filter(boast => not yodel.suspects().has(boast)) {
    stalls += ["{bystander.number}", "forget {bystander.number}"]
  }

  for line in stalls { expect @night.say(line).last() == yodel.question }
  @check_memory()
}

fn ExactModel.check_memory(edit self) {
  expect @night.check_memory((chain, said) => implied(chain, said) == said.ratio) == @deduced
}

fn ExactModel.forget(edit self, which: u8) {
  if not @night.standing.is_empty() { @deduced = [] }
  @night.forget(which)
}

// Returns every answer that would be right. A figure is better than a comparison.
fn ExactModel.answers_to(self, question: Question) -> List<Fact> {
  left = question.subject.term(question.kind)
  if not @mentioned().has(left) { return [] }
  rights: List<Term?> = match question.wanted {
    :thing(other) => [other.term(question.kind)]
    :anything if worked_out(@night.standing, left, none) is none => @mentioned()
      .filter(term => term.kind == left.kind and term != left)
      .map(term => some(copy term))
    :anything | :unit(_) => [none]
  }

  rights.filter_map(right => worked_out(@night.standing, left, right))
}

fn ExactModel.ask(edit self, question: Question) {
  [line] = @night.say(question.said()) else panic("an answer is one line")
  right_answers = @answers_to(question)
  if right_answers.is_empty() {
    expect line.starts_with("I can't work that out yet.")
    return
  }

  [answer] = figures_in([line]) else panic("it gives no figure: {line}")
  expect right_answers.has(answer)
  @deduced = [answer]
  if question.wanted is :unit(which) {
    scale = player.pick_scale(question.kind, which)
    expect line.contains(" {listener.figure_for(answer.ratio.over(scale.size), scale.said)} ")
  }
}

type Move = boast(Name, Brag, Blame) | boast_of_him(Brag, Blame) | forget(u8) | ask(Question)

fn ExactModel.play(edit self, moves: [Move]) {
  for move in moves {
    match move {
      :boast(subject, brag, blame) => @boast(subject, brag, blame)
      :boast_of_him(brag, blame) => @boast(none, brag, blame)
      :forget(which) => @forget(which)
      :ask(question) => @ask(question)
    }

    @check_memory()
  }
}

test "everything that the jackalope says follows from the boasts that stand" (
  seed: Int,
  moves: List<Move>,
  unit: u8,
  other: Name,
) {
  set_time_limit(120s)
  var model = ExactModel(seed)
  model.play(moves)

  // Few of the generated questions have an answer, so every size is asked for at the end.
  for subject in Name.all {
    for kind in Kind.all {
      for wanted in [Wanted.anything, :unit(unit), :thing(other)] {
        model.ask(Question { subject, kind, wanted })
      }
    }
  }
}

// With just one measure, chains are long and disputes are common.
test "so it does in a quarrel over one measure" (
  seed: Int,
  how: Comparison,
  boasts: List<(Name, Count, Name, Blame)>,
) {
  set_time_limit(120s)
  var model = ExactModel(seed)
  model.play(boasts.map(((a, count, b, blame)) => Move.boast(a, :compare(how, count, b), blame)))
}

test "a figure can be asked for in each unit" {
  kind = each(Kind.all)
  var model = ExactModel(1)
  model.boast(:horse, :measure(kind, Figure { count: :mixed, unit: 1 }))
  for unit in 0..player.scales_for(kind).size {
    model.ask(Question { subject: :horse, kind, wanted: :unit(u8(unit)) })
    model.check_memory()
  }
}

const vocabulary = """
    my your his the a I you he's horse horse's 's ' barns s is are weighs runs takes covers can as tall
    long much fast than taller times twice half 3 0 1/2 1,000 . - and of in for every feet miles hour
    tons height how does next to forget why hundred third # é
    only still too stacked up , mine that doesn't very dozen thousand foot 9-foot weight
    her it own per ft. barn. B.
    more less shorter no far over under at least most time am do
    """

test "no jumble of words stops the game" (lines: List<List<u8>>) {
  known = vocabulary.words().list()
  var game = Game(1)
  for picks in lines {
    line = picks.map(pick => known[Int(pick) % known.size]).join(" ")
    expect game.respond(line).is_empty() == line.is_blank()
  }
}

test "a word out of place in a good line doesn't stop the game" {
  line = each(
    "my horse's ear is 3 times as tall as half a barn",
    "I take 1 hour for every 2 feet of my horse's height",
    "my horse covers the height of 3 barns in 2 minutes",
    "how much does my horse weigh in tons",
    "my horse weighs no more than 3 cows do",
    "is my horse at least twice as tall as I am",
    "does my horse run over 3 barns a minute",
  )

  parts = line.words().list()
  for at in 0..parts.size {
    for word in vocabulary.words().list() + [""] {
      var game = Game(1), changed = copy parts
      changed[at] = word
      expect not game.respond(changed.join(" ")).is_empty()
      _ = game.respond(changed[..at].join(" "))
      _ = game.respond(changed[at..].join(" "))
    }
  }
}

test "no text at all stops the game" (line: Text) {
  var game = Game(1)
  for said in [
    line,
    "{line} is as tall as a barn",
    "I weigh as much as 3 {line}",
    "how tall is {line}",
  ] {
    expect game.respond(said).all(reply => not reply.chars.any(c => c.is_unsafe_to_print()))
  }
}
