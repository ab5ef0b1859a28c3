// Plays whole games with limits in them, and checks what the jackalope prints against a slow model.
// As in conversation.tests, the model sees only the printed lines.
import ./fraction { Fraction }
import ./listener {
  Fact, Kind, Numbered, Sense, Term, boasts_in, conclusion_in, figures_in, toppers_in,
}
import ./night { Night, Yodel }
import ./player { Brag, Comparison, Count, Figure, Name, Question, Wanted }

// Says that `high` is at least ratio × low, or more than that if it's strict. None is the number 1.
data Floor { high: Term?, ratio: Fraction, is_strict: Bool, low: Term? }

fn floors_of(fact: Fact) -> List<Floor> {
  is_strict = fact.sense is :more_than | :less_than
  over = Floor { high: fact.left, ratio: fact.ratio, is_strict, low: fact.right }
  under = Floor { high: fact.right, ratio: fact.ratio.inverse(), is_strict, low: fact.left }
  match fact.sense {
    :exactly => [over, under]
    :more_than | :at_least => [over]
    :less_than | :at_most => [under]
  }
}

fn Floor.is_above(self, other: Floor?) -> Bool {
  rival = other else return true
  if @ratio == rival.ratio { return @is_strict and not rival.is_strict }
  @ratio.over(rival.ratio).is_above_one()
}

fn Floor.on_top_of(self, next: Floor) -> Floor {
  Floor {
    high: @high,
    ratio: @ratio.times(next.ratio),
    is_strict: @is_strict or next.is_strict,
    low: next.low,
  }
}

fn own_size(term: Term?) -> Floor {
  Floor { high: term, ratio: Fraction(1), is_strict: false, low: term }
}

// Returns the highest floor that a chain proves, or one of at most this length.
fn highest(boasts: [Numbered], high: Term?, low: Term?, length: Int? = none) -> Floor? {
  floors = boasts.flat_map(boast => floors_of(boast.fact))
  var known = Map.of_pairs([(low, own_size(low))])
  for _ in 0..(length else boasts.size) {
    before = copy known
    for floor in floors {
      longer = floor.on_top_of(before.get(floor.low) else continue)
      if longer.is_above(known.get(floor.high)) { known[floor.high] = longer }
    }

    if known == before { break }
  }

  known.get(high)
}

fn tightest(boasts: [Numbered], left: Term, right: Term?) -> List<Floor> {
  [highest(boasts, left, right), highest(boasts, right, left)].filter_map(floor => floor)
}

// A fact is ruled out if it would make something more than itself.
fn rule_out(boasts: [Numbered], fact: Fact, length: Int? = none) -> Bool {
  floors_of(fact).any(
    floor => highest(boasts, floor.low, floor.high, length) is some(back)
      and floor.on_top_of(back).is_above(own_size(floor.high))
  )
}

fn imply(boasts: [Numbered], fact: Fact) -> Bool {
  floors_of(fact).all(floor => not floor.is_above(highest(boasts, floor.high, floor.low)))
}

fn is_tightest(boasts: [Numbered], fact: Fact) -> Bool {
  floors_of(fact).all(floor => highest(boasts, floor.high, floor.low) == floor)
}

// `spoken` has each term that the player has boasted of.
type LimitModel { night: Night, spoken: List<Term> = [] }

// Asks the boast first, and then makes it. `blame` picks the stretched part of any yodel.
fn LimitModel.boast(edit self, subject: Name, sense: Sense, brag: Brag, blame: u8) {
  meant = brag.meant(subject, sense)
  answer = @night.say(brag.asked(subject, sense))
  verdict = if rule_out(@night.standing, meant) {
    "No."
  } else if imply(@night.standing, meant) {
    "Yes."
  } else {
    "Could be."
  }

  expect answer[0] == verdict
  @check_figures(answer[1..], meant.left, meant.right)

  var lines = @night.say("{subject.subject} {brag.said(sense)}")
  expect lines[0].contains("WHOA") == (verdict == "No.")
  if imply([], meant) {
    expect lines == ["Everything matches itself. That's no boast."]
    return
  }

  @spoken += [meant.left, meant.right else meant.left]
  while @night.yodel_in(lines) is some(yodel) {
    @check_yodel(meant, yodel)
    stretched = yodel.pick(blame)
    lines = @night.strike("", stretched.number)
    if conclusion_in(lines[1]) is some(truth) {
      expect rule_out([Numbered { ..stretched, fact: truth }], stretched.fact)
      expect imply(@night.standing + boasts_in(lines), truth)
    }

    if stretched == yodel.newest { return }
  }

  @check_acceptance(meant, lines)
}

fn LimitModel.check_figures(self, lines: [Text], left: Term, right: Term?) {
  figures = figures_in(lines)
  expect figures.all(fact => fact.left == left)
  expect figures.flat_map(fact => floors_of(fact)) == tightest(@night.standing, left, right)
}

fn LimitModel.check_yodel(self, meant: Fact, yodel: Yodel) {
  Yodel { chain, conclusion: said, newest, .. } = yodel
  expect newest.fact == meant and rule_out(chain, meant)
  expect chain.is_empty() or not rule_out(@night.standing, meant, chain.size - 1)
  expect said.left == meant.left and floors_of(said) == tightest(chain, meant.left, meant.right)
}

fn LimitModel.check_acceptance(edit self, meant: Fact, lines: [Text]) {
  (before, boasts) = (copy @night.standing, boasts_in(lines))
  expect boasts[0].fact == meant
  for boast in boasts {
    expect not rule_out(@night.standing, boast.fact)
    @night.standing.push(boast)
  }

  praise = lines.first_where(line => line.ends_with("An honest liar!")) else ""
  named = praise.words().filter_map(word => word.trim_chars(ascii_set("#,.")).to_int())
  expect named.is_empty() != imply(before, meant)
  expect named.is_empty() or imply(before.filter(boast => named.has(boast.number)), meant)

  toppers = toppers_in(lines)
  expect not toppers.is_empty() and toppers.all(fact => is_tightest(@night.standing, fact))
  if meant.sense is not :exactly { @check_first_topper(before, boasts, toppers[0]) }
}

// A limit is topped in units if it can be, then with a third thing, and only then with a boast.
fn LimitModel.check_first_topper(self, before: [Numbered], boasts: [Numbered], topper: Fact) {
  limit = boasts[0].fact
  ends = [limit.left, limit.right else limit.left]
  if limit.right is not none
      and ends.first_where(end => is_news(before, boasts[0], end, none)) is some(end) {
    expect topper.left == end and topper.right is none
    return
  }

  thirds = @spoken.filter(term => ends.all(end => end.name != term.name))
  if ends.any(
    end => thirds.any(third => third.kind == end.kind and is_news(before, boasts[0], end, third))
  ) {
    other = topper.right else panic("it's topped with a comparison")
    expect topper.sense is :more_than | :at_least and not imply(before, topper)
    expect (ends.has(topper.left) and thirds.has(other))
      or (ends.has(other) and thirds.has(topper.left))
  } else {
    expect boasts.size > 1
  }
}

fn is_news(before: [Numbered], boast: Numbered, left: Term, right: Term?) -> Bool {
  tightest(before, left, right) != tightest(before + [boast], left, right)
}

fn LimitModel.ask_everything(edit self, kind: Kind) {
  for subject in Name.all {
    left = subject.term(kind)
    @check_figures(@answer(subject, kind, :unit(1)), left, none)
    for other in Name.all.filter(name => name != subject) {
      @check_figures(@answer(subject, kind, :thing(other)), left, other.term(kind))
    }

    // With no terms asked for, units come first, and then anything of the same kind.
    lines = @answer(subject, kind, :anything)
    right = figures_in(lines).first()?.right
    @check_figures(lines, left, right)
    expect right is none or tightest(@night.standing, left, none).is_empty()
    if figures_in(lines).is_empty() {
      expect @spoken.all(
        term => term == left
          or term.kind != kind
          or tightest(@night.standing, left, term).is_empty()
      )
    }
  }
}

fn LimitModel.answer(edit self, subject: Name, kind: Kind, wanted: Wanted) -> List<Text> {
  @night.say(Question { subject, kind, wanted }.said())
}

type Move = boast(Name, Sense, Brag, u8) | forget(u8)

fn play(seed: Int, moves: [Move]) {
  var model = LimitModel { night: Night(seed) }
  for move in moves {
    match move {
      :boast(subject, sense, brag, blame) => model.boast(subject, sense, brag, blame)
      :forget(which) => model.night.forget(which)
    }

    _ = model.night.check_memory((chain, said) => imply(chain, said))
  }

  for kind in Kind.all { model.ask_everything(kind) }
}

test "every limit, yodel and verdict is the slow model's" (seed: Int, moves: List<Move>) {
  set_time_limit(120s)
  play(seed, moves)
}

// The model is slow on a long night, and this is plenty for five names.
type Quarrel = List<(Name, Sense, Count, Name?, u8)> where it.size <= 64

// With just one measure and one unit, chains are long, and ties and disputes are common.
test "so it is in a quarrel over one measure" (seed: Int, how: Comparison, boasts: Quarrel) {
  set_time_limit(120s)
  play(seed, boasts.map(((subject, sense, count, other, blame)) => {
    brag = other.map(name => Brag.compare(how, count, name))
      else Brag.measure(how.kind, Figure { count, unit: 0 })
    Move.boast(subject, sense, brag, blame)
  }))
}
