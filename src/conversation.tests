// Plays whole games, and checks what the jackalope prints against a slow model. The model sees
// only the printed lines, which it reads without the program's parser or units.
import ./fraction { Fraction }
import ./game { Game }
import ./listener { Fact, Numbered, Term, boast_in, conclusion_in }
import ./player { Brag, Name }

// Goes over the boasts until nothing more follows, and returns what they make of this fact's ratio.
fn implied(boasts: [Numbered], fact: Fact) -> Fraction? {
  var sizes = Map<Term?, Fraction>(), count = 0
  sizes[fact.right] = Fraction(1)
  while sizes.size > count {
    count = sizes.size
    for boast in boasts {
      Fact { left, ratio, right } = boast.fact
      if sizes.get(right) is some(size) { sizes[left] = size.times(ratio) }
      if sizes.get(left) is some(size) { sizes[right] = size.over(ratio) }
    }
  }

  sizes.get(fact.left)
}

fn check_yodel(standing: [Numbered], lines: [Text]) {
  var chain = lines.filter_map(line => boast_in(line))
  newest = (chain.pop() else panic("a yodel ends with the new boast")).fact
  expect chain.all(step => standing.has(step))
  expect implied(chain, newest) is some(ratio) and ratio != newest.ratio
  expect lines.filter_map(line => conclusion_in(line)) is [said]
    and implied(chain, said) == said.ratio

  // No part of the chain is idle, so any of them could be the stretched one.
  for idle in chain {
    expect implied(chain.filter(step => step != idle), newest) is none
  }
}

fn check_acceptance(edit standing: List<Numbered>, lines: [Text]) {
  boasts = lines.filter_map(line => boast_in(line))
  was_open = boasts.first() is some(first) and implied(standing, first.fact) is none
  for boast in boasts {
    expect (implied(standing, boast.fact) else boast.fact.ratio) == boast.fact.ratio
    standing.push(boast)
  }

  for said in lines.filter_map(line => conclusion_in(line)) {
    expect implied(standing, said) == said.ratio
  }

  newest = boasts.first() else return
  toppers = lines.filter(line => line.starts_with("So ")).filter_map(line => conclusion_in(line))
  expect not toppers.is_empty()

  // If the boast was news, then nobody stated what tops it, and that wouldn't follow without it.
  if not was_open { return }
  for said in toppers {
    expect standing.all(boast => implied([boast], said) is none)
    expect implied(standing.filter(boast => boast != newest), said) is none
  }
}

// The player's boast is the last in a yodel, and the first otherwise. Only one that's true of
// anything may go without an echo.
fn check_echo(meant: Fact, lines: [Text]) {
  boasts = lines.filter_map(line => boast_in(line))
  echo = if is_yodel(lines) { boasts.last() } else { boasts.first() }
  if meant.right == meant.left and meant.ratio == Fraction(1) {
    expect lines == ["Everything matches itself. That's no boast."]
  } else {
    expect echo is some(boast) and boast.is_players and boast.fact == meant
  }
}

fn is_yodel(lines: [Text]) -> Bool { lines.any(line => line.starts_with("Which part")) }

type Move = boast(Name, Brag) | forget(u8)

fn Move.line(self, standing: [Numbered]) -> Text {
  match self {
    :boast(subject, brag) => "{subject.subject} {brag.said()}"
    :forget(which) => if standing.is_empty() {
      "forget 1"
    } else {
      "forget {standing[Int(which) % standing.size].number}"
    }
  }
}

// Each move comes with a number that picks the part to blame, if it's disputed.
test "everything that the jackalope says follows from the boasts that stand" (
  seed: Int,
  moves: List<(Move, u8)>,
) {
  set_time_limit(120s)
  var game = Game(seed), standing = List<Numbered>()
  for (move, blame) in moves {
    var lines = game.respond(move.line(standing))
    if move is :boast(subject, brag) { check_echo(brag.meant(subject), lines) }
    loop {
      if lines[0].strip_prefix("Out goes #") is some(rest) {
        standing.retain(boast => boast.number != rest.cut('.').0.to_int())
      }

      if not is_yodel(lines) { break }
      check_yodel(standing, lines)
      suspects = lines.filter_map(line => boast_in(line))
      lines = game.respond("{suspects[Int(blame) % suspects.size].number}")
    }

    check_acceptance(edit standing, lines)
  }

  expect game.respond("tale").filter_map(line => boast_in(line)) == standing
}

const vocabulary = """
    my your his the a I you he's horse horse's 's ' barns s is are weighs runs takes covers can as tall
    long much fast than taller times twice half 3 0 1/2 1,000 . - and of in for every feet miles hour
    tons height how does next to forget why hundred third # é
    only still too stacked up , mine that doesn't very dozen thousand foot 9-foot weight
    """

test "no jumble of words stops the game" (lines: List<List<u8>>) {
  known = vocabulary.words().list()
  var game = Game(1)
  for picks in lines {
    line = picks.map(pick => known[Int(pick) % known.size]).join(" ")
    expect game.respond(line).is_empty() == line.is_blank()
  }
}

test "a word out of place in a good line doesn't stop the game" {
  line = each(
    "my horse's ear is 3 times as tall as half a barn",
    "I take 1 hour for every 2 feet of my horse's height",
    "my horse covers the height of 3 barns in 2 minutes",
    "how much does my horse weigh in tons",
  )

  parts = line.words().list()
  for at in 0..parts.size {
    for word in vocabulary.words().list() + [""] {
      var game = Game(1), changed = copy parts
      changed[at] = word
      expect not game.respond(changed.join(" ")).is_empty()
      _ = game.respond(changed[..at].join(" "))
      _ = game.respond(changed[at..].join(" "))
    }
  }
}

test "no text at all stops the game" (line: Text) {
  var game = Game(1)
  for said in [
    line,
    "{line} is as tall as a barn",
    "I weigh as much as 3 {line}",
    "how tall is {line}",
  ] {
    expect game.respond(said).all(reply => not reply.chars.any(c => c.is_unsafe_to_print()))
  }
}
