import ./measure { NamedUnit }

fn horse() -> Thing { thing.player.owning(["horse"]) }
fn barn() -> Thing { Thing.counted(["barns"]) }

fn amount(count: Int, unit: NamedUnit) -> Amount {
  Amount { count: Fraction(count), unit: :named(unit) }
}

fn examples() -> List<(Boast, Text, Fraction)> {
  [
    (
      Boast { subject: horse(), predicate: :compared(:height, Fraction(3), barn()) },
      "your horse is as tall as 3 barns",
      Fraction(3),
    ),
    (
      Boast {
        subject: thing.player,
        predicate: :compared(:weight, Fraction(2, 7), thing.jackalope),
      },
      "you weigh 2/7 as much as me",
      Fraction(2, 7),
    ),
    (
      Boast { subject: thing.jackalope, predicate: :measured(amount(2, :mile)) },
      "I am 2 miles tall",
      Fraction(10_560),
    ),
    (
      Boast {
        subject: horse().owning(["breakfast"]),
        predicate: :rated(amount(1, :minute), amount(2, :foot), horse()),
      },
      "your horse's breakfast takes 1 minute for every 2 feet of your horse's height",
      Fraction(30),
    ),
    (
      Boast { subject: horse(), predicate: :covers(Fraction(3), barn(), amount(1, :minute)) },
      "your horse covers the height of 3 barns in 1 minute",
      Fraction(1, 20),
    ),
  ]
}

test "each kind of boast has its words and its ratio" {
  for (boast, text, ratio) in examples() {
    expect boast.stated() == text and boast.equation().ratio == ratio
  }
}

type Part = Int where 1 <= it <= 100_000

test "changing the figure changes the ratio and nothing else" (top: Part, bottom: Part) {
  ratio = Fraction(top, bottom)
  for (boast, _, _) in examples() {
    expect boast.with_ratio(ratio).equation() == Equation { ..boast.equation(), ratio }
  }
}

expect examples()[2].0.concluded() == "I must be 2 miles tall"
