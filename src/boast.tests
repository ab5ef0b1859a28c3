import ./measure { NamedUnit }

fn horse() -> Thing { thing.player.owning(["horse"]) }
fn barn() -> Thing { Thing.counted(["barns"]) }

fn amount(count: Int, unit: NamedUnit) -> Amount {
  Amount { count: Fraction(count), unit: :named(unit) }
}

fn examples() -> List<(Boast, Text, Fraction)> {
  [
    (
      Boast { subject: horse(), predicate: :compared(:height, Fraction(3), barn()) },
      "your horse is as tall as 3 barns",
      Fraction(3),
    ),
    (
      Boast {
        subject: thing.player,
        predicate: :compared(:weight, Fraction(2, 7), thing.jackalope),
      },
      "you weigh 2/7 as much as me",
      Fraction(2, 7),
    ),
    (
      Boast { subject: thing.jackalope, predicate: :measured(amount(2, :mile)) },
      "I am 2 miles tall",
      Fraction(10_560),
    ),
    (
      Boast {
        subject: horse().owning(["breakfast"]),
        predicate: :rated(amount(1, :minute), amount(2, :foot), horse()),
      },
      "your horse's breakfast takes 1 minute for every 2 feet of your horse's height",
      Fraction(30),
    ),
    (
      Boast { subject: horse(), predicate: :covers(Fraction(3), barn(), amount(1, :minute)) },
      "your horse covers the height of 3 barns in 1 minute",
      Fraction(1, 20),
    ),
  ]
}

test "each kind of boast has its words and its ratio" {
  for (boast, text, ratio) in examples() {
    expect boast.stated() == text and boast.equation().ratio == ratio
  }
}

type Part = Int where 1 <= it <= 100_000

test "changing the figure changes the ratio and nothing else" (top: Part, bottom: Part) {
  ratio = Fraction(top, bottom)
  for (boast, _, _) in examples() {
    expect boast.with_ratio(ratio).equation() == Equation { ..boast.equation(), ratio }
  }
}

expect examples()[2].0.concluded() == "I must be 2 miles tall"

test "a limit has its words after the verb, and \"more than as tall as\" is \"taller than\"" {
  for (relation, predicate, text) in [
    (
      Relation.more_than,
      Predicate.compared(:height, Fraction(3), barn()),
      "is taller than 3 barns",
    ),
    (:less_than, :compared(:height, Fraction(1), barn()), "is shorter than a barn"),
    (:more_than, :compared(:weight, Fraction(1), barn()), "weighs more than a barn"),
    (:less_than, :compared(:weight, Fraction(1), barn()), "weighs less than a barn"),
    (:more_than, :compared(:speed, Fraction(1), barn()), "goes faster than a barn"),
    (:less_than, :compared(:speed, Fraction(1), barn()), "goes slower than a barn"),
    (:more_than, :compared(:time, Fraction(1), barn()), "takes longer than a barn"),
    (:less_than, :compared(:time, Fraction(1), barn()), "takes less time than a barn"),
    (:at_least, :compared(:height, Fraction(3), barn()), "is at least as tall as 3 barns"),
    (:more_than, :compared(:height, Fraction(1, 2), barn()), "is more than half as tall as a barn"),
    (:at_most, :measured(amount(2, :ton)), "weighs at most 2 tons"),
  ] {
    expect Boast { subject: horse(), relation, predicate }.stated() == "your horse {text}"
  }
}

test "a thing's limit against itself says nothing if it's true" {
  for (relation, times, is_idle) in [
    (Relation.at_least, 1, true),
    (Relation.at_most, 1, true),
    (Relation.less_than, 2, true),
    (Relation.less_than, 1, false),
    (Relation.at_least, 2, false),
  ] {
    predicate = Predicate.compared(:height, Fraction(times), horse())
    expect Boast { subject: horse(), relation, predicate }.says_nothing() == is_idle
  }
}
