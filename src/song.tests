import ./bound { Relation }
import ./fraction { Fraction }
import ./thing

fn boast_of(measure: Measure, times: Fraction) -> Boast {
  Boast {
    subject: thing.player.owning(["horse"]),
    predicate: :compared(measure, times, thing.player),
  }
}

test "every kind of boast has a couplet that names its subject" {
  var singer = Singer()
  boast = boast_of(each(Measure.all), Fraction(each(1, 9), 3))
  for _ in 0..4 {
    expect singer.sing(boast) is [first, _] and first.contains("your horse")
  }
}

test "the couplets take turns" {
  var singer = Singer()
  boast = boast_of(each(Measure.all), Fraction(3))
  expect singer.sing(boast) != singer.sing(boast)
}

test "a limit gets the small song just for \"less than\" and \"at most\"" {
  relation = each(Relation.more_than, :at_least, :less_than, :at_most)
  var singer = Singer()
  song = singer.sing(Boast { ..boast_of(:height, Fraction(each(1, 9), 3)), relation })
  expect song[0].starts_with("I hunted") == (relation is :less_than | :at_most)
}
