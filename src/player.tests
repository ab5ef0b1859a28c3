// Makes up a player's lines for the tests, each with what the player means by it.
import ./fraction { Fraction }
import ./listener { Fact, Kind, Sense, Term, Unit }

// There are few things and counts, so that boasts often meet. A thing is spelled one way as a
// subject and another way elsewhere. `heard` is the listener's name for it.
pub table Name | subject: Str           | object: Str                  | heard: Str {
  horse        | "My horse"             | "my horse"                   | "your horse"
  barn         | "The Barn"             | "a barn"                     | "barn"
  train        | "A train"              | "trains"                     | "train"
  breakfast    | "My horse's breakfast" | "our horses' breakfast"      | "your horse breakfast"
  kin          | "Your granddaddy"      | "the jackalope's granddaddy" | "my granddaddy"
}

pub fn Name.term(self, kind: Kind) -> Term { Term { name: @heard, kind } }

pub table Count | said: Str | top: Int | bottom: Int {
  half          | "1/2"     | 1        | 2
  one           | "1"       | 1        | 1
  three         | "three"   | 3        | 1
  mixed         | "2.5"     | 5        | 2
}

fn Count.value(self) -> Fraction { Fraction(@top, @bottom) }

// The star stands for the count.
pub table Comparison | kind: Kind | is_inverse: Bool | said: Str {
  as_tall            | :height    | false            | "stands * times as tall as"
  taller             | :height    | false            | "is * times taller than"
  as_short           | :height    | true             | "is * times as short as"
  height_of          | :height    | false            | "is * times the height of"
  as_much            | :weight    | false            | "weighs * times as much as"
  heavier            | :weight    | false            | "is * times heavier than"
  lighter            | :weight    | true             | "is * times lighter than"
  as_fast            | :speed     | false            | "runs * times as fast as"
  faster             | :speed     | false            | "is * times faster than"
  slower             | :speed     | true             | "goes * times slower than"
  as_long            | :time      | false            | "takes * times as long as"
  longer             | :time      | false            | "lasts * times longer than"
  shorter            | :time      | true             | "lasts * times shorter than"
}

// A breakfast is a well-known event, so to be as short as one is a time.
fn Comparison.kind_against(self, other: Name) -> Kind {
  if self is :as_short and other is :breakfast { :time } else { @kind }
}

table verb_for(kind: Kind) -> Str {
  :height => "stands"
  :weight => "weighs"
  :speed  => "runs"
  :time   => "takes"
}

// A unit in the plural, and its size.
pub data Scale { said: Text, size: Fraction }

// A speed may be told in any unit of height for any unit of time.
pub fn scales_for(kind: Kind) -> List<Scale> {
  if kind is :speed {
    return units_for(:height).flat_map(far => units_for(:time).map(long => Scale {
      said: "{far.plural} per {long.name}",
      size: Fraction(far.size, long.size),
    }))
  }

  units_for(kind).map(unit => Scale { said: unit.plural, size: Fraction(unit.size) })
}

fn units_for(kind: Kind) -> List<Unit> { Unit.all.filter(unit => unit.kind == kind) }

pub fn pick_scale(kind: Kind, which: u8) -> Scale {
  scales = scales_for(kind)
  scales[Int(which) % scales.size]
}

// `unit` picks among the units of whichever kind of measure is wanted.
pub data Figure { count: Count, unit: u8 }

fn Figure.said(self, kind: Kind) -> Text { "{@count.said} {pick_scale(kind, @unit).said}" }
fn Figure.size(self, kind: Kind) -> Fraction { @count.value().times(pick_scale(kind, @unit).size) }

// What's boasted of a subject.
pub type Brag =
  | compare(Comparison, Count, Name)
  | measure(Kind, Figure)
  | rate(Kind, Figure, Kind, Figure, Name)
  | cover(Count, Name, Figure)

pub fn Brag.said(self, sense: Sense = :exactly) -> Text {
  exact = @said_exactly()
  (verb, some(rest)) = exact.cut(' ') else panic("a brag begins with its verb")
  "{verb} {sense.said}{rest}"
}

pub fn Brag.asked(self, subject: Name, sense: Sense) -> Text {
  said = @said(sense)
  (verb, some(rest)) = said.cut(' ') else panic("a brag begins with its verb")
  if verb == "is" { return "Is {subject.object} {rest}?" }
  "Does {subject.object} {if verb == "goes" { "go" } else { verb.trim_suffix("s") }} {rest}?"
}

fn Brag.said_exactly(self) -> Text {
  match self {
    :compare(how, count, other) => "{how.said.replace("*", count.said)} {other.object}"
    :measure(kind, figure) => "{verb_for(kind)} {figure.said(kind)}"
    :rate(kind, figure, per_kind, per, other) =>
      "{verb_for(kind)} {figure.said(kind)} for every {per.said(per_kind)} of {other.object}"
    :cover(count, other, span) =>
      "covers {count.said} times the height of {other.object} in {span.said(:time)}"
  }
}

table opposite(sense: Sense) -> Sense {
  :exactly   => :exactly
  :more_than => :less_than
  :at_least  => :at_most
  :less_than => :more_than
  :at_most   => :at_least
}

pub fn Brag.meant(self, subject: Name, sense: Sense = :exactly) -> Fact {
  is_inverse = self is :compare(how, _, _) and how.is_inverse
  Fact { ..@meant_exactly(subject), sense: if is_inverse { opposite(sense) } else { sense } }
}

fn Brag.meant_exactly(self, subject: Name) -> Fact {
  match self {
    :compare(how, count, other) => Fact {
      left: subject.term(how.kind_against(other)),
      ratio: if how.is_inverse { count.value().inverse() } else { count.value() },
      right: other.term(how.kind_against(other)),
    }
    :measure(kind, figure) => Fact {
      left: subject.term(kind),
      ratio: figure.size(kind),
      right: none,
    }
    :rate(kind, figure, per_kind, per, other) => Fact {
      left: subject.term(kind),
      ratio: figure.size(kind).over(per.size(per_kind)),
      right: other.term(per_kind),
    }
    :cover(count, other, span) => Fact {
      left: subject.term(:speed),
      ratio: count.value().over(span.size(:time)),
      right: other.term(:height),
    }
  }
}

// What a question wants its answer in.
pub type Wanted = anything | unit(u8) | thing(Name)
pub data Question { subject: Name, kind: Kind, wanted: Wanted }

pub fn Question.said(self) -> Text {
  name = @subject.object
  asked = match @kind {
    :height => "How tall is {name}"
    :weight => "How much does {name} weigh"
    :speed => "How fast does {name} run"
    :time => "How long does {name} take"
  }

  match @wanted {
    :anything => "{asked}?"
    :unit(which) => "{asked} in {pick_scale(@kind, which).said}?"
    :thing(other) => "{asked} next to {other.object}?"
  }
}
