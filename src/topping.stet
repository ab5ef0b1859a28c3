// Decides how the jackalope tops a boast. It only picks what to say: the tale works out each
// figure, and weighs the jackalope's boasts just as it does the player's.
import random
import ./boast { Boast, Equation, Quantity }
import ./bound { Bound, Relation }
import ./fraction { Fraction }
import ./lore { Spun }
import ./measure { Measure }
import ./tale { Deduction, Known, Tale, Told }
import ./thing { Thing }

pub type Remark = aside(Text) | boast(Told) | consequence(Deduction)
pub data Topping { remarks: List<Remark> }

// Says that each boast is the jackalope's and stands, and each consequence rests on boasts that do.
pub spec fn are_backed(remarks: [Remark], tale: Tale) -> Bool {
  every remark in remarks {
    match remark {
      :aside(_) => true
      :boast(own) => own.teller is :jackalope and tale.stands(own)
      :consequence(deduction) => tale.supports(deduction)
    }
  }
}

pub fn Topping.consequences(self) -> List<Deduction> {
  claim every deduction in result { @remarks.has(:consequence(deduction)) }
  claim result.is_empty() == not @remarks.any(remark => remark is :consequence(_))

  @remarks.filter_map(remark => if remark is :consequence(deduction) {
    some(copy deduction)
  } else {
    none
  })
}

// Asks for a quantity in units, or else against another thing. If there's no exact figure, the
// answer is the limit on the same side as `relation`.
data Question { quantity: Quantity, against: Thing? = none, relation: Relation = :exactly }

// What a boast is about to settle. `news` asks for the end of it that gains a figure or a limit in
// units, or else for its subject.
pub type Survey { questions: List<Question>, news: Question }

// `kin_used` counts the relations that have been boasted of, and `guessed` has the measures for
// which the jackalope has offered a figure of its own.
pub type Topper { rng: random.Rng, kin_used: Size = 0, guessed: List<Measure> = [] }

pub fn Topper.new(seed: Int) -> Topper { Topper { rng: random.new(seed) } }

// Looks at the tale before it accepts the boast. The questions are ones that it can't answer now
// but can then, so each answer is a consequence of this boast, and one that nobody has stated.
pub fn Topper.survey(edit self, tale: Tale, boast: Boast) -> Survey {
  Equation { left, right, .. } = boast.equation()
  if boast.relation is not :exactly { return survey_limit(tale, boast) }
  if tale.has_figure(left, right) {
    return Survey { questions: [], news: Question { quantity: left } }
  }

  Survey {
    questions: [@open_comparison(tale, boast), @open_figure(tale, boast)].filter_map(
      question => question
    ),
    news: Question {
      quantity: if right is some(other) and tale.has_figure(left) { other } else { left },
    },
  }
}

// One end of a limit: the question for it in units, and what it's about to be newly limited
// against.
data End { in_units: Question, tightened: List<Known?> }

fn End.new(tale: Tale, quantity: Quantity, limit: Bound, far: Quantity?) -> End {
  End {
    in_units: Question { quantity, relation: limit.relation },
    tightened: tale.tightened(quantity, limit, far),
  }
}

// A limit gets one consequence: in units if it can, and otherwise against a third thing.
fn survey_limit(tale: Tale, boast: Boast) -> Survey {
  Equation { left, right, .. } = boast.equation()
  var ends: List<End> = [End(tale, left, boast.bound(), right)]
  if right is some(other) {
    ends.push(End(tale, other, boast.bound().turned(), left))
    if ends.first_where(end => end.tightened.has(none)) is some(end) {
      return Survey { questions: [end.in_units], news: end.in_units }
    }
  }

  comparisons = ends.filter_map(end => end.against_third_thing(boast))
  Survey { questions: comparisons.first_items(1), news: ends[0].in_units }
}

fn End.against_third_thing(self, boast: Boast) -> Question? {
  named = boast.things().map(thing => copy thing.key)
  for entry in @tightened {
    some(Known { quantity, is_invented: false }) = entry else continue
    if quantity.measure == @in_units.quantity.measure and not named.has(quantity.thing.key) {
      return Question { ..@in_units, against: quantity.thing }
    }
  }

  none
}

// Pairs one end of the boast with something of the player's that's tied to the other end.
fn Topper.open_comparison(edit self, tale: Tale, boast: Boast) -> Question? {
  equation = boast.equation()
  if @pick_relative(tale, equation.right, equation.left.measure) is some(far) {
    return Question { quantity: equation.left, against: far }
  }

  right = try equation.right
  Question { quantity: right, against: try @pick_relative(tale, equation.left, right.measure) }
}

fn Topper.pick_relative(edit self, tale: Tale, of: Quantity?, measure: Measure) -> Thing? {
  fitting =
    tale.relatives(of).filter(known => known.quantity.measure == measure and not known.is_invented)
  (try @rng.choice(fitting)).quantity.thing
}

// Finds something that the boast gives its first figure. One from an earlier boast is the better
// surprise.
fn Topper.open_figure(edit self, tale: Tale, boast: Boast) -> Question? {
  Equation { left, right, .. } = boast.equation()
  has_right_figure = right.map(quantity => tale.has_figure(quantity)) else true
  if not has_right_figure and not tale.has_figure(left) { return none }
  settled = if has_right_figure { left } else { try right }
  relatives = tale.relatives(settled)
  if @rng.choice(relatives.filter(known => not known.is_invented)) is some(known) {
    return Question { quantity: known.quantity, against: none }
  }

  // A boast in units has stated its own figure.
  quantity = if right is none { (try @rng.choice(relatives)).quantity } else { settled }
  Question { quantity, against: none }
}

// Tops a boast that the tale has just accepted.
pub fn Topper.top(edit self, edit tale: Tale, boast: Boast, survey: Survey) -> Topping {
  claim tale.keeps(old tale) and are_backed(result.remarks, tale)
  claim result.remarks.any(remark => remark is :consequence(_))

  var remarks = survey.questions.map(question => Remark.consequence(answer(tale, question)))
  if remarks.is_empty() { remarks = @guess_figure(edit tale, boast) }

  // What the player's own boasts imply comes first, and a long answer gets no yarn on top.
  has_room = remarks.count(remark => remark is :consequence(_)) < 2
  is_in_units = if boast.relation is :exactly {
    tale.has_figure(survey.news.quantity)
  } else {
    boast.is_in_units()
      or remarks.any(remark => remark is :consequence(told) and told.conclusion.is_in_units())
  }

  if has_room and is_in_units and spin_yarn(edit tale, survey.news) is some(yarn) {
    remarks += yarn
  }

  if remarks.is_empty() { remarks = @boast_of_kin(edit tale, boast) }
  Topping { remarks }
}

// Puts a figure on the thing that the subject was held up against. This is done just once for a
// measure, and only if the player has given no figure or limit in units, since a guess could then
// contradict a tale that was sound.
fn Topper.guess_figure(edit self, edit tale: Tale, boast: Boast) -> List<Remark> {
  claim tale.keeps(old tale) and are_backed(result, tale)
  claim result.is_empty() or result.any(remark => remark is :consequence(_))

  equation = boast.equation()
  other = equation.right else return []
  if @guessed.has(other.measure) { return [] }
  guess = lore.look_up(other) else return []
  is_measured = tale.limited_against(none)
    .any(known => known.quantity.measure == other.measure and not known.is_invented)
  if is_measured { return [] }
  @guessed.push(other.measure)
  tell_with_figure(edit tale, guess, Question { quantity: equation.left, relation: boast.relation })
}

// Tells the first yarn about the quantity that hasn't been told.
fn spin_yarn(edit tale: Tale, news: Question) -> List<Remark>? {
  claim tale.keeps(old tale)
  claim if result is some(remarks) { are_backed(remarks, tale) }
  claim if result is some(remarks) { remarks.any(remark => remark is :consequence(_)) }

  yarns = lore.yarns_about(news.quantity)
  yarn = try yarns.first_where(each => not tale.has_heard_of(each.boast.equation().left))
  tell_with_figure(edit tale, yarn, Question { ..news, quantity: yarn.boast.equation().left })
}

// Tells a boast, and then the figure or the limit that it gives a quantity.
fn tell_with_figure(edit tale: Tale, spun: Spun, question: Question) -> List<Remark> {
  claim tale.keeps(old tale) and are_backed(result, tale)
  claim result.any(remark => remark is :consequence(_))

  own = tell(edit tale, spun.boast)
  [:aside(spun.aside), :boast(own), :consequence(answer(tale, question))]
}

// A comparison is told with the greater thing first, as a boast should be.
fn answer(tale: Tale, question: Question) -> Deduction {
  claim tale.supports(result)

  Question { quantity, against, relation } = question
  found = on_side_of(relation, tale.deduce(quantity, against))
  told = found.conclusion.bound()
  is_lesser = told.relation.side.map(side => side is :upper) else told.ratio.is_below_one()
  if against is some(other) and is_lesser {
    return answer(tale, Question {
      quantity: Quantity { ..quantity, thing: other },
      against: quantity.thing,
      relation: relation.turned(),
    })
  }

  found
}

fn on_side_of(relation: Relation, figures: [Deduction]) -> Deduction {
  claim figures.has(result)

  figures.first_where(found => found.conclusion.relation.goes_with(relation))
    else panic("a boast has just settled this")
}

// Outdoes the boast's subject with a relation, and says the same boast of that relation.
fn Topper.boast_of_kin(edit self, edit tale: Tale, boast: Boast) -> List<Remark> {
  claim tale.keeps(old tale) and are_backed(result, tale)
  claim result.any(remark => remark is :consequence(_))

  measure = boast.measure()
  var kin = lore.kin(@kin_used, measure)
  while tale.has_heard_of(kin) {
    @kin_used += 1
    kin = lore.kin(@kin_used, measure)
  }

  @kin_used += 1
  factor = Fraction(@rng.between(2, 7))
  times = if boast.is_of_smallness() { factor.inverse() } else { factor }
  own = tell(edit tale, Boast {
    subject: kin.thing,
    predicate: :compared(measure, times, boast.subject),
  })

  outdone = on_side_of(boast.relation, tale.rework(Boast { ..boast, subject: kin.thing }))
  [:aside(lore.scoffs[@rng.below(lore.scoffs.size)]), :boast(own), :consequence(outdone)]
}

// The jackalope only boasts about what the tale leaves open, so it can't be refused.
fn tell(edit tale: Tale, boast: Boast) -> Told {
  claim tale.keeps(old tale) and tale.stands(result) and result.teller is :jackalope

  told = tale.hear(:jackalope, boast)
  if tale.offer(told) is not none { panic("the jackalope's boast was about something left open") }
  told
}
