// Decides how the jackalope tops a boast. It only picks what to say: the tale works out each
// figure, and weighs the jackalope's boasts just as it does the player's.
import random
import ./boast { Boast, Equation, Quantity }
import ./fraction { Fraction }
import ./lore { Spun }
import ./measure { Measure }
import ./tale { Deduction, Tale, Told }
import ./thing { Thing }

pub type Remark = aside(Text) | boast(Told) | consequence(Deduction)
pub data Topping { remarks: List<Remark> }

// Says that each boast is the jackalope's and stands, and each consequence rests on boasts that do.
pub spec fn are_backed(remarks: [Remark], tale: Tale) -> Bool {
  every remark in remarks {
    match remark {
      :aside(_) => true
      :boast(own) => own.teller is :jackalope and tale.stands(own)
      :consequence(deduction) => tale.supports(deduction)
    }
  }
}

pub fn Topping.consequences(self) -> List<Deduction> {
  claim every deduction in result { @remarks.has(:consequence(deduction)) }
  claim result.is_empty() == not @remarks.any(remark => remark is :consequence(_))

  @remarks.filter_map(remark => if remark is :consequence(deduction) {
    some(copy deduction)
  } else {
    none
  })
}

// Asks for a quantity in units, or else against another thing.
data Question { quantity: Quantity, against: Thing? }

// What a boast is about to settle. `news` is the end of it that had no figure, if just one had.
pub type Survey { questions: List<Question>, news: Quantity }

// `kin_used` counts the relations that have been boasted of, and `guessed` has the measures for
// which the jackalope has offered a figure of its own.
pub type Topper { rng: random.Rng, kin_used: Size = 0, guessed: List<Measure> = [] }

pub fn Topper.new(seed: Int) -> Topper { Topper { rng: random.new(seed) } }

// Looks at the tale before it accepts the boast. The questions are ones that it can't answer now
// but can then, so each answer is a consequence of this boast, and one that nobody has stated.
pub fn Topper.survey(edit self, tale: Tale, boast: Boast) -> Survey {
  Equation { left, right, .. } = boast.equation()
  if tale.has_figure(left, right) { return Survey { questions: [], news: left } }
  Survey {
    questions: [@open_comparison(tale, boast), @open_figure(tale, boast)].filter_map(
      question => question
    ),
    news: if right is some(other) and tale.has_figure(left) { other } else { left },
  }
}

// Pairs one end of the boast with something of the player's that's tied to the other end.
fn Topper.open_comparison(edit self, tale: Tale, boast: Boast) -> Question? {
  equation = boast.equation()
  if @pick_relative(tale, equation.right, equation.left.measure) is some(far) {
    return Question { quantity: equation.left, against: far }
  }

  right = try equation.right
  Question { quantity: right, against: try @pick_relative(tale, equation.left, right.measure) }
}

fn Topper.pick_relative(edit self, tale: Tale, of: Quantity?, measure: Measure) -> Thing? {
  fitting =
    tale.relatives(of).filter(known => known.quantity.measure == measure and not known.is_invented)
  (try @rng.choice(fitting)).quantity.thing
}

// Finds something that the boast gives its first figure. One from an earlier boast is the better
// surprise.
fn Topper.open_figure(edit self, tale: Tale, boast: Boast) -> Question? {
  Equation { left, right, .. } = boast.equation()
  has_right_figure = right.map(quantity => tale.has_figure(quantity)) else true
  if not has_right_figure and not tale.has_figure(left) { return none }
  settled = if has_right_figure { left } else { try right }
  relatives = tale.relatives(settled)
  if @rng.choice(relatives.filter(known => not known.is_invented)) is some(known) {
    return Question { quantity: known.quantity, against: none }
  }

  // A boast in units has stated its own figure.
  quantity = if right is none { (try @rng.choice(relatives)).quantity } else { settled }
  Question { quantity, against: none }
}

// Tops a boast that the tale has just accepted.
pub fn Topper.top(edit self, edit tale: Tale, boast: Boast, survey: Survey) -> Topping {
  claim tale.keeps(old tale) and are_backed(result.remarks, tale)
  claim result.remarks.any(remark => remark is :consequence(_))

  var remarks = survey.questions.map(question => Remark.consequence(answer(tale, question)))
  if remarks.is_empty() { remarks = @guess_figure(edit tale, boast) }

  // What the player's own boasts imply comes first, and a long answer gets no yarn on top.
  has_room = remarks.count(remark => remark is :consequence(_)) < 2
  if has_room and spin_yarn(edit tale, survey.news) is some(yarn) { remarks += yarn }
  if remarks.is_empty() { remarks = @boast_of_kin(edit tale, boast) }
  Topping { remarks }
}

// Puts a figure on the thing that the subject was held up against. This is done just once for a
// measure, and only if the player has given none, since two guesses could contradict a tale that
// was sound.
fn Topper.guess_figure(edit self, edit tale: Tale, boast: Boast) -> List<Remark> {
  claim tale.keeps(old tale) and are_backed(result, tale)
  claim result.is_empty() or result.any(remark => remark is :consequence(_))

  equation = boast.equation()
  other = equation.right else return []
  is_measured = tale.relatives(none)
    .any(known => known.quantity.measure == other.measure and not known.is_invented)
  if is_measured or tale.has_figure(other) or @guessed.has(other.measure) { return [] }
  guess = lore.look_up(other) else return []
  @guessed.push(other.measure)
  tell_with_figure(edit tale, guess, equation.left)
}

// Tells the first yarn about the quantity that hasn't been told, if there's a figure to spin it
// from.
fn spin_yarn(edit tale: Tale, quantity: Quantity) -> List<Remark>? {
  claim tale.keeps(old tale)
  claim if result is some(remarks) { are_backed(remarks, tale) }
  claim if result is some(remarks) { remarks.any(remark => remark is :consequence(_)) }

  if not tale.has_figure(quantity) { return none }
  yarns = lore.yarns_about(quantity)
  yarn = try yarns.first_where(each => not tale.has_heard_of(each.boast.equation().left))
  tell_with_figure(edit tale, yarn, yarn.boast.equation().left)
}

// Tells a boast, and then the figure that it gives a quantity.
fn tell_with_figure(edit tale: Tale, spun: Spun, quantity: Quantity) -> List<Remark> {
  claim tale.keeps(old tale) and are_backed(result, tale)
  claim result.any(remark => remark is :consequence(_))

  own = tell(edit tale, spun.boast)
  [
    :aside(spun.aside),
    :boast(own),
    :consequence(answer(tale, Question { quantity, against: none })),
  ]
}

// A comparison is told with the greater thing first, as a boast should be.
fn answer(tale: Tale, question: Question) -> Deduction {
  claim tale.supports(result)

  Question { quantity, against } = question
  [found] = tale.deduce(quantity, against) else panic("the boast settled this question")
  if against is some(other) and found.conclusion.equation().ratio.is_below_one() {
    return answer(tale, Question {
      quantity: Quantity { ..quantity, thing: other },
      against: quantity.thing,
    })
  }

  found
}

// Outdoes the boast's subject with a relation, and says the same boast of that relation.
fn Topper.boast_of_kin(edit self, edit tale: Tale, boast: Boast) -> List<Remark> {
  claim tale.keeps(old tale) and are_backed(result, tale)
  claim result.any(remark => remark is :consequence(_))

  measure = boast.measure()
  var kin = lore.kin(@kin_used, measure)
  while tale.has_heard_of(kin) {
    @kin_used += 1
    kin = lore.kin(@kin_used, measure)
  }

  @kin_used += 1
  factor = Fraction(@rng.between(2, 7))
  times = if boast.is_of_smallness() { factor.inverse() } else { factor }
  own = tell(edit tale, Boast {
    subject: kin.thing,
    predicate: :compared(measure, times, boast.subject),
  })

  [outdone] =
    tale.rework(Boast { ..boast, subject: kin.thing }) else panic("two boasts make a chain")
  [:aside(lore.scoffs[@rng.below(lore.scoffs.size)]), :boast(own), :consequence(outdone)]
}

// The jackalope only boasts about what the tale leaves open, so it can't be refused.
fn tell(edit tale: Tale, boast: Boast) -> Told {
  claim tale.keeps(old tale) and tale.stands(result) and result.teller is :jackalope

  told = tale.hear(:jackalope, boast)
  if tale.offer(told) is not none { panic("the jackalope's boast was about something left open") }
  told
}
