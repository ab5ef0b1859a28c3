// One conversation: takes the player's lines, and returns the jackalope's.
import ./boast { Boast, Quantity }
import ./meaning { is_about, meaning_of }
import ./request { Scale }
import ./song { Singer }
import ./tale { Deduction, Tale, Told }
import ./thing { Thing }
import ./topping { Topper }
import ./voice

// A boast that's waiting for the player to say which part was stretched.
data Dispute { told: Told, against: Deduction }

// `topic` is the subject of the player's last boast, and `to_explain` has the latest deductions.
pub type Game {
  tale: Tale,
  topper: Topper,
  singer: Singer,
  topic: Thing? = none,
  dispute: Dispute? = none,
  to_explain: List<Deduction> = [],
  pub readonly is_over: Bool = false,
}
  // "Why" never gives a reason that has been taken back.
  claim every deduction in @to_explain { @tale.supports(deduction) }
  // A dispute is only open while standing boasts prove the new one false.
  claim if @dispute is some(open) {
    @tale.has_heard(open.told)
      and @tale.supports(open.against)
      and open.against.refutes(open.told.boast)
  }

spec fn Game.next_told(self, boast: Boast) -> Told {
  Told { number: @tale.told.size + 1, teller: :player, boast }
}

// Says that the lines yodel the boast if it's in dispute, and otherwise echo it and top it with a
// consequence.
spec fn Game.is_verdict(self, lines: [Text], told: Told) -> Bool {
  if @dispute is some(open) {
    return open.told == told and lines == voice.yodel(told, open.against)
  }

  @tale.stands(told)
    and lines.has(voice.numbered(told))
    and not @to_explain.is_empty()
    and every deduction in @to_explain { lines.has(voice.concluded(deduction)) }
}

pub fn Game.new(seed: Int) -> Game {
  Game { tale: Tale(), topper: Topper(seed), singer: Singer() }
}

pub fn Game.respond(edit self, line: Str) -> List<Text> {
  claim never uses voice.yodel except [Game.weigh]

  // A line that isn't understood changes nothing at all.
  claim if request.read(line, old @topic) fails _ { identical(self, old self) }

  // A boast stands until the player names its number.
  claim every told: Told {
    if (old @tale).stands(told) and not @tale.stands(told) {
      request.read(line, old @topic) returns asked
        and asked is :blame(number) | :forget(number)
        and number == told.number
    }
  }

  // Outside a dispute, a boast is weighed just as it was read and the player is told what became of
  // it, and one that's forgotten falls.
  claim if old @dispute is none
      and not line.is_blank()
      and request.read(line, old @topic) returns asked {
    match asked {
      :boast(boast) => boast.says_nothing() or @is_verdict(result, (old self).next_told(boast))
      :forget(number) => every told: Told {
        if told.number == number { not @tale.stands(told) }
      }
      else => true
    }
  }

  // A question gets the answer that was worked out for it.
  claim if not line.is_blank() and request.read(line, old @topic) returns :ask(quantity, scale) {
    deduce_in(old @tale, quantity, scale).is_empty()
      or result == voice.answered(deduce_in(old @tale, quantity, scale))
  }

  // A boast that's only asked gets the tale's ruling, even in a dispute, and records nothing.
  claim if not line.is_blank() and request.read(line, old @topic) returns :check(boast) {
    result == voice.ruled((old @tale).judge(boast))
      and identical(@tale, old @tale)
      and identical(@dispute, old @dispute)
      and @topic == old @topic
  }

  // Outside a dispute, a boast is yodeled just when it can't be true along with those that stand.
  claim if request.read(line, old @topic) returns :boast(boast) {
    if old @dispute is none and not line.is_blank() {
      (@dispute is none) == (old @tale).allows(boast)
    }
  }

  if line.is_blank() { return [] }
  asked = request.read(line, @topic) catch confusion {
    return [@reminder() else voice.confused(confusion)]
  }

  match asked {
    :boast(boast) => @hear(boast)
    :blame(number) => @blame(number)
    :blame_newest => @blame_newest()
    :forget(number) => if @dispute is none { @take_back(number) } else { @blame(number) }
    :ask(quantity, scale) => @answer(quantity, scale)
    :check(boast) => @check(boast)
    :explain => voice.explained(@to_explain)
    :recite => voice.recited(@tale.standing())
    :help => voice.help
    :quit => {
      @is_over = true
      voice.farewell
    }
  }
}

// Asks again which part was stretched, if that's still open.
fn Game.reminder(self) -> Text? {
  @dispute.map(open => voice.ask_which(open.told, open.against))
}

fn Game.hear(edit self, boast: Boast) -> List<Text> {
  claim @tale.keeps(old @tale)
  claim if old @dispute is none and not boast.says_nothing() {
    @is_verdict(result, (old self).next_told(boast))
  }

  claim if old @dispute is none { (@dispute is none) == (old @tale).allows(boast) }

  proof tale.standing_boasts_agree(@tale)
  if @reminder() is some(question) { return ["One whopper at a time.", question] }
  @topic = boast.subject
  if boast.says_nothing() { return ["Everything matches itself. That's no boast."] }
  @weigh(@tale.hear(:player, boast))
}

// Accepts the boast and tops it, or opens a dispute over it.
fn Game.weigh(edit self, told: Told) -> List<Text> {
  proved require @dispute is none and @tale.has_heard(told)
  claim @tale.keeps(old @tale)
  claim (@dispute is not none) == (voice.yodel called)
  claim (@dispute is none) == (old @tale).allows(told.boast)
  claim @is_verdict(result, told)

  grounds = @tale.grounds(told.boast)
  survey = @topper.survey(@tale, told.boast)
  if @tale.offer(told) is some(against) {
    @dispute = Dispute { told, against }
    @to_explain = [against]
    return voice.yodel(told, against)
  }

  topping = @topper.top(edit @tale, told.boast, survey)
  @to_explain = topping.consequences()
  voice.sung(@singer.sing(told.boast)) + voice.accepted(told, grounds) + voice.topped(topping)
}

fn Game.blame_newest(edit self) -> List<Text> {
  open = @dispute.take() else return [voice.no_dispute]
  [voice.struck(open.told), voice.corrected(open.against)]
}

fn Game.blame(edit self, number: Int) -> List<Text> {
  claim every told: Told {
    if (old @tale).stands(told) and told.number != number { @tale.stands(told) }
  }

  open = @dispute else return [voice.no_dispute]
  if number == open.told.number { return @blame_newest() }
  stretched = open.against.chain.first_where(step => step.number == number)
    else return ["#{number} is no part of this.", voice.ask_which(open.told, open.against)]

  // Another chain may still stand against the new boast, so it's weighed again.
  @dispute = none
  @retract(number)
  outcome = @weigh(open.told)
  var lines: List<Text> = [voice.struck(stretched)]
  if @dispute is none and @correction(stretched.boast) is some(truth) {
    if not outcome.has(voice.concluded(truth)) { lines.push(voice.corrected(truth)) }
  }

  lines + outcome
}

// Returns the figure that rules a boast out, or the tightest limit that does.
fn Game.correction(self, boast: Boast) -> Deduction? {
  @tale.rework(boast).first_where(truth => truth.conclusion.bound().rules_out(boast.bound()))
}

fn Game.take_back(edit self, number: Int) -> List<Text> {
  proved require @dispute is none

  told = @tale.standing().first_where(each => each.number == number)
    else return ["No boast #{number} stands. Say \"tale\" to hear the ones that do."]

  @retract(number)
  [voice.struck(told)]
}

fn Game.retract(edit self, number: Int) {
  proved require @dispute is none

  @tale.retract(number)
  @to_explain = []  // They may have rested on that boast.
}

fn Game.answer(edit self, quantity: Quantity, scale: Scale) -> List<Text> {
  claim identical(@tale, old @tale)
  spec found = deduce_in(old @tale, quantity, scale)
  claim found.is_empty() or result == voice.answered(found)

  figures = deduce_in(@tale, quantity, scale)
  if figures.is_empty() { return [voice.unknown(quantity)] }
  @to_explain = figures
  voice.answered(figures)
}

fn Game.check(edit self, boast: Boast) -> List<Text> {
  ruling = @tale.judge(boast)
  if not ruling.figures.is_empty() { @to_explain = ruling.figures }
  voice.ruled(ruling)
}

fn deduce_in(tale: Tale, quantity: Quantity, scale: Scale) -> List<Deduction> {
  // An answer rests on standing boasts, and is about what was asked, in the terms that were asked
  // for.
  claim if result is [first, ..] {
    tale.is_answer(result, quantity, meaning_of(first.conclusion).right)
  }

  claim match scale {
    :thing(thing) => tale.is_answer(result, quantity, Quantity { ..quantity, thing })
    :unit(unit) => tale.is_answer(result, quantity, none) and every found in result {
      found.conclusion.predicate is :measured(amount) and amount.unit == unit
    }
    :anything => tale.is_answer(result, quantity, none) or tale.is_answer([], quantity, none)
  }

  match scale {
    :thing(other) => tale.deduce(quantity, other)
    :unit(unit) => tale.deduce(quantity, none).map(found => found.in_unit(unit))
    :anything => {
      in_units = tale.deduce(quantity, none)
      if not in_units.is_empty() { return in_units }
      other = standard_for(tale, quantity) else return []
      tale.deduce(quantity, other)
    }
  }
}

// Picks the thing to tell a size against: the player's before the jackalope's, then an exact
// comparison before a limit, and then the one that was last brought up.
fn standard_for(tale: Tale, quantity: Quantity) -> Thing? {
  related = tale.limited_against(quantity) + tale.relatives(quantity)
  alike = related.filter(known => known.quantity.measure == quantity.measure)
  (alike.last_where(known => not known.is_invented) else try alike.last()).quantity.thing
}
