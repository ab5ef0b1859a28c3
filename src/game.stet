// One conversation: takes the player's lines, and returns the jackalope's.
import ./boast { Boast }
import ./request
import ./tale { Deduction, Tale, Told }
import ./thing { Thing }
import ./topping { Topper }
import ./voice

// A boast that's waiting for the player to say which part was stretched.
data Dispute { told: Told, against: Deduction }

// `topic` is the subject of the player's last boast.
pub type Game {
  tale: Tale,
  topper: Topper,
  topic: Thing? = none,
  dispute: Dispute? = none,
  pub readonly is_over: Bool = false,
}

pub fn Game.new(seed: Int) -> Game { Game { tale: Tale(), topper: Topper(seed) } }

pub fn Game.respond(edit self, line: Str) -> List<Text> {
  if line.is_blank() { return [] }
  asked = request.read(line, @topic) catch confusion {
    return [@reminder() else voice.confused(confusion)]
  }

  match asked {
    :boast(boast) => @hear(boast)
    :blame(number) => @blame(number)
    :blame_newest => @blame_newest()
    :quit => {
      @is_over = true
      voice.farewell
    }
  }
}

// Asks again which part was stretched, if that's still open.
fn Game.reminder(self) -> Text? {
  @dispute.map(open => voice.ask_which(open.told, open.against))
}

fn Game.hear(edit self, boast: Boast) -> List<Text> {
  if @reminder() is some(question) { return ["One whopper at a time.", question] }
  @topic = boast.subject
  if boast.says_nothing() { return ["Everything matches itself. That's no boast."] }
  @weigh(@tale.hear(:player, boast))
}

// Accepts the boast and tops it, or opens a dispute over it.
fn Game.weigh(edit self, told: Told) -> List<Text> {
  questions = @topper.open_questions(@tale, told.boast)
  if @tale.offer(told) is some(against) {
    @dispute = Dispute { told, against }
    return voice.yodel(told, against)
  }

  voice.topped(told, @topper.top(edit @tale, told.boast, questions))
}

fn Game.blame_newest(edit self) -> List<Text> {
  open = @dispute.take() else return ["Nothing's in dispute. Tell me another."]
  [voice.struck(open.told), voice.corrected(open.against)]
}

fn Game.blame(edit self, number: Int) -> List<Text> {
  open = @dispute else return ["Nothing's in dispute. Tell me another."]
  if number == open.told.number { return @blame_newest() }
  stretched = open.against.chain.first_where(step => step.number == number)
    else return ["#{number} is no part of this.", voice.ask_which(open.told, open.against)]

  // Another chain may still stand against the new boast, so it's weighed again.
  @dispute = none
  @tale.retract(number)
  outcome = @weigh(open.told)
  var lines: List<Text> = [voice.struck(stretched)]
  if @dispute is none and @tale.rework(stretched.boast) is some(truth) {
    lines.push(voice.corrected(truth))
  }

  lines + outcome
}
