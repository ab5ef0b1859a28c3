// What the tests of hearing share: ways to play a line, forms to try a word in, and the refusals.
import ./boast { Boast }
import ./game { Game }
import ./request

// Reads the first line of a game. It has to be asked if it ends in "?", and told if it doesn't.
pub fn heard(line: Str) -> Boast {
  match request.read(line, none) {
    :check(boast) if line.ends_with("?") => boast
    :boast(boast) if not line.ends_with("?") => boast
    else => panic("it's heard as another kind of line: {line}")
  }
}

// Returns the answer to a line partway through a game, and then what shows the state that it left:
// the reasons, who "he" is, the next boast's number, and the boasts that stand.
pub fn outcome(line: Str) -> List<List<Text>> {
  var game = Game(1)
  _ = game.respond("My horse is 60 feet tall")
  [line, "why", "how tall is he", "Bo weighs as much as Cy", "tale"].map(said => game.respond(said))
}

pub fn is_understood(line: Str) -> Bool {
  reply = outcome(line)[0]
  reply.size > 1 or reply[0].starts_with("By my figures")
}

// Expects just this answer, and a game that goes on as if the line had been blank.
pub fn check_refused(line: Str, answer: Str) {
  replies = outcome(line)
  expect replies[0] == [answer]
  expect replies[1..] == outcome("")[1..]
}

// Says whether the last of these lines is yodeled.
pub fn is_disputed(lines: [Str]) -> Bool {
  var game = Game(1)
  lines.map(line => game.respond(line)).last() is some(reply) and reply[0].contains("WHOA")
}

// A star is beside the verb, and a plus follows what's counted.
pub const frames = """
    My horse * is * as tall as three barns +
    My horse * is * twice as tall as two barns + exactly
    My horse * is * three barns + high
    My horse * stands * every bit as tall as a barn +
    My horse * is * the height of three barns +
    My horse * weighs * 3 tons +
    My horse * can * run * 30 mph
    My cat * climbs * three barns + a minute
    The cattle run * takes * a week flat
    Lunch * takes * an hour for every ton of me
    Barns + * are * 30 feet tall
    Ten cows + * weigh * five tons
    My horse's height * is * 90 feet
    My still * must * be * 9 feet tall
    Bill's still * is * 9 feet tall
    The height of my still * is * 9 feet
    My darlin' * weighs * a ton
    A friend of mine * weighs * a ton
    Well, I reckon he * weighs * a ton
    I'm * 6 feet tall
    My mule * is * much taller than three barns +
    My mule * weighs * more than ten cows +
    My mule * can * run * at least 30 mph
    How tall * is * my horse
    How tall * does * my horse * stand * in yards
    What is * my horse's height
    """

pub fn filled(frame: Str, beside_verb: Str = "", after_count: Str = "") -> Text {
  frame.replace("*", beside_verb).replace("+", after_count)
}

// Each has a star where a name goes.
pub const places = """
    * weighs 3 tons
    * really can run 30 mph
    Well, I reckon * now is as tall as a barn
    The height of * is 9 feet
    My dog is twice as tall as *
    My dog is 3 times taller than *
    My dog weighs as much as two of *
    My dog weighs half *
    My dog weighs more than *
    My dog is no shorter than *
    My dog is half the height of *
    My dog covers the height of * in a minute
    Lunch takes an hour for every ton of *
    Is * taller than my horse
    Is my horse at least as tall as *
    Does * weigh over a ton
    How tall is *
    How much does * weigh
    How tall is my horse next to *
    What is the speed of *
    """

pub const missed =
  "My ears missed that. Try one boast, like \"my mule weighs as much as six cows\"."

pub const exact = "I only deal in exact figures. Put a number on it."

pub const which =
  "Which measure? I know \"is as tall as\", \"weighs\", \"is as fast as\" and \"takes\"."

pub const by_how_much = "By how many times? Say it like \"three times taller than a barn\"."
pub const yardstick = "Even out here a yardstick won't stretch. Boast about something else."
pub const trimmings = "Just the boast, partner. Leave off the trimmings."
pub const who = "Who's that? Give me a name first."
