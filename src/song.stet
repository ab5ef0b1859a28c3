// The couplet that the jackalope sings back at a boast.
import ./boast { Boast }
import ./measure { Measure }

// A star stands for the boast's subject, which is never followed by a verb that has to agree.
table Couplet | measure: Measure | is_of_smallness: Bool | first: Str                                      | second: Str {
  hat         | :height          | false                 | "I looked up at * from down on the flat,"       | "Leaned back a mite farther, and off came my hat."
  snow        | :height          | false                 | "There's snow up on * the whole of July,"       | "And a line of tired eagles that couldn't get by."
  moon        | :height          | false                 | "I climbed up on * one late afternoon,"         | "And got both my antlers hung up on the moon."
  clover      | :height          | true                  | "I hunted for * till the summer was over,"      | "And never once thought to look under the clover."
  scale       | :weight          | false                 | "They tried to weigh * on the stockyard's new scale," | "And the needle came down by the Oregon Trail."
  canyon      | :weight          | false                 | "They rested * on the plain for a spell,"       | "And that's how the county came into a well."
  barge       | :weight          | false                 | "We ferried * on the Rio one day,"              | "And the river got up and moved out of the way."
  breeze      | :weight          | true                  | "Tie a string around *, and a rock, if you please," | "For I feel in my whiskers the start of a sneeze."
  shadow      | :speed           | false                 | "I raced against * from here to Cheyenne,"      | "And my shadow gave up and went home again."
  echo        | :speed           | false                 | "I hollered at * to hold up and wait,"          | "But my howdy got there about three Sundays late."
  spots       | :speed           | false                 | "One pass of * through the cattleman's lots,"   | "And the cows were all standing a yard from their spots."
  moss        | :speed           | true                  | "I waited for * where the wagon roads cross,"   | "And my whole northern side has grown over with moss."
  beard       | :time            | false                 | "I sat through *, and just as I feared,"        | "I got up with grandkids asleep in my beard."
  acorn       | :time            | false                 | "At the start of * I let one acorn fall,"       | "By the end I had shade, and some firewood and all."
  clock       | :time            | false                 | "I tried timing * by the old courthouse clock," | "Till it threw up its hands and went out for a walk."
  blink       | :time            | true                  | "I saved up for * and I got a front seat,"      | "Then I blinked, and they swept me back out in the street."
}

// Counts the songs about each measure, so that the couplets take turns.
pub type Singer { sung: Map<Measure, Int> = Map() }

pub fn Singer.new() -> Singer { Singer {} }

pub fn Singer.sing(edit self, boast: Boast) -> List<Text> {
  measure = boast.measure()
  fitting = Couplet.all.filter(
    each => each.measure == measure and each.is_of_smallness == boast.is_of_smallness()
  )
  couplet = fitting[(@sung.get(measure) else 0) % fitting.size]
  @sung.increment(measure)
  [couplet.first.replace("*", boast.subject.object()), copy couplet.second]
}
