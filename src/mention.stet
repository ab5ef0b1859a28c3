// Reads a side of a boast that may name its measure, as "my horse's height" does, and keeps one
// measure from being taken for another.
import ./amount { read_amount }
import ./boast { Predicate }
import ./confusion { Confusion }
import ./count { once, read_count, split_multiple }
import ./fraction { Fraction }
import ./measure { Amount, Measure }
import ./number { Reading }
import ./phrase { Standard, read_standard, read_things }
import ./stray
import ./thing { Topic }
import ./vocabulary { Adjective, Verb, named_measure, read_measure_of }
import ./words { Word }

// A subject or what it's held up against, and the measure that it names, as "my horse's height"
// does.
pub data Mention { standard: Standard, named: Measure? }

pub fn Mention.standard_for(self, measure: Measure) -> Standard {
  if (@named else measure) != measure { fail Confusion.which_measure }
  @standard
}

pub fn read_mention(words: [Word], topic: Topic) -> Mention {
  read_named_measure(words, topic)
    else Mention { standard: read_standard(words, topic), named: none }
}

// Reads "my horse's height" or "twice the height of three barns".
pub fn read_named_measure(words: [Word], topic: Topic) -> Mention? {
  Reading { value: times, rest } = split_multiple(words, :elsewhere)
  (measure, standard) = try read_quantities(rest, topic)
  scaled: Standard = match standard {
    :things(count, thing) => :things(times.times(count), thing)
    :amount(amount) => :amount(amount.times(times))
  }

  if scaled is :amount(amount) { check_unit(measure, amount) }
  Mention { standard: scaled, named: measure }
}

// Reads "the height of three barns" or "two horses' height".
pub fn read_quantities(words: [Word], topic: Topic) -> (Measure, Standard)? {
  if read_measure_of(words) is some((measure, other)) {
    // In "the height of a ton of hay", the hay is a thing.
    if read_amount(other) is some(size)
        and size.amount.unit.measure() != measure
        and not size.rest.is_empty() {
      (count, thing) = read_things(other, topic)
      return (measure, :things(count, thing))
    }

    return (measure, read_standard(other, topic))
  }

  owned = stray.without_stacking(words)
  if Measure.from_name((try owned.last()).lower) is none { return none }
  count = read_count(owned) else once(owned)
  quantity = try phrase.read_quantity(count.rest, topic)
  (quantity.measure, :things(count.value, quantity.thing))
}

// These have no length but a time, so "is as long as" one of them is plain enough.
const events = """
    winter summer autumn night morning afternoon evening lifetime drought storm thunderstorm sermon
    speech song rodeo dance war nap siesta breakfast lunch supper dinner wait sneeze blink wink
    yawn heartbeat
    """

// The verb and the adjective have to agree. If neither names a measure, a unit or an event may.
pub fn measure_of(verb: Verb, adjective: Adjective?, standard: Standard) -> Measure {
  if verb is :be and standard is :amount(amount) {
    is_long_time = adjective is some(:long | :short) and amount.unit.measure() is :time
    if adjective is none or is_long_time { return amount.unit.measure() }
  }

  if verb is :be and adjective is some(:long | :short) and standard is :things(_, other) {
    if events.words().any(event => other.is_a(event)) { return :time }
  }

  named_measure(verb, adjective) else fail Confusion.which_measure
}

pub fn predicate_for(measure: Measure, times: Fraction, standard: Standard) -> Predicate {
  // Whatever was said to be tall comes out as a height, and likewise for the other measures.
  claim if succeeds {
    (result is :compared(told, _, _) and told == measure)
      or (result is :measured(amount) and amount.unit.measure() == measure)
  }

  match standard {
    :things(count, other) => :compared(measure, times.times(count), other)
    :amount(amount) => {
      check_unit(measure, amount)
      :measured(amount.times(times))
    }
  }
}

pub fn check_unit(measure: Measure, amount: Amount) {
  if amount.unit.measure() != measure { fail Confusion.wrong_unit(measure, amount.unit) }
}
