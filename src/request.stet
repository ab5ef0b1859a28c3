// Works out what a line asks for.
import ./boast { Boast }
import ./number
import ./phrase { Confusion }
import ./sentence
import ./thing { Thing }
import ./words { Word, after, before, is_just, skip }

pub type Request = boast(Boast) | blame(number: Int) | blame_newest | quit

const openers = "well|why|now|and|but|so|oh|okay|ok|howdy|heck|shoot|shucks|actually|i reckon|i swear|i say|i tell you|that"

// `topic` is what "he" or "its" refers to.
pub fn read(line: Str, topic: Thing?) -> Request fails Confusion {
  all = words.split(line)
  if is_just(all, "bye|goodbye|good night|goodnight|so long|adios|quit|exit") { return :quit }

  var rest = all[..]
  while after(rest, openers) is some(shorter) { rest = shorter }
  if is_just(rest, "new|the new one|the last one|my new one|last") { return :blame_newest }
  if read_boast_number(before(rest, "was stretched") else rest) is some(blamed) {
    return :blame(blamed)
  }

  :boast(sentence.read_boast(without_contraction(rest), topic))
}

fn read_boast_number(words: [Word]) -> Int? {
  found = try (number.read(skip(words, "number|boast")) catch _ { none })
  if not found.rest.is_empty() or found.value.denominator.to_u64() != 1 { return none }
  Int.of(try found.value.numerator.to_u64())
}

// Opens up "I'm" or "he's" at the start. Anywhere else, 's marks an owner.
fn without_contraction(said: [Word]) -> List<Word> {
  if after(said, "i'm|you're|he's|she's|it's|they're") is some(rest) {
    return words.split("{said[0].said.cut('\'').0} is") + copy rest
  }

  copy said
}
