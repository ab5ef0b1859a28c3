// Passes over the words that add nothing to a boast, so that they don't end up in a name.
import ./number
import ./small_words { determiners, possessives, subject_openers }
import ./words { Word, after, before, is_just, skip }

const adverbs = "only|just|also|still|now|really|actually|sure|always|even|easily"

// Drops the stray words that come right after a verb.
pub fn trim_start(words: [Word]) -> [Word] {
  var rest = words
  while after(rest, adverbs) is some(shorter) { rest = shorter }
  rest
}

// The same, where a name comes next. A name may begin with one, as "still water" does.
pub fn trim_up_to_name(words: [Word]) -> [Word] {
  rest = trim_start(words)
  if after(rest, subject_openers) is none { words } else { rest }
}

// Drops the stray words between a name and its verb, unless that leaves no name.
pub fn trim_end(words: [Word]) -> [Word] {
  var name = words
  while before(name, adverbs) is some(shorter) {
    is_a_still = before(name, "still") is not none and wants_noun(shorter)
    if is_a_still or is_no_name(shorter) { break }
    name = shorter
  }

  name
}

pub fn without_too(words: [Word]) -> [Word] {
  var rest = words
  while before(rest, "too") is some(shorter) { rest = shorter }
  rest
}

// Drops the verb that ends "as tall as I am". In "as heavy as my does", they're deer.
pub fn without_last_verb(words: [Word]) -> [Word] {
  at = words.find_last_where(word => is_just([word], "as|than")) else return words
  name = before(trim_end(words[at + 1..]), "am|is|are|do|does") else return words
  if is_no_name(name) { words } else { words[..at + 1 + trim_end(name).size] }
}

// Drops the "own" in "his own hat".
pub fn without_own(words: [Word]) -> List<Word> {
  var kept = List<Word>()
  for word in words {
    is_own = word.lower == "own" and not word.follows_pause()
    if not is_own or before(kept, possessives) is none { kept.push(word) }
  }

  kept
}

// Drops the end of "three barns piled up".
pub fn without_stacking(words: [Word]) -> [Word] {
  heaped = before(words, "up on top of each other|on top of each other|up") else words
  counted = before(heaped, "stacked|piled") else return words
  if heaped.size == words.size and is_no_name(counted) { words } else { counted }
}

fn is_no_name(words: [Word]) -> Bool { words.is_empty() or is_just(words, determiners) }

// True of "one", "half a", "Bill's" and "the height of his", but not of "a friend of his".
pub fn wants_noun(words: [Word]) -> Bool {
  count = number.read(words) catch _ { none }
  counted = if count is some(found) { found.rest } else { words }
  name = skip(counted, "of|the height of|the weight of|the speed of|the time of")
  last = name.last() else return true
  if is_just([last], "his|this|that") { return name.size == 1 }
  is_just([last], determiners) or last.lower.ends_with("'s") or last.lower.ends_with("s'")
}
