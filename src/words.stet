// Splits a line into words, and matches phrases against them.
import unicode
import ./measure { NamedUnit }

// `said` keeps the player's capitals, for names. A stop is a mark that ends a sentence.
pub data Word { said: Text, lower: Text, follows_comma: Bool, follows_stop: Bool }

pub fn Word.follows_pause(self) -> Bool { @follows_comma or @follows_stop }
pub fn Word.is_capitalized(self) -> Bool { @said != @lower }

const punctuation = ascii_set(",!?;:\"()#")

const respellings = [
  ("’", "'"),
  ("“", " "),
  ("”", " "),
  ("½", " 1/2"),
  ("¼", " 1/4"),
  ("¾", " 3/4"),
]

// Control characters count as spaces, so that a name can't carry one back to the terminal.
pub fn split(line: Str) -> List<Word> {
  var plain = copy line
  for (fancy, spelled) in respellings { plain = plain.replace(fancy, spelled) }
  var words = List<Word>(), follows_comma = false, follows_stop = false
  for piece in unicode.split_where(plain, c => c.is_space() or c.is_unsafe_to_print()) {
    var said = piece.trim_chars(punctuation)
    while said.strip_suffix(".") is some(shorter) { said = shorter.trim_chars(punctuation) }
    (leading, trailing) = if said.is_empty() { (piece, none) } else { piece.cut_text(said) }
    if leading.has(',') { follows_comma = true }
    if said.is_empty() { continue }
    words.push(Word { said, lower: unicode.lower(said), follows_comma, follows_stop })
    follows_comma = trailing is some(marks) and marks.has(',')
    follows_stop = trailing is some(marks) and is_stop(marks, words)
  }

  words
}

// Says whether these marks, right after the last of the words, end a sentence.
fn is_stop(marks: Str, words: [Word]) -> Bool {
  marks.bytes.any(mark => mark is '!' | '?' | ';')
    or (marks.has('.') and not ends_in_short_form(words))
}

fn ends_in_short_form(words: [Word]) -> Bool {
  last = (words.last() else return false).lower
  is_initial = last.split('.').all(part => part.char_list() is [only] and unicode.is_letter(only))
  is_initial or before(words, "mr|mrs|ms|dr|st|mt|jr") is not none or ends_in_short_unit(words)
}

// True of "6 ft", "6-ft" and "6ft". "In" is only short for inches after a figure.
fn ends_in_short_unit(words: [Word]) -> Bool {
  text = words.last_items(2).map(word => word.lower.replace("-", " ")).join(" ")
  start =
    text.bytes.find_last_where(byte => byte.is_digit() or byte == ' ').map(at => at + 1) else 0
  if text[start..] != "in" { return NamedUnit.is_short_form(text[start..]) }
  text[..start].trim_end().bytes.last() is some(byte) and byte.is_digit()
}

// Returns what follows the phrase, if the words begin with it. A bar sets off other phrases that
// will do, as in "a|an", and the first that matches wins.
pub fn after(words: [Word], phrases: Str) -> [Word]? {
  first = try words.first()
  for phrase in phrases.split('|') {
    if not phrase.starts_with(first.lower) { continue }  // This saves counting its words.
    size = phrase.words().count()
    if size <= words.size and spells(words[..size], phrase) { return words[size..] }
  }

  none
}

// Returns what comes before the phrase, if the words end with it.
pub fn before(words: [Word], phrases: Str) -> [Word]? {
  last = try words.last()
  for phrase in phrases.split('|') {
    if not phrase.ends_with(last.lower) { continue }
    start = words.size - phrase.words().count()
    if start >= 0 and spells(words[start..], phrase) { return words[..start] }
  }

  none
}

// Drops the phrase if it's there.
pub fn skip(words: [Word], phrases: Str) -> [Word] { after(words, phrases) else words }

pub fn is_just(words: [Word], phrases: Str) -> Bool {
  phrases.split('|').any(phrase => spells(words, phrase))
}

// Returns the words on each side of the phrase's first appearance.
pub fn cut(words: [Word], phrases: Str) -> ([Word], [Word])? {
  for at in 0..words.size {
    if after(words[at..], phrases) is some(rest) { return (words[..at], rest) }
  }

  none
}

// Says whether a stop or a comma comes between these words. A comma needs no space after it, but
// one between digits is part of a figure.
pub fn has_pause(words: [Word]) -> Bool {
  for position, word in words {
    if position > 0 and word.follows_pause() { return true }
    text = word.said.bytes
    for at in 1..text.size - 1 {
      if text[at] == ',' and not (text[at - 1].is_digit() and text[at + 1].is_digit()) {
        return true
      }
    }
  }

  false
}

fn spells(words: [Word], phrase: Str) -> Bool {
  var at = 0
  for expected in phrase.words() {
    if at == words.size or words[at].lower != expected { return false }
    at += 1
  }

  at == words.size
}
