// Splits a line into words, and matches phrases against them.
import unicode

// `said` keeps the player's capitals, for names.
pub data Word { said: Text, lower: Text, follows_comma: Bool }

const punctuation = ascii_set(",!?;:\"()#")

const respellings = [
  ("’", "'"),
  ("“", " "),
  ("”", " "),
  ("½", " 1/2"),
  ("¼", " 1/4"),
  ("¾", " 3/4"),
]

// Control characters count as spaces, so that a name can't carry one back to the terminal.
pub fn split(line: Str) -> List<Word> {
  var plain = copy line
  for (fancy, spelled) in respellings { plain = plain.replace(fancy, spelled) }
  var words = List<Word>(), follows_comma = false
  for piece in unicode.split_where(plain, c => c.is_space() or c.is_unsafe_to_print()) {
    var said = piece.trim_chars(punctuation)
    while said.strip_suffix(".") is some(shorter) { said = shorter.trim_chars(punctuation) }
    (leading, trailing) = if said.is_empty() { (piece, none) } else { piece.cut_text(said) }
    if leading.has(',') { follows_comma = true }
    if said.is_empty() { continue }
    words.push(Word { said, lower: unicode.lower(said), follows_comma })
    follows_comma = trailing is some(marks) and marks.has(',')
  }

  words
}

// Returns what follows the phrase, if the words begin with it. A bar sets off other phrases that
// will do, as in "a|an", and the first that matches wins.
pub fn after(words: [Word], phrases: Str) -> [Word]? {
  for phrase in phrases.split('|') {
    size = phrase.words().count()
    if size <= words.size and spells(words[..size], phrase) { return words[size..] }
  }

  none
}

// Returns what comes before the phrase, if the words end with it.
pub fn before(words: [Word], phrases: Str) -> [Word]? {
  for phrase in phrases.split('|') {
    start = words.size - phrase.words().count()
    if start >= 0 and spells(words[start..], phrase) { return words[..start] }
  }

  none
}

// Drops the phrase if it's there.
pub fn skip(words: [Word], phrases: Str) -> [Word] { after(words, phrases) else words }

pub fn is_just(words: [Word], phrases: Str) -> Bool {
  phrases.split('|').any(phrase => spells(words, phrase))
}

// Returns the words on each side of the phrase's first appearance.
pub fn cut(words: [Word], phrases: Str) -> ([Word], [Word])? {
  for at in 0..words.size {
    if after(words[at..], phrases) is some(rest) { return (words[..at], rest) }
  }

  none
}

// Says whether a comma comes between these words, even with no space after it. One between digits
// is part of a figure.
pub fn has_comma(words: [Word]) -> Bool {
  for position, word in words {
    if position > 0 and word.follows_comma { return true }
    text = word.said.bytes
    for at in 1..text.size - 1 {
      if text[at] == ',' and not (text[at - 1].is_digit() and text[at + 1].is_digit()) {
        return true
      }
    }
  }

  false
}

fn spells(words: [Word], phrase: Str) -> Bool {
  var at = 0
  for expected in phrase.words() {
    if at == words.size or words[at].lower != expected { return false }
    at += 1
  }

  at == words.size
}
