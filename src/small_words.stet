// The articles and pronouns, as lists for `words.after` and its like. The longer lists are made
// from the shorter ones, and each says how it differs.

// Before a word, these mean somebody who has been named. "My" and "your" always mean the speakers.
pub const possessives = "his|her|its|their"

// These pick out a particular thing, which "a" and "an" don't.
pub const definite_determiners = "the|my|our|your|{possessives}"

// These wait for a noun. "That" isn't one of them, since it may also stand alone or open a line.
pub const determiners = "a|an|{definite_determiners}"

const subject_pronouns = "he|she|it|they"
const object_pronouns = "him|her|it|them"

// Alone, each of these means the last boast's subject.
pub const lone_pronouns = "{subject_pronouns}|{object_pronouns}"

// A name that begins with one of these needs somebody to have been named.
pub const pronouns = "{lone_pronouns}|{possessives}"

// A name can't hold these after its first word. It may hold "he", "she" or "they", as "the horse he
// rides" does.
pub const inner_pronouns = "{object_pronouns}|{possessives}"

// Alone, these name nothing, whoever has been named.
pub const pointers = "mine|yours|this|that|himself|herself|itself|themselves"

// These can only be the first word of a subject.
pub const subject_openers = "{determiners}|i|you|{subject_pronouns}"

// After a count, these begin a whole name and not a kind of thing, as in "half that barn". "It" is
// left out, since it only does so when no word follows.
pub const object_openers = "{determiners}|that|me|you|him|them"

// Says whether a word in lower case is in one of these lists.
pub fn is_among(word: Str, list: Str) -> Bool { list.contains(word) and list.split('|').has(word) }
