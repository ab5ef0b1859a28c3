// Settles who "his" or its like means after a boast's verb.
import ./mention { read_named_measure }
import ./phrase { read_things }
import ./small_words { possessives }
import ./thing { Thing, Topic }
import ./words { Word, cut }

// Returns the topic to try first for the words after the verb, if "his" is among them. In it, "his"
// is the subject's.
pub fn topic_after(subject: [Word], rest: [Word], topic: Topic) -> Topic? {
  if cut(rest, possessives) is none { return none }

  // A subject that can't be read is refused later. Until then anyone may stand in for it, so that
  // the player isn't asked who "his" is instead.
  his = read_owner(subject, topic) catch _ { thing.player }
  Topic { ..topic, his }
}

// That's the subject up to its first owner. "I" and "you" are never "he", so they change nothing.
fn read_owner(subject: [Word], topic: Topic) -> Thing? {
  named = match read_named_measure(subject, topic)?.standard {
    some(:things(_, measured)) => measured
    else => read_things(subject, topic).1
  }

  if named.first_owner is some(owner) { return owner.value }
  is_i_or_you =
    named.person is :player | :jackalope and cut(subject, "jackalope|jackalope's") is none
  if is_i_or_you { topic.his } else { named }
}
