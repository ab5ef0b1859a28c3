# The Jackalope Does the Math

This is a game for the terminal, in which you swap tall tales with a horned rabbit. The jackalope
remembers every comparison of height, weight, speed and time, and works out what your boasts imply.
It tops each boast with a consequence. When your figures disagree, it yodels the chain back and asks
which part was stretched.

## How to play
Build the program and start it. With a seed it answers the same way each time, and without one it
varies its own boasts.

    stet build
    tmp/main --seed 1

Type one boast or question on each line. In this game, the jackalope's lines are the indented ones.

      Dusk on the range. Something with long ears and antlers is listening from the
      sagebrush, and it never forgets a figure. Tell it a tall one, such as:
        My horse is as tall as three barns.
      Say "help" for more, or "bye" to ride on.

    My horse is as tall as three barns.
        ~ I looked up at your horse from down on the flat,
        ~ Leaned back a mite farther, and off came my hat.
      #1 You say your horse is as tall as 3 barns.
      I've measured one of those myself.
      #2 I say a barn is 30 feet tall.
      So your horse must be 90 feet tall!
      Think how far breakfast has to travel.
      #3 I say your horse's breakfast takes 1 minute for every 2 feet of your horse's height.
      So your horse's breakfast must take 45 minutes!

    His breakfast takes five minutes.
      Yodel-ay-ee-WHOA! Those figures don't agree.
        Yodel-ay!   #3 I say your horse's breakfast takes 1 minute for every 2 feet of your horse's height.
        Odel-ee!    #1 You say your horse is as tall as 3 barns.
        Ay-ee-oo!   #2 I say a barn is 30 feet tall.
      So your horse's breakfast must take 45 minutes!
        But-ee-hoo! #4 You say your horse's breakfast takes 5 minutes.
      Which part was stretched? Say 3, 1, 2 or 4.

    4
      Out goes #4. It happens to the best of us.
      Told straight, your horse's breakfast takes 45 minutes.

    Is my horse over 20 yards tall?
      Yes.
      By my figures, your horse is 90 feet tall.

    bye
      Two antlers dip into the sage, and the jackalope is gone.

Answer a yodel with the number of the boast that was stretched. You may blame the jackalope's boasts
as well as your own.

A boast may compare two things, give a figure or set a limit:

    My mule weighs as much as a dozen cows.
    I run ten times faster than a train.
    My cat climbs three barns a minute.
    My nap is no longer than a winter.
    My mule weighs at least twice as much as I do.

You may ask for any size, in the unit that you like. You may also ask any boast with a leading is,
are, am, do or does, and you'll get "Yes.", "No." or "Could be."

    How much does my mule weigh in tons?
    How fast am I in miles a minute?
    Is my horse over a mile high?

Say `why` to get the jackalope's reasons, and `tale` to hear every boast that stands. Say `forget 1` to
take back boast #1, `help` for a reminder of all this, and `bye` to end the game.

The jackalope reads by simple rules, and may mishear you. So read the "You say" line, which shows what
was recorded, and forget the boast if it's wrong. The rules and their limits are at the end of this
page.

Metric figures are written as decimals, so a three ton mule weighs "2,721.55422 kilograms". Nothing
is rounded, so one whose decimal never ends keeps its fraction, as in "1/3 of a meter". Figures in
other units and multiples keep theirs too.

## What's proved
The proofs are about boasts and questions as the jackalope heard them. Hearing is only tested: which
things, measure and figure a line means. So a misheard line can still get a wrong answer or a wrong
yodel, or let a contradiction by. Putting boasts and figures into words is only tested too.
src/meaning.stet says what it is for a boast to be true.

Where limits stand, a rule marked † is checked on every call. The search through limits isn't proved,
but a proved check stops the program if that search has missed anything.

Figures:
- Fractions of any size are multiplied, divided, added and compared exactly.
- Working out a decimal rounds nothing, and succeeds for every fraction whose decimal ends. Writing
  out its digits is only tested.
- Every figure or limit that's deduced, for a topper, a yodel, a correction or an answer, is true
  whenever the boasts in its chain are, whichever unit it's told in. That includes a speed in any unit
  of height for any unit of time.
- The unit that the jackalope picks never changes a size. If it makes a height, a weight or a time
  less than one, it's inches, centimeters, ounces, grams or seconds. Which of the allowed units it
  picks is only tested.
- No deduction takes one measure for another. Only a rate, such as "1 minute for every 2 feet" or
  "3 barns a minute", ties two of them together.
- An answer rests on standing boasts, and is about the thing and the measure that you asked about.
- If you ask "in feet" or "in barns", and exact boasts lead to that figure, you get it alone. If you
  don't say what you want it in, you get it in units whenever anything is known in units.
- † The limits that are worked out for an answer are the tightest that follow, on both sides. That each
  of them is then printed is only tested.
- † A yes-or-no question gets "Yes." just when the standing boasts make it true, and "No." just when
  they rule it out. Asking leaves the tale, any dispute and who "he" is as they were.

Contradictions:
- † The boasts that stand, yours and the jackalope's, can always all be true at once.
- † Outside a dispute, a boast is yodeled just when it can't be true with those that stand.
- Outside a dispute, each boast is accepted or yodeled, unless it says nothing, like "a barn is as tall
  as a barn".
- A yodel lists standing boasts that can't all be true along with the new one. It then gives a figure
  or a limit that follows from them, and then the new boast.

The conversation:
- Each of your boasts that's accepted without a dispute is echoed, and topped with a consequence of
  boasts that stand.
- The jackalope's own boasts join those that stand. The reasons that it keeps for "why" never include
  a boast that was taken back.
- A boast stands until a line blames or forgets its number. Outside a dispute, forgetting one removes
  just that one.
- A line that the jackalope refuses as not understood changes nothing.

## What's checked at run time
Reducing a fraction leaves no remainder, a search for a chain that should exist finds it, no boast
could tighten the limits that a search found, a figure is only converted to a unit of its own measure,
some unit suits each size, the jackalope's own boasts are never refused, and the consequence that it
picks can be worked out. If one of those failed, the program would stop. The proofs are about the
turns that finish.

## What's only tested
- Reading English and numbers, each unit's name, measure and size, and telling which names are one
  thing.
- The wording of every line, and all that's printed for "why", "tale" and a boast that's blamed or
  forgotten, including the topper or the next yodel that follows a blame.
- A decimal's point, commas and zeros, which figures are metric, and that a metric figure is
  written the same way on every line: the listener refuses any other form.
- That a yodel's chain is a shortest one, in order, and which answers settle a dispute.
- That a size with nothing known in units is told against another thing, and that the lower limit
  comes first.
- Which boasts get the "honest liar" line, and the numbers in it.
- When the jackalope guesses a figure, which consequence tops a limit, and that a topper is news that
  follows from the boast it tops.
- That a tale of 500 limits is answered promptly, and that a decimal of 2,001 places is told in full
  (test/run.sh).

src/conversation.tests plays generated games against a slow model. It checks each echo against what
the player meant, and each consequence, yodel, answer and reason against the boasts that stand.
src/limits.tests does the same for games with limits, and asks each boast before it's made. Both play
through src/night.tests. src/echo.tests tries each unit, verb and word of comparison. All read the
jackalope's lines with src/listener.tests, which has its own grammar and units, and shares only
fractions with the program. src/main.tests plays the game that's shown above.

The rules of hearing are only tested too, each in many forms of sentence, and a refused line is
checked to record nothing and use no number. These are some of the tests:
- src/stray.tests checks that a word that's passed over changes nothing.
- src/owner.tests checks that "his" is answered as its owner's name would be, and that a name means the
  same alone as when it owns something.
- src/mention.tests checks that "my horse's weight" is never read as a height.
- src/pace.tests checks that a pace is the same speed or limit in each wording.
- src/asking.tests checks that a boast is read the same when it's asked.

## What the jackalope can hear
It reads by a few simple rules, and no rule can read all English. NOTES.md has the finer points.

### Words that are passed over
- Only, just, also, still, now, really, actually, sure, always, even and easily are passed over on
  either side of the verb, unless that leaves no name ("my still").
- So is a final "too", and the am, is, are, do or does that ends a comparison ("as I am").
- So is "stacked" or "piled" after what's counted, alone or with "up" or "on top of each other".
- So is "own" after "his", "her", "its" or "their", and "much" or "far" before a comparative.

### Figures and counts
- The gap in "is … tall" and its like has to begin with a number, "a" or "an".
- "A dozen and a half" is 18, and "a thousand pound bull" is one bull. A size in a name is only part
  of the name, so to give a 100 foot pine a height, say how tall it is.
- An owner is read as it would be alone, so "a quarter horse's saddle" is one saddle, and "two quarter
  horses' saddles" are two. But before a capitalized owner's measure, a part is a part, as in "is a
  third Bill's height".

### Measures and comparisons
- "My horse's height" and "the speed of light" mean that measure of the horse, or of light, and are
  refused where another measure is wanted.
- "Is shorter" and "is as short as" are heights, unless a time unit or a well-known event follows. A
  winter is such an event, and a story isn't. "Twice as short" is half as tall.
- "Three feet taller" is refused. So is a comparison that ends in "by" and an amount in units, but
  "the barn by the creek" is a name.

### Limits and paces
- A limit is a comparative with no multiple ("taller than", "no taller than"), or an exact boast with
  more than, over, less than, under, at least or at most after its verb. "At least as slow" is at most
  as fast.
- Between the verb and a number, "up to" is refused.
- A pace, such as "four barns a minute", may stand in any comparison of speeds, so "twice as slow as
  four barns a minute" is two barns a minute.
- A limit on a pace's time limits the speed the other way, so "a mile in under a minute" is more than
  60 miles an hour. "Within" is "in at most", and a second limit is refused. Before the time, just,
  only and exactly are passed over, and about, almost and nearly are refused.

### Names
- A name can't run across a comma, or hold "I" or "I've" among other words.
- Nor can a name run across a full stop, "!", "?" or ";" that ends a word. A full stop doesn't count
  after an initial, a unit's short form ("a 6 ft. pine"), or Mr, Mrs, Ms, Dr, St, Mt or Jr.
- A final apostrophe makes an owner only after an s, as in "my cows' trough". In "Ol' Blue" and "my
  buckin' bronco" it's part of the word.

### Pronouns
- After a boast's verb, "his", "her", "its" or "their" before a word means that line's subject, up to
  its first owner. That's Bill in "Bill's belt is half as tall as his hat".
- It means the last boast's subject where this line's subject is "I" or "you", begins with such a word,
  or would be compared with itself ("my dog is twice his height"). So does any other pronoun, such as a
  lone "him", or the "it" of "half of it".
- A name can't hold his, her, its, their, him, it or them after its first word, as "the top of his
  hat" does. "The height of his hat" and "two of his horses" are fine.
- Alone, "mine", "yours", "this", "that" and "himself" name nothing.

### Lines that aren't boasts
A denial, with "not", "cannot" or a word ending in "n't", isn't a boast. Nor is "can my horse run 30
mph".

## Where it falls short

### Words that it doesn't know
- There's no length or distance, so "my rope is 30 feet long" gets "Which measure?".
- Any other word is taken as part of a name, and so makes a new thing. That goes for "my horse
  *probably* weighs", "as tall as *only* three barns", "three barns *partner*" with no comma, "is *a
  bit* tall", "*no longer* weighs", "a barn's *heights*" and "my horse's *top speed*".
- A unit or a number that isn't known is taken for a thing, which the "You say" line may not show. That
  goes for millimeters, metric tons, decades, "a half-hour", "percent" and "a quadrillion".
- The rules can also pass over too much. "My old still weighs 3 tons" is about "your old", and "as tall
  as a salt flat" is about "a salt".

### Names that it gets wrong
- William and Williams are one name, since one looks like the other's plural. An odd plural that
  src/noun.stet doesn't list makes a new thing.
- "The roof of a barn", "the roof of the barn" and "the barn's roof" are three things.
- The jackalope may take Sitting Bull for a bull, and guess at his weight.
- "Cowboys' hats" is echoed as "Cowboys's hats", since a capitalized owner is taken for one person.
  "The cowboys' hats" is echoed as typed.
- "Max' hat" is one name, with no owner. Say "Max's hat".

### Where the words can't settle the meaning
- A counted subject is added up. That suits "ten cows weigh five tons", but "two of my cows are 5 feet
  tall" makes each of them 2 1/2 feet.
- "My nap is shorter than a story" is about heights. Say "takes less time than a story".
- "A third grandpa's height" is all of a third grandpa's. Say "a third of grandpa's height". The other
  way round, "is a Quarter Horse's height" is a quarter of Horse's, so leave off its capitals.
- "As fast as a train every day" is a pace, of one train's height a day. Leave off "every day".
- The rule for "his" goes by position, and not by sense. "My dog is as tall as his knee" is about the
  dog's knee, whoever came before, and "Bill's horse weighs as much as its saddle" is about Bill's
  saddle. To mean another owner, name it.

### Questions
- A question has no "You say" line, so a stray word in one just gets "Could be."
- After "is", nothing marks where the subject ends. "Is Apollo 11 1/3 as tall as a barn" is about
  Apollo, and "is my horse twice Billy the Kid's height" gets "Could be." Ask "does Apollo 11 stand 1/3
  as tall as a barn", or "is my horse twice as tall as Billy the Kid".
- The jackalope can't work out "how tall are three barns", "how fast is my cat in barns a minute" or
  "what is the height of my horse in meters". For the last, ask "how tall is my horse in meters".
- After a question that it couldn't answer, "why" explains an earlier line.
