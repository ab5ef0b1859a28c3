# The Jackalope Does the Math

Swap tall tales with a horned rabbit who remembers every comparison of height, weight, speed and
time, and works out what your boasts imply. It tops each one, and when your figures disagree, it
yodels the chain back and asks which part was stretched.

    stet build
    tmp/main             # with --seed N, it answers the same way each time

Type a boast on each line. `help` lists the rest, and `bye` ends the game.

    My horse is as tall as three barns.
        ~ I looked up at your horse from down on the flat,
        ~ Leaned back a mite farther, and off came my hat.
      #1 You say your horse is as tall as 3 barns.
      I've measured one of those myself.
      #2 I say a barn is 30 feet tall.
      So your horse must be 90 feet tall!
      Think how far breakfast has to travel.
      #3 I say your horse's breakfast takes 1 minute for every 2 feet of your horse's height.
      So your horse's breakfast must take 45 minutes!

    His breakfast takes five minutes.
      Yodel-ay-ee-WHOA! Those figures don't agree.
        Yodel-ay!   #3 I say your horse's breakfast takes 1 minute for every 2 feet of your horse's height.
        Odel-ee!    #1 You say your horse is as tall as 3 barns.
        Ay-ee-oo!   #2 I say a barn is 30 feet tall.
      So your horse's breakfast must take 45 minutes!
        But-ee-hoo! #4 You say your horse's breakfast takes 5 minutes.
      Which part was stretched? Say 3, 1, 2 or 4.

Answer with a number. You may blame the jackalope's boasts as well as your own. Then try:

    My mule weighs as much as a dozen cows.
    I run ten times faster than a train.
    My cat climbs three barns a minute.
    My nap is as long as three winters.
    How much does my mule weigh in tons?
    How fast am I in miles a minute?
    why
    tale
    forget 1

A boast may also be a limit, which is chained with exact boasts and rates. Any boast may be asked
with a leading is, are, am, do or does, and gets "Yes.", "No." or "Could be.":

    My horse is taller than a mountain.
    My mule weighs at least twice as much as I do.
    My nap is no longer than a winter.
    How tall is my horse?
    Is my horse over a mile high?

Metric figures are written as decimals, so a three ton mule weighs "2,721.55422 kilograms". Nothing
is rounded, so one whose decimal never ends keeps its fraction, as in "1/3 of a meter". Figures in
other units and multiples keep theirs too. Where the jackalope picks the unit of a height, a weight or
a time, only inches, centimeters, ounces, grams or seconds may have a figure below one.

## What the jackalope can hear
It reads by a few simple rules, and no rule can read all English.
- Only, just, also, still, now, really, actually, sure, always, even and easily are passed over on
  either side of the verb, unless that leaves no name ("my still"). So is a final "too", and so is
  "stacked" or "piled" after what's counted, alone or with "up" or "on top of each other", and "own"
  after "his", "her", "its" or "their". So is "much" or "far" before a comparative, and the am, is,
  are, do or does that ends a comparison ("as I am").
- A limit is a comparative with no multiple ("taller than", "no taller than"), or an exact boast with
  more than, over, less than, under, at least or at most after its verb. "At least as slow" is at most
  as fast. "Is shorter" and "is as short as" are heights, unless a time unit or a well-known event
  follows, and a story is no such event. "Twice as short" is half as tall.
- A limit on a pace's time limits the speed the other way, so "a mile in under a minute" is more than
  60 miles an hour. "Within" is "in at most", and a second limit is refused. Before the time, just,
  only and exactly are passed over, and about, almost and nearly are refused.
- A pace may stand in any comparison of speeds, so "twice as slow as four barns a minute" is two barns
  a minute.
- A name can't run across a comma, or hold "I" or "I've" among other words. Alone, "mine", "yours",
  "this", "that" and "himself" name nothing.
- Nor can a name run across a full stop, "!", "?" or ";" that ends a word. A full stop doesn't count
  after an initial, a unit's short form ("a 6 ft. pine"), or Mr, Mrs, Ms, Dr, St, Mt or Jr.
- A final apostrophe makes an owner only after an s, as in "my cows' trough". In "Ol' Blue" and "my
  buckin' bronco" it's part of the word.
- An owner is read as it would be alone, so "a quarter horse's saddle" is one saddle, and "two quarter
  horses' saddles" are two. But before a capitalized owner's measure, a part is a part: "is a third
  Bill's height".
- After a boast's verb, "his", "her", "its" or "their" before a word means that line's subject, up to
  its first owner: Bill, in "Bill's belt is half as tall as his hat". It means the last boast's
  subject where this line's subject is "I" or "you", begins with such a word, or would be compared
  with itself ("my dog is twice his height"). So does any other pronoun, such as a lone "him", or
  the "it" of "half of it".
- A name can't hold his, her, its, their, him, it or them after its first word, as "the top of his
  hat" does. "The height of his hat" and "two of his horses" are fine.
- A denial, with "not", "cannot" or a word ending in "n't", isn't a boast. Nor is "can my horse
  run 30 mph".
- The gap in "is … tall" and its like has to begin with a number, "a" or "an". Between the verb and
  a number, "up to" is refused, and so is "3 feet taller". So is a comparison that ends in "by" and
  an amount in units, but "the barn by the creek" is a name.
- "A dozen and a half" is 18, and "a thousand pound bull" is one bull. A size in a name is only part
  of the name: to give a 100 foot pine a height, say how tall it is.
- "My horse's height" and "the speed of light" mean that measure of the horse, or of light, and are
  refused where another measure is wanted.

**Their limit:** any other word is taken as part of a name, and so makes a new thing. That goes for
"my horse *probably* weighs", "as tall as *only* three barns", "three barns *partner*" with no comma,
"is *a bit* tall", "*no longer* weighs", "a barn's *heights*" and "my horse's *top speed*". The rules
can also take too much: "my old still weighs 3 tons" is about "your old", and "as tall as a salt flat"
is about "a salt". So read the "You say" line, which shows what was recorded, and `forget` it if it's
wrong.

Where the words can't settle the meaning, the rules do:
- "My nap is shorter than a story" is about heights. Say "takes less time than a story".
- "Max' hat" is one name, with no owner. Say "Max's hat".
- "Cowboys' hats" at the start of a line is echoed as "Cowboys's hats", since a capitalized owner is
  taken for one person. "The cowboys' hats" is echoed as typed.
- "A third grandpa's height" is all of a third grandpa's. Say "a third of grandpa's height". The other
  way round, "is a Quarter Horse's height" is a quarter of Horse's, so leave off its capitals.
- "As fast as a train every day" is a pace, of one train's height a day. Leave off "every day".

The rule for "his" goes by position, and not by sense. "My dog is as tall as his knee" is about the
dog's knee, whoever came before, and "Bill's horse weighs as much as its saddle" is about Bill's
saddle. To mean another owner, name it.

A question has no "You say" line, so a stray word in one just gets "Could be." After "is", nothing
marks where the subject ends, and a few questions can be read two ways: "is Apollo 11 1/3 as tall as
a barn" is about Apollo. "Does Apollo 11 stand 1/3 as tall as a barn" can't be mistaken.

A few slips don't show in the "You say" line. A unit or a number that isn't known ("3 *decades*", "a
*quadrillion* barns") makes a thing. So does an odd plural that src/noun.stet doesn't list. "The roof
of a barn", "the roof of the barn" and "the barn's roof" are three things.

## What's proved
The proofs are about boasts and questions as the jackalope heard them. Hearing is only tested: which
things, measure and figure a line means. So a misheard line can still get a wrong answer or a wrong
yodel, or let a contradiction by. Putting boasts and figures into words is only tested too.
src/meaning.stet says what it is for a boast to be true.

Where limits stand, a rule marked † is checked on every call. The search through limits isn't proved,
but a proved check stops the program if that search has missed anything.

Figures:
- Fractions of any size are multiplied, divided, added and compared exactly.
- Working out a decimal rounds nothing, and succeeds for every fraction whose decimal ends. Writing
  out its digits is only tested.
- Every figure or limit that's deduced, for a topper, a yodel, a correction or an answer, is true
  whenever the boasts in its chain are, whichever unit it's told in. That includes a speed in any unit
  of height for any unit of time.
- The unit that the jackalope picks never changes a size. If it makes a height, a weight or a time
  less than one, it's inches, centimeters, ounces, grams or seconds. Which of the allowed units it
  picks is only tested.
- No deduction takes one measure for another. Only a rate, such as "1 minute for every 2 feet" or
  "3 barns a minute", ties two of them together.
- An answer rests on standing boasts, and is about the thing and the measure that you asked about.
- If you ask "in feet" or "in barns", and exact boasts lead to that figure, you get it alone. If you
  don't say what you want it in, you get it in units whenever anything is known in units.
- † The limits that are worked out for an answer are the tightest that follow, on both sides. That each
  of them is then printed is only tested.
- † A yes-or-no question gets "Yes." just when the standing boasts make it true, and "No." just when
  they rule it out. Asking leaves the tale, any dispute and who "he" is as they were.

Contradictions:
- † The boasts that stand, yours and the jackalope's, can always all be true at once.
- † Outside a dispute, a boast is yodeled just when it can't be true with those that stand.
- Outside a dispute, each boast is accepted or yodeled, unless it says nothing, like "a barn is as tall
  as a barn".
- A yodel lists standing boasts that can't all be true along with the new one. It then gives a figure
  or a limit that follows from them, and then the new boast.

The conversation:
- Each of your boasts that's accepted without a dispute is echoed, and topped with a consequence of
  boasts that stand.
- The jackalope's own boasts join those that stand. The reasons that it keeps for "why" never include
  a boast that was taken back.
- A boast stands until a line blames or forgets its number. Outside a dispute, forgetting one removes
  just that one.
- A line that the jackalope refuses as not understood changes nothing.

## What's checked at run time
Reducing a fraction leaves no remainder, a search for a chain that should exist finds it, no boast
could tighten the limits that a search found, a figure is only converted to a unit of its own measure,
some unit suits each size, the jackalope's own boasts are never refused, and the consequence that it
picks can be worked out. If one of those failed, the program would stop. The proofs are about the
turns that finish.

## What's only tested
- Reading English and numbers, each unit's name, measure and size, and telling which names are one
  thing.
- The wording of every line, and all that's printed for "why", "tale" and a boast that's blamed or
  forgotten, including the topper or the next yodel that follows a blame.
- A decimal's point, commas and zeros, which figures are metric, and that a metric figure is
  written the same way on every line: the listener refuses any other form.
- That a yodel's chain is a shortest one, in order, and which answers settle a dispute.
- That a size with nothing known in units is told against another thing, and that the lower limit
  comes first.
- Which boasts get the "honest liar" line, and the numbers in it.
- When the jackalope guesses a figure, which consequence tops a limit, and that a topper is news that
  follows from the boast it tops.
- That a tale of 500 limits is answered promptly, and that a decimal of 2,001 places is told in full
  (test/run.sh).

src/conversation.tests plays generated games against a slow model. It checks each echo against what
the player meant, and each consequence, yodel, answer and reason against the boasts that stand.
src/limits.tests does the same for games with limits, and asks each boast before it's made.
src/echo.tests tries each unit, verb and word of comparison. All read the jackalope's lines with
src/listener.tests, which has its own grammar and units, and shares only fractions with the program.

The rules of hearing are only tested too. src/hearing.tests tries each in many forms of sentence. It
checks that a word that's passed over changes nothing, that a refused line records nothing and uses
no number, that "his" is answered as its owner's name would be, and that "my horse's weight" is never
read as a height. src/asking.tests checks that a boast is read the same when it's asked.
src/pace.tests checks that a pace is the same speed or limit in each wording, and src/owner.tests that
a name means the same alone as when it owns something.
