# Reviews

## 2027-01-08, at cd69cf4
I read the code, and played the built program with `--seed 1`:
- About 400 lines by hand: numbers, units, metric decimals, "as short as", limits, rates, names,
  questions and disputes.
- 6,000 generated games with limits, rates, blaming and forgetting, 2,000 of them with garbled lines.
  None panicked. In the 4,000 others, each boast was asked first, and "Yes." and "No." always matched
  what became of it. No metric figure there kept a fraction whose decimal ends.
- 5,332 boasts about awkward names, each told and then asked. That found bug 3.
- Tales of 500 limits, as a chain, a ladder and a dense web. No line took over a tenth of a second.
  A line of thousands of words or 70,000 digits took at most 2.5 seconds.

I found nothing wrong in the arithmetic, the yodels or the new decimals. All four bugs are in hearing.

### Bugs, worst first
**1. "A mile in under a minute" becomes a thing, so a contradiction slips by and a "No." is wrong.**

    My horse runs 10 miles an hour.
    My horse runs a mile in under a minute.
    Does my horse run a mile in under an hour?

- Right: the second line says over 60 miles an hour, so it's yodeled (NOTES.md's rule 4). Or it's
  refused, as "in under two minutes" is. The third line is "Yes." or is refused.
- Seen: the second is accepted as "your horse covers the height of a mile in under in 1 minute", and
  topped with "So a mile in under must be 880 feet tall!" The third gets "No."
- "In at most a minute", "in just a minute", "in about a minute", "in exactly a minute" and "3 barns
  in under a minute" are misheard the same way. README.md warns that other words join a name, but this
  line has no name there, only units and a word for a limit.

**2. A height in stories is taken for a time.**

    My barn is three stories tall.
    Is my barn shorter than two stories?
    My barn is shorter than two stories.

- Right: "No.", and then a yodel. SPEC.md says never to confuse one measure with another (rule 2),
  and "Is my barn taller than two stories?" does get "Yes."
- Seen: "Could be.", and then "#3 You say your barn takes less time than 2 stories", accepted.
- The last ticket's form does it too: "My barn is as short as three stories" is "your barn takes as
  long as 3 stories". The rule for a well-known event is the owner's, but no page lists a story as one.

**3. A question gets "Could be." though the same boast is yodeled.**

    Billy the Kid is 5 feet tall.
    My horse is 20 feet tall.
    Is my horse twice Billy the Kid's height?

- Right: "No.", since "My horse is twice Billy the Kid's height" is yodeled (rule 13). With "Pecos
  Bill's height", the question is read rightly.
- Seen: "Could be.", with no sign that it was misheard. "Half Billy the Kid's height" and "twice Babe
  the Blue Ox's weight" get it too, right after that very boast was accepted.
- Likewise, after "My number one horse is 9 feet tall", both "Is my number one horse over 6 feet
  tall?" and "… under 6 feet tall?" get "Could be.", and "… taller than a barn?" gets "By how many
  times?" So it goes for "a man wearing a hat". README.md warns of questions that can be read two
  ways, but these have one sensible reading and no stray word.

**4. A size can't be asked for in the terms that it was just boasted in, if they have an owner.**

    My horse is as tall as 40 rabbit's ears.
    How tall is my horse in rabbit's ears?

- Right: 40 of them, as "How tall is my horse next to a rabbit's ear?" says. NOTES.md has it that the
  words after the last "in" are what the answer is wanted in.
- Seen: "I can't work that out yet. Tell me more about your horse's height." The same goes for "in
  sheep's ears" and "in Pike's Peaks".

### Gaps for the owner to decide
These look deliberate, or README.md or NOTES.md names them. Each could still hurt a player.
- **Millimeters, milligrams, tonnes and metric tons are things, not units.** After "My flea is 5
  millimeters tall", "My flea is 2 meters tall" is accepted, with "So a millimeter must be 40
  centimeters tall!" A mule may weigh both 3 metric tons and 2 pounds. Should they be units?
- **A counted subject is always added up.** After "My cow is 5 feet tall", "Two of my cows are 5 feet
  tall" is yodeled, as "your cows are 2 1/2 feet tall". That suits "ten cows weigh five tons", but no
  page gives the rule. Should it hold for "are … tall"?
- **A question counts nothing.** With both heights known, "How tall are three barns?" and "How tall is
  my horse next to three barns?" get "I can't work that out yet". So does "What is the height of my
  horse in meters?", which is taken to be about "your horse in meters".
- **A stray word in a question gets a wrong "Could be."** A 90 foot horse gets it for "Is my horse well
  over 40 feet tall?" Should the jackalope say when it has never heard of the thing?
- **Words that change a boast's sense join a name,** and the boast is accepted: "taller than a barn by 3
  feet", "as tall as 3 barns at least", "as tall as at most 3 barns", "as tall as one point five barns",
  "faster than a bird flies", "my horse doesnt weigh 3 tons" and "nobody is taller than Bill".
- **Some names are misread.** William and Williams are one man, and so are Luca and Lucas, so their
  different heights are yodeled. "Two Gun Pete weighs 200 pounds" is "a Gun Pete weighs 100 pounds",
  and "a hundred story building" is 100 buildings.
- **A metric figure may change its unit, or keep a fraction.** "I'm 1.8 meters tall" is answered as "180
  centimeters", and "runs 1 centimeter a second" is echoed as "1 123/127 feet a minute". "100 meters in
  9.58 seconds" is "37 277/479 kilometers an hour", which is NOTES.md's first open question.

## 2027-01-08, at 0a8818f (second review)
The code is the same as above, so those four bugs stand and aren't repeated. I played the built
program where that review didn't:
- About 450 lines by hand: paces, names that hold a verb, a fraction or an apostrophe, plurals,
  hyphens, fractions in words, rates and "why".
- 1,500 generated games with pronouns, things rated against themselves, and the jackalope's own kin
  and yarns as the player's subjects. None panicked. Each standing boast and answer was then said
  back to it. Every game agreed, but for 28 where "shorter than a winter" or the like had meant a
  height, and came back as a time by NOTES.md's rule.
- 23,040 boasts with awkward figures, each told and then asked. Each accepted one got "Yes.", but for
  150 about "Apollo 11", which README.md warns of.
- The program piped into itself, a file with a byte order mark and CRLF, and a pipe left open.
- 5,000 figures, a chain of 2,000 odd fractions, one boast 3,000 times, 1,000 forgotten in a row, and
  a dispute of 300 chains. No whole game took 2 seconds.

I found nothing wrong in the arithmetic or the disputes. All five bugs are in hearing.

### Bugs, worst first
**1. "As fast as three barns a minute" isn't a pace, so a contradiction slips by and a "No." is wrong.**

    My cat climbs 10 barns a minute.
    My cat is as fast as three barns a minute.
    Is my cat as fast as ten barns a minute?

- Right: a yodel (rule 4), and then "Yes." NOTES.md says that a thing that's covered in a time counts
  by its height, and "faster than three barns a minute" is read that way.
- Seen: the second line is accepted as "your cat goes as fast as 3 barns a minutes". The third gets
  "No.", though it's the first boast over again.
- "At least as fast as" and "twice as fast as" do the same.

**2. An owner like "a quarter horse" is taken for a fraction, so the figure is four times out.**

    A quarter horse's saddle weighs 40 pounds.
    A horse's saddle weighs 40 pounds.

- Right: both stand. A quarter horse is a whole horse everywhere else, as in "A quarter horse's height
  is 5 feet".
- Seen: "You say horse's saddle weighs 160 pounds", and the second line is yodeled (rule 3).
- "My mule is a quarter horse's height" is "1/4 as tall as horse", though "twice a quarter horse's
  height" is read rightly. "Two quarter horses' saddles" are half a saddle, and "A third grader's desk
  is 2 feet tall" is "grader's desk is 6 feet tall".

**3. A dropped letter, as in "Ol' Blue", makes an owner, so two dogs share one tail.**

    Ol' Blue is 6 feet tall.
    Ol' Blue is twice as tall as his tail.
    Ol' Red is 4 feet tall.
    Ol' Red is twice as tall as his tail.

- Right: all four stand, with tails of 3 and 2 feet. "His" is answered as the owner's name would be
  (rule 10), and "Ol'" owns nothing.
- Seen: both tails are "Ol's tail", and the last line is yodeled (rule 3).
- The names are garbled too: "Ol's Blue", "your ol's horse", "your buckin's bronco" and "a jack o's
  lantern". This is how a cowhand talks.

**4. How long a ride took is recorded as a speed and a height.**

    A train goes 60 mph.
    The train ride lasted almost a day.

- Right: "I only deal in exact figures", as "The train ride lasts almost a day" gets, with nothing
  recorded (rules 2 and 9).
- Seen: "You say the train covers the height of lasted almost in 1 day", and "So lasted almost must be
  1,440 miles tall!"
- So it goes for "The horse race took about an hour", "My morning walk was about an hour" and "The
  train ride will take about a day". No stray word joins a name here: the line's verb does.

**5. A comparison of speeds is taken for one with a height.**

    My horse runs faster than a train every day.
    My horse is slower than a train.

- Right: the first line is about a train's speed, so the second is yodeled. Or the first is refused.
  SPEC.md says never to confuse one measure with another (rule 2).
- Seen: "your horse covers more than the height of a train in 1 day", and both are accepted. This is
  the least of the five, since "a train every day" has the form of a pace.

### Gaps for the owner to decide
README.md or NOTES.md names or allows these. Each could still hurt a player.
- **A known unit becomes a thing after a hyphen or "the".** A 10 mph horse may also run "a quarter-mile
  in 10 seconds" or "the mile in a minute", and a 2 hour nap may last "less than a half-hour": "So a
  half-hour must take more than 2 hours!" "A half-dozen cows" and "two-and-a-half cows" count nothing.
- **A percentage is a multiple.** "My pony is 50 percent of my horse's height" is accepted as "50 times
  as tall as percent of your horse". Should it be half, or be refused as "50%" is?
- **Some plain plurals are new things.** Beside an 8 foot yeti, a horse may be both 3 feet tall and "as
  tall as 3 yetis" ("3 yetises"). The same goes for tsunamis and "3 sacks full of oats".
- **"Each" and "a pair of" divide the figure.** "Ten cows each weigh a ton" is "a cows each weighs 200
  pounds". "A pair of boots is 2 feet tall" is yodeled against a 2 foot boot.
- **More words around a pace join a name,** as in the first review's bug 1: "a mile within a minute",
  "a mile in a fraction of a second", "a mile twice a day" and "climbs up 3 barns a minute".
- **A pace can't be asked for in things.** Right after "My cat climbs 3 barns a minute", "How fast is my
  cat in barns a minute?" gets "I can't work that out yet".
- **"Why" can explain something else.** After "I can't work that out yet", or a "Could be." with no
  figures, it gives the reasons for an earlier line, with no sign of that.
- **The jackalope guesses at people's names,** though NOTES.md allows only common things: "I say Sitting
  Bull weighs 1 ton", and "I say Crazy Horse goes 30 miles an hour". The player's own figure for Crazy
  Horse is then yodeled.
