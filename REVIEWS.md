# Reviews

## 2027-01-08, at cd69cf4
I read the code, and played the built program with `--seed 1`:
- About 400 lines by hand: numbers, units, metric decimals, "as short as", limits, rates, names,
  questions and disputes.
- 6,000 generated games with limits, rates, blaming and forgetting, 2,000 of them with garbled lines.
  None panicked. In the 4,000 others, each boast was asked first, and "Yes." and "No." always matched
  what became of it. No metric figure there kept a fraction whose decimal ends.
- 5,332 boasts about awkward names, each told and then asked. That found bug 3.
- Tales of 500 limits, as a chain, a ladder and a dense web. No line took over a tenth of a second.
  A line of thousands of words or 70,000 digits took at most 2.5 seconds.

I found nothing wrong in the arithmetic, the yodels or the new decimals. All four bugs are in hearing.

### Bugs, worst first
**1. "A mile in under a minute" becomes a thing, so a contradiction slips by and a "No." is wrong.**

    My horse runs 10 miles an hour.
    My horse runs a mile in under a minute.
    Does my horse run a mile in under an hour?

- Right: the second line says over 60 miles an hour, so it's yodeled (NOTES.md's rule 4). Or it's
  refused, as "in under two minutes" is. The third line is "Yes." or is refused.
- Seen: the second is accepted as "your horse covers the height of a mile in under in 1 minute", and
  topped with "So a mile in under must be 880 feet tall!" The third gets "No."
- "In at most a minute", "in just a minute", "in about a minute", "in exactly a minute" and "3 barns
  in under a minute" are misheard the same way. README.md warns that other words join a name, but this
  line has no name there, only units and a word for a limit.

**2. A height in stories is taken for a time.**

    My barn is three stories tall.
    Is my barn shorter than two stories?
    My barn is shorter than two stories.

- Right: "No.", and then a yodel. SPEC.md says never to confuse one measure with another (rule 2),
  and "Is my barn taller than two stories?" does get "Yes."
- Seen: "Could be.", and then "#3 You say your barn takes less time than 2 stories", accepted.
- The last ticket's form does it too: "My barn is as short as three stories" is "your barn takes as
  long as 3 stories". The rule for a well-known event is the owner's, but no page lists a story as one.

**3. A question gets "Could be." though the same boast is yodeled.**

    Billy the Kid is 5 feet tall.
    My horse is 20 feet tall.
    Is my horse twice Billy the Kid's height?

- Right: "No.", since "My horse is twice Billy the Kid's height" is yodeled (rule 13). With "Pecos
  Bill's height", the question is read rightly.
- Seen: "Could be.", with no sign that it was misheard. "Half Billy the Kid's height" and "twice Babe
  the Blue Ox's weight" get it too, right after that very boast was accepted.
- Likewise, after "My number one horse is 9 feet tall", both "Is my number one horse over 6 feet
  tall?" and "… under 6 feet tall?" get "Could be.", and "… taller than a barn?" gets "By how many
  times?" So it goes for "a man wearing a hat". README.md warns of questions that can be read two
  ways, but these have one sensible reading and no stray word.

**4. A size can't be asked for in the terms that it was just boasted in, if they have an owner.**

    My horse is as tall as 40 rabbit's ears.
    How tall is my horse in rabbit's ears?

- Right: 40 of them, as "How tall is my horse next to a rabbit's ear?" says. NOTES.md has it that the
  words after the last "in" are what the answer is wanted in.
- Seen: "I can't work that out yet. Tell me more about your horse's height." The same goes for "in
  sheep's ears" and "in Pike's Peaks".

### Gaps for the owner to decide
These look deliberate, or README.md or NOTES.md names them. Each could still hurt a player.
- **Millimeters, milligrams, tonnes and metric tons are things, not units.** After "My flea is 5
  millimeters tall", "My flea is 2 meters tall" is accepted, with "So a millimeter must be 40
  centimeters tall!" A mule may weigh both 3 metric tons and 2 pounds. Should they be units?
- **A counted subject is always added up.** After "My cow is 5 feet tall", "Two of my cows are 5 feet
  tall" is yodeled, as "your cows are 2 1/2 feet tall". That suits "ten cows weigh five tons", but no
  page gives the rule. Should it hold for "are … tall"?
- **A question counts nothing.** With both heights known, "How tall are three barns?" and "How tall is
  my horse next to three barns?" get "I can't work that out yet". So does "What is the height of my
  horse in meters?", which is taken to be about "your horse in meters".
- **A stray word in a question gets a wrong "Could be."** A 90 foot horse gets it for "Is my horse well
  over 40 feet tall?" Should the jackalope say when it has never heard of the thing?
- **Words that change a boast's sense join a name,** and the boast is accepted: "taller than a barn by 3
  feet", "as tall as 3 barns at least", "as tall as at most 3 barns", "as tall as one point five barns",
  "faster than a bird flies", "my horse doesnt weigh 3 tons" and "nobody is taller than Bill".
- **Some names are misread.** William and Williams are one man, and so are Luca and Lucas, so their
  different heights are yodeled. "Two Gun Pete weighs 200 pounds" is "a Gun Pete weighs 100 pounds",
  and "a hundred story building" is 100 buildings.
- **A metric figure may change its unit, or keep a fraction.** "I'm 1.8 meters tall" is answered as "180
  centimeters", and "runs 1 centimeter a second" is echoed as "1 123/127 feet a minute". "100 meters in
  9.58 seconds" is "37 277/479 kilometers an hour", which is NOTES.md's first open question.
