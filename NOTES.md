# Notes

## Open questions
- "Is Bo at most 3 miles within a minute?" gets "Could be.", as a question about "Bo at most 3 miles within". The same boast is refused for its two limits, and so is the question with "does Bo run". Should this one be refused too?

## Rules that must always hold
1. Every figure is exact. Nothing is ever rounded, however large or small it gets.
2. A height is never taken for a weight, a speed or a time, nor any of those for another. Only a rate ties one measure to another.
3. A size, or a limit on it, is the same however it's worded and whichever unit it's told in. That goes for a pace, and for a unit that the jackalope picks.
4. A metric figure is written the same way on whichever line it appears.
5. I'm only called out with a chain of accepted boasts that really can't be true along with my new one.
6. The boasts that stand, limits and the jackalope's own included, can all be true at once, so no contradiction slips by.
7. Each figure or limit that the jackalope deduces follows from boasts that stand, and in an answer no tighter limit does.
8. Every boast that's accepted is topped with a consequence.
9. A boast stands until I say that it was stretched.
10. I get "No." just when that boast would be yodeled, and "Yes." just when it can't be false.
11. A question, or a line that isn't understood, records nothing and uses no number.
12. A word that's passed over changes nothing: the answer is the same as without it.
13. A boast with "his" or its like is refused, or is answered just as it would be with the owner named.
14. A name means the same thing whether it stands alone or owns something, except that a part before a capitalized owner's measure is a part ("a third Bill's height").

## Other rules
These add to what SPEC.md and README.md give.

### Words that are passed over
- Stray words are passed over in questions too, except at the start of a name that has no article ("how fast is still water"). "Still" is a noun after an article, an owner, a number, "this" or "that".
- "Own" is passed over even at the end of a name, so "her own" is a lone "her".
- The verb at the end of a comparison stays if there's no name without it ("as much as my does").

### Figures and counts
- A ton is 2,000 pounds, a year is 365 days, and a month is a twelfth of a year. A figure of zero or less is refused.
- Right after dozen, million, billion or trillion, "and a half" (or another part) is that part of one of those. After any other number it's a part of one.
- "One ten-thousandth" is 1/10,000. A count in digits makes a part only before "of", "as" or an article, so "3 quarters" alone are coins.
- A part before "this", "these" or "those" is a part. In a subject or after "as" or "than", one that has a capital itself belongs to the name, so "A Quarter Horse's height is 5 feet" is about a whole horse.
- "A thousand pound cakes" are a thousand. A thing with a size in its name is never counted ("5 times as tall as a 100 foot pine").
- "3 tons of bricks" is 3 tons, and can be given a height but not a weight. A second figure, a second boast or a denial after the "of" gets "My ears missed that".
- "Is not 3 feet tall" and "does not weigh much" get "My ears missed that", as other denials do, and not a request for a figure. So does "runs very fast", since "runs … fast" isn't a form that's read.

### Measures and comparisons
- A named measure where another is wanted gets "Which measure?", in a boast or a question. If the unit alone disagrees ("my height is 3 tons"), the line is told that instead.
- "Is as long as" and "is longer than" are times before a time unit or a well-known event. Otherwise they get "Which measure?". So do "as big as", "bigger than", "stands as short as a barn", "my horse's height is 3 times shorter than a barn" and "how short is my horse".
- "Three times taller" is three times as tall, and "three times slower" is a third as fast. "As light as three feathers" is the weight of three.
- A final "by" and an amount is refused with or without "than". That includes "by just a foot", "by over a ton", "by a few inches" and "by 2 tons of bricks".

### Limits and paces
- A boast has one limit at most, so "at least taller than" is refused. A pace with a limit on its time and another anywhere else gets "My ears missed that".
- "No more than" and "no less than" may go wherever "at most" and "at least" may. "Over" and "under" right after the verb are always limits, even in "digs under the barn in a minute".
- "Up to" is let be in a subject. So it is inside a later name ("as long as the climb up to Two Rivers"), unless a number and a unit follow.
- A thing that's covered in a time ("three barns a minute") counts by its height, and the time has to be in units. A limit on that time is kept through a multiple, so "twice as slow as a mile in under a minute" is more than 30 miles an hour.
- "The speed of" a pace is that pace, but with no "at" and no figure, "climbs the speed of the moon in a minute" gets "Which measure?".
- "Just within" is "within". "About", "almost" or "nearly" is refused before "every day" or "a day", but a name may end in "about" before "in" or "within". "In well under a minute" is refused as "in about a minute" is.

### Names and pronouns
- "A barn", "the barn", "that barn" and "barns" are one thing, whatever the capitals, and a plural means each one. "My barn" is another thing.
- An owner keeps its capital before any verb, even if it only has one for coming first in the line.
- "My darlin'" is the owner in "my darlin's hat", and so is the same thing as "my darlin".
- An initial is any single letter, capital or not. A unit's short form may be joined to its figure ("a 6-ft. pine"), and "in." is one only after digits. A mark with a space before it ends no word.
- A line that looks like two boasts ("…, and my dog …") gets "My ears missed that", even if it has a comma or an "I".
- The last boast's subject is that of the player's last boast, even if it was refused. It's meant whole: after a boast about Bill's horse, "he weighs as much as his saddle" is about that horse's saddle.
- Only the same measure of the same thing is "compared with itself". So in "my cat covers twice his height in a second", or in a rate, the height is the cat's own.
- "The jackalope" isn't "you" to the rule for "his": in "the jackalope is twice as tall as his ears", the ears are the jackalope's.
- A pronoun inside a name gets "Who's that?" only if nothing else is wrong with the line. So does one that begins the words after a question's last "in" ("how tall is the cowboy in his saddle").

### Questions and answers
- A question's names are held to the same rules as a boast's.
- After a leading is, are or am, the subject ends wherever that leaves the fewest words in the other thing's name. It can't end in a word like "about", or in a figure before a comparative, so "is my horse 3 feet taller than a barn" is refused as the boast is.
- The words after a question's last "in" are what the answer is wanted in, unless they begin with an article, "my" or "your". So the man in black is asked about with "what is the height of …".
- A speed may be boasted or asked for in any unit of height for any unit of time, and "why" keeps the unit that was asked for. Asking in a counted time gets "My ears missed that", even for "miles every 60 minutes", unless the count is one. Where no unit is asked for, the jackalope picks among miles or kilometers an hour, feet a second or a minute, and inches a day.
- With no terms asked for and nothing known in units, an answer is against a thing of mine before one of the jackalope's, then exact before limited, and then against the thing that was last brought up.
- When two limits meet, "how tall" gives both, each with its own chain for "why".

### Decimals
- A metric figure is one in kilometers, meters, centimeters, kilograms or grams, or a speed whose distance is in one of those. Its decimal is written out however long it is, in limits and in both amounts of a rate too, however it was typed.
- A decimal has commas only before the point, and no trailing zero. A whole number has no point. One below one begins with "0." and takes the plural: "0.75 meters". A rate for each one of a unit has no figure there: "for every meter".

### Toppers
- The jackalope puts a figure on something of the player's tale at most once for each measure. It only does so for a common thing that nobody owns and whose name doesn't begin with a number and a unit or hold an "of", "in" or the like, and only if nothing of the player's has a figure or a limit in units in that measure. Its other boasts are about sizes that nobody has mentioned.
- A height alone gives no time, so the jackalope first boasts a rate ("1 minute for every 2 feet of your horse's height").
- Of several third things that a limit could be topped with, the jackalope takes the oldest that's newly limited against the subject, or else against the other thing.
- A boast that already follows from others is accepted, and gets a number of its own. The "honest liar" line names a shortest chain that proves it, or one for each side if two limits meet. Nothing that's true of every barn is recorded, even as a limit ("a barn is less than twice as tall as a barn").

### Disputes and taking back
- If another chain still stands against a boast once a part has been blamed, that one is yodeled next.
- "Told straight" repeats the yodel's "So" line if the new boast is blamed. For an older one, it gives the figure, or else the tightest limit that rules that boast out.
- During a dispute, questions are answered, but no new boast is heard and only a part of the chain or the new boast can be taken back.
- "That one" and "why 3" take nothing back. "Why, 3" blames #3.
- Numbers aren't reused. Taking a boast back leaves the jackalope's boasts standing.

### Ending
- A tale doesn't outlive the program: nothing is saved.
- The end of the input ends the game as "bye" does, with exit code 0. A wrong option or input that can't be read exits with 2.
