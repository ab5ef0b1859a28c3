# Notes

## Open questions
- The spec wants a horse's height to say how long its breakfast takes, and also that measures are never confused. A height alone can't give a time, so the jackalope first boasts a rate with units on both sides ("1 minute for every 2 feet of your horse's height"). That boast is numbered, and can be called stretched like any other. Is that the link that was meant?
- The spec doesn't say whether a tale outlives the program. It doesn't: nothing is saved.

## Rules that must always hold
1. Every figure is exact. Nothing is ever rounded, however large or small it gets.
2. A height is never taken for a weight, a speed or a time, nor any of those for another.
3. I'm only called out with a chain of accepted boasts that really can't be true along with my new one.
4. The boasts that stand can all be true at once, so no contradiction slips by.
5. Whatever the jackalope boasts or deduces agrees with everything accepted so far.
6. Every boast that's accepted is topped with a consequence.
7. A boast stands until I say that it was stretched.
