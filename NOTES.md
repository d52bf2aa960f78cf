# Notes

## Open questions
SPEC.md is a short brief, so these were decided without the owner.

1. **Which turn keeps a qualification?** One in that grade, on that engine, in the qualification's
   last 60 days. The clerk can choose another number of days.
2. **Does an awarded turn extend a qualification by itself?** No. It might never be worked, so
   nobody is rostered past the date in the clerk's records. The clerk moves that date afterwards.
3. **What does a turn cost?** Eight hours of shed work, unless the clerk sets another price. A turn
   that keeps a qualification is free, and so is a seat that nobody with enough credit could take.
4. **May a train go without a crew so that somebody stays qualified?** No. Which turns run is
   settled first. When a day is short of people, turns that are listed earlier come first.
5. **Who counts as a trainee's instructor?** The person doing the job that the trainee is learning,
   who must be an instructor in that grade on that engine.

## Rules that must always hold
1. Every driver and fireman is qualified for that engine on that date.
2. A trainee rides only with an instructor.
3. Nobody works two turns in one day, or has two seats on one turn.
4. Shed credit is spent exactly once, and only on a turn actually awarded.
5. Nobody is rostered on a day that they didn't offer.
6. People who need a turn to stay qualified come first, and then those who've done shed work.
7. No qualification lapses without a warning.
