# Notes

## Open questions
None.

## Rules that must always hold
1. Every driver and fireman is qualified for that engine on that date.
2. A trainee rides only with an instructor.
3. Nobody works two turns in one day, or has two seats on one turn.
4. Shed credit is spent exactly once, and only on a turn actually awarded.
5. Nobody is rostered on a day that they didn't offer.
6. People who need a turn to stay qualified come first, and then those who've done shed work.
7. No qualification lapses without a warning.
8. Shed credit is never spent a second time because published.json is missing, unless the clerk says
   `--new`.
9. A refused run prints no roster, and neither creates nor changes published.json.

## Other rules
The owner has decided these seven.

1. **Which turn keeps a qualification?** One in that grade, on that engine, in the qualification's
   last 60 days. The clerk can choose another number of days.
2. **Does an awarded turn extend a qualification by itself?** No. It might never be worked, so
   nobody is rostered past the date in the clerk's records. The clerk moves that date afterwards.
3. **What does a turn cost?** Eight hours of shed work, unless the clerk sets another price. A turn
   that keeps a qualification is free, and so is a seat that nobody with enough credit could take.
4. **May a train go without a crew so that somebody stays qualified?** No. Which turns run is
   settled first. When a day is short of people, turns that are listed earlier come first.
5. **Who counts as a trainee's instructor?** The person doing the job that the trainee is learning,
   who must be an instructor in that grade on that engine.
6. **Does a turn before the roster's first day count if the records no longer allow it?** Yes, until
   it's canceled, since old rows may just have been cleared. So if somebody withdraws from a June
   turn and it isn't canceled, July's roster doesn't list them as at risk.
7. **Can one turn renew a qualification twice?** Yes, if the new end date is still within the notice
   of that turn. With `--notice 90` and a qualification that's extended to the 90th day counting
   from its turn, the holder is never put first again.

The rest fill in what SPEC.md leaves unsaid.

- Among those who can pay, whoever has the fewest turns on this roster goes first, and then whoever
  has the most credit. They pay even if nobody else wanted the seat, and can't choose to save up.
- A trainee spends credit on training turns before ordinary ones, and so can claim an instructor's
  seat ahead of people with less credit. A trainee with too little credit rides for free, if an
  instructor already has the seat or it's still open.
- A trainee who's free, with turns left on their course, isn't left behind while a new crew has an
  instructor for them and no trainee.
- Training and spare seats go to whoever has the fewest free turns on this roster, then the fewest
  turns, the longest wait and the most credit. A tie that's left goes by name.
- A turn has both a driver and a fireman, or no crew at all. It carries at most one trainee.
- A driver's qualification doesn't allow firing. Each grade on each engine has one row, and both of
  its dates are included.
- Every published training turn counts toward that course, and none is given beyond its length.
- A qualification that has lapsed stays on the at-risk list until its row is changed or removed. If
  it had a turn that keeps it, it stays on the list to renew instead.
- Reserves are qualified, available and have no turn that day. Those at risk whom the turn would
  help come first, then the most credit, then the fewest turns. Being a reserve costs nothing, and
  one person may be a reserve for several seats. A swap on the day isn't recorded.
- A published crew never changes by itself. If it's on the roster's days and the records no longer
  allow it, the roster is refused until they're corrected or the turn is canceled. If it's on a
  later day, the roster goes ahead, but that turn doesn't keep anybody's qualification.
- Canceling releases and refunds the whole crew, even for a date in the past. The turn is crewed
  again at the next `publish`, perhaps by others, unless it's removed from turns.csv.
- All recorded shed work counts, whatever its date, and credit doesn't expire. A row has at most 24
  hours. Two rows with the same name, date and job are refused as a double entry.
- If shed hours are corrected after they were spent, the balance is negative. That volunteer can
  still have free turns.
- Volunteers' names are spelled everywhere just as in volunteers.csv, or the records are refused.
  That includes published.json, so a change of name has to be made there too. Two volunteers' names
  can't differ only in case.
- A published.json that has somebody on two turns in a day, or in two seats of a turn, is damaged,
  whatever the date. Every command refuses it, even `cancel`, so it has to be mended by hand.
- A turn, a qualification, a course, a job in the shed or a row of engines.csv is a double entry
  even if its capitals differ.
- Wherever capitals are ignored, so are spaces around a name, and whether an accented letter was
  typed as one character or two. So two spellings of an engine are refused for those too.
- Without published.json, `cancel` says that no crew is published, as it does for any other turn
  that it can't find.
