# Notes

## Open questions
None.

## Rules that must always hold
1. Every driver and fireman is qualified for that engine on that date.
2. A trainee rides only with an instructor.
3. Nobody works two turns in one day, or has two seats on one turn.
4. Shed credit is spent exactly once, and only on a turn actually awarded.
5. Nobody is rostered on a day that they didn't offer.
6. People who need a turn to stay qualified come first, and then those who've done shed work.
7. No qualification lapses without a warning.
8. Shed credit is never spent a second time because published.json is missing, unless the clerk says
   `--new`.
9. A refused run prints no roster, and neither creates nor changes published.json.
10. A qualification runs past its sheet's date only through signed-off turns that its holder worked
    in that grade on that engine, and no turn renews it twice.
11. After any swaps and changes of engine, everybody has paid for just the seats that they hold.
12. The sheets are never written.
13. A change of engine never costs anybody credit.
14. A change of engine changes no other published turn.
15. In a small club, no qualification is left to lapse when the same turns could keep more, soonest
    first.
16. Reopening one turn never costs anybody a renewal that another signed-off turn earned.
17. With no option given, a turn is swapped and signed off on the terms that it was published with.

## Other rules
The owner has decided these twelve.

1. **Which turn keeps a qualification?** One in that grade, on that engine, in the qualification's
   last 60 days. The clerk can choose another number of days. Once it's signed off, a turn keeps
   nothing further.
2. **Does an awarded turn extend a qualification by itself?** No. It might never be worked, so
   nobody is rostered past the end date until the turn is signed off. That adds the term, usually
   12 months, to the current end date, and every rule and list then uses the new one.
3. **What does a turn cost?** Eight hours of shed work, unless the clerk sets another price. A turn
   that keeps a qualification is free, and so is a seat that nobody with enough credit could take.
4. **May a train go without a crew so that somebody stays qualified?** No. Which turns run is
   settled first. When a day is short of people, turns that are listed earlier come first.
5. **Who counts as a trainee's instructor?** The person doing the job that the trainee is learning,
   who must be an instructor in that grade on that engine.
6. **Does a turn before the roster's first day count if the records no longer allow it?** Yes, until
   it's canceled, since old rows may just have been cleared. So if somebody withdraws from a June
   turn and it isn't canceled, July's roster doesn't list them as at risk.
7. **Can one turn renew a qualification twice?** Not once it's signed off. But if the clerk moves
   `until` by hand instead, the turn still keeps a new date whose notice it's in.
8. **Does a signed-off turn still have to fit the records?** Yes, like any published crew. So once
   June's availability is cleared, or a suspension is dated before a worked turn, June's roster is
   refused. Other months' aren't.
9. **Can `worked` end a suspension?** Yes, since that's just another `until`. If a turn in the notice
   before that date is signed off afterwards, the term is added to it.
10. **What if the driver or fireman isn't qualified on the new engine?** The crew can't come along,
    so `engine` is refused. The clerk can first swap in somebody who's qualified on both engines. If
    the only stand-in has just the new one, the turn has to be canceled.
11. **What if a trainee has turns left on the new engine, but no instructor there?** They come off
    and are refunded, as in a swap, and the turn still moves.
12. **May a signed-off turn change its engine?** Not until it's reopened, since its renewals would
    pass to the other engine.

The rest fill in what SPEC.md leaves unsaid.

- A roster keeps as many qualifications as its turns can with the soonest end date, then as many
  with the next, and so on. Where that leaves a choice, it goes to the fewest turns on this roster,
  then the most credit, the longest wait and the name. Between one person's qualifications that end
  on the same day it goes to the earlier row, even if the other would suit a lesser need better.
- Among those who can pay, whoever has the fewest turns on this roster goes first, and then whoever
  has the most credit. They pay even if nobody else wanted the seat, and can't choose to save up.
- A trainee spends credit on training turns before ordinary ones, and so can claim an instructor's
  seat ahead of people with less credit. A trainee with too little credit rides for free, if an
  instructor already has the seat or it's still open.
- A trainee's lessons go to the first of their courses in training.csv that has a seat. A lesson
  moves to another of their courses if that makes room for a need that's next in the queue, even
  for a spare seat. The trainee keeps as many lessons, and pays the same.
- A trainee who's free, with turns left on their course, isn't left behind while a new crew has an
  instructor for them and no trainee.
- Training and spare seats go to whoever has the fewest free turns on this roster, then the fewest
  turns, the longest wait and the most credit. A tie that's left goes by name.
- A wait is counted from the volunteer's latest turn up to the roster's last day. Turns that are
  published for later days have no bearing on it, though they still use up credit and courses.
- A turn has both a driver and a fireman, or no crew at all. It carries at most one trainee.
- A driver's qualification doesn't allow firing. Each grade on each engine has one row, and both of
  its dates are included.
- Every published training turn counts toward that course, and none is given beyond its length.
- A qualification that has lapsed stays on the at-risk list until its row is changed or removed. If
  it had a turn that keeps it, it stays on the list to renew instead.
- The reason given for a risk leaves out the holder's own signed-off turns, which can't count.
- Reserves are qualified, available and have no turn that day. Those at risk whom the turn would
  help come first, then the most credit, then the fewest turns. Being a reserve costs nothing, and
  one person may be a reserve for several seats.
- A published crew never changes by itself. If it's on the roster's days and the records no longer
  allow it, the roster is refused until they're corrected, the crew is mended by a swap, or the turn
  is moved to its new engine or canceled. If it's on a later day, the roster goes ahead, but that
  turn doesn't keep anybody's qualification.
- If a turn has both another engine and a dropout, a refusal names `engine`, and then the next one
  names `swap`. A trainee who has lost their instructor is a case for `swap`.
- When a swap asks whether another turn keeps the stand-in's qualification, the swap's day counts as
  the roster's first. So an earlier turn is taken on trust, and a later one has to fit the records.
  It judges them by the swap's notice, even if they were published with another.
- A swap checks only the seat that changes, and not that the turn is still in turns.csv. Somebody
  who's already aboard can't stand in, so a trainee has to come off before taking another seat.
- A swap leaves the reason and the charge of every other seat as they were, even if another of the
  outgoing volunteer's turns is now the one that keeps their qualification.
- `engine` checks only what depends on the engine, and not who's still available. So a dropout can
  be swapped afterwards, for somebody who's qualified on just the new engine.
- If the engine is already that one, `engine` says so even if the turn is signed off, or the records
  no longer allow its crew.
- A trainee who came off in a change of engine isn't put back if the turn returns to the old one.
- `worked` judges each turn with the renewals of those before it, even in the same run. Days with
  nothing to sign off aren't an error. A renewal that would end after the year 9999 is refused.
- A renewal that the sheet overrides isn't forgotten. It applies again whenever the qualification's
  end date is the one that it led from.
- A renewal passes to another turn even while the sheet overrides it. If one of a turn's renewals
  could pass, but something depends on the other and it can't, `reopen` is refused and neither
  moves.
- For `reopen`, a crew of any date depends on a renewal if its driver or fireman is qualified with
  it and wouldn't be without it, whatever else is wrong with that crew. A later renewal depends on
  it if it starts from the date that it gave, even during a suspension, unless the sheet now has
  that date.
- Canceling releases and refunds the whole crew, even for a date in the past, unless it's signed
  off. The turn is crewed again at the next `publish`, perhaps by others, unless it's removed from
  turns.csv.
- All recorded shed work counts, whatever its date, and credit doesn't expire. A row has at most 24
  hours. Two rows with the same name, date and job are refused as a double entry.
- If shed hours are corrected after they were spent, the balance is negative. That volunteer can
  still have free turns.
- Volunteers' names are spelled everywhere just as in volunteers.csv, or the records are refused.
  That includes published.json, so a change of name has to be made there too. Two volunteers' names
  can't differ only in case.
- A published.json that has somebody on two turns in a day, or in two seats of a turn, is damaged,
  whatever the date. Every command refuses it, even `cancel`, so it has to be mended by hand.
- A turn, a qualification, a course, a job in the shed or a row of engines.csv is a double entry
  even if its capitals differ.
- Wherever capitals are ignored, so are spaces around a name, and whether an accented letter was
  typed as one character or two. So two spellings of an engine are refused for those too.
- Without published.json, `cancel` says that no crew is published, as it does for any other turn
  that it can't find.
