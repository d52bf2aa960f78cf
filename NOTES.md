# Notes

## Open questions
None.

## Rules that must always hold

### Crews
1. Every driver and fireman is qualified for that engine on that date.
2. A trainee rides only with an instructor.
3. Nobody works two turns in one day, has two seats on one turn, or is rostered on a day that they
   didn't offer.

### Credit
4. Shed credit is spent exactly once, and only on a turn actually awarded. After any swaps and
   changes of engine, everybody has paid for just the seats that they hold. A missing published.json
   never lets it be spent again, unless the clerk says `--new`.

### Qualifications
5. People who need a turn to stay qualified come first, and then those who've done shed work. In a
   small club, no qualification is left to lapse when the same turns could keep more, soonest first.
6. No qualification lapses without a warning. Across a closed season, that needs the last roster to
   run as README.md says.
7. A qualification runs past its sheet's date only through signed-off turns that its holder worked
   in that grade on that engine, and no turn renews it twice.

### Published turns
8. With no option given, a turn is swapped and signed off on the terms that it was published with.
9. A change of engine never costs anybody credit, and changes no other published turn.
10. Reopening one turn never costs anybody a renewal that another signed-off turn earned.

### Files
11. A refused run prints no roster, and neither creates nor changes published.json.
12. The sheets are never written.

## Other rules
These are the ones that neither SPEC.md nor README.md gives.

### Who gets a seat
- Which turns run is settled first, so no train goes without a crew to keep somebody qualified. When
  a day is short of people, turns that are listed earlier come first.
- A turn has both a driver and a fireman, or no crew at all. It carries at most one trainee.
- A roster keeps as many qualifications as its turns can with the soonest end date, then as many
  with the next, and so on. Where that leaves a choice, it goes to the fewest turns on this roster,
  then the most credit, the longest wait and the name. Between one person's qualifications that end
  on the same day it goes to the earlier row, even if the other would suit a lesser need better.
- Among those who can pay, whoever has the fewest turns on this roster goes first, and then whoever
  has the most credit. They pay even if nobody else wanted the seat, and can't choose to save up.
- Training and spare seats go to whoever has the fewest free turns on this roster, then the fewest
  turns, the longest wait and the most credit. A tie that's left goes by name.
- A wait is counted from the volunteer's latest turn up to the roster's last day. Turns that are
  published for later days have no bearing on it, though they still use up credit and courses.
- Reserves are qualified, available and have no turn that day. Those at risk whom the turn would
  help come first, then the most credit, then the fewest turns. Being a reserve costs nothing, and
  one person may be a reserve for several seats.

### Qualifications
- A driver's qualification doesn't allow firing. Each grade on each engine has one row, and both of
  its dates are included.
- A turn keeps a qualification if it's in that grade, on that engine and in its notice. It might
  never be worked, so nobody is rostered past the end date until it's signed off. After that it
  keeps nothing further. But if the clerk moves `until` by hand instead, the turn still keeps a new
  date whose notice it's in.
- If the records no longer allow a crew that's published for after the roster's last day, the roster
  goes ahead, but that turn doesn't keep anybody's qualification.
- A qualification that has lapsed stays on the at-risk list until its row is changed or removed. If
  it had a turn that keeps it, it stays on the list to renew instead.
- The reason given for a risk leaves out the holder's own signed-off turns, which can't count.

### Shed credit
- All recorded shed work counts, whatever its date, and credit doesn't expire.
- If shed hours are corrected after they were spent, the balance is negative. That volunteer can
  still have free turns.

### Trainees
- A trainee's instructor is the person doing the job that they're learning, who must be an
  instructor in that grade on that engine.
- A trainee spends credit on training turns before ordinary ones, and so can claim an instructor's
  seat ahead of people with less credit. With too little credit they ride for free, if an instructor
  already has the seat or it's still open. So a trainee who's free, with turns left, isn't left
  behind while a new crew has an instructor for them and no trainee.
- A trainee's lessons go to the first of their courses in training.csv that has a seat. A lesson
  moves to another of their courses if that makes room for a need that's next in the queue, even
  for a spare seat. The trainee keeps as many lessons, and pays the same.
- Every published training turn counts toward that course, and none is given beyond its length.

### Published crews that the records no longer allow
- A signed-off turn has to fit the records like any other. So once June's availability is cleared,
  June's roster is refused. Other months' aren't.
- A refusal names `reopen` if the turn is signed off. Otherwise it names `cancel` if the turn has
  left the timetable, `engine` if it has another engine, and only then `swap`, if somebody can't
  work their seat or a trainee has lost their instructor.

### Swaps
- When a swap asks whether another turn keeps the stand-in's qualification, the swap's day counts as
  the roster's first. So an earlier turn is taken on trust, and a later one has to fit the records.
  It judges them by the swap's notice, even if they were published with another.
- A swap doesn't check that the turn is still in turns.csv.
- A swap doesn't change the reason or the charge of the outgoing volunteer's other turns, even if
  one of them is now the turn that keeps their qualification.

### Changes of engine
- `engine` checks only what depends on the engine, and not who's still available. So a dropout can
  be swapped afterwards, for somebody who's qualified on just the new engine.
- If the engine is already that one, `engine` says so even if the turn is signed off, or the records
  no longer allow its crew.

### Signing off and reopening
- `worked` judges each turn with the renewals of those before it, even in the same run. Days with
  nothing to sign off aren't an error. A renewal that would end after the year 9999 is refused.
- A renewal that the sheet overrides isn't forgotten, and still passes to another turn on `reopen`.
- If one of a turn's renewals could pass, but something depends on the other and it can't, `reopen`
  is refused and neither moves.
- For `reopen`, a crew of any date depends on a renewal if its driver or fireman is qualified with
  it and wouldn't be without it, whatever else is wrong with that crew. A later renewal depends on
  it if it starts from the date that it gave, even during a suspension, unless the sheet now has
  that date.

### The sheets and published.json
- The records are refused if a name isn't spelled just as in volunteers.csv, a qualification ends
  before it starts, or a row of shed work has more than 24 hours.
- A volunteer, a turn, a qualification, a course or a row of engines.csv that's entered twice is
  refused, even if its capitals differ. So are two rows of shed work with the same name, date and
  job. A day that's offered twice isn't a mistake.
- Wherever capitals are ignored, so are spaces around a name, and whether an accented letter was
  typed as one character or two. So two spellings of an engine are refused for those too.
- A published.json that has a turn twice, or somebody on two turns in a day or in two seats of a
  turn, is damaged, whatever the date. Every command refuses it, even `cancel`, so it has to be
  mended by hand.
- A command that saves lays published.json out afresh, even if no crew changed. But an `engine` that
  moves nothing leaves it byte for byte.
