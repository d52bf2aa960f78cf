# Reviews

## 2027-01-07, of 074e43c

One bug, in the planner. None was found in `engine`, `swap`, `worked`, `reopen` or `cancel`.

### Bug: somebody with two lapsing qualifications can cost another volunteer theirs, needlessly

Ann, Bob and Fay are the volunteers, and each offers 2027-06-05. The only turn is
`2027-06-05,Branch,Jinty`. training.csv and shed.csv have just their headings, and
qualifications.csv is:

    name,engine,grade,from,until,instructor
    Ann,Jinty,driver,2020-01-01,2027-06-30,
    Ann,Jinty,fireman,2020-01-01,2027-06-30,
    Bob,Jinty,driver,2020-01-01,2027-06-30,
    Fay,Jinty,fireman,2020-01-01,2028-06-30,

Run `plan FOLDER 2027-06-01 2027-06-30`, or `publish --new`.

**The right answer** is that Bob drives and Ann fires, both to stay qualified. SPEC.md and rule 6 in
NOTES.md put people who need a turn to stay qualified first. Ann and Bob do, and Fay doesn't. Ann can
keep only one of her two either way, and all three end on one day, so nothing sooner gives way.

**What it did:** Ann drives, and Fay fires in a "spare seat". Bob is left to lapse, with "available,
but no seat was found". So one qualification is kept, where two could be. Exchange Ann's two rows,
and it gives the right answer. A railway of three people isn't the "large or crowded" one that
README.md excuses.

The same happens in these cases, which have Branch on Jinty and Diner on Manor on one day that
everybody offers. In each, exchanging the first person's two rows gives the right answer.

- **Two engines.** Ann's Jinty and Manor driver's rows and Bob's Jinty one all end on 2027-06-30.
  Cy, a Manor driver, and the two firemen need nothing. Bob should drive Jinty and Ann Manor. Instead
  Ann drives Jinty, Cy has a spare seat, and Bob is left to lapse.
- **Two courses.** Both turns have a driver, and a fireman who instructs. Tom has fireman's courses
  on Jinty and Manor, and Uma on Jinty, and each has 8 hours of credit. Vic has a Manor course and no
  credit. Uma should ride on Jinty and Tom on Manor, since shed work comes first. Instead Tom rides
  on Jinty, Vic rides free on Manor, and Uma gets nothing.

### For the owner to decide

These follow the written rules, or are gaps that README.md or NOTES.md names. Each was seen, and
could hurt somebody. The named cases begin with demo/, with June published unless they say otherwise.

1. **Correcting one sign-off can lose a renewal that another turn earned.** Swap Ed Marsh for Fay
   Quinn on 6 June, and run `worked` June. Then follow step 6 of the routine: reopen the Branch of
   5 June, swap Fay for Gus Reid, and run `worked` again. Fay's turn of 6 June is signed off and in
   her notice, but she isn't renewed. She's at risk, with "available, but no seat was found". Reopening
   6 June and signing it off again renews her, but nothing tells the clerk so. Should `reopen` name
   such turns?
2. **A suspension can end without the clerk meaning it,** even one typed as README.md advises.
   - Run `worked` June, and suspend Bob Okafor on Jinty with 2027-06-15. Reopen the Branch of 5 June
     to correct its fireman, and sign it off again. Bob is renewed to 2028-06-15.
   - Type that date before June is published instead. Bob is given a free turn "to stay qualified",
     ahead of shed work, and `worked` ends the suspension.
   - Run `worked` June, type in Cyril Webb's renewed date, and then suspend him with 2027-06-19. The
     renewal leads from that date, so it applies again, and he's rostered on 3 July.
3. **A turn that can no longer be worked hides a risk from later rosters.** Type Manor for the Branch
   of 5 June without running `engine`, or remove Fay's offer of that day. July's roster has her to
   renew on Jinty, and not at risk, though she lapses on 10 July.
4. **When `engine` hasn't been run, `plan` advises "Correct the records, or cancel that turn".** A
   clerk who does so breaks up the crew that `engine` would have kept. It could name `engine`.
5. **`reopen` works after the day's availability is cleared, but `worked` then doesn't.** The renewal
   is gone until the old rows are typed in again.
6. **The planner's limit on tries can cost a qualification.** It did on 5 of 100 railways with 16
   people, ten days and six turns a day, where nearly every seat was needed and a roster that kept
   everybody was known. Each lost one. It didn't on about 4,100 others that were built the same way.
7. **Slips that pass without a warning.** `worked` signs off turns that are still in the future, so a
   wrong LAST renews people early. Shed work that's dated 2037, with 48 hours in one day, can be
   spent now. An older copy of published.json gives back spent credit. Without engines.csv, `Jintey`
   in Fay's row costs her the turn that would keep her qualified.

### What else was tried

- 3,000 random railways, with 30 random commands and edits to the sheets each, through the built
  program and against a model written for this review. They agreed throughout.
- Sheets that were cut short, empty, not UTF-8, or had a BOM, CRLF, stray quotes, odd numbers or wrong
  headings. Damaged and hand-edited ledgers, links, odd names of turns, extreme options and dates, and
  lost output. Each was read rightly or refused. A published.json that links out of its folder is
  refused.
- Five commands at once, 100 times, and 200 runs of `engine` with a kill after 1 to 9 ms. No change
  was lost, and the ledger was always whole.
- The library, from another project, with README.md's example.
- Ten years of monthly rosters for 500 volunteers, with 21,600 crews. The last month took under two
  seconds. Crowded days are the slow case: three days of 20 turns for 56 people took 11 seconds, and
  four days of 30 turns for 70 people about 40.

## 2027-01-07, a second review, of 7ac7191

One new bug, in how free turns are shared from one roster to the next. The code is as it was for the
review above, so that one's findings still stand.

### Bug: once a later roster is published, the same people get the free turns month after month

A railway publishes its December specials early, and then goes on month by month. Ann, Bob and Fay
are the volunteers. The Branch runs on Jinty on 5 June, 3 July, 7 August, 4 September, 4 December and
5 December 2027, and all three offer all six days. training.csv and shed.csv have just their
headings, and qualifications.csv is:

    name,engine,grade,from,until,instructor
    Ann,Jinty,driver,2020-01-01,2029-12-31,
    Bob,Jinty,driver,2020-01-01,2029-12-31,
    Fay,Jinty,fireman,2020-01-01,2029-12-31,

Run these. The first gives Ann 4 December and Bob 5 December.

    publish --new FOLDER 2027-12-01 2027-12-31
    publish FOLDER 2027-06-01 2027-06-30
    publish FOLDER 2027-07-01 2027-07-31
    publish FOLDER 2027-08-01 2027-08-31
    publish FOLDER 2027-09-01 2027-09-30

**The right answer** is that Ann drives in June and August, and Bob in July and September. README.md
shares spare seats "evenly among everyone", and NOTES.md gives a tie to "the longest wait". In July,
Ann drove four weeks ago and Bob has never driven, and each has one turn to come. The program does
give that answer if December is published last, or if June to September is one roster.

**What it did:** Ann drives in all four months, each time in a "spare seat", and Bob gets nothing
until December. That's five turns to one, with no warning.

- **Lessons go the same way.** Make Ann and Bob trainee firemen with six-turn courses, with Fay
  instructing and Di driving. Ann has all four of the summer's lessons.
- **It grows with the railway.** Take 30 drivers who offer every day, and publish 20 December turns
  first. Ten drivers then get all 44 weekend turns from June to October, and end with four or five
  each, while the other twenty have one. Published in date order, everybody has two or three.

### For the owner to decide

Each was seen, and follows the written rules or is a gap that they name. The cases begin with demo/,
with June published unless they say otherwise. The numbers go on from the review above.

8. **`--notice` and `--price` aren't remembered.** Publish June with `--notice 120`, and it lists Gus
   Reid under "TO RENEW ONCE THE TURN IS WORKED". A plain `worked` signs that turn off, doesn't renew
   him, and doesn't say so. After publishing with `--price 10`, a plain `swap` of Bob Okafor for Di
   Patel on 5 June refunds 10 hours and charges 8.
9. **A qualification that ends while the line is closed can lapse with no warning,** despite rule 7.
   Plan October, and next April. October's roster doesn't list Ann Lee, Di Patel, Ed Marsh or Hana
   Novak as at risk, and April's has all four as "already lapsed". Should README.md advise a longer
   `--notice` at the end of the season?
10. **The order of two swaps decides whether a turn that keeps a qualification is free.** Give Fay
    Quinn 8 hours, and publish June with her offering only the 5th. Then change her offer to the 6th.
    Swap Ed Marsh for her on the 6th, and then her for Gus Reid on the 5th. She pays 8 hours for her
    only turn, which keeps her qualified. In the other order it's free.
11. **`swap` can't record some ordinary changes,** so the clerk needs a spare volunteer or `cancel`.
    - Two people can't exchange seats on one day, since each "already has a seat that day".
    - Nothing fills an empty trainee's seat on a published turn. Swap Ed Marsh for Gus Reid on 6 June
      by mistake, and swap back. Tom Ash has lost his lesson, and `publish` doesn't put him back.
12. **A change of name in the sheets alone can give back spent credit, or drop a renewal.**
    - Rename Bob Okafor. The refusal says that he "isn't listed as a volunteer", and doesn't say to
      edit published.json. Add the old name to volunteers.csv, and he pays for a July turn with hours
      that he spent in June. The only sign is -16.00 beside the old name.
    - Run `worked` June, and rename Jinty in every sheet, even engines.csv. Fay's renewal is gone and
      Tom is back to "0 of 6". README.md warns of it, but the program doesn't.
13. **Ditto marks in a hand-typed sheet lose a row without a warning.** Before publishing, type a bare
    `"` as the job in Bob Okafor's second row of shed.csv, and in Di Patel's below it. That's valid CSV
    for one long job, so Di's 8 hours vanish and she loses her turn. Should a cell with a line break
    be refused?
14. **A tie that goes by name can let two qualifications lapse in place of one.** It's like the first
    review's bug, but nobody has two that are lapsing. Branch runs on Jinty and Diner on Manor, on one
    day that everybody offers. Ann's and Bob's Jinty driver's rows and Cy's Jinty fireman's row all end
    on 2027-06-30. Only Ann and Cy can drive Manor, and each engine has a fireman who needs nothing.
    Ann drives Jinty, so Cy has to drive Manor, and Bob and Cy lapse. Call her Zoe, and only she does.
15. **The limit on tries (item 6) also costs turns on ordinary railways.** On 13 of 297, with 12 to 80
    people, nine days and two to four turns a day, a copy with 100 times the tries gave another paid
    turn or lesson. None of them lost a qualification.
16. **A trainee who qualifies early stays a trainee.** Before publishing, add a Jinty fireman's row for
    Tom Ash. He still pays 8 hours to learn that job, until his course is removed from training.csv.
17. **`reopen` prints "RENEWALS TAKEN BACK" even if the sheet keeps one.** Run `worked` June, type in
    Cyril Webb's renewed date, and reopen and cancel his turn. He's still qualified to 2028-06-19, and
    nothing tells the clerk to retype it.

### What else was tried

- Who gets which kind of turn, against a model of NOTES.md's queues that tries every seating. That
  was 6,000 railways of 5 to 14 people, with three rosters each, less 418 rosters that were too hard
  for the model. Of the 11,729 rosters published in order or overlapping, just one differed, in a spare
  seat, and it agreed when given more tries. Those published out of order differed only by the bug.
- 6,000 railways of 12 to 80 people, with many trainees. None panicked or hung, publishing again
  printed the same roster, and nobody paid for an ordinary seat while having a lesson for free.
- 240 shapes of railway, with up to 250 people, 200 days and eight turns a day. The slowest took under
  four seconds.
- A published.json from the program as it was before sign-offs. It opened, and was signed off rightly.
- Odd folders (`-`, empty, missing, a file or a link), an engines.csv that's a broken link or a folder,
  and a published.json that's linked within its folder, which kept its link and its permissions.
- Volunteers named like a comment or a null, or with commas, line breaks, escapes or wide letters.
  Sheets with blank columns, short rows, decimal commas, bare CRs, or their contents twice. Each was
  read rightly or refused.
