# Reviews

## 2027-01-07, of 074e43c

One bug, in the planner. None was found in `engine`, `swap`, `worked`, `reopen` or `cancel`.

### Bug: somebody with two lapsing qualifications can cost another volunteer theirs, needlessly

Ann, Bob and Fay are the volunteers, and each offers 2027-06-05. The only turn is
`2027-06-05,Branch,Jinty`. training.csv and shed.csv have just their headings, and
qualifications.csv is:

    name,engine,grade,from,until,instructor
    Ann,Jinty,driver,2020-01-01,2027-06-30,
    Ann,Jinty,fireman,2020-01-01,2027-06-30,
    Bob,Jinty,driver,2020-01-01,2027-06-30,
    Fay,Jinty,fireman,2020-01-01,2028-06-30,

Run `plan FOLDER 2027-06-01 2027-06-30`, or `publish --new`.

**The right answer** is that Bob drives and Ann fires, both to stay qualified. SPEC.md and rule 6 in
NOTES.md put people who need a turn to stay qualified first. Ann and Bob do, and Fay doesn't. Ann can
keep only one of her two either way, and all three end on one day, so nothing sooner gives way.

**What it did:** Ann drives, and Fay fires in a "spare seat". Bob is left to lapse, with "available,
but no seat was found". So one qualification is kept, where two could be. Exchange Ann's two rows,
and it gives the right answer. A railway of three people isn't the "large or crowded" one that
README.md excuses.

The same happens in these cases, which have Branch on Jinty and Diner on Manor on one day that
everybody offers. In each, exchanging the first person's two rows gives the right answer.

- **Two engines.** Ann's Jinty and Manor driver's rows and Bob's Jinty one all end on 2027-06-30.
  Cy, a Manor driver, and the two firemen need nothing. Bob should drive Jinty and Ann Manor. Instead
  Ann drives Jinty, Cy has a spare seat, and Bob is left to lapse.
- **Two courses.** Both turns have a driver, and a fireman who instructs. Tom has fireman's courses
  on Jinty and Manor, and Uma on Jinty, and each has 8 hours of credit. Vic has a Manor course and no
  credit. Uma should ride on Jinty and Tom on Manor, since shed work comes first. Instead Tom rides
  on Jinty, Vic rides free on Manor, and Uma gets nothing.

### For the owner to decide

These follow the written rules, or are gaps that README.md or NOTES.md names. Each was seen, and
could hurt somebody. The named cases begin with demo/, with June published unless they say otherwise.

1. **Correcting one sign-off can lose a renewal that another turn earned.** Swap Ed Marsh for Fay
   Quinn on 6 June, and run `worked` June. Then follow step 6 of the routine: reopen the Branch of
   5 June, swap Fay for Gus Reid, and run `worked` again. Fay's turn of 6 June is signed off and in
   her notice, but she isn't renewed. She's at risk, with "available, but no seat was found". Reopening
   6 June and signing it off again renews her, but nothing tells the clerk so. Should `reopen` name
   such turns?
2. **A suspension can end without the clerk meaning it,** even one typed as README.md advises.
   - Run `worked` June, and suspend Bob Okafor on Jinty with 2027-06-15. Reopen the Branch of 5 June
     to correct its fireman, and sign it off again. Bob is renewed to 2028-06-15.
   - Type that date before June is published instead. Bob is given a free turn "to stay qualified",
     ahead of shed work, and `worked` ends the suspension.
   - Run `worked` June, type in Cyril Webb's renewed date, and then suspend him with 2027-06-19. The
     renewal leads from that date, so it applies again, and he's rostered on 3 July.
3. **A turn that can no longer be worked hides a risk from later rosters.** Type Manor for the Branch
   of 5 June without running `engine`, or remove Fay's offer of that day. July's roster has her to
   renew on Jinty, and not at risk, though she lapses on 10 July.
4. **When `engine` hasn't been run, `plan` advises "Correct the records, or cancel that turn".** A
   clerk who does so breaks up the crew that `engine` would have kept. It could name `engine`.
5. **`reopen` works after the day's availability is cleared, but `worked` then doesn't.** The renewal
   is gone until the old rows are typed in again.
6. **The planner's limit on tries can cost a qualification.** It did on 5 of 100 railways with 16
   people, ten days and six turns a day, where nearly every seat was needed and a roster that kept
   everybody was known. Each lost one. It didn't on about 4,100 others that were built the same way.
7. **Slips that pass without a warning.** `worked` signs off turns that are still in the future, so a
   wrong LAST renews people early. Shed work that's dated 2037, with 48 hours in one day, can be
   spent now. An older copy of published.json gives back spent credit. Without engines.csv, `Jintey`
   in Fay's row costs her the turn that would keep her qualified.

### What else was tried

- 3,000 random railways, with 30 random commands and edits to the sheets each, through the built
  program and against a model written for this review. They agreed throughout.
- Sheets that were cut short, empty, not UTF-8, or had a BOM, CRLF, stray quotes, odd numbers or wrong
  headings. Damaged and hand-edited ledgers, links, odd names of turns, extreme options and dates, and
  lost output. Each was read rightly or refused. A published.json that links out of its folder is
  refused.
- Five commands at once, 100 times, and 200 runs of `engine` with a kill after 1 to 9 ms. No change
  was lost, and the ledger was always whole.
- The library, from another project, with README.md's example.
- Ten years of monthly rosters for 500 volunteers, with 21,600 crews. The last month took under two
  seconds. Crowded days are the slow case: three days of 20 turns for 56 people took 11 seconds, and
  four days of 30 turns for 70 people about 40.
