# Turns on the Footplate

Far more volunteers want to work a steam engine than a heritage railway's timetable can use. This
program shares the turns among them. The roster clerk keeps a folder of CSV sheets, and the program
gives each turn a driver, a fireman and perhaps a trainee. It's a Stet library with a small command.

Run these lines from the top of the project to draft June for the demo railway:

    stet build
    cp -r demo tmp/railway
    tmp/main plan tmp/railway 2027-06-01 2027-06-30

The roster begins like this:

```text
Draft roster, 2027-06-01 to 2027-06-30

CREWS
Date            Turn    Engine  Seat             Name        Why
Sat 2027-06-05  Branch  Jinty   driver           Bob Okafor  8 h of shed credit
                                fireman          Fay Quinn   to stay qualified
Sat 2027-06-05  Diner   Manor   driver           Cyril Webb  to stay qualified
                                fireman          Hana Novak  8 h of shed credit
```

It goes on to list the reserves, the qualifications that are still at risk, the trainees' progress
and the shed credit that's left. [test/demo.out](test/demo.out) has all of it.

Seats are given out in this order, and [NOTES.md](NOTES.md) has the finer rules:

1. People who need a turn to stay qualified come first, soonest to lapse first. They pay nothing.
2. People with enough credit from shed work come next, and pay for each turn.
3. Trainees who still need turns then have free lessons.
4. The spare seats are shared evenly among everyone, for free.

Before you use it on a real railway, read the [limits](#limits-and-what-to-do-about-them) and
[what is proved](#what-is-proved-and-what-is-only-tested).

## The sheets

The folder holds six CSV sheets, and perhaps a seventh. Each needs its headings, and other columns
are ignored. No two columns may have the same heading.

| Sheet | Columns | |
|-|-|-|
| volunteers.csv | name | Keep those who've left, since old rosters name them. |
| turns.csv | date, turn, engine | List a day's most important turns first. |
| availability.csv | name, date | One row for each day offered. |
| qualifications.csv | name, engine, grade, from, until, instructor | `grade` is driver or fireman. `instructor` is yes, no or blank. |
| training.csv | name, engine, grade, turns | `turns` is the length of the whole course. |
| shed.csv | name, date, hours, job | Keep every row, even once it's spent. |
| engines.csv | engine | Optional. Each engine once, and it may have some that nothing uses. |

## Planning and publishing a month

1. Bring the sheets up to date, and `plan` the month. That prints a draft and changes nothing, so
   you can correct the sheets and plan again.
2. `publish` the month. That awards the turns and spends the credit.
3. Keep the published turns true with `swap`, `engine` and `cancel`, before the day or after it.
4. Once the crews are those who really worked, sign them off with `worked`. That renews their
   qualifications, so there's no need to retype `until`. Do it before you clear those days from the
   sheets, and before you publish days that need the renewals.

The examples from here on follow from the first one, in order. Only the railway's first roster takes
`--new`:

    tmp/main publish --new tmp/railway 2027-06-01 2027-06-30

That adds published.json to the folder, even if no turn gets a crew, and is refused if the file is
already there. It's the only record of awarded turns, spent credit and renewals, so keep it with the
sheets. Publishing the same days again leaves their crews alone, and fills only turns that have
none.

| Option | Commands | What it sets |
|-|-|-|
| `--price HOURS` | `plan`, `publish`, `swap` | A turn costs this many hours of shed work, usually 8. |
| `--notice DAYS` | `plan`, `publish`, `swap`, `worked` | A qualification needs a turn in this many of its last days, usually 60. Those days are its *notice*. |
| `--reserves N` | `plan`, `publish` | The roster names this many reserves for each seat, usually 3. |
| `--term MONTHS` | `worked` | A renewal adds this many months, from 1 to 120, and usually 12. |

Each turn keeps the price and notice of the `publish` that crewed it. `swap` and `worked` use those
unless you give the option, which counts for that run alone. Turns and sign-offs that an older
version saved have 8 hours and 60 days.

The exit code is 1 for a problem with the files or a refused change, 2 for a bad command line, and 3
if the output was lost. After a 3, the command has still made its change.

## Changing a published turn

These commands need published.json, and all but `cancel` need sheets with no mistakes in them. If
the sheets no longer allow a crew that's published for their days, `plan`, `publish` and `worked`
are refused, and name the command that mends it.

### When somebody drops out

`swap FOLDER DATE TURN OUT [IN]` gives OUT's seat to IN, and prints each refund and the new crew.

    tmp/main swap tmp/railway 2027-06-05 Branch "Bob Okafor" "Ann Lee"

- OUT gets back just what the seat cost. Only a trainee may leave without a stand-in.
- IN must have offered that day, have no seat on it, and be qualified. A trainee's stand-in instead
  needs turns left on a course for that engine and grade, and an instructor aboard. The other seats
  aren't checked, so two dropouts can be replaced one at a time.
- A driver or fireman stands in free if the turn keeps a qualification that no other turn keeps.
  Otherwise IN pays the price if they have the credit, or else has a free spare seat or lesson.
- If IN replaces the trainee's instructor and can't instruct, the trainee comes off too, is
  refunded, and gets that turn of their course back.

### When the shed sends another engine

Type the new engine in turns.csv, as `sed` does here, and then run `engine FOLDER DATE TURN`. This
moves the Branch of 5 June from Jinty to Manor:

    sed 's/06-05,Branch,Jinty/06-05,Branch,Manor/' demo/turns.csv > tmp/railway/turns.csv
    tmp/main engine tmp/railway 2027-06-05 Branch

- The crew come along, and each seat keeps its reason and its charge. From then on the turn counts
  on the new engine only, so `plan` the month again to see who's now at risk. Here, Fay Quinn is.
- A trainee comes off, and gets back just what the seat cost, unless they have turns left on a
  course for that grade on the new engine, and their instructor can instruct on it.
- It's refused if the driver or fireman isn't qualified on the new engine that day. First `swap` in
  somebody who's qualified on both engines, or else `cancel` the turn and publish it again.
- It's refused if the turn isn't in turns.csv. If the turn is on that engine already, it says so and
  changes nothing.

### When a turn doesn't run

`cancel FOLDER DATE TURN` releases and refunds the whole crew, even for a date in the past. The next
`publish` of that day crews the turn again, perhaps with others, unless you remove it from
turns.csv.

    tmp/main cancel tmp/railway 2027-06-12 Branch

### When turns have been worked

`worked FOLDER FIRST LAST` signs off those days' published turns in date order, and prints them and
their renewals. It skips any that are signed off already. If the sheets no longer allow one of the
others, it names that turn and signs off none.

    tmp/main worked tmp/railway 2027-06-01 2027-06-30

- A turn in the notice of its driver's or fireman's qualification renews it, whatever the seat was
  given for. The term is added to the current end date, and a day that the month lacks becomes its
  last. Every rule and list then uses the new date.
- A signed-off turn can't be swapped, moved or canceled until you reopen it.
- Each renewal leads from one exact end date to the next. So if you type another `until`, or remove
  the row, the sheet wins. Typing in a renewed date adds nothing.
- The roster marks a signed-off turn "(worked)", and gives it no reserves. If any qualifications run
  past their sheet's date, it lists them under RENEWED, soonest to lapse first.

### When a sign-off was a mistake

`reopen FOLDER DATE TURN` takes back a sign-off, and prints what became of its renewals. The crew
and its charges stay, so you can put the turn right and sign it off again.

    tmp/main reopen tmp/railway 2027-06-05 Diner

- Each renewal passes, with the same dates, to the earliest other turn that earned it. That's a
  signed-off turn of its holder's, in that grade on that engine, which renewed nothing for them. It
  has to lie in the notice before the old date, by the notice that it was signed off with.
- With no such turn, the renewal is taken back. But if a published crew or a later renewal depends
  on it, `reopen` is refused, and names that turn.

## Limits, and what to do about them

### Warnings that you may not get

- **A qualification that ends in the closed season may get no warning.** Run the season's last
  roster to the day before the line reopens.
- **An earlier turn that fell through hides a risk.** A turn before the roster's first day still
  counts as keeping its crew's qualifications, even if the sheets no longer allow it. Record each
  change with `swap`, `engine` or `cancel`, or `worked` may also renew people who didn't work.
- **A roster's lists go by that run's notice,** and not by each turn's. To see who `worked` will
  renew, give `plan` the notice that you published with.
- **`worked` doesn't look at today's date,** so a wrong LAST renews people early. Read the turns
  that it prints, and `reopen` any that are still to come.

### Typing in the sheets

- **A volunteer's name is in published.json too.** Rename them there as well as in the sheets. Don't
  list both names in volunteers.csv, since that gives back the credit that they've spent.
- **A misspelled engine is taken for another engine,** so a row with `Jintey` gets no turns on
  Jinty. Two spellings that differ only in capitals are always refused. To catch the rest, keep
  engines.csv. Then every engine in the sheets has to be spelled just as it's listed, even if the
  list is empty.
- **Engines in published.json aren't checked,** so that a retired one can be dropped. If you respell
  an engine, do so there too, or its turns won't count toward a qualification or a course.
- **Two bare ditto marks (`"`) in a sheet swallow the rows between them,** because CSV reads that as
  one long cell. There may be no warning, so write every cell out in full.
- **A trainee who has qualified is still given lessons,** and may pay for them. Remove their course
  from training.csv.

### Suspensions

A suspension is just an earlier `until`. After you type one, and after any later `worked`, check
that `plan` doesn't list that qualification under RENEWED. If it does, type a different date.

- **Signing off a turn in the notice before that date ends the suspension.** So sign off the turns
  that they've worked first. Signing a reopened turn off again can end it in the same way.
- **A suspension has no effect if a renewal led from its date,** because that renewal applies again.
  Choose another day.
- **A suspension can't be dated before a turn that they worked.** `worked` would refuse that turn,
  and any roster of its day is refused even if it's signed off. Date it on that day or later.

### Swapping and reopening

- **The order of two swaps matters.** Swap somebody out before you swap them in elsewhere, or they
  may pay for a turn that keeps their qualification.
- **Two people can't exchange seats on one day directly.** Swap a free, qualified third volunteer in
  for the first, then the first in for the second, and then the second in for the third.
- **Nothing fills a published turn's empty trainee's seat.** You can only `cancel` the turn and
  publish its day again, which may change the rest of the crew.
- **A reopened turn needs its day's rows in order to be signed off again.** If you've cleared them,
  put the turn back in turns.csv, and its crew's offers back in availability.csv.
- **`reopen` doesn't undo a renewed date that was typed into the sheet,** even though it prints the
  renewal as taken back. Type the old `until` again.

### Looking after published.json

- **If it's lost, restore the latest copy.** An older copy, or `--new`, lets credit be spent again.
  Until then `publish` is refused, and `plan` drafts as if nothing had been published.
- **Don't go back to an older version of the program.** It would drop each turn's price and notice,
  and perhaps its sign-off.

### Large railways

- **The planner can miss a better roster on a large or crowded railway,** because it gives up
  reshuffling after a fixed number of tries. If somebody at risk is "available, but no seat was
  found", see whether a `swap` would give them one.
- **Plan a month at a time if you're in a hurry.** With 500 volunteers and six turns every day, a
  month takes a few seconds, and a year takes from 20 seconds to a minute or more. Signing off that
  year, a swap, a change of engine or a reopening takes under a second.

## What is proved, and what is only tested

The proofs begin at the records and the ledger of published turns in memory, and end at the roster
or the ledger that comes back. They cover every call that returns. It isn't proved that the planner
always finishes, or that it never proposes a crew that stops the program. The claims in src/ have
the exact wording, and `stet prove --list-claims` lists them.

**These rules are checked on every call.** The planner only proposes crews, and the program stops
without a roster if one breaks a rule. It's proved that no roster that breaks one gets past that
check.

- Every driver and fireman is qualified for that engine on that date, counting renewals.
- A trainee rides only with an instructor.
- Nobody has two turns in one day or two seats on one turn, or works a day that they didn't offer.
- No turn is awarded twice, and earlier awards stand. Every new charge is for a seat on the roster,
  and is paid out of hours that were earned.

**These are proved.**

- A roster is refused only if the records have a mistake, lack somebody who's in the ledger, or no
  longer allow a crew that's published for its days.
- A roster accounts for every turn and everybody's credit. A new seat is free or costs the price.
- A qualification that runs out by the roster's last day is listed as at risk, or with a turn that
  will renew it. A turn from before the roster's first day is taken on trust.
- A qualification runs past its sheet's date only through its holder's signed-off turns.
- A refused change leaves the ledger as it was. No change alters a turn's price or notice.
- `cancel`, `swap` and `engine` change only their own turn, and never one that's signed off. Each
  refund is just what that volunteer gets back. Only a stand-in ever pays more.
- A stand-in has offered that day, and is qualified or has an instructor. A crew moves only to an
  engine that its driver and fireman are qualified on.
- `worked` and `reopen` change no seat or charge. Reopening never loses a renewal that another
  signed-off turn earned, or costs a published driver or fireman the qualification for their seat.
- `plan` writes no file. Only `publish --new` saves a ledger when none was found, and it never saves
  one over a ledger that was found.

**The rest is only tested.** That includes these questions:

- Does the planner find crews, who gets which seat, and which seats are free? Only the order in
  which its last step ranks two needs is proved.
- Do the planner and `swap` give lessons only to trainees with turns left?
- Are the reserves, the trainees' progress and the reason for each risk right?
- Which swaps, sign-offs and reopenings go through, and which command does a refusal name?
- Does a swap list every refund, go by the turn's notice, and take no trainee off without cause?
- Who does `worked` renew, and to what date?
- Are the command line and the sheets read rightly, and is the printed text right?
- Is published.json found, refused if it's damaged, and saved whole despite a crash or a second run?

The tests judge 1,500 random railways against plain models, with 40 random steps of a season each.
On thousands of small clubs, with three running days and up to ten people, they also compare the
planner with every possible roster that runs the same turns. None of those keeps more
qualifications, soonest first, or meets one more need beside all the equal and greater ones. Larger
railways have no such test.

## The library

Add it to a Stet project with `stet add DIR rail/footplate`. [footplate.stet](footplate.stet) lists
and explains what it offers. `plan` takes the records, the ledger of earlier awards and a policy,
and touches no files. Keep the roster's `ledger` to publish it.

```stet
import time { Date }
import rail/footplate { Ledger, Offer, Policy, Qualification, Records, Turn }

fn main() {
  date = Date.of(2027, 6, 5) else panic("that's a date")
  ann = Qualification { name: "Ann", engine: "Jinty", grade: :driver, from: date, until: date }
  railway = Records {
    volunteers: ["Ann", "Bob"],
    turns: [Turn { date, name: "Branch", engine: "Jinty" }],
    offers: [Offer { name: "Ann", date }, Offer { name: "Bob", date }],
    qualifications: [ann, Qualification { ..ann, name: "Bob", grade: :fireman }],
  }

  planned = footplate.plan(railway, Ledger.new(), Policy { first: date, last: date })
  Console.print(footplate.render(planned))
}
```

`read_sheets` reads CSV, and `encode_ledger` and `decode_ledger` save and restore a ledger. To have
engines checked against a list, set the records' `engines`, or pass `has_engine_list: true` to
`read_sheets`.

`swap`, `engine`, `worked` and `reopen` take the records and edit a ledger, or fail with a `Mistake`
or a `Denial` and leave it alone. Always pass the records as the sheets have them, since each call
applies the ledger's renewals itself. Leave `price` or `notice_days` out of a `Swap` or a `Period`
to go by each crew's own `terms`. `Ledger.cancel` fails with a `Denial` for a signed-off turn, and
passing `Ledger.award` a crew that's already signed off stops the program.
