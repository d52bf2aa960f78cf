# Turns on the Footplate

A Stet library, with a small command, that shares a heritage railway's locomotive turns among its
volunteers. It forms crews of a driver, a fireman and perhaps a trainee, and gives out seats in this
order:

1. to people who need a turn to stay qualified, soonest to lapse first, for free;
2. to people with enough shed credit, who pay for each turn;
3. to trainees who still need turns, for free;
4. evenly among everyone, for free.

It prints the roster, the reserves, the qualifications that are still at risk, trainees' progress
and the credit that's left. [test/demo.out](test/demo.out) is a sample, and [NOTES.md](NOTES.md) has
the finer rules.

## The command

    stet build
    cp -r demo tmp/railway
    tmp/main plan tmp/railway 2027-06-01 2027-06-30           # a draft, which changes nothing
    tmp/main publish --new tmp/railway 2027-06-01 2027-06-30  # awards turns and spends credit
    tmp/main publish tmp/railway 2027-07-01 2027-07-31        # only the first roster takes --new
    tmp/main cancel tmp/railway 2027-06-05 Diner              # takes back a turn and refunds it
    tmp/main swap tmp/railway 2027-06-05 Branch "Bob Okafor" "Ann Lee"  # Ann stands in for Bob
    tmp/main engine tmp/railway 2027-06-05 Branch             # moves a crew to its new engine
    tmp/main worked tmp/railway 2027-06-01 2027-06-30         # signs off turns, and renews
    tmp/main reopen tmp/railway 2027-06-05 Branch             # takes back one sign-off

`plan` and `publish` take `--price HOURS` (8), `--notice DAYS` (60) and `--reserves N` (3). `swap`
takes `--price` and `--notice`, and `worked` takes `--notice` and `--term MONTHS` (12, from 1 to
120).

Each turn keeps the price and notice of the `publish` that crewed it. `swap` and `worked` use those,
unless you give the option, which counts for that run alone. Turns and sign-offs that an older
version saved have 8 and 60. The lists that `plan` and `publish` print go by that run's own notice,
and not by each turn's. So to see who `worked` will renew, give them the notice you published with.

The exit code is 1 for a problem with the files or a refused change, 2 for a bad command line, and 3
if the output was lost. After a 3, the command has still made its change.

The folder holds six CSV sheets, and perhaps a seventh. Each needs its headings, and other columns
are ignored. No two columns may have the same heading.

| Sheet | Columns | |
|-|-|-|
| volunteers.csv | name | Keep those who've left, since old rosters name them. |
| turns.csv | date, turn, engine | List a day's most important turns first. |
| availability.csv | name, date | One row for each day offered. |
| qualifications.csv | name, engine, grade, from, until, instructor | `grade` is driver or fireman. `instructor` is yes, no or blank. |
| training.csv | name, engine, grade, turns | `turns` is the length of the whole course. |
| shed.csv | name, date, hours, job | Keep every row, even once it's spent. |
| engines.csv | engine | Optional. Each engine once, and it may have some that nothing uses. |

Spell each engine one way throughout. Two spellings that differ only in capitals are always refused.
It's best to keep engines.csv, because without it any other slip, such as `Jintey`, is taken for
another engine, and its drivers and trainees get no turns on the real one. With it, every engine in
turns.csv, qualifications.csv and training.csv has to be spelled just as it's listed, even if the
list is empty. Engines in published.json aren't checked, so a retired one can be dropped. If you
respell an engine, do so in published.json too, or its turns there won't count toward a
qualification or a course.

`publish --new` adds published.json, even if no turn gets a crew, and is refused if the file is
already there. It's the only record of awarded turns and spent credit, so keep it with the sheets.
Without it, `publish` is refused, and `plan` drafts as if nothing had been published. If it's lost,
restore the latest copy: an older one, or `--new`, lets credit be spent again.

Publishing the same days again leaves their crews alone, and fills only turns that have none.

## The clerk's routine

1. `plan` the month, and then `publish` it.
2. When somebody drops out, `swap` them for whoever stands in, before the day or after it.
3. When the shed sends another engine, type it in turns.csv and run `engine` for that turn. Then
   `plan` the month again, since somebody who needed the old engine may now be at risk.
4. If a turn didn't run, `cancel` it. Until then it still counts as keeping its crew's
   qualifications, so later rosters won't list them as at risk, and `worked` would renew them.
5. Once the crews are those who really worked, sign them off with `worked`. Do that before you clear
   those days from the sheets, and before you publish days that need the renewals.
6. If a sign-off was a mistake, `reopen` the turn, put it right, and sign it off again.

There's no need to retype `until`. `swap`, `engine`, `worked` and `reopen` need published.json and
sound sheets. Don't go back to an older version of the program, since it would drop the turns'
terms, and perhaps their sign-offs.

If the records no longer allow a published crew, `plan`, `publish` and `worked` name the command that
fits. That's `engine` if the turn now has another, `swap` if somebody can't work their seat, `cancel`
if the turn has left the timetable, and `reopen` if it's signed off.

**To suspend somebody,** first sign off the turns that they've worked, and only then type the earlier
`until`. A suspension is just another `until`. So if you sign off a turn in the notice before that
date afterwards, `worked` adds the term to it, which ends the suspension, and you have to type a
different date. Don't date it before a turn that they worked: `worked` would refuse that turn, and
any roster of its day is refused even if it's signed off already.

**`swap FOLDER DATE TURN OUT [IN]`** gives OUT's seat to IN, and prints each refund and the new crew.

- OUT gets back just what the seat cost. Only a trainee may leave without a stand-in.
- IN must have offered that day, have no seat on it, and be qualified. A trainee's stand-in instead
  needs turns left on a course for that engine and grade, and an instructor aboard. The other seats
  aren't checked, so two dropouts can be replaced one at a time.
- A driver or fireman stands in free if the turn keeps a qualification that no other turn keeps.
  Otherwise IN pays the price if they have the credit, or else has a free spare seat or lesson.
- If IN replaces the trainee's instructor and can't instruct, the trainee comes off too, is
  refunded, and gets that turn of their course back.

**`engine FOLDER DATE TURN`** moves a published turn to the engine that turns.csv now gives it, and
prints the old and new engines, any refund and the crew. If it's on that engine already, it says so
and changes nothing.

- The crew come along, and each seat keeps its reason and its charge. From then on the turn counts
  on the new engine only, so a seat "to stay qualified" stays free but may keep nothing.
- A trainee comes off, and gets back just what the seat cost, unless they have turns left on a
  course for that grade on the new engine, and their instructor can instruct on it.
- It's refused if the driver or fireman isn't qualified on the new engine that day. First `swap` in
  somebody who's qualified on both engines, or else `cancel` the turn and publish it again.
- It's refused if the turn isn't in turns.csv, or until you `reopen` one that's signed off.

**`worked FOLDER FIRST LAST`** signs off those days' published turns in date order, whatever today's
date, and prints them and their renewals. It skips any that are signed off already. If the records
no longer allow one of the others, it names that turn and signs off none.

- A turn in the notice of its driver's or fireman's qualification renews it, whatever the seat was
  given for. The term is added to the current end date, and a day that the month lacks becomes its
  last. After that the turn keeps nothing further, and can't be swapped, moved or canceled.
- Renewals are kept in published.json, and each leads from one exact end date to the next. So if you
  type another `until`, as for a suspension, or remove the row, the sheet wins. Typing in a renewed
  date adds nothing.
- The roster marks a signed-off turn "(worked)", and gives it no reserves. If any qualifications run
  past their sheet's date, it lists them under RENEWED, soonest to lapse first.

**`reopen FOLDER DATE TURN`** takes back a sign-off, and prints what became of its renewals. The crew
and its charges stay.

- Each renewal passes, with the same dates, to the earliest other turn that earned it. That's a
  signed-off turn of its holder's, in that grade on that engine, which renewed nothing for them. It
  has to lie in the notice before the old date, by the notice that it was signed off with.
- With no such turn, the renewal is taken back. But if a published crew or a later renewal depends
  on it, `reopen` is refused, and names that turn.

## The library

Add it to a Stet project with `stet add DIR rail/footplate`. [footplate.stet](footplate.stet) lists
what it offers. `plan` takes the records, the ledger of earlier awards and a policy, and touches no
files. Keep the roster's `ledger` to publish it. `read_sheets` reads CSV, and `encode_ledger` and
`decode_ledger` save and restore a ledger. To have engines checked against a list, set the records'
`engines`, or pass `has_engine_list: true` to `read_sheets`.

`swap`, `engine`, `worked` and `reopen` take the records and edit a ledger, or fail with a `Mistake`
or a `Denial` and leave it alone. `Ledger.cancel` fails with a `Denial` for a signed-off turn. Always
pass the records as the sheets have them, since each call applies the ledger's renewals itself.
`swap` takes a `Swap` and `worked` a `Period`. Leave out their `price` or `notice_days` to go by each
crew's own `terms`. `reopen` returns a `Reopened`, which says where each renewal passed.

```stet
import time { Date }
import rail/footplate { Ledger, Offer, Policy, Qualification, Records, Turn }

fn main() {
  date = Date.of(2027, 6, 5) else panic("that's a date")
  ann = Qualification { name: "Ann", engine: "Jinty", grade: :driver, from: date, until: date }
  railway = Records {
    volunteers: ["Ann", "Bob"],
    turns: [Turn { date, name: "Branch", engine: "Jinty" }],
    offers: [Offer { name: "Ann", date }, Offer { name: "Bob", date }],
    qualifications: [ann, Qualification { ..ann, name: "Bob", grade: :fireman }],
  }

  planned = footplate.plan(railway, Ledger.new(), Policy { first: date, last: date })
  Console.print(footplate.render(planned))
}
```

## How sure it is

The proofs begin at the records and the ledger in memory, and end at the `Roster` or the ledger that
comes back. Reading the command line and the sheets, saving the ledger and the printed text are only
tested, but for the two rules under "Files".

**Checked on every call.** The planner only proposes crews. The ledger tests each one, and the
program stops without a roster if one fails. It's proved that no roster gets past without these:

- Every driver and fireman on it is qualified for that engine on that date, counting renewals.
- A trainee rides only with an instructor.
- Nobody has two turns in one day or two seats on one turn, or works a day that they didn't offer.
- No turn is awarded twice, earlier awards stand, and every new charge is for a seat on the roster.
- No new charge takes anybody beyond the shed hours that they've earned.

**Proved,** for every call that returns. It isn't proved that the planner always finishes, or that
it never proposes a crew that stops the program.

*Rosters*

- A roster is refused exactly if one of these is so:
  - The records are unsound. They have a repeated row, an unknown name, a qualification that ends
    before it starts, two spellings of an engine that differ only in capitals, or an engine that
    isn't on their list, if they have one. A day that's offered twice isn't a mistake.
  - The records lack somebody who's in the ledger.
  - The records no longer allow a crew that's published for the roster's days.
- Each turn of the roster's days either has a crew or is listed as without one, and never both.
- A new seat is either free or costs the clerk's price, and a new crew has the roster's price and
  notice as its terms.
- The roster lists each volunteer once, with the hours that they've earned less all that they've
  been charged.
- When the planner's last step compares two needs, it ranks them in the order at the top of this
  page. That the greater need gets the seat is only tested.

*Qualifications*

- The at-risk list has each qualification that needs a turn and has none, once, and nothing else.
- A qualification that runs out by the roster's last day is either at risk, or is listed to renew
  with an awarded turn that keeps it.
- For both lists, a turn counts only if the records still allow its crew. But one from before the
  roster's first day is taken on trust, even if somebody has dropped out or its engine has changed.
- A qualification runs past its sheet's date exactly if a signed-off turn renewed it from that date,
  with its holder in that grade on that engine. It gains no more days than such turns gave it,
  counting each once. With nothing signed off, the records are used as they are.

*The ledger*

- It accepts a crew exactly if the turn is on the timetable and the crew passes the checks above. It
  adds the charges once, and a refusal changes nothing. Awarding a crew that's already signed off
  stops the program.
- A saved list of crews is accepted exactly if no turn is in it twice, and nobody has two turns in
  one day or two seats on one turn.
- Canceling a published turn removes its crew, refunds just what it charged, and changes nothing
  else. It's refused exactly if the turn is signed off.
- A refused swap, change of engine, sign-off or reopening leaves the ledger as it was. One that goes
  through changes no turn's terms.

*Swaps*

- A swap changes only its own turn, and never one that's signed off.
- OUT leaves. The stand-in has offered that day. A driver or fireman who stands in is qualified, and
  a trainee has an instructor.
- A trainee whose instructor is replaced stays only if the stand-in can teach.
- Each refund that's listed is just what that volunteer gets back. Nobody but the stand-in pays
  more, and they pay the price or nothing, out of hours that they have. It's the turn's own price,
  unless another is given.

*Changes of engine*

- A change never costs anybody credit, and changes no other published turn and no renewal. Each
  volunteer gets back just the refund that's listed for them, if any.
- The turn moves to the timetable's engine, with the same driver and fireman, reasons and charges.
  If it's on that engine already, the ledger is as it was.
- The trainee stays exactly if they have turns left and an instructor on the new engine.
- It's refused exactly if one of these is so:
  - The records are unsound, or lack somebody who's in the ledger.
  - The turn isn't both published and on the timetable.
  - The engine differs, and the turn is signed off or its driver or fireman isn't qualified on the
    new one.

*Signing off and reopening*

- Signing off marks just the turns of those days that weren't marked, and reopening unmarks just
  one. Neither changes a seat or a charge, and signing off changes no other turn's renewals.
- A sign-off records the turn's own notice, unless another is given.
- Reopening passes each renewal, with the same dates, to the earliest other turn that earned it, if
  there is one. No other turn's renewals change.
- Reopening never takes a renewal out of the ledger if another signed-off turn earned it.
- Reopening never leaves a published driver or fireman unqualified for their seat.

*Files*

- The `plan` command writes no file.
- No command saves a ledger if it found no published.json, except `publish --new`, which saves none
  if it found one. Finding the file, refusing a damaged one, and that two runs at once take turns,
  are only tested.

**Only tested.**

- That the planner finds crews, who gets which seat, and which seats are free.
- That the planner and `swap` give a lesson only to a trainee with turns left on that course.
- The reserves, training progress and the reason given for a risk.
- Which swaps, sign-offs and reopenings go through.
- That a swap lists every refund, takes no trainee off without cause, and goes by the turn's notice.
- Which command a refusal names.
- Who `worked` renews, and to what date.

The tests judge 1,500 random railways against plain models, and check each one's printed tables and
saved ledger. Each also gets 40 random steps, with swaps, changes of engine, sign-offs and
reopenings. Each command that saves is tried with crashes and simultaneous runs.

Before the planner turns somebody down, it tries ways to reshuffle everyone who has a seat, from the
shortest to the longest. It may move a lesson to another of the trainee's courses, or keep another
qualification that ends on the same day. It gives up after a fixed number of tries, so on a large or
crowded railway it can still miss a better roster. The tests compare it with every possible roster
that runs the same turns, on thousands of clubs with three running days. Each has up to seven
people, and some have up to three more who only train. They show that:

- no roster keeps more qualifications, counting those that end soonest first;
- no need goes unmet if it could be met beside all the equal and greater ones, on any choice of
  their courses;
- no spare seat could go to somebody who has two fewer free turns than its holder.

On the other random railways, the tests show that:

- nobody stays at risk while a seat that they could simply take goes to a lesser need;
- no trainee who's free and has turns left stays behind while a new crew has their instructor and no
  trainee;
- nobody who could still pay has a new spare seat or lesson for free;
- turns after the roster's last day have no bearing on who has waited longest.

With 500 volunteers and six turns every day, a month takes a few seconds to plan. A whole year at
once takes from 20 seconds to a minute or more, depending on how many days and courses people ask
for. Signing off that year, a swap, a change of engine or a reopening takes under a second.
