# Turns on the Footplate

A Stet library, with a small command, that shares a heritage railway's locomotive turns among its
volunteers. It forms crews of a driver, a fireman and perhaps a trainee, and gives out seats in this
order:

1. to people who need a turn to stay qualified, soonest to lapse first, for free;
2. to people with enough shed credit, who pay for each turn;
3. to trainees who still need turns, for free;
4. evenly among everyone, for free.

It prints the roster, the reserves, the qualifications that are still at risk, trainees' progress
and the credit that's left. [test/demo.out](test/demo.out) is a sample, and [NOTES.md](NOTES.md) has
the finer rules.

## The command

    stet build
    cp -r demo tmp/railway
    tmp/main plan tmp/railway 2027-06-01 2027-06-30           # a draft, which changes nothing
    tmp/main publish --new tmp/railway 2027-06-01 2027-06-30  # awards turns and spends credit
    tmp/main publish tmp/railway 2027-07-01 2027-07-31        # only the first roster takes --new
    tmp/main cancel tmp/railway 2027-06-05 Diner              # takes back a turn and refunds it

`plan` and `publish` take `--price HOURS` (8), `--notice DAYS` (60) and `--reserves N` (3). The exit
code is 1 for a problem with the files or a refused change, 2 for a bad command line, and 3 if the
output was lost. After a 3, `publish` or `cancel` has still made its change.

The folder holds six CSV sheets, and perhaps a seventh. Each needs its headings, and other columns
are ignored. No two columns may have the same heading.

| Sheet | Columns | |
|-|-|-|
| volunteers.csv | name | Keep those who've left, since old rosters name them. |
| turns.csv | date, turn, engine | List a day's most important turns first. |
| availability.csv | name, date | One row for each day offered. |
| qualifications.csv | name, engine, grade, from, until, instructor | `grade` is driver or fireman. `instructor` is yes, no or blank. |
| training.csv | name, engine, grade, turns | `turns` is the length of the whole course. |
| shed.csv | name, date, hours, job | Keep every row, even once it's spent. |
| engines.csv | engine | Optional. Each engine once, and it may have some that nothing uses. |

Spell each engine one way throughout. Two spellings that differ only in capitals are always refused.
It's best to keep engines.csv, because without it any other slip, such as `Jintey`, is taken for
another engine, and its drivers and trainees get no turns on the real one. With it, every engine in
turns.csv, qualifications.csv and training.csv has to be spelled just as it's listed, even if the
list is empty. Engines in published.json aren't checked, so a retired one can be dropped. If you
respell an engine, do so in published.json too, or its turns there won't count toward a
qualification or a course.

`publish --new` adds published.json, even if no turn gets a crew, and is refused if the file is
already there. It's the only record of awarded turns and spent credit, so keep it with the sheets.
Without it, `publish` is refused, and `plan` drafts as if nothing had been published. If it's lost,
restore the latest copy: an older one, or `--new`, lets credit be spent again.

Publishing the same days again leaves their crews alone, and fills only turns that have none.

Once a turn's day has passed:

- If it wasn't worked, cancel it. Until then it still counts as keeping its crew's qualifications,
  so later rosters won't list them as at risk.
- If it renewed a qualification, move that row's `until` later by at least the notice, which is 60
  days unless you set another. Otherwise the same turn can renew it again, and its holder won't be
  put first for the next one.

## The library

Add it to a Stet project with `stet add DIR rail/footplate`. [footplate.stet](footplate.stet) lists
what it offers. `plan` takes the records, the ledger of earlier awards and a policy, and touches no
files. Keep the roster's `ledger` to publish it. `read_sheets` reads CSV, and `encode_ledger` and
`decode_ledger` save and restore a ledger. To have engines checked against a list, set the records'
`engines`, or pass `has_engine_list: true` to `read_sheets`.

```stet
import time { Date }
import rail/footplate { Ledger, Offer, Policy, Qualification, Records, Turn }

fn main() {
  date = Date.of(2027, 6, 5) else panic("that's a date")
  ann = Qualification { name: "Ann", engine: "Jinty", grade: :driver, from: date, until: date }
  railway = Records {
    volunteers: ["Ann", "Bob"],
    turns: [Turn { date, name: "Branch", engine: "Jinty" }],
    offers: [Offer { name: "Ann", date }, Offer { name: "Bob", date }],
    qualifications: [ann, Qualification { ..ann, name: "Bob", grade: :fireman }],
  }

  planned = footplate.plan(railway, Ledger.new(), Policy { first: date, last: date })
  Console.print(footplate.render(planned))
}
```

## How sure it is

**Checked on every call.** The planner only proposes crews. The ledger tests each one, and the
program stops without a roster if one fails. It's proved that no roster gets past without these:

- Every driver and fireman is qualified for that engine on that date.
- A trainee rides only with an instructor.
- Nobody has two turns in one day or two seats on one turn, or works a day that they didn't offer.
- No turn is awarded twice, earlier awards stand, and every new charge is for a seat on the roster.
- Nobody is charged beyond the shed hours that they've earned.

**Proved,** for every call that returns.

- A roster is refused exactly if the records have a repeated row, an unknown name, two spellings of
  an engine that differ only in capitals, an engine that isn't on their list if they have one, or a
  qualification that ends before it starts, if they lack somebody who's in the ledger, or if they no
  longer allow a crew that's published for its days. A day that's offered twice isn't a mistake.
- Each turn of the roster's days either has a crew or is listed as without one, and never both.
- A new seat is either free or costs the clerk's price. Which seats are free is only tested.
- The roster has each volunteer once, and their credit is the hours that they've earned less all
  that the ledger has charged them.
- The ledger accepts a crew exactly if its turn is on the timetable and it passes the checks above.
  An award adds its charges once, and a refused one changes nothing.
- A ledger is restored exactly if no turn is in it twice, and nobody has two turns in one day or two
  seats on one turn. Every command refuses any other as damaged, which is only tested.
- Canceling a turn removes its crew, refunds just what it charged, and changes nothing else.
- The at-risk list has each qualification in the records that needs a turn and has none. It has each
  one once, and nothing else.
- A qualification that runs out by the roster's last day is either on that list, or is listed for
  renewal with an awarded turn that keeps it. The records still allow that turn's crew, unless it's
  from before the roster's first day.
- An appeal, the planner's last step, ranks two needs in the order at the top of this page. That the
  greater need then gets the seat is only tested.
- The `plan` command writes no file.
- No command saves a ledger if it found no published.json, except `publish --new`, which saves none
  if it found one. Finding the file, and that two runs at once take turns, are only tested.

But for the last two, these proofs begin at the records and the ledger in memory, and end at the
`Roster` or the ledger that comes back. They don't say that the planner always finishes, or that it
never proposes a crew that stops the program.

**Only tested.** That the planner finds crews, who gets which seat and who pays, the reserves,
training progress, the reason given for a risk, reading the sheets, saving the ledger and the
printed text. The tests judge 1,500 random railways against plain models, check each one's printed
tables and saved ledger, and try crashes and simultaneous runs on `publish` and `cancel`.

Before the planner turns somebody down, it tries ways to reshuffle everyone who has a seat, from the
shortest to the longest. It gives up after a fixed number of tries, so on a large or crowded railway
it can still miss one. On 1,500 clubs of up to seven people, the tests compare it with every
possible roster that runs the same turns, and show that:

- no need goes unmet if it could be met beside all the equal and greater ones;
- no spare seat could go to somebody who has two fewer free turns than its holder.

On the other random railways, they show that:

- nobody stays at risk while a seat that they could simply take goes to a lesser need;
- no trainee who's free and has turns left stays behind while a new crew has their instructor and no
  trainee;
- nobody who could still pay has a new spare seat or lesson for free.

With 500 volunteers and six turns every day, a month takes about two seconds to plan. A whole year at
once takes from 15 to 90 seconds, depending on how many days and courses people ask for.
