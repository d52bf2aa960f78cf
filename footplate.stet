// Shares a heritage railway's footplate turns among its volunteers. This is all that another
// project sees, and the modules in src/ say more about each name.

pub module

import time { Date }
import ./src/amendments
import ./src/archive
import ./src/crews
import ./src/engine_changes
import ./src/lapses
import ./src/ledger
import ./src/policy
import ./src/records
import ./src/refusals
import ./src/reopenings
import ./src/report
import ./src/roster
import ./src/sheets
import ./src/sign_offs
import ./src/swaps
import ./src/terms
import ./src/volunteers

// What the clerk supplies.
pub type Records = records.Records
pub type Turn = records.Turn
pub type Offer = records.Offer
pub type Qualification = records.Qualification
pub type TrainingNeed = records.TrainingNeed
pub type ShedWork = records.ShedWork
pub type Grade = records.Grade
pub type Name = records.Name
pub type Hours = records.Hours
pub type HoursInDay = records.HoursInDay
pub type Policy = policy.Policy
pub type NoticeDays = terms.NoticeDays
pub type Price = terms.Price
pub type Swap = swaps.Swap
pub type Period = sign_offs.Period

// How long a renewal lasts. It's no part of a crew's `Terms`, which are its price and its notice.
pub type TermMonths = sign_offs.TermMonths

// What comes back.
pub type Roster = roster.Roster
pub type Reserve = roster.Reserve
pub type Ledger = ledger.Ledger
pub type Crew = crews.Crew
pub type Award = crews.Award
pub type Reason = crews.Reason
pub type Trainee = crews.Trainee
pub type Terms = terms.Terms
pub type SignOff = crews.SignOff
pub type Risk = lapses.Risk
pub type Obstacle = lapses.Obstacle
pub type Volunteer = volunteers.Volunteer
pub type Course = volunteers.Course
pub type Swapped = swaps.Swapped
pub type Refund = amendments.Refund
pub type EngineChange = engine_changes.EngineChange
pub type Reopened = reopenings.Reopened

// A renewal that's still to come. `turn` is awarded and keeps the qualification, but isn't signed
// off. A roster prints these under TO RENEW ONCE THE TURN IS WORKED.
pub type Renewal = lapses.Renewal

// A renewal that's been made, which leads from one end date of a qualification to the next. It's
// saved in the `SignOff` of the turn that earned it.
pub type Extension = crews.Extension

// A qualification that one or more extensions have carried past `sheet_until`, the date in its row.
// `held` has the current end date. A roster prints these under RENEWED.
pub type Renewed = lapses.Renewed

// Why a call can fail.
pub type Mistake = records.Mistake
pub type Spelling = records.Spelling
pub type Refusal = refusals.Refusal
pub type Objection = refusals.Objection
pub type Fault = refusals.Fault
pub type Denial = refusals.Denial
pub type BadSheet = sheets.BadSheet
pub type Damaged = archive.Damaged

// Why a `Denial` was given. A turn that has left the timetable shows up in one of two ways.
// `engine` has no engine to move it to, and fails with the cause `not_in_timetable`. `plan` and
// `worked` judge its whole crew, and report the `Fault` `not_on_timetable`, which has other words
// and advice.
pub type Cause = refusals.Cause

// Crews the turns on the policy's days. Keep the roster's ledger to publish it.
pub fn plan(railway: Records, earlier: Ledger, rules: Policy) -> Roster fails Mistake | Refusal {
  roster.plan(railway, earlier, rules)
}

// Gives one seat of a published turn to a stand-in. If it fails, the ledger is as it was.
pub fn swap(railway: Records, edit awarded: Ledger, wanted: Swap) -> Swapped
    fails Mistake | Denial {
  swaps.swap(railway, edit awarded, wanted)
}

// Moves a published turn, with its crew, to the engine that the records now give it. If it fails,
// or the turn is already on that engine, the ledger is as it was.
pub fn engine(railway: Records, edit awarded: Ledger, date: Date, turn_name: Str) -> EngineChange
    fails Mistake | Denial {
  engine_changes.change_engine(railway, edit awarded, date, turn_name)
}

// Signs off the published turns on the period's days, and renews the qualifications that they keep.
// Returns the crews that weren't signed off already, by date. If it fails, the ledger is as it was.
pub fn worked(
  railway: Records,
  edit awarded: Ledger,
  period: Period,
  term: TermMonths = sign_offs.usual_term_months,
) -> List<Crew> fails Mistake | Denial {
  sign_offs.sign_off(railway, edit awarded, period, term)
}

// Takes back a turn's sign-off. Each of its renewals passes to another signed-off turn that earned
// it, or else is taken back too. If it fails, the ledger is as it was.
pub fn reopen(railway: Records, edit awarded: Ledger, date: Date, turn_name: Str) -> Reopened
    fails Mistake | Denial {
  reopenings.reopen(railway, edit awarded, date, turn_name)
}

// Lays a roster out as text for the notice board.
pub fn render(planned: Roster, reserves_shown: Size = report.usual_reserves_shown) -> Text {
  report.render(planned, reserves_shown)
}

// Reads the six CSV sheets, and engines.csv too if `has_engine_list` is true. `text_of` is given
// each one's file name, such as turns.csv.
pub fn read_sheets<E>(text_of: fn(Str) -> Text fails E, has_engine_list: Bool = false) -> Records
    fails BadSheet | E {
  sheets.read(text_of, has_engine_list)
}

pub fn encode_ledger(awarded: Ledger) -> List<u8> { archive.encode(awarded) }

// `saved` is none if nothing has been published yet.
pub fn decode_ledger(saved: [u8]?) -> Ledger fails Damaged { archive.decode(saved) }
