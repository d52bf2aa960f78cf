// What the changes to a published turn have in common. Each has its own rules in swaps.stet,
// engine_changes.stet, sign_offs.stet or reopenings.stet, or in `Ledger.cancel`.
import time { Date }
import ./crews { Crew }
import ./ledger { Ledger }
import ./records { Hours, Mistake, Name, Records }
import ./refusals { Denial, not_published }

// What somebody who came off a turn gets back, which is nothing if their seat was free.
pub data Refund { name: Name, hours: Hours }

// A change that goes by the records needs sound ones, which have everybody who's in the ledger.
pub fn check_records(records: Records, ledger: Ledger) fails Mistake {
  records.check()
  ledger.check_names(records)
}

// Checks the records, and returns the turn's position in the ledger.
pub fn turn_to_change(records: Records, ledger: Ledger, date: Date, turn_name: Str) -> Size
    fails Mistake | Denial {
  check_records(records, ledger)
  ledger.position_of(date, turn_name) else fail not_published(date, turn_name)
}

pub fn refunds_for_all(crew: Crew) -> List<Refund> {
  crew.awards().map(award => Refund { name: award.name, hours: crew.charge_to(award.name) })
}

pub fn refunds_for_leavers(before: Crew, after: Crew) -> List<Refund> {
  refunds_for_all(before).filter(refund => not after.has(refund.name))
}
