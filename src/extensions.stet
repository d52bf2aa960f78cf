// How far signed-off turns have carried each qualification past its sheet's date.
import time { Date }
import ./crews { Crew }
import ./records { Qualification, Records }

// The records as every rule sees them.
pub fn current_records(records: Records, awarded: [Crew]) -> Records {
  Records { ..records, qualifications: records.qualifications.map(held => extended(held, awarded)) }
}

pub fn extended(held: Qualification, awarded: [Crew]) -> Qualification {
  Qualification { ..held, until: current_until(held, awarded) }
}

// Each extension leads from one exact date, so the sheet wins if it has any other. Turns can be
// signed off in any order, so the next one may be anywhere in the ledger.
fn current_until(held: Qualification, awarded: [Crew]) -> Date {
  var until = held.until, unused = awarded.filter_map(crew => crew.extension_of(held))
  while unused.find_where(extension => extension.from == until) is some(at) {
    until = unused.remove(at).to
  }

  until
}
