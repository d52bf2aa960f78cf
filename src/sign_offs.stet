// Records that turns were worked, which renews the qualifications that they keep.
import ./crews { Crew, Extension, SignOff }
import ./denials { Denial, denial }
import ./extensions { current_records, extended }
import ./lapses
import ./ledger { Ledger }
import ./policy { Policy }
import ./records { Grade, Mistake, Records }

pub type TermMonths = Int where 1 <= it <= 120

pub const usual_term_months = 12

// Signs off the policy's days, and returns the crews that weren't signed off already, by date.
pub fn sign_off(
  records: Records,
  edit ledger: Ledger,
  policy: Policy,
  term: TermMonths,
) -> List<Crew> fails Mistake | Denial {
  records.check()
  ledger.check_names(records)

  var signed = copy ledger, current = current_records(records, ledger.crews)
  waiting = waiting_by_date(ledger, policy)
  for at in waiting {
    crew = ledger.crews[at]
    signed.set_sign_off(at, earned_by(crew, current, policy, term))

    // The next turn is judged by the dates that this one gave.
    for edit held in current.qualifications {
      if crew.calls_for(held) { held = extended(held, signed.crews) }
    }
  }

  ledger = signed
  waiting.map(at => ledger.crews[at])
}

// Returns positions in the ledger.
fn waiting_by_date(ledger: Ledger, policy: Policy) -> List<Size> {
  var waiting = List<Size>()
  for at, crew in ledger.crews {
    if policy.includes(crew.turn.date) and not crew.is_signed_off() { waiting.push(at) }
  }

  waiting.sorted_by(at => ledger.crews[at].turn.date)
}

fn earned_by(crew: Crew, current: Records, policy: Policy, term: TermMonths) -> SignOff {
  if crew.fault(current) is some(fault) { fail denial(crew.turn, :unfit_crew(fault)) }
  SignOff {
    driver: extension(crew, :driver, current, policy, term),
    fireman: extension(crew, :fireman, current, policy, term),
  }
}

fn extension(
  crew: Crew,
  grade: Grade,
  current: Records,
  policy: Policy,
  term: TermMonths,
) -> Extension? {
  kept = try current.qualifications.first_where(held => {
    held.grade == grade and crew.calls_for(held) and lapses.would_keep(crew.turn, held, policy)
  })

  to = kept.until.plus_months(term) else fail denial(crew.turn, :beyond_calendar(kept.name))
  Extension { from: kept.until, to }
}
