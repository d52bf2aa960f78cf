// Records that turns were worked, which renews the qualifications that they keep.
import time { Date }
import ./crews { Award, Crew, Extension, SignOff, licenses, may_work }
import ./denials { Denial, denial }
import ./extensions { current_records, extended, renewal_by }
import ./lapses
import ./ledger { Ledger }
import ./policy { Policy }
import ./records { Grade, Mistake, Qualification, Records }

pub type TermMonths = Int where 1 <= it <= 120

pub const usual_term_months = 12

// Signs off the policy's days, and returns the crews that weren't signed off already, by date.
pub fn sign_off(
  records: Records,
  edit ledger: Ledger,
  policy: Policy,
  term: TermMonths,
) -> List<Crew> fails Mistake | Denial {
  claim if fails { ledger.crews == old ledger.crews }

  // Crews and charges stay, and a turn that's signed off already renews nothing again.
  claim if succeeds {
    ledger.crews.size == (old ledger.crews).size and every at, was in old ledger.crews {
      if is_waiting(was, policy) {
        signs_off(was, ledger.crews[at])
      } else {
        ledger.crews[at] == was
      }
    }
  }

  records.check()
  ledger.check_names(records)

  var signed = copy ledger, current = current_records(records, ledger.crews)
  waiting = waiting_by_date(ledger, policy)
  for done, at in waiting {
    invariant every other, was in ledger.crews {
      if waiting[..done].has(other) {
        signs_off(was, signed.crews[other])
      } else {
        signed.crews[other] == was
      }
    }

    crew = ledger.crews[at]
    signed.set_sign_off(at, earned_by(crew, current, policy, term))

    // The next turn is judged by the dates that this one gave.
    for edit held in current.qualifications {
      if crew.calls_for(held) { held = extended(held, signed.crews) }
    }
  }

  ledger = signed
  waiting.map(at => ledger.crews[at])
}

// Returns positions in the ledger.
fn waiting_by_date(ledger: Ledger, policy: Policy) -> List<Size> {
  claim every at in result { at < ledger.crews.size }
  claim every at, crew in ledger.crews { result.has(at) == is_waiting(crew, policy) }

  var waiting = List<Size>()
  for at, crew in ledger.crews {
    if policy.includes(crew.turn.date) and not crew.is_signed_off() { waiting.push(at) }
  }

  waiting.sorted_by(at => ledger.crews[at].turn.date)
}

fn earned_by(crew: Crew, current: Records, policy: Policy, term: TermMonths) -> SignOff {
  claim if succeeds { may_work(crew, current) }

  if crew.fault(current) is some(fault) { fail denial(crew.turn, :unfit_crew(fault)) }
  SignOff {
    driver: extension(crew, :driver, current, policy, term),
    fireman: extension(crew, :fireman, current, policy, term),
    notice_days: policy.notice_days,
  }
}

fn extension(
  crew: Crew,
  grade: Grade,
  current: Records,
  policy: Policy,
  term: TermMonths,
) -> Extension? {
  claim if succeeds {
    match result {
      none => every held in current.qualifications { not renews(crew, grade, held, policy) }
      some(given) => any held in current.qualifications {
        renews(crew, grade, held, policy)
          and given.from == held.until
          and held.until.plus_months(term) == given.to
      }
    }
  }

  kept = try current.qualifications.first_where(held => {
    held.grade == grade and crew.calls_for(held) and lapses.would_keep(crew.turn, held, policy)
  })

  to = kept.until.plus_months(term) else fail denial(crew.turn, :beyond_calendar(kept.name))
  Extension { from: kept.until, to }
}

// Takes back a sign-off and its renewals, and returns the crew as it was with them.
pub fn reopen(records: Records, edit ledger: Ledger, date: Date, turn_name: Str) -> Crew
    fails Mistake | Denial {
  claim if fails { ledger.crews == old ledger.crews }
  claim if succeeds {
    ledger.crews.size == (old ledger.crews).size and every at, was in old ledger.crews {
      if was.turn.date == date and was.turn.name == turn_name {
        was == result and signs_off(ledger.crews[at], was)
      } else {
        ledger.crews[at] == was
      }
    }
  }

  // It never costs anybody a renewal that another signed-off turn earned.
  claim every held: Qualification {
    every was in old ledger.crews {
      every other in old ledger.crews {
        if renewal_by(was, held) is some(given)
            and (other.turn.date != date or other.turn.name != turn_name)
            and has_earned(other, held, given) {
          any crew in ledger.crews { renewal_by(crew, held) == given }
        }
      }
    }
  }

  // It never costs a published driver or fireman the qualification for their seat.
  claim every crew in ledger.crews {
    every grade: Grade {
      if is_licensed(crew, grade, current_records(records, old ledger.crews)) {
        is_licensed(crew, grade, current_records(records, ledger.crews))
      }
    }
  }

  records.check()
  ledger.check_names(records)

  at = ledger.position_of(date, turn_name)
  crew = ledger.crews[at]
  if not crew.is_signed_off() { fail denial(crew.turn, :not_signed_off) }

  var reopened = copy ledger
  reopened.set_sign_off(at, none)
  before = current_records(records, ledger.crews)
  after = current_records(records, reopened.crews)
  for other in reopened.crews {
    if follows_on(other, crew, records) { fail denial(crew.turn, :renewal_depends(other.turn)) }
    if loses_qualification(other, before, after) {
      fail denial(crew.turn, :crew_depends(other.turn))
    }
  }

  ledger = reopened
  crew
}

// Whether `later` renewed a qualification from a date that `earlier` gave it, and the sheet
// doesn't.
fn follows_on(later: Crew, earlier: Crew, records: Records) -> Bool {
  later.turn.engine == earlier.turn.engine and Grade.all.any(grade => {
    earlier.extension(grade) is some(given)
      and later.extension(grade)?.from == given.to
      and later.working_as(grade).name == earlier.working_as(grade).name
      and not records.qualifications.any(
        held => held.grade == grade and later.calls_for(held) and held.until == given.to
      )
  })
}

// This goes seat by seat, since a crew that has some other fault may yet be mended.
fn loses_qualification(crew: Crew, before: Records, after: Records) -> Bool {
  claim result or every grade: Grade {
    if is_licensed(crew, grade, before) { is_licensed(crew, grade, after) }
  }

  Grade.all.any(grade => crew.is_qualified(grade, before) and not crew.is_qualified(grade, after))
}

// The terms that the claims use.

spec fn is_waiting(crew: Crew, policy: Policy) -> Bool {
  crew.sign_off is none and policy.first <= crew.turn.date <= policy.last
}

// These are the same crew with the same charges, but only the second is signed off.
spec fn signs_off(open: Crew, signed: Crew) -> Bool {
  signed.sign_off is not none and open == Crew { ..signed, sign_off: none }
}

spec fn renews(crew: Crew, grade: Grade, held: Qualification, policy: Policy) -> Bool {
  licenses(held, worker(crew, grade), grade, crew.turn)
    and Int(crew.turn.date.day_number()) > Int(held.until.day_number()) - policy.notice_days
}

// This turn gave that renewal, or was signed off in time for it and gave the holder no other.
spec fn has_earned(crew: Crew, held: Qualification, given: Extension) -> Bool {
  if renewal_by(crew, held) is some(own) { return own == given }
  worker(crew, held.grade).name == held.name
    and crew.turn.engine == held.engine
    and was_in_time(crew, given)
}

spec fn was_in_time(crew: Crew, given: Extension) -> Bool {
  signed = crew.sign_off else return false
  crew.turn.date <= given.from
    and Int(crew.turn.date.day_number()) > Int(given.from.day_number()) - signed.notice_days
}

spec fn is_licensed(crew: Crew, grade: Grade, records: Records) -> Bool {
  any held in records.qualifications { licenses(held, worker(crew, grade), grade, crew.turn) }
}

spec fn worker(crew: Crew, grade: Grade) -> Award {
  if grade == :driver { crew.driver } else { crew.fireman }
}
