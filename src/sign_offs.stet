// Records that turns were worked, which renews the qualifications that they keep.
import time { Date }
import ./amendments { check_records }
import ./crews { Award, Crew, Extension, SignOff, licenses, may_work }
import ./extensions { current_records, extended }
import ./lapses
import ./ledger { Ledger }
import ./records { Grade, Mistake, Qualification, Records }
import ./refusals { Denial, denial }
import ./terms { NoticeDays }

pub type TermMonths = Int where 1 <= it <= 120

pub const usual_term_months = 12

// The days to sign off. Without `notice_days`, each turn goes by its own terms.
pub data Period { first: Date, last: Date, notice_days: NoticeDays? = none }
  where first <= last, "the first day is after the last"

// Signs off the period's days, and returns the crews that weren't signed off already, by date.
pub fn sign_off(
  records: Records,
  edit ledger: Ledger,
  period: Period,
  term: TermMonths,
) -> List<Crew> fails Mistake | Denial {
  claim if fails { ledger.crews == old ledger.crews }

  // Crews and charges stay, and a turn that's signed off already renews nothing again.
  claim if succeeds {
    ledger.crews.size == (old ledger.crews).size and every at, was in old ledger.crews {
      if is_waiting(was, period) {
        signs_off_for(period, was, ledger.crews[at])
      } else {
        ledger.crews[at] == was
      }
    }
  }

  check_records(records, ledger)

  var signed = copy ledger, current = current_records(records, ledger.crews)
  waiting = waiting_by_date(ledger, period)
  for done, at in waiting {
    invariant every other, was in ledger.crews {
      if waiting[..done].has(other) {
        signs_off_for(period, was, signed.crews[other])
      } else {
        signed.crews[other] == was
      }
    }

    crew = ledger.crews[at]
    signed.set_sign_off(at, earned_by(crew, current, period, term))

    // The next turn is judged by the dates that this one gave.
    for edit held in current.qualifications {
      if crew.calls_for(held) { held = extended(held, signed.crews) }
    }
  }

  ledger = signed
  waiting.map(at => ledger.crews[at])
}

// Returns positions in the ledger.
fn waiting_by_date(ledger: Ledger, period: Period) -> List<Size> {
  claim every at in result { at < ledger.crews.size }
  claim every at, crew in ledger.crews { result.has(at) == is_waiting(crew, period) }

  var waiting = List<Size>()
  for at, crew in ledger.crews {
    if period.first <= crew.turn.date <= period.last and not crew.is_signed_off() {
      waiting.push(at)
    }
  }

  waiting.sorted_by(at => ledger.crews[at].turn.date)
}

fn earned_by(crew: Crew, current: Records, period: Period, term: TermMonths) -> SignOff {
  claim if succeeds {
    may_work(crew, current) and result.notice_days == notice_for(crew, period)
  }

  if crew.fault(current) is some(fault) { fail denial(crew.turn, :unfit_crew(fault)) }
  notice_days = period.notice_days else crew.terms.notice_days
  SignOff {
    driver: earned_extension(crew, :driver, current, notice_days, term),
    fireman: earned_extension(crew, :fireman, current, notice_days, term),
    notice_days,
  }
}

fn earned_extension(
  crew: Crew,
  grade: Grade,
  current: Records,
  notice_days: NoticeDays,
  term: TermMonths,
) -> Extension? {
  claim if succeeds {
    match result {
      none => every held in current.qualifications { not renews(crew, grade, held, notice_days) }
      some(given) => any held in current.qualifications {
        renews(crew, grade, held, notice_days)
          and given.from == held.until
          and held.until.plus_months(term) == given.to
      }
    }
  }

  kept = try current.qualifications.first_where(held => {
    held.grade == grade and crew.calls_for(held) and lapses.would_keep(crew.turn, held, notice_days)
  })

  to = kept.until.plus_months(term) else fail denial(crew.turn, :beyond_calendar(kept.name))
  Extension { from: kept.until, to }
}

// The words that the claims use.

spec fn is_waiting(crew: Crew, period: Period) -> Bool {
  crew.sign_off is none and period.first <= crew.turn.date <= period.last
}

// These are the same crew with the same charges, but only the second is signed off.
pub spec fn signs_off(open: Crew, signed: Crew) -> Bool {
  signed.sign_off is not none and open == Crew { ..signed, sign_off: none }
}

spec fn signs_off_for(period: Period, open: Crew, signed: Crew) -> Bool {
  signs_off(open, signed) and signed.sign_off?.notice_days == notice_for(open, period)
}

spec fn notice_for(crew: Crew, period: Period) -> NoticeDays {
  period.notice_days else crew.terms.notice_days
}

spec fn renews(crew: Crew, grade: Grade, held: Qualification, notice_days: NoticeDays) -> Bool {
  licenses(held, worker(crew, grade), grade, crew.turn)
    and Int(crew.turn.date.day_number()) > Int(held.until.day_number()) - notice_days
}

pub spec fn worker(crew: Crew, grade: Grade) -> Award {
  if grade == :driver { crew.driver } else { crew.fireman }
}
