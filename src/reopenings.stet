// Takes back the sign-off of a published turn.
import time { Date }
import ./amendments { turn_to_change }
import ./crews { Crew, Extension, SignOff, licenses }
import ./extensions { current_records, extension_by }
import ./ledger { Ledger }
import ./records { Grade, Mistake, Qualification, Records, Turn }
import ./refusals { Denial, denial }
import ./sign_offs { signs_off, worker }

// `crew` is as it was with its sign-off. An heir is the turn that a seat's renewal has passed to.
pub data Reopened { crew: Crew, driver_heir: Turn?, fireman_heir: Turn? }

pub fn Reopened.passed_to(self, grade: Grade) -> Turn? {
  match grade {
    :driver => @driver_heir
    :fireman => @fireman_heir
  }
}

// Takes back a sign-off. Each of its renewals passes to another turn that earned it, or else is
// taken back too.
pub fn reopen(records: Records, edit ledger: Ledger, date: Date, turn_name: Str) -> Reopened
    fails Mistake | Denial {
  claim if fails { ledger.crews == old ledger.crews }
  claim if succeeds {
    ledger.crews.size == (old ledger.crews).size and every at, was in old ledger.crews {
      if was.turn.date == date and was.turn.name == turn_name {
        was == result.crew and signs_off(ledger.crews[at], was)
      } else {
        gains_just_what_passed(was, ledger.crews[at], result)
      }
    }
  }

  claim if succeeds {
    every grade: Grade {
      is_heir(result.passed_to(grade), result.crew, grade, old ledger.crews)
    }
  }

  // It never costs anybody a renewal that another signed-off turn earned.
  claim every held: Qualification {
    every was in old ledger.crews {
      every other in old ledger.crews {
        if extension_by(was, held) is some(given)
            and (other.turn.date != date or other.turn.name != turn_name)
            and has_earned(other, held, given) {
          any crew in ledger.crews { extension_by(crew, held) == given }
        }
      }
    }
  }

  // It never costs a published driver or fireman the qualification for their seat.
  claim every crew in ledger.crews {
    every grade: Grade {
      if is_licensed(crew, grade, current_records(records, old ledger.crews)) {
        is_licensed(crew, grade, current_records(records, ledger.crews))
      }
    }
  }

  at = turn_to_change(records, ledger, date, turn_name)
  crew = ledger.crews[at]
  if not crew.is_signed_off() { fail denial(crew.turn, :not_signed_off) }

  reopened = Reopened {
    crew,
    driver_heir: find_heir(crew, :driver, ledger),
    fireman_heir: find_heir(crew, :fireman, ledger),
  }

  amended = ledger_after(reopened, ledger)
  before = current_records(records, ledger.crews)
  after = current_records(records, amended.crews)
  for other in amended.crews {
    if follows_on(other, reopened, records) { fail denial(crew.turn, :renewal_depends(other.turn)) }
    if loses_qualification(other, before, after) {
      fail denial(crew.turn, :crew_depends(other.turn))
    }
  }

  // Other turns keep their own renewals, and an heir has the one that passed to it.
  prove every held: Qualification {
    every other, was in ledger.crews {
      if other != at and extension_by(was, held) is some(given) {
        extension_by(amended.crews[other], held) == given
      }
    }
  }

  prove every held: Qualification {
    every other, was in ledger.crews {
      if reopened.passed_to(held.grade) == was.turn {
        extension_by(amended.crews[other], held) == extension_by(crew, held)
      }
    }
  }

  ledger = amended
  reopened
}

// The earliest other turn that earned this seat's renewal.
fn find_heir(crew: Crew, grade: Grade, ledger: Ledger) -> Turn? {
  claim is_heir(result, crew, grade, ledger.crews)

  given = try crew.extension(grade)
  earners = ledger.crews.filter(other => {
    other.working_as(grade).name == crew.working_as(grade).name
      and other.turn.engine == crew.turn.engine
      and other.extension(grade) is none
      and other.sign_off is some(signed)
      and 0 <= time.days_between(other.turn.date, given.from) < signed.notice_days
  })

  earners.min_by(other => other.turn.date)?.turn
}

fn ledger_after(reopened: Reopened, ledger: Ledger) -> Ledger {
  claim result.crews.size == ledger.crews.size and every at, was in ledger.crews {
    result.crews[at] == Crew { ..was, sign_off: sign_off_after(reopened, was) }
  }

  var amended = copy ledger
  for at, crew in ledger.crews { amended.set_sign_off(at, sign_off_after(reopened, crew)) }
  amended
}

fn sign_off_after(reopened: Reopened, crew: Crew) -> SignOff? {
  if crew.turn == reopened.crew.turn { return none }
  var signed = try crew.sign_off
  if reopened.driver_heir == crew.turn { signed.driver = reopened.crew.extension(:driver) }
  if reopened.fireman_heir == crew.turn { signed.fireman = reopened.crew.extension(:fireman) }
  signed
}

// Whether `later` renewed a qualification from a date that's being taken back, and that the sheet
// doesn't have.
fn follows_on(later: Crew, reopened: Reopened, records: Records) -> Bool {
  earlier = reopened.crew
  later.turn.engine == earlier.turn.engine and Grade.all.any(grade => {
    earlier.extension(grade) is some(given)
      and reopened.passed_to(grade) is none
      and later.extension(grade)?.from == given.to
      and later.working_as(grade).name == earlier.working_as(grade).name
      and not records.qualifications.any(
        held => held.grade == grade and later.calls_for(held) and held.until == given.to
      )
  })
}

// This goes seat by seat, since a crew that has some other fault may yet be mended.
fn loses_qualification(crew: Crew, before: Records, after: Records) -> Bool {
  claim result or every grade: Grade {
    if is_licensed(crew, grade, before) { is_licensed(crew, grade, after) }
  }

  Grade.all.any(grade => crew.is_qualified(grade, before) and not crew.is_qualified(grade, after))
}

// The words that the claims use.

// Another turn keeps its seats, its charges and its notice, and any renewal that didn't pass to it.
spec fn gains_just_what_passed(was: Crew, now: Crew, reopened: Reopened) -> Bool {
  now == Crew { ..was, sign_off: now.sign_off }
    and now.sign_off?.notice_days == was.sign_off?.notice_days
    and every grade: Grade {
      giver = if reopened.passed_to(grade) == was.turn { reopened.crew } else { was }
      now.extension(grade) == giver.extension(grade)
    }
}

// `heir` is the earliest turn that could take this seat's renewal, or none if there's no such turn.
spec fn is_heir(heir: Turn?, crew: Crew, grade: Grade, awarded: [Crew]) -> Bool {
  turn = heir else return every other in awarded { not could_take(other, crew, grade) }
  (any other in awarded { other.turn == turn and could_take(other, crew, grade) })
    and every other in awarded {
      turn.date <= other.turn.date or not could_take(other, crew, grade)
    }
}

spec fn could_take(other: Crew, crew: Crew, grade: Grade) -> Bool {
  given = crew.extension(grade) else return false
  worker(other, grade).name == worker(crew, grade).name
    and other.turn.engine == crew.turn.engine
    and other.extension(grade) is none
    and was_in_time(other, given)
}

// This turn gave that renewal, or was signed off in time for it and gave the holder no other.
spec fn has_earned(crew: Crew, held: Qualification, given: Extension) -> Bool {
  if extension_by(crew, held) is some(own) { return own == given }
  worker(crew, held.grade).name == held.name
    and crew.turn.engine == held.engine
    and was_in_time(crew, given)
}

spec fn was_in_time(crew: Crew, given: Extension) -> Bool {
  signed = crew.sign_off else return false
  crew.turn.date <= given.from
    and Int(crew.turn.date.day_number()) > Int(given.from.day_number()) - signed.notice_days
}

spec fn is_licensed(crew: Crew, grade: Grade, records: Records) -> Bool {
  any held in records.qualifications { licenses(held, worker(crew, grade), grade, crew.turn) }
}
