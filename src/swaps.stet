// Changes one seat of a published crew.
import time { Date }
import ./amendments { Refund, refunds_for_leavers, turn_to_change }
import ./crews { Award, Crew, Reason, Trainee, licenses, offered, rides, seats_differ }
import ./extensions { current_records }
import ./lapses
import ./ledger { Ledger, hours_left, total, within_means }
import ./policy { Policy }
import ./records { Grade, Hours, Mistake, Name, Offer, Records, Turn }
import ./refusals { Denial, denial }
import ./terms { NoticeDays, Price }
import ./volunteers

pub data Swap {
  date: Date,
  turn_name: Text,
  outgoing: Text,
  stand_in: Name? = none,  // Only a trainee may leave without one.

  // Without these, it goes by the turn's own terms.
  price: Price? = none,
  notice_days: NoticeDays? = none,
}

// There's a refund for everyone who came off, even if their seat was free.
pub data Swapped { crew: Crew, refunds: List<Refund> }

// The other seats aren't checked again, so that two dropouts can be replaced one at a time.
pub fn swap(records: Records, edit ledger: Ledger, wanted: Swap) -> Swapped fails Mistake | Denial {
  claim if fails { ledger.crews == old ledger.crews }

  // Only that turn changes, and only if it isn't signed off.
  claim if succeeds {
    ledger.crews.size == (old ledger.crews).size and every at, was in old ledger.crews {
      if was.turn.date == wanted.date and was.turn.name == wanted.turn_name {
        ledger.crews[at] == result.crew
          and was.sign_off is none
          and is_fair_swap(was, result.crew, wanted, current_records(records, old ledger.crews))
      } else {
        ledger.crews[at] == was
      }
    }
  }

  // Each refund that's shown is just what its volunteer gets back.
  claim if succeeds {
    every refund in result.refunds {
      total(ledger.crews, refund.name) == total(old ledger.crews, refund.name) - refund.hours
    }
  }

  // Nobody but the stand-in pays more, and they pay only the price, out of hours that they have.
  claim every name: Text {
    total(ledger.crews, name) <= total(old ledger.crews, name)
      or (succeeds
        and wanted.stand_in is some(stand_in)
        and name == stand_in
        and total(ledger.crews, name)
          == total(old ledger.crews, name) + price_of(wanted, result.crew)
        and within_means(old ledger.crews, ledger.crews, records, name))
  }

  at = turn_to_change(records, ledger, wanted.date, wanted.turn_name)
  before = ledger.crews[at]
  if before.is_signed_off() { fail denial(before.turn, :signed_off) }

  crew = new_crew(before, wanted, current_records(records, ledger.crews), ledger)
  ledger.replace_crew(at, crew)
  Swapped { crew, refunds: refunds_for_leavers(before, crew) }
}

fn new_crew(before: Crew, wanted: Swap, records: Records, ledger: Ledger) -> Crew {
  proved require ledger.crews.has(before)
  claim if succeeds {
    is_fair_swap(before, result, wanted, records) and seats_differ(result)
  }

  claim if succeeds and wanted.stand_in is some(name) {
    every crew in ledger.crews { crew.turn.date != before.turn.date or not rides(crew, name) }
  }

  claim if succeeds and wanted.stand_in is some(name) {
    result.charge_to(name) == 0
      or (result.charge_to(name) == price_of(wanted, before)
        and price_of(wanted, before) <= hours_left(ledger.crews, records, name))
  }

  turn = before.turn
  outgoing = wanted.outgoing
  price = wanted.price else before.terms.price
  notice_days = wanted.notice_days else before.terms.notice_days
  if not before.has(outgoing) { fail denial(turn, :not_aboard(outgoing)) }
  if wanted.stand_in is some(name) { check_free(name, turn, records, ledger) }

  if before.trainee is some(trainee) and trainee.award.name == outgoing {
    name = wanted.stand_in else return Crew { ..before, trainee: none }
    check_lesson(name, trainee.grade, before, records, ledger)
    reason = paid_or(:training, name, price, records, ledger)
    return Crew { ..before, trainee: Trainee { ..trainee, award: Award { name, reason } } }
  }

  name = wanted.stand_in else fail denial(turn, :needs_stand_in(outgoing))
  grade: Grade = if before.driver.name == outgoing { :driver } else { :fireman }
  reason: Reason = if stays_qualified(name, grade, turn, notice_days, records, ledger) {
    :qualification
  } else {
    paid_or(:spare, name, price, records, ledger)
  }

  with_worker(before, grade, Award { name, reason }, records)
}

fn check_free(name: Name, turn: Turn, records: Records, ledger: Ledger) {
  if not records.offers.has(Offer { name, date: turn.date }) {
    fail denial(turn, :unfit_stand_in(:unavailable(name)))
  }

  if ledger.crews.any(crew => crew.turn.date == turn.date and crew.has(name)) {
    fail denial(turn, :has_seat(name))
  }
}

fn check_lesson(name: Name, grade: Grade, crew: Crew, records: Records, ledger: Ledger) {
  if not volunteers.has_lessons_left(name, crew.turn.engine, grade, records, ledger) {
    fail denial(crew.turn, :no_lessons_left(name))
  }

  if not crew.can_teach(grade, records) {
    fail denial(crew.turn, :unfit_stand_in(:no_instructor(name)))
  }
}

// A trainee who's learning this job comes off, unless the new worker can teach it.
fn with_worker(before: Crew, grade: Grade, award: Award, records: Records) -> Crew {
  var crew = match grade {
    :driver => Crew { ..before, driver: award }
    :fireman => Crew { ..before, fireman: award }
  }

  if not crew.is_qualified(grade, records) {
    fail denial(crew.turn, :unfit_stand_in(:unqualified(award.name, grade)))
  }

  if crew.trainee?.grade == grade and not crew.can_teach(grade, records) { crew.trainee = none }
  crew
}

// Whether this seat would keep a qualification that no other turn keeps.
fn stays_qualified(
  name: Name,
  grade: Grade,
  turn: Turn,
  notice_days: NoticeDays,
  records: Records,
  ledger: Ledger,
) -> Bool {
  that_day = Policy { first: turn.date, last: turn.date, notice_days }
  records.qualifications.any(held => {
    held.name == name
      and held.grade == grade
      and lapses.would_keep(turn, held, notice_days)
      and lapses.needs_turn(held, records, ledger, that_day)
  })
}

fn paid_or(free: Reason, name: Name, price: Price, records: Records, ledger: Ledger) -> Reason {
  if price <= ledger.balance(name, records) { :credit(price) } else { free }
}

// The rule as the claims state it.

spec fn price_of(wanted: Swap, crew: Crew) -> Price { wanted.price else crew.terms.price }

spec fn is_fair_swap(before: Crew, after: Crew, wanted: Swap, records: Records) -> Bool {
  after.turn == before.turn
    and after.sign_off == before.sign_off
    and after.terms == before.terms
    and rides(before, wanted.outgoing)
    and not rides(after, wanted.outgoing)
    and (if wanted.stand_in is some(name) { rides(after, name) } else { true })
    and is_fair_seat(before.driver, after.driver, :driver, after, wanted, records)
    and is_fair_seat(before.fireman, after.fireman, :fireman, after, wanted, records)
    and is_fair_lesson(before, after, wanted, records)
}

// The seat is as it was, or has gone to a stand-in who may work it and teach anyone learning it.
spec fn is_fair_seat(
  was: Award,
  now: Award,
  grade: Grade,
  crew: Crew,
  wanted: Swap,
  records: Records,
) -> Bool {
  now == was
    or (changes_hands(was, now, crew.turn, wanted, records) and any held in records.qualifications {
      licenses(held, now, grade, crew.turn) and (held.is_instructor or crew.trainee?.grade != grade)
    })
}

spec fn is_fair_lesson(before: Crew, after: Crew, wanted: Swap, records: Records) -> Bool {
  now = after.trainee else return true
  was = before.trainee else return false
  teacher = if now.grade == :driver { after.driver } else { after.fireman }
  now == was
    or (now.grade == was.grade
      and changes_hands(was.award, now.award, after.turn, wanted, records)
      and any held in records.qualifications {
        held.is_instructor and licenses(held, teacher, now.grade, after.turn)
      })
}

spec fn changes_hands(was: Award, now: Award, turn: Turn, wanted: Swap, records: Records) -> Bool {
  was.name == wanted.outgoing and wanted.stand_in == now.name and offered(records, now, turn)
}
