// Changes one seat of a published crew.
import time { Date }
import ./crews { Award, Crew, Price, Reason, Trainee }
import ./denials { Denial, denial }
import ./extensions { current_records }
import ./lapses
import ./ledger { Ledger }
import ./policy { NoticeDays, Policy }
import ./records { Grade, Hours, Mistake, Name, Offer, Records, Turn }
import ./volunteers

pub data Swap {
  date: Date,
  turn_name: Text,
  outgoing: Text,
  stand_in: Name? = none,  // Only a trainee may leave without one.
  price: Price = policy.usual_price,
  notice_days: NoticeDays = policy.usual_notice_days,
}

pub data Refund { name: Name, hours: Hours }

// There's a refund for everyone who came off, even if their seat was free.
pub data Swapped { crew: Crew, refunds: List<Refund> }

// The other seats aren't checked again, so that two dropouts can be replaced one at a time.
pub fn swap(records: Records, edit ledger: Ledger, wanted: Swap) -> Swapped fails Mistake | Denial {
  records.check()
  ledger.check_names(records)

  at = ledger.position_of(wanted.date, wanted.turn_name)
  before = ledger.crews[at]
  if before.is_signed_off() { fail denial(before.turn, :signed_off) }

  crew = new_crew(before, wanted, current_records(records, ledger.crews), ledger)
  ledger.replace_crew(at, crew)
  Swapped { crew, refunds: refunds(before, crew) }
}

fn new_crew(before: Crew, wanted: Swap, records: Records, ledger: Ledger) -> Crew {
  turn = before.turn
  outgoing = wanted.outgoing
  if not before.has(outgoing) { fail denial(turn, :not_aboard(outgoing)) }
  if wanted.stand_in is some(name) { check_free(name, turn, records, ledger) }

  if before.trainee is some(trainee) and trainee.award.name == outgoing {
    name = wanted.stand_in else return Crew { ..before, trainee: none }
    check_lesson(name, trainee.grade, before, records, ledger)
    reason = paid_or(:training, name, wanted.price, records, ledger)
    return Crew { ..before, trainee: Trainee { ..trainee, award: Award { name, reason } } }
  }

  name = wanted.stand_in else fail denial(turn, :needs_stand_in(outgoing))
  grade: Grade = if before.driver.name == outgoing { :driver } else { :fireman }
  reason: Reason = if stays_qualified(name, grade, turn, wanted.notice_days, records, ledger) {
    :qualification
  } else {
    paid_or(:spare, name, wanted.price, records, ledger)
  }

  with_worker(before, grade, Award { name, reason }, records)
}

fn check_free(name: Name, turn: Turn, records: Records, ledger: Ledger) {
  if not records.offers.has(Offer { name, date: turn.date }) {
    fail denial(turn, :unfit_stand_in(:unavailable(name)))
  }

  if ledger.crews.any(crew => crew.turn.date == turn.date and crew.has(name)) {
    fail denial(turn, :has_seat(name))
  }
}

fn check_lesson(name: Name, grade: Grade, crew: Crew, records: Records, ledger: Ledger) {
  has_turns_left = records.training.any(need => {
    need.name == name
      and need.engine == crew.turn.engine
      and need.grade == grade
      and not volunteers.progress(need, ledger).is_finished()
  })

  if not has_turns_left { fail denial(crew.turn, :no_lessons_left(name)) }
  if not crew.can_teach(grade, records) {
    fail denial(crew.turn, :unfit_stand_in(:no_instructor(name)))
  }
}

// A trainee who's learning this job comes off, unless the new worker can teach it.
fn with_worker(before: Crew, grade: Grade, award: Award, records: Records) -> Crew {
  var crew = match grade {
    :driver => Crew { ..before, driver: award }
    :fireman => Crew { ..before, fireman: award }
  }

  if not crew.is_qualified(grade, records) {
    fail denial(crew.turn, :unfit_stand_in(:unqualified(award.name, grade)))
  }

  if crew.trainee?.grade == grade and not crew.can_teach(grade, records) { crew.trainee = none }
  crew
}

// Whether this seat would keep a qualification that no other turn keeps.
fn stays_qualified(
  name: Name,
  grade: Grade,
  turn: Turn,
  notice_days: NoticeDays,
  records: Records,
  ledger: Ledger,
) -> Bool {
  that_day = Policy { first: turn.date, last: turn.date, notice_days }
  records.qualifications.any(held => {
    held.name == name
      and held.grade == grade
      and lapses.would_keep(turn, held, that_day)
      and lapses.needs_turn(held, records, ledger, that_day)
  })
}

fn paid_or(free: Reason, name: Name, price: Price, records: Records, ledger: Ledger) -> Reason {
  if price <= ledger.balance(name, records) { :credit(price) } else { free }
}

fn refunds(before: Crew, after: Crew) -> List<Refund> {
  before.awards()
    .filter(award => not after.has(award.name))
    .map(award => Refund { name: award.name, hours: before.charge_to(award.name) })
}
