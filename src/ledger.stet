// The crews that have been awarded. This is also the only account of spent credit: what a volunteer
// has spent is the sum of what their seats cost, so there's no balance to get out of step.
import time { Date }
import ./crews { Crew, SignOff, may_work, rides, seats_differ }
import ./extensions { current_records }
import ./records { Hours, Mistake, Records, Turn }
import ./refusals { Denial, Objection, Refusal, denial }

pub type Ledger { pub readonly crews: List<Crew> = [] }
  // No turn is awarded twice, and nobody works two turns in one day.
  claim every later in 0..@crews.size {
    every earlier in 0..later { compatible(@crews[earlier], @crews[later]) }
  }

  // Nobody has two seats on one turn.
  claim every crew in @crews { seats_differ(crew) }

pub fn Ledger.new() -> Ledger {
  claim result.crews.is_empty()

  Ledger {}
}

// Rebuilds a ledger from its crews. They aren't compared with the records, which have moved on.
pub fn Ledger.restore(saved: [Crew]) -> Ledger fails Refusal {
  claim succeeds == every later in 0..saved.size {
    seats_differ(saved[later])
      and every earlier in 0..later { compatible(saved[earlier], saved[later]) }
  }

  claim if succeeds { result.crews == saved }

  var ledger = Ledger {}
  for crew in saved {
    if ledger.clash(crew) is some(objection) { fail Refusal { turn: crew.turn, objection } }
    if crew.seats_somebody_twice() {
      fail Refusal { turn: crew.turn, objection: :fault(:two_seats) }
    }

    ledger.crews.push(crew)
  }

  ledger
}

// Awards a turn and charges for it, or does neither.
pub fn Ledger.award(edit self, crew: Crew, records: Records) fails Refusal {
  require not crew.is_signed_off()
  claim succeeds
    == (may_work(crew, current_records(records, old @crews))
      and (every other in old @crews { compatible(other, crew) })
      and every name: Text { affords(old @crews, crew, records, name) })
  claim @crews == if succeeds { old @crews + [crew] } else { old @crews }
  claim if succeeds {
    every name: Text {
      total(@crews, name) == total(old @crews, name) + crew.charge_to(name)
    }
  }

  claim every name: Text { within_means(old @crews, @crews, records, name) }

  // Working out the current records copies them, which is slow.
  if @crews.any(other => other.is_signed_off()) {
    @award_under(crew, current_records(records, @crews))
  } else {
    @award_under(crew, records)
  }
}

// As `award`, given records that already have their renewed dates.
internal fn Ledger.award_under(edit self, crew: Crew, records: Records) fails Refusal {
  require not crew.is_signed_off()
  claim succeeds
    == (may_work(crew, records)
      and (every other in old @crews { compatible(other, crew) })
      and every name: Text { affords(old @crews, crew, records, name) })
  claim @crews == if succeeds { old @crews + [crew] } else { old @crews }

  // Each charge is made once, and nobody spends hours that they haven't earned.
  claim if succeeds {
    every name: Text {
      total(@crews, name) == total(old @crews, name) + crew.charge_to(name)
    }
  }

  claim every name: Text { within_means(old @crews, @crews, records, name) }

  if @objection(crew, records) is some(objection) { fail Refusal { turn: crew.turn, objection } }
  @crews.push(crew)
}

// Takes back a turn, and so refunds its crew. Returns none if that turn wasn't awarded.
pub fn Ledger.cancel(edit self, date: Date, turn_name: Str) -> Crew? fails Denial {
  claim fails
    == any crew in old @crews { is_for(crew, date, turn_name) and crew.sign_off is not none }
  claim if succeeds {
    (result is none) == every crew in old @crews { not is_for(crew, date, turn_name) }
  }

  claim if succeeds {
    @crews == (old @crews).filter(crew => not is_for(crew, date, turn_name))
  }

  claim if succeeds and result is some(crew) {
    (old @crews).has(crew) and is_for(crew, date, turn_name) and every name: Text {
      total(@crews, name) == total(old @crews, name) - crew.charge_to(name)
    }
  } else {
    @crews == old @crews
  }

  at = try @position_of(date, turn_name)
  if @crews[at].is_signed_off() { fail denial(@crews[at].turn, :signed_off) }
  @crews.remove(at)
}

internal fn Ledger.position_of(self, date: Date, turn_name: Str) -> Size? {
  @crews.find_where(crew => crew.turn.date == date and crew.turn.name == turn_name)
}

// Gives a turn another crew, which refunds the seats that have gone and charges for the new ones.
internal fn Ledger.replace_crew(edit self, at: Size, take crew: Crew) {
  proved require at < @crews.size and seats_differ(crew)
  proved require every other in 0..@crews.size { other == at or compatible(@crews[other], crew) }

  @crews[at] = crew
}

internal fn Ledger.set_sign_off(edit self, at: Size, sign_off: SignOff?) {
  @crews[at].sign_off = sign_off
}

// Somebody who was renamed in the records alone would get back all that they'd spent.
pub fn Ledger.check_names(self, records: Records) fails Mistake {
  claim succeeds == all_are_volunteers(@crews, records)

  known = Set.of(records.volunteers)
  for award in @crews.flat_map(crew => crew.awards()) {
    if not known.has(award.name) {
      fail Mistake.unknown_volunteer(award.name, "published crews")
    }
  }
}

pub fn Ledger.is_signed_off(self, turn: Turn) -> Bool {
  @crews.any(crew => crew.is_signed_off() and crew.turn == turn)
}

pub fn Ledger.spent(self, name: Str) -> Hours {
  claim result == total(@crews, name)

  @crews.sum(crew => crew.charge_to(name))
}

// This is negative if the clerk has corrected shed hours that were already spent.
pub fn Ledger.balance(self, name: Str, records: Records) -> Hours {
  claim result == hours_left(@crews, records, name)

  records.earned(name) - @spent(name)
}

fn Ledger.objection(self, crew: Crew, records: Records) -> Objection? {
  claim (result is none)
    == (may_work(crew, records)
      and (every other in @crews { compatible(other, crew) })
      and every name: Text { affords(@crews, crew, records, name) })

  if crew.fault(records) is some(fault) { return :fault(fault) }
  if @clash(crew) is some(objection) { return objection }
  for award in crew.awards() {
    if not @can_afford(crew, award.name, records) { return :overspent(award.name) }
  }

  none
}

fn Ledger.can_afford(self, crew: Crew, name: Str, records: Records) -> Bool {
  claim result == affords(@crews, crew, records, name)

  charge = crew.charge_to(name)
  charge == 0 or charge <= @balance(name, records)
}

fn Ledger.clash(self, crew: Crew) -> Objection? {
  claim (result is none) == every other in @crews { compatible(other, crew) }

  for other in @crews {
    if other.turn.date != crew.turn.date { continue }
    if other.turn.name == crew.turn.name { return :already_awarded }
    if other.has(crew.driver.name) { return :double_booked(crew.driver.name) }
    if other.has(crew.fireman.name) { return :double_booked(crew.fireman.name) }
    if crew.trainee is some(trainee) and other.has(trainee.award.name) {
      return :double_booked(trainee.award.name)
    }
  }

  none
}

// The ledger's claim from a volunteer's side: they're never expected on two engines in one day.
pub proof fn nobody_works_twice(ledger: Ledger, name: Text, one: Size, another: Size) {
  require one < ledger.crews.size, another < ledger.crews.size, one != another
  require ledger.crews[one].turn.date == ledger.crews[another].turn.date
  claim not (rides(ledger.crews[one], name) and rides(ledger.crews[another], name))
}

// A canceled turn's refunds are listed seat by seat, and each is just what that seat cost.
pub proof fn nobody_is_refunded_twice(ledger: Ledger, crew: Crew) {
  require ledger.crews.has(crew)
  claim every award in crew.awards() {
    crew.charge_to(award.name) == if award.reason is :credit(price) { price } else { 0 }
  }
}

// The words that the claims use.

pub spec fn compatible(a: Crew, b: Crew) -> Bool {
  a.turn.date != b.turn.date
    or (a.turn.name != b.turn.name
      and not rides(a, b.driver.name)
      and not rides(a, b.fireman.name)
      and not (b.trainee is some(trainee) and rides(a, trainee.award.name)))
}

pub spec fn total(awarded: [Crew], name: Str) -> Hours { awarded.sum(crew => crew.charge_to(name)) }

// Hours earned less hours spent.
pub spec fn hours_left(awarded: [Crew], records: Records, name: Str) -> Hours {
  records.shed.sum(work => if work.name == name { work.hours } else { 0 }) - total(awarded, name)
}

spec fn affords(awarded: [Crew], crew: Crew, records: Records, name: Str) -> Bool {
  crew.charge_to(name) == 0 or crew.charge_to(name) <= hours_left(awarded, records, name)
}

// Either this volunteer has spent nothing more, or they've earned all that they've spent.
pub spec fn within_means(before: [Crew], after: [Crew], records: Records, name: Str) -> Bool {
  total(after, name) == total(before, name) or hours_left(after, records, name) >= 0
}

pub spec fn all_are_volunteers(awarded: [Crew], records: Records) -> Bool {
  every crew in awarded {
    records.volunteers.has(crew.driver.name)
      and records.volunteers.has(crew.fireman.name)
      and (if crew.trainee is some(trainee) {
        records.volunteers.has(trainee.award.name)
      } else {
        true
      })
  }
}

spec fn is_for(crew: Crew, date: Date, turn_name: Str) -> Bool {
  crew.turn.date == date and crew.turn.name == turn_name
}
