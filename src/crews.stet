// A crew, and the rules that say whether it may work its turn.
import time { Date }
import ./records { Grade, Hours, Name, Qualification, Records, Turn }
import ./refusals { Fault }
import ./terms { NoticeDays, Price, Terms, unsaved_terms }

// Why a volunteer was given a seat. Only `credit` costs them anything.
pub type Reason = qualification | credit(Price) | training | spare

pub data Award { name: Name, reason: Reason }
pub data Trainee { award: Award, grade: Grade }

// footplate.stet tells this apart from `Renewal` and `Renewed`.
pub data Extension { from: Date, to: Date } where from < to, "must end later than it did before"

// The clerk's word that a turn was worked, with what it renewed for the holder of each seat.
pub data SignOff {
  driver: Extension? = none,
  fireman: Extension? = none,
  notice_days: NoticeDays = unsaved_terms.notice_days,  // It needn't be the turn's own.
}

// There's no such thing as half a crew, so nobody can pay for a turn that can't run.
pub data Crew {
  turn: Turn,
  driver: Award,
  fireman: Award,
  trainee: Trainee? = none,
  sign_off: SignOff? = none,
  terms: Terms = unsaved_terms,
}

pub fn Crew.working_as(self, grade: Grade) -> read Award {
  match grade {
    :driver => @driver
    :fireman => @fireman
  }
}

pub fn Crew.is_signed_off(self) -> Bool { @sign_off is not none }

pub fn Crew.extension(self, grade: Grade) -> Extension? {
  sign_off = try @sign_off
  match grade {
    :driver => sign_off.driver
    :fireman => sign_off.fireman
  }
}

pub fn Crew.extension_of(self, held: Qualification) -> Extension? {
  extension = try @extension(held.grade)
  if @calls_for(held) { extension } else { none }
}

// Whether this qualification's holder works here in its grade and on its engine, on whatever date.
pub fn Crew.calls_for(self, held: Qualification) -> Bool {
  @working_as(held.grade).name == held.name and @turn.engine == held.engine
}

pub fn Crew.awards(self) -> List<Award> {
  claim every name: Text {
    rides(self, name) == any award in result { award.name == name }
  }

  if @trainee is some(trainee) { [@driver, @fireman, trainee.award] } else { [@driver, @fireman] }
}

pub fn Crew.has(self, name: Str) -> Bool {
  claim result == rides(self, name)

  @driver.name == name
    or @fireman.name == name
    or (@trainee is some(trainee) and trainee.award.name == name)
}

pub fn Crew.seats_somebody_twice(self) -> Bool {
  claim result == not seats_differ(self)

  @driver.name == @fireman.name
    or (@trainee is some(trainee)
      and (trainee.award.name == @driver.name or trainee.award.name == @fireman.name))
}

pub fn Crew.charge_to(self, name: Str) -> Hours {
  claim result
    == price_paid(@driver, name)
      + price_paid(@fireman, name)
      + (if @trainee is some(trainee) { price_paid(trainee.award, name) } else { 0 })

  // Nobody pays for a turn that they aren't on, and no turn earns credit.
  claim 0 <= result <= 3_000_000
  claim result == 0 or rides(self, name)

  trainee_charge = if @trainee is some(trainee) { trainee.award.charge_to(name) } else { 0 }
  @driver.charge_to(name) + @fireman.charge_to(name) + trainee_charge
}

fn Award.charge_to(self, name: Str) -> Hours {
  if @name == name and @reason is :credit(price) { price } else { 0 }
}

pub fn covers(held: Qualification, turn: Turn) -> Bool {
  held.engine == turn.engine and held.from <= turn.date <= held.until
}

// Says why this crew may not work its turn, or returns none if it may.
pub fn Crew.fault(self, records: Records) -> Fault? {
  claim (result is none) == may_work(self, records)

  if not records.turns.has(@turn) {
    listed = records.turns.first_where(turn => turn.date == @turn.date and turn.name == @turn.name)
      else return :not_on_timetable
    return :other_engine(@turn.engine, listed.engine)
  }

  if @seats_somebody_twice() { return :two_seats }
  if not @is_qualified(:driver, records) { return :unqualified(@driver.name, :driver) }
  if not @is_qualified(:fireman, records) { return :unqualified(@fireman.name, :fireman) }
  if not @has_offered(@driver, records) { return :unavailable(@driver.name) }
  if not @has_offered(@fireman, records) { return :unavailable(@fireman.name) }

  trainee = try @trainee
  name = trainee.award.name
  if not @can_teach(trainee.grade, records) { return :no_instructor(name) }
  if not @has_offered(trainee.award, records) { return :unavailable(name) }
  none
}

internal fn Crew.is_qualified(self, grade: Grade, records: Records) -> Bool {
  records.qualifications.any(held => @relies_on(held, grade))
}

internal fn Crew.can_teach(self, grade: Grade, records: Records) -> Bool {
  records.qualifications.any(held => held.is_instructor and @relies_on(held, grade))
}

fn Crew.relies_on(self, held: Qualification, grade: Grade) -> Bool {
  held.grade == grade and held.name == @working_as(grade).name and covers(held, @turn)
}

fn Crew.has_offered(self, award: Award, records: Records) -> Bool {
  records.offers.any(offer => offer.date == @turn.date and offer.name == award.name)
}

// The rules as the claims state them. They share no code with the checks above, on purpose.

pub spec fn rides(crew: Crew, name: Str) -> Bool {
  name == crew.driver.name
    or name == crew.fireman.name
    or (crew.trainee is some(trainee) and name == trainee.award.name)
}

pub spec fn seats_differ(crew: Crew) -> Bool {
  crew.driver.name != crew.fireman.name
    and (if crew.trainee is some(trainee) {
      trainee.award.name != crew.driver.name and trainee.award.name != crew.fireman.name
    } else {
      true
    })
}

spec fn price_paid(award: Award, name: Str) -> Hours {
  match award.reason {
    :credit(price) => if award.name == name { price } else { 0 }
    :qualification | :training | :spare => 0
  }
}

// Each seat on this crew is either free or costs exactly `price`.
pub spec fn pays_only(crew: Crew, price: Price) -> Bool {
  is_free_or(crew.driver.reason, price)
    and is_free_or(crew.fireman.reason, price)
    and (if crew.trainee is some(trainee) { is_free_or(trainee.award.reason, price) } else { true })
}

pub spec fn is_free_or(reason: Reason, price: Price) -> Bool {
  if reason is :credit(charged) { charged == price } else { true }
}

pub spec fn may_work(crew: Crew, records: Records) -> Bool {
  records.turns.has(crew.turn)
    and crew.driver.name != crew.fireman.name
    and (any held in records.qualifications { licenses(held, crew.driver, :driver, crew.turn) })
    and (any held in records.qualifications { licenses(held, crew.fireman, :fireman, crew.turn) })
    and offered(records, crew.driver, crew.turn)
    and offered(records, crew.fireman, crew.turn)
    and (if crew.trainee is some(trainee) { may_ride(trainee, crew, records) } else { true })
}

spec fn may_ride(trainee: Trainee, crew: Crew, records: Records) -> Bool {
  teacher = if trainee.grade == :driver { crew.driver } else { crew.fireman }
  trainee.award.name != crew.driver.name
    and trainee.award.name != crew.fireman.name
    and offered(records, trainee.award, crew.turn)
    and any held in records.qualifications {
      held.is_instructor and licenses(held, teacher, trainee.grade, crew.turn)
    }
}

pub spec fn licenses(held: Qualification, award: Award, grade: Grade, turn: Turn) -> Bool {
  held.name == award.name
    and held.grade == grade
    and held.engine == turn.engine
    and not turn.date < held.from
    and not turn.date > held.until
}

pub spec fn offered(records: Records, award: Award, turn: Turn) -> Bool {
  any offer in records.offers { offer.name == award.name and offer.date == turn.date }
}
