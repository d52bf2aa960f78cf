// Why a crew or a change to one is refused, and what the clerk can do about it.
import time { Date }
import ./records { Grade, Turn }

// Why the records don't allow a crew to work its turn.
pub type Fault =
  | not_on_timetable
  | other_engine(published: Text, now: Text)
  | two_seats
  | unqualified(name: Text, grade: Grade)
  | no_instructor(trainee: Text)
  | unavailable(name: Text)

Fault is Shown {
  fn text(self) -> Text {
    match self {
      :not_on_timetable => "the timetable has no such turn"
      :other_engine(published, now) =>
        "it was published on {published}, but the timetable now has {now}"
      :two_seats => "one person has two of its seats"
      :unqualified(name, grade) => "{name} isn't qualified as its {grade.name} on that date"
      :no_instructor(trainee) => "{trainee} has no instructor"
      :unavailable(name) => "{name} isn't available"
    }
  }
}

pub type Objection = fault(Fault) | already_awarded | double_booked(Text) | overspent(Text)

// A crew that can't be in the ledger, or on a roster.
pub data Refusal { turn: Turn, objection: Objection }

Refusal is Shown {
  fn text(self) -> Text {
    why = match @objection {
      :fault(fault) => "{fault}"
      :already_awarded => "the turn already has a crew"
      :double_booked(name) => "{name} has another turn that day"
      :overspent(name) => "{name} hasn't enough credit"
    }

    "the crew of {@turn.name} on {@turn.date} can't stand: {why}"
  }
}

// footplate.stet says how `not_in_timetable` differs from a fault's `not_on_timetable`.
pub type Cause =
  | not_published
  | signed_off
  | not_aboard(Text)
  | needs_stand_in(Text)
  | unfit_stand_in(Fault)
  | has_seat(Text)
  | no_lessons_left(Text)
  | unfit_crew(Fault)
  | beyond_calendar(Text)
  | not_signed_off
  | crew_depends(Turn)
  | renewal_depends(Turn)
  | not_in_timetable
  | unqualified_on(engine: Text, name: Text, grade: Grade)

// A change to a published turn that wasn't made.
pub data Denial { date: Date, turn_name: Text, cause: Cause }

pub fn denial(turn: Turn, take cause: Cause) -> Denial {
  Denial { date: turn.date, turn_name: turn.name, cause }
}

pub fn not_published(date: Date, turn_name: Str) -> Denial {
  Denial { date, turn_name, cause: :not_published }
}

Denial is Shown {
  fn text(self) -> Text { advised(@problem(), @cause.advice()) }
}

fn Denial.problem(self) -> Text {
  turn = "{@turn_name} on {@date}"
  unchanged = "{turn} can't be changed"
  match @cause {
    :not_published => "no crew is published for {turn}"
    :signed_off => "{unchanged}: it's signed off as worked"
    :not_aboard(name) => "{unchanged}: {name} isn't aboard"
    :needs_stand_in(name) =>
      "{unchanged}: {name} needs a stand-in, as only a trainee may leave without one"
    :unfit_stand_in(fault) => "{unchanged}: {fault}"
    :has_seat(name) => "{unchanged}: {name} already has a seat that day"
    :no_lessons_left(name) =>
      "{unchanged}: {name} has no turns left on a course for that engine and grade"
    :unfit_crew(fault) => "nothing was signed off, as the records don't allow {turn}: {fault}"
    :beyond_calendar(name) =>
      "nothing was signed off, as {turn} would renew {name} past the year 9999"
    :not_signed_off => "{turn} isn't signed off"
    :crew_depends(other) =>
      "{unchanged}: the crew of {other.name} on {other.date} depends on what it renewed"
    :renewal_depends(other) =>
      "{unchanged}: a renewal by {other.name} on {other.date} depends on what it renewed"
    :not_in_timetable => "{unchanged}: it isn't in turns.csv"
    :unqualified_on(engine, name, grade) =>
      "{unchanged}: {name} isn't qualified as {grade.name} on {engine} on that date"
  }
}

// What the clerk can do about each of them.

// This is for a published crew that isn't signed off.
pub fn Fault.advice(self) -> Text {
  last_resort = "As a last resort, `cancel` the turn to crew it again."
  remedy = match self {
    :other_engine(_, now) => "`engine` to move the crew to {now}. {last_resort}"
    :unqualified(name, _) | :unavailable(name) => "`swap` to replace {name}. {last_resort}"
    :no_instructor(trainee) =>
      "`swap` to bring in an instructor or take {trainee} off. {last_resort}"
    :not_on_timetable | :two_seats => "`cancel` to release and refund the crew."
  }

  "Correct the records, or run {remedy}"
}

fn Objection.advice(self, is_signed_off: Bool) -> Text? {
  match self {
    :fault(_) if is_signed_off =>
      "Correct the records, or reopen that turn if it was signed off by mistake."
    :fault(fault) => fault.advice()
    :already_awarded | :double_booked(_) | :overspent(_) => none  // No roster is refused for these.
  }
}

fn Cause.advice(self) -> Text? {
  match self {
    :signed_off => "Reopen it first, if that was a mistake."
    :unfit_crew(fault) => fault.advice()
    :unqualified_on(..) => "Swap in somebody who's qualified on both engines, or cancel the turn."
    else => none
  }
}

// A refusal doesn't know whether its turn is signed off, so its own text has no advice.
internal fn Refusal.with_advice(self, is_signed_off: Bool) -> Text {
  advised("{self}", @objection.advice(is_signed_off))
}

fn advised(problem: Str, advice: Text?) -> Text {
  if advice is some(remedy) { "{problem}. {remedy}" } else { problem }
}
