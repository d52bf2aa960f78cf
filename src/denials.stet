// Why a change to a published turn wasn't made.
import time { Date }
import ./crews { Fault }
import ./records { Grade, Turn }

pub type Cause =
  | not_published
  | signed_off
  | not_aboard(Text)
  | needs_stand_in(Text)
  | unfit_stand_in(Fault)
  | has_seat(Text)
  | no_lessons_left(Text)
  | unfit_crew(Fault)
  | beyond_calendar(Text)
  | not_signed_off
  | crew_depends(Turn)
  | renewal_depends(Turn)
  | not_in_timetable
  | unqualified_on(engine: Text, name: Text, grade: Grade)

pub data Denial { date: Date, turn_name: Text, cause: Cause }

Denial is Shown {
  fn text(self) -> Text {
    turn = "{@turn_name} on {@date}"
    why = match @cause {
      :not_published => return "no crew is published for {turn}"
      :signed_off => "it's signed off as worked. Reopen it first, if that was a mistake."
      :not_aboard(name) => "{name} isn't aboard"
      :needs_stand_in(name) => "{name} needs a stand-in, as only a trainee may leave without one"
      :unfit_stand_in(fault) => "{fault}"
      :has_seat(name) => "{name} already has a seat that day"
      :no_lessons_left(name) => "{name} has no turns left on a course for that engine and grade"
      :unfit_crew(fault) =>
        return "nothing was signed off, as the records don't allow {turn}: {fault}. "
          + fault.advice()
      :beyond_calendar(name) =>
        return "nothing was signed off, as {turn} would renew {name} past the year 9999"
      :not_signed_off => return "{turn} isn't signed off"
      :crew_depends(other) => "the crew of {other.name} on {other.date} depends on what it renewed"
      :renewal_depends(other) =>
        "a renewal by {other.name} on {other.date} depends on what it renewed"
      :not_in_timetable => "it isn't in turns.csv"
      :unqualified_on(engine, name, grade) =>
        "{name} isn't qualified as {grade.name} on {engine} on that date. "
          + "Swap in somebody who's qualified on both engines, or cancel the turn."
    }

    "{turn} can't be changed: {why}"
  }
}

pub fn denial(turn: Turn, take cause: Cause) -> Denial {
  Denial { date: turn.date, turn_name: turn.name, cause }
}
