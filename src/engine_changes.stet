// Moves a published turn to the engine that the timetable now gives it.
import time { Date }
import ./crews { Crew }
import ./denials { Denial, denial }
import ./extensions { current_records }
import ./ledger { Ledger }
import ./records { Grade, Mistake, Name, Records, Turn }
import ./swaps { Refund }
import ./volunteers

// `crew` has the new engine. There's a refund for a trainee who came off, even from a free seat.
pub data EngineChange { old_engine: Name, crew: Crew, refunds: List<Refund> = [] }

pub fn EngineChange.has_moved(self) -> Bool { @crew.turn.engine != @old_engine }

// Availability isn't checked again, so that a dropout's stand-in needs only the new engine.
pub fn change_engine(
  records: Records,
  edit ledger: Ledger,
  date: Date,
  turn_name: Str,
) -> EngineChange fails Mistake | Denial {
  records.check()
  ledger.check_names(records)

  at = ledger.position_of(date, turn_name)
  before = ledger.crews[at]
  old_engine = before.turn.engine
  turn = records.turns.first_where(turn => turn.date == date and turn.name == turn_name)
    else fail denial(before.turn, :not_in_timetable)
  if turn.engine == old_engine { return EngineChange { old_engine, crew: before } }

  // Its renewals would pass to an engine that they weren't earned on.
  if before.is_signed_off() { fail denial(turn, :signed_off) }

  crew = moved_crew(before, turn, current_records(records, ledger.crews), ledger)
  ledger.replace_crew(at, crew)
  EngineChange { old_engine, crew, refunds: swaps.refunds(before, crew) }
}

fn moved_crew(before: Crew, turn: Turn, records: Records, ledger: Ledger) -> Crew {
  crew = Crew { ..before, turn }
  for grade in Grade.all {
    if not crew.is_qualified(grade, records) {
      fail denial(turn, :unqualified_on(turn.engine, crew.working_as(grade).name, grade))
    }
  }

  trainee = crew.trainee else return crew
  may_stay = crew.can_teach(trainee.grade, records)
    and volunteers.has_lessons_left(trainee.award.name, turn.engine, trainee.grade, records, ledger)
  if may_stay { crew } else { Crew { ..crew, trainee: none } }
}
