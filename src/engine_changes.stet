// Moves a published turn to the engine that the timetable now gives it.
import time { Date }
import ./amendments { Refund, refunds_for_leavers, turn_to_change }
import ./crews { Crew, Trainee, licenses }
import ./extensions { current_records }
import ./ledger { Ledger, all_are_volunteers, total }
import ./records { Grade, Mistake, Name, Records, TrainingNeed, Turn, is_sound }
import ./refusals { Denial, denial }
import ./volunteers

// `crew` has the new engine. There's a refund for a trainee who came off, even from a free seat.
pub data EngineChange { old_engine: Name, crew: Crew, refunds: List<Refund> = [] }

pub fn EngineChange.has_moved(self) -> Bool { @crew.turn.engine != @old_engine }

// Availability isn't checked again, so that a dropout's stand-in needs only the new engine.
pub fn change_engine(
  records: Records,
  edit ledger: Ledger,
  date: Date,
  turn_name: Str,
) -> EngineChange fails Mistake | Denial {
  spec standing = current_records(records, (old ledger).crews)

  // It refuses for these reasons, and no others.
  claim succeeds
    == (is_sound(records)
      and all_are_volunteers(old ledger.crews, records)
      and any was in old ledger.crews {
        is_named(was.turn, date, turn_name) and any turn in records.turns {
          is_named(turn, date, turn_name) and (turn == was.turn or may_move(was, turn, standing))
        }
      })

  claim if fails or not result.has_moved() { ledger.crews == old ledger.crews }

  // Only that turn changes, and it's now as the timetable has it.
  claim if succeeds {
    records.turns.has(result.crew.turn)
      and is_named(result.crew.turn, date, turn_name)
      and ledger.crews.size == (old ledger.crews).size
      and every at, was in old ledger.crews {
        if is_named(was.turn, date, turn_name) {
          ledger.crews[at] == result.crew
            and result.old_engine == was.turn.engine
            and (not result.has_moved()
              or (may_move(was, result.crew.turn, standing)
                and brings_along(was, result.crew, standing, old ledger.crews)))
        } else {
          ledger.crews[at] == was
        }
      }
  }

  // It never costs anybody credit, and each gets back just the refund that's shown for them.
  claim every name: Text { total(ledger.crews, name) <= total(old ledger.crews, name) }
  claim if succeeds {
    every refund in result.refunds {
      total(ledger.crews, refund.name) == total(old ledger.crews, refund.name) - refund.hours
    }
  }

  claim if succeeds {
    every name: Text {
      total(ledger.crews, name) == total(old ledger.crews, name)
        or any refund in result.refunds { refund.name == name }
    }
  }

  // No renewal is lost, or passes to another engine.
  claim every held in records.qualifications {
    every at, was in old ledger.crews {
      extensions.extension_by(ledger.crews[at], held) == extensions.extension_by(was, held)
    }
  }

  at = turn_to_change(records, ledger, date, turn_name)
  before = ledger.crews[at]
  old_engine = before.turn.engine
  turn = records.turns.first_where(turn => turn.date == date and turn.name == turn_name)
    else fail denial(before.turn, :not_in_timetable)
  if turn.engine == old_engine { return EngineChange { old_engine, crew: before } }

  // Its renewals would pass to an engine that they weren't earned on.
  if before.is_signed_off() { fail denial(turn, :signed_off) }

  crew = moved_crew(before, turn, current_records(records, ledger.crews), ledger)
  ledger.replace_crew(at, crew)
  EngineChange { old_engine, crew, refunds: refunds_for_leavers(before, crew) }
}

fn moved_crew(before: Crew, turn: Turn, records: Records, ledger: Ledger) -> Crew {
  claim succeeds == are_qualified(before, turn, records)
  claim if succeeds {
    result.turn == turn and brings_along(before, result, records, ledger.crews)
  }

  crew = Crew { ..before, turn }
  for grade in Grade.all {
    if not crew.is_qualified(grade, records) {
      fail denial(turn, :unqualified_on(turn.engine, crew.working_as(grade).name, grade))
    }
  }

  trainee = crew.trainee else return crew
  can_stay = crew.can_teach(trainee.grade, records)
    and volunteers.has_lessons_left(trainee.award.name, turn.engine, trainee.grade, records, ledger)
  if can_stay { crew } else { Crew { ..crew, trainee: none } }
}

// The rule as the claims state it. It shares no code with the functions above, on purpose.

spec fn is_named(turn: Turn, date: Date, name: Str) -> Bool {
  turn.date == date and turn.name == name
}

spec fn may_move(crew: Crew, turn: Turn, records: Records) -> Bool {
  crew.sign_off is none and are_qualified(crew, turn, records)
}

spec fn are_qualified(crew: Crew, turn: Turn, records: Records) -> Bool {
  (any held in records.qualifications { licenses(held, crew.driver, :driver, turn) })
    and any held in records.qualifications { licenses(held, crew.fireman, :fireman, turn) }
}

// Each seat is as it was, with its reason and its charge, but for a trainee who may not stay.
spec fn brings_along(was: Crew, now: Crew, records: Records, awarded: [Crew]) -> Bool {
  stays = was.trainee is some(trainee) and may_stay(trainee, now, records, awarded)
  now == Crew { ..was, turn: now.turn, trainee: if stays { was.trainee } else { none } }
}

spec fn may_stay(trainee: Trainee, crew: Crew, records: Records, awarded: [Crew]) -> Bool {
  teacher = if trainee.grade == :driver { crew.driver } else { crew.fireman }
  (any held in records.qualifications {
    held.is_instructor and licenses(held, teacher, trainee.grade, crew.turn)
  })
    and any need in records.training {
      need.name == trainee.award.name
        and need.engine == crew.turn.engine
        and need.grade == trainee.grade
        and awarded.count(other => counts_toward(other, need)) < need.turns
    }
}

spec fn counts_toward(crew: Crew, need: TrainingNeed) -> Bool {
  trainee = crew.trainee else return false
  crew.turn.engine == need.engine
    and trainee.award.name == need.name
    and trainee.grade == need.grade
}
