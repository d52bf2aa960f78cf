// Judges the rosters of drawn railways by the rules in NOTES.md. Nothing here calls the code's own
// tests of those rules.
import time
import ./crews { Award, Crew }
import ./ledger { Ledger }
import ./railways {
  credit_left, draw_railway, everyone, for_each_roster, holds, lessons_had, week, worker,
}
import ./records { Grade, Offer, Qualification, Records, Turn }
import ./roster { Roster, plan }
import ./samples { day }

fn turns_on(crews: [Crew], name: Str, date: time.Date) -> Int {
  crews
    .filter(crew => crew.turn.date == date)
    .sum(crew => everyone(crew).count(award => award.name == name))
}

fn is_in_notice(duty: Turn, held: Qualification) -> Bool {
  duty.engine == held.engine
    and held.from <= duty.date
    and 0 <= time.days_between(duty.date, held.until) < 3
}

fn would_count(crew: Crew, held: Qualification) -> Bool {
  worker(crew, held.grade).name == held.name and is_in_notice(crew.turn, held)
}

fn is_free(drawn: Records, planned: Roster, name: Str, date: time.Date) -> Bool {
  drawn.offers.has(Offer { name, date }) and turns_on(planned.crews, name, date) == 0
}

// Whether this person could take over a seat with nothing else on the roster changing.
fn could_take(drawn: Records, planned: Roster, name: Str, crew: Crew, grade: Grade) -> Bool {
  is_free(drawn, planned, name, crew.turn.date)
    and holds(drawn, name, grade, crew.turn, as_instructor: crew.trainee?.grade == grade)
}

test "every roster keeps the rules on safety and credit" {
  for_each_roster((drawn, _, planned) => {
    for crew in planned.crews {
      for grade in Grade.all {
        expect holds(drawn, worker(crew, grade).name, grade, crew.turn)
      }

      if crew.trainee is some(trainee) {
        expect holds(drawn, worker(crew, trainee.grade).name, trainee.grade, crew.turn, true)
        expect drawn.training.any(need => lessons_had([crew], need) == 1)
      }

      for award in everyone(crew) {
        expect turns_on(planned.crews, award.name, crew.turn.date) == 1
        expect drawn.offers.has(Offer { name: award.name, date: crew.turn.date })
      }
    }

    for volunteer in planned.volunteers {
      expect volunteer.credit == credit_left(drawn, planned.ledger.crews, volunteer.name)
      expect volunteer.credit >= 0
      for course in volunteer.courses { expect course.rostered <= course.need.turns }
    }

    for need in drawn.training { expect lessons_had(planned.ledger.crews, need) <= need.turns }
  })
}

test "planning a published roster again changes nothing" {
  for_each_roster((drawn, _, planned) => {
    again = plan(drawn, planned.ledger, week())
    expect again.ledger.crews == planned.ledger.crews and again.uncrewed == planned.uncrewed
  })
}

test "later turns change no crew, unless they cost credit, teach or keep a qualification" {
  for_each_roster((drawn, earlier, _) => {
    // The wait would put these in the opposite order to their names.
    names = drawn.volunteers.sorted().reversed()
    later = List.filled_by(names.size - 1, at => {
      samples.crew(samples.turn(5 + at, "Special"), names[at], names[at + 1])
    })

    expect plan(drawn, Ledger.restore(earlier.crews + later), week()).crews
      == plan(drawn, earlier, week()).crews
  })
}

// Tries every way of filling the seats of these turns from `at` on.
fn can_fill(drawn: Records, turns: [Turn], at: Size, busy: [Text]) -> Bool {
  duty = turns.get(at / 2) else return true
  drawn.volunteers.any(name => {
    not busy.has(name)
      and drawn.offers.has(Offer { name, date: duty.date })
      and holds(drawn, name, Grade.all[at % 2], duty)
      and can_fill(drawn, turns, at + 1, busy + [name])
  })
}

test "a turn has a crew exactly if it can be crewed along with the day's earlier turns" {
  for_each_roster((drawn, _, planned) => {
    var left_out = List<Turn>()
    for number in 1..=4 {
      var running = List<Turn>()
      for duty in drawn.turns.filter(duty => duty.date == day(number)) {
        if can_fill(drawn, running + [duty], 0, []) {
          running.push(duty)
        } else {
          left_out.push(duty)
        }
      }

      expect planned.crews.map(crew => crew.turn).filter(duty => duty.date == day(number))
        == running
    }

    expect planned.uncrewed == left_out
  })
}

test "nobody is left at risk while a seat that they could take goes to a lesser need" {
  for_each_roster((drawn, earlier, planned) => {
    for risk in planned.at_risk {
      held = risk.held
      for crew in planned.crews {
        if earlier.crews.has(crew) or not is_in_notice(crew.turn, held) { continue }
        if not could_take(drawn, planned, held.name, crew, held.grade) { continue }
        expect planned.renewals.any(renewal => {
          renewal.turn == crew.turn
            and renewal.held.grade == held.grade
            and renewal.held.until <= held.until
        })
      }
    }
  })
}

test "nobody who could pay for a seat sees it go to somebody else as a spare" {
  for_each_roster((drawn, earlier, planned) => {
    for name in drawn.volunteers {
      if credit_left(drawn, planned.ledger.crews, name) < 8 { continue }
      for crew in planned.crews.filter(crew => not earlier.crews.has(crew)) {
        for grade in Grade.all {
          expect not (worker(crew, grade).reason == :spare
            and could_take(drawn, planned, name, crew, grade))
        }
      }
    }
  })
}

test "nobody who could pay has a spare seat or a lesson for free" {
  for_each_roster((drawn, earlier, planned) => {
    for crew in planned.crews.filter(crew => not earlier.crews.has(crew)) {
      for award in everyone(crew).filter(award => award.reason is :spare | :training) {
        expect credit_left(drawn, planned.ledger.crews, award.name) < 8
      }
    }
  })
}

test "no trainee is left behind while an instructor has no trainee, or one with a lesser claim" {
  for_each_roster((drawn, earlier, planned) => {
    for need in drawn.training {
      if lessons_had(planned.ledger.crews, need) >= need.turns { continue }
      for crew in planned.crews {
        if earlier.crews.has(crew) or crew.turn.engine != need.engine { continue }
        if not is_free(drawn, planned, need.name, crew.turn.date) { continue }
        if not holds(drawn, worker(crew, need.grade).name, need.grade, crew.turn, true) { continue }
        expect crew.trainee is some(other)
          and (other.award.reason is :credit(_)
            or credit_left(drawn, planned.ledger.crews, need.name) < 8)
      }
    }
  })
}

test "a qualification is kept by a turn that costs nothing" {
  for_each_roster((_, _, planned) => {
    for renewal in planned.renewals {
      held = renewal.held
      expect planned.ledger.crews.any(crew => {
        is_in_notice(crew.turn, held)
          and worker(crew, held.grade) == Award { name: held.name, reason: :qualification }
      })
    }
  })
}

test "a seat is given to stay qualified only if that qualification has no other turn" {
  for_each_roster((drawn, earlier, planned) => {
    for crew in planned.crews.filter(crew => not earlier.crews.has(crew)) {
      for grade in Grade.all.filter(grade => worker(crew, grade).reason == :qualification) {
        held =
          drawn.qualifications.first_where(held => would_count(crew, held) and held.grade == grade)
        expect held is some(kept) and planned.ledger.crews.all(other => {
          other == crew
            or not would_count(other, kept)
            or (not earlier.crews.has(other) and worker(other, grade).reason != :qualification)
        })
      }
    }
  })
}

// The most of these qualifications that can each have a different seat, by trying every way.
fn most_kept(drawn: Records, due: [Qualification], running: [Turn], taken: [(Turn, Grade)]) -> Int {
  held = due.first() else return 0
  var best = most_kept(drawn, due[1..], running, taken)
  for duty in running {
    if taken.has((duty, held.grade)) or not is_in_notice(duty, held) { continue }
    if not drawn.offers.has(Offer { name: held.name, date: duty.date }) { continue }
    best = max(best, 1 + most_kept(drawn, due[1..], running, taken + [(duty, held.grade)]))
  }

  best
}

test "if everyone has just one qualification, as many are kept as possibly could be" {
  for seed in 0..1500 {
    var drawn = draw_railway(seed)
    drawn.qualifications = drawn.qualifications
      .chunks_by(held => held.name)
      .map(own => { Qualification { ..own[seed % own.size], engine: "Jinty" } })

    planned = plan(drawn, Ledger.new(), week())
    running = planned.crews.map(crew => crew.turn)
    expect planned.renewals.size == most_kept(drawn, drawn.qualifications, running, [])

    // Nor is one kept at the cost of another that lapses sooner.
    for deadline in 1..=6 {
      sooner = drawn.qualifications.filter(held => held.until <= day(deadline))
      expect planned.renewals.count(renewal => sooner.has(renewal.held))
        == most_kept(drawn, sooner, running, [])
    }
  }
}

test "the reserves are just those who are qualified, available and not working that day" {
  for_each_roster((drawn, _, planned) => {
    for duty in drawn.turns.filter(duty => duty.date >= day(1)) {
      for grade in Grade.all {
        expected = drawn.volunteers.filter(name => {
          drawn.offers.has(Offer { name, date: duty.date })
            and turns_on(planned.crews, name, duty.date) == 0
            and holds(drawn, name, grade, duty)
        })

        reserves = planned.reserves(duty, grade)
        expect reserves.map(reserve => reserve.name).sorted() == expected.sorted()
        expect reserves.all(
          each => each.is_instructor == holds(drawn, each.name, grade, duty, true)
        )
      }
    }
  })
}

test "reserves are asked in order of risk, credit, turns and name" {
  for_each_roster((drawn, _, planned) => {
    for duty in drawn.turns.filter(duty => duty.date >= day(1)) {
      for grade in Grade.all {
        ranks = planned.reserves(duty, grade).map(reserve => {
          name = reserve.name
          risk = planned.at_risk.first_where(risk => {
            risk.held.name == name and risk.held.grade == grade and is_in_notice(duty, risk.held)
          })

          if risk is some(helped) { return (helped.held.until, 0, 0, name) }
          turns = planned.crews.count(crew => everyone(crew).any(award => award.name == name))
          (day(1000), -credit_left(drawn, planned.ledger.crews, name).units, turns, name)
        })

        expect ranks.is_sorted()
      }
    }
  })
}

test "each risk names what stood in its way" {
  for_each_roster((drawn, _, planned) => {
    for risk in planned.at_risk {
      held = risk.held
      chances = drawn.turns.filter(duty => duty.date >= day(1) and is_in_notice(duty, held))
      has_offered =
        chances.any(duty => drawn.offers.has(Offer { name: held.name, date: duty.date }))
      expect match risk.obstacle {
        :lapsed => held.until < day(1)
        :no_turn => held.until >= day(1) and chances.is_empty()
        :unavailable => not chances.is_empty() and not has_offered
        :no_seat => has_offered
      }
    }
  })
}
