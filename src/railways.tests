// Small, crowded railways that are drawn at random, and plain ways to read their rosters.
import random
import ./crews { Award, Crew }
import ./ledger { Ledger }
import ./planning/planner
import ./policy { Policy }
import ./records { Grade, Hours, Records, TrainingNeed, Turn }
import ./roster { Roster, plan }
import ./samples { day, offer, qualified, shed_work, turn }

const engines: List<Text> = ["Jinty", "Manor"]

// The notice is short, so that it begins and ends among the running days.
pub fn week() -> Policy { Policy { first: day(1), last: day(4), notice_days: 3 } }

pub fn draw_railway(seed: Int) -> Records {
  var rng = random.new(u64(seed)), drawn = Records {}
  for number in 0..=4 {
    for at in 0..rng.below(4) {
      drawn.turns.push(turn(number, "T{at}", engines[rng.below(2)]))
    }
  }

  for person in 0..3 + rng.below(10) {
    name = "V{person}"
    drawn.volunteers.push(name)
    drawn.shed.push(shed_work(name, Hours(4 * rng.below(6))))
    for number in 0..=4 {
      if rng.below(4) > 0 { drawn.offers.push(offer(name, number)) }
    }

    for engine in engines {
      for grade in Grade.all {
        if rng.below(2) == 0 {
          from = rng.below(6) - 3
          until = from + rng.below(12)
          drawn.qualifications.push(qualified(name, grade, engine, from, until, rng.below(3) == 0))
        } else if rng.below(4) == 0 {
          drawn.training.push(TrainingNeed { name, engine, grade, turns: rng.below(3) })
        }
      }
    }
  }

  rng.shuffle(edit drawn.turns)
  drawn
}

// Railways in which a search once missed a seat that only an appeal then won.
const appeal_seeds: List<Int> = [4786, 7113, 19028, 96418]

// Railways in which a trainee was once left behind, beside an empty seat and an instructor.
const empty_seat_seeds: List<Int> = [29721, 55315, 94508, 108272, 110344]

// Railways in which a trainee who could pay once had the last turn of their course for free.
const free_lesson_seeds: List<Int> = [23882, 58128, 189984, 251202]

// Some railways have already published a day before the week, and some a day inside it too.
pub fn for_each_roster(judge: fn(Records, Ledger, Roster)) {
  rare_seeds = appeal_seeds + empty_seat_seeds + free_lesson_seeds
  for seed in rare_seeds + List.filled_by(1500, seed => seed) {
    drawn = draw_railway(seed)
    var earlier = Ledger.new()
    for number in [0, 4][..seed % 3] {
      earlier =
        plan(drawn, earlier, Policy { ..week(), first: day(number), last: day(number) }).ledger
    }

    judge(drawn, earlier, plan(drawn, earlier, week()))

    // On a large railway, the search for a reshuffle runs out of tries and leaves it to the
    // appeals.
    if rare_seeds.has(seed) {
      hurried = earlier.crews + planner.propose(drawn, earlier, week(), reshuffle_tries: 0)
      judge(drawn, earlier, plan(drawn, Ledger.restore(hurried), week()))
    }
  }
}

pub fn holds(
  drawn: Records,
  name: Str,
  grade: Grade,
  duty: Turn,
  as_instructor: Bool = false,
) -> Bool {
  drawn.qualifications.any(held => {
    (held.name, held.grade, held.engine) == (name, grade, duty.engine)
      and held.from <= duty.date <= held.until
      and (held.is_instructor or not as_instructor)
  })
}

pub fn worker(crew: Crew, grade: Grade) -> Award {
  if grade == :driver { crew.driver } else { crew.fireman }
}

pub fn everyone(crew: Crew) -> List<Award> {
  var awards: List<Award> = [crew.driver, crew.fireman]
  if crew.trainee is some(trainee) { awards.push(trainee.award) }
  awards
}

pub fn credit_left(drawn: Records, crews: [Crew], name: Str) -> Hours {
  var left: Hours = 0
  for work in drawn.shed {
    if work.name == name { left += work.hours }
  }

  for award in crews.flat_map(crew => everyone(crew)) {
    if award.name == name and award.reason is :credit(price) { left -= price }
  }

  left
}

pub fn lessons_had(crews: [Crew], need: TrainingNeed) -> Int {
  crews.count(crew => {
    crew.trainee is some(trainee)
      and (trainee.award.name, crew.turn.engine, trainee.grade)
        == (need.name, need.engine, need.grade)
  })
}
