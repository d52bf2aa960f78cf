// Judges the order of need against every roster that could have been made, by trying them all.
import random
import time { Date }
import ./crews { Award, Reason }
import ./ledger { Ledger }
import ./planning/planner
import ./policy { Policy }
import ./railways { credit_left, everyone, holds, lessons_had, worker }
import ./records { Grade, Hours, Name, Offer, Qualification, Records, TrainingNeed, Turn }
import ./roster { Roster, plan }
import ./samples { day, offer, qualified, shed_work, turn }

// A few people who each hold several qualifications, so that one's seat depends on another's.
fn draw_club(seed: Int) -> Records {
  var rng = random.new(u64(seed)), drawn = Records {}
  engines: List<Text> = ["Jinty", "Manor"]
  for number in 1..=3 {
    for at in 0..=rng.below(2) {
      drawn.turns.push(turn(number, "T{at}", engines[rng.below(2)]))
    }
  }

  for person in 0..4 + rng.below(4) {
    name = "V{person}"
    drawn.volunteers.push(name)
    drawn.shed.push(shed_work(name, Hours(4 * rng.below(5))))
    for number in 1..=3 {
      if rng.below(4) > 0 { drawn.offers.push(offer(name, number)) }
    }

    for engine in engines {
      for grade in Grade.all {
        if rng.below(3) > 0 {
          until = rng.below(150)
          drawn.qualifications.push(qualified(name, grade, engine, -9, until, rng.below(3) == 0))
        } else if rng.below(4) == 0 {
          drawn.training.push(TrainingNeed { name, engine, grade, turns: 1 + rng.below(2) })
        }
      }
    }
  }

  drawn
}

// A club with more instructors, and a few more trainees who each have several short courses.
fn draw_school(seed: Int) -> Records {
  var rng = random.new(u64(seed + 1)), drawn = draw_club(seed)
  for edit held in drawn.qualifications { held.is_instructor = rng.below(4) > 0 }
  for person in 0..2 + rng.below(2) {
    name = "Trainee {person}"
    drawn.volunteers.push(name)
    drawn.shed.push(shed_work(name, Hours(4 * rng.below(5))))
    for number in 1..=3 {
      if rng.below(3) > 0 { drawn.offers.push(offer(name, number)) }
    }

    for engine in ["Jinty", "Manor"] {
      for grade in Grade.all.filter(_ => rng.below(2) == 0) {
        drawn.training.push(TrainingNeed { name, engine, grade, turns: 1 + rng.below(2) })
      }
    }
  }

  rng.shuffle(edit drawn.training)
  drawn
}

fn for_each_club(judge: fn(Records, Roster)) {
  has_more_trainees = each(false, true)
  for seed in 0..1500 {
    drawn = if has_more_trainees { draw_school(seed) } else { draw_club(seed) }
    judge(drawn, plan(drawn, Ledger.new(), Policy { first: day(1), last: day(3) }))
  }
}

// Somebody working a grade on a turn, or else learning it.
data Place { name: Text, duty: Turn, grade: Grade, is_lesson: Bool = false }

// Any one of `places` would meet this need. A lower rank is a greater need.
data Need { rank: (Int, Date), places: List<Place> }

fn rank_of(reason: Reason) -> Int {
  match reason {
    :qualification => 1
    :credit(_) => 2
    :training => 3
    :spare => 4
  }
}

fn offered_turns(drawn: Records, planned: Roster, name: Str) -> List<Turn> {
  planned.crews
    .map(crew => crew.turn)
    .filter(duty => drawn.offers.has(Offer { name, date: duty.date }))
}

fn to_work(drawn: Records, planned: Roster, award: Award) -> Need {
  places = Grade.all.flat_map(grade => {
    offered_turns(drawn, planned, award.name)
      .filter(duty => holds(drawn, award.name, grade, duty))
      .map(duty => Place { name: award.name, duty, grade })
  })

  Need { rank: (rank_of(award.reason), day(0)), places }
}

fn to_keep(drawn: Records, planned: Roster, held: Qualification) -> Need {
  places = offered_turns(drawn, planned, held.name)
    .filter(
      duty => duty.engine == held.engine and 0 <= time.days_between(duty.date, held.until) < 60
    )
    .map(duty => Place { name: held.name, duty, grade: held.grade })
  Need { rank: (rank_of(:qualification), held.until), places }
}

// A lesson on any of their courses will do.
fn to_learn(drawn: Records, planned: Roster, award: Award) -> Need {
  places = drawn.training.filter(course => course.name == award.name).flat_map(course => {
    offered_turns(drawn, planned, award.name)
      .filter(duty => duty.engine == course.engine)
      .map(duty => Place { name: award.name, duty, grade: course.grade, is_lesson: true })
  })

  Need { rank: (rank_of(award.reason), day(0)), places }
}

fn needs_met(drawn: Records, planned: Roster) -> List<Need> {
  var needs = planned.renewals.map(renewal => to_keep(drawn, planned, renewal.held))
  for crew in planned.crews {
    for award in [crew.driver, crew.fireman] {
      if award.reason is :credit(_) { needs.push(to_work(drawn, planned, award)) }
    }

    if crew.trainee is some(trainee) { needs.push(to_learn(drawn, planned, trainee.award)) }
  }

  needs
}

fn needs_left(drawn: Records, planned: Roster) -> List<Need> {
  var needs = planned.at_risk.map(risk => to_keep(drawn, planned, risk.held))
  payers = drawn.volunteers.filter(name => credit_left(drawn, planned.crews, name) >= 8)
  for name in payers { needs.push(to_work(drawn, planned, samples.paying(name, 8))) }
  for course in drawn.training {
    if lessons_had(planned.crews, course) == course.turns { continue }
    reason: Reason = if payers.has(course.name) { :credit(8) } else { :training }
    needs.push(to_learn(drawn, planned, Award { name: course.name, reason }))
  }

  needs
}

fn collide(a: Place, b: Place) -> Bool {
  (a.name == b.name and a.duty.date == b.duty.date)
    or (a.duty == b.duty and a.is_lesson == b.is_lesson and (a.is_lesson or a.grade == b.grade))
}

// Whether these turns' seats from `at` on can all be filled, around the places that are taken.
fn can_crew(drawn: Records, turns: [Turn], at: Size, taken: [Place]) -> Bool {
  duty = turns.get(at / 2) else return true
  grade = Grade.all[at % 2]
  must_teach = taken.any(place => place.is_lesson and place.duty == duty and place.grade == grade)
  drawn.volunteers.any(name => {
    place = Place { name, duty, grade }
    taken.all(other => other == place or not collide(other, place))
      and drawn.offers.has(Offer { name, date: duty.date })
      and holds(drawn, name, grade, duty, must_teach)
      and can_crew(drawn, turns, at + 1, taken + [place])
  })
}

fn is_on_course(place: Place, course: TrainingNeed) -> Bool {
  place.is_lesson
    and (place.name, place.duty.engine, place.grade) == (course.name, course.engine, course.grade)
}

fn overruns_course(drawn: Records, place: Place, taken: [Place]) -> Bool {
  drawn.training.any(course => {
    is_on_course(place, course)
      and taken.count(other => is_on_course(other, course)) == course.turns
  })
}

// Whether some roster that runs the same turns meets all of these needs.
fn can_meet(drawn: Records, running: [Turn], needs: [Need], taken: [Place]) -> Bool {
  need = needs.first() else return true
  need.places.any(place => {
    not taken.any(other => collide(other, place))
      and not overruns_course(drawn, place, taken)
      and can_crew(drawn, running.filter(duty => duty.date == place.duty.date), 0, taken + [place])
      and can_meet(drawn, running, needs[1..], taken + [place])
  })
}

test "a need goes unmet only if no roster could meet it beside the equal and greater ones" {
  set_time_limit(480s)
  for_each_club((drawn, planned) => {
    running = planned.crews.map(crew => crew.turn)
    met = needs_met(drawn, planned)
    expect can_meet(drawn, running, met, [])
    for course in drawn.training { expect lessons_had(planned.crews, course) <= course.turns }
    for unmet in needs_left(drawn, planned) {
      needs = [unmet] + met.filter(need => need.rank <= unmet.rank)
      expect not can_meet(drawn, running, needs.sorted_by(need => need.places.size), [])
    }
  })
}

fn free_turns(planned: Roster, name: Str) -> Int {
  awards = planned.crews.flat_map(crew => everyone(crew))
  awards.count(award => award.name == name and award.reason is not :credit(_))
}

test "no roster could give a spare seat to somebody with two fewer free turns than its holder" {
  set_time_limit(480s)
  for_each_club((drawn, planned) => {
    running = planned.crews.map(crew => crew.turn)
    spares = planned.crews
      .flat_map(crew => Grade.all.map(grade => worker(crew, grade)))
      .filter(award => award.reason == :spare)

    for at, spare in spares {
      others = (spares[..at] + spares[at + 1..]).map(award => to_work(drawn, planned, award))
      for name in drawn.volunteers {
        if free_turns(planned, name) > free_turns(planned, spare.name) - 2 { continue }
        needs = [to_work(drawn, planned, samples.free(name))] + needs_met(drawn, planned) + others
        expect not can_meet(drawn, running, needs.sorted_by(need => need.places.size), [])
      }
    }
  })
}

// Qualifications, as one bit for each row of the records.
type Rows = u64

fn row_bit(row: Size) -> Rows { 1 << row }

// What each way of crewing one day's turns would keep, from seat `at` on.
fn kept_in_a_day(drawn: Records, turns: [Turn], at: Size, busy: [Text]) -> Set<Rows> {
  duty = turns.get(at / 2) else return Set.of([Rows(0)])
  var ways = Set<Rows>()
  for row, held in drawn.qualifications {
    days_left = time.days_between(duty.date, held.until)
    if held.engine != duty.engine or held.grade != Grade.all[at % 2] or days_left < 0 { continue }
    if busy.has(held.name) or not drawn.offers.has(Offer { name: held.name, date: duty.date }) {
      continue
    }

    for rest in kept_in_a_day(drawn, turns, at + 1, busy + [held.name]) {
      ways.add(if days_left < 60 { rest | row_bit(row) } else { rest })
    }
  }

  ways
}

// What each roster that runs these turns would keep.
fn kept_by_each_roster(drawn: Records, running: [Turn]) -> List<Rows> {
  var ways: List<Rows> = [0]
  for turns in running.chunks_by(duty => duty.date) {
    today = kept_in_a_day(drawn, turns, 0, [])
    ways = Set.of(ways.flat_map(earlier => today.map(kept => earlier | kept))).keys()
  }

  ways
}

// The most for each end date in turn. Then the queue decides among the rosters that are left.
fn best_to_keep(drawn: Records, running: [Turn]) -> Set<Qualification> {
  rows = drawn.qualifications
  var ways = kept_by_each_roster(drawn, running), queue = List.filled_by(rows.size, row => row)
  for until in Set.of(rows.map(held => held.until)).keys().sorted() {
    ending = queue.filter(row => rows[row].until == until).sum(row => row_bit(row))
    most = ways.map(way => (way & ending).count_ones()).max()
    ways.retain(way => (way & ending).count_ones() == most)
  }

  var kept = List<Qualification>()
  while queue.find_min_by(row => {
    name = rows[row].name
    turns = kept.count(held => held.name == name)
    (rows[row].until, turns, -credit_left(drawn, [], name).units, name)
  }) is some(front) {
    row = queue.remove(front)
    with_it = ways.filter(way => (way & row_bit(row)) != 0)
    if with_it.is_empty() { continue }
    ways = with_it
    kept.push(rows[row])
  }

  Set.of(kept)
}

test "no roster keeps more qualifications, soonest first, and the queue breaks any tie" {
  set_time_limit(120s)

  // As a club is drawn, few of its qualifications end on the same day.
  end_dates = each(1, 2, 4, 150)
  for seed in 0..1500 {
    var drawn = draw_club(seed)
    for edit held in drawn.qualifications {
      number = time.days_between(day(0), held.until)
      if 3 <= number < 100 { held.until = day(3 + number % end_dates) }
    }

    planned = plan(drawn, Ledger.new(), Policy { first: day(1), last: day(3) })
    expect Set.of(planned.renewals.map(renewal => renewal.held))
      == best_to_keep(drawn, planned.crews.map(crew => crew.turn))
  }
}

test "a small club keeps the most even if that takes a long search" {
  set_time_limit(120s)
  var club = Records {}
  for number, engines in ["MJJ", "M", "JMM", "MJ", "JM", "M", "M", "JJM"] {
    for at, letter in engines.bytes {
      club.turns.push(turn(number + 1, "T{at}", if letter == 'J' { "Jinty" } else { "Manor" }))
    }
  }

  // Hours, days offered, and the last day as driver and fireman on Jinty and then on Manor. Day 0
  // is before the roster.
  people: List<(Int, List<Int>, [Int; 4])> = [
    (1, [1, 2, 3, 5, 7], [30, 31, 0, 31]),
    (2, [1, 2, 3, 6, 7, 8], [0, 32, 30, 30]),
    (2, [3, 8], [32, 32, 31, 32]),
    (3, [1, 8], [30, 0, 32, 0]),
    (7, [2, 5, 6, 7], [30, 30, 31, 31]),
    (5, [1, 2], [32, 30, 31, 32]),
    (10, [3, 5, 8], [31, 30, 30, 0]),
    (2, [2, 7], [31, 31, 31, 30]),
  ]

  for person, (hours, offered, last_days) in people {
    name = "V{person}"
    club.volunteers.push(name)
    club.shed.push(shed_work(name, Hours(hours)))
    club.offers += offered.map(number => offer(name, number))
    for at, until in last_days {
      club.qualifications.push(
        qualified(name, Grade.all[at % 2], ["Jinty", "Manor"][at / 2], until: until)
      )
    }
  }

  planned = plan(club, Ledger.new(), Policy { first: day(1), last: day(8) })
  expect Set.of(planned.renewals.map(renewal => renewal.held))
    == best_to_keep(club, planned.crews.map(crew => crew.turn))
}

test "volunteers who've left don't use up anybody's tries" {
  policy = Policy { first: day(1), last: day(3) }
  left: List<Name> = List.filled_by(50, number => "Former {number}")
  for seed in 0..500 {
    drawn = draw_club(seed)
    with_history = Records {
      ..drawn,
      volunteers: drawn.volunteers + left,
      qualifications: drawn.qualifications + left.map(name => qualified(name, :driver, until: -1)),
    }

    expect planner.propose(with_history, Ledger.new(), policy, reshuffle_tries: 500)
      == planner.propose(drawn, Ledger.new(), policy, reshuffle_tries: 500)
  }
}
