// The records and the ledger, gathered by volunteer.
import time { Date }
import ./crews { Crew, Reason }
import ./ledger { Ledger, hours_left }
import ./policy { Policy }
import ./records { Grade, Hours, Name, Qualification, Records, TrainingNeed, is_sound }

// How far a trainee has got. `rostered` counts the training turns that they've been awarded.
pub data Course { need: TrainingNeed, rostered: Int }

pub data Volunteer {
  name: Name,
  credit: Hours,
  qualifications: List<Qualification> = [],
  courses: List<Course> = [],
  free_days: Set<Date> = Set(),  // Days in this roster that they've offered, and have no turn on.
  turns: Int = 0,                // How many they have in this roster.
  unpaid_turns: Int = 0,         // How many of those cost them nothing.
  latest_turn: Date? = none,     // Turns after this roster's last day don't count.
}

// Returns everyone in order of name. The records and the ledger may only name volunteers.
pub fn gather(records: Records, ledger: Ledger, policy: Policy) -> List<Volunteer> {
  claim if is_sound(records) {
    result.map(volunteer => volunteer.name) == records.volunteers.sorted()
  }

  claim every volunteer in result {
    volunteer.credit == hours_left(ledger.crews, records, volunteer.name)
  }

  var people = Map.of(records.volunteers.sorted(), name => (name, Volunteer { name, credit: 0 }))

  for held in records.qualifications { people[held.name].qualifications.push(held) }
  for need in records.training { people[need.name].courses.push(progress(need, ledger)) }

  for offer in records.offers {
    if policy.includes(offer.date) { people[offer.name].free_days.add(offer.date) }
  }

  for crew in ledger.crews {
    date = crew.turn.date
    if date > policy.last { continue }
    for award in crew.awards() {
      edit person = people[award.name]
      _ = person.free_days.swap_remove(date)
      if policy.includes(date) { person.count_turns(award.reason, 1) }
      person.latest_turn = max(date, person.latest_turn else date)
    }
  }

  var gathered = people.values()
  for edit person in gathered { person.credit = ledger.balance(person.name, records) }
  gathered
}

pub fn has_lessons_left(
  name: Name,
  engine: Name,
  grade: Grade,
  records: Records,
  ledger: Ledger,
) -> Bool {
  records.training.any(need => {
    need.name == name
      and need.engine == engine
      and need.grade == grade
      and not progress(need, ledger).is_finished()
  })
}

fn progress(need: TrainingNeed, ledger: Ledger) -> Course {
  Course { need, rostered: ledger.crews.count(crew => is_lesson(crew, need)) }
}

fn is_lesson(crew: Crew, need: TrainingNeed) -> Bool {
  crew.trainee is some(trainee)
    and trainee.award.name == need.name
    and trainee.grade == need.grade
    and crew.turn.engine == need.engine
}

pub fn Course.is_finished(self) -> Bool { @rostered >= @need.turns }

internal fn Volunteer.count_turns(edit self, reason: Reason, change: Int) {
  @turns += change
  if reason is not :credit(_) { @unpaid_turns += change }
}

// A sort key that puts first those who've waited longest for a turn.
internal fn Volunteer.wait_rank(self) -> Int {
  if @latest_turn is some(date) { date.day_number() } else { Int.min_value() }
}
