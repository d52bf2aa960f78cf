// What the roster clerk supplies, and the check that it makes sense.
import csv { Csv }
import time { Date }
import unicode { name_key }

pub type Name = Text where not it.is_blank(), "can't be blank"

// Shed credit is counted in hours of shed work.
pub type Hours = Decimal(2)
pub type HoursInDay = Hours where 0 <= it <= 24

pub type Grade = driver | fireman

// A duty for one crew. Its date and its name identify it.
pub data Turn { date: Date, name: Name, engine: Name }

// A day on which a volunteer has offered to work.
pub data Offer is Csv { name: Name, date: Date }

// Lets a volunteer work one grade on one engine. Both dates are included.
pub data Qualification {
  name: Name,
  engine: Name,
  grade: Grade,
  from: Date,
  until: Date,
  is_instructor: Bool = false,
}

// `turns` is the length of the whole course, including the turns that are already published.
pub data TrainingNeed is Csv { name: Name, engine: Name, grade: Grade, turns: Size }

pub data ShedWork is Csv { name: Name, date: Date, hours: HoursInDay, job: Text }

pub data Records {
  volunteers: List<Name> = [],
  turns: List<Turn> = [],  // On a day that's short of people, earlier ones are crewed first.
  offers: List<Offer> = [],
  qualifications: List<Qualification> = [],
  training: List<TrainingNeed> = [],
  shed: List<ShedWork> = [],
  engines: List<Name>? = none,  // If there's a list, even an empty one, no other may be named.
}

// An engine's name, as one of the sheets has it.
pub data Spelling { engine: Name, sheet: Text }

Spelling is Shown {
  fn text(self) -> Text { "{@engine} in {@sheet}" }
}

pub type Mistake =
  | repeated_volunteer(Text)
  | unknown_volunteer(name: Text, list: Text)
  | repeated_engine(Text)
  | unknown_engine(Spelling)
  | two_spellings(first: Spelling, second: Spelling)
  | repeated_turn(Turn)
  | repeated_qualification(Qualification)
  | ends_before_start(Qualification)
  | repeated_training(TrainingNeed)
  | repeated_shed_work(ShedWork)

Mistake is Shown {
  fn text(self) -> Text {
    match self {
      :repeated_volunteer(name) => "{name} is listed twice as a volunteer"
      :unknown_volunteer(name, list) => "{name} is in the {list}, but isn't listed as a volunteer"
      :repeated_engine(engine) => "{engine} is listed twice in engines.csv"
      :unknown_engine(spelling) =>
        "{spelling.engine} is in {spelling.sheet}, but isn't listed in engines.csv"
      :two_spellings(first, second) => "one engine is spelled {first}, and {second}"
      :repeated_turn(turn) => "there are two turns called {turn.name} on {turn.date}"
      :repeated_qualification(held) =>
        "{held.name} has two qualifications as {held.grade.name} on {held.engine}"
      :ends_before_start(held) =>
        "{held.name}'s qualification as {held.grade.name} on {held.engine} ends before it starts"
      :repeated_training(need) =>
        "{need.name} has two training needs as {need.grade.name} on {need.engine}"
      :repeated_shed_work(work) => "{work.name}'s shed work on {work.date} lists {work.job} twice"
    }
  }
}

// Fails with the first mistake that it finds. A misspelled name could put one person on two turns
// in a day, and a row of shed work that was entered twice would be spent twice.
pub fn Records.check(self) fails Mistake {
  claim succeeds == is_sound(self)

  if first_repeat(@volunteers, name => name_key(name)) is some(name) {
    fail Mistake.repeated_volunteer(name)
  }

  known = Set.of(@volunteers)
  for offer in @offers { check_known(known, offer.name, "availability") }
  for held in @qualifications { check_known(known, held.name, "qualifications") }
  for need in @training { check_known(known, need.name, "training needs") }
  for work in @shed { check_known(known, work.name, "shed work") }

  @check_engines()

  if first_repeat(@turns, turn => (turn.date, name_key(turn.name))) is some(turn) {
    fail Mistake.repeated_turn(turn)
  }

  if first_repeat(@qualifications, held => (held.name, name_key(held.engine), held.grade))
      is some(held) {
    fail Mistake.repeated_qualification(held)
  }

  if @qualifications.first_where(held => held.until < held.from) is some(held) {
    fail Mistake.ends_before_start(held)
  }

  if first_repeat(@training, need => (need.name, name_key(need.engine), need.grade)) is some(need) {
    fail Mistake.repeated_training(need)
  }

  if first_repeat(@shed, work => (work.name, work.date, name_key(work.job))) is some(work) {
    fail Mistake.repeated_shed_work(work)
  }

  prove names_only_volunteers(self)
}

fn check_known(known: Set<Name>, name: Name, list: Str) {
  if not known.has(name) { fail Mistake.unknown_volunteer(name, list) }
}

fn Records.check_engines(self) {
  claim succeeds == (spells_engines_alike(self) and keeps_to_engine_list(self))

  spellings = @engine_spellings()
  check_spelled_alike(spellings)
  if @engines is some(listed) { check_listed(spellings, listed) }
}

fn Records.engine_spellings(self) -> List<Spelling> {
  claim result.map(spelling => spelling.engine) == engines_in_use(self)

  @turns.map(turn => Spelling { engine: turn.engine, sheet: "turns.csv" })
    + @qualifications.map(held => Spelling { engine: held.engine, sheet: "qualifications.csv" })
    + @training.map(need => Spelling { engine: need.engine, sheet: "training.csv" })
}

// Engines are matched exactly, so a second spelling would keep its holders from their turns.
fn check_spelled_alike(spellings: [Spelling]) {
  claim succeeds == every one in spellings {
    every other in spellings { is_same_or_unlike(one.engine, other.engine) }
  }

  var firsts = Map<Text, Spelling>()
  for at, spelling in spellings {
    invariant every key, kept in firsts { spellings.has(kept) and name_key(kept.engine) == key }
    invariant every seen in spellings[..at] {
      firsts.get(name_key(seen.engine))?.engine == seen.engine
    }

    first = firsts.get_or_insert(name_key(spelling.engine), spelling)
    if first.engine != spelling.engine { fail Mistake.two_spellings(first, spelling) }
  }
}

fn check_listed(spellings: [Spelling], listed: [Name]) {
  claim succeeds
    == (listed.all_distinct(engine => name_key(engine))
      and every spelling in spellings { listed.has(spelling.engine) })

  if first_repeat(listed, engine => name_key(engine)) is some(engine) {
    fail Mistake.repeated_engine(engine)
  }

  known = Set.of(listed)
  for spelling in spellings {
    if not known.has(spelling.engine) { fail Mistake.unknown_engine(spelling) }
  }
}

// Returns the first row whose key an earlier row has.
fn first_repeat<T: Copy + Owned, K: Key + Copy + Owned>(rows: [T], key_of: fn(T) -> K) -> T? {
  claim (result is none) == every later in 0..rows.size {
    every earlier in 0..later { key_of(rows[earlier]) != key_of(rows[later]) }
  }

  var seen = Set<K>()
  for row in rows {
    if not seen.add(key_of(row)) { return row }
  }

  none
}

pub fn Records.earned(self, name: Str) -> Hours {
  @shed.sum(work => if work.name == name { work.hours } else { 0 })
}

// What `check` asks of the records, as the claims state it.

pub spec fn is_sound(records: Records) -> Bool {
  names_only_volunteers(records)
    and spells_engines_alike(records)
    and keeps_to_engine_list(records)
    and (every held in records.qualifications { held.from <= held.until })
    and records.volunteers.all_distinct(name => name_key(name))
    and records.turns.all_distinct(turn => (turn.date, name_key(turn.name)))
    and records.qualifications.all_distinct(held => (held.name, name_key(held.engine), held.grade))
    and records.training.all_distinct(need => (need.name, name_key(need.engine), need.grade))
    and records.shed.all_distinct(work => (work.name, work.date, name_key(work.job)))
}

spec fn names_only_volunteers(records: Records) -> Bool {
  (every offer in records.offers { records.volunteers.has(offer.name) })
    and (every held in records.qualifications { records.volunteers.has(held.name) })
    and (every need in records.training { records.volunteers.has(need.name) })
    and (every work in records.shed { records.volunteers.has(work.name) })
}

spec fn spells_engines_alike(records: Records) -> Bool {
  every one in engines_in_use(records) {
    every other in engines_in_use(records) { is_same_or_unlike(one, other) }
  }
}

spec fn keeps_to_engine_list(records: Records) -> Bool {
  listed = records.engines else return true
  listed.all_distinct(engine => name_key(engine))
    and every engine in engines_in_use(records) { listed.has(engine) }
}

spec fn engines_in_use(records: Records) -> [Name] {
  records.turns.map(turn => turn.engine)
    + records.qualifications.map(held => held.engine)
    + records.training.map(need => need.engine)
}

// Two names are spelled just the same, or differ in more than their capitals.
pub spec fn is_same_or_unlike(a: Str, b: Str) -> Bool { a == b or name_key(a) != name_key(b) }
