// Drawn railways seldom need an appeal, so these tests give a seat to the wrong person on purpose.
import ../records { TrainingNeed }
import ../samples { day, offer, qualified, shed_work, turn }
import ../terms { usual_terms }

const ann = 0
const bob = 1
const cy = 2
const fay = 3

// Ann, Bob and Cy can drive the one turn, and pay for it. Fay fires.
fn railway() -> Records {
  var records = Records { turns: [turn(1, "Early")] }
  for name in ["Ann", "Bob", "Cy", "Fay"] {
    records.volunteers.push(name)
    records.offers.push(offer(name, 1))
    records.qualifications.push(qualified(name, if name == "Fay" { :fireman } else { :driver }))
    records.shed.push(shed_work(name, 8))
  }

  records
}

fn planner_for(records: Records) -> Planner {
  Planner.new(records, Ledger.new(), Policy { first: day(1), last: day(30) }, reshuffle_tries: 0)
}

// From the least need to the greatest.
type Need = spare | training | credit | lapses_later | lapses_sooner

fn Planner.ask(edit self, person: Person, need: Need) -> RequestId {
  held = @board.people[person].qualifications[0]
  seats = @crew_seats(person)
  match need {
    :spare => @request(person, :work, :spare, seats)
    :training => @request(person, :work, :training, seats)
    :credit => @request(person, :work, :credit(8), seats)
    :lapses_later =>
      @request(person, :keep(Qualification { ..held, until: day(21) }), :qualification, seats)
    :lapses_sooner =>
      @request(person, :keep(Qualification { ..held, until: day(20) }), :qualification, seats)
  }
}

fn Planner.seat(edit self, person: Person, need: Need) {
  id = @ask(person, need)
  @serve([id], @share_of_tries())
}

fn Planner.only_crew(self) -> Crew { crews_on(@board, usual_terms)[0] }

test "an appeal wins a seat exactly if its need is greater, and only the winner pays" {
  (holder, appellant) = each((ann, bob), (bob, ann))
  held_for = each(Need.all)
  wanted_for = each(Need.all)
  var planner = planner_for(railway())
  planner.seat(fay, :spare)
  planner.seat(holder, held_for)
  _ = planner.ask(appellant, wanted_for)

  wins = Int(wanted_for) > Int(held_for)
  expect planner.uphold_an_appeal() == wins
  expect not planner.uphold_an_appeal()

  (winner, loser, need) = if wins {
    (appellant, holder, wanted_for)
  } else {
    (holder, appellant, held_for)
  }

  expect planner.only_crew().driver.name == planner.board.people[winner].name
  expect planner.board.people[winner].credit == if need == :credit { 0 } else { 8 }
  expect planner.board.people[winner].turns == 1
  expect planner.board.people[loser] == planner_for(railway()).board.people[loser]
  expect planner.board.turns_held
    == planner.board.requests.map(request => if request.person == loser { 0 } else { 1 })
}

fn Planner.hear_appeals(edit self) -> Crew {
  while @uphold_an_appeal() {}
  @only_crew()
}

test "of two equal needs, an appeal goes to whoever is ahead in the queue" {
  var records = railway()
  keener = each("Bob", "Cy")
  records.shed.push(shed_work(keener, 1, "ash pit"))
  var planner = planner_for(records)
  planner.seat(fay, :spare)
  planner.seat(ann, :spare)
  for person in [bob, cy] { _ = planner.ask(person, :credit) }
  expect planner.hear_appeals().driver.name == keener
}

// Ann drives, and Fay can teach Bob to fire. His course has one turn.
fn crewed_for_a_lesson() -> Planner {
  var records = railway()
  records.qualifications[fay].is_instructor = true
  records.training.push(TrainingNeed { name: "Bob", engine: "Jinty", grade: :fireman, turns: 1 })
  var planner = planner_for(records)
  planner.seat(fay, :spare)
  planner.seat(ann, :spare)
  planner
}

test "an appeal fills an empty trainee's seat, and a trainee who can pay does" {
  var planner = crewed_for_a_lesson()
  _ = planner.training_requests(bob, :training)
  _ = planner.training_requests(bob, :credit(8))
  expect planner.hear_appeals().trainee?.award == samples.paying("Bob", 8)
  expect planner.board.people[bob].credit == 0
    and planner.board.people[bob].courses[0].rostered == 1
}

test "a trainee who can pay does so even for the last turn of their course" {
  var planner = crewed_for_a_lesson()
  free_lesson = planner.training_requests(bob, :training)
  planner.serve(free_lesson, planner.share_of_tries())
  _ = planner.training_requests(bob, :credit(8))
  expect planner.hear_appeals().trainee?.award == samples.paying("Bob", 8)
  expect planner.board.people[bob].credit == 0
    and planner.board.people[bob].courses[0].rostered == 1
}

test "a trainee's appeal doesn't keep the instructor in a seat that a lapsing qualification needs" {
  var records = railway()
  records.qualifications[ann].is_instructor = true
  records.training.push(TrainingNeed { name: "Bob", engine: "Jinty", grade: :driver, turns: 1 })
  var planner = planner_for(records)
  planner.seat(fay, :spare)
  planner.seat(ann, :spare)
  _ = planner.training_requests(bob, :credit(8))
  _ = planner.ask(cy, :lapses_later)
  crew = planner.hear_appeals()
  expect crew.driver.name == "Cy" and crew.trainee is none
}
