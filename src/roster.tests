import ./records { Hours, Offer, Qualification, TrainingNeed }
import ./samples { crew, day, offer, qualified, shed_work, turn }

// Railways to plan. A helper that only one subject needs is at the top of that subject's tests.

fn june() -> Policy { Policy { first: day(1), last: day(30) } }

// A railway whose volunteers are those with these qualifications, and can come on every running
// day.
fn railway(turns: [Turn], qualifications: [Qualification]) -> Records {
  var records = Records { turns: copy turns, qualifications: copy qualifications }
  for held in qualifications { records.volunteers.push_unique(held.name) }
  for name in records.volunteers {
    for running in turns {
      records.offers.push_unique(Offer { name, date: running.date })
    }
  }

  records
}

// Ann and Bob compete to drive one turn on each of these days, and Fay always fires.
fn two_drivers(days: [Int]) -> Records {
  railway(days.map(number => turn(number, "Early")), [
    qualified("Ann", :driver),
    qualified("Bob", :driver),
    qualified("Fay", :fireman),
  ])
}

// As `two_drivers`, with the last days of their qualifications.
fn lapsing(days: [Int], ann_until: Int, bob_until: Int) -> Records {
  var records = two_drivers(days)
  records.qualifications[0].until = day(ann_until)
  records.qualifications[1].until = day(bob_until)
  records
}

fn branch_and_diner(qualifications: [Qualification], firemen_teach: Bool = false) -> Records {
  railway(
    [turn(5, "Branch"), turn(5, "Diner", "Manor")],
    qualifications + [
      qualified("Fay", :fireman, is_instructor: firemen_teach),
      qualified("Gus", :fireman, "Manor", is_instructor: firemen_teach),
    ],
  )
}

// Takes back the offers of these people on these days.
fn without_offers(take records: Records, away: [(Str, Int)]) -> Records {
  for (name, number) in away { records.offers.retain(each => each != offer(name, number)) }
  records
}

// What their rosters say.

fn drivers(records: Records, earlier: Ledger = Ledger.new(), policy: Policy = june()) -> Text {
  plan(records, earlier, policy).crews.map(each => each.driver.name).join(" ")
}

fn risks(records: Records, earlier: Ledger = Ledger.new()) -> Text {
  at_risk = plan(records, earlier, june()).at_risk
  at_risk.map(risk => "{risk.held.name} {risk.obstacle.name}").join(", ")
}

fn spent(records: Records, name: Str, policy: Policy = june()) -> Hours {
  plan(records, Ledger.new(), policy).ledger.spent(name)
}

fn orders<T: Copy + Owned>(rows: [T]) -> List<List<T>> {
  if rows.is_empty() { return [[]] }
  var found = List<List<T>>()
  for at, row in rows {
    for rest in orders(rows[..at] + rows[at + 1..]) { found.push([row] + rest) }
  }

  found
}

// Each seat of June's roster with its reason, and then each qualification that's at risk. That has
// to be the same in any order of the qualifications and the courses.
fn outcome(records: Records) -> List<Text> {
  var outcomes = Set<List<Text>>()
  for qualifications in orders(records.qualifications) {
    for training in orders(records.training) {
      planned = plan(Records { ..records, qualifications, training }, Ledger.new(), june())
      seats = planned.crews.map(each => {
        each.awards().map(award => "{award.name} {award.reason}").join(", ")
      })

      outcomes.add(
        seats + planned.at_risk.map(risk => {
          "at risk: {risk.held.name} {risk.held.engine} {risk.held.grade}"
        })
      )
    }
  }

  expect outcomes.size == 1
  outcomes.keys()[0]
}

// Crews and spare seats.

test "empty records make an empty roster" { expect drivers(Records {}) == "" }

test "a turn has no crew unless both seats can be filled" {
  records = without_offers(two_drivers([1, 2]), [("Fay", 1)])
  roster = plan(records, Ledger.new(), june())
  expect roster.uncrewed == [turn(1, "Early")] and roster.crews.size == 1
}

test "spare seats are shared evenly, in date order, within the roster's days" {
  expect drivers(two_drivers([30, 2, 0, 1, 31, 3])) == "Ann Bob Ann Bob"
}

test "a spare seat goes to whoever has waited longest, and then to more shed work" {
  records = Records { ..two_drivers([1]), shed: [shed_work("Bob", 1)] }
  expect drivers(records) == "Bob"
  history = [crew(turn(-9, "Early"), "Ann", "Fay"), crew(turn(-2, "Early"), "Bob", "Fay")]
  expect drivers(records, Ledger.restore(history)) == "Ann"
}

test "people move along a chain of days, so that everyone gets a turn" {
  records = railway(
    [turn(1, "Early"), turn(2, "Early"), turn(3, "Early")],
    [
      qualified("Ann", :driver),
      qualified("Bob", :driver),
      qualified("Cy", :driver),
      qualified("Fay", :fireman),
    ],
  )

  away = [("Ann", 3), ("Bob", 1), ("Cy", 2), ("Cy", 3)]
  expect drivers(without_offers(records, away)) == "Cy Ann Bob"
}

test "nobody has a second spare seat that somebody with none could take" {
  var records = railway(
    [turn(1, "Early"), turn(1, "Late", "Manor"), turn(3, "Early")],
    [
      qualified("Ann", :fireman),
      qualified("Ann", :driver, "Manor"),
      qualified("Bob", :driver),
      qualified("Bob", :driver, "Manor"),
      qualified("Cy", :driver),
      qualified("Di", :fireman, "Manor"),
      qualified("Ed", :fireman),
    ],
  )

  records.shed = [shed_work("Ann", 8), shed_work("Ed", 4)]
  roster = plan(without_offers(records, [("Cy", 3)]), Ledger.new(), june())
  expect roster.volunteers.map(volunteer => volunteer.unpaid_turns) == [1, 1, 1, 1, 1]
}

// Keeping qualifications.

test "the qualification that lapses soonest comes first, and the other is reported" {
  expect drivers(lapsing([1], 1000, 20)) == "Bob" and risks(lapsing([1], 1000, 20)) == ""
  expect drivers(lapsing([1], 21, 20)) == "Bob" and risks(lapsing([1], 21, 20)) == "Ann no_seat"
}

test "a turn keeps a qualification only in its last 60 days" {
  expect drivers(lapsing([1], 1000, 60)) == "Bob"
  expect drivers(lapsing([1], 1000, 61)) == "Ann" and risks(lapsing([1], 1000, 61)) == "Bob no_turn"
  expect risks(lapsing([1], 1000, 89)) == "Bob no_turn" and risks(lapsing([1], 1000, 90)) == ""

  forever = Policy { ..june(), notice_days: Int.max_value() }
  expect drivers(lapsing([1], 1000, 999), policy: forever) == "Bob"
}

test "each risk says what stood in the way" {
  records = without_offers(lapsing([1], 20, 0), [("Ann", 1)])
  expect risks(records) == "Bob lapsed, Ann unavailable"
}

test "a train isn't left without a driver so that somebody can fire" {
  records = railway(
    [turn(1, "Early")],
    [qualified("Ann", :driver), qualified("Ann", :fireman, until: 5), qualified("Fay", :fireman)],
  )

  expect drivers(records) == "Ann" and risks(records) == "Ann no_seat"
}

test "somebody who could come on either day makes way for somebody who can't" {
  records = without_offers(lapsing([1, 2], 10, 20), [("Bob", 2)])
  expect drivers(records) == "Bob Ann" and risks(records) == ""
}

test "a later lapse gives way even if somebody has to change days to make the room" {
  var records = railway(
    [turn(1, "Early"), turn(2, "Early")],
    [
      qualified("Ann", :driver, until: 30),
      qualified("Bob", :driver, until: 10),
      qualified("Cy", :driver, until: 20),
      qualified("Fay", :fireman),
    ],
  )

  records = without_offers(records, [("Ann", 2), ("Cy", 1)])
  expect drivers(records) == "Bob Cy" and risks(records) == "Ann no_seat"
}

test "every qualification is kept, even if several people have to change seats at once" {
  records = railway(
    [turn(2, "Early"), turn(3, "Early"), turn(4, "Early")],
    [
      qualified("Ann", :driver, until: 51),
      qualified("Ann", :fireman, until: 51),
      qualified("Bob", :fireman, until: 62),
      qualified("Cy", :driver, until: 7),
      qualified("Di", :driver, until: 8),
      qualified("Di", :fireman, until: 8),
      qualified("Ed", :fireman),
    ],
  )

  away = [("Ann", 4), ("Bob", 2), ("Bob", 3), ("Cy", 3), ("Di", 2), ("Ed", 3), ("Ed", 4)]
  expect risks(without_offers(records, away)) == ""
}

test "somebody with two lapsing qualifications keeps the one that costs nobody else theirs" {
  records = railway(
    [turn(5, "Branch")],
    [
      qualified("Ann", :driver, until: 30),
      qualified("Ann", :fireman, until: 30),
      qualified("Bob", :driver, until: 30),
      qualified("Fay", :fireman),
    ],
  )

  expect outcome(records) == ["Bob qualification, Ann qualification", "at risk: Ann Jinty driver"]
}

test "somebody who's lapsing on two engines takes the one that nobody else needs" {
  records = branch_and_diner([
    qualified("Ann", :driver, until: 30),
    qualified("Ann", :driver, "Manor", until: 30),
    qualified("Bob", :driver, until: 30),
    qualified("Cy", :driver, "Manor"),
  ])

  expect outcome(records)
    == ["Bob qualification, Fay spare", "Ann qualification, Gus spare", "at risk: Ann Jinty driver"]
}

test "a tie doesn't go by name if that would let two qualifications lapse in place of one" {
  name = each("Ann", "Zoe")
  records = branch_and_diner([
    qualified(name, :driver, until: 30),
    qualified("Bob", :driver, until: 30),
    qualified("Cy", :fireman, until: 30),
    qualified(name, :driver, "Manor"),
    qualified("Cy", :driver, "Manor"),
  ])

  expect outcome(records) == [
    "Bob qualification, Cy qualification",
    "{name} spare, Gus spare",
    "at risk: {name} Jinty driver",
  ]
}

// Shed credit.

test "the most credit wins a turn, and only the winner pays" {
  records = Records { ..two_drivers([1]), shed: [shed_work("Ann", 8), shed_work("Bob", 9)] }
  expect drivers(records) == "Bob" and spent(records, "Bob") == 8 and spent(records, "Ann") == 0
}

test "the longest wait wins a paid turn only if the credit is equal" {
  earlier = Ledger.restore([crew(turn(-2, "Early"), "Ann", "Fay")])
  var records = Records { ..two_drivers([1]), shed: [shed_work("Ann", 8), shed_work("Bob", 8)] }
  expect drivers(records, earlier) == "Bob"
  records.shed.push(shed_work("Ann", 0.01, "ash pit"))
  expect drivers(records, earlier) == "Ann"
}

test "everyone who can pay has one turn before anybody has two" {
  records = Records { ..two_drivers([1, 2]), shed: [shed_work("Ann", 8), shed_work("Bob", 24)] }
  expect drivers(records) == "Bob Ann"
}

test "credit buys turns until it runs out, on top of an even share of the spare seats" {
  records = Records { ..two_drivers([1, 2, 3, 4, 5, 6]), shed: [shed_work("Bob", 23.99)] }
  expect drivers(records) == "Bob Bob Ann Bob Ann Bob" and spent(records, "Bob") == 16
  expect spent(records, "Bob", Policy { ..june(), price: 4.5 }) == 22.5
}

test "credit buys a second turn, even if the first has to move to make room" {
  var records = railway(
    [turn(1, "Early", "Manor"), turn(3, "Early", "Manor"), turn(3, "Late")],
    [
      qualified("Ann", :fireman),
      qualified("Ann", :driver, "Manor"),
      qualified("Bob", :fireman, "Manor"),
      qualified("Cy", :driver),
      qualified("Di", :driver, "Manor", until: 16),
      qualified("Ed", :fireman),
    ],
  )

  records.shed = [shed_work("Ann", 16)]
  expect spent(records, "Ann") == 16 and risks(records) == ""
}

test "a lapsing qualification beats any credit, and its turn is free" {
  records = Records { ..lapsing([1], 1000, 9), shed: [shed_work("Ann", 24), shed_work("Bob", 8)] }
  expect drivers(records) == "Bob" and spent(records, "Bob") == 0 and spent(records, "Ann") == 0
}

test "credit that one roster spent can't be spent by the next" {
  records = Records { ..two_drivers([1, 31]), shed: [shed_work("Bob", 8)] }
  earlier = plan(records, Ledger.new(), june()).ledger
  july = plan(records, earlier, Policy { first: day(31), last: day(61) })
  expect july.crews[0].driver.name == "Ann" and july.ledger.spent("Bob") == 8
}

test "nobody pays for a turn that has no crew" {
  records = Records { ..two_drivers([1]), shed: [shed_work("Bob", 8)] }
  expect spent(without_offers(records, [("Fay", 1)]), "Bob") == 0
}

// Trainees.

// Tom is learning to drive the Jinty, and Bob can teach him.
fn with_learner(take records: Records, turns: Size) -> Records {
  records.qualifications[1].is_instructor = true
  records.volunteers.push("Tom")
  records.training.push(TrainingNeed { name: "Tom", engine: "Jinty", grade: :driver, turns })
  for running in records.turns {
    records.offers.push(Offer { name: "Tom", date: running.date })
  }

  records
}

fn lessons(records: Records, earlier: Ledger = Ledger.new()) -> List<Text> {
  plan(records, earlier, june()).crews
    .filter_map(each => { "{(try each.trainee).award.name} with {each.driver.name}" })
}

test "a trainee brings in an instructor, for as many turns as the course has left" {
  records = with_learner(two_drivers([1, 2, 3]), turns: 2)
  expect lessons(records) == ["Tom with Bob", "Tom with Bob"] and drivers(records) == "Bob Bob Ann"

  past = samples.with_trainee(crew(turn(-1, "Early"), "Bob", "Fay"), "Tom", :driver)
  expect lessons(records, Ledger.restore([past])) == ["Tom with Bob"]
  expect plan(records, Ledger.restore([past]), june()).volunteers[3].courses[0].rostered == 2
}

test "a trainee stays behind if there's no instructor, and pays nothing" {
  var records = Records { ..with_learner(two_drivers([1]), turns: 1), shed: [shed_work("Tom", 8)] }
  records.qualifications[1].is_instructor = false
  expect lessons(records).is_empty() and spent(records, "Tom") == 0
}

test "a trainee and a driver who can't teach are ranked by their credit" {
  var records = Records { ..with_learner(two_drivers([1]), turns: 1), shed: [shed_work("Ann", 8)] }
  expect drivers(records) == "Ann" and lessons(records).is_empty()
  records.shed.push(shed_work("Tom", 9))
  expect lessons(records) == ["Tom with Bob"] and spent(records, "Tom") == 8
}

test "a trainee's credit goes on a lesson before an ordinary turn" {
  var records = Records { ..with_learner(two_drivers([1]), turns: 1), shed: [shed_work("Tom", 8)] }
  records.qualifications.push(qualified("Tom", :fireman))
  expect lessons(records) == ["Tom with Bob"] and spent(records, "Tom") == 8
}

test "a trainee can't displace a lapsing qualification, but can move it to another day" {
  var records = with_learner(lapsing([1, 2], 9, 1000), turns: 2)
  records = without_offers(records, [("Bob", 2)])
  expect drivers(records) == "Bob Ann" and lessons(records) == ["Tom with Bob"]
  records = without_offers(records, [("Ann", 2)])
  expect drivers(records) == "Ann" and lessons(records).is_empty()
}

test "a trainee moves to their other course, so that somebody else's credit buys a lesson" {
  var records = branch_and_diner(
    [qualified("Ann", :driver), qualified("Cy", :driver, "Manor")],
    firemen_teach: true,
  )
  for (name, engine) in [("Tom", "Jinty"), ("Tom", "Manor"), ("Uma", "Jinty"), ("Vic", "Manor")] {
    records.volunteers.push_unique(name)
    records.offers.push_unique(offer(name, 5))
    records.training.push(TrainingNeed { name, engine, grade: :fireman, turns: 6 })
  }

  records.shed = [shed_work("Tom", 8), shed_work("Uma", 8)]
  expect outcome(records)
    == ["Ann spare, Fay spare, Uma credit(8.00)", "Cy spare, Gus spare, Tom credit(8.00)"]
}

// Reserves.

test "reserves who are at risk come first, and then those with more credit" {
  var records = lapsing([1], 5, 1000)
  for name in ["Cy", "Di", "Ed"] {
    records.volunteers.push(name)
    records.offers.push(offer(name, 1))
  }

  records.qualifications += [
    qualified("Cy", :driver),
    qualified("Di", :driver, until: 20),
    qualified("Ed", :driver, until: 10),
  ]

  records.shed = [shed_work("Cy", 24), shed_work("Di", 1)]
  roster = plan(records, Ledger.new(), june())
  expect roster.reserves(turn(1, "Early"), :driver).map(each => each.name)
    == ["Ed", "Di", "Cy", "Bob"]
  expect roster.reserves(turn(1, "Early"), :fireman).is_empty()
}

// Turns that are already published.

test "a published crew stays, counts toward its share, and takes up its day" {
  var records = two_drivers([1, 2])
  records.turns.push(turn(2, "Late"))
  roster = plan(records, Ledger.restore([crew(turn(2, "Early"), "Ann", "Fay")]), june())
  expect roster.crews.map(each => each.driver.name) == ["Bob", "Ann"]
  expect roster.uncrewed == [turn(2, "Late")]
}

test "a published crew that the records no longer allow is refused" {
  var records = two_drivers([2])
  earlier = plan(records, Ledger.new(), june()).ledger
  records.qualifications[0].until = day(1)
  expect plan(records, earlier, june()) fails Refusal { objection: :fault(:unqualified(..)), .. }
  expect drivers(records, earlier, Policy { first: day(3), last: day(30) }) == ""
}

test "renaming a volunteer can't hide what they've spent" {
  earlier = Ledger.restore([crew(turn(-9, "Early"), "Anne", "Fay")])
  expect plan(two_drivers([1]), earlier, june()) fails Mistake.unknown_volunteer(..)
}

test "a turn on an earlier roster keeps a qualification, and the clerk is reminded to renew it" {
  earlier = Ledger.restore([crew(turn(-3, "Early"), "Bob", "Fay")])
  roster = plan(lapsing([1], 1000, 20), earlier, june())
  expect roster.crews[0].driver.name == "Ann" and roster.at_risk.is_empty()
  expect roster.renewals.map(renewal => renewal.turn) == [turn(-3, "Early")]
}

test "a turn that's published far ahead doesn't bring its reminder forward" {
  ahead = Ledger.restore([crew(turn(95, "Early"), "Bob", "Fay")])
  expect plan(lapsing([1, 95], 1000, 100), ahead, june()).renewals.is_empty()
}

test "a later turn that can no longer be worked doesn't keep a qualification" {
  var records = lapsing([1, 35], 1000, 40)
  ahead = Ledger.restore([crew(turn(35, "Early"), "Bob", "Fay")])
  expect drivers(records, ahead) == "Ann" and risks(records, ahead) == ""

  match each(0, 1, 2) {
    0 => records.turns = [turn(1, "Early")]
    1 => records = without_offers(records, [("Bob", 35)])
    else => records = without_offers(records, [("Fay", 35)])
  }

  expect drivers(records, ahead) == "Bob"
  expect risks(without_offers(records, [("Bob", 1)]), ahead) == "Bob unavailable"
}

// Turns that are signed off.

test "an awarded turn doesn't extend a qualification" {
  expect drivers(lapsing([1, 2, 3, 4], 1000, 1)) == "Bob Ann Ann Ann"
}

test "a signed-off turn's renewal lets its holder work past the sheet's date" {
  worked = samples.renewing_driver(crew(turn(-1, "Early"), "Ann", "Fay"), 0, 300)
  expect drivers(lapsing([1], 0, 0), Ledger.restore([worked])) == "Ann"
}

test "a signed-off turn keeps nothing further, though it's in the notice of the new date" {
  worked = samples.renewing_driver(crew(turn(-1, "Early"), "Ann", "Fay"), 0, 30)
  planned = plan(lapsing([], each(0, 30), 1000), Ledger.restore([worked]), june())
  expect planned.at_risk.map(risk => risk.held.until) == [day(30)] and planned.renewals.is_empty()
}

test "a signed-off turn has no reserves, and isn't a seat that its own driver missed" {
  worked = samples.renewing_driver(crew(turn(1, "Early"), "Ann", "Fay"), 1, 30)
  planned = plan(lapsing([1], 1, 1000), Ledger.restore([worked]), june())
  expect planned.reserves(worked.turn, :driver).is_empty()
  expect planned.at_risk.map(risk => risk.obstacle) == [:no_turn]
}

// Months that are published out of order.

// 5 June, 3 July, 7 August, 4 September, and 4 and 5 December.
const summer_and_december: List<Int> = [5, 33, 68, 96, 187, 188]

// Publishes December, and then each month from June to September. Returns the crews by date.
fn with_december_first(records: Records) -> List<Crew> {
  var ledger = Ledger.new()
  for (first, last) in [(184, 214), (1, 30), (31, 61), (62, 92), (93, 122)] {
    ledger = plan(records, ledger, Policy { first: day(first), last: day(last) }).ledger
  }

  ledger.crews.sorted_by(each => each.turn.date)
}

test "spare seats still alternate after a later month has been published" {
  crews = with_december_first(two_drivers(summer_and_december))
  expect crews.map(each => each.driver.name).join(" ") == "Ann Bob Ann Bob Ann Bob"
}

test "lessons still alternate after a later month has been published" {
  var records = two_drivers(summer_and_december)
  records.volunteers.push("Di")
  records.offers += summer_and_december.map(number => offer("Di", number))
  records.qualifications = [
    qualified("Di", :driver),
    qualified("Fay", :fireman, is_instructor: true),
  ]
  for name in ["Ann", "Bob"] {
    records.training.push(TrainingNeed { name, engine: "Jinty", grade: :fireman, turns: 6 })
  }

  trainees = with_december_first(records).filter_map(each => each.trainee)
  expect trainees.map(each => each.award.name).join(" ") == "Ann Bob Ann Bob Ann Bob"
}
