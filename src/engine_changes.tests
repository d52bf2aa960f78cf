import ./crews { Trainee }
import ./records { TrainingNeed }
import ./samples { crew, day, offer, paying, qualified, shed_work, turn, with_trainee }

// Every turn is on Manor now. Ann drives it, Bob can teach its firing, and Tom is learning that.
fn railway() -> Records {
  Records {
    volunteers: ["Ann", "Bob", "Tom"],
    turns: [turn(1, "Early", "Manor"), turn(2, "Early", "Manor"), turn(3, "Early", "Manor")],
    offers: [offer("Ann", 2), offer("Bob", 2), offer("Tom", 2)],
    qualifications: [
      qualified("Ann", :driver, "Manor"),
      qualified("Bob", :fireman, "Manor", is_instructor: true),
    ],
    training: [TrainingNeed { name: "Tom", engine: "Manor", grade: :fireman, turns: 1 }],
    shed: [shed_work("Bob", 8), shed_work("Tom", 8)],
  }
}

fn lesson(engine: Str) -> Crew {
  Crew {
    ..crew(turn(2, "Early", engine), "Ann", "Bob"),
    fireman: paying("Bob", 5),
    trainee: Trainee { award: paying("Tom", 2.5), grade: :fireman },
  }
}

test "each seat keeps its reason and its charge, and other turns stay on the old engine" {
  other = crew(turn(1, "Early"), "Ann", "Bob")
  var ledger = Ledger.restore([other, lesson("Jinty")])
  expect change_engine(railway(), edit ledger, day(2), "Early")
    == EngineChange { old_engine: "Jinty", crew: lesson("Manor") }
  expect ledger.crews == [other, lesson("Manor")]
}

test "a trainee with no turns left or no instructor comes off, and gets back what they paid" {
  var records = railway(), published: List<Crew> = [lesson("Jinty")]
  match each(0..5) {
    0 => records.training[0].engine = "Jinty"
    1 => records.training[0].grade = :driver
    2 => records.training[0].turns = 0
    3 => published.push(with_trainee(crew(records.turns[2], "Ann", "Bob"), "Tom", :fireman))
    else => records.qualifications[1].is_instructor = false
  }

  var ledger = Ledger.restore(published)
  expect change_engine(records, edit ledger, day(2), "Early").refunds
    == [Refund { name: "Tom", hours: 2.5 }]
  expect ledger.crews[0] == Crew { ..lesson("Manor"), trainee: none }
  expect ledger.spent("Tom") == 0 and ledger.spent("Bob") == 5
}

test "the driver and the fireman have to be qualified on the new engine that day" {
  var records = railway(), ledger = Ledger.restore([lesson("Jinty")])
  edit held = records.qualifications[each(0, 1)]
  match each(0..3) {
    0 => held.engine = "Jinty"
    1 => held.from = day(3)
    else => held.until = day(1)
  }

  cause: refusals.Cause = :unqualified_on("Manor", held.name, held.grade)
  expect change_engine(records, edit ledger, day(2), "Early") fails Denial {
    date: day(2),
    turn_name: "Early",
    cause,
  }

  expect ledger.crews == [lesson("Jinty")]
}

test "the crew are judged by their renewed dates" {
  var records = railway()
  records.qualifications[0].until = day(1)
  worked = samples.renewing_driver(crew(records.turns[0], "Ann", "Bob"), 1, 300)
  var ledger = Ledger.restore([worked, lesson("Jinty")])
  expect change_engine(records, edit ledger, day(2), "Early").crew == lesson("Manor")
}

test "somebody who has dropped out or is overdrawn doesn't hold up the change" {
  var ledger = Ledger.restore([lesson("Jinty")])
  records = Records { ..railway(), offers: [], shed: [] }
  expect change_engine(records, edit ledger, day(2), "Early").crew == lesson("Manor")
}

test "a signed-off turn stays on the engine that it was worked on" {
  worked = samples.renewing_driver(lesson("Jinty"), 1000, 1300)
  var ledger = Ledger.restore([worked])
  expect change_engine(railway(), edit ledger, day(2), "Early") fails Denial {
    cause: :signed_off,
    ..,
  }

  expect ledger.crews == [worked]
}

test "a turn that's already on its engine is left alone, even on a course's last lesson" {
  published = each(lesson("Manor"), samples.renewing_driver(lesson("Manor"), 1000, 1300))
  var ledger = Ledger.restore([published])
  expect change_engine(railway(), edit ledger, day(2), "Early")
    == EngineChange { old_engine: "Manor", crew: published }
  expect ledger.crews == [published]
}

test "the turn has to be both published and in the timetable" {
  var records = railway(), ledger = Ledger.restore([lesson("Jinty")])
  records.turns[1].name = "Late"
  expect change_engine(records, edit ledger, day(2), "Late") fails Denial {
    cause: :not_published,
    ..,
  }

  expect change_engine(records, edit ledger, day(2), "Early") fails Denial {
    cause: :not_in_timetable,
    ..,
  }
}
