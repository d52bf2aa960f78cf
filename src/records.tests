import ./samples { offer, qualified, shed_work, turn }

fn mistake_in(records: Records) -> Text {
  records.check() catch mistake { return "{mistake}" }
  "none"
}

fn ann() -> Records { Records { volunteers: ["Ann"] } }

fn course(name: Str) -> TrainingNeed {
  TrainingNeed { name, engine: "Jinty", grade: :fireman, turns: 3 }
}

test "rows that differ in any part of their key are accepted" {
  expect mistake_in(Records {}) == "none"
  expect mistake_in(Records {
    ..ann(),
    turns: [turn(1, "Early"), turn(1, "Late"), turn(2, "Early")],
    offers: [offer("Ann", 1), offer("Ann", 1)],
    qualifications: [
      qualified("Ann", :driver, from: 1, until: 1),
      qualified("Ann", :fireman),
      qualified("Ann", :driver, "Manor"),
    ],
    shed: [shed_work("Ann", 2), shed_work("Ann", 2, "ash pit")],
  }) == "none"
}

test "one person can't be listed under two spellings" {
  expect mistake_in(Records { volunteers: ["Ann", "ANN"] }) == "ANN is listed twice as a volunteer"
}

test "every list names only volunteers" {
  expect mistake_in(Records { ..ann(), offers: [offer("ann", 1)] })
    == "ann is in the availability, but isn't listed as a volunteer"
  expect mistake_in(Records { ..ann(), qualifications: [qualified("Bob", :driver)] })
    == "Bob is in the qualifications, but isn't listed as a volunteer"
  expect mistake_in(Records { ..ann(), training: [course("Bob")] })
    == "Bob is in the training needs, but isn't listed as a volunteer"
  expect mistake_in(Records { ..ann(), shed: [shed_work("Bob", 1)] })
    == "Bob is in the shed work, but isn't listed as a volunteer"
}

test "a row that's entered twice is refused" {
  expect mistake_in(Records { turns: [turn(1, "Early"), turn(1, "Early", "Manor")] })
    == "there are two turns called Early on 2027-06-01"
  twice = [qualified("Ann", :driver), qualified("Ann", :driver, until: 5)]
  expect mistake_in(Records { ..ann(), qualifications: twice })
    == "Ann has two qualifications as driver on Jinty"
  expect mistake_in(Records { ..ann(), training: [course("Ann"), course("Ann")] })
    == "Ann has two training needs as fireman on Jinty"
  expect mistake_in(Records {
    ..ann(),
    shed: [shed_work("Ann", 2), shed_work("Ann", 3, "Cleaning")],
  }) == "Ann's shed work on 2027-05-31 lists Cleaning twice"
}

test "a qualification can't end before it starts" {
  backward = qualified("Ann", :driver, from: 2, until: 1)
  expect mistake_in(Records { ..ann(), qualifications: [backward] })
    == "Ann's qualification as driver on Jinty ends before it starts"
}

test "a volunteer earns the hours of their own shed work" {
  shed = [shed_work("Ann", 2.5), shed_work("Bob", 7), shed_work("Ann", 24, "ash pit")]
  expect Records { shed }.earned("Ann") == 26.5
  expect Records { shed }.earned("Cy") == 0
}

test "a row that's entered twice is refused, whatever its capitals" {
  expect mistake_in(Records { turns: [turn(1, "Early"), turn(1, "early")] })
    == "there are two turns called early on 2027-06-01"
  twice = [qualified("Ann", :driver), qualified("Ann", :driver, "JINTY")]
  expect mistake_in(Records { ..ann(), qualifications: twice })
    == "one engine is spelled Jinty in qualifications.csv, and JINTY in qualifications.csv"
  again = TrainingNeed { ..course("Ann"), engine: "jinty" }
  expect mistake_in(Records { ..ann(), training: [course("Ann"), again] })
    == "one engine is spelled Jinty in training.csv, and jinty in training.csv"
}

const engine_sheets: List<Text> = ["turns.csv", "qualifications.csv", "training.csv"]

// Each engine goes in a row of its own person or day, in the sheet with that number.
fn with_engines(rows: [(Int, Str)]) -> Records {
  var records = Records {}
  for at, (sheet, engine) in rows {
    name = "V{at}"
    records.volunteers.push(name)
    match sheet {
      0 => records.turns.push(turn(400 * at, "Early", engine))
      1 => records.qualifications.push(qualified(name, :driver, engine))
      else => records.training.push(TrainingNeed { ..course(name), engine })
    }
  }

  records
}

test "an engine has one spelling, within a sheet and between any two" {
  first = each(0..3)
  second = each(first..3)
  (usual, typed) = each(("Jinty", "jinty"), ("Émile", "émile"))
  expect mistake_in(with_engines([(first, usual), (second, "Manor"), (second, typed)]))
    == "one engine is spelled {usual} in {engine_sheets[first]}, "
      + "and {typed} in {engine_sheets[second]}"
  expect mistake_in(with_engines([(first, usual), (second, "Jintey"), (second, usual)])) == "none"
}

test "a list of engines has every one that's named, spelled just the same" {
  sheet = each(0..3)
  records = with_engines([(0, "Manor"), (sheet, "Jinty")])
  expect mistake_in(Records { ..records, engines: ["Black Five", "Jinty", "Manor"] }) == "none"
  expect mistake_in(Records { ..records, engines: ["Manor", each("jinty", "Jintey")] })
    == "Jinty is in {engine_sheets[sheet]}, but isn't listed in engines.csv"
}

test "an engine can't be listed twice, even if nothing uses it" {
  again = each("Jinty", "JINTY")
  expect mistake_in(Records { engines: ["Jinty", "Manor", again] })
    == "{again} is listed twice in engines.csv"
}
