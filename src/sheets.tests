import ./samples { offer, qualified, shed_work, turn }

table sample(file: Str) -> Str {
  "volunteers.csv"     => "\u{feff}phone,name\r\n555,\"Lee, Ann\"\r\n,\r\n, Bob \r\n"
  "turns.csv"          => "date,turn,engine\n2027-06-01,Early,Jinty\n"
  "availability.csv"   => "name,date\nBob,2027-06-01\n"
  "qualifications.csv" => "name,engine,grade,from,until,instructor\nBob,Jinty,driver,2027-06-01,2027-06-09,yes\nBob,Jinty,fireman,2027-06-01,2027-06-09,\n"
  "training.csv"       => "name,engine,grade,turns\nBob,Manor,driver,4\n"
  "engines.csv"        => "\u{feff}number,engine\r\n47406, Jinty \r\n,\r\n7820,Manor\r\n"
  else                 => "name,date,hours,job\nBob,2027-05-31,2.5,cleaning\n"
}

fn problem_with(file: Str, text: Str) -> Text {
  _ = read(name => if name == file { text } else { sample(name) }) catch e { return "{e}" }
  "none"
}

test "sheets are read as a spreadsheet saves them" {
  expect read(name => sample(name)) == Records {
    volunteers: ["Lee, Ann", "Bob"],
    turns: [turn(1, "Early")],
    offers: [offer("Bob", 1)],
    qualifications: [
      qualified("Bob", :driver, from: 1, until: 9, is_instructor: true),
      qualified("Bob", :fireman, from: 1, until: 9),
    ],
    training: [TrainingNeed { name: "Bob", engine: "Manor", grade: :driver, turns: 4 }],
    shed: [shed_work("Bob", 2.5)],
  }
}

test "a list of engines is read like the other sheets" {
  expect read(name => sample(name), has_engine_list: true)
    == Records { ..read(name => sample(name)), engines: ["Jinty", "Manor"] }
}

test "only a yes makes somebody an instructor" {
  answer = each("yes", "no", "")
  sheet = sample("qualifications.csv").replace("yes", answer)
  records = read(name => if name == "qualifications.csv" { sheet[..] } else { sample(name) })
  expect records.qualifications[0].is_instructor == (answer == "yes")
}

test "a bad cell is refused with its file, line and column" {
  expect problem_with("turns.csv", "date,turn,engine\n2027-02-30,Early,Jinty\n")
    == "turns.csv: date: must be a date, such as 2026-01-02, on line 2"
  expect problem_with("turns.csv", "date,turn,engine\n2027-06-01,Early,\n")
    == "turns.csv: engine: can't be blank, on line 2"
  hours = each("-1", "24.01")
  expect problem_with("shed.csv", "name,date,hours,job\nBob,2027-05-31,{hours},cleaning\n")
    == "shed.csv: hours: must be 0 to 24, on line 2"
  expect problem_with("training.csv", "name,engine,grade,turns\nBob,Manor,guard,4\n")
    == "training.csv: grade: must be one of the allowed values (driver, fireman), on line 2"
}

test "a sheet needs its headings, even if it has no rows" {
  expect problem_with("availability.csv", "name,date\n") == "none"
  expect problem_with("availability.csv", "")
    == "availability.csv: name: there's no column with this name, on line 1"
}
