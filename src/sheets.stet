// Reads the clerk's records from CSV sheets. Columns are found by name, and others are ignored.
import csv { Csv }
import time { Date }
import ./records { Grade, Name, Offer, Qualification, Records, ShedWork, TrainingNeed, Turn }

pub data BadSheet { file: Text, problem: Text }

BadSheet is Shown {
  fn text(self) -> Text { "{@file}: {@problem}" }
}

data VolunteerRow is Csv { name: Name }
data EngineRow is Csv { engine: Name }
data TurnRow is Csv { date: Date, turn: Name, engine: Name }

type Answer = yes | no

data QualificationRow is Csv {
  name: Name,
  engine: Name,
  grade: Grade,
  from: Date,
  until: Date,
  instructor: Answer?,
}

// `text_of` is given each sheet's file name, such as turns.csv. It's only asked for engines.csv if
// `has_engine_list` is true.
pub fn read<E>(text_of: fn(Str) -> Text fails E, has_engine_list: Bool = false) -> Records {
  Records {
    volunteers: rows<VolunteerRow, E>("volunteers.csv", text_of).map(row => row.name),
    turns: rows<TurnRow, E>("turns.csv", text_of).map(row => row.to_turn()),
    offers: rows<Offer, E>("availability.csv", text_of),
    qualifications: rows<QualificationRow, E>("qualifications.csv", text_of)
      .map(row => row.to_qualification()),
    training: rows<TrainingNeed, E>("training.csv", text_of),
    shed: rows<ShedWork, E>("shed.csv", text_of),
    engines: if has_engine_list {
      rows<EngineRow, E>("engines.csv", text_of).map(row => row.engine)
    } else {
      none
    },
  }
}

fn rows<T: Csv + Owned, E>(file: Str, text_of: fn(Str) -> Text fails E) -> List<T> {
  text = text_of(file)
  options = csv.RecordOptions { trim_cells: true }
  csv.decode_with<T>(
    text,
    csv.Options { separator: ',' },
    skip_empty_rows: true,
    records: options,
  ) catch e {
    fail BadSheet { file, problem: "{e}" }
  }
}

fn TurnRow.to_turn(self) -> Turn { Turn { date: @date, name: @turn, engine: @engine } }

fn QualificationRow.to_qualification(self) -> Qualification {
  Qualification {
    name: @name,
    engine: @engine,
    grade: @grade,
    from: @from,
    until: @until,
    is_instructor: @instructor == :yes,
  }
}
