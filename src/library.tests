// Uses the library as another project does, which sees only what footplate.stet makes public.
import footplate { Ledger, Offer, Period, Policy, Qualification, Records, Turn }
import time { Date }

const demo = embed "../demo/"
const draft_roster: [u8] = embed "../test/demo.out"

fn june(number: Int) -> Date { Date.of(2027, 6, number) else panic("that's a date") }

fn demo_sheet(file: Str) -> Text {
  (_, contents) = demo.first_where(((name, _)) => name == file) else panic("the demo has that file")
  contents.utf8_lossy()
}

test "a caller can build the records, and read the crews and refusals" {
  date = june(5)
  ann = Qualification { name: "Ann", engine: "Jinty", grade: :driver, from: date, until: date }
  railway = Records {
    volunteers: ["Ann", "Bob"],
    turns: [Turn { date, name: "Branch", engine: "Jinty" }],
    offers: [Offer { name: "Ann", date }, Offer { name: "Bob", date }],
    qualifications: [ann, Qualification { ..ann, name: "Bob", grade: :fireman }],
  }

  policy = Policy { first: date, last: date }
  planned = footplate.plan(railway, Ledger.new(), policy)
  expect planned.crews.map(crew => (crew.driver.name, crew.fireman.name)) == [("Ann", "Bob")]
  expect footplate.plan(
    Records { ..railway, offers: [] },
    planned.ledger,
    policy,
  ) fails footplate.Refusal { objection: :fault(:unavailable("Ann")), .. }
}

test "a caller can read the sheets, print the roster and keep its ledger" {
  records = footplate.read_sheets(file => demo_sheet(file))
  planned = footplate.plan(records, Ledger.new(), Policy { first: june(1), last: june(30) })
  expect footplate.render(planned) == draft_roster.utf8_lossy().lines()[2..].join("\n") + "\n"
  expect footplate.decode_ledger(footplate.encode_ledger(planned.ledger)[..]).crews
    == planned.ledger.crews
}

test "a caller can give a list of engines, as a sheet or in the records" {
  listed = footplate.read_sheets(
    file => if file == "engines.csv" { "engine\nJinty\n" } else { demo_sheet(file) },
    has_engine_list: true,
  )

  policy = Policy { first: june(1), last: june(30) }
  expect footplate.plan(listed, Ledger.new(), policy) fails footplate.Mistake.unknown_engine(
    footplate.Spelling { engine: "Manor", .. }
  )
  complete = Records { ..listed, engines: ["Jinty", "Manor"] }
  expect footplate.plan(complete, Ledger.new(), policy).crews.size == 4
}

test "a caller can swap a seat, sign off turns and reopen one" {
  records = footplate.read_sheets(file => demo_sheet(file))
  policy = Policy { first: june(1), last: june(30) }
  var ledger = copy footplate.plan(records, Ledger.new(), policy).ledger
  wanted = footplate.Swap {
    date: june(5),
    turn_name: "Branch",
    outgoing: "Bob Okafor",
    stand_in: "Ann Lee",
  }

  expect footplate.swap(records, edit ledger, wanted).refunds
    == [footplate.Refund { name: "Bob Okafor", hours: 8 }]
  expect footplate.worked(records, edit ledger, Period { first: june(1), last: june(30) }).size == 4
  expect footplate.swap(records, edit ledger, wanted) fails footplate.Denial {
    cause: :signed_off,
    ..,
  }

  expect footplate.reopen(records, edit ledger, june(5), "Diner").crew.extension(:driver)?.from
    == june(19)
  expect footplate.plan(records, ledger, policy).renewed
      .map(row => "{row.held.name} {row.held.until}")
    == ["Fay Quinn 2028-07-10"]
}

test "a caller can move a turn to another engine" {
  var records = footplate.read_sheets(file => demo_sheet(file))
  policy = Policy { first: june(1), last: june(30) }
  var ledger = copy footplate.plan(records, Ledger.new(), policy).ledger
  expect not footplate.engine(records, edit ledger, june(5), "Branch").has_moved()

  records.turns[0].engine = "Manor"
  change: footplate.EngineChange = footplate.engine(records, edit ledger, june(5), "Branch")
  expect change.has_moved() and change.old_engine == "Jinty" and change.refunds.is_empty()
  expect change.crew.turn == records.turns[0]
  expect footplate.plan(records, ledger, policy).crews[0] == change.crew
}

test "a caller's turns keep their terms through a swap, a change of engine and a reopening" {
  var records = footplate.read_sheets(file => demo_sheet(file))
  policy = Policy { first: june(1), last: june(30), price: 10, notice_days: 120 }
  var ledger = copy footplate.plan(records, Ledger.new(), policy).ledger
  away = footplate.Swap {
    date: june(5),
    turn_name: "Branch",
    outgoing: "Bob Okafor",
    stand_in: "Ann Lee",
  }

  period = Period { first: june(5), last: june(5) }
  _ = footplate.swap(records, edit ledger, footplate.Swap { ..away, price: 1, notice_days: 1 })
  records.turns[0].engine = "Manor"
  _ = footplate.engine(records, edit ledger, june(5), "Branch")
  _ = footplate.worked(records, edit ledger, Period { ..period, notice_days: 1 })
  _ = footplate.reopen(records, edit ledger, june(5), "Branch")
  expect ledger.crews[0].terms == footplate.Terms { price: 10, notice_days: 120 }

  back = footplate.Swap { ..away, outgoing: "Ann Lee", stand_in: "Bob Okafor" }
  expect footplate.swap(records, edit ledger, back).crew.driver.reason == :credit(10)
  expect footplate.worked(records, edit ledger, period)[0].sign_off?.notice_days == 120
}
