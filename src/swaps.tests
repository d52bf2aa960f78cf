import ./records { TrainingNeed }
import ./samples { crew, day, offer, paying, qualified, shed_work, turn, with_trainee }

// Everyone has offered days 1 to 3. Bob and Ed can teach firing, and Tom and Una are learning it.
fn railway() -> Records {
  var records = Records {
    volunteers: ["Ann", "Bob", "Cy", "Di", "Ed", "Tom", "Una"],
    turns: [turn(1, "Early"), turn(2, "Early"), turn(3, "Early")],
    qualifications: [
      qualified("Ann", :driver),
      qualified("Bob", :fireman, is_instructor: true),
      qualified("Cy", :driver),
      qualified("Di", :fireman, until: 30),
      qualified("Ed", :fireman, is_instructor: true),
    ],
    training: ["Tom", "Una"].map(name => TrainingNeed {
      name,
      engine: "Jinty",
      grade: :fireman,
      turns: 1,
    }),
    shed: ["Bob", "Cy", "Di", "Tom", "Una"].map(name => shed_work(name, 8)),
  }

  for name in records.volunteers {
    for number in 1..=3 { records.offers.push(offer(name, number)) }
  }

  records
}

fn lesson() -> Crew {
  Crew {
    ..crew(turn(2, "Early"), "Ann", "Bob"),
    fireman: paying("Bob", 5),
    trainee: Trainee { award: paying("Tom", 2.5), grade: :fireman },
  }
}

fn change(outgoing: Str, take stand_in: Name?) -> Swap {
  Swap { date: day(2), turn_name: "Early", outgoing, stand_in }
}

test "the refund is what the seat cost, and not today's price" {
  var ledger = Ledger.restore([lesson()])
  swapped = swap(railway(), edit ledger, change("Bob", "Ed"))
  expect swapped.refunds == [Refund { name: "Bob", hours: 5 }]
  expect ledger.crews == [Crew { ..lesson(), fireman: samples.free("Ed") }]
}

test "a stand-in pays exactly if they have the whole price" {
  (outgoing, name, free) = each(("Ann", "Cy", Reason.spare), ("Tom", "Una", Reason.training))
  price: Price = each(8, 8.01)
  var ledger = Ledger.restore([lesson()])
  swapped = swap(railway(), edit ledger, Swap { ..change(outgoing, name), price })
  expect swapped.crew.awards().size == 3
  expect swapped.crew.awards()
    .has(Award { name, reason: if price == 8 { :credit(8) } else { free } })
}

test "a trainee who loses their instructor comes off, and is refunded" {
  var ledger = Ledger.restore([lesson()])
  swapped = swap(railway(), edit ledger, change("Bob", "Di"))
  expect swapped.refunds == [Refund { name: "Bob", hours: 5 }, Refund { name: "Tom", hours: 2.5 }]
  expect swapped.crew.trainee is none and ledger.spent("Tom") == 0
}

test "a stand-in pays if another turn keeps their qualification, and an earlier one is trusted" {
  number = each(1, 3)
  has_withdrawn = each(false, true)
  var records = railway()
  if has_withdrawn { records.offers.retain(other => other != offer("Di", number)) }
  var ledger = Ledger.restore([lesson(), crew(turn(number, "Early"), "Ann", "Di")])
  expect swap(records, edit ledger, change("Bob", "Di")).crew.fireman.reason
    == if has_withdrawn and number == 3 { :qualification } else { :credit(8) }
}

test "a trainee's stand-in needs turns left on a course for that engine and grade" {
  var records = railway(), published: List<Crew> = [lesson()]
  match each(0..4) {
    0 => _ = records.training.pop()
    1 => records.training[1].engine = "Manor"
    2 => records.training[1].grade = :driver
    else => published.push(with_trainee(crew(turn(3, "Early"), "Ann", "Bob"), "Una", :fireman))
  }

  var ledger = Ledger.restore(published)
  expect swap(records, edit ledger, change("Tom", "Una")) fails Denial {
    cause: :no_lessons_left("Una"),
    ..,
  }
}

test "a trainee's stand-in needs an instructor, but the driver's needn't look for one" {
  var records = railway(), ledger = Ledger.restore([lesson()])
  records.qualifications[1].is_instructor = false
  expect swap(records, edit ledger, change("Tom", "Una")) fails Denial {
    cause: :unfit_stand_in(:no_instructor("Una")),
    ..,
  }

  expect swap(records, edit ledger, change("Ann", "Cy")).crew.trainee == lesson().trainee
}

test "nobody who's already aboard can stand in, even for themselves" {
  var records = railway(), ledger = Ledger.restore([lesson()])
  records.qualifications += [qualified("Bob", :driver), qualified("Tom", :driver)]
  wanted = change("Ann", each("Ann", "Bob", "Tom"))
  expect swap(records, edit ledger, wanted) fails Denial { cause: :has_seat(_), .. }
  expect ledger.crews == [lesson()]
}

test "a stand-in is judged by their renewed date" {
  var records = railway()
  records.qualifications[2].until = day(1)
  worked = samples.renewing_driver(crew(turn(1, "Early"), "Cy", "Bob"), 1, 300)
  var ledger = Ledger.restore([worked, lesson()])
  expect swap(records, edit ledger, change("Ann", "Cy")).crew.driver == paying("Cy", 8)
}
