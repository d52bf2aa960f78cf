import ./samples { crew, day, offer, paying, qualified, shed_work, turn, with_trainee }

// Everyone can do everything on days 1 to 3. Ann has earned 16 hours.
fn railway() -> Records {
  var records = Records { shed: [shed_work("Ann", 16)] }
  for name in ["Ann", "Bob", "Cy", "Di", "Ed"] {
    records.qualifications.push(qualified(name, :driver))
    records.qualifications.push(qualified(name, :fireman, is_instructor: true))
    for number in 1..=3 { records.offers.push(offer(name, number)) }
  }

  for number in 1..=3 {
    records.turns += [turn(number, "Early"), turn(number, "Late")]
  }

  records
}

fn ann_pays(number: Int) -> Crew {
  Crew { ..crew(turn(number, "Early"), "Ann", "Bob"), driver: paying("Ann", 8) }
}

test "credit can be spent to the last hour, and no further" {
  var ledger = Ledger.new()
  ledger.award(ann_pays(1), railway())
  ledger.award(ann_pays(2), railway())
  expect ledger.award(ann_pays(3), railway()) fails Refusal { objection: :overspent("Ann"), .. }
  expect ledger.spent("Ann") == 16 and ledger.balance("Ann", railway()) == 0
}

test "a turn is awarded and paid for once" {
  var ledger = Ledger.restore([ann_pays(1)])
  expect ledger.award(ann_pays(1), railway()) fails Refusal { objection: :already_awarded, .. }
  expect ledger.spent("Ann") == 8
}

test "nobody has a second turn in a day, in any seat" {
  var ledger = Ledger.restore([with_trainee(ann_pays(1), "Cy", :fireman)])
  name = each("Ann", "Bob", "Cy")
  late = turn(1, "Late")
  second = each(
    crew(late, name, "Di"),
    crew(late, "Di", name),
    with_trainee(crew(late, "Di", "Ed"), name, :fireman),
  )

  expect ledger.award(second, railway()) fails Refusal { objection: :double_booked(_), .. }
  expect Ledger.restore(ledger.crews + [second]) fails Refusal { objection: :double_booked(_), .. }
  ledger.award(crew(late, "Di", "Ed"), railway())
}

test "a ledger isn't restored with somebody in two seats of a turn" {
  duty = turn(2, "Early")
  doubled = each(
    crew(duty, "Ann", "Ann"),
    with_trainee(crew(duty, "Ann", "Bob"), "Ann", :fireman),
    with_trainee(crew(duty, "Ann", "Bob"), "Bob", :fireman),
  )

  expect Ledger.restore([ann_pays(1), doubled]) fails Refusal { objection: :fault(:two_seats), .. }
}

test "a crew that may not work is refused and pays nothing" {
  var ledger = Ledger.new()
  expect ledger.award(ann_pays(4), railway()) fails Refusal { objection: :fault(_), .. }
  expect ledger.spent("Ann") == 0
}

test "canceling refunds once" {
  var ledger = Ledger.restore([ann_pays(1), ann_pays(2)])
  expect ledger.cancel(day(1), "Early") == ann_pays(1)
  expect ledger.cancel(day(1), "Early") is none
  expect ledger.crews == [ann_pays(2)] and ledger.spent("Ann") == 8
}

test "somebody who's overdrawn can still have a free turn" {
  var ledger = Ledger.restore([ann_pays(1), ann_pays(2)])
  corrected = Records { ..railway(), shed: [shed_work("Ann", 6)] }
  ledger.award(crew(turn(3, "Early"), "Ann", "Bob"), corrected)
  expect ledger.balance("Ann", corrected) == -10
}

test "a signed-off turn can't be canceled, and its renewal allows a later award" {
  var records = railway(), ledger = Ledger.restore([samples.renewing_driver(ann_pays(1), 1, 2)])
  records.qualifications[0].until = day(1)
  expect ledger.cancel(day(1), "Early") fails Denial { cause: :signed_off, .. }
  expect ledger.award(ann_pays(3), records) fails Refusal { objection: :fault(_), .. }
  expect ledger.award(ann_pays(2), records) succeeds
}
