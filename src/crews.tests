import ./samples { crew, offer, paying, qualified, turn, with_trainee }

// Ann drives the Jinty from day 2 to day 3, and Bob teaches firing on it. Cy is away on day 3.
fn railway() -> Records {
  var records = Records {
    qualifications: [
      qualified("Ann", :driver, from: 2, until: 3),
      qualified("Ann", :driver, "Manor", is_instructor: true),
      qualified("Ann", :fireman),
      qualified("Bob", :fireman, is_instructor: true),
    ],
    offers: [offer("Cy", 2)],
  }

  for number in 1..=4 {
    records.turns += [turn(number, "Early"), turn(number, "Diner", "Manor")]
    records.offers += [offer("Ann", number), offer("Bob", number)]
  }

  records
}

fn fault_of(proposed: Crew) -> Text {
  proposed.fault(railway()).map(fault => "{fault}") else "none"
}

test "a qualification covers its first and last days, and no others" {
  expect fault_of(crew(turn(each(2, 3), "Early"), "Ann", "Bob")) == "none"
  expect fault_of(crew(turn(each(1, 4), "Early"), "Ann", "Bob"))
    == "Ann isn't qualified as its driver on that date"
}

test "a qualification covers one grade on one engine" {
  expect fault_of(crew(turn(2, "Early"), "Bob", "Ann"))
    == "Bob isn't qualified as its driver on that date"
  expect fault_of(crew(turn(2, "Diner", "Manor"), "Ann", "Bob"))
    == "Bob isn't qualified as its fireman on that date"
}

test "a trainee needs an instructor in that grade on that engine" {
  early = crew(turn(2, "Early"), "Ann", "Bob")
  expect fault_of(with_trainee(early, "Cy", :fireman)) == "none"
  expect fault_of(with_trainee(early, "Cy", :driver)) == "Cy has no instructor"
}

test "nobody has two seats" {
  expect crew(turn(2, "Early"), "Ann", "Ann").fault(railway()) == :two_seats
  early = crew(turn(2, "Early"), "Ann", "Bob")
  expect with_trainee(early, each("Ann", "Bob"), :fireman).fault(railway()) == :two_seats
}

test "the turn is on the timetable, and everyone has offered its day" {
  expect crew(turn(2, "Early", "Manor"), "Ann", "Bob").fault(railway())
    == :other_engine("Manor", "Jinty")
  expect crew(each(turn(2, "Late"), turn(5, "Early")), "Ann", "Bob").fault(railway())
    == :not_on_timetable
  expect fault_of(with_trainee(crew(turn(3, "Early"), "Ann", "Bob"), "Cy", :fireman))
    == "Cy isn't available"
}

test "a refusal names whoever is away" {
  away = each("Ann", "Bob")
  var records = railway()
  records.offers.retain(offered => offered.name != away)
  expect crew(turn(2, "Early"), "Ann", "Bob").fault(records) == :unavailable(away)
}

test "a crew charges only those who pay" {
  paid = Crew {
    ..crew(turn(2, "Early"), "Ann", "Bob"),
    driver: paying("Ann", 8),
    trainee: Trainee { award: paying("Cy", 2.5), grade: :fireman },
  }

  expect paid.charge_to("Ann") == 8 and paid.charge_to("Cy") == 2.5
  expect paid.charge_to("Bob") == 0 and paid.charge_to("Di") == 0
}
