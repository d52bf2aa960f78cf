import ./railways { for_each_roster }

test "a saved ledger reads back with every seat and charge" {
  for_each_roster((_, _, planned) => {
    expect decode(encode(planned.ledger)[..]).crews == planned.ledger.crews
  })
}

test "a saved crew reads back, whatever its names, date and prices" (crew: Crew) {
  expect decode(encode(Ledger.restore([crew]))[..]).crews == [crew]
}
