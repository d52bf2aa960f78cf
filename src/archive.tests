import ./railways { everyone, for_each_roster }

test "a saved ledger reads back with every seat and charge" {
  for_each_roster((_, _, planned) => {
    expect decode(encode(planned.ledger)[..]).crews == planned.ledger.crews
  })
}

test "a saved crew reads back, whatever its names, date and prices, unless a name is repeated" (
  crew: Crew,
) {
  names = everyone(crew).map(award => award.name)
  if Set.of(names).size == names.size {
    expect decode(encode(Ledger.restore([crew]))[..]).crews == [crew]
  } else {
    expect decode(json.encode(Published { crews: [crew] }).bytes) fails Damaged { .. }
  }
}
