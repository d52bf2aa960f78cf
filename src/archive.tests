import ./railways { everyone, for_each_roster }

test "a saved ledger reads back with every seat and charge" {
  for_each_roster((_, _, planned) => {
    expect decode(encode(planned.ledger)[..]).crews == planned.ledger.crews
  })
}

test "a saved crew reads back, whatever its names, date and prices, unless a name is repeated" (
  crew: Crew,
) {
  names = everyone(crew).map(award => award.name)
  if Set.of(names).size == names.size {
    expect decode(encode(Ledger.restore([crew]))[..]).crews == [crew]
  } else {
    expect decode(json.encode(Published { crews: [crew] }).bytes) fails Damaged { .. }
  }
}

const before_sign_offs = `
  {"crews": [{
    "turn": {"date": "2027-06-05", "name": "Diner", "engine": "Manor"},
    "driver": {"name": "Cyril Webb", "reason": "qualification"},
    "fireman": {"name": "Hana Novak", "reason": {"credit": 8.00}}
  }]}
  `

test "a file from before there were sign-offs still opens" {
  ledger = decode(before_sign_offs.bytes)
  expect ledger.spent("Hana Novak") == 8 and not ledger.crews[0].is_signed_off()
  expect (ledger.crews[0].terms.price, ledger.crews[0].terms.notice_days) == (8, 60)
}

test "a sign-off that was saved without its notice has 60 days" {
  saved = before_sign_offs.replace(`"turn"`, `"sign_off": {}, "turn"`)
  expect decode(saved.bytes).crews[0].sign_off?.notice_days == 60
}

test "a saved renewal that gains no time is damage" {
  to = each("2027-06-18", "2027-06-19", "2027-06-20")
  sign_off = `"sign_off": {"driver": {"from": "2027-06-19", "to": "TO"}}, "turn"`.replace("TO", to)
  saved = before_sign_offs.replace(`"turn"`, sign_off)
  if to == "2027-06-20" {
    expect decode(saved.bytes).crews[0].is_signed_off()
  } else {
    expect decode(saved.bytes) fails Damaged { .. }
  }
}
