import ./samples { day }
import ./sign_offs { Period, new_dates, railway, sign_off, summer }

test "a later renewal holds a sign-off in place, unless the sheet now has the date it began from" {
  (base, published) = railway([1, 2])
  var records = base, ledger = published
  _ = sign_off(records, edit ledger, summer(), 1)
  typed = each(30, 5, 60)
  records.qualifications[0].until = day(typed)
  if typed != 60 {
    expect reopen(records, edit ledger, day(1), "Early") fails Denial {
      cause: :renewal_depends(_),
      ..,
    }

    _ = reopen(records, edit ledger, day(2), "Early")
  }

  expect new_dates([reopen(records, edit ledger, day(1), "Early").crew]) == [day(60)]
}

test "a crew that has another fault still depends on a renewal, until the sheet covers it" {
  (base, published) = railway([1, 40])
  var records = base, ledger = copy published
  _ = sign_off(records, edit ledger, Period { first: day(1), last: day(1) }, 1)
  records.offers.clear()
  expect reopen(records, edit ledger, day(1), "Early") fails Denial { cause: :crew_depends(_), .. }
  records.qualifications[0].until = day(60)
  _ = reopen(records, edit ledger, day(1), "Early")
  expect ledger.crews == published.crews
}

test "a renewal passes to the earliest turn that's within the notice it was signed off with" {
  (records, published) = railway([20, 10, 3, 1])
  var ledger = published
  first_notice = each(29, 30)
  for (number, notice_days) in [(10, 60), (20, 60), (3, 60), (1, first_notice)] {
    _ = sign_off(
      records,
      edit ledger,
      Period { first: day(number), last: day(number), notice_days },
      12,
    )
  }

  expect reopen(records, edit ledger, day(10), "Early").driver_heir?.date
    == day(if first_notice == 30 { 1 } else { 3 })
}

test "a renewal can pass to a turn on its old date, but not to one after it" {
  number = each(30, 31)
  (records, published) = railway([1, number])
  var ledger = published
  _ = sign_off(records, edit ledger, summer(), 12)
  if number == 30 {
    _ = reopen(records, edit ledger, day(1), "Early")
    expect new_dates(ledger.crews) == [none, day(396)]
  } else {
    expect reopen(records, edit ledger, day(1), "Early") fails Denial {
      cause: :crew_depends(_),
      ..,
    }
  }
}

test "a later renewal doesn't hold a sign-off in place if the one before it can pass" {
  (records, published) = railway([1, 2, 390])
  var ledger = published
  _ = sign_off(records, edit ledger, Period { first: day(1), last: day(390) }, 12)
  _ = reopen(records, edit ledger, day(1), "Early")
  expect new_dates(ledger.crews) == [none, day(396), day(761)]
}
