import time { Date }
import ./samples { crew, day, offer, qualified, turn }

fn summer() -> Period { Period { first: day(1), last: day(92) } }

// Ann drives and Bob fires on each of these days. Her qualification ends on 30 June.
fn railway(days: [Int]) -> (Records, Ledger) {
  turns = days.map(number => turn(number, "Early"))
  records = Records {
    volunteers: ["Ann", "Bob"],
    turns,
    offers: days.map(number => offer("Ann", number)) + days.map(number => offer("Bob", number)),
    qualifications: [qualified("Ann", :driver, until: 30), qualified("Bob", :fireman)],
  }

  (records, Ledger.restore(turns.map(duty => crew(duty, "Ann", "Bob"))))
}

fn new_dates(signed: [Crew]) -> List<Date?> { signed.map(each => each.extension(:driver)?.to) }

test "turns are signed off by date, and each follows on from the one before" {
  (records, published) = railway([40, 2, 1])
  var monthly = copy published, yearly = copy published
  expect new_dates(sign_off(records, edit monthly, summer(), 1)) == [day(60), day(91), day(122)]
  expect new_dates(sign_off(records, edit yearly, summer(), 12)) == [day(396), none, none]
  expect new_dates(yearly.crews) == [none, none, day(396)]
}

test "a turn renews only within the notice, and isn't looked at again" {
  (records, published) = railway([1])
  var ledger = copy published
  notice_days = each(29, 30)
  expect new_dates(sign_off(records, edit ledger, Period { ..summer(), notice_days }, 1))
    == [if notice_days == 30 { day(60) } else { none }]
  expect sign_off(records, edit ledger, Period { ..summer(), notice_days: 999 }, 1).is_empty()
  expect ledger.crews[0].sign_off?.notice_days == notice_days
}

test "if the last turn is ruled out, not even the first is signed off" {
  (records, published) = railway([1, 92])
  var ledger = copy published
  expect sign_off(records, edit ledger, summer(), 1) fails Denial {
    cause: :unfit_crew(:unqualified("Ann", :driver)),
    ..,
  }

  expect ledger.crews == published.crews
}

test "a renewal that would run off the calendar is refused" {
  (base, published) = railway([1])
  var records = base, ledger = copy published
  records.qualifications[1].until = Date.of(9999, 12, 31) else panic("that's a date")
  policy = Period { ..summer(), notice_days: Int.max_value() }
  expect sign_off(records, edit ledger, policy, 1) fails Denial {
    cause: :beyond_calendar("Bob"),
    ..,
  }
}

test "a later renewal holds a sign-off in place, unless the sheet now has the date it began from" {
  (base, published) = railway([1, 2])
  var records = base, ledger = published
  _ = sign_off(records, edit ledger, summer(), 1)
  typed = each(30, 5, 60)
  records.qualifications[0].until = day(typed)
  if typed != 60 {
    expect reopen(records, edit ledger, day(1), "Early") fails Denial {
      cause: :renewal_depends(_),
      ..,
    }

    _ = reopen(records, edit ledger, day(2), "Early")
  }

  expect new_dates([reopen(records, edit ledger, day(1), "Early").crew]) == [day(60)]
}

test "a crew that has another fault still depends on a renewal, until the sheet covers it" {
  (base, published) = railway([1, 40])
  var records = base, ledger = copy published
  _ = sign_off(records, edit ledger, Period { first: day(1), last: day(1) }, 1)
  records.offers.clear()
  expect reopen(records, edit ledger, day(1), "Early") fails Denial { cause: :crew_depends(_), .. }
  records.qualifications[0].until = day(60)
  _ = reopen(records, edit ledger, day(1), "Early")
  expect ledger.crews == published.crews
}

test "a renewal passes to the earliest turn that's within the notice it was signed off with" {
  (records, published) = railway([20, 10, 3, 1])
  var ledger = published
  first_notice = each(29, 30)
  for (number, notice_days) in [(10, 60), (20, 60), (3, 60), (1, first_notice)] {
    _ = sign_off(
      records,
      edit ledger,
      Period { first: day(number), last: day(number), notice_days },
      12,
    )
  }

  expect reopen(records, edit ledger, day(10), "Early").driver_heir?.date
    == day(if first_notice == 30 { 1 } else { 3 })
}

test "a renewal can pass to a turn on its old date, but not to one after it" {
  number = each(30, 31)
  (records, published) = railway([1, number])
  var ledger = published
  _ = sign_off(records, edit ledger, summer(), 12)
  if number == 30 {
    _ = reopen(records, edit ledger, day(1), "Early")
    expect new_dates(ledger.crews) == [none, day(396)]
  } else {
    expect reopen(records, edit ledger, day(1), "Early") fails Denial {
      cause: :crew_depends(_),
      ..,
    }
  }
}

test "a later renewal doesn't hold a sign-off in place if the one before it can pass" {
  (records, published) = railway([1, 2, 390])
  var ledger = published
  _ = sign_off(records, edit ledger, Period { first: day(1), last: day(390) }, 12)
  _ = reopen(records, edit ledger, day(1), "Early")
  expect new_dates(ledger.crews) == [none, day(396), day(761)]
}
