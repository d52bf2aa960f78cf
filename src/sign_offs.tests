import time { Date }
import ./samples { crew, day, offer, qualified, turn }

pub fn summer() -> Period { Period { first: day(1), last: day(92) } }

// Ann drives and Bob fires on each of these days. Her qualification ends on 30 June.
pub fn railway(days: [Int]) -> (Records, Ledger) {
  turns = days.map(number => turn(number, "Early"))
  records = Records {
    volunteers: ["Ann", "Bob"],
    turns,
    offers: days.map(number => offer("Ann", number)) + days.map(number => offer("Bob", number)),
    qualifications: [qualified("Ann", :driver, until: 30), qualified("Bob", :fireman)],
  }

  (records, Ledger.restore(turns.map(duty => crew(duty, "Ann", "Bob"))))
}

pub fn new_dates(signed: [Crew]) -> List<Date?> { signed.map(each => each.extension(:driver)?.to) }

test "turns are signed off by date, and each follows on from the one before" {
  (records, published) = railway([40, 2, 1])
  var monthly = copy published, yearly = copy published
  expect new_dates(sign_off(records, edit monthly, summer(), 1)) == [day(60), day(91), day(122)]
  expect new_dates(sign_off(records, edit yearly, summer(), 12)) == [day(396), none, none]
  expect new_dates(yearly.crews) == [none, none, day(396)]
}

test "a turn renews only within the notice, and isn't looked at again" {
  (records, published) = railway([1])
  var ledger = copy published
  notice_days = each(29, 30)
  expect new_dates(sign_off(records, edit ledger, Period { ..summer(), notice_days }, 1))
    == [if notice_days == 30 { day(60) } else { none }]
  expect sign_off(records, edit ledger, Period { ..summer(), notice_days: 999 }, 1).is_empty()
  expect ledger.crews[0].sign_off?.notice_days == notice_days
}

test "if the last turn is ruled out, not even the first is signed off" {
  (records, published) = railway([1, 92])
  var ledger = copy published
  expect sign_off(records, edit ledger, summer(), 1) fails Denial {
    cause: :unfit_crew(:unqualified("Ann", :driver)),
    ..,
  }

  expect ledger.crews == published.crews
}

test "a renewal that would run off the calendar is refused" {
  (base, published) = railway([1])
  var records = base, ledger = copy published
  records.qualifications[1].until = Date.of(9999, 12, 31) else panic("that's a date")
  policy = Period { ..summer(), notice_days: Int.max_value() }
  expect sign_off(records, edit ledger, policy, 1) fails Denial {
    cause: :beyond_calendar("Bob"),
    ..,
  }
}
