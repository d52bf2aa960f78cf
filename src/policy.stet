// The clerk's choices for one roster.
import time { Date }
import ./crews { Price }

pub type NoticeDays = Int where 1 <= it

pub const usual_price: Price = 8
pub const usual_notice_days = 60

pub data Policy {
  first: Date,
  last: Date,
  price: Price = usual_price,  // The hours of shed work that one turn costs.

  // A qualification needs a turn within this many days, ending on the last day that it's valid.
  notice_days: NoticeDays = usual_notice_days,
} where first <= last, "the first day is after the last"

pub fn Policy.includes(self, date: Date) -> Bool {
  claim result == not (date < @first or date > @last)

  @first <= date <= @last
}
