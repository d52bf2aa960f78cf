// The clerk's choices for one roster.
import time { Date }
import ./terms { NoticeDays, Price, Terms, usual_terms }

pub data Policy {
  first: Date,
  last: Date,
  price: Price = usual_terms.price,
  notice_days: NoticeDays = usual_terms.notice_days,
} where first <= last, "the first day is after the last"

internal fn Policy.terms(self) -> Terms {
  claim result.price == @price and result.notice_days == @notice_days

  Terms { price: @price, notice_days: @notice_days }
}

pub fn Policy.includes(self, date: Date) -> Bool {
  claim result == not (date < @first or date > @last)

  @first <= date <= @last
}
