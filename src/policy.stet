// The clerk's choices for one roster.
import time { Date }

pub data Policy { first: Date, last: Date } where first <= last, "the first day is after the last"

pub fn Policy.includes(self, date: Date) -> Bool { @first <= date <= @last }
