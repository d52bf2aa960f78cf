// Short ways for tests to write records. Days are numbered so that day 1 is 1 June 2027.
import time { Date }
import ./crews { Award, Crew, Extension, SignOff, Trainee }
import ./records { Grade, HoursInDay, Offer, Qualification, ShedWork, Turn }
import ./terms { Price }

pub fn day(number: Int) -> Date {
  Date.of(2027, 5, 31)?.plus_days(number) else panic("a test's day is in the calendar")
}

pub fn turn(number: Int, name: Str, engine: Str = "Jinty") -> Turn {
  Turn { date: day(number), name, engine }
}

pub fn offer(name: Str, number: Int) -> Offer { Offer { name, date: day(number) } }

pub fn qualified(
  name: Str,
  grade: Grade,
  engine: Str = "Jinty",
  from: Int = -1000,
  until: Int = 1000,
  is_instructor: Bool = false,
) -> Qualification {
  Qualification { name, engine, grade, from: day(from), until: day(until), is_instructor }
}

pub fn shed_work(name: Str, hours: HoursInDay, job: Str = "cleaning") -> ShedWork {
  ShedWork { name, date: day(0), hours, job }
}

pub fn free(name: Str) -> Award { Award { name, reason: :spare } }

pub fn paying(name: Str, price: Price) -> Award { Award { name, reason: :credit(price) } }

pub fn crew(duty: Turn, driver: Str, fireman: Str) -> Crew {
  Crew { turn: duty, driver: free(driver), fireman: free(fireman) }
}

pub fn with_trainee(base: Crew, name: Str, grade: Grade) -> Crew {
  Crew { ..base, trainee: Trainee { award: free(name), grade } }
}

pub fn renewing_driver(base: Crew, from: Int, to: Int) -> Crew {
  Crew { ..base, sign_off: SignOff { driver: Extension { from: day(from), to: day(to) } } }
}
