// How far signed-off turns have carried each qualification past its sheet's date.
import time { Date }
import ./crews { Crew, Extension }
import ./records { Qualification, Records, is_sound }

// The records as every rule sees them.
pub fn current_records(records: Records, awarded: [Crew]) -> Records {
  // A railway that signs nothing off is judged by its sheets alone.
  claim if every crew in awarded { crew.sign_off is none } { result == records }
  claim if is_sound(records) { is_sound(result) }

  // Only end dates move, and `current_until` says how far.
  claim result == Records { ..records, qualifications: result.qualifications }
  claim result.qualifications.size == records.qualifications.size
    and every at, held in records.qualifications {
      result.qualifications[at] == Qualification { ..held, until: current_until(held, awarded) }
    }

  Records { ..records, qualifications: records.qualifications.map(held => extended(held, awarded)) }
}

pub fn extended(held: Qualification, awarded: [Crew]) -> Qualification {
  Qualification { ..held, until: current_until(held, awarded) }
}

fn current_until(held: Qualification, awarded: [Crew]) -> Date {
  claim result >= held.until

  // The sheet wins, unless a renewal leads from its exact date.
  claim (result > held.until)
    == any crew in awarded { extension_by(crew, held)?.from == held.until }

  // Any later date was given by a signed-off turn of the holder's, and is the last in its line.
  claim result == held.until or any crew in awarded { extension_by(crew, held)?.to == result }
  claim every crew in awarded { extension_by(crew, held)?.from != result }

  // It never gains more days than those turns gave it, counting each turn once.
  claim days_from(held.until, result)
    <= days_gained(awarded.filter_map(crew => extension_by(crew, held)))

  follow(held.until, awarded.filter_map(crew => crew.extension_of(held)))
}

// Turns can be signed off in any order, so the next extension may be anywhere in the list.
fn follow(start: Date, given: [Extension]) -> Date {
  claim result >= start
  claim (result > start) == any gain in given { gain.from == start }
  claim result == start or any gain in given { gain.to == result }
  claim every gain in given { gain.from != result }
  claim days_from(start, result) <= days_gained(given)

  var until = start, unused = copy given
  while unused.find_where(extension => extension.from == until) is some(at) {
    invariant every gain in unused { given.has(gain) }
    invariant every gain in given { gain.from < until or unused.has(gain) }
    invariant until == start or any gain in given { gain.from == start }
    invariant days_from(start, until) + days_gained(unused) == days_gained(given)

    until = unused.remove(at).to
  }

  until
}

// The words that the claims use. They share no code with the functions above, on purpose.

pub spec fn extension_by(crew: Crew, held: Qualification) -> Extension? {
  sign_off = crew.sign_off else return none
  if crew.turn.engine != held.engine { return none }
  if held.grade == :driver and crew.driver.name == held.name { return sign_off.driver }
  if held.grade == :fireman and crew.fireman.name == held.name { return sign_off.fireman }
  none
}

spec fn days_from(start: Date, end: Date) -> Int { Int(end.day_number()) - Int(start.day_number()) }

spec fn days_gained(given: [Extension]) -> Int { given.sum(gain => days_from(gain.from, gain.to)) }
