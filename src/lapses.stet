// Which qualifications need a turn, and which of those have one.
import time
import unicode { name_key }
import ./crews { Crew, covers, may_work }
import ./extensions { extended }
import ./ledger { Ledger }
import ./policy { Policy }
import ./records { Qualification, Records, Turn, is_sound }
import ./terms { NoticeDays }

// Why a qualification has no turn to keep it.
pub type Obstacle = lapsed | no_turn | unavailable | no_seat

pub data Risk { held: Qualification, obstacle: Obstacle }

// footplate.stet tells these two apart, and from `Extension`.
pub data Renewal { held: Qualification, turn: Turn }
pub data Renewed { held: Qualification, sheet_until: time.Date }

// Whether this qualification's notice has begun by the end of the roster.
fn is_due(held: Qualification, policy: Policy) -> Bool {
  held.from <= policy.last and time.days_between(policy.last, held.until) < policy.notice_days
}

pub fn would_keep(turn: Turn, held: Qualification, notice_days: NoticeDays) -> Bool {
  covers(held, turn) and time.days_between(turn.date, held.until) < notice_days
}

fn keeping_turn(held: Qualification, records: Records, ledger: Ledger, policy: Policy) -> Turn? {
  claim (result is none) == every crew in ledger.crews { not keeps(crew, held, records, policy) }
  claim if result is some(turn) {
    any crew in ledger.crews { crew.turn == turn and keeps(crew, held, records, policy) }
  }

  for crew in ledger.crews {
    if crew.working_as(held.grade).name != held.name { continue }
    if crew.is_signed_off() or not would_keep(crew.turn, held, policy.notice_days) { continue }

    // An earlier crew is taken on trust, since the clerk may have cleared its day from the records.
    if crew.turn.date < policy.first or crew.fault(records) is none { return crew.turn }
  }

  none
}

pub fn needs_turn(held: Qualification, records: Records, ledger: Ledger, policy: Policy) -> Bool {
  claim result == is_at_risk(held, records, ledger, policy)

  is_due(held, policy) and keeping_turn(held, records, ledger, policy) is none
}

// Returns the qualifications that need a turn and have none, soonest to lapse first.
pub fn risks(records: Records, ledger: Ledger, policy: Policy) -> List<Risk> {
  claim lists_every_risk(result, records, ledger, policy)
  claim if is_sound(records) {
    result
      .map(risk => risk.held)
      .all_distinct(held => (held.name, name_key(held.engine), held.grade))
  }

  claim every later in 0..result.size {
    every earlier in 0..later { result[earlier].held.until <= result[later].held.until }
  }

  records.qualifications
    .filter(held => needs_turn(held, records, ledger, policy))
    .sorted_by(held => lapse_order(held))
    .map(held => Risk { held, obstacle: obstacle(held, records, ledger, policy) })
}

pub fn renewals(records: Records, ledger: Ledger, policy: Policy) -> List<Renewal> {
  claim are_earned(result, records, ledger, policy)
  claim every held in records.qualifications {
    if is_running_out(held, policy) and not is_at_risk(held, records, ledger, policy) {
      any renewal in result { renewal.held == held }
    }
  }

  records.qualifications
    .filter(held => is_due(held, policy))
    .sorted_by(held => lapse_order(held))
    .filter_map(held => Renewal { held, turn: try keeping_turn(held, records, ledger, policy) })
}

// This takes the sheet's own rows, where all else here takes records with their renewed dates.
pub fn renewed(sheet: [Qualification], ledger: Ledger) -> List<Renewed> {
  sheet
    .map(row => Renewed { held: extended(row, ledger.crews), sheet_until: row.until })
    .filter(row => row.held.until > row.sheet_until)
    .sorted_by(row => lapse_order(row.held))
}

fn lapse_order(held: Qualification) -> (time.Date, Text, Text, Int) {
  (held.until, held.name, held.engine, Int(held.grade))
}

fn obstacle(held: Qualification, records: Records, ledger: Ledger, policy: Policy) -> Obstacle {
  if held.until < policy.first { return :lapsed }

  var turns = records.turns.filter(
    turn => policy.includes(turn.date) and would_keep(turn, held, policy.notice_days)
  )

  // Their own signed-off turn can't count, and it would be untrue to say that they found no seat.
  for crew in ledger.crews {
    if crew.is_signed_off() and crew.calls_for(held) { turns.retain(turn => turn != crew.turn) }
  }

  if turns.is_empty() { return :no_turn }

  dates = Set.of(turns.map(turn => turn.date))
  has_offered = records.offers.any(offer => offer.name == held.name and dates.has(offer.date))
  if has_offered { :no_seat } else { :unavailable }
}

// The rule as the claims state it. It shares no code with the functions above, on purpose.

// The list has each row of the records that's at risk, once, and nothing else.
pub spec fn lists_every_risk(
  listed: [Risk],
  records: Records,
  ledger: Ledger,
  policy: Policy,
) -> Bool {
  is_permutation(
    listed.map(risk => risk.held),
    records.qualifications.filter(held => is_at_risk(held, records, ledger, policy)),
  )
}

// Each renewal names a row of the records that's running out, and an awarded turn that keeps it.
pub spec fn are_earned(
  listed: [Renewal],
  records: Records,
  ledger: Ledger,
  policy: Policy,
) -> Bool {
  every renewal in listed {
    records.qualifications.has(renewal.held)
      and is_running_out(renewal.held, policy)
      and any crew in ledger.crews {
        crew.turn == renewal.turn and keeps(crew, renewal.held, records, policy)
      }
  }
}

pub spec fn is_at_risk(
  held: Qualification,
  records: Records,
  ledger: Ledger,
  policy: Policy,
) -> Bool {
  is_running_out(held, policy)
    and every crew in ledger.crews { not keeps(crew, held, records, policy) }
}

spec fn is_running_out(held: Qualification, policy: Policy) -> Bool {
  held.from <= policy.last
    and Int(held.until.day_number()) < Int(policy.last.day_number()) + policy.notice_days
}

spec fn keeps(crew: Crew, held: Qualification, records: Records, policy: Policy) -> Bool {
  worker = if held.grade == :driver { crew.driver } else { crew.fireman }
  crew.sign_off is none
    and worker.name == held.name
    and crew.turn.engine == held.engine
    and held.from <= crew.turn.date <= held.until
    and Int(crew.turn.date.day_number()) > Int(held.until.day_number()) - policy.notice_days
    and (crew.turn.date < policy.first or may_work(crew, records))
}
