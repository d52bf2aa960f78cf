// Turns the clerk's records into a roster. The planner proposes crews, and the ledger judges them.
import unicode { name_key }
import ./crews { Crew, covers, may_work, pays_only }
import ./extensions { current_records }
import ./lapses { Renewal, Renewed, Risk, are_earned, lists_every_risk }
import ./ledger { Ledger, all_are_volunteers, hours_left, within_means }
import ./planning/planner
import ./policy { Policy }
import ./records { Grade, Mistake, Name, Records, Turn, is_same_or_unlike, is_sound }
import ./refusals { Refusal }
import ./volunteers { Volunteer }

pub type Roster {
  pub readonly policy: Policy,

  // The earlier ledger with this roster's new crews added. Keep it to publish the roster, or drop
  // it and nothing has been spent.
  pub readonly ledger: Ledger,
  pub readonly crews: List<Crew>,  // Those of the roster's days, both old and new, by date.
  pub readonly uncrewed: List<Turn>,
  pub readonly at_risk: List<Risk>,
  pub readonly renewals: List<Renewal>,
  pub readonly renewed: List<Renewed>,
  pub readonly volunteers: List<Volunteer>,  // Their credit and training after this roster.
}

pub data Reserve { name: Name, is_instructor: Bool }

// Crews the turns on the policy's days. A crew that's already in the ledger stays as it is, and the
// call fails if the records no longer allow it to work.
pub fn plan(records: Records, earlier: Ledger, policy: Policy) -> Roster fails Mistake | Refusal {
  spec standing = current_records(records, earlier.crews)

  // It refuses for these reasons, and no others.
  claim succeeds
    == (is_sound(records)
      and all_are_volunteers(earlier.crews, records)
      and every crew in earlier.crews {
        if policy.includes(crew.turn.date) { may_work(crew, standing) }
      })

  // The roster is just the ledger's crews for its days, so the ledger's claims hold of it too.
  claim if succeeds {
    is_permutation(
      result.crews,
      result.ledger.crews.filter(crew => policy.includes(crew.turn.date)),
    )
  }

  claim if succeeds {
    every crew in result.crews { may_work(crew, standing) }
  }

  // Each turn of the roster's days either has a crew or is listed as without one, and never both.
  claim if succeeds {
    is_permutation(
      result.uncrewed,
      records.turns.filter(turn => policy.includes(turn.date) and not has_crew(turn, result.crews)),
    )
  }

  // Earlier awards stand, and every new one is on the roster, so nobody pays for an unseen turn.
  claim if succeeds {
    result.ledger.crews.size >= earlier.crews.size
      and result.ledger.crews[..earlier.crews.size] == earlier.crews
      and every crew in result.ledger.crews[earlier.crews.size..] {
        policy.includes(crew.turn.date) and crew.sign_off is none
      }
  }

  // A new seat is either free or costs the clerk's price.
  claim if succeeds {
    every crew in result.ledger.crews[earlier.crews.size..] { pays_only(crew, policy.price) }
  }

  // A new crew has the terms of this roster.
  claim if succeeds {
    every crew in result.ledger.crews[earlier.crews.size..] { crew.terms == policy.terms() }
  }

  // Each volunteer is listed once, with the hours that they've earned less all that they've spent.
  claim if succeeds {
    is_permutation(result.volunteers.map(volunteer => volunteer.name), records.volunteers)
      and every volunteer in result.volunteers {
        volunteer.credit == hours_left(result.ledger.crews, records, volunteer.name)
      }
  }

  claim if succeeds {
    every name: Text {
      within_means(earlier.crews, result.ledger.crews, records, name)
    }
  }

  claim if succeeds {
    lists_every_risk(result.at_risk, standing, result.ledger, policy)
      and are_earned(result.renewals, standing, result.ledger, policy)
  }

  // Nobody is warned twice about one qualification.
  claim if succeeds {
    result.at_risk
      .map(risk => risk.held)
      .all_distinct(held => (held.name, name_key(held.engine), held.grade))
  }

  // No qualification runs out by the roster's last day without the clerk being told.
  claim if succeeds {
    every held in standing.qualifications {
      held.until > policy.last
        or (any risk in result.at_risk { risk.held == held })
        or (any renewal in result.renewals { renewal.held == held })
    }
  }

  // Nobody's qualification is left to a turn to come that the records rule out.
  claim if succeeds {
    every renewal in result.renewals {
      renewal.turn.date < policy.first or any crew in result.ledger.crews {
        crew.turn == renewal.turn and may_work(crew, standing)
      }
    }
  }

  // Capitals never keep a qualification or a course from a turn on its engine.
  claim if succeeds {
    every turn in records.turns {
      (every held in records.qualifications { is_same_or_unlike(held.engine, turn.engine) })
        and every need in records.training { is_same_or_unlike(need.engine, turn.engine) }
    }
  }

  records.check()
  earlier.check_names(records)
  current = current_records(records, earlier.crews)
  check_published(earlier, current, policy)

  ledger = with_awards(earlier, planner.propose(current, earlier, policy), current, policy)
  crews =
    ledger.crews.filter(crew => policy.includes(crew.turn.date)).sorted_by(crew => crew.turn.date)
  Roster {
    policy,
    ledger,
    crews,
    uncrewed: uncrewed_turns(current, crews, policy),
    at_risk: lapses.risks(current, ledger, policy),
    renewals: lapses.renewals(current, ledger, policy),
    renewed: lapses.renewed(records.qualifications, earlier),
    volunteers: volunteers.gather(current, ledger, policy),
  }
}

// Returns all who are qualified for a seat, have offered its day and have no turn on it. They're in
// the order to ask them: those at risk whom it would help, then by credit, then by fewest turns.
// A signed-off turn has none.
pub fn Roster.reserves(self, turn: Turn, grade: Grade) -> List<Reserve> {
  if @ledger.is_signed_off(turn) { return [] }

  helped = @at_risk
    .filter(
      risk => risk.held.grade == grade and lapses.would_keep(turn, risk.held, @policy.notice_days)
    )
    .map(risk => risk.held.name)

  var ranked = List<((Int, Int, Int), Reserve)>()
  for volunteer in @volunteers {
    if not volunteer.free_days.has(turn.date) { continue }
    held = volunteer.qualifications.first_where(held => held.grade == grade and covers(held, turn))
      else continue
    rank = (helped.find(volunteer.name) else helped.size, -volunteer.credit.units, volunteer.turns)
    ranked.push((rank, Reserve { name: volunteer.name, is_instructor: held.is_instructor }))
  }

  ranked.sorted_by(((rank, _)) => rank).map(((_, reserve)) => reserve)
}

fn check_published(ledger: Ledger, records: Records, policy: Policy) {
  claim succeeds == every crew in ledger.crews {
    if policy.includes(crew.turn.date) { may_work(crew, records) }
  }

  for crew in ledger.crews {
    if policy.includes(crew.turn.date) and crew.fault(records) is some(fault) {
      fail Refusal { turn: crew.turn, objection: :fault(fault) }
    }
  }
}

fn uncrewed_turns(records: Records, crews: [Crew], policy: Policy) -> List<Turn> {
  claim is_permutation(
    result,
    records.turns.filter(turn => policy.includes(turn.date) and not has_crew(turn, crews)),
  )

  crewed = Set.of(crews.map(crew => crew.turn))
  records.turns
    .filter(turn => policy.includes(turn.date) and not crewed.has(turn))
    .sorted_by(turn => turn.date)
}

// Only a bug in the planner can make this panic.
fn with_awards(earlier: Ledger, proposed: [Crew], records: Records, policy: Policy) -> Ledger {
  claim result.crews == earlier.crews + proposed
  claim every crew in proposed { may_work(crew, records) and policy.includes(crew.turn.date) }
  claim every crew in proposed { crew.sign_off is none }
  claim every name: Text { within_means(earlier.crews, result.crews, records, name) }

  var ledger = copy earlier
  for crew in proposed {
    if not policy.includes(crew.turn.date) { panic("the planner went outside the roster's days") }
    ledger.award_under(crew, records) catch refusal { panic("the planner broke a rule: {refusal}") }
  }

  ledger
}

spec fn has_crew(turn: Turn, crews: [Crew]) -> Bool {
  any crew in crews { crew.turn == turn }
}
