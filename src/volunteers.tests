import ./railways { everyone, for_each_roster, week }
import ./records { Offer }
import ./samples { day }

// The planner's queues are ordered by these counts.
test "each volunteer's turns, wait and free days agree with the ledger" {
  for_each_roster((drawn, _, planned) => {
    for volunteer in gather(drawn, planned.ledger, week()) {
      var worked = List<Date>(), reasons_this_week = List<Reason>()
      for crew in planned.ledger.crews {
        for award in everyone(crew).filter(award => award.name == volunteer.name) {
          worked.push(crew.turn.date)
          if crew.turn.date >= day(1) { reasons_this_week.push(award.reason) }
        }
      }

      expect volunteer.turns == reasons_this_week.size
      expect volunteer.unpaid_turns == reasons_this_week.count(reason => reason != :credit(8))
      expect volunteer.latest_turn == worked.max()
      expect volunteer.free_days == Set.of([day(1), day(2), day(3), day(4)].filter(date => {
        drawn.offers.has(Offer { name: volunteer.name, date }) and not worked.has(date)
      }))
    }
  })
}
