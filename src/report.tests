import ./crews { Trainee }
import ./ledger { Ledger }
import ./printouts { rows_of }
import ./railways { credit_left, for_each_roster, lessons_had, week }
import ./records { Records }
import ./roster { plan }
import ./samples { day, free, paying, shed_work, turn }

fn printed_turn(duty: Turn) -> Text { "{day_text(duty.date)} {duty.name} {duty.engine}" }

fn printed_seat(award: Award) -> Text {
  why = match award.reason {
    :qualification => "to stay qualified"
    :credit(_) => "8 h of shed credit"
    :training => "training"
    :spare => "spare seat"
  }

  "{award.name} {why}"
}

fn printed_qualification(held: Qualification) -> Text {
  "{held.name} {held.engine} {held.grade.name} {held.until}"
}

test "a section with no rows says so" {
  expect render(plan(Records {}, Ledger.new(), week())).contains("STILL AT RISK\nNone.\n")
}

test "the credit table shows somebody who's overdrawn, even if they spent nothing here" {
  past = Crew { turn: turn(-9, "Early"), driver: paying("Ann", 8), fireman: paying("Bob", 8) }
  corrected = Records {
    volunteers: ["Ann", "Bob", "Cy", "Di"],
    shed: [shed_work("Ann", 7.99), shed_work("Bob", 8), shed_work("Cy", 0.01)],
  }

  printed = render(plan(corrected, Ledger.restore([past]), week()))
  expect rows_of(printed, "SHED CREDIT IN HOURS") == ["Ann 0.00 -0.01", "Cy 0.00 0.01"]
}

test "the credit table has all who spent anything here, or whose balance isn't zero" {
  for_each_roster((drawn, earlier, _) => {
    // The clerk has since struck out some shed work, which may have been spent.
    corrected = Records { ..drawn, shed: copy drawn.shed[2..] }
    planned = plan(corrected, earlier, week())
    this_week = planned.ledger.crews.filter(each => each.turn.date >= day(1))
    var expected = List<Text>()
    for name in drawn.volunteers.sorted() {
      spent = -credit_left(Records {}, this_week, name)
      left = credit_left(corrected, planned.ledger.crews, name)
      if (spent, left) != (0, 0) { expected.push("{name} {spent} {left}") }
    }

    expect rows_of(render(planned), "SHED CREDIT IN HOURS") == expected
  })
}

test "every seat is printed, and every turn that has no crew" {
  for_each_roster((_, _, planned) => {
    var seats = List<Text>()
    for each in planned.crews {
      seats.push("{printed_turn(each.turn)} driver {printed_seat(each.driver)}")
      seats.push("fireman {printed_seat(each.fireman)}")
      if each.trainee is some(trainee) {
        seats.push("trainee {trainee.grade.name} {printed_seat(trainee.award)}")
      }
    }

    printed = render(planned)
    expect rows_of(printed, "CREWS") == seats
    expect rows_of(printed, "TURNS WITHOUT A CREW") == planned.uncrewed.map(printed_turn)
  })
}

test "every risk, renewal and course is printed" {
  for_each_roster((drawn, _, planned) => {
    printed = render(planned)
    expect rows_of(printed, "STILL AT RISK") == planned.at_risk.map(risk => {
      why = match risk.obstacle {
        :lapsed => "already lapsed"
        :no_turn => "no turn on this roster would count"
        :unavailable => "not available for a turn that would count"
        :no_seat => "available, but no seat was found"
      }

      "{printed_qualification(risk.held)} {why}"
    })

    expect rows_of(printed, "TO RENEW ONCE THE TURN IS WORKED") == planned.renewals.map(renewal => {
      "{printed_qualification(renewal.held)} {renewal.turn.name}, {day_text(renewal.turn.date)}"
    })

    expect rows_of(printed, "TRAINING") == drawn.training.sorted_by(need => need.name).map(need => {
      had = lessons_had(planned.ledger.crews, need)
      "{need.name} {need.engine} {need.grade.name} {had} of {need.turns}"
    })
  })
}

test "the first reserves for each seat are named, with a warning if they can't take its trainee" {
  for_each_roster((drawn, _, planned) => {
    var expected = List<Text>()
    for duty in drawn.turns.filter(duty => duty.date >= day(1)) {
      var seats = List<Text>()
      for grade in Grade.all {
        is_lesson = planned.crews.any(each => each.turn == duty and each.trainee?.grade == grade)
        var names = planned.reserves(duty, grade).map(reserve => {
          warning = if is_lesson and not reserve.is_instructor {
            " (without the trainee)"
          } else {
            ""
          }

          "{reserve.name}{warning}"
        })

        if names.size > 2 { names = names[..2] + ["{names.size - 2} more"] }
        seats.push("{grade.name} {if names.is_empty() { "nobody" } else { names.join(", ") }}")
      }

      expected.push("{printed_turn(duty)} {seats.join(" ")}")
    }

    rows = rows_of(render(planned, 2), "RESERVES")
    expect rows.chunks(2).map(pair => pair.join(" ")).sorted() == expected.sorted()
    expect rows.chunks(2).map(pair => pair[0].words().list()[1]).is_sorted()
  })
}

test "a cancellation shows each seat's refund, including the trainee's" {
  canceled = Crew {
    turn: turn(5, "Early"),
    driver: paying("Ann", 8),
    fireman: free("Bob"),
    trainee: Trainee { award: paying("Tom", 2.5), grade: :fireman },
  }

  expect render_cancellation(canceled) == """
    CANCELED  Sat 2027-06-05  Early  Jinty
    Name  Hours refunded
    Ann             8.00
    Bob             0.00
    Tom             2.50

    """
}
