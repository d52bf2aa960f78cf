import server/scenarios { check_all_or_nothing, check_concurrent, run_command, write_file }
import ../main {
  add_july_branch, add_july_diner, add_rows, bob_for_ann, cyril_renewed, expect_refused,
  fay_for_gus, fay_renewed, first_weekend, july, june, names_at_risk, output_of, refusal_of,
  reopen_5th, reopen_6th, reopen_diner, replace_in, to_renew, with_june_published,
}
import ../printouts { rows_of }

const passed_on = "RENEWALS PASSED TO ANOTHER TURN"
const taken_back = "RENEWALS TAKEN BACK"
const bob_passed_on = "Bob Okafor Jinty driver 2027-06-30 2028-06-30 Branch, Sat 2027-06-12"

// She fires the Branch on 5 and 6 June. Both are signed off, and the first has renewed her.
fn with_fay_on_two_turns(scene: fn()) {
  with_june_published(() => {
    _ = output_of("swap demo 2027-06-06 Branch 'Ed Marsh' 'Fay Quinn'")
    _ = output_of("worked {june}")
    scene()
  })
}

// The Branch of 5 June has renewed them both, and only Bob has another turn that earned it.
fn with_bob_and_fay_renewed(scene: fn()) {
  with_june_published(() => {
    replace_in("qualifications.csv", "2022-05-01,2028-04-30", "2022-05-01,2027-06-30")
    _ = output_of("worked {june}")
    scene()
  })
}

test "a signed-off turn stands until it's reopened, once no crew depends on it" with scenarios {
  with_june_published(() => {
    add_july_diner()
    _ = output_of("worked {first_weekend}")
    _ = output_of("publish {july}")
    closed = "can't be changed: it's signed off as worked. Reopen it first, if that was a mistake."
    expect_refused("cancel demo 2027-06-05 Diner", "Diner on 2027-06-05 {closed}")
    expect_refused(bob_for_ann, "Branch on 2027-06-05 {closed}")
    expect_refused(
      reopen_diner,
      "Diner on 2027-06-05 can't be changed: "
        + "the crew of Diner on 2027-07-17 depends on what it renewed",
    )

    _ = output_of("cancel demo 2027-07-17 Diner")
    expect run_command(reopen_diner).stdout == """
      REOPENED  Sat 2027-06-05  Diner  Manor

      RENEWALS TAKEN BACK
      Name        Engine  Grade   Old date    New date
      Cyril Webb  Manor   driver  2027-06-19  2028-06-19

      """
    expect_refused(reopen_diner, "Diner on 2027-06-05 isn't signed off")
    expect_refused("reopen demo 2027-07-17 Diner", "no crew is published for Diner on 2027-07-17")

    planned = output_of("plan {july}")
    expect rows_of(planned, "TURNS WITHOUT A CREW") == ["Sat 2027-07-17 Diner Manor"]
    expect rows_of(planned, to_renew)
      == ["Cyril Webb Manor driver 2027-06-19 Diner, Sat 2027-06-05"]
    expect rows_of(planned, "RENEWED") == [fay_renewed] and planned.contains("Hana Novak 0.00 2.00")
  })
}

test "correcting one sign-off doesn't lose a renewal that another turn earned" with scenarios {
  with_fay_on_two_turns(() => {
    reopened = run_command(reopen_5th)
    _ = output_of(fay_for_gus)
    expect rows_of(output_of("worked {june}"), "RENEWALS").is_empty()
    planned = output_of("plan {june}")
    expect rows_of(planned, "RENEWED") == [cyril_renewed, fay_renewed]
    expect names_at_risk(planned) == "Ivor"
    expect reopened.stdout == """
      REOPENED  Sat 2027-06-05  Branch  Jinty

      RENEWALS PASSED TO ANOTHER TURN
      Name       Engine  Grade    Old date    New date    Passed to
      Fay Quinn  Jinty   fireman  2027-07-10  2028-07-10  Branch, Sun 2027-06-06

      """

    expect rows_of(output_of(reopen_6th), taken_back) == [fay_renewed]
    expect rows_of(output_of("plan {june}"), "RENEWED") == [cyril_renewed]
  })
}

test "a renewal that has passed on isn't given again, and can pass back" with scenarios {
  with_fay_on_two_turns(() => {
    for (command, title, rows) in [
      ("{reopen_5th}", passed_on, "{fay_renewed} Branch, Sun 2027-06-06"),
      ("worked {june}", "RENEWALS", ""),
      ("{reopen_6th}", passed_on, "{fay_renewed} Branch, Sat 2027-06-05"),
    ] {
      expect rows_of(output_of(command), title).join("\n") == rows
      expect rows_of(output_of("plan {june}"), "RENEWED") == [cyril_renewed, fay_renewed]
    }
  })
}

test "one seat's renewal can pass while the other's is taken back" with scenarios {
  with_bob_and_fay_renewed(() => {
    reopened = output_of(reopen_5th)
    expect rows_of(reopened, passed_on) == [bob_passed_on]
    expect rows_of(reopened, taken_back) == [fay_renewed]
  })
}

test "if one seat's renewal can't be taken back, the other's doesn't pass" with scenarios {
  with_bob_and_fay_renewed(() => {
    add_july_branch()
    _ = output_of("publish {july}")
    expect_refused(
      reopen_5th,
      "Branch on 2027-06-05 can't be changed: "
        + "the crew of Branch on 2027-07-17 depends on what it renewed",
    )

    _ = output_of("cancel demo 2027-07-17 Branch")
    reopened = output_of(reopen_5th)
    expect rows_of(reopened, passed_on) == [bob_passed_on]
    expect rows_of(reopened, taken_back) == [fay_renewed]
  })
}

test "a renewal passes on even while the sheet overrides it" with scenarios {
  with_fay_on_two_turns(() => {
    replace_in("qualifications.csv", "2027-07-10", "2027-06-20")
    expect rows_of(output_of(reopen_5th), passed_on) == ["{fay_renewed} Branch, Sun 2027-06-06"]
    expect rows_of(output_of("plan {july}"), "RENEWED") == [cyril_renewed]

    replace_in("qualifications.csv", "2027-06-20", "2027-07-10")
    expect rows_of(output_of("plan {july}"), "RENEWED") == [cyril_renewed, fay_renewed]
  })
}

test "a crew that depends on a renewal holds only the last turn that earned it" with scenarios {
  with_fay_on_two_turns(() => {
    add_july_branch()
    _ = output_of("publish {july}")
    _ = output_of(reopen_5th)
    expect_refused(
      reopen_6th,
      "Branch on 2027-06-06 can't be changed: "
        + "the crew of Branch on 2027-07-17 depends on what it renewed",
    )
  })
}

test "a reopened turn needs its day's offers in order to be signed off again" with scenarios {
  with_june_published(() => {
    _ = output_of("worked {june}")
    write_file("demo/availability.csv", "name,date\n")
    expect rows_of(output_of(reopen_5th), taken_back) == [fay_renewed]
    expect refusal_of("worked {june}").contains("Bob Okafor isn't available")

    add_rows("availability.csv", "Bob Okafor,2027-06-05\nFay Quinn,2027-06-05\n")
    expect rows_of(output_of("worked {june}"), "RENEWALS") == [fay_renewed]
  })
}

test "reopening is safe beside other runs, and whatever fails" with scenarios {
  set_time_limit(120s)
  with_june_published(() => {
    add_july_diner()
    _ = output_of("worked {june}")
    match each(0, 1, 2) {
      0 => check_concurrent(reopen_diner, reopen_diner)
      1 => check_concurrent(reopen_diner, "publish {july}")
      else => check_all_or_nothing(reopen_diner)
    }
  })
}

test "two clerks can reopen both of the turns that earned a renewal at once" with scenarios {
  with_fay_on_two_turns(() => check_concurrent(reopen_5th, reopen_6th))
}
