import server/scenarios {
  CommandResult, check_all_or_nothing, check_concurrent, read_file, run_command,
}
import ../main {
  add_rows, cyril_renewed, draft_roster, engine_branch, expect_refused, june, output_of, replace_in,
  retype_branch, to_renew, with_june_published,
}
import ../printouts { rows_of }

fn qualify_di_and_ed_on_manor() {
  add_rows("qualifications.csv", "Di Patel,Manor,driver,2026-09-01,2027-12-31,\n")
  add_rows("qualifications.csv", "Ed Marsh,Manor,fireman,2018-03-01,2028-02-29,yes\n")
}

test "a crew moves with its turn, which stops counting on the old engine" with scenarios {
  with_june_published(() => {
    expect run_command(retype_branch("2027-06-05")) == CommandResult {
      stdout: """
        ENGINE CHANGED
        Date            Turn    Old engine  New engine
        Sat 2027-06-05  Branch  Jinty       Manor

        CREW
        Seat     Name        Why
        driver   Bob Okafor  8 h of shed credit
        fireman  Fay Quinn   to stay qualified

        """,
    }

    planned = output_of("plan {june}")
    expect rows_of(planned, "CREWS")[..2] == [
      "Sat 2027-06-05 Branch Manor driver Bob Okafor 8 h of shed credit",
      "fireman Fay Quinn to stay qualified",
    ]
    expect planned.contains("Bob Okafor 16.00 0.50")
    expect rows_of(planned, "STILL AT RISK")[1].starts_with("Fay Quinn Jinty fireman")
    expect rows_of(planned, to_renew)
      == ["Cyril Webb Manor driver 2027-06-19 Diner, Sat 2027-06-05"]

    signed = output_of("worked {june}")
    expect rows_of(signed, "SIGNED OFF").size == 4
    expect rows_of(signed, "RENEWALS") == [cyril_renewed]
  })
}

test "a turn that has moved renews qualifications on its new engine" with scenarios {
  with_june_published(() => {
    replace_in("qualifications.csv", "2025-07-11,2028-07-10", "2025-07-11,2027-07-20")
    _ = output_of(retype_branch("2027-06-05"))
    expect rows_of(output_of("worked {june}"), "RENEWALS")
      == ["Fay Quinn Manor fireman 2027-07-20 2028-07-20", cyril_renewed]
  })
}

test "moving a turn and moving it back leaves the roster as it was" with scenarios {
  with_june_published(() => {
    _ = output_of(retype_branch("2027-06-05"))
    _ = output_of(retype_branch("2027-06-05", from: "Manor", to: "Jinty"))
    expect run_command("plan {june}") == CommandResult { stdout: draft_roster.utf8_lossy() }
  })
}

test "a trainee with no course on the new engine comes off, and is refunded" with scenarios {
  with_june_published(() => {
    qualify_di_and_ed_on_manor()
    expect run_command(retype_branch("2027-06-06")) == CommandResult {
      stdout: """
        ENGINE CHANGED
        Date            Turn    Old engine  New engine
        Sun 2027-06-06  Branch  Jinty       Manor

        TAKEN OFF
        Name     Hours refunded
        Tom Ash            8.00

        CREW
        Seat     Name      Why
        driver   Di Patel  8 h of shed credit
        fireman  Ed Marsh  spare seat

        """,
    }

    planned = output_of("plan {june}")
    expect planned.contains("Tom Ash 0.00 12.00") and planned.contains("Di Patel 8.00 0.00")
    expect rows_of(planned, "TRAINING") == ["Tom Ash Jinty fireman 1 of 6"]
  })
}

test "a trainee comes along until their course on the new engine is used up" with scenarios {
  with_june_published(() => {
    qualify_di_and_ed_on_manor()
    add_rows("training.csv", "Tom Ash,Manor,fireman,1\n")
    expect rows_of(output_of(retype_branch("2027-06-06")), "CREW")[2]
      == "trainee fireman Tom Ash 8 h of shed credit"
    planned = output_of("plan {june}")
    expect planned.contains("Tom Ash 8.00 4.00")
    expect rows_of(planned, "TRAINING")
      == ["Tom Ash Jinty fireman 1 of 6", "Tom Ash Manor fireman 1 of 1"]

    second = output_of(retype_branch("2027-06-12"))
    expect rows_of(second, "TAKEN OFF") == ["Tom Ash 0.00"] and rows_of(second, "CREW").size == 2
    expect rows_of(output_of("plan {june}"), "TRAINING")
      == ["Tom Ash Jinty fireman 0 of 6", "Tom Ash Manor fireman 1 of 1"]
  })
}

test "the same engine leaves published.json alone, however it's laid out" with scenarios {
  with_june_published(() => {
    add_rows("published.json", each("", "\n\n"))
    saved = read_file("demo/published.json")
    expect run_command(engine_branch) == CommandResult {
      stdout: "Branch on 2027-06-05 is already on Jinty, so nothing was changed.\n",
    }

    expect read_file("demo/published.json") == saved
  })
}

test "a change of engine that's refused says why, and changes nothing" with scenarios {
  with_june_published(() => {
    expect run_command("engine demo 2027-06-05").exit_code == 2
    expect_refused("engine demo 2027-06-12 Diner", "no crew is published for Diner on 2027-06-12")
    expect_refused(
      retype_branch("2027-06-05", to: "manor"),
      "one engine is spelled manor in turns.csv, and Manor in turns.csv",
    )

    replace_in("turns.csv", "2027-06-05,Branch,manor\n", "")
    expect_refused(engine_branch, "Branch on 2027-06-05 can't be changed: it isn't in turns.csv")
  })
}

test "somebody who isn't qualified on the new engine has to be swapped first" with scenarios {
  with_june_published(() => {
    move = retype_branch("2027-06-06")
    expect_refused(
      move,
      "Branch on 2027-06-06 can't be changed: "
        + "Di Patel isn't qualified as driver on Manor on that date. "
        + "Swap in somebody who's qualified on both engines, or cancel the turn.",
    )

    _ = output_of("swap demo 2027-06-06 Branch 'Di Patel' 'Ann Lee'")
    _ = output_of("swap demo 2027-06-06 Branch 'Ed Marsh' 'Fay Quinn'")
    expect rows_of(output_of(move), "CREW")
      == ["driver Ann Lee spare seat", "fireman Fay Quinn spare seat"]
  })
}

test "a signed-off turn has to be reopened before it changes its engine" with scenarios {
  with_june_published(() => {
    _ = output_of("worked {june}")
    expect_refused(
      retype_branch("2027-06-05"),
      "Branch on 2027-06-05 can't be changed: "
        + "it's signed off as worked. Reopen it first, if that was a mistake.",
    )

    _ = output_of("reopen demo 2027-06-05 Branch")
    _ = output_of(engine_branch)
    expect rows_of(output_of("worked {june}"), "SIGNED OFF") == ["Sat 2027-06-05 Branch Manor"]
    expect rows_of(output_of("plan {june}"), "RENEWED") == [cyril_renewed]
  })
}

test "a change of engine is safe beside other runs, and whatever fails" with scenarios {
  set_time_limit(120s)
  with_june_published(() => {
    qualify_di_and_ed_on_manor()
    add_rows("training.csv", "Tom Ash,Manor,fireman,1\n")
    move = retype_branch("2027-06-06")
    match each(0..5) {
      0 => check_concurrent(move, move)
      1 => check_concurrent(move, retype_branch("2027-06-12"))  // Tom can stay on only one.
      2 => check_concurrent(move, "worked {june}")
      3 => check_concurrent(move, "cancel demo 2027-06-06 Branch")
      else => check_all_or_nothing(move)
    }
  })
}
