// `worked`, and how its renewals meet the dates in the sheet.
import server/scenarios { check_all_or_nothing, check_concurrent, read_file, run_command }
import ../main {
  add_july_diner, add_rows, all_sheets, bob_for_ann, cyril_renewed, expect_refused, fay_for_gus,
  fay_renewed, first_weekend, july, june, last_resort, output_of, replace_in, to_renew,
  with_june_published,
}
import ../printouts { rows_of }

test "turns aren't signed off until their dropouts have been swapped" with scenarios {
  with_june_published(() => {
    replace_in("availability.csv", "Bob Okafor,2027-06-05\n", "")
    replace_in("availability.csv", "Fay Quinn,2027-06-05\n", "")
    expect_refused(
      "worked {june}",
      "nothing was signed off, as the records don't allow Branch on 2027-06-05: "
        + "Bob Okafor isn't available. "
        + "Correct the records, or run `swap` to replace Bob Okafor. {last_resort}",
    )

    _ = output_of(bob_for_ann)
    _ = output_of(fay_for_gus)
    expect run_command("worked {june}").stdout == """
      SIGNED OFF
      Date            Turn    Engine
      Sat 2027-06-05  Branch  Jinty
      Sat 2027-06-05  Diner   Manor
      Sun 2027-06-06  Branch  Jinty
      Sat 2027-06-12  Branch  Jinty

      RENEWALS
      Name        Engine  Grade   Old date    New date
      Cyril Webb  Manor   driver  2027-06-19  2028-06-19

      """
  })
}

test "rosters show what's been worked and renewed, and the sheets stay as they were"
    with scenarios {
  with_june_published(() => {
    add_july_diner()
    typed = all_sheets()
    expect rows_of(output_of("plan {july}"), "TURNS WITHOUT A CREW")
      == ["Sat 2027-07-17 Diner Manor"]

    signed = output_of("worked {first_weekend}")
    expect rows_of(signed, "SIGNED OFF").size == 3
    expect rows_of(signed, "RENEWALS") == [fay_renewed, cyril_renewed]
    saved = read_file("demo/published.json")
    expect output_of("worked {first_weekend}") == "SIGNED OFF\nNone.\n\nRENEWALS\nNone."
    expect read_file("demo/published.json") == saved

    next = output_of("publish {july}")
    expect next.contains("driver Cyril Webb spare seat\nfireman Hana Novak spare seat")
    expect rows_of(next, to_renew).is_empty()
    expect rows_of(next, "RENEWED") == [cyril_renewed, fay_renewed]
    expect next.contains("{fay_renewed}\n\nTRAINING")

    past = output_of("plan {june}")
    expect past.count("(worked)") == 3 and past.contains("2027-06-05 Diner (worked) Manor driver")
    expect rows_of(past, "RESERVES").filter(row => not row.starts_with("fireman"))
      == ["Sat 2027-06-12 Branch Jinty driver Ann Lee", "Sat 2027-06-12 Diner Manor driver Ann Lee"]
    expect all_sheets() == typed
  })
}

test "the clerk sets the term, and a day that the month lacks becomes its last" with scenarios {
  with_june_published(() => {
    replace_in("qualifications.csv", "2027-06-19", "2027-07-31")
    for arguments in ["{june} --term 0", "{june} --term 121", "demo 2027-06-30 2027-06-01"] {
      expect run_command("worked {arguments}").exit_code == 2
    }

    expect rows_of(output_of("worked {june} --term 7"), "RENEWALS") == [
      "Fay Quinn Jinty fireman 2027-07-10 2028-02-10",
      "Cyril Webb Manor driver 2027-07-31 2028-02-29",
    ]
  })
}

test "next year's renewal follows on from this year's" with scenarios {
  with_june_published(() => {
    _ = output_of("worked {june}")
    add_rows("turns.csv", "2028-05-06,Diner,Manor\n")
    add_rows("availability.csv", "Cyril Webb,2028-05-06\nFay Quinn,2028-05-06\n")
    may = "demo 2028-05-01 2028-05-31"
    expect rows_of(output_of("publish {may}"), "CREWS") == [
      "Sat 2028-05-06 Diner Manor driver Cyril Webb to stay qualified",
      "fireman Fay Quinn spare seat",
    ]
    expect rows_of(output_of("worked {may}"), "RENEWALS")
      == ["Cyril Webb Manor driver 2028-06-19 2029-06-19"]
  })
}

test "the sheet wins over a renewal, and typing in the renewed date adds nothing" with scenarios {
  with_june_published(() => {
    _ = output_of("worked {june}")
    replace_in("qualifications.csv", "2027-06-19", "2027-07-31")
    planned = output_of("plan {july}")
    expect rows_of(planned, "STILL AT RISK")[1].starts_with("Cyril Webb Manor driver 2027-07-31")
    expect rows_of(planned, "RENEWED") == [fay_renewed] and rows_of(planned, to_renew).is_empty()
    expect rows_of(output_of("worked {june}"), "RENEWALS").is_empty()

    replace_in("qualifications.csv", "2027-07-31", "2028-06-19")
    next_year = output_of("plan demo 2028-06-01 2028-06-30")
    expect rows_of(next_year, "STILL AT RISK")
      .any(row => row.starts_with("Cyril Webb Manor driver 2028-06-19"))
    expect rows_of(next_year, "RENEWED") == [fay_renewed]
  })
}

test "a renewal goes with its row, and even a signed-off crew has to fit the records"
    with scenarios {
  with_june_published(() => {
    add_july_diner()
    _ = output_of("worked {june}")
    replace_in("qualifications.csv", "Cyril Webb,Manor,driver,2015-06-20,2027-06-19,\n", "")
    expect not output_of("plan {july}").contains("Cyril Webb")
    expect_refused(
      "plan {june}",
      "the crew of Diner on 2027-06-05 can't stand: "
        + "Cyril Webb isn't qualified as its driver on that date. "
        + "Correct the records, or reopen that turn if it was signed off by mistake.",
    )
  })
}

test "a suspension holds if the turns before it were signed off first" with scenarios {
  with_june_published(() => {
    _ = output_of("worked {first_weekend}")
    replace_in("qualifications.csv", "2027-06-19", "2027-06-10")
    _ = output_of("worked {june}")
    expect rows_of(output_of("plan {july}"), "RENEWED") == [fay_renewed]
  })
}

test "a later sign-off ends a suspension, until the clerk types another date" with scenarios {
  with_june_published(() => {
    replace_in("qualifications.csv", "2027-06-19", "2027-06-04")
    expect run_command("worked {june}").exit_code == 1

    replace_in("qualifications.csv", "2027-06-04", "2027-06-10")
    expect rows_of(output_of("worked {june}"), "RENEWALS")
      == [fay_renewed, "Cyril Webb Manor driver 2027-06-10 2028-06-10"]

    replace_in("qualifications.csv", "2027-06-10", "2027-06-09")
    expect rows_of(output_of("plan {july}"), "RENEWED") == [fay_renewed]
  })
}

test "signing off is safe beside other runs, and whatever fails" with scenarios {
  set_time_limit(120s)
  worked = "worked {june}"
  with_june_published(() => {
    match each(0, 1, 2, 3) {
      0 => check_concurrent(worked, "{worked} --term 1")
      1 => check_concurrent(worked, fay_for_gus)
      2 => check_concurrent(worked, "cancel demo 2027-06-05 Diner")
      else => check_all_or_nothing(worked)
    }
  })
}
