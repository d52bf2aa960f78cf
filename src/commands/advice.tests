// What `plan`, `publish` and `worked` advise when the records no longer allow a published crew.
import server/scenarios { run_command }
import ../main {
  bob_for_ann, expect_refused, june, last_resort, names_at_risk, output_of, refusal_of, replace_in,
  retype_branch, with_june_published,
}
import ../printouts { rows_of }

type Timetable = as_published | other_engine | no_turn

type Trouble =
  | nobody
  | driver_away
  | fireman_away
  | trainee_away
  | driver_lapsed
  | fireman_lapsed
  | no_teacher

// The commands that a refusal should name, with the one that fits first.
table remedies(is_signed_off: Bool, timetable: Timetable, trouble: Trouble) -> Str {
  _     | :as_published | :nobody => ""
  true  | _             | _       => "reopen"
  false | :as_published | _       => "swap cancel"
  false | :other_engine | _       => "engine cancel"
  false | :no_turn      | _       => "cancel"
}

test "a refusal of a published crew says how to mend it" with scenarios {
  with_june_published(() => {
    branch = "2027-06-05,Branch,Jinty\n"
    (file, row, typed, why) = each(
      (
        "turns.csv",
        branch,
        "2027-06-05,Branch,Manor\n",
        "it was published on Jinty, but the timetable now has Manor. "
          + "Correct the records, or run `engine` to move the crew to Manor. {last_resort}",
      ),
      (
        "availability.csv",
        "Bob Okafor,2027-06-05\n",
        "",
        "Bob Okafor isn't available. "
          + "Correct the records, or run `swap` to replace Bob Okafor. {last_resort}",
      ),
      (
        "turns.csv",
        branch,
        "",
        "the timetable has no such turn. "
          + "Correct the records, or run `cancel` to release and refund the crew.",
      ),
    )

    replace_in(file, row, typed)
    for command in ["plan", "publish"] {
      expect_refused("{command} {june}", "the crew of Branch on 2027-06-05 can't stand: {why}")
    }

    expect_refused(
      "worked {june}",
      "nothing was signed off, as the records don't allow Branch on 2027-06-05: {why}",
    )
  })
}

test "a turn with another engine and a dropout is mended by engine, and then by swap"
    with scenarios {
  with_june_published(() => {
    move = retype_branch("2027-06-05")
    replace_in("availability.csv", "Bob Okafor,2027-06-05\n", "")
    expect refusal_of("plan {june}").contains("run `engine` to move the crew to Manor")
    _ = output_of(move)
    expect refusal_of("plan {june}").contains("run `swap` to replace Bob Okafor")
    _ = output_of(bob_for_ann)

    planned = output_of("plan {june}")
    expect rows_of(planned, "CREWS")[0] == "Sat 2027-06-05 Branch Manor driver Ann Lee spare seat"
    expect rows_of(planned, "SHED CREDIT IN HOURS").has("Bob Okafor 8.00 8.50")
    expect names_at_risk(planned) == "Ivor Fay"
    expect rows_of(planned, "STILL AT RISK").all(row => row.contains(" Jinty "))
  })
}

test "whatever is wrong with a crew, it's broken up only as a last resort" with scenarios {
  set_time_limit(120s)
  with_june_published(() => {
    (is_signed_off, timetable, trouble) =
      (each(false, true), each(Timetable.all), each(Trouble.all))
    if is_signed_off { _ = output_of("worked {june}") }
    match timetable {
      :as_published => {}
      :other_engine => _ = retype_branch("2027-06-06")
      :no_turn => replace_in("turns.csv", "2027-06-06,Branch,Jinty\n", "")
    }

    match trouble {
      :nobody => {}
      :driver_away => replace_in("availability.csv", "Di Patel,2027-06-06\n", "")
      :fireman_away => replace_in("availability.csv", "Ed Marsh,2027-06-06\n", "")
      :trainee_away => replace_in("availability.csv", "Tom Ash,2027-06-06\n", "")
      :driver_lapsed => replace_in("qualifications.csv", "2026-09-01,2027", "2026-09-01,2026")
      :fireman_lapsed => replace_in("qualifications.csv", "2028-02-29", "2027-06-05")
      :no_teacher => replace_in("qualifications.csv", "2028-02-29,yes", "2028-02-29,no")
    }

    expected = remedies(is_signed_off, timetable, trouble)
    for command in ["plan", "publish", "worked"] {
      if is_signed_off and command == "worked" { continue }  // It skips such a turn.
      message = run_command("{command} {june}").stderr.replace("`", "")
      named = message.words().filter(word => ["engine", "swap", "cancel", "reopen"].has(word))
      expect named.join(" ") == expected
      expect message.contains("As a last resort, cancel") == (named.size > 1)
    }
  })
}
