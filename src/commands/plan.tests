// `plan`, its options, and the mistakes in the sheets that it refuses.
import server/scenarios { CommandResult, remove_file, run_command, write_file }
import ../main {
  add_rows, draft_roster, expect_refused, july, june, names_at_risk, output_of, refusal_of,
  replace_in, text_of, with_demo, with_june_published,
}
import ../printouts { rows_of }

test "the demo's draft roster" with scenarios {
  with_demo(() => {
    expect run_command("plan {june}") == CommandResult { stdout: draft_roster.utf8_lossy() }
  })
}

test "the clerk can set the price, the notice and the number of reserves" with scenarios {
  with_demo(() => {
    output = run_command("plan {june} --price 2.5 --notice 1 --reserves 0").stdout
    expect output.contains("2.5 h of shed credit") and not output.contains("to stay qualified")
    expect output.contains("driver   1 more")
  })
}

test "a later roster starts from the credit that's left" with scenarios {
  with_demo(() => {
    _ = output_of("publish --new {june} --price 7")
    expect run_command("plan {july}").stdout.contains("Bob Okafor        0.00  2.50")
  })
}

test "a roster warns of lapses in the closed season only if it runs through it" with scenarios {
  with_june_published(() => {
    _ = output_of("worked {june}")
    expect names_at_risk(output_of("plan demo 2027-10-01 2027-10-31")) == "Ivor Gus"
    expect names_at_risk(output_of("plan demo 2027-10-01 2028-03-31"))
      == "Ivor Gus Di Di Hana Ed Ann Ann Bob Bob"
  })
}

test "a volunteer has to be renamed in published.json too, and keeps what they've spent"
    with scenarios {
  with_june_published(() => {
    for file in ["volunteers.csv", "availability.csv", "qualifications.csv", "shed.csv"] {
      replace_in(file, "Bob Okafor", "Rob Okafor")
    }

    expect_refused(
      "plan {june}",
      "Bob Okafor is in the published crews, but isn't listed as a volunteer",
    )
    replace_in("published.json", "Bob Okafor", "Rob Okafor")
    expect rows_of(output_of("plan {june}"), "SHED CREDIT IN HOURS").has("Rob Okafor 16.00 0.50")
  })
}

test "a trainee who has qualified has lessons until their course is removed" with scenarios {
  with_demo(() => {
    add_rows("qualifications.csv", "Tom Ash,Jinty,fireman,2027-05-01,2028-04-30,\n")
    learning = output_of("plan {june}")
    expect learning.count("trainee fireman Tom Ash") == 2
    expect rows_of(learning, "TRAINING") == ["Tom Ash Jinty fireman 2 of 6"]

    replace_in("training.csv", "Tom Ash,Jinty,fireman,6\n", "")
    seats = rows_of(output_of("plan {june}"), "CREWS")
    expect not seats.any(row => row.contains("trainee"))
    expect seats.has("fireman Tom Ash 8 h of shed credit")
  })
}

test "a retired engine can be dropped, and its turns stay paid for" with scenarios {
  with_june_published(() => {
    for file in ["turns.csv", "qualifications.csv"] {
      text = text_of(file)
      write_file("demo/{file}", text.lines().filter(row => not row.contains("Manor")).join("\n"))
    }

    write_file("demo/engines.csv", "engine\nJinty\n")
    outcome = run_command("plan {july}")
    expect outcome.exit_code == 0 and outcome.stdout.contains("Hana Novak        0.00  2.00")
  })
}

test "a bad command line exits with 2" with scenarios {
  with_demo(() => {
    arguments = each("demo 2027-06-30 2027-06-01", "{june} --price 0", "{june} --notice 0", "demo")
    expect run_command("plan {arguments}").exit_code == 2
  })
}

test "a mistake in the records is reported, and no roster is printed" with scenarios {
  with_demo(() => {
    replace_in("shed.csv", "Gus Reid", "Gus Read")
    expect_refused("plan {june}", "Gus Read is in the shed work, but isn't listed as a volunteer")
    expect_refused(
      "plan nowhere 2027-06-01 2027-06-30",
      "\"nowhere/volunteers.csv\": no such file or folder",
    )
  })
}

test "an engine that's typed with other capitals is refused, on whatever date" with scenarios {
  with_demo(() => {
    (file, row, typed) = each(
      ("qualifications.csv", "Fay Quinn,", "jinty"),
      ("turns.csv", "2027-06-06,Branch,", "JINTY"),
    )

    replace_in(file, "{row}Jinty", "{row}{typed}")
    complaint = refusal_of(each("plan {june}", "plan {july}", "publish --new {june}"))
    expect complaint.contains(typed) and complaint.contains("Jinty")
  })
}

test "a list of engines catches a misspelled one" with scenarios {
  with_demo(() => {
    write_file("demo/engines.csv", "engine\nJinty\nManor\nBlack Five\n")
    expect run_command("plan {june}") == CommandResult { stdout: draft_roster.utf8_lossy() }
    replace_in("training.csv", "Jinty", "Jintey")
    expect_refused("plan {june}", "Jintey is in training.csv, but isn't listed in engines.csv")

    remove_file("demo/engines.csv")
    unlisted = run_command("plan {june}")
    expect unlisted.exit_code == 0 and unlisted.stdout.contains("Tom Ash  Jintey  fireman  0 of 6")
  })
}

test "a list of engines that's wrong, empty or unreadable isn't passed over" with scenarios {
  with_demo(() => {
    (file, text, problem) = each(
      ("engines.csv", "engine\nJinty\nManor\njinty\n", "jinty is listed twice in engines.csv"),
      ("engines.csv", "engine\n", "Jinty is in turns.csv, but isn't listed in engines.csv"),
      ("engines.csv", "", "engines.csv: engine: there's no column with this name"),
      ("engines.csv/makes it a folder", "", "engines.csv"),
    )

    write_file("demo/{file}", text)
    expect refusal_of("{each("plan", "publish --new")} {june}").contains(problem)
  })
}
