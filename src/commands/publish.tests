// `publish`, and the file published.json that it starts.
import server/scenarios {
  CommandResult, check_all_or_nothing, check_concurrent, read_file, remove_file, run_command,
  write_file,
}
import ../archive
import ../ledger { Ledger }
import ../main {
  add_rows, bob_for_ann, draft_roster, engine_branch, expect_refused, july, june, output_of,
  refusal_of, reopen_diner, replace_in, text_of, with_demo, with_june_published,
}
import ../policy { Policy }
import ../roster
import ../samples
import ../sheets

const no_ledger =
  "demo has no published.json. Restore it, or add --new if this is the railway's first roster."

// Starts the ledger with a month in which no trains run.
fn publish_january() { _ = output_of("publish --new demo 2027-01-01 2027-01-31") }

test "publishing awards the draft, and doing it again spends nothing more" with scenarios {
  with_demo(() => {
    published = CommandResult {
      stdout: draft_roster.utf8_lossy().replace("Draft roster", "Roster"),
    }

    _ = output_of("plan {june}")
    expect read_file("demo/published.json") is none
    expect run_command("publish --new {june}") == published
    saved = read_file("demo/published.json")
    expect run_command("publish {june}") == published
    expect read_file("demo/published.json") == saved
  })
}

test "each roster's awards are saved, and a later one adds to them" with scenarios {
  with_demo(() => {
    var expected = Ledger.new()
    records = sheets.read(file => text_of(file))
    for date in [samples.day(12), samples.day(5), samples.day(6)] {
      command = if expected.crews.is_empty() { "publish --new" } else { "publish" }
      _ = output_of("{command} demo {date} {date}")
      expected = roster.plan(records, expected, Policy { first: date, last: date }).ledger
      expect read_file("demo/published.json") == archive.encode(expected).utf8_lossy()
    }

    expect expected.crews.size == 4
  })
}

test "the first roster needs --new, and no other may have it" with scenarios {
  with_demo(() => {
    expect_refused("publish {june}", no_ledger)
    _ = output_of("publish {june} --new")
    expect_refused(
      "publish {each(june, july)} --new",
      "demo already has published.json, so leave out --new",
    )
  })
}

test "a first roster that crews nothing still starts the ledger" with scenarios {
  with_demo(() => {
    publish_january()
    expect read_file("demo/published.json") == archive.encode(Ledger.new()).utf8_lossy()
    _ = refusal_of("publish --new {june}")
    _ = output_of("publish {june}")
  })
}

test "only publish takes --new" with scenarios {
  with_demo(() => {
    command = each("plan {june}", "cancel demo 2027-06-05 Diner")
    expect run_command("{command} --new").exit_code == 2
  })
}

test "credit isn't spent again when the ledger is lost" with scenarios {
  with_june_published(() => {
    add_rows("turns.csv", "2027-07-03,Branch,Jinty\n")
    add_rows("availability.csv", "Bob Okafor,2027-07-03\nEd Marsh,2027-07-03\n")
    saved = text_of("published.json")
    remove_file("demo/published.json")
    expect_refused("publish {july}", no_ledger)
    expect_refused("cancel demo 2027-06-05 Diner", "no crew is published for Diner on 2027-06-05")

    write_file("demo/published.json", saved)
    outcome = run_command("publish {july}")
    expect outcome.exit_code == 0 and outcome.stdout.contains("Bob Okafor        0.00  0.50")
    expect outcome.stdout.contains("Bob Okafor  spare seat")
    expect outcome.stdout.contains("Ed Marsh    spare seat")
  })
}

test "with nothing to change, publish and worked lay the file out afresh, but engine doesn't"
    with scenarios {
  with_june_published(() => {
    saved = text_of("published.json")
    add_rows("published.json", "\n\n")
    _ = output_of(engine_branch)
    expect text_of("published.json") == "{saved}\n\n"

    _ = output_of(each("worked {july}", "publish {june}"))
    expect text_of("published.json") == saved
  })
}

test "a damaged ledger is refused and left as it is" with scenarios {
  with_june_published(() => {
    (part, damage) = each(
      ("]", ""),
      ("Cyril Webb", "Bob Okafor"),
      ("8.00", "-8.00"),
      ("Hana Novak", "Cyril Webb"),  // He's now both driver and fireman on 5 June.
      ("Tom Ash", "Di Patel"),       // She's now both driver and trainee on 6 June.
    )

    replace_in("published.json", part, damage)
    complaint = refusal_of(
      each(
        "plan {june}",
        "plan {july}",
        "publish {june}",
        "publish {july}",
        "publish --new {july}",
        "cancel demo 2027-06-05 Diner",
      )
    )

    expect complaint.contains("published.json is damaged")
  })
}

test "a ledger that's empty or can't be read isn't taken for a fresh start" with scenarios {
  with_demo(() => {
    write_file(each("demo/published.json", "demo/published.json/makes it a folder"), "")
    command = each("plan", "publish", "publish --new")
    expect refusal_of("{command} {june}").contains("published.json")
  })
}

test "a published turn is only changed with published.json and sound records" with scenarios {
  with_june_published(() => {
    command = each("{bob_for_ann}", "worked {june}", "{reopen_diner}", "{engine_branch}")
    replace_in("published.json", "Hana Novak", "Hana Nowak")
    expect_refused(command, "Hana Nowak is in the published crews, but isn't listed as a volunteer")
    replace_in("shed.csv", "Gus Reid", "Gus Read")
    expect_refused(command, "Gus Read is in the shed work, but isn't listed as a volunteer")
    remove_file("demo/published.json")
    expect_refused(command, "demo has no published.json. Restore it, or publish a roster first.")
  })
}

test "two clerks who publish at once can't spend the same credit" with scenarios {
  with_demo(() => {
    publish_january()
    second = each("publish demo 2027-06-06 2027-06-30", "plan {june}")
    check_concurrent("publish demo 2027-06-01 2027-06-06 --price 9", second)
  })
}

test "a first roster is safe beside another run, even another first one" with scenarios {
  with_demo(() => {
    second = "{each("publish --new", "publish", "plan")} demo 2027-06-06 2027-06-30"
    check_concurrent("publish --new demo 2027-06-01 2027-06-06 --price 9", second)
  })
}

test "whatever fails, a roster is published whole or not at all" with scenarios {
  set_time_limit(120s)
  with_demo(() => {
    publish_january()
    check_all_or_nothing("publish {june}")
  })
}

test "whatever fails, a first roster is published whole or not at all" with scenarios {
  set_time_limit(120s)
  with_demo(() => check_all_or_nothing("publish --new {june}"))
}
