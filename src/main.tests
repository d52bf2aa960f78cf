// These tests run the real command on a simulated machine that has the demo railway.
import server/scenarios {
  CommandResult, check_all_or_nothing, check_concurrent, read_file, remove_file, run_command,
  write_file,
}
import ./printouts { rows_of, single_spaced }
import ./samples

const demo = embed "../demo/"
const draft_roster: [u8] = embed "../test/demo.out"
const june = "demo 2027-06-01 2027-06-30"
const july = "demo 2027-07-01 2027-07-31"

fn with_demo(scene: fn()) {
  sheet_files = demo.filter(((name, _)) => name.ends_with(".csv"))
  files = sheet_files.map(((name, contents)) => ("demo/{name}", contents))
  scenarios.run(
    main,
    autostart: false,
    files: files.map(((path, contents)) => (path[..], contents)),
    scene,
  )
}

fn with_june_published(scene: fn()) {
  with_demo(() => {
    _ = output_of("publish --new {june}")
    scene()
  })
}

fn text_of(file: Str) -> Text {
  read_file("demo/{file}") else panic("the demo has that file")
}

fn replace_in(file: Str, old_text: Str, new_text: Str) {
  write_file("demo/{file}", text_of(file).replace(old_text, new_text))
}

fn add_rows(file: Str, rows: Str) { write_file("demo/{file}", text_of(file) + rows) }

// Runs a command that has to succeed, and returns what it printed, with one space between words.
fn output_of(command: Str) -> Text {
  outcome = run_command(command)
  expect (outcome.exit_code, outcome.stderr) == (0, "")
  single_spaced(outcome.stdout)
}

// Runs a command that has to be refused, and returns its complaint. A refusal exits with 1, prints
// no roster, and neither creates nor changes published.json.
fn refusal_of(command: Str) -> Text {
  saved = read_file("demo/published.json")
  outcome = run_command(command)
  expect outcome == CommandResult { exit_code: 1, stderr: outcome.stderr }
  expect read_file("demo/published.json") == saved
  outcome.stderr
}

fn expect_refused(command: Str, message: Str) {
  expect refusal_of(command) == "footplate: {message}\n"
}

const no_ledger =
  "demo has no published.json. Restore it, or add --new if this is the railway's first roster."

// Starts the ledger with a month in which no trains run.
fn publish_january() { _ = output_of("publish --new demo 2027-01-01 2027-01-31") }

test "the demo's draft roster" with scenarios {
  with_demo(() => {
    expect run_command("plan {june}") == CommandResult { stdout: draft_roster.utf8_lossy() }
  })
}

test "the clerk can set the price, the notice and the number of reserves" with scenarios {
  with_demo(() => {
    output = run_command("plan {june} --price 2.5 --notice 1 --reserves 0").stdout
    expect output.contains("2.5 h of shed credit") and not output.contains("to stay qualified")
    expect output.contains("driver   1 more")
  })
}

test "a bad command line exits with 2" with scenarios {
  with_demo(() => {
    arguments = each("demo 2027-06-30 2027-06-01", "{june} --price 0", "{june} --notice 0", "demo")
    expect run_command("plan {arguments}").exit_code == 2
  })
}

test "a mistake in the records is reported, and no roster is printed" with scenarios {
  with_demo(() => {
    replace_in("shed.csv", "Gus Reid", "Gus Read")
    expect_refused("plan {june}", "Gus Read is in the shed work, but isn't listed as a volunteer")
    expect_refused(
      "plan nowhere 2027-06-01 2027-06-30",
      "\"nowhere/volunteers.csv\": no such file or folder",
    )
  })
}

test "an engine that's typed with other capitals is refused, on whatever date" with scenarios {
  with_demo(() => {
    (file, row, typed) = each(
      ("qualifications.csv", "Fay Quinn,", "jinty"),
      ("turns.csv", "2027-06-06,Branch,", "JINTY"),
    )

    replace_in(file, "{row}Jinty", "{row}{typed}")
    complaint = refusal_of(each("plan {june}", "plan {july}", "publish --new {june}"))
    expect complaint.contains(typed) and complaint.contains("Jinty")
  })
}

test "a list of engines catches a misspelled one" with scenarios {
  with_demo(() => {
    write_file("demo/engines.csv", "engine\nJinty\nManor\nBlack Five\n")
    expect run_command("plan {june}") == CommandResult { stdout: draft_roster.utf8_lossy() }
    replace_in("training.csv", "Jinty", "Jintey")
    expect_refused("plan {june}", "Jintey is in training.csv, but isn't listed in engines.csv")

    remove_file("demo/engines.csv")
    unlisted = run_command("plan {june}")
    expect unlisted.exit_code == 0 and unlisted.stdout.contains("Tom Ash  Jintey  fireman  0 of 6")
  })
}

test "a list of engines that's wrong, empty or unreadable isn't passed over" with scenarios {
  with_demo(() => {
    (file, text, problem) = each(
      ("engines.csv", "engine\nJinty\nManor\njinty\n", "jinty is listed twice in engines.csv"),
      ("engines.csv", "engine\n", "Jinty is in turns.csv, but isn't listed in engines.csv"),
      ("engines.csv", "", "engines.csv: engine: there's no column with this name"),
      ("engines.csv/makes it a folder", "", "engines.csv"),
    )

    write_file("demo/{file}", text)
    expect refusal_of("{each("plan", "publish --new")} {june}").contains(problem)
  })
}

test "a retired engine can be dropped, and its turns stay paid for" with scenarios {
  with_june_published(() => {
    for file in ["turns.csv", "qualifications.csv"] {
      text = text_of(file)
      write_file("demo/{file}", text.lines().filter(row => not row.contains("Manor")).join("\n"))
    }

    write_file("demo/engines.csv", "engine\nJinty\n")
    outcome = run_command("plan {july}")
    expect outcome.exit_code == 0 and outcome.stdout.contains("Hana Novak        0.00  2.00")
  })
}

test "publishing awards the draft, and doing it again spends nothing more" with scenarios {
  with_demo(() => {
    published = CommandResult {
      stdout: draft_roster.utf8_lossy().replace("Draft roster", "Roster"),
    }

    _ = output_of("plan {june}")
    expect read_file("demo/published.json") is none
    expect run_command("publish --new {june}") == published
    saved = read_file("demo/published.json")
    expect run_command("publish {june}") == published
    expect read_file("demo/published.json") == saved
  })
}

test "the first roster needs --new, and no other may have it" with scenarios {
  with_demo(() => {
    expect_refused("publish {june}", no_ledger)
    _ = output_of("publish {june} --new")
    expect_refused(
      "publish {each(june, july)} --new",
      "demo already has published.json, so leave out --new",
    )
  })
}

test "a first roster that crews nothing still starts the ledger" with scenarios {
  with_demo(() => {
    publish_january()
    expect read_file("demo/published.json") == archive.encode(Ledger.new()).utf8_lossy()
    _ = refusal_of("publish --new {june}")
    _ = output_of("publish {june}")
  })
}

test "only publish takes --new" with scenarios {
  with_demo(() => {
    command = each("plan {june}", "cancel demo 2027-06-05 Diner")
    expect run_command("{command} --new").exit_code == 2
  })
}

test "a later roster starts from the credit that's left" with scenarios {
  with_demo(() => {
    _ = output_of("publish --new {june} --price 7")
    expect run_command("plan {july}").stdout.contains("Bob Okafor        0.00  2.50")
  })
}

test "each roster's awards are saved, and a later one adds to them" with scenarios {
  with_demo(() => {
    var expected = Ledger.new()
    records = sheets.read(file => text_of(file))
    for date in [samples.day(12), samples.day(5), samples.day(6)] {
      command = if expected.crews.is_empty() { "publish --new" } else { "publish" }
      _ = output_of("{command} demo {date} {date}")
      expected = roster.plan(records, expected, Policy { first: date, last: date }).ledger
      expect read_file("demo/published.json") == archive.encode(expected).utf8_lossy()
    }

    expect expected.crews.size == 4
  })
}

test "a damaged ledger is refused and left as it is" with scenarios {
  with_june_published(() => {
    (part, damage) = each(
      ("]", ""),
      ("Cyril Webb", "Bob Okafor"),
      ("8.00", "-8.00"),
      ("Hana Novak", "Cyril Webb"),  // He's now both driver and fireman on 5 June.
      ("Tom Ash", "Di Patel"),       // She's now both driver and trainee on 6 June.
    )

    replace_in("published.json", part, damage)
    complaint = refusal_of(
      each(
        "plan {june}",
        "plan {july}",
        "publish {june}",
        "publish {july}",
        "publish --new {july}",
        "cancel demo 2027-06-05 Diner",
      )
    )

    expect complaint.contains("published.json is damaged")
  })
}

test "a ledger that's empty or can't be read isn't taken for a fresh start" with scenarios {
  with_demo(() => {
    write_file(each("demo/published.json", "demo/published.json/makes it a folder"), "")
    command = each("plan", "publish", "publish --new")
    expect refusal_of("{command} {june}").contains("published.json")
  })
}

test "credit isn't spent again when the ledger is lost" with scenarios {
  with_june_published(() => {
    add_rows("turns.csv", "2027-07-03,Branch,Jinty\n")
    add_rows("availability.csv", "Bob Okafor,2027-07-03\nEd Marsh,2027-07-03\n")
    saved = text_of("published.json")
    remove_file("demo/published.json")
    expect_refused("publish {july}", no_ledger)
    expect_refused("cancel demo 2027-06-05 Diner", "no crew is published for Diner on 2027-06-05")

    write_file("demo/published.json", saved)
    outcome = run_command("publish {july}")
    expect outcome.exit_code == 0 and outcome.stdout.contains("Bob Okafor        0.00  0.50")
    expect outcome.stdout.contains("Bob Okafor  spare seat")
    expect outcome.stdout.contains("Ed Marsh    spare seat")
  })
}

test "two clerks who publish at once can't spend the same credit" with scenarios {
  with_demo(() => {
    publish_january()
    second = each("publish demo 2027-06-06 2027-06-30", "plan {june}")
    check_concurrent("publish demo 2027-06-01 2027-06-06 --price 9", second)
  })
}

test "a first roster is safe beside another run, even another first one" with scenarios {
  with_demo(() => {
    second = "{each("publish --new", "publish", "plan")} demo 2027-06-06 2027-06-30"
    check_concurrent("publish --new demo 2027-06-01 2027-06-06 --price 9", second)
  })
}

test "whatever fails, a roster is published whole or not at all" with scenarios {
  set_time_limit(120s)
  with_demo(() => {
    publish_january()
    check_all_or_nothing("publish {june}")
  })
}

test "whatever fails, a first roster is published whole or not at all" with scenarios {
  set_time_limit(120s)
  with_demo(() => check_all_or_nothing("publish --new {june}"))
}

test "canceling a turn refunds its crew once" with scenarios {
  with_june_published(() => {
    expect run_command("cancel demo 2027-06-05 Diner").stdout == """
      CANCELED  Sat 2027-06-05  Diner  Manor
      Name        Hours refunded
      Cyril Webb            0.00
      Hana Novak            8.00

      """
    expect_refused("cancel demo 2027-06-05 Diner", "no crew is published for Diner on 2027-06-05")
    expect run_command("plan {july}").stdout.contains("Hana Novak        0.00  10.00")
  })
}

test "when somebody drops out, their turn can be canceled, and only it changes" with scenarios {
  with_june_published(() => {
    replace_in("availability.csv", "Cyril Webb,2027-06-05\n", "")
    expect_refused(
      "publish {june}",
      "the crew of Diner on 2027-06-05 can't stand: Cyril Webb isn't available. "
        + "Correct the records, or run `swap` to replace Cyril Webb. {last_resort}",
    )

    _ = output_of("cancel demo 2027-06-05 Diner")
    crews = run_command("publish {june}").stdout.cut_text("RESERVES").0
    expect crews
      == draft_roster.utf8_lossy()
        .cut_text("RESERVES").0
        .replace("Draft roster", "Roster")
        .replace("Cyril Webb  to stay qualified", "Ann Lee     spare seat")
  })
}

test "a cancellation is safe beside other runs, and whatever fails" with scenarios {
  set_time_limit(120s)
  cancel = "cancel demo 2027-06-05 Diner"
  with_june_published(() => {
    match each(0, 1, 2) {
      0 => check_concurrent(cancel, cancel)
      1 => check_concurrent(cancel, "publish {june}")
      else => check_all_or_nothing(cancel)
    }
  })
}

const bob_for_ann = "swap demo 2027-06-05 Branch 'Bob Okafor' 'Ann Lee'"
const fay_for_gus = "swap demo 2027-06-05 Branch 'Fay Quinn' 'Gus Reid'"
const reopen_diner = "reopen demo 2027-06-05 Diner"
const engine_branch = "engine demo 2027-06-05 Branch"

test "a dropout is swapped and refunded, and the rest of the crew stays" with scenarios {
  with_june_published(() => {
    replace_in("availability.csv", "Bob Okafor,2027-06-05\n", "")
    expect run_command(bob_for_ann).stdout == """
      SWAPPED  Sat 2027-06-05  Branch  Jinty
      Name        Hours refunded
      Bob Okafor            8.00

      NEW CREW
      Seat     Name       Why
      driver   Ann Lee    spare seat
      fireman  Fay Quinn  to stay qualified

      """

    planned = output_of("plan {june}")
    expect rows_of(planned, "CREWS")[..2] == [
      "Sat 2027-06-05 Branch Jinty driver Ann Lee spare seat",
      "fireman Fay Quinn to stay qualified",
    ]
    expect planned.contains("Bob Okafor 8.00 8.50")
  })
}

test "somebody who gave up their turn is at risk, until they stand in on another" with scenarios {
  with_june_published(() => {
    expect output_of(fay_for_gus).contains("fireman Gus Reid spare seat")
    expect rows_of(output_of("plan {june}"), "STILL AT RISK")[1].starts_with("Fay Quinn Jinty")

    swapped = output_of("swap demo 2027-06-06 Branch 'Ed Marsh' 'Fay Quinn'")
    expect swapped.contains("Ed Marsh 0.00\nTom Ash 8.00")
    expect rows_of(swapped, "NEW CREW")[1..] == ["fireman Fay Quinn to stay qualified"]
    planned = output_of("plan {june}")
    expect planned.contains("Tom Ash 0.00 12.00") and planned.contains("1 of 6")
  })
}

test "a swap takes the clerk's price and notice" with scenarios {
  with_june_published(() => {
    (options, why, credit) = each(
      ("--price 2.5", "2.5 h of shed credit", "2.50 0.50"),
      ("--price 2.5 --notice 120", "to stay qualified", "0.00 3.00"),
    )

    expect output_of("{fay_for_gus} {options}").contains("fireman Gus Reid {why}")
    expect output_of("plan {june}").contains("Gus Reid {credit}")
  })
}

test "a swap that's refused says why, and changes nothing" with scenarios {
  with_june_published(() => {
    (turn, names, why) = each(
      ("Branch", "'Bob Okafor' 'Ivor Price'", "Ivor Price isn't available"),
      ("Branch", "'Fay Quinn' 'Tom Ash'", "Tom Ash isn't qualified as its fireman on that date"),
      (
        "Branch",
        "'Bob Okafor'",
        "Bob Okafor needs a stand-in, as only a trainee may leave without one",
      ),
      ("Branch", "'Gus Reid' 'Ed Marsh'", "Gus Reid isn't aboard"),
      ("Diner", "'Hana Novak' 'Fay Quinn'", "Fay Quinn already has a seat that day"),
    )

    expect_refused(
      "swap demo 2027-06-05 {turn} {names}",
      "{turn} on 2027-06-05 can't be changed: {why}",
    )
    expect_refused(
      "swap demo 2027-06-12 Diner {names}",
      "no crew is published for Diner on 2027-06-12",
    )
  })
}

test "a trainee may leave without a stand-in" with scenarios {
  with_june_published(() => {
    expect output_of("swap demo 2027-06-12 Branch 'Tom Ash'").contains("Tom Ash 0.00")
    expect rows_of(output_of("plan {june}"), "TRAINING") == ["Tom Ash Jinty fireman 1 of 6"]
  })
}

test "a published turn is only changed with published.json and sound records" with scenarios {
  with_june_published(() => {
    command = each("{bob_for_ann}", "worked {june}", "{reopen_diner}", "{engine_branch}")
    replace_in("published.json", "Hana Novak", "Hana Nowak")
    expect_refused(command, "Hana Nowak is in the published crews, but isn't listed as a volunteer")
    replace_in("shed.csv", "Gus Reid", "Gus Read")
    expect_refused(command, "Gus Read is in the shed work, but isn't listed as a volunteer")
    remove_file("demo/published.json")
    expect_refused(command, "demo has no published.json. Restore it, or publish a roster first.")
  })
}

test "a swap is safe beside other runs, and whatever fails" with scenarios {
  set_time_limit(120s)
  with_june_published(() => {
    match each(0, 1, 2) {
      0 => check_concurrent(bob_for_ann, "swap demo 2027-06-05 Diner 'Cyril Webb' 'Ann Lee'")
      1 => check_concurrent(bob_for_ann, "cancel demo 2027-06-05 Branch")
      else => check_all_or_nothing(bob_for_ann)
    }
  })
}

test "turns aren't signed off until their dropouts have been swapped" with scenarios {
  with_june_published(() => {
    replace_in("availability.csv", "Bob Okafor,2027-06-05\n", "")
    replace_in("availability.csv", "Fay Quinn,2027-06-05\n", "")
    expect_refused(
      "worked {june}",
      "nothing was signed off, as the records don't allow Branch on 2027-06-05: "
        + "Bob Okafor isn't available. "
        + "Correct the records, or run `swap` to replace Bob Okafor. {last_resort}",
    )

    _ = output_of(bob_for_ann)
    _ = output_of(fay_for_gus)
    expect run_command("worked {june}").stdout == """
      SIGNED OFF
      Date            Turn    Engine
      Sat 2027-06-05  Branch  Jinty
      Sat 2027-06-05  Diner   Manor
      Sun 2027-06-06  Branch  Jinty
      Sat 2027-06-12  Branch  Jinty

      RENEWALS
      Name        Engine  Grade   Old date    New date
      Cyril Webb  Manor   driver  2027-06-19  2028-06-19

      """
  })
}

test "the clerk sets the term, and a day that the month lacks becomes its last" with scenarios {
  with_june_published(() => {
    replace_in("qualifications.csv", "2027-06-19", "2027-07-31")
    for arguments in ["{june} --term 0", "{june} --term 121", "demo 2027-06-30 2027-06-01"] {
      expect run_command("worked {arguments}").exit_code == 2
    }

    expect rows_of(output_of("worked {june} --term 7"), "RENEWALS") == [
      "Fay Quinn Jinty fireman 2027-07-10 2028-02-10",
      "Cyril Webb Manor driver 2027-07-31 2028-02-29",
    ]
  })
}

test "with a longer notice, a seat that was paid for renews its holder too" with scenarios {
  with_june_published(() => {
    renewals = rows_of(output_of("worked {june} --notice 209"), "RENEWALS")
    expect renewals[2..] == ["Di Patel Jinty driver 2027-12-31 2028-12-31"]
  })
}

test "next year's renewal follows on from this year's" with scenarios {
  with_june_published(() => {
    _ = output_of("worked {june}")
    add_rows("turns.csv", "2028-05-06,Diner,Manor\n")
    add_rows("availability.csv", "Cyril Webb,2028-05-06\nFay Quinn,2028-05-06\n")
    may = "demo 2028-05-01 2028-05-31"
    expect rows_of(output_of("publish {may}"), "CREWS") == [
      "Sat 2028-05-06 Diner Manor driver Cyril Webb to stay qualified",
      "fireman Fay Quinn spare seat",
    ]
    expect rows_of(output_of("worked {may}"), "RENEWALS")
      == ["Cyril Webb Manor driver 2028-06-19 2029-06-19"]
  })
}

test "signing off is safe beside other runs, and whatever fails" with scenarios {
  set_time_limit(120s)
  worked = "worked {june}"
  with_june_published(() => {
    match each(0, 1, 2, 3) {
      0 => check_concurrent(worked, "{worked} --term 1")
      1 => check_concurrent(worked, fay_for_gus)
      2 => check_concurrent(worked, "cancel demo 2027-06-05 Diner")
      else => check_all_or_nothing(worked)
    }
  })
}

const first_weekend = "demo 2027-06-01 2027-06-06"
const cyril_renewed = "Cyril Webb Manor driver 2027-06-19 2028-06-19"
const fay_renewed = "Fay Quinn Jinty fireman 2027-07-10 2028-07-10"
const to_renew = "TO RENEW ONCE THE TURN IS WORKED"

// Only Cyril could drive it, and his sheet's date is in June.
fn add_july_diner() {
  add_rows("turns.csv", "2027-07-17,Diner,Manor\n")
  add_rows("availability.csv", "Cyril Webb,2027-07-17\nHana Novak,2027-07-17\n")
}

fn all_sheets() -> List<Text?> {
  demo.filter(((name, _)) => name.ends_with(".csv")).map(((name, _)) => read_file("demo/{name}"))
}

test "rosters show what's been worked and renewed, and the sheets stay as they were"
    with scenarios {
  with_june_published(() => {
    add_july_diner()
    typed = all_sheets()
    expect rows_of(output_of("plan {july}"), "TURNS WITHOUT A CREW")
      == ["Sat 2027-07-17 Diner Manor"]

    signed = output_of("worked {first_weekend}")
    expect rows_of(signed, "SIGNED OFF").size == 3
    expect rows_of(signed, "RENEWALS") == [fay_renewed, cyril_renewed]
    saved = read_file("demo/published.json")
    expect output_of("worked {first_weekend}") == "SIGNED OFF\nNone.\n\nRENEWALS\nNone."
    expect read_file("demo/published.json") == saved

    next = output_of("publish {july}")
    expect next.contains("driver Cyril Webb spare seat\nfireman Hana Novak spare seat")
    expect rows_of(next, to_renew).is_empty()
    expect rows_of(next, "RENEWED") == [cyril_renewed, fay_renewed]
    expect next.contains("{fay_renewed}\n\nTRAINING")

    past = output_of("plan {june}")
    expect past.count("(worked)") == 3 and past.contains("2027-06-05 Diner (worked) Manor driver")
    expect rows_of(past, "RESERVES").filter(row => not row.starts_with("fireman"))
      == ["Sat 2027-06-12 Branch Jinty driver Ann Lee", "Sat 2027-06-12 Diner Manor driver Ann Lee"]
    expect all_sheets() == typed
  })
}

test "the sheet wins over a renewal, and typing in the renewed date adds nothing" with scenarios {
  with_june_published(() => {
    _ = output_of("worked {june}")
    replace_in("qualifications.csv", "2027-06-19", "2027-07-31")
    planned = output_of("plan {july}")
    expect rows_of(planned, "STILL AT RISK")[1].starts_with("Cyril Webb Manor driver 2027-07-31")
    expect rows_of(planned, "RENEWED") == [fay_renewed] and rows_of(planned, to_renew).is_empty()
    expect rows_of(output_of("worked {june}"), "RENEWALS").is_empty()

    replace_in("qualifications.csv", "2027-07-31", "2028-06-19")
    next_year = output_of("plan demo 2028-06-01 2028-06-30")
    expect rows_of(next_year, "STILL AT RISK")
      .any(row => row.starts_with("Cyril Webb Manor driver 2028-06-19"))
    expect rows_of(next_year, "RENEWED") == [fay_renewed]
  })
}

test "a renewal goes with its row, and even a signed-off crew has to fit the records"
    with scenarios {
  with_june_published(() => {
    add_july_diner()
    _ = output_of("worked {june}")
    replace_in("qualifications.csv", "Cyril Webb,Manor,driver,2015-06-20,2027-06-19,\n", "")
    expect not output_of("plan {july}").contains("Cyril Webb")
    expect_refused(
      "plan {june}",
      "the crew of Diner on 2027-06-05 can't stand: "
        + "Cyril Webb isn't qualified as its driver on that date. "
        + "Correct the records, or reopen that turn if it was signed off by mistake.",
    )
  })
}

test "a signed-off turn stands until it's reopened, once no crew depends on it" with scenarios {
  with_june_published(() => {
    add_july_diner()
    _ = output_of("worked {first_weekend}")
    _ = output_of("publish {july}")
    closed = "can't be changed: it's signed off as worked. Reopen it first, if that was a mistake."
    expect_refused("cancel demo 2027-06-05 Diner", "Diner on 2027-06-05 {closed}")
    expect_refused(bob_for_ann, "Branch on 2027-06-05 {closed}")
    expect_refused(
      reopen_diner,
      "Diner on 2027-06-05 can't be changed: "
        + "the crew of Diner on 2027-07-17 depends on what it renewed",
    )

    _ = output_of("cancel demo 2027-07-17 Diner")
    expect run_command(reopen_diner).stdout == """
      REOPENED  Sat 2027-06-05  Diner  Manor

      RENEWALS TAKEN BACK
      Name        Engine  Grade   Old date    New date
      Cyril Webb  Manor   driver  2027-06-19  2028-06-19

      """
    expect_refused(reopen_diner, "Diner on 2027-06-05 isn't signed off")
    expect_refused("reopen demo 2027-07-17 Diner", "no crew is published for Diner on 2027-07-17")

    planned = output_of("plan {july}")
    expect rows_of(planned, "TURNS WITHOUT A CREW") == ["Sat 2027-07-17 Diner Manor"]
    expect rows_of(planned, to_renew)
      == ["Cyril Webb Manor driver 2027-06-19 Diner, Sat 2027-06-05"]
    expect rows_of(planned, "RENEWED") == [fay_renewed] and planned.contains("Hana Novak 0.00 2.00")
  })
}

test "reopening is safe beside other runs, and whatever fails" with scenarios {
  set_time_limit(120s)
  with_june_published(() => {
    add_july_diner()
    _ = output_of("worked {june}")
    match each(0, 1, 2) {
      0 => check_concurrent(reopen_diner, reopen_diner)
      1 => check_concurrent(reopen_diner, "publish {july}")
      else => check_all_or_nothing(reopen_diner)
    }
  })
}

// Types a new engine for one day's Branch in turns.csv, and returns the command that moves it.
fn retype_branch(date: Str, from: Str = "Jinty", to: Str = "Manor") -> Text {
  replace_in("turns.csv", "{date},Branch,{from}", "{date},Branch,{to}")
  "engine demo {date} Branch"
}

fn qualify_di_and_ed_on_manor() {
  add_rows("qualifications.csv", "Di Patel,Manor,driver,2026-09-01,2027-12-31,\n")
  add_rows("qualifications.csv", "Ed Marsh,Manor,fireman,2018-03-01,2028-02-29,yes\n")
}

test "a crew moves with its turn, which stops counting on the old engine" with scenarios {
  with_june_published(() => {
    expect run_command(retype_branch("2027-06-05")) == CommandResult {
      stdout: """
        ENGINE CHANGED
        Date            Turn    Old engine  New engine
        Sat 2027-06-05  Branch  Jinty       Manor

        CREW
        Seat     Name        Why
        driver   Bob Okafor  8 h of shed credit
        fireman  Fay Quinn   to stay qualified

        """,
    }

    planned = output_of("plan {june}")
    expect rows_of(planned, "CREWS")[..2] == [
      "Sat 2027-06-05 Branch Manor driver Bob Okafor 8 h of shed credit",
      "fireman Fay Quinn to stay qualified",
    ]
    expect planned.contains("Bob Okafor 16.00 0.50")
    expect rows_of(planned, "STILL AT RISK")[1].starts_with("Fay Quinn Jinty fireman")
    expect rows_of(planned, to_renew)
      == ["Cyril Webb Manor driver 2027-06-19 Diner, Sat 2027-06-05"]

    signed = output_of("worked {june}")
    expect rows_of(signed, "SIGNED OFF").size == 4
    expect rows_of(signed, "RENEWALS") == [cyril_renewed]
  })
}

test "a turn that has moved renews qualifications on its new engine" with scenarios {
  with_june_published(() => {
    replace_in("qualifications.csv", "2025-07-11,2028-07-10", "2025-07-11,2027-07-20")
    _ = output_of(retype_branch("2027-06-05"))
    expect rows_of(output_of("worked {june}"), "RENEWALS")
      == ["Fay Quinn Manor fireman 2027-07-20 2028-07-20", cyril_renewed]
  })
}

test "a trainee with no course on the new engine comes off, and is refunded" with scenarios {
  with_june_published(() => {
    qualify_di_and_ed_on_manor()
    expect run_command(retype_branch("2027-06-06")) == CommandResult {
      stdout: """
        ENGINE CHANGED
        Date            Turn    Old engine  New engine
        Sun 2027-06-06  Branch  Jinty       Manor

        TAKEN OFF
        Name     Hours refunded
        Tom Ash            8.00

        CREW
        Seat     Name      Why
        driver   Di Patel  8 h of shed credit
        fireman  Ed Marsh  spare seat

        """,
    }

    planned = output_of("plan {june}")
    expect planned.contains("Tom Ash 0.00 12.00") and planned.contains("Di Patel 8.00 0.00")
    expect rows_of(planned, "TRAINING") == ["Tom Ash Jinty fireman 1 of 6"]
  })
}

test "a trainee comes along until their course on the new engine is used up" with scenarios {
  with_june_published(() => {
    qualify_di_and_ed_on_manor()
    add_rows("training.csv", "Tom Ash,Manor,fireman,1\n")
    expect rows_of(output_of(retype_branch("2027-06-06")), "CREW")[2]
      == "trainee fireman Tom Ash 8 h of shed credit"
    planned = output_of("plan {june}")
    expect planned.contains("Tom Ash 8.00 4.00")
    expect rows_of(planned, "TRAINING")
      == ["Tom Ash Jinty fireman 1 of 6", "Tom Ash Manor fireman 1 of 1"]

    second = output_of(retype_branch("2027-06-12"))
    expect rows_of(second, "TAKEN OFF") == ["Tom Ash 0.00"] and rows_of(second, "CREW").size == 2
    expect rows_of(output_of("plan {june}"), "TRAINING")
      == ["Tom Ash Jinty fireman 0 of 6", "Tom Ash Manor fireman 1 of 1"]
  })
}

test "the same engine leaves published.json alone, however it's laid out" with scenarios {
  with_june_published(() => {
    add_rows("published.json", each("", "\n\n"))
    saved = read_file("demo/published.json")
    expect run_command(engine_branch) == CommandResult {
      stdout: "Branch on 2027-06-05 is already on Jinty, so nothing was changed.\n",
    }

    expect read_file("demo/published.json") == saved
  })
}

test "moving a turn and moving it back leaves the roster as it was" with scenarios {
  with_june_published(() => {
    _ = output_of(retype_branch("2027-06-05"))
    _ = output_of(retype_branch("2027-06-05", from: "Manor", to: "Jinty"))
    expect run_command("plan {june}") == CommandResult { stdout: draft_roster.utf8_lossy() }
  })
}

test "a change of engine that's refused says why, and changes nothing" with scenarios {
  with_june_published(() => {
    expect run_command("engine demo 2027-06-05").exit_code == 2
    expect_refused("engine demo 2027-06-12 Diner", "no crew is published for Diner on 2027-06-12")
    expect_refused(
      retype_branch("2027-06-05", to: "manor"),
      "one engine is spelled manor in turns.csv, and Manor in turns.csv",
    )

    replace_in("turns.csv", "2027-06-05,Branch,manor\n", "")
    expect_refused(engine_branch, "Branch on 2027-06-05 can't be changed: it isn't in turns.csv")
  })
}

test "somebody who isn't qualified on the new engine has to be swapped first" with scenarios {
  with_june_published(() => {
    move = retype_branch("2027-06-06")
    expect_refused(
      move,
      "Branch on 2027-06-06 can't be changed: "
        + "Di Patel isn't qualified as driver on Manor on that date. "
        + "Swap in somebody who's qualified on both engines, or cancel the turn.",
    )

    _ = output_of("swap demo 2027-06-06 Branch 'Di Patel' 'Ann Lee'")
    _ = output_of("swap demo 2027-06-06 Branch 'Ed Marsh' 'Fay Quinn'")
    expect rows_of(output_of(move), "CREW")
      == ["driver Ann Lee spare seat", "fireman Fay Quinn spare seat"]
  })
}

test "a signed-off turn has to be reopened before it changes its engine" with scenarios {
  with_june_published(() => {
    _ = output_of("worked {june}")
    expect_refused(
      retype_branch("2027-06-05"),
      "Branch on 2027-06-05 can't be changed: "
        + "it's signed off as worked. Reopen it first, if that was a mistake.",
    )

    _ = output_of("reopen demo 2027-06-05 Branch")
    _ = output_of(engine_branch)
    expect rows_of(output_of("worked {june}"), "SIGNED OFF") == ["Sat 2027-06-05 Branch Manor"]
    expect rows_of(output_of("plan {june}"), "RENEWED") == [cyril_renewed]
  })
}

test "a change of engine is safe beside other runs, and whatever fails" with scenarios {
  set_time_limit(120s)
  with_june_published(() => {
    qualify_di_and_ed_on_manor()
    add_rows("training.csv", "Tom Ash,Manor,fireman,1\n")
    move = retype_branch("2027-06-06")
    match each(0..5) {
      0 => check_concurrent(move, move)
      1 => check_concurrent(move, retype_branch("2027-06-12"))  // Tom can stay on only one.
      2 => check_concurrent(move, "worked {june}")
      3 => check_concurrent(move, "cancel demo 2027-06-06 Branch")
      else => check_all_or_nothing(move)
    }
  })
}

test "a suspension holds if the turns before it were signed off first" with scenarios {
  with_june_published(() => {
    _ = output_of("worked {first_weekend}")
    replace_in("qualifications.csv", "2027-06-19", "2027-06-10")
    _ = output_of("worked {june}")
    expect rows_of(output_of("plan {july}"), "RENEWED") == [fay_renewed]
  })
}

test "a later sign-off ends a suspension, until the clerk types another date" with scenarios {
  with_june_published(() => {
    replace_in("qualifications.csv", "2027-06-19", "2027-06-04")
    expect run_command("worked {june}").exit_code == 1

    replace_in("qualifications.csv", "2027-06-04", "2027-06-10")
    expect rows_of(output_of("worked {june}"), "RENEWALS")
      == [fay_renewed, "Cyril Webb Manor driver 2027-06-10 2028-06-10"]

    replace_in("qualifications.csv", "2027-06-10", "2027-06-09")
    expect rows_of(output_of("plan {july}"), "RENEWED") == [fay_renewed]
  })
}

const reopen_5th = "reopen demo 2027-06-05 Branch"
const reopen_6th = "reopen demo 2027-06-06 Branch"
const passed_on = "RENEWALS PASSED TO ANOTHER TURN"
const taken_back = "RENEWALS TAKEN BACK"

// She fires the Branch on 5 and 6 June. Both are signed off, and the first has renewed her.
fn with_fay_on_two_turns(scene: fn()) {
  with_june_published(() => {
    _ = output_of("swap demo 2027-06-06 Branch 'Ed Marsh' 'Fay Quinn'")
    _ = output_of("worked {june}")
    scene()
  })
}

test "correcting one sign-off doesn't lose a renewal that another turn earned" with scenarios {
  with_fay_on_two_turns(() => {
    reopened = run_command(reopen_5th)
    _ = output_of(fay_for_gus)
    expect rows_of(output_of("worked {june}"), "RENEWALS").is_empty()
    planned = output_of("plan {june}")
    expect rows_of(planned, "RENEWED") == [cyril_renewed, fay_renewed]
    expect rows_of(planned, "STILL AT RISK").map(row => "{row.cut(' ').0}") == ["Ivor"]
    expect reopened.stdout == """
      REOPENED  Sat 2027-06-05  Branch  Jinty

      RENEWALS PASSED TO ANOTHER TURN
      Name       Engine  Grade    Old date    New date    Passed to
      Fay Quinn  Jinty   fireman  2027-07-10  2028-07-10  Branch, Sun 2027-06-06

      """

    expect rows_of(output_of(reopen_6th), taken_back) == [fay_renewed]
    expect rows_of(output_of("plan {june}"), "RENEWED") == [cyril_renewed]
  })
}

test "a renewal that has passed on isn't given again, and can pass back" with scenarios {
  with_fay_on_two_turns(() => {
    for (command, title, rows) in [
      ("{reopen_5th}", passed_on, "{fay_renewed} Branch, Sun 2027-06-06"),
      ("worked {june}", "RENEWALS", ""),
      ("{reopen_6th}", passed_on, "{fay_renewed} Branch, Sat 2027-06-05"),
    ] {
      expect rows_of(output_of(command), title).join("\n") == rows
      expect rows_of(output_of("plan {june}"), "RENEWED") == [cyril_renewed, fay_renewed]
    }
  })
}

test "a crew that depends on a renewal holds only the last turn that earned it" with scenarios {
  with_fay_on_two_turns(() => {
    add_rows("turns.csv", "2027-07-17,Branch,Jinty\n")
    add_rows("availability.csv", "Ann Lee,2027-07-17\nFay Quinn,2027-07-17\n")
    _ = output_of("publish {july}")
    _ = output_of(reopen_5th)
    expect_refused(
      reopen_6th,
      "Branch on 2027-06-06 can't be changed: "
        + "the crew of Branch on 2027-07-17 depends on what it renewed",
    )
  })
}

test "two clerks can reopen both of the turns that earned a renewal at once" with scenarios {
  with_fay_on_two_turns(() => check_concurrent(reopen_5th, reopen_6th))
}

test "one seat's renewal can pass while the other's is taken back" with scenarios {
  with_june_published(() => {
    replace_in("qualifications.csv", "2022-05-01,2028-04-30", "2022-05-01,2027-06-30")
    _ = output_of("worked {june}")
    reopened = output_of(reopen_5th)
    expect rows_of(reopened, passed_on)
      == ["Bob Okafor Jinty driver 2027-06-30 2028-06-30 Branch, Sat 2027-06-12"]
    expect rows_of(reopened, taken_back) == [fay_renewed]
  })
}

const gus_renewed = "Gus Reid Jinty fireman 2027-09-30 2028-09-30"
const bob_for_di = "swap demo 2027-06-05 Branch 'Bob Okafor' 'Di Patel'"

// The roster lists Gus to renew on 6 June, which is outside the usual notice.
fn with_long_notice(scene: fn()) {
  with_demo(() => {
    _ = output_of("publish --new {june} --notice 120")
    scene()
  })
}

test "a turn is signed off with the notice that it was published with" with scenarios {
  with_long_notice(() => {
    _ = output_of(each("plan {june}", "publish {june}", "publish {july}"))
    expect rows_of(output_of("worked {june}"), "RENEWALS")
      == [fay_renewed, cyril_renewed, gus_renewed]
  })
}

test "a notice that's given to worked counts for that run alone" with scenarios {
  with_long_notice(() => {
    expect rows_of(output_of("worked {june} --notice 60"), "RENEWALS")
      == [fay_renewed, cyril_renewed]
    _ = output_of(reopen_6th)
    expect rows_of(output_of("worked {june}"), "RENEWALS") == [gus_renewed]
  })
}

test "a swap goes by the notice that its turn was published with" with scenarios {
  with_long_notice(() => {
    _ = output_of("swap demo 2027-06-06 Branch 'Gus Reid' 'Ed Marsh'")
    expect output_of("swap demo 2027-06-12 Branch 'Ed Marsh' 'Gus Reid'")
      .contains("fireman Gus Reid to stay qualified")
  })
}

test "a swap charges the price that its turn was published with, unless it's given one"
    with scenarios {
  with_demo(() => {
    _ = output_of("publish --new {june} --price 10")
    (option, why) = each(("", "spare seat"), ("--price 8", "8 h of shed credit"))
    swapped = output_of("{bob_for_di} {option}")
    expect swapped.contains("Bob Okafor 10.00") and swapped.contains("driver Di Patel {why}")
  })
}

// June with --price 10 --notice 120, as it was saved before turns kept their terms.
const june_without_terms = `
  {"crews": [{
    "turn": {"date": "2027-06-05", "name": "Branch", "engine": "Jinty"},
    "driver": {"name": "Bob Okafor", "reason": {"credit": 10.00}},
    "fireman": {"name": "Fay Quinn", "reason": "qualification"}
  }, {
    "turn": {"date": "2027-06-05", "name": "Diner", "engine": "Manor"},
    "driver": {"name": "Cyril Webb", "reason": "qualification"},
    "fireman": {"name": "Hana Novak", "reason": {"credit": 10.00}}
  }, {
    "turn": {"date": "2027-06-06", "name": "Branch", "engine": "Jinty"},
    "driver": {"name": "Di Patel", "reason": "spare"},
    "fireman": {"name": "Gus Reid", "reason": "qualification"}
  }, {
    "turn": {"date": "2027-06-12", "name": "Branch", "engine": "Jinty"},
    "driver": {"name": "Ann Lee", "reason": "spare"},
    "fireman": {"name": "Ed Marsh", "reason": "spare"},
    "trainee": {"award": {"name": "Tom Ash", "reason": {"credit": 10.00}}, "grade": "fireman"}
  }]}
  `

test "turns that were saved without their terms have 8 hours and 60 days" with scenarios {
  with_demo(() => {
    write_file("demo/published.json", june_without_terms)
    expect output_of(bob_for_di).contains("driver Di Patel 8 h of shed credit")
    expect rows_of(output_of("worked {june}"), "RENEWALS") == [fay_renewed, cyril_renewed]
  })
}

const last_resort = "As a last resort, `cancel` the turn to crew it again."

test "a refusal of a published crew says how to mend it" with scenarios {
  with_june_published(() => {
    branch = "2027-06-05,Branch,Jinty\n"
    (file, row, typed, why) = each(
      (
        "turns.csv",
        branch,
        "2027-06-05,Branch,Manor\n",
        "it was published on Jinty, but the timetable now has Manor. "
          + "Correct the records, or run `engine` to move the crew to Manor. {last_resort}",
      ),
      (
        "availability.csv",
        "Bob Okafor,2027-06-05\n",
        "",
        "Bob Okafor isn't available. "
          + "Correct the records, or run `swap` to replace Bob Okafor. {last_resort}",
      ),
      (
        "turns.csv",
        branch,
        "",
        "the timetable has no such turn. "
          + "Correct the records, or run `cancel` to release and refund the crew.",
      ),
    )

    replace_in(file, row, typed)
    for command in ["plan", "publish"] {
      expect_refused("{command} {june}", "the crew of Branch on 2027-06-05 can't stand: {why}")
    }

    expect_refused(
      "worked {june}",
      "nothing was signed off, as the records don't allow Branch on 2027-06-05: {why}",
    )
  })
}

type Timetable = as_published | other_engine | no_turn

type Trouble =
  | nobody
  | driver_away
  | fireman_away
  | trainee_away
  | driver_lapsed
  | fireman_lapsed
  | no_teacher

// The commands that a refusal should name, with the one that fits first.
table remedies(is_signed_off: Bool, timetable: Timetable, trouble: Trouble) -> Str {
  _     | :as_published | :nobody => ""
  true  | _             | _       => "reopen"
  false | :as_published | _       => "swap cancel"
  false | :other_engine | _       => "engine cancel"
  false | :no_turn      | _       => "cancel"
}

test "whatever is wrong with a crew, it's broken up only as a last resort" with scenarios {
  set_time_limit(120s)
  with_june_published(() => {
    (is_signed_off, timetable, trouble) =
      (each(false, true), each(Timetable.all), each(Trouble.all))
    if is_signed_off { _ = output_of("worked {june}") }
    match timetable {
      :as_published => {}
      :other_engine => _ = retype_branch("2027-06-06")
      :no_turn => replace_in("turns.csv", "2027-06-06,Branch,Jinty\n", "")
    }

    match trouble {
      :nobody => {}
      :driver_away => replace_in("availability.csv", "Di Patel,2027-06-06\n", "")
      :fireman_away => replace_in("availability.csv", "Ed Marsh,2027-06-06\n", "")
      :trainee_away => replace_in("availability.csv", "Tom Ash,2027-06-06\n", "")
      :driver_lapsed => replace_in("qualifications.csv", "2026-09-01,2027", "2026-09-01,2026")
      :fireman_lapsed => replace_in("qualifications.csv", "2028-02-29", "2027-06-05")
      :no_teacher => replace_in("qualifications.csv", "2028-02-29,yes", "2028-02-29,no")
    }

    expected = remedies(is_signed_off, timetable, trouble)
    for command in ["plan", "publish", "worked"] {
      if is_signed_off and command == "worked" { continue }  // It skips such a turn.
      message = run_command("{command} {june}").stderr.replace("`", "")
      named = message.words().filter(word => ["engine", "swap", "cancel", "reopen"].has(word))
      expect named.join(" ") == expected
      expect message.contains("As a last resort, cancel") == (named.size > 1)
    }
  })
}
