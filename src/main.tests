// Runs the real command on a simulated machine that has the demo railway. The tests that use these
// helpers are in commands/, which has a file for each command.
import server/scenarios { CommandResult, read_file, run_command, write_file }
import ./printouts { rows_of, single_spaced }

const demo = embed "../demo/"
pub const draft_roster: [u8] = embed "../test/demo.out"

// A folder and its days, as a command takes them.
pub const june = "demo 2027-06-01 2027-06-30"
pub const july = "demo 2027-07-01 2027-07-31"
pub const first_weekend = "demo 2027-06-01 2027-06-06"

// Whole commands.
pub const bob_for_ann = "swap demo 2027-06-05 Branch 'Bob Okafor' 'Ann Lee'"
pub const bob_for_di = "swap demo 2027-06-05 Branch 'Bob Okafor' 'Di Patel'"
pub const fay_for_gus = "swap demo 2027-06-05 Branch 'Fay Quinn' 'Gus Reid'"
pub const engine_branch = "engine demo 2027-06-05 Branch"
pub const reopen_diner = "reopen demo 2027-06-05 Diner"
pub const reopen_5th = "reopen demo 2027-06-05 Branch"
pub const reopen_6th = "reopen demo 2027-06-06 Branch"

// Parts of what the commands print.
pub const to_renew = "TO RENEW ONCE THE TURN IS WORKED"
pub const cyril_renewed = "Cyril Webb Manor driver 2027-06-19 2028-06-19"
pub const fay_renewed = "Fay Quinn Jinty fireman 2027-07-10 2028-07-10"
pub const last_resort = "As a last resort, `cancel` the turn to crew it again."

pub fn with_demo(scene: fn()) {
  sheet_files = demo.filter(((name, _)) => name.ends_with(".csv"))
  files = sheet_files.map(((name, contents)) => ("demo/{name}", contents))
  scenarios.run(
    main,
    autostart: false,
    files: files.map(((path, contents)) => (path[..], contents)),
    scene,
  )
}

pub fn with_june_published(scene: fn()) {
  with_demo(() => {
    _ = output_of("publish --new {june}")
    scene()
  })
}

pub fn text_of(file: Str) -> Text {
  read_file("demo/{file}") else panic("the demo has that file")
}

pub fn replace_in(file: Str, old_text: Str, new_text: Str) {
  write_file("demo/{file}", text_of(file).replace(old_text, new_text))
}

pub fn add_rows(file: Str, rows: Str) { write_file("demo/{file}", text_of(file) + rows) }

pub fn all_sheets() -> List<Text?> {
  demo.filter(((name, _)) => name.ends_with(".csv")).map(((name, _)) => read_file("demo/{name}"))
}

// Only Cyril could drive it, and his sheet's date is in June.
pub fn add_july_diner() {
  add_rows("turns.csv", "2027-07-17,Diner,Manor\n")
  add_rows("availability.csv", "Cyril Webb,2027-07-17\nHana Novak,2027-07-17\n")
}

// Only Fay could fire it, and her sheet's date is a week before.
pub fn add_july_branch() {
  add_rows("turns.csv", "2027-07-17,Branch,Jinty\n")
  add_rows("availability.csv", "Ann Lee,2027-07-17\nFay Quinn,2027-07-17\n")
}

// Types a new engine for one day's Branch in turns.csv, and returns the command that moves it.
pub fn retype_branch(date: Str, from: Str = "Jinty", to: Str = "Manor") -> Text {
  replace_in("turns.csv", "{date},Branch,{from}", "{date},Branch,{to}")
  "engine demo {date} Branch"
}

// Runs a command that has to succeed, and returns what it printed, with one space between words.
pub fn output_of(command: Str) -> Text {
  outcome = run_command(command)
  expect (outcome.exit_code, outcome.stderr) == (0, "")
  single_spaced(outcome.stdout)
}

// Runs a command that has to be refused, and returns its complaint. A refusal exits with 1, prints
// no roster, and neither creates nor changes published.json.
pub fn refusal_of(command: Str) -> Text {
  saved = read_file("demo/published.json")
  outcome = run_command(command)
  expect outcome == CommandResult { exit_code: 1, stderr: outcome.stderr }
  expect read_file("demo/published.json") == saved
  outcome.stderr
}

pub fn expect_refused(command: Str, message: Str) {
  expect refusal_of(command) == "footplate: {message}\n"
}

// The first name on each row of a roster's list.
pub fn names_at_risk(planned: Str) -> Text {
  rows_of(planned, "STILL AT RISK").map(row => "{row.cut(' ').0}").join(" ")
}
