// These tests run the real command on a simulated machine that has the demo railway.
import server/scenarios { CommandResult, read_file, run_command, write_file }

const demo = embed "../demo/"
const draft_roster: [u8] = embed "../test/demo.out"
const june = "demo 2027-06-01 2027-06-30"

fn with_demo(scene: fn()) {
  files = demo.map(((name, contents)) => ("demo/{name}", contents))
  scenarios.run(
    main,
    autostart: false,
    files: files.map(((path, contents)) => (path[..], contents)),
    scene,
  )
}

fn replace_in(file: Str, old_text: Str, new_text: Str) {
  text = read_file("demo/{file}") else panic("the demo has that file")
  write_file("demo/{file}", text.replace(old_text, new_text))
}

fn refusal(message: Str) -> CommandResult {
  CommandResult { exit_code: 1, stderr: "footplate: {message}\n" }
}

test "the demo's draft roster" with scenarios {
  with_demo(() => {
    expect run_command("plan {june}") == CommandResult { stdout: draft_roster.utf8_lossy() }
  })
}

test "the clerk can set the price, the notice and the number of reserves" with scenarios {
  with_demo(() => {
    output = run_command("plan {june} --price 2.5 --notice 1 --reserves 0").stdout
    expect output.contains("2.5 h of shed credit") and not output.contains("to stay qualified")
    expect output.contains("driver   1 more")
  })
}

test "a bad command line exits with 2" with scenarios {
  with_demo(() => {
    arguments = each("demo 2027-06-30 2027-06-01", "{june} --price 0", "{june} --notice 0", "demo")
    expect run_command("plan {arguments}").exit_code == 2
  })
}

test "a mistake in the records is reported, and no roster is printed" with scenarios {
  with_demo(() => {
    replace_in("shed.csv", "Gus Reid", "Gus Read")
    expect run_command("plan {june}")
      == refusal("Gus Read is in the shed work, but isn't listed as a volunteer")
    expect run_command("plan nowhere 2027-06-01 2027-06-30")
      == refusal("\"nowhere/volunteers.csv\": no such file or folder")
  })
}
