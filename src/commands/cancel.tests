import server/scenarios { check_all_or_nothing, check_concurrent, run_command }
import ../main {
  draft_roster, expect_refused, july, june, last_resort, output_of, replace_in, with_june_published,
}

test "canceling a turn refunds its crew once" with scenarios {
  with_june_published(() => {
    expect run_command("cancel demo 2027-06-05 Diner").stdout == """
      CANCELED  Sat 2027-06-05  Diner  Manor
      Name        Hours refunded
      Cyril Webb            0.00
      Hana Novak            8.00

      """
    expect_refused("cancel demo 2027-06-05 Diner", "no crew is published for Diner on 2027-06-05")
    expect run_command("plan {july}").stdout.contains("Hana Novak        0.00  10.00")
  })
}

test "when somebody drops out, their turn can be canceled, and only it changes" with scenarios {
  with_june_published(() => {
    replace_in("availability.csv", "Cyril Webb,2027-06-05\n", "")
    expect_refused(
      "publish {june}",
      "the crew of Diner on 2027-06-05 can't stand: Cyril Webb isn't available. "
        + "Correct the records, or run `swap` to replace Cyril Webb. {last_resort}",
    )

    _ = output_of("cancel demo 2027-06-05 Diner")
    crews = run_command("publish {june}").stdout.cut_text("RESERVES").0
    expect crews
      == draft_roster.utf8_lossy()
        .cut_text("RESERVES").0
        .replace("Draft roster", "Roster")
        .replace("Cyril Webb  to stay qualified", "Ann Lee     spare seat")
  })
}

test "a cancellation is safe beside other runs, and whatever fails" with scenarios {
  set_time_limit(120s)
  cancel = "cancel demo 2027-06-05 Diner"
  with_june_published(() => {
    match each(0, 1, 2) {
      0 => check_concurrent(cancel, cancel)
      1 => check_concurrent(cancel, "publish {june}")
      else => check_all_or_nothing(cancel)
    }
  })
}
