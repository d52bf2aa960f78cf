import server/scenarios { check_all_or_nothing, check_concurrent, run_command }
import ../main {
  bob_for_ann, expect_refused, fay_for_gus, june, output_of, replace_in, with_june_published,
}
import ../printouts { rows_of }

test "a dropout is swapped and refunded, and the rest of the crew stays" with scenarios {
  with_june_published(() => {
    replace_in("availability.csv", "Bob Okafor,2027-06-05\n", "")
    expect run_command(bob_for_ann).stdout == """
      SWAPPED  Sat 2027-06-05  Branch  Jinty
      Name        Hours refunded
      Bob Okafor            8.00

      NEW CREW
      Seat     Name       Why
      driver   Ann Lee    spare seat
      fireman  Fay Quinn  to stay qualified

      """

    planned = output_of("plan {june}")
    expect rows_of(planned, "CREWS")[..2] == [
      "Sat 2027-06-05 Branch Jinty driver Ann Lee spare seat",
      "fireman Fay Quinn to stay qualified",
    ]
    expect planned.contains("Bob Okafor 8.00 8.50")
  })
}

test "somebody who gave up their turn is at risk, until they stand in on another" with scenarios {
  with_june_published(() => {
    expect output_of(fay_for_gus).contains("fireman Gus Reid spare seat")
    expect rows_of(output_of("plan {june}"), "STILL AT RISK")[1].starts_with("Fay Quinn Jinty")

    swapped = output_of("swap demo 2027-06-06 Branch 'Ed Marsh' 'Fay Quinn'")
    expect swapped.contains("Ed Marsh 0.00\nTom Ash 8.00")
    expect rows_of(swapped, "NEW CREW")[1..] == ["fireman Fay Quinn to stay qualified"]
    planned = output_of("plan {june}")
    expect planned.contains("Tom Ash 0.00 12.00") and planned.contains("1 of 6")
  })
}

test "a trainee may leave without a stand-in" with scenarios {
  with_june_published(() => {
    expect output_of("swap demo 2027-06-12 Branch 'Tom Ash'").contains("Tom Ash 0.00")
    expect rows_of(output_of("plan {june}"), "TRAINING") == ["Tom Ash Jinty fireman 1 of 6"]
  })
}

test "a swap that's refused says why, and changes nothing" with scenarios {
  with_june_published(() => {
    (turn, names, why) = each(
      ("Branch", "'Bob Okafor' 'Ivor Price'", "Ivor Price isn't available"),
      ("Branch", "'Fay Quinn' 'Tom Ash'", "Tom Ash isn't qualified as its fireman on that date"),
      (
        "Branch",
        "'Bob Okafor'",
        "Bob Okafor needs a stand-in, as only a trainee may leave without one",
      ),
      ("Branch", "'Gus Reid' 'Ed Marsh'", "Gus Reid isn't aboard"),
      ("Diner", "'Hana Novak' 'Fay Quinn'", "Fay Quinn already has a seat that day"),
    )

    expect_refused(
      "swap demo 2027-06-05 {turn} {names}",
      "{turn} on 2027-06-05 can't be changed: {why}",
    )
    expect_refused(
      "swap demo 2027-06-12 Diner {names}",
      "no crew is published for Diner on 2027-06-12",
    )
  })
}

test "a swap is safe beside other runs, and whatever fails" with scenarios {
  set_time_limit(120s)
  with_june_published(() => {
    match each(0, 1, 2) {
      0 => check_concurrent(bob_for_ann, "swap demo 2027-06-05 Diner 'Cyril Webb' 'Ann Lee'")
      1 => check_concurrent(bob_for_ann, "cancel demo 2027-06-05 Branch")
      else => check_all_or_nothing(bob_for_ann)
    }
  })
}
