// The price and the notice that `swap` and `worked` go by: the turn's own, unless one is given.
import server/scenarios { write_file }
import ../main {
  bob_for_di, cyril_renewed, fay_for_gus, fay_renewed, july, june, output_of, reopen_6th, with_demo,
  with_june_published,
}
import ../printouts { rows_of }

const gus_renewed = "Gus Reid Jinty fireman 2027-09-30 2028-09-30"

// June with --price 10 --notice 120, as it was saved before turns kept their terms.
const june_without_terms = `
  {"crews": [{
    "turn": {"date": "2027-06-05", "name": "Branch", "engine": "Jinty"},
    "driver": {"name": "Bob Okafor", "reason": {"credit": 10.00}},
    "fireman": {"name": "Fay Quinn", "reason": "qualification"}
  }, {
    "turn": {"date": "2027-06-05", "name": "Diner", "engine": "Manor"},
    "driver": {"name": "Cyril Webb", "reason": "qualification"},
    "fireman": {"name": "Hana Novak", "reason": {"credit": 10.00}}
  }, {
    "turn": {"date": "2027-06-06", "name": "Branch", "engine": "Jinty"},
    "driver": {"name": "Di Patel", "reason": "spare"},
    "fireman": {"name": "Gus Reid", "reason": "qualification"}
  }, {
    "turn": {"date": "2027-06-12", "name": "Branch", "engine": "Jinty"},
    "driver": {"name": "Ann Lee", "reason": "spare"},
    "fireman": {"name": "Ed Marsh", "reason": "spare"},
    "trainee": {"award": {"name": "Tom Ash", "reason": {"credit": 10.00}}, "grade": "fireman"}
  }]}
  `

// The roster lists Gus to renew on 6 June, which is outside the usual notice.
fn with_long_notice(scene: fn()) {
  with_demo(() => {
    _ = output_of("publish --new {june} --notice 120")
    scene()
  })
}

test "a swap charges the price that its turn was published with, unless it's given one"
    with scenarios {
  with_demo(() => {
    _ = output_of("publish --new {june} --price 10")
    (option, why) = each(("", "spare seat"), ("--price 8", "8 h of shed credit"))
    swapped = output_of("{bob_for_di} {option}")
    expect swapped.contains("Bob Okafor 10.00") and swapped.contains("driver Di Patel {why}")
  })
}

test "a swap goes by the notice that its turn was published with" with scenarios {
  with_long_notice(() => {
    _ = output_of("swap demo 2027-06-06 Branch 'Gus Reid' 'Ed Marsh'")
    expect output_of("swap demo 2027-06-12 Branch 'Ed Marsh' 'Gus Reid'")
      .contains("fireman Gus Reid to stay qualified")
  })
}

test "a swap takes the clerk's price and notice" with scenarios {
  with_june_published(() => {
    (options, why, credit) = each(
      ("--price 2.5", "2.5 h of shed credit", "2.50 0.50"),
      ("--price 2.5 --notice 120", "to stay qualified", "0.00 3.00"),
    )

    expect output_of("{fay_for_gus} {options}").contains("fireman Gus Reid {why}")
    expect output_of("plan {june}").contains("Gus Reid {credit}")
  })
}

test "a turn is signed off with the notice that it was published with" with scenarios {
  with_long_notice(() => {
    _ = output_of(each("plan {june}", "publish {june}", "publish {july}"))
    expect rows_of(output_of("worked {june}"), "RENEWALS")
      == [fay_renewed, cyril_renewed, gus_renewed]
  })
}

test "with a longer notice, a seat that was paid for renews its holder too" with scenarios {
  with_june_published(() => {
    renewals = rows_of(output_of("worked {june} --notice 209"), "RENEWALS")
    expect renewals[2..] == ["Di Patel Jinty driver 2027-12-31 2028-12-31"]
  })
}

test "a notice that's given to worked counts for that run alone" with scenarios {
  with_long_notice(() => {
    expect rows_of(output_of("worked {june} --notice 60"), "RENEWALS")
      == [fay_renewed, cyril_renewed]
    _ = output_of(reopen_6th)
    expect rows_of(output_of("worked {june}"), "RENEWALS") == [gus_renewed]
  })
}

test "turns that were saved without their terms have 8 hours and 60 days" with scenarios {
  with_demo(() => {
    write_file("demo/published.json", june_without_terms)
    expect output_of(bob_for_di).contains("driver Di Patel 8 h of shed credit")
    expect rows_of(output_of("worked {june}"), "RENEWALS") == [fay_renewed, cyril_renewed]
  })
}
