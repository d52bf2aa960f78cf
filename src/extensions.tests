import ./samples { crew, day, qualified, renewing_driver, turn }

fn ann_renews(from: Int, to: Int) -> Crew {
  renewing_driver(crew(turn(from, "Early"), "Ann", "Bob"), from, to)
}

test "renewals lead on from the sheet's exact date, in whatever order the ledger has them" {
  awarded = [ann_renews(20, 30), ann_renews(40, 50), ann_renews(10, 20)]
  (typed, current) = each((9, 9), (10, 30), (11, 11), (20, 30), (30, 30), (40, 50), (60, 60))
  expect extended(qualified("Ann", :driver, until: typed), awarded).until == day(current)
}

test "a renewal is for one person, in one grade, on one engine" {
  other = each(
    qualified("Bob", :driver, until: 10),
    qualified("Bob", :fireman, until: 10),
    qualified("Ann", :fireman, until: 10),
    qualified("Ann", :driver, "Manor", until: 10),
  )

  expect extended(other, [ann_renews(10, 20)]) == other
}
