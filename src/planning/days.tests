import ../samples { qualified, turn }

const ann = 0
const bob = 1
const cy = 2
const di = 3

fn can(person: Person, grade: Grade, engine: Str = "Jinty") -> (Person, Qualification) {
  (person, qualified("Volunteer {person}", grade, engine))
}

fn teaches(person: Person, grade: Grade) -> (Person, Qualification) {
  (person, qualified("Volunteer {person}", grade, is_instructor: true))
}

fn seat(person: Person, role: Role, duty: Size = 0) -> Booking {
  Booking { person, duty, role, request: 0 }
}

test "one person can't be a whole crew" {
  day = Day.new([turn(1, "Early")], [can(ann, :driver), can(ann, :fireman)])
  expect day.duties.is_empty()
}

test "a short-handed day runs its earlier turns, and passes over one that it can't crew" {
  turns = [turn(1, "Diner", "Manor"), turn(1, "Early"), turn(1, "Late")]
  day = Day.new(turns, [can(ann, :driver), can(bob, :fireman), can(cy, :fireman)])
  expect day.duties.map(duty => duty.turn.name) == ["Early"]
}

test "every turn runs if there's any way to crew them all" {
  day = Day.new(
    [turn(1, "Early"), turn(1, "Diner", "Manor")],
    [
      can(ann, :driver),
      can(ann, :driver, "Manor"),
      can(bob, :driver),
      can(bob, :fireman),
      can(cy, :fireman),
      can(di, :fireman, "Manor"),
    ],
  )

  expect day.duties.map(duty => duty.turn.name) == ["Early", "Diner"]
}

test "the only driver can't be booked to fire" {
  var day = Day.new([turn(1, "Early")], [can(ann, :driver), can(ann, :fireman), can(bob, :fireman)])
  expect not day.book(seat(ann, :crew(:fireman)))
  expect day.book(seat(bob, :crew(:fireman))) and not day.is_fully_crewed()
  expect day.book(seat(ann, :crew(:driver))) and day.is_fully_crewed()
}

test "a trainee keeps a seat for an instructor, and can't join a crew that has none" {
  on_hand = [can(ann, :driver), can(bob, :fireman), teaches(cy, :fireman)]
  var day = Day.new([turn(1, "Early")], on_hand)
  expect not day.book(seat(di, :trainee(:driver)))
  expect day.book(seat(di, :trainee(:fireman)))
  expect not day.book(seat(bob, :crew(:fireman))) and day.book(seat(cy, :crew(:fireman)))

  var other = Day.new([turn(1, "Early")], on_hand)
  expect other.book(seat(bob, :crew(:fireman))) and not other.book(seat(di, :trainee(:fireman)))
}

test "booking over others displaces the seat's holder, and whoever is then needed elsewhere" {
  var day = Day.new(
    [turn(1, "Early")],
    [
      can(ann, :driver),
      can(ann, :fireman),
      can(bob, :driver),
      can(bob, :fireman),
      can(cy, :driver),
    ],
  )

  expect day.book(seat(ann, :crew(:driver)))
  expect day.book_over(seat(bob, :crew(:driver)), _ => false) == [seat(ann, :crew(:driver))]
  expect day.book_over(seat(di, :trainee(:fireman)), _ => false) is none
  expect day.bookings == [seat(bob, :crew(:driver))]

  // Ann and Bob are the only drivers of the two turns besides Cy, so they can't both fire.
  var busy = Day.new(
    [turn(1, "Early"), turn(1, "Late")],
    [
      can(ann, :driver),
      can(ann, :fireman),
      can(bob, :driver),
      can(bob, :fireman),
      can(cy, :driver),
      can(di, :fireman),
    ],
  )

  expect busy.book(seat(ann, :crew(:fireman)))
  expect busy.book_over(seat(bob, :crew(:fireman), duty: each(0, 1)), _ => true) is none
  expect busy.bookings == [seat(ann, :crew(:fireman))]
  expect busy.book_over(seat(bob, :crew(:fireman), duty: 1), _ => false)
    == [seat(ann, :crew(:fireman))]
}
