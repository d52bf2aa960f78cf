// One running day while it's being planned. People are booked one at a time, but only in ways that
// leave somebody for every other seat, so no booking can cost a train its crew.
import bitset { BitSet }
import ../crews { covers }
import ../records { Grade, Qualification, Turn }

// A volunteer's position in the planner's list.
pub type Person = Size

pub type Role = crew(Grade) | trainee(Grade)

// `duty` is a position in the day's duties. `request` is only kept for the caller.
pub data Booking { person: Person, duty: Size, role: Role, request: Size }

// Those who are free to work one seat.
data Pool { qualified: List<Person>, instructors: List<Person> }

pub type Duty { pub readonly turn: Turn, drivers: Pool, firemen: Pool }

pub type Day { pub readonly duties: List<Duty> = [], pub readonly bookings: List<Booking> = [] }

// Takes on each turn that can be crewed together with those before it. `on_hand` has the
// qualifications of those who are free that day.
pub fn Day.new(turns: [Turn], on_hand: [(Person, Qualification)]) -> Day {
  var day = Day {}
  for turn in turns {
    drivers = pool_for(turn, :driver, on_hand)
    firemen = pool_for(turn, :fireman, on_hand)
    day.duties.push(Duty { turn, drivers, firemen })
    if not day.can_be_crewed() { _ = day.duties.pop() }
  }

  day
}

fn pool_for(turn: Turn, grade: Grade, on_hand: [(Person, Qualification)]) -> Pool {
  var pool = Pool { qualified: [], instructors: [] }
  for (person, held) in on_hand {
    if held.grade != grade or not covers(held, turn) { continue }
    pool.qualified.push(person)
    if held.is_instructor { pool.instructors.push(person) }
  }

  pool
}

fn Duty.pool(self, grade: Grade) -> read Pool {
  match grade {
    :driver => @drivers
    :fireman => @firemen
  }
}

// Makes a booking if it disturbs nobody. The caller knows that the person suits the seat.
pub fn Day.book(edit self, booking: Booking) -> Bool {
  if @bookings.any(other => @clash(booking, other)) { return false }
  @bookings.push(booking)
  if @can_be_crewed() { return true }
  _ = @bookings.pop()
  false
}

// Makes a booking at others' expense, and returns the bookings that it displaced. Those are the
// ones that clash with it, and any whose people are now needed in other seats. If it doesn't fit
// beside the bookings that pass `must_stay`, it returns none and changes nothing.
pub fn Day.book_over(
  edit self,
  booking: Booking,
  must_stay: fn(Booking) -> Bool,
) -> List<Booking>? {
  if @clashes_with(booking, must_stay) { return none }

  before = replace(edit @bookings, [])
  var displaced = before.filter(other => @clash(booking, other))
  @bookings = before.filter(other => not @clash(booking, other))
  if @book(booking) { return displaced }

  // Somebody is needed in another seat. So all who may move make way, and return if they still fit.
  movable = @bookings.filter(other => not must_stay(other))
  @bookings.retain(must_stay)
  if not @book(booking) {
    @bookings = before
    return none
  }

  for other in movable {
    if not @book(other) { displaced.push(other) }
  }

  displaced
}

// Gives a booked seat to somebody else, if that disturbs nobody but its holder.
pub fn Day.hand_over(edit self, holder: Booking, booking: Booking) -> Bool {
  require @is_fully_crewed()

  if @clashes_with(booking, other => other != holder) { return false }
  @bookings = @bookings.map(other => if other == holder { booking } else { other })
  true
}

pub fn Day.vacate(edit self, duty: Size, role: Role) {
  @bookings.retain(booking => booking.duty != duty or booking.role != role)
}

// Undoes changes, given the bookings that this day had before them.
pub fn Day.restore(edit self, take earlier: List<Booking>) { @bookings = earlier }

pub fn Day.booked(self, duty: Size, role: Role) -> Booking? {
  @bookings.first_where(booking => booking.duty == duty and booking.role == role)
}

pub fn Day.is_fully_crewed(self) -> Bool {
  @bookings.count(booking => booking.role is :crew(_)) == 2 * @duties.size
}

// Whether this booking would displace one that passes `matters`.
pub fn Day.clashes_with(self, booking: Booking, matters: fn(Booking) -> Bool) -> Bool {
  @bookings.any(other => @clash(booking, other) and matters(other))
}

fn Day.clash(self, a: Booking, b: Booking) -> Bool {
  if a.person == b.person { return true }
  if a.duty != b.duty { return false }
  match (a.role, b.role) {
    (:crew(first), :crew(second)) => first == second
    (:trainee(_), :trainee(_)) => true
    (:crew(grade), :trainee(learning)) => grade == learning and not @can_teach(a, grade)
    (:trainee(learning), :crew(grade)) => grade == learning and not @can_teach(b, grade)
  }
}

fn Day.can_teach(self, booking: Booking, grade: Grade) -> Bool {
  @duties[booking.duty].pool(grade).instructors.has(booking.person)
}

// For each empty driver's and fireman's seat, those who could work it. If a trainee is booked to
// learn that job, it's only the instructors.
fn Day.empty_seats(self) -> List<[Person]> {
  var is_filled = List.filled(@duties.size, [false; 2]), has_trainee = copy is_filled
  for booking in @bookings {
    match booking.role {
      :crew(grade) => is_filled[booking.duty][Int(grade)] = true
      :trainee(grade) => has_trainee[booking.duty][Int(grade)] = true
    }
  }

  var seats = List<[Person]>()
  for at, duty in @duties {
    for grade in Grade.all {
      if is_filled[at][Int(grade)] { continue }
      pool = duty.pool(grade)
      seats.push(
        if has_trainee[at][Int(grade)] { pool.instructors[..] } else { pool.qualified[..] }
      )
    }
  }

  seats
}

// Whether every empty seat could go to a different person who isn't booked. That's a bipartite
// matching, found by augmenting paths.
fn Day.can_be_crewed(self) -> Bool {
  if @is_fully_crewed() { return true }  // Searches ask this very often of a full day.

  empty_seats = @empty_seats()
  var candidates = List<Person>(), busy = BitSet.new()
  candidates.reserve(empty_seats.size)
  for booking in @bookings { busy.add(booking.person) }
  for seat in 0..empty_seats.size {
    var asked = BitSet.new()
    person =
      find_candidate(empty_seats, seat, edit candidates, edit busy, edit asked) else return false
    candidates.push(person)
  }

  true
}

// Finds somebody for a seat, perhaps by taking another seat's candidate and replacing them there.
// `busy` has everyone who's booked or is a candidate, and `asked` the seats that were already
// tried.
fn find_candidate(
  seats: [[Person]],
  seat: Size,
  edit candidates: List<Person>,
  edit busy: BitSet,
  edit asked: BitSet,
) -> Person? {
  for person in seats[seat] {
    if busy.add(person) { return person }
  }

  for person in seats[seat] {
    other = candidates.find(person) else continue
    if not asked.add(other) { continue }
    candidates[other] =
      find_candidate(seats, other, edit candidates, edit busy, edit asked) else continue
    return person
  }

  none
}
