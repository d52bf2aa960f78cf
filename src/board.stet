// All the days of a roster while it's being planned. The board knows where people fit, and the
// planner knows who deserves a turn.
import ./crews { Award, Crew, Price, Reason, Trainee, is_free_or, pays_only }
import ./days { Booking, Day, Person, Role }
import ./records { Grade, Name, Turn }

// `day` is a position in the board's days, and `duty` in that day's duties.
pub data Seat { day: Size, duty: Size, role: Role }

// A request for a turn, which any one of `seats` would meet.
pub data Wish { person: Person, name: Name, reason: Reason, seats: List<Seat> }

pub type Board { days: List<Day>, reshuffle_tries: Size, wishes: List<Wish> = [] }

// A day's bookings as they were before a search changed them.
data Change { day: Size, before: List<Booking> }

// A wish that's looking for a seat. The journal had `start` changes before it lost its last one.
data Link { wish: Size, start: Size, seats_tried: Size = 0 }

// The state of a search through every reshuffle. It doesn't move the same booking twice, so
// `settled` has the day and the person of each one that it has made.
data Reshuffle {
  tries_left: Int,
  settled: List<(Size, Person)> = [],
  wants_more_moves: Bool = true,
}

pub const usual_reshuffle_tries = 500_000

// Trying every reshuffle could take years, so the wishes that have any seats to choose from have
// equal shares of `reshuffle_tries`.
pub fn Board.new(take days: List<Day>, reshuffle_tries: Size) -> Board {
  Board { days, reshuffle_tries }
}

// Returns the seats in this role on the turns that will run and that pass `suits`, earliest first.
pub fn Board.seats(self, role: Role, suits: fn(Turn) -> Bool) -> List<Seat> {
  var seats = List<Seat>()
  for day, planned in @days {
    for duty, running in planned.duties {
      if suits(running.turn) { seats.push(Seat { day, duty, role }) }
    }
  }

  seats
}

// Returns the number by which the wish can be granted, as many times as there's room for.
pub fn Board.add_wish(edit self, take wish: Wish) -> Size {
  @wishes.push(wish)
  @wishes.size - 1
}

// Finds a seat for one more turn, or returns false and changes nothing. It may move others, but
// only to seats that meet their wishes too, so a wish that's been granted stays granted.
pub fn Board.grant(edit self, wish: Size) -> Bool {
  var journal = List<Change>()
  if @seat_directly(wish, edit journal) { return true }
  if not @leads_to_empty_seat(wish) { return false }
  @seat_by_moving_others(wish, edit journal) or @seat_by_reshuffling(wish)
}

// As `grant`, but it moves nobody.
pub fn Board.grant_empty_seat(edit self, wish: Size) -> Bool {
  var journal = List<Change>()
  @seat_directly(wish, edit journal)
}

fn Board.seat_directly(edit self, wish: Size, edit journal: List<Change>) -> Bool {
  for seat in @wishes[wish].seats {
    edit day = @days[seat.day]
    if day.book(booking(@wishes, wish, seat)) {
      journal.push(Change { day: seat.day, before: copy day.bookings[..day.bookings.size - 1] })
      return true
    }
  }

  false
}

// Whether an empty seat would suit this wish, or one that holds a seat that would, and so on. If
// not, no search could succeed.
fn Board.leads_to_empty_seat(self, wish: Size) -> Bool {
  var reached = Set.of([wish]), waiting: List<Size> = [wish]
  while waiting.pop() is some(next) {
    for seat in @wishes[next].seats {
      holder = @days[seat.day].booked(seat.duty, seat.role) else return true
      if reached.add(holder.wish) { waiting.push(holder.wish) }
    }
  }

  false
}

// Searches depth first for a chain in which each person takes a seat from the next, and the last
// finds an empty one. As with an augmenting path, a wish that has been searched from isn't
// displaced again. That keeps the search short, though it can miss a chain.
fn Board.seat_by_moving_others(edit self, wish: Size, edit journal: List<Change>) -> Bool {
  var chain: List<Link> = [Link { wish, start: 0 }]
  var is_searched = List.filled(@wishes.size, false)
  var lacks_empty_seat = List.filled(@wishes.size, false)  // So that each wish looks only once.
  is_searched[wish] = true
  while chain.last() is some(link) {
    seat = @wishes[link.wish].seats.get(link.seats_tried) else {
      @undo(edit journal, link.start)
      _ = chain.pop()
      continue
    }

    chain[chain.size - 1].seats_tried += 1
    wanted = booking(@wishes, link.wish, seat)
    if @days[seat.day].clashes_with(wanted, other => is_searched[other.wish]) { continue }

    start = journal.size
    before = copy @days[seat.day].bookings
    displaced = @days[seat.day].book_over(wanted, _ => false) else continue
    journal.push(Change { day: seat.day, before })

    var unseated = List<Size>()
    for other in displaced {
      if lacks_empty_seat[other.wish] or not @seat_directly(other.wish, edit journal) {
        lacks_empty_seat[other.wish] = true
        unseated.push(other.wish)
      }
    }

    match unseated[..] {
      [] => return true
      [next] if not is_searched[next] => {
        is_searched[next] = true
        chain.push(Link { wish: next, start })
      }
      else => @undo(edit journal, start)
    }
  }

  false
}

// Finds what a chain can't, such as two people who both have to move. It tries short reshuffles
// first, and misses one only if it runs out of tries.
fn Board.seat_by_reshuffling(edit self, wish: Size) -> Bool {
  sharers = @wishes.count(other => not other.seats.is_empty())
  var search = Reshuffle { tries_left: @reshuffle_tries / sharers }, moves = 1
  while search.wants_more_moves {
    search.wants_more_moves = false
    moves += 1
    if @reseat([wish], moves, edit search) { return true }
  }

  false
}

// Seats all these wishes, and any that they displace, in at most `moves` bookings. Otherwise it
// returns false and changes nothing.
fn Board.reseat(edit self, unseated: [Size], moves: Int, edit search: Reshuffle) -> Bool {
  wish = unseated.first() else return true
  if unseated.size > moves {
    search.wants_more_moves = true
    return false
  }

  for seat in copy @wishes[wish].seats {
    if search.tries_left == 0 { return false }
    search.tries_left -= 1

    wanted = booking(@wishes, wish, seat)
    before = copy @days[seat.day].bookings
    displaced = @days[seat.day].book_over(
      wanted,
      other => search.settled.has((seat.day, other.person)),
    ) else continue

    search.settled.push((seat.day, wanted.person))
    rest = unseated[1..] + displaced.map(other => other.wish)
    hardest_first = rest.sorted_by(other => @wishes[other].seats.size)
    if @reseat(hardest_first, moves - 1, edit search) { return true }

    _ = search.settled.pop()
    @days[seat.day].restore(before)
  }

  false
}

// Undoes all but the first `kept` changes.
fn Board.undo(edit self, edit journal: List<Change>, kept: Size) {
  for change in reverse journal.split_off(kept) { @days[change.day].restore(change.before) }
}

// Gives this wish a seat whose holder passes `may_lose`, and returns the wish that lost it.
pub fn Board.take_over(edit self, wish: Size, may_lose: fn(Size) -> Bool) -> Size? {
  for seat in @wishes[wish].seats {
    edit day = @days[seat.day]
    holder = day.booked(seat.duty, seat.role) else continue

    // allow(slow-guard): the check only counts one day's bookings.
    if may_lose(holder.wish) and day.hand_over(holder, booking(@wishes, wish, seat)) {
      return holder.wish
    }
  }

  none
}

fn booking(wishes: [Wish], wish: Size, seat: Seat) -> Booking {
  Booking { person: wishes[wish].person, duty: seat.duty, role: seat.role, wish }
}

pub fn Board.is_fully_crewed(self) -> Bool { @days.all(day => day.is_fully_crewed()) }

pub fn Board.crews(self) -> List<Crew> {
  require @is_fully_crewed()
  claim every price: Price {
    if @asks_only(price) {
      every crew in result { pays_only(crew, price) }
    }
  }

  var crews = List<Crew>()
  for day in @days {
    for at, duty in day.duties {
      driver = @award(day, at, :crew(:driver)) else panic("every duty has a driver")
      fireman = @award(day, at, :crew(:fireman)) else panic("every duty has a fireman")
      crews.push(Crew { turn: duty.turn, driver, fireman, trainee: @trainee(day, at) })
    }
  }

  crews
}

fn Board.trainee(self, day: Day, duty: Size) -> Trainee? {
  for grade in Grade.all {
    if @award(day, duty, :trainee(grade)) is some(award) { return Trainee { award, grade } }
  }

  none
}

fn Board.award(self, day: Day, duty: Size, role: Role) -> Award? {
  wish = @wishes[(try day.booked(duty, role)).wish]
  Award { name: wish.name, reason: wish.reason }
}

// No wish has any price but this one.
pub spec fn Board.asks_only(self, price: Price) -> Bool {
  every wish in @wishes { is_free_or(wish.reason, price) }
}
