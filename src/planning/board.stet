// All the days of a roster while it's being planned. The board makes and undoes one booking at a
// time, and counts everybody's turns. It never asks who deserves one.
import ../crews { is_free_or }
import ../records { Turn }
import ../terms { Price }
import ../volunteers { Volunteer }
import ./days { Booking, Day, Person, Role }
import ./requests { Request, RequestId, Seat }

pub type Board {
  pub readonly days: List<Day>,
  pub readonly requests: List<Request> = [],

  // These follow every booking that's made or undone, so nobody else has to count turns.
  pub readonly people: List<Volunteer>,
  pub readonly turns_held: List<Int> = [],  // By request.
}

// One change to a day's bookings, with what it takes to undo it.
pub type Move {
  day: Size,
  before: List<Booking>,
  seated: RequestId?,
  pub readonly displaced: List<Booking>,
}

pub fn Board.new(take days: List<Day>, take people: List<Volunteer>) -> Board {
  Board { days, people }
}

// Returns the seats in this role on the turns that will run and that pass `suits`, earliest first.
pub fn Board.seats(self, role: Role, suits: fn(Turn) -> Bool) -> List<Seat> {
  var seats = List<Seat>()
  for day, planned in @days {
    for duty, running in planned.duties {
      if suits(running.turn) { seats.push(Seat { day, duty, role }) }
    }
  }

  seats
}

pub fn Board.add(edit self, take request: Request) -> RequestId {
  @requests.push(request)
  @turns_held.push(0)
  @requests.size - 1
}

pub fn Board.wants_more(self, id: RequestId) -> Bool {
  request = @requests[id]
  match request.aim {
    :keep(_) => @turns_held[id] == 0
    :learn(course) => not @people[request.person].courses[course].is_finished()
    :work => true
  }
}

pub fn Board.holder(self, seat: Seat) -> RequestId? {
  @days[seat.day].booked(seat.duty, seat.role)?.request
}

// The booking that this request would have in this seat.
pub fn Board.booking(self, id: RequestId, seat: Seat) -> Booking {
  Booking { person: @requests[id].person, duty: seat.duty, role: seat.role, request: id }
}

// Gives a request the first of its seats that disturbs nobody.
pub fn Board.book_empty_seat(edit self, id: RequestId) -> Move? {
  person = @requests[id].person
  for seat in @requests[id].seats {
    edit day = @days[seat.day]
    if day.book(Booking { person, duty: seat.duty, role: seat.role, request: id }) {
      before = copy day.bookings[..day.bookings.size - 1]
      return @counted(Move { day: seat.day, before, seated: id, displaced: [] })
    }
  }

  none
}

// Gives a request this seat at others' expense, as `Day.book_over` does.
pub fn Board.book_over(
  edit self,
  id: RequestId,
  seat: Seat,
  must_stay: fn(Booking) -> Bool,
) -> Move? {
  wanted = @booking(id, seat)
  before = copy @days[seat.day].bookings
  displaced = try @days[seat.day].book_over(wanted, must_stay)
  @counted(Move { day: seat.day, before, seated: id, displaced })
}

// Takes back a request's earliest turn.
pub fn Board.vacate(edit self, id: RequestId) -> Move {
  seat = @requests[id].seats.first_where(seat => @holder(seat) == id) else panic("it has a turn")
  before = copy @days[seat.day].bookings
  @days[seat.day].vacate(seat.duty, seat.role)
  @counted(Move { day: seat.day, before, seated: none, displaced: [@booking(id, seat)] })
}

// Moves have to be undone from last to first.
pub fn Board.undo(edit self, take move: Move) {
  @count_move(move, -1)
  @days[move.day].restore(take move.before)
}

// Gives a request the first of its seats whose holder it `beats`, if that disturbs nobody else.
pub fn Board.take_over(edit self, id: RequestId, beats: fn(Request, Request) -> Bool) -> Bool {
  for seat in @requests[id].seats {
    holder = @holder(seat) else continue
    if not beats(@requests[id], @requests[holder]) { continue }
    (held, wanted) = (@booking(holder, seat), @booking(id, seat))

    // allow(slow-guard): the check only counts one day's bookings.
    if @days[seat.day].hand_over(held, wanted) {
      @count_turns(holder, -1)
      @count_turns(id, 1)
      return true
    }
  }

  false
}

fn Board.counted(edit self, take move: Move) -> Move {
  @count_move(move, 1)
  move
}

// `sign` is 1 for a move that's made, and -1 for one that's undone.
fn Board.count_move(edit self, move: Move, sign: Int) {
  if move.seated is some(id) { @count_turns(id, sign) }
  for booking in move.displaced { @count_turns(booking.request, -sign) }
}

fn Board.count_turns(edit self, id: RequestId, change: Int) {
  request = @requests[id]
  edit volunteer = @people[request.person]
  @turns_held[id] += change
  volunteer.count_turns(request.reason, change)
  if request.reason is :credit(price) { volunteer.credit -= price * change }
  if request.aim is :learn(course) { volunteer.courses[course].rostered += change }
}

pub fn Board.is_fully_crewed(self) -> Bool { @days.all(day => day.is_fully_crewed()) }

// No request has any price but this one.
pub spec fn Board.asks_only(self, price: Price) -> Bool {
  every request in @requests { is_free_or(request.reason, price) }
}
