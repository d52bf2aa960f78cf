// All the days of a roster while it's being planned. The board knows where people fit, and the
// planner knows who deserves a turn.
import ./crews { Award, Crew, Reason }
import ./days { Booking, Day, Person, Role }
import ./records { Name, Turn }

// `day` is a position in the board's days, and `duty` in that day's duties.
pub data Seat { day: Size, duty: Size, role: Role }

// A request for a turn, which any one of `seats` would meet.
pub data Wish { person: Person, name: Name, reason: Reason, seats: List<Seat> }

pub type Board { days: List<Day>, wishes: List<Wish> = [] }

pub fn Board.new(take days: List<Day>) -> Board { Board { days } }

// Returns the seats in this role on the turns that will run and that pass `suits`, earliest first.
pub fn Board.seats(self, role: Role, suits: fn(Turn) -> Bool) -> List<Seat> {
  var seats = List<Seat>()
  for day, planned in @days {
    for duty, running in planned.duties {
      if suits(running.turn) { seats.push(Seat { day, duty, role }) }
    }
  }

  seats
}

// Returns the number by which the wish can be granted, as many times as there's room for.
pub fn Board.add_wish(edit self, take wish: Wish) -> Size {
  @wishes.push(wish)
  @wishes.size - 1
}

// Finds a seat for one more turn, or returns false and changes nothing.
pub fn Board.grant(edit self, wish: Size) -> Bool {
  for seat in @wishes[wish].seats {
    if @days[seat.day].book(@booking(wish, seat)) { return true }
  }

  false
}

fn Board.booking(self, wish: Size, seat: Seat) -> Booking {
  Booking { person: @wishes[wish].person, duty: seat.duty, role: seat.role, wish }
}

pub fn Board.is_fully_crewed(self) -> Bool { @days.all(day => day.is_fully_crewed()) }

pub fn Board.uncrewed(self) -> List<Turn> { @days.flat_map(day => day.uncrewed) }

pub fn Board.crews(self) -> List<Crew> {
  require @is_fully_crewed()

  var crews = List<Crew>()
  for day in @days {
    for at, duty in day.duties {
      driver = @award(day, at, :crew(:driver)) else panic("every duty has a driver")
      fireman = @award(day, at, :crew(:fireman)) else panic("every duty has a fireman")
      crews.push(Crew { turn: duty.turn, driver, fireman })
    }
  }

  crews
}

fn Board.award(self, day: Day, duty: Size, role: Role) -> Award? {
  wish = @wishes[(try day.booked(duty, role)).wish]
  Award { name: wish.name, reason: wish.reason }
}
