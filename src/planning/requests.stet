// What a volunteer wants turns for, and how one such request compares with another.
import ../crews { Reason }
import ../records { Qualification }
import ../volunteers { Volunteer }
import ./days { Person, Role }

// A request's position on the board.
pub type RequestId = Size

// `day` is a position in the board's days, and `duty` in that day's duties.
pub data Seat { day: Size, duty: Size, role: Role }

// `course` is a position in the volunteer's courses.
pub type Aim = keep(Qualification) | learn(course: Size) | work

// Any one of `seats` would do for a turn.
pub data Request { person: Person, aim: Aim, reason: Reason, seats: List<Seat> }

// A place in a queue. The lowest is at the front.
pub type Rank = (Int, Int, Int, Int)

pub fn Request.strength(self) -> (Int, Int) {
  match @reason {
    :qualification => (3, -@deadline())
    :credit(_) => (2, 0)
    :training => (1, 0)
    :spare => (0, 0)
  }
}

// The order of need, as README.md gives it.
pub proof fn strength_follows_need(a: Request, b: Request) {
  claim (a.strength() > b.strength()) == match (a.reason, b.reason) {
    (:qualification, :qualification) => a.deadline() < b.deadline()
    (:qualification, _) | (:credit(_), :training | :spare) | (:training, :spare) => true
    else => false
  }

  claim if a.aim is :keep(mine) and b.aim is :keep(theirs) {
    (a.deadline() < b.deadline()) == (mine.until < theirs.until)
  }
}

pub fn Request.deadline(self) -> Int {
  if @aim is :keep(held) { held.until.day_number() } else { 0 }
}

// Unless a qualification is at stake, the number of turns comes first, so that nobody has a second
// while another in the queue could have a first.
pub fn Request.rank(self, volunteer: Volunteer, certain_turns: Int) -> Rank {
  most_credit = -volunteer.credit.units
  longest_wait = volunteer.wait_rank()
  match @reason {
    :qualification | :credit(_) => (@deadline(), certain_turns, most_credit, longest_wait)

    // Paid turns come on top of a fair share, or they'd be no reward. Leftover credit isn't spent
    // here, so it would win every roster if it came before waiting.
    :training | :spare => (volunteer.unpaid_turns, certain_turns, longest_wait, most_credit)
  }
}
