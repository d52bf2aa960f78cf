// Decides who gets a turn. It only proposes crews, and the ledger tests each one against the rules.
import time { Date }
import ./board { Board, Seat, Wish }
import ./crews { Crew, Reason, covers }
import ./days { Day, Person }
import ./ledger { Ledger }
import ./policy { Policy }
import ./records { Qualification, Records, Turn }
import ./volunteers { Volunteer }

pub data Proposal { crews: List<Crew>, uncrewed: List<Turn> }

type Planner { people: List<Volunteer>, board: Board }

// A place in a queue, which lasts for as long as its wish can be granted.
data Request { person: Person, wish: Size }

// Proposes crews for the roster's turns that don't have one yet.
pub fn propose(records: Records, ledger: Ledger, policy: Policy) -> Proposal {
  people = volunteers.gather(records, ledger, policy)
  var planner = Planner { board: Board.new(open_days(records, ledger, policy, people)), people }

  // Somebody who left the queue may be needed after all, once others have been moved. Each pass
  // fills a seat, because a day always keeps somebody for each of its empty ones.
  while not planner.board.is_fully_crewed() { planner.share_spare_seats() }

  Proposal { crews: planner.board.crews(), uncrewed: planner.board.uncrewed() }
}

fn open_days(records: Records, ledger: Ledger, policy: Policy, people: [Volunteer]) -> List<Day> {
  awarded = Set.of(ledger.crews.map(crew => crew.turn))
  var open = Map<Date, List<Turn>>()
  for turn in records.turns.sorted_by(turn => turn.date) {
    if policy.includes(turn.date) and not awarded.has(turn) {
      open.get_or_insert(turn.date, []).push(turn)
    }
  }

  open.map((date, turns) => Day.new(turns, on_hand(people, date)))
}

fn on_hand(people: [Volunteer], date: Date) -> List<(Person, Qualification)> {
  var found = List<(Person, Qualification)>()
  for person, volunteer in people {
    if not volunteer.free_days.has(date) { continue }
    for held in volunteer.qualifications { found.push((person, held)) }
  }

  found
}

fn Planner.share_spare_seats(edit self) {
  var queue = List<Request>()
  for person in 0..@people.size { queue.push(@request(person, :spare, @crew_seats(person))) }
  @serve(queue)
}

// Grants one turn at a time to whoever is then at the front, until no request can be met.
fn Planner.serve(edit self, take queue: List<Request>) {
  while queue.find_min_by(request => @rank(request)) is some(front) {
    request = queue[front]
    if @board.grant(request.wish) {
      @people[request.person].turns += 1
    } else {
      _ = queue.remove(front)
    }
  }
}

// The lowest rank is at the front, so nobody has a second turn while another could have a first.
fn Planner.rank(self, request: Request) -> (Int, Int, Int) {
  volunteer = @people[request.person]
  (volunteer.turns, volunteer.wait_rank(), -volunteer.credit.units)
}

fn Planner.request(edit self, person: Person, reason: Reason, take seats: List<Seat>) -> Request {
  wish = @board.add_wish(Wish { person, name: @people[person].name, reason, seats })
  Request { person, wish }
}

// Every seat that this person is qualified and free to work, earliest first.
fn Planner.crew_seats(self, person: Person) -> List<Seat> {
  volunteer = @people[person]
  var seats = volunteer.qualifications.flat_map(held => {
    @board.seats(
      :crew(held.grade),
      turn => covers(held, turn) and volunteer.free_days.has(turn.date),
    )
  })

  seats.sort_by(seat => (seat.day, seat.duty, seat.role != :crew(:driver)))
  seats
}
