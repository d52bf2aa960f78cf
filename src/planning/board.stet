// All the days of a roster while it's being planned. The board knows where people fit, and the
// planner knows who deserves a turn.
import ../crews { Award, Crew, Price, Trainee, is_free_or, pays_only }
import ../records { Grade, Turn }
import ../volunteers { Volunteer }
import ./days { Booking, Day, Person, Role }
import ./requests { Request, RequestId, Seat }

// The requests of a group are worth the same, so a turn may be switched from one to another.
pub type Board {
  pub readonly days: List<Day>,
  pub readonly requests: List<Request> = [],

  // These follow every booking that's made or undone, so nobody else has to count turns.
  pub readonly people: List<Volunteer>,
  pub readonly turns_held: List<Int> = [],  // By request.
  groups: List<List<RequestId>> = [],
  group_of: Map<RequestId, Size> = Map(),
}

// One change to a day's bookings, with what it takes to undo it.
pub type Move {
  day: Size,
  before: List<Booking>,
  seated: RequestId?,
  pub readonly displaced: List<Booking>,
}

// A turn that's looking for a seat, with the requests that it has yet to try, from last to first.
// The journal had `start` moves before it lost its last seat.
data Link { choices: List<RequestId>, start: Size, seats_tried: Size = 0 }

// The state of a search through every reshuffle. It doesn't move the same booking twice, so
// `settled` has the day and the person of each one that it has made. A group's turns could be
// booked in very many orders, so `ruled_out` has the bookings that led nowhere beside those.
data Reshuffle {
  tries_left: Int,
  may_switch: Bool,
  settled: List<(Size, Person)> = [],
  ruled_out: Set<(Size, Booking)> = Set(),
  wants_more_moves: Bool = true,
}

pub fn Board.new(take days: List<Day>, take people: List<Volunteer>) -> Board {
  Board { days, people }
}

// Returns the seats in this role on the turns that will run and that pass `suits`, earliest first.
pub fn Board.seats(self, role: Role, suits: fn(Turn) -> Bool) -> List<Seat> {
  var seats = List<Seat>()
  for day, planned in @days {
    for duty, running in planned.duties {
      if suits(running.turn) { seats.push(Seat { day, duty, role }) }
    }
  }

  seats
}

pub fn Board.add(edit self, take request: Request) -> RequestId {
  @requests.push(request)
  @turns_held.push(0)
  @requests.size - 1
}

pub fn Board.wants_more(self, id: RequestId) -> Bool {
  request = @requests[id]
  match request.aim {
    :keep(_) => @turns_held[id] == 0
    :learn(course) => not @people[request.person].courses[course].is_finished()
    :work => true
  }
}

pub fn Board.holder(self, seat: Seat) -> RequestId? {
  @days[seat.day].booked(seat.duty, seat.role)?.request
}

// The booking that this request would have in this seat.
pub fn Board.booking(self, id: RequestId, seat: Seat) -> Booking {
  Booking { person: @requests[id].person, duty: seat.duty, role: seat.role, request: id }
}

// Gives a request the first of its seats that disturbs nobody.
pub fn Board.book_empty_seat(edit self, id: RequestId) -> Move? {
  person = @requests[id].person
  for seat in @requests[id].seats {
    edit day = @days[seat.day]
    if day.book(Booking { person, duty: seat.duty, role: seat.role, request: id }) {
      before = copy day.bookings[..day.bookings.size - 1]
      return @counted(Move { day: seat.day, before, seated: id, displaced: [] })
    }
  }

  none
}

// Gives a request this seat at others' expense, as `Day.book_over` does.
pub fn Board.book_over(
  edit self,
  id: RequestId,
  seat: Seat,
  must_stay: fn(Booking) -> Bool,
) -> Move? {
  wanted = @booking(id, seat)
  before = copy @days[seat.day].bookings
  displaced = try @days[seat.day].book_over(wanted, must_stay)
  @counted(Move { day: seat.day, before, seated: id, displaced })
}

// Takes back a request's earliest turn.
pub fn Board.vacate(edit self, id: RequestId) -> Move {
  seat = @requests[id].seats.first_where(seat => @holder(seat) == id) else panic("it has a turn")
  before = copy @days[seat.day].bookings
  @days[seat.day].vacate(seat.duty, seat.role)
  @counted(Move { day: seat.day, before, seated: none, displaced: [@booking(id, seat)] })
}

// Moves have to be undone from last to first.
pub fn Board.undo(edit self, take move: Move) {
  @count_move(move, -1)
  @days[move.day].restore(take move.before)
}

// Gives a request the first of its seats whose holder it `beats`, if that disturbs nobody else.
pub fn Board.take_over(edit self, id: RequestId, beats: fn(Request, Request) -> Bool) -> Bool {
  for seat in @requests[id].seats {
    holder = @holder(seat) else continue
    if not beats(@requests[id], @requests[holder]) { continue }
    (held, wanted) = (@booking(holder, seat), @booking(id, seat))

    // allow(slow-guard): the check only counts one day's bookings.
    if @days[seat.day].hand_over(held, wanted) {
      @count_turns(holder, -1)
      @count_turns(id, 1)
      return true
    }
  }

  false
}

fn Board.counted(edit self, take move: Move) -> Move {
  @count_move(move, 1)
  move
}

// `sign` is 1 for a move that's made, and -1 for one that's undone.
fn Board.count_move(edit self, move: Move, sign: Int) {
  if move.seated is some(id) { @count_turns(id, sign) }
  for booking in move.displaced { @count_turns(booking.request, -sign) }
}

fn Board.count_turns(edit self, id: RequestId, change: Int) {
  request = @requests[id]
  edit volunteer = @people[request.person]
  @turns_held[id] += change
  volunteer.count_turns(request.reason, change)
  if request.reason is :credit(price) { volunteer.credit -= price * change }
  if request.aim is :learn(course) { volunteer.courses[course].rostered += change }
}

pub fn Board.add_group(edit self, ids: [RequestId]) {
  for id in ids { @group_of[id] = @groups.size }
  @groups.push(ids.filter(id => not @requests[id].seats.is_empty()))
}

pub fn Board.are_grouped(self, one: RequestId, other: RequestId) -> Bool {
  @group_of.get(one) is some(group) and @group_of.get(other) == group
}

// Finds a seat for one more turn, or returns false and changes nothing. It may move others, but
// only to seats that meet their requests too, so a request that's been granted stays granted.
pub fn Board.grant(edit self, id: RequestId, tries: Int) -> Bool {
  @find_seat(id, tries, may_switch: false)
}

// Tries again after `grant` has failed. Now any turn, even the new one, may be switched to another
// request of its group, so it's only each group that keeps its number of turns.
pub fn Board.grant_by_switching(edit self, id: RequestId, tries: Int) -> Bool {
  has_choice = @groups.any(group => group.size > 1 and group.any(other => @wants_more(other)))
  has_choice and @find_seat(id, tries, may_switch: true)
}

// Takes a request out of its group for good, with one of the group's turns if there's any way to
// give it one. Returns whether it has a turn.
pub fn Board.single_out(edit self, id: RequestId, tries: Int) -> Bool {
  group = @group_of.swap_remove(id) else panic("that request is in a group")
  @groups[group].retain(other => other != id)
  if @turns_held[id] > 0 { return true }

  // Any of the others will do, since the search can switch the rest of their turns about.
  giver = @groups[group].last_where(other => @turns_held[other] > 0) else return false
  vacated = @vacate(giver)
  if @find_seat(id, tries, may_switch: true) { return true }
  @undo(vacated)
  false
}

// The requests that this one's turn could go to, with its own first. `is_tried` marks any to leave
// out.
fn Board.choices(
  self,
  id: RequestId,
  may_switch: Bool,
  is_tried: fn(RequestId) -> Bool,
) -> List<RequestId> {
  if may_switch and @group_of.get(id) is some(group) {
    open = @groups[group].filter(other => not is_tried(other) and @wants_more(other))
    return open.sorted_by(other => other != id)
  }

  if is_tried(id) { [] } else { [id] }
}

fn Board.find_seat(edit self, id: RequestId, tries: Int, may_switch: Bool) -> Bool {
  choices = @choices(id, may_switch, _ => false)
  for choice in choices {
    if @book_empty_seat(choice) is not none { return true }
  }

  if not @leads_to_empty_seat(choices, may_switch) { return false }
  @seat_by_moving_others(choices, may_switch)
    or @seat_by_reshuffling(id, may_switch, choices.size * tries)
}

// Whether an empty seat would suit one of these requests, or one that holds a seat that would, and
// so on. If not, no search could succeed.
fn Board.leads_to_empty_seat(self, choices: [RequestId], may_switch: Bool) -> Bool {
  var reached = Set.of(choices), waiting = copy choices, groups_reached = Set<Size>()
  while waiting.pop() is some(next) {
    for seat in @requests[next].seats {
      holder = @holder(seat) else return true
      if reached.add(holder) { waiting.push(holder) }
      if may_switch and @group_of.get(holder) is some(group) and groups_reached.add(group) {
        others = @choices(holder, may_switch, other => reached.has(other))
        reached.extend(others)
        waiting += others
      }
    }
  }

  false
}

// Searches depth first for a chain in which each person takes a seat from the next, and the last
// finds an empty one. As with an augmenting path, a request that has been searched from isn't
// displaced again. That keeps the search short, though it can miss a chain.
fn Board.seat_by_moving_others(edit self, choices: [RequestId], may_switch: Bool) -> Bool {
  var journal = List<Move>()
  var chain: List<Link> = [Link { choices: choices.reversed(), start: 0 }]
  var is_searched = List.filled(@requests.size, false)

  // So that each request looks only once.
  var lacks_empty_seat = List.filled(@requests.size, false)
  while not chain.is_empty() {
    edit link = chain[chain.size - 1]
    id = link.choices.last() else {
      @rewind(edit journal, link.start)
      _ = chain.pop()
      continue
    }

    is_searched[id] = true
    seat = @requests[id].seats.get(link.seats_tried) else {
      while link.choices.last() is some(last) and is_searched[last] { _ = link.choices.pop() }
      link.seats_tried = 0
      continue
    }

    link.seats_tried += 1
    wanted = @booking(id, seat)
    if @days[seat.day].clashes_with(wanted, other => is_searched[other.request]) { continue }

    start = journal.size
    move = @book_over(id, seat, _ => false) else continue
    displaced = copy move.displaced
    journal.push(move)

    var unseated = List<RequestId>()
    for other in displaced {
      if not @seat_again(other.request, may_switch, edit lacks_empty_seat, edit journal) {
        unseated.push(other.request)
      }
    }

    match unseated[..] {
      [] => return true
      [next] if not is_searched[next] => {
        untried = @choices(next, may_switch, other => is_searched[other])
        chain.push(Link { choices: untried.reversed(), start })
      }
      else => @rewind(edit journal, start)
    }
  }

  false
}

// Gives an empty seat to a turn that's been displaced, and marks each request that finds none.
fn Board.seat_again(
  edit self,
  id: RequestId,
  may_switch: Bool,
  edit lacks_empty_seat: List<Bool>,
  edit journal: List<Move>,
) -> Bool {
  for choice in @choices(id, may_switch, other => lacks_empty_seat[other]) {
    if @book_empty_seat(choice) is some(move) {
      journal.push(move)
      return true
    }

    lacks_empty_seat[choice] = true
  }

  false
}

// Undoes all but the first `kept` moves.
fn Board.rewind(edit self, edit journal: List<Move>, kept: Size) {
  while journal.size > kept { @undo(journal.remove(journal.size - 1)) }
}

// Finds what a chain can't, such as two people who both have to move. It tries short reshuffles
// first, and misses one only if it runs out of tries.
fn Board.seat_by_reshuffling(edit self, id: RequestId, may_switch: Bool, tries: Int) -> Bool {
  var search = Reshuffle { tries_left: tries, may_switch }, moves = 1
  while search.wants_more_moves {
    search.wants_more_moves = false
    moves += 1
    if @reseat([id], moves, edit search) { return true }
  }

  false
}

// Seats all these requests, and any that they displace, in at most `moves` bookings. Otherwise it
// returns false and changes nothing.
fn Board.reseat(edit self, unseated: [RequestId], moves: Int, edit search: Reshuffle) -> Bool {
  id = unseated.first() else return true
  if unseated.size > moves {
    search.wants_more_moves = true
    return false
  }

  var dead_ends = List<(Size, Booking)>()
  for choice in @choices(id, search.may_switch, _ => false) {
    for seat in copy @requests[choice].seats {
      if search.tries_left == 0 { return false }
      search.tries_left -= 1

      wanted = @booking(choice, seat)
      if search.ruled_out.has((seat.day, wanted)) { continue }
      move = @book_over(choice, seat, other => search.settled.has((seat.day, other.person)))
        else continue

      search.settled.push((seat.day, wanted.person))
      rest = unseated[1..] + move.displaced.map(other => other.request)
      hardest_first = rest.sorted_by(other => @requests[other].seats.size)
      if @reseat(hardest_first, moves - 1, edit search) { return true }

      _ = search.settled.pop()
      @undo(move)
      if search.may_switch {
        search.ruled_out.add((seat.day, wanted))
        dead_ends.push((seat.day, wanted))
      }
    }
  }

  for tried in dead_ends { search.ruled_out.swap_remove(tried) }
  false
}

pub fn Board.is_fully_crewed(self) -> Bool { @days.all(day => day.is_fully_crewed()) }

pub fn Board.crews(self) -> List<Crew> {
  require @is_fully_crewed()
  claim every price: Price {
    if @asks_only(price) {
      every crew in result { pays_only(crew, price) }
    }
  }

  var crews = List<Crew>()
  for day in @days {
    for at, duty in day.duties {
      driver = @award(day, at, :crew(:driver)) else panic("every duty has a driver")
      fireman = @award(day, at, :crew(:fireman)) else panic("every duty has a fireman")
      crews.push(Crew { turn: duty.turn, driver, fireman, trainee: @trainee(day, at) })
    }
  }

  crews
}

fn Board.trainee(self, day: Day, duty: Size) -> Trainee? {
  for grade in Grade.all {
    if @award(day, duty, :trainee(grade)) is some(award) { return Trainee { award, grade } }
  }

  none
}

fn Board.award(self, day: Day, duty: Size, role: Role) -> Award? {
  request = @requests[(try day.booked(duty, role)).request]
  Award { name: @people[request.person].name, reason: request.reason }
}

// No request has any price but this one.
pub spec fn Board.asks_only(self, price: Price) -> Bool {
  every request in @requests { is_free_or(request.reason, price) }
}
