// All the days of a roster while it's being planned. The board knows where people fit, and the
// planner knows who deserves a turn.
import ../crews { Award, Crew, Price, Reason, Trainee, is_free_or, pays_only }
import ./days { Booking, Day, Person, Role }
import ../records { Grade, Name, Turn }

// `day` is a position in the board's days, and `duty` in that day's duties.
pub data Seat { day: Size, duty: Size, role: Role }

// A request for a turn, which any one of `seats` would meet.
pub data Wish { person: Person, name: Name, reason: Reason, seats: List<Seat> }

// The wishes of a group are worth the same, so a turn may be switched from one to another.
pub type Board {
  days: List<Day>,
  reshuffle_tries: Size,
  wishes: List<Wish> = [],
  groups: List<List<Size>> = [],
  members: Map<Size, Member> = Map(),  // By wish, for those that are in a group.
}

// `group` is a position in the board's groups. `most_seats` limits how many of the wish's seats its
// person may hold, whichever wishes they were granted for.
data Member { group: Size, most_seats: Int }

// A day's bookings as they were before a search changed them.
data Change { day: Size, before: List<Booking> }

// A turn that's looking for a seat, with the wishes that it has yet to try, from last to first. The
// journal had `start` changes before it lost its last seat.
data Link { choices: List<Size>, start: Size, seats_tried: Size = 0 }

// The state of a search through every reshuffle. It doesn't move the same booking twice, so
// `settled` has the day and the person of each one that it has made. A group's turns could be
// booked in very many orders, so `ruled_out` has the bookings that led nowhere beside those.
data Reshuffle {
  tries_left: Int,
  may_switch: Bool,
  settled: List<(Size, Person)> = [],
  ruled_out: Set<(Size, Booking)> = Set(),
  wants_more_moves: Bool = true,
}

pub const usual_reshuffle_tries = 500_000

// A try is cheap if no day has many turns, so then a qualification gets many times its share.
const quiet_day_turns = 4
const quiet_day_effort = 30

// Trying every reshuffle could take years, so the wishes that have any seats to choose from have
// equal shares of `reshuffle_tries`.
pub fn Board.new(take days: List<Day>, reshuffle_tries: Size) -> Board {
  Board { days, reshuffle_tries }
}

// Returns the seats in this role on the turns that will run and that pass `suits`, earliest first.
pub fn Board.seats(self, role: Role, suits: fn(Turn) -> Bool) -> List<Seat> {
  var seats = List<Seat>()
  for day, planned in @days {
    for duty, running in planned.duties {
      if suits(running.turn) { seats.push(Seat { day, duty, role }) }
    }
  }

  seats
}

// Returns the number by which the wish can be granted, as many times as there's room for.
pub fn Board.add_wish(edit self, take wish: Wish) -> Size {
  @wishes.push(wish)
  @wishes.size - 1
}

// Makes a group of these wishes. `turns_left` says how many more turns each one could have.
pub fn Board.add_group(edit self, wishes: [Size], turns_left: [Int]) {
  for at, wish in wishes {
    @members[wish] = Member { group: @groups.size, most_seats: @seats_held(wish) + turns_left[at] }
  }

  @groups.push(wishes.filter(wish => not @wishes[wish].seats.is_empty()))
}

pub fn Board.are_grouped(self, one: Size, other: Size) -> Bool {
  @members.get(one) is some(member) and @members.get(other)?.group == member.group
}

// Finds a seat for one more turn, or returns false and changes nothing. It may move others, but
// only to seats that meet their wishes too, so a wish that's been granted stays granted.
pub fn Board.grant(edit self, wish: Size) -> Bool { @find_seat(wish, may_switch: false) }

// Tries again after `grant` has failed. Now any turn, even the new one, may be switched to another
// wish of its group, so it's only each group that keeps its number of turns.
pub fn Board.grant_by_switching(edit self, wish: Size) -> Bool {
  has_choice = @groups.any(group => group.size > 1 and group.any(other => @has_room(other)))
  has_choice and @find_seat(wish, may_switch: true)
}

// Takes a wish out of its group for good, with one of the group's turns if there's any way to give
// it one. Returns whether it has a turn.
pub fn Board.single_out(edit self, wish: Size) -> Bool {
  member = @members.swap_remove(wish) else panic("that wish is in a group")
  @groups[member.group].retain(other => other != wish)
  if @first_seat_held(wish) is not none { return true }

  // Any of the others will do, since the search can switch the rest of their turns about.
  seat = @groups[member.group].filter_map(other => @first_seat_held(other)).last() else return false
  before = copy @days[seat.day].bookings
  @days[seat.day].vacate(seat.duty, seat.role)
  if @find_seat(wish, may_switch: true) { return true }
  @days[seat.day].restore(before)
  false
}

// How many turns each wish has.
pub fn Board.turns_granted(self) -> List<Int> {
  var counts = List.filled(@wishes.size, 0)
  for day in @days {
    for booked in day.bookings { counts[booked.wish] += 1 }
  }

  counts
}

fn Board.first_seat_held(self, wish: Size) -> Seat? {
  @wishes[wish].seats.first_where(seat => @is_held_by(@wishes[wish].person, seat))
}

fn Board.seats_held(self, wish: Size) -> Int {
  @wishes[wish].seats.count(seat => @is_held_by(@wishes[wish].person, seat))
}

fn Board.is_held_by(self, person: Person, seat: Seat) -> Bool {
  @days[seat.day].booked(seat.duty, seat.role)?.person == person
}

fn Board.has_room(self, wish: Size) -> Bool { @seats_held(wish) < @members[wish].most_seats }

// The wishes that this one's turn could go to, with its own first. `is_tried` marks any to leave
// out.
fn Board.choices(self, wish: Size, may_switch: Bool, is_tried: fn(Size) -> Bool) -> List<Size> {
  if may_switch and @members.get(wish) is some(member) {
    open = @groups[member.group].filter(other => not is_tried(other) and @has_room(other))
    return open.sorted_by(other => other != wish)
  }

  if is_tried(wish) { [] } else { [wish] }
}

fn Board.find_seat(edit self, wish: Size, may_switch: Bool) -> Bool {
  var journal = List<Change>()
  choices = @choices(wish, may_switch, _ => false)
  for choice in choices {
    if @seat_directly(choice, edit journal) { return true }
  }

  if not @leads_to_empty_seat(choices, may_switch) { return false }
  @seat_by_moving_others(choices, may_switch, edit journal)
    or @seat_by_reshuffling(wish, may_switch, choices.size * @share_of_tries(wish, may_switch))
}

// As `grant`, but it moves nobody.
pub fn Board.grant_empty_seat(edit self, wish: Size) -> Bool {
  var journal = List<Change>()
  @seat_directly(wish, edit journal)
}

fn Board.seat_directly(edit self, wish: Size, edit journal: List<Change>) -> Bool {
  for seat in @wishes[wish].seats {
    edit day = @days[seat.day]
    if day.book(booking(@wishes, wish, seat)) {
      journal.push(Change { day: seat.day, before: copy day.bookings[..day.bookings.size - 1] })
      return true
    }
  }

  false
}

// Whether an empty seat would suit one of these wishes, or one that holds a seat that would, and so
// on. If not, no search could succeed.
fn Board.leads_to_empty_seat(self, choices: [Size], may_switch: Bool) -> Bool {
  var reached = Set.of(choices), waiting = copy choices, groups_reached = Set<Size>()
  while waiting.pop() is some(next) {
    for seat in @wishes[next].seats {
      holder = @days[seat.day].booked(seat.duty, seat.role) else return true
      if reached.add(holder.wish) { waiting.push(holder.wish) }
      if may_switch and @members.get(holder.wish) is some(its) and groups_reached.add(its.group) {
        others = @choices(holder.wish, may_switch, other => reached.has(other))
        reached.extend(others)
        waiting += others
      }
    }
  }

  false
}

// Searches depth first for a chain in which each person takes a seat from the next, and the last
// finds an empty one. As with an augmenting path, a wish that has been searched from isn't
// displaced again. That keeps the search short, though it can miss a chain.
fn Board.seat_by_moving_others(
  edit self,
  choices: [Size],
  may_switch: Bool,
  edit journal: List<Change>,
) -> Bool {
  var chain: List<Link> = [Link { choices: choices.reversed(), start: 0 }]
  var is_searched = List.filled(@wishes.size, false)
  var lacks_empty_seat = List.filled(@wishes.size, false)  // So that each wish looks only once.
  while not chain.is_empty() {
    edit link = chain[chain.size - 1]
    wish = link.choices.last() else {
      @undo(edit journal, link.start)
      _ = chain.pop()
      continue
    }

    is_searched[wish] = true
    seat = @wishes[wish].seats.get(link.seats_tried) else {
      while link.choices.last() is some(last) and is_searched[last] { _ = link.choices.pop() }
      link.seats_tried = 0
      continue
    }

    link.seats_tried += 1
    wanted = booking(@wishes, wish, seat)
    if @days[seat.day].clashes_with(wanted, other => is_searched[other.wish]) { continue }

    start = journal.size
    before = copy @days[seat.day].bookings
    displaced = @days[seat.day].book_over(wanted, _ => false) else continue
    journal.push(Change { day: seat.day, before })

    var unseated = List<Size>()
    for other in displaced {
      if not @seat_again(other.wish, may_switch, edit lacks_empty_seat, edit journal) {
        unseated.push(other.wish)
      }
    }

    match unseated[..] {
      [] => return true
      [next] if not is_searched[next] => {
        untried = @choices(next, may_switch, other => is_searched[other])
        chain.push(Link { choices: untried.reversed(), start })
      }
      else => @undo(edit journal, start)
    }
  }

  false
}

// Gives an empty seat to a turn that's been displaced, and marks each wish that finds none.
fn Board.seat_again(
  edit self,
  wish: Size,
  may_switch: Bool,
  edit lacks_empty_seat: List<Bool>,
  edit journal: List<Change>,
) -> Bool {
  for choice in @choices(wish, may_switch, other => lacks_empty_seat[other]) {
    if @seat_directly(choice, edit journal) { return true }
    lacks_empty_seat[choice] = true
  }

  false
}

fn Board.share_of_tries(self, wish: Size, may_switch: Bool) -> Int {
  share = @reshuffle_tries / @wishes.count(other => not other.seats.is_empty())
  is_last_chance = may_switch and @wishes[wish].reason is :qualification
  is_quiet = @days.all(day => day.duties.size <= quiet_day_turns)
  if is_last_chance and is_quiet { share * quiet_day_effort } else { share }
}

// Finds what a chain can't, such as two people who both have to move. It tries short reshuffles
// first, and misses one only if it runs out of tries.
fn Board.seat_by_reshuffling(edit self, wish: Size, may_switch: Bool, tries: Int) -> Bool {
  var search = Reshuffle { tries_left: tries, may_switch }, moves = 1
  while search.wants_more_moves {
    search.wants_more_moves = false
    moves += 1
    if @reseat([wish], moves, edit search) { return true }
  }

  false
}

// Seats all these wishes, and any that they displace, in at most `moves` bookings. Otherwise it
// returns false and changes nothing.
fn Board.reseat(edit self, unseated: [Size], moves: Int, edit search: Reshuffle) -> Bool {
  wish = unseated.first() else return true
  if unseated.size > moves {
    search.wants_more_moves = true
    return false
  }

  var dead_ends = List<(Size, Booking)>()
  for choice in @choices(wish, search.may_switch, _ => false) {
    for seat in copy @wishes[choice].seats {
      if search.tries_left == 0 { return false }
      search.tries_left -= 1

      wanted = booking(@wishes, choice, seat)
      if search.ruled_out.has((seat.day, wanted)) { continue }
      before = copy @days[seat.day].bookings
      displaced = @days[seat.day].book_over(
        wanted,
        other => search.settled.has((seat.day, other.person)),
      ) else continue

      search.settled.push((seat.day, wanted.person))
      rest = unseated[1..] + displaced.map(other => other.wish)
      hardest_first = rest.sorted_by(other => @wishes[other].seats.size)
      if @reseat(hardest_first, moves - 1, edit search) { return true }

      _ = search.settled.pop()
      @days[seat.day].restore(before)
      if search.may_switch {
        search.ruled_out.add((seat.day, wanted))
        dead_ends.push((seat.day, wanted))
      }
    }
  }

  for tried in dead_ends { search.ruled_out.swap_remove(tried) }
  false
}

// Undoes all but the first `kept` changes.
fn Board.undo(edit self, edit journal: List<Change>, kept: Size) {
  for change in reverse journal.split_off(kept) { @days[change.day].restore(change.before) }
}

// Gives this wish a seat whose holder passes `may_lose`, and returns the wish that lost it.
pub fn Board.take_over(edit self, wish: Size, may_lose: fn(Size) -> Bool) -> Size? {
  for seat in @wishes[wish].seats {
    edit day = @days[seat.day]
    holder = day.booked(seat.duty, seat.role) else continue

    // allow(slow-guard): the check only counts one day's bookings.
    if may_lose(holder.wish) and day.hand_over(holder, booking(@wishes, wish, seat)) {
      return holder.wish
    }
  }

  none
}

fn booking(wishes: [Wish], wish: Size, seat: Seat) -> Booking {
  Booking { person: wishes[wish].person, duty: seat.duty, role: seat.role, wish }
}

pub fn Board.is_fully_crewed(self) -> Bool { @days.all(day => day.is_fully_crewed()) }

pub fn Board.crews(self) -> List<Crew> {
  require @is_fully_crewed()
  claim every price: Price {
    if @asks_only(price) {
      every crew in result { pays_only(crew, price) }
    }
  }

  var crews = List<Crew>()
  for day in @days {
    for at, duty in day.duties {
      driver = @award(day, at, :crew(:driver)) else panic("every duty has a driver")
      fireman = @award(day, at, :crew(:fireman)) else panic("every duty has a fireman")
      crews.push(Crew { turn: duty.turn, driver, fireman, trainee: @trainee(day, at) })
    }
  }

  crews
}

fn Board.trainee(self, day: Day, duty: Size) -> Trainee? {
  for grade in Grade.all {
    if @award(day, duty, :trainee(grade)) is some(award) { return Trainee { award, grade } }
  }

  none
}

fn Board.award(self, day: Day, duty: Size, role: Role) -> Award? {
  wish = @wishes[(try day.booked(duty, role)).wish]
  Award { name: wish.name, reason: wish.reason }
}

// No wish has any price but this one.
pub spec fn Board.asks_only(self, price: Price) -> Bool {
  every wish in @wishes { is_free_or(wish.reason, price) }
}
