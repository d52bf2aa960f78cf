// Decides who gets a turn. It only proposes crews, and the ledger tests each one against the rules.
import time { Date }
import ./board { Board, Seat, Wish }
import ../crews { Crew, Price, Reason, Terms, covers, is_free_or, pays_only }
import ./days { Day, Person, Role }
import ../lapses
import ../ledger { Ledger }
import ../policy { Policy }
import ../records { Qualification, Records, Turn }
import ../volunteers { Volunteer }

type Planner { price: Price, people: List<Volunteer>, board: Board, requests: List<Request> = [] }
  claim @board.asks_only(@price)

// What a turn is wanted for. `course` is a position in the volunteer's courses.
type Aim = keep(Qualification) | learn(course: Size) | work

// A claim to turns. Its position in the planner's requests is also its wish's number on the board.
data Request { person: Person, aim: Aim, reason: Reason, granted: Int = 0 }

// Proposes crews for the roster's turns that don't have one yet.
pub fn propose(
  records: Records,
  ledger: Ledger,
  policy: Policy,
  reshuffle_tries: Size = board.usual_reshuffle_tries,
) -> List<Crew> {
  claim every crew in result { pays_only(crew, policy.price) }
  claim every crew in result {
    crew.terms.price == policy.price and crew.terms.notice_days == policy.notice_days
  }

  var planner = Planner.new(records, ledger, policy, reshuffle_tries)
  planner.keep_qualifications(records, ledger, policy)
  planner.reward_shed_work()
  planner.place_trainees()

  // Somebody who left the queue may be needed after all, once others have been moved. Each pass
  // fills a seat, because a day always keeps somebody for each of its empty ones.
  while not planner.board.is_fully_crewed() { planner.share_spare_seats() }
  while planner.uphold_an_appeal() {}

  terms = Terms { price: policy.price, notice_days: policy.notice_days }
  planner.board.crews().map(crew => Crew { ..crew, terms })
}

fn Planner.new(records: Records, ledger: Ledger, policy: Policy, reshuffle_tries: Size) -> Planner {
  people = volunteers.gather(records, ledger, policy)
  Planner {
    price: policy.price,
    board: Board.new(open_days(records, ledger, policy, people), reshuffle_tries),
    people,
  }
}

fn open_days(records: Records, ledger: Ledger, policy: Policy, people: [Volunteer]) -> List<Day> {
  awarded = Set.of(ledger.crews.map(crew => crew.turn))
  var open = Map<Date, List<Turn>>()
  for turn in records.turns.sorted_by(turn => turn.date) {
    if policy.includes(turn.date) and not awarded.has(turn) {
      open.get_or_insert(turn.date, []).push(turn)
    }
  }

  open.map((date, turns) => Day.new(turns, on_hand(people, date)))
}

fn on_hand(people: [Volunteer], date: Date) -> List<(Person, Qualification)> {
  var found = List<(Person, Qualification)>()
  for person, volunteer in people {
    if not volunteer.free_days.has(date) { continue }
    for held in volunteer.qualifications { found.push((person, held)) }
  }

  found
}

fn Planner.keep_qualifications(edit self, records: Records, ledger: Ledger, policy: Policy) {
  var queue = List<Size>()
  for person in 0..@people.size {
    for held in @people[person].qualifications.filter(
      held => lapses.needs_turn(held, records, ledger, policy)
    ) {
      seats = @free_seats(
        person,
        :crew(held.grade),
        turn => lapses.would_keep(turn, held, policy.notice_days),
      )
      queue.push(@request(person, :keep(held), :qualification, seats))
    }
  }

  // First find how many can be kept for each end date, whichever they are.
  for _, group in queue.group_by(id => @requests[id].deadline()) {
    @board.add_group(group, turns_left: List.filled(group.size, 1))
  }

  @serve(queue)

  // Then the queue decides whose they are, as if nobody had been given one yet.
  for id in queue { @count_turns(id, -@requests[id].granted) }
  while queue.find_min_by(id => @rank(@requests[id])) is some(front) {
    id = queue.remove(front)
    if @board.single_out(id) { @count_turns(id, 1) }
  }
}

// A trainee's credit goes on their training before it goes on ordinary turns.
fn Planner.reward_shed_work(edit self) {
  var queue = List<Size>()
  for person in 0..@people.size {
    queue += @training_requests(person, :credit(@price))
    queue.push(@request(person, :work, :credit(@price), @crew_seats(person)))
  }

  @serve(queue)
}

fn Planner.place_trainees(edit self) {
  var queue = List<Size>()
  for person in 0..@people.size { queue += @training_requests(person, :training) }
  @serve(queue)
}

fn Planner.share_spare_seats(edit self) {
  var queue = List<Size>()
  for person in 0..@people.size {
    queue.push(@request(person, :work, :spare, @crew_seats(person)))
  }

  @serve(queue)
}

// Grants one turn at a time to the request that's then at the front, until none can be met.
fn Planner.serve(edit self, take queue: List<Size>) {
  while queue.find_min_by(id => @rank(@requests[id])) is some(front) {
    id = queue[front]
    if not (@can_pay(@requests[id]) and (@grant(id) or @grant_by_switching(id, queue))) {
      _ = queue.remove(front)
    }
  }
}

fn Planner.grant(edit self, id: Size) -> Bool {
  if not (@wants_more(@requests[id]) and @board.grant(id)) { return false }
  @count_turns(id, 1)
  true
}

// This serves a whole group, so it waits until the rest of the group has left the queue.
fn Planner.grant_by_switching(edit self, id: Size, queue: [Size]) -> Bool {
  if queue.any(other => other != id and @board.are_grouped(id, other)) { return false }
  if not @board.grant_by_switching(id) { return false }
  for other, turns in @board.turns_granted() {
    @count_turns(other, turns - @requests[other].granted)
  }

  true
}

// The board's search can give up on somebody whom later moves then make room for. So once every
// turn is crewed, a request may take an empty trainee's seat, or any seat from a weaker request.
// Each appeal fills a seat or makes its claim stronger, so they come to an end.
fn Planner.uphold_an_appeal(edit self) -> Bool {
  for id in @appeal_order() {
    request = @requests[id]
    if not @can_pay(request) { continue }
    wants_more = @wants_more(request)
    if not (wants_more and @board.grant_empty_seat(id)) {
      // A course that's full can't have another turn, but a free one of its own can be paid for.
      loser = @board.take_over(id, holder => {
        other = @requests[holder]
        other.strength() < request.strength()
          and (wants_more or (other.person == request.person and other.aim == request.aim))
      }) else continue

      @count_turns(loser, -1)
    }

    @count_turns(id, 1)
    return true
  }

  false
}

// A seat can't be won back by an equal need, so those are heard in the order of their queue.
fn Planner.appeal_order(self) -> List<Size> {
  var ids = List<Size>()
  for id in 0..@requests.size { ids.push(id) }
  ids.sorted_by(id => (-@requests[id].strength().0, @rank(@requests[id])))
}

fn Request.strength(self) -> (Int, Int) {
  match @reason {
    :qualification => (3, -@deadline())
    :credit(_) => (2, 0)
    :training => (1, 0)
    :spare => (0, 0)
  }
}

// The order of need, as README.md gives it.
pub proof fn strength_follows_need(a: Request, b: Request) {
  claim (a.strength() > b.strength()) == match (a.reason, b.reason) {
    (:qualification, :qualification) => a.deadline() < b.deadline()
    (:qualification, _) | (:credit(_), :training | :spare) | (:training, :spare) => true
    else => false
  }

  claim if a.aim is :keep(mine) and b.aim is :keep(theirs) {
    (a.deadline() < b.deadline()) == (mine.until < theirs.until)
  }
}

fn Request.deadline(self) -> Int {
  if @aim is :keep(held) { held.until.day_number() } else { 0 }
}

fn Planner.can_pay(self, request: Request) -> Bool {
  if request.reason is :credit(price) { price <= @people[request.person].credit } else { true }
}

fn Planner.wants_more(self, request: Request) -> Bool {
  match request.aim {
    :keep(_) => request.granted == 0
    :learn(course) => not @people[request.person].courses[course].is_finished()
    :work => true
  }
}

// `change` is positive for turns that are granted, and negative for those that are taken back.
fn Planner.count_turns(edit self, id: Size, change: Int) {
  edit request = @requests[id]
  edit volunteer = @people[request.person]
  request.granted += change
  volunteer.count_turns(request.reason, change)
  if request.reason is :credit(price) { volunteer.credit -= price * change }
  if request.aim is :learn(course) { volunteer.courses[course].rostered += change }
}

// The lowest rank is at the front. Unless a qualification is at stake, the number of turns comes
// first, so that nobody has a second while another in the queue could have a first.
fn Planner.rank(self, request: Request) -> (Int, Int, Int, Int) {
  volunteer = @people[request.person]
  most_credit = -volunteer.credit.units
  longest_wait = volunteer.wait_rank()
  match request.reason {
    :qualification | :credit(_) => (request.deadline(), volunteer.turns, most_credit, longest_wait)

    // Paid turns come on top of a fair share, or they'd be no reward. Leftover credit isn't spent
    // here, so it would win every roster if it came before waiting.
    :training | :spare => (volunteer.unpaid_turns, volunteer.turns, longest_wait, most_credit)
  }
}

fn Planner.request(
  edit self,
  person: Person,
  take aim: Aim,
  reason: Reason,
  take seats: List<Seat>,
) -> Size {
  proved require is_free_or(reason, @price)

  @requests.push(Request { person, aim, reason })
  @board.add_wish(Wish { person, name: @people[person].name, reason, seats })
}

fn Planner.training_requests(edit self, person: Person, reason: Reason) -> List<Size> {
  proved require is_free_or(reason, @price)

  var requests = List<Size>()
  for course, need in @people[person].courses.map(course => course.need) {
    seats = @free_seats(person, :trainee(need.grade), turn => turn.engine == need.engine)
    requests.push(@request(person, :learn(course), reason, seats))
  }

  // A lesson on one course is as good as a lesson on another.
  @board.add_group(requests, @people[person].courses.map(course => course.turns_left()))
  requests
}

// Every seat that this person is qualified and free to work, earliest first.
fn Planner.crew_seats(self, person: Person) -> List<Seat> {
  var seats = @people[person].qualifications.flat_map(held => {
    @free_seats(person, :crew(held.grade), turn => covers(held, turn))
  })

  seats.sort_by(seat => (seat.day, seat.duty, seat.role != :crew(:driver)))
  seats
}

fn Planner.free_seats(self, person: Person, role: Role, suits: fn(Turn) -> Bool) -> List<Seat> {
  @board.seats(role, turn => suits(turn) and @people[person].free_days.has(turn.date))
}
