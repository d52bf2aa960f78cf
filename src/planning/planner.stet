// Decides who gets a turn. It only proposes crews, and the ledger tests each one against the rules.
import time { Date }
import ../crews { Crew, Reason, covers, is_free_or, pays_only }
import ../lapses
import ../ledger { Ledger }
import ../policy { Policy }
import ../records { Qualification, Records, Turn }
import ../terms { Price }
import ../volunteers { Volunteer }
import ./board { Board }
import ./days { Day, Person, Role }
import ./groups { Groups }
import ./proposals { crews_on }
import ./requests { Aim, Rank, Request, RequestId, Seat }
import ./seating

const usual_reshuffle_tries = 500_000

// A try is cheap if no day has many turns, so then a qualification gets many times its share.
const quiet_day_turns = 4
const quiet_day_effort = 30

// How long a search may reshuffle for one request: at first, and then when it may switch turns.
data Tries { first: Int, switching: Int }

type Planner { price: Price, reshuffle_tries: Size, board: Board, groups: Groups }
  claim @board.asks_only(@price)

// Proposes crews for the roster's turns that don't have one yet.
pub fn propose(
  records: Records,
  ledger: Ledger,
  policy: Policy,
  reshuffle_tries: Size = usual_reshuffle_tries,
) -> List<Crew> {
  claim every crew in result { pays_only(crew, policy.price) }
  claim every crew in result { crew.terms == policy.terms() }

  var planner = Planner.new(records, ledger, policy, reshuffle_tries)
  planner.keep_qualifications(records, ledger, policy)
  planner.reward_shed_work()
  planner.place_trainees()

  // Somebody who left the queue may be needed after all, once others have been moved. Each pass
  // fills a seat, because a day always keeps somebody for each of its empty ones.
  while not planner.board.is_fully_crewed() { planner.share_spare_seats() }
  while planner.uphold_an_appeal() {}

  crews_on(planner.board, policy.terms())
}

fn Planner.new(records: Records, ledger: Ledger, policy: Policy, reshuffle_tries: Size) -> Planner {
  people = volunteers.gather(records, ledger, policy)
  running = open_days(records, ledger, policy, people)
  Planner {
    price: policy.price,
    reshuffle_tries,
    board: Board.new(running, people),
    groups: Groups.new(),
  }
}

fn open_days(records: Records, ledger: Ledger, policy: Policy, people: [Volunteer]) -> List<Day> {
  awarded = Set.of(ledger.crews.map(crew => crew.turn))
  var open = Map<Date, List<Turn>>()
  for turn in records.turns.sorted_by(turn => turn.date) {
    if policy.includes(turn.date) and not awarded.has(turn) {
      open.get_or_insert(turn.date, []).push(turn)
    }
  }

  open.map((date, turns) => Day.new(turns, on_hand(people, date)))
}

fn on_hand(people: [Volunteer], date: Date) -> List<(Person, Qualification)> {
  var found = List<(Person, Qualification)>()
  for person, volunteer in people {
    if not volunteer.free_days.has(date) { continue }
    for held in volunteer.qualifications { found.push((person, held)) }
  }

  found
}

fn Planner.keep_qualifications(edit self, records: Records, ledger: Ledger, policy: Policy) {
  var queue = List<RequestId>()
  for person in 0..@board.people.size {
    for held in @board.people[person].qualifications.filter(
      held => lapses.needs_turn(held, records, ledger, policy)
    ) {
      seats = @free_seats(
        person,
        :crew(held.grade),
        turn => lapses.would_keep(turn, held, policy.notice_days),
      )
      queue.push(@request(person, :keep(held), :qualification, seats))
    }
  }

  // Until the queue has decided whose a turn is, it mustn't count against whoever is holding it.
  var certain_turns = @board.people.map(volunteer => volunteer.turns)

  // First find how many can be kept for each end date, whichever they are.
  for _, group in queue.group_by(id => @board.requests[id].deadline()) {
    @groups.add(group, @board)
  }

  tries = @tries_for_qualifications()
  @serve(queue, tries)

  // Then the queue decides whose they are.
  while queue.find_min_by(id => {
    request = @board.requests[id]
    request.rank(@board.people[request.person], certain_turns[request.person])
  }) is some(front) {
    id = queue.remove(front)
    if seating.single_out(edit @board, edit @groups, id, tries.switching) {
      certain_turns[@board.requests[id].person] += 1
    }
  }
}

// A trainee's credit goes on their training before it goes on ordinary turns.
fn Planner.reward_shed_work(edit self) {
  var queue = List<RequestId>()
  for person in 0..@board.people.size {
    queue += @training_requests(person, :credit(@price))
    queue.push(@request(person, :work, :credit(@price), @crew_seats(person)))
  }

  @serve(queue, @share_of_tries())
}

fn Planner.place_trainees(edit self) {
  var queue = List<RequestId>()
  for person in 0..@board.people.size { queue += @training_requests(person, :training) }
  @serve(queue, @share_of_tries())
}

fn Planner.share_spare_seats(edit self) {
  var queue = List<RequestId>()
  for person in 0..@board.people.size {
    queue.push(@request(person, :work, :spare, @crew_seats(person)))
  }

  @serve(queue, @share_of_tries())
}

// Trying every reshuffle could take years, so the requests that have any seats to choose from have
// equal shares of `reshuffle_tries`.
fn Planner.share_of_tries(self) -> Tries {
  sharing = @board.requests.count(request => not request.seats.is_empty())
  share = if sharing == 0 { 0 } else { @reshuffle_tries / sharing }
  Tries { first: share, switching: share }
}

// Switching is a qualification's last chance, so that's where any extra effort goes.
fn Planner.tries_for_qualifications(self) -> Tries {
  var tries = @share_of_tries()
  is_quiet = @board.days.all(day => day.duties.size <= quiet_day_turns)
  if is_quiet { tries.switching *= quiet_day_effort }
  tries
}

// Grants one turn at a time to the request that's then at the front, until none can be met.
fn Planner.serve(edit self, take queue: List<RequestId>, tries: Tries) {
  while queue.find_min_by(id => @rank(id)) is some(front) {
    id = queue[front]
    if not (@can_pay(id) and @grant(id, queue, tries)) { _ = queue.remove(front) }
  }
}

fn Planner.rank(self, id: RequestId) -> Rank {
  request = @board.requests[id]
  volunteer = @board.people[request.person]
  request.rank(volunteer, volunteer.turns)
}

fn Planner.can_pay(self, id: RequestId) -> Bool {
  request = @board.requests[id]
  if request.reason is :credit(price) {
    price <= @board.people[request.person].credit
  } else {
    true
  }
}

fn Planner.grant(edit self, id: RequestId, queue: [RequestId], tries: Tries) -> Bool {
  if @board.wants_more(id) and seating.grant(edit @board, id, tries.first) { return true }

  // Switching serves a whole group, so it waits until the rest of the group has left the queue.
  if queue.any(other => other != id and @groups.are_together(id, other)) { return false }
  seating.grant_by_switching(edit @board, @groups, id, tries.switching)
}

// A search can give up on somebody whom later moves then make room for. So once every turn is
// crewed, a request may take an empty trainee's seat, or any seat from a weaker request.
// Each appeal fills a seat or makes its claim stronger, so they come to an end.
fn Planner.uphold_an_appeal(edit self) -> Bool {
  for id in @appeal_order() {
    if not @can_pay(id) { continue }
    wants_more = @board.wants_more(id)
    if wants_more and @board.book_empty_seat(id) is not none { return true }

    // A course that's full can't have another turn, but a free one of its own can be paid for.
    has_won = @board.take_over(id, (appellant, holder) => {
      holder.strength() < appellant.strength()
        and (wants_more or (holder.person == appellant.person and holder.aim == appellant.aim))
    })

    if has_won { return true }
  }

  false
}

// A seat can't be won back by an equal need, so those are heard in the order of their queue.
fn Planner.appeal_order(self) -> List<RequestId> {
  var ids = List<RequestId>()
  for id in 0..@board.requests.size { ids.push(id) }
  ids.sorted_by(id => (-@board.requests[id].strength().0, @rank(id)))
}

fn Planner.request(
  edit self,
  person: Person,
  take aim: Aim,
  reason: Reason,
  take seats: List<Seat>,
) -> RequestId {
  proved require is_free_or(reason, @price)

  @board.add(Request { person, aim, reason, seats })
}

fn Planner.training_requests(edit self, person: Person, reason: Reason) -> List<RequestId> {
  proved require is_free_or(reason, @price)

  var ids = List<RequestId>()
  for course, need in @board.people[person].courses.map(course => course.need) {
    seats = @free_seats(person, :trainee(need.grade), turn => turn.engine == need.engine)
    ids.push(@request(person, :learn(course), reason, seats))
  }

  // A lesson on one course is as good as a lesson on another.
  @groups.add(ids, @board)
  ids
}

// Every seat that this person is qualified and free to work, earliest first.
fn Planner.crew_seats(self, person: Person) -> List<Seat> {
  var seats = @board.people[person].qualifications.flat_map(held => {
    @free_seats(person, :crew(held.grade), turn => covers(held, turn))
  })

  seats.sort_by(seat => (seat.day, seat.duty, seat.role != :crew(:driver)))
  seats
}

fn Planner.free_seats(self, person: Person, role: Role, suits: fn(Turn) -> Bool) -> List<Seat> {
  @board.seats(role, turn => suits(turn) and @board.people[person].free_days.has(turn.date))
}
