// Searches depth first for a chain in which each person takes a seat from the next, and the last
// finds an empty one. As with an augmenting path, a request that has been searched from isn't
// displaced again. That keeps the search short, though it can miss a chain.
import ./board { Board, Move }
import ./groups { Groups }
import ./requests { RequestId }

// A turn that's looking for a seat, with the requests that it has yet to try, from last to first.
// The journal had `start` moves before it lost its last seat.
data Link { choices: List<RequestId>, start: Size, seats_tried: Size = 0 }

type Search {
  groups: read Groups,
  lacks_empty_seat: List<Bool>,  // By request, so that each looks only once.
  journal: List<Move> = [],
}

// Seats one of these requests, or returns false and changes nothing.
pub fn find_seat(edit board: Board, groups: Groups, choices: [RequestId]) -> Bool {
  var search = Search { groups, lacks_empty_seat: List.filled(board.requests.size, false) }
  var chain: List<Link> = [Link { choices: choices.reversed(), start: 0 }]
  var is_searched = List.filled(board.requests.size, false)
  while not chain.is_empty() {
    edit link = chain[chain.size - 1]
    id = link.choices.last() else {
      search.rewind(edit board, link.start)
      _ = chain.pop()
      continue
    }

    is_searched[id] = true
    seat = board.requests[id].seats.get(link.seats_tried) else {
      while link.choices.last() is some(last) and is_searched[last] { _ = link.choices.pop() }
      link.seats_tried = 0
      continue
    }

    link.seats_tried += 1
    wanted = board.booking(id, seat)
    if board.days[seat.day].clashes_with(wanted, other => is_searched[other.request]) { continue }

    start = search.journal.size
    move = board.book_over(id, seat, _ => false) else continue
    unseated = search.follow_up(edit board, move)
    match unseated[..] {
      [] => return true
      [next] if not is_searched[next] => {
        untried = groups.choices(next, board, other => is_searched[other])
        chain.push(Link { choices: untried.reversed(), start })
      }
      else => search.rewind(edit board, start)
    }
  }

  false
}

// Adds a move to the journal, and gives empty seats to those that it displaced. Returns the ones
// that found none.
fn Search.follow_up(edit self, edit board: Board, take move: Move) -> List<RequestId> {
  displaced = move.displaced.map(booking => booking.request)
  @journal.push(move)

  var unseated = List<RequestId>()
  for id in displaced {
    if not @seat_again(edit board, id) { unseated.push(id) }
  }

  unseated
}

fn Search.seat_again(edit self, edit board: Board, id: RequestId) -> Bool {
  for choice in @groups.choices(id, board, other => @lacks_empty_seat[other]) {
    if board.book_empty_seat(choice) is some(move) {
      @journal.push(move)
      return true
    }

    @lacks_empty_seat[choice] = true
  }

  false
}

// Undoes all but the first `kept` moves.
fn Search.rewind(edit self, edit board: Board, kept: Size) {
  while @journal.size > kept and @journal.pop() is some(move) { board.undo(move) }
}
