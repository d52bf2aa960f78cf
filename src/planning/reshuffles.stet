// Finds what a chain can't, such as two people who both have to move. It tries short reshuffles
// first, and misses one only if it runs out of tries.
import ./board { Board }
import ./days { Booking, Person }
import ./groups { Groups }
import ./requests { RequestId }

// A search doesn't move the same booking twice, so `settled` has the day and the person of each one
// that it has made. A group's turns could be booked in very many orders, so `ruled_out` has the
// bookings that led nowhere beside those.
type Search {
  groups: read Groups,
  tries_left: Int,
  settled: List<(Size, Person)> = [],
  ruled_out: Set<(Size, Booking)> = Set(),
  wants_more_moves: Bool = true,
}

// Seats this request or another of its group, or returns false and changes nothing.
pub fn find_seat(edit board: Board, groups: Groups, id: RequestId, tries: Int) -> Bool {
  var search = Search { groups, tries_left: tries }, moves = 1
  while search.wants_more_moves {
    search.wants_more_moves = false
    moves += 1
    if search.reseat(edit board, [id], moves) { return true }
  }

  false
}

// Seats all these requests, and any that they displace, in at most `moves` bookings. Otherwise it
// returns false and changes nothing.
fn Search.reseat(edit self, edit board: Board, unseated: [RequestId], moves: Int) -> Bool {
  id = unseated.first() else return true
  if unseated.size > moves {
    @wants_more_moves = true
    return false
  }

  var dead_ends = List<(Size, Booking)>()
  for choice in @groups.choices(id, board, _ => false) {
    for seat in copy board.requests[choice].seats {
      if @tries_left == 0 { return false }
      @tries_left -= 1

      wanted = board.booking(choice, seat)
      if @ruled_out.has((seat.day, wanted)) { continue }
      move =
        board.book_over(choice, seat, other => @settled.has((seat.day, other.person))) else continue

      @settled.push((seat.day, wanted.person))
      rest = unseated[1..] + move.displaced.map(other => other.request)
      hardest_first = rest.sorted_by(other => board.requests[other].seats.size)
      if @reseat(edit board, hardest_first, moves - 1) { return true }

      _ = @settled.pop()
      board.undo(move)
      if not @groups.is_empty() {
        @ruled_out.add((seat.day, wanted))
        dead_ends.push((seat.day, wanted))
      }
    }
  }

  for tried in dead_ends { @ruled_out.swap_remove(tried) }
  false
}
