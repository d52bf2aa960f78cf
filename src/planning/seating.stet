// Finds room on the board for one more turn, by trying the quickest search first. A search that
// fails leaves the board as it was.
import ./board { Board }
import ./chains
import ./groups { Groups }
import ./requests { RequestId }
import ./reshuffles

// It may move others, but only to seats that meet their requests too, so a request that's been
// granted stays granted.
pub fn grant(edit board: Board, id: RequestId, tries: Int) -> Bool {
  find_seat(edit board, Groups.new(), id, tries)
}

// Tries again after `grant` has failed. Now any turn, even the new one, may be switched to another
// request of its group, so it's only each group that keeps its number of turns.
pub fn grant_by_switching(edit board: Board, groups: Groups, id: RequestId, tries: Int) -> Bool {
  groups.leave_a_choice(board) and find_seat(edit board, groups, id, tries)
}

// Takes a request out of its group, with one of the group's turns if there's any way to give it
// one. Returns whether it has a turn.
pub fn single_out(edit board: Board, edit groups: Groups, id: RequestId, tries: Int) -> Bool {
  others = groups.remove(id)
  if board.turns_held[id] > 0 { return true }

  // Any of the others will do, since the search can switch the rest of their turns about.
  giver = others.last_where(other => board.turns_held[other] > 0) else return false
  vacated = board.vacate(giver)
  if find_seat(edit board, groups, id, tries) { return true }
  board.undo(vacated)
  false
}

// A reshuffle has `tries` for each request that the turn could go to.
fn find_seat(edit board: Board, groups: Groups, id: RequestId, tries: Int) -> Bool {
  choices = groups.choices(id, board, _ => false)
  for choice in choices {
    if board.book_empty_seat(choice) is not none { return true }
  }

  if not leads_to_empty_seat(board, groups, choices) { return false }
  chains.find_seat(edit board, groups, choices)
    or reshuffles.find_seat(edit board, groups, id, choices.size * tries)
}

// Whether an empty seat would suit one of these requests, or one that holds a seat that would, and
// so on. If not, no search could succeed.
fn leads_to_empty_seat(board: Board, groups: Groups, choices: [RequestId]) -> Bool {
  var reached = Set.of(choices), waiting = copy choices, groups_reached = Set<Size>()
  while waiting.pop() is some(next) {
    for seat in board.requests[next].seats {
      holder = board.holder(seat) else return true
      if reached.add(holder) { waiting.push(holder) }
      if groups.group_of(holder) is some(group) and groups_reached.add(group) {
        others = groups.choices(holder, board, other => reached.has(other))
        reached.extend(others)
        waiting += others
      }
    }
  }

  false
}
