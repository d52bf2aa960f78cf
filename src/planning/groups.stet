// Groups of requests that are worth the same, so that a search may switch a turn from one to
// another. A search that mustn't switch any is given no groups.
import ./board { Board }
import ./requests { RequestId }

pub type Groups { members: List<List<RequestId>> = [], by_request: Map<RequestId, Size> = Map() }

pub fn Groups.new() -> Groups { Groups {} }

pub fn Groups.add(edit self, ids: [RequestId], board: Board) {
  for id in ids { @by_request[id] = @members.size }
  @members.push(ids.filter(id => not board.requests[id].seats.is_empty()))
}

// Takes a request out of its group for good, and returns those that are left.
pub fn Groups.remove(edit self, id: RequestId) -> List<RequestId> {
  group = @by_request.swap_remove(id) else panic("that request is in a group")
  @members[group].retain(other => other != id)
  @members[group]
}

pub fn Groups.is_empty(self) -> Bool { @members.is_empty() }

pub fn Groups.group_of(self, id: RequestId) -> Size? { @by_request.get(id) }

pub fn Groups.are_together(self, one: RequestId, other: RequestId) -> Bool {
  @group_of(one) is some(group) and @group_of(other) == group
}

// Whether any turn has another request that it could be switched to.
pub fn Groups.leave_a_choice(self, board: Board) -> Bool {
  @members.any(group => group.size > 1 and group.any(id => board.wants_more(id)))
}

// The requests that this one's turn could go to, with its own first. `is_tried` marks any to leave
// out.
pub fn Groups.choices(
  self,
  id: RequestId,
  board: Board,
  is_tried: fn(RequestId) -> Bool,
) -> List<RequestId> {
  group = @group_of(id) else return if is_tried(id) { [] } else { [id] }
  open = @members[group].filter(other => not is_tried(other) and board.wants_more(other))
  open.sorted_by(other => other != id)
}
