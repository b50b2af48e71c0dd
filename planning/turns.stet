// Whose turn it is for an independent build.

import ../builds { Assignment, Name }

pub type Turns {
  // The id of each owner's latest assignment, in the order that they were first offered.
  latest: Map<Name, Size?> = Map(),
}

pub fn Turns.new() -> Turns { Turns {} }

// Adds an owner, unless they're known already.
pub fn Turns.add(edit self, owner: Name) { _ = @latest.get_or_insert(owner, none) }

pub fn Turns.note(edit self, assignment: Assignment) {
  @latest[assignment.builder.owner] = assignment.id
}

// The owner with the lowest rank goes first. It's the id of their latest assignment, and is
// negative if they've had none.
pub fn Turns.rank(self, owner: Str) -> Int {
  position = @latest.position(owner) else panic("no owner is ever removed")
  @latest.value_at(position) else (position - @latest.size)
}
