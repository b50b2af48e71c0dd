// One package's failures, and the builders that they bar from it.
//
// An assignment becomes a failure when it's first reported as failed, unless it has a result. It
// stands until it has one, or the package is retried. While it stands, it makes two kinds of bar:
//
// - The machine that failed has its own bar, since it would most likely fail again.
// - The builders of the same fleet that are new since the failure have a shared bar, since one may
//   be the same machine with another id.
//
// Builders are numbered in the order that they were first offered. A failure's cutoff is the number
// of the first builder that's new since it was first reported.

import ./builds { Assignment, Builder, Fleet, Name, Offer }

pub type Failures {
  // By builder, since a broken package may fail on all of them, and each dispatch asks about each.
  standing: Map<Name, List<Assignment>> = Map(),
  // The cutoff of every assignment that was ever reported as failed, by its id. Nothing is removed,
  // so that each counts only once.
  cutoffs: Map<Size, Size> = Map(),
  // The lowest cutoff among each fleet's standing failures.
  fleet_cutoffs: Map<Fleet, Size> = Map(),
}
  claim every id, assignments in @standing {
    every assignment in assignments { assignment.builder.id == id and @cutoffs.has(assignment.id) }
  }
  claim are_lowest(@fleet_cutoffs, @standing, @cutoffs)

pub fn Failures.new() -> Failures { Failures {} }

// Whether the assignment stands as a failure.
pub spec fn Failures.has(self, assignment: Assignment) -> Bool {
  @standing.get(assignment.builder.id) is some(assignments) and assignments.has(assignment)
}

pub fn Failures.list(self) -> List<Assignment> {
  claim every assignment: Assignment { result.has(assignment) == @has(assignment) }

  @standing.values().flat_map(assignments => assignments)
}

// The cutoff of the assignment with this id, if it was ever reported as failed.
pub spec fn Failures.cutoff_of(self, id: Size) -> Size? { @cutoffs.get(id) }

// The lowest number of a builder in this fleet that has a shared bar, if any could.
pub fn Failures.fleet_cutoff(self, fleet: Fleet) -> Size? { @fleet_cutoffs.get(fleet) }

pub fn Failures.has_own_bar(self, builder: Builder) -> Bool {
  claim result == any assignment: Assignment {
    @has(assignment) and assignment.builder.is_same_machine(builder)
  }

  assignments = @standing.get(builder.id) else return false
  assignments.any(assignment => assignment.builder.is_same_machine(builder))
}

pub fn Failures.has_shared_bar(self, offer: Offer) -> Bool {
  claim result == any failure: Assignment {
    @has(failure)
      and failure.builder.owner == offer.builder.owner
      and failure.builder.environment.system == offer.builder.environment.system
      and @cutoff_of(failure.id) is some(cutoff)
      and cutoff <= offer.number
  }

  @fleet_cutoff(offer.builder.fleet()) is some(cutoff) and cutoff <= offer.number
}

// Notes a report that an assignment failed. `cutoff` is how many builders have been offered so far.
pub fn Failures.record(edit self, assignment: Assignment, cutoff: Size, has_result: Bool) {
  claim @has_recorded(old self, assignment, cutoff, has_result)

  if @cutoffs.has(assignment.id) { return }
  @cutoffs[assignment.id] = cutoff
  if has_result { return }

  edit lowest = @fleet_cutoffs.get_or_insert(assignment.builder.fleet(), cutoff)
  lowest = min(lowest, cutoff)
  @standing.get_or_insert(assignment.builder.id, []).push(assignment)
}

// Whether a first report has set the assignment's cutoff, and made it a failure unless it has a
// result. Nothing else has changed, and no bar was lifted.
pub spec fn Failures.has_recorded(
  self,
  was: Failures,
  assignment: Assignment,
  cutoff: Size,
  has_result: Bool,
) -> Bool {
  is_first = was.cutoff_of(assignment.id) is none
  (every other: Assignment {
    @has(other) == (was.has(other) or other == assignment and is_first and not has_result)
  })
    and (every id: Size {
      @cutoff_of(id)
        == if id == assignment.id and is_first { some(cutoff) } else { was.cutoff_of(id) }
    })
    and every offer: Offer {
      if was.has_shared_bar(offer) { @has_shared_bar(offer) }
    }
}

// Ends the failure of an assignment that has got a result, if it was one.
pub fn Failures.take_back(edit self, given: Assignment) {
  claim identical(@cutoffs, old @cutoffs)
  claim every other: Assignment { @has(other) == ((old self).has(other) and other != given) }
  claim every fleet: Fleet {
    fleet == given.builder.fleet() or @fleet_cutoff(fleet) == (old self).fleet_cutoff(fleet)
  }

  if not @cutoffs.has(given.id) { return }
  edit assignments = @standing.get(given.builder.id) else return
  assignments.retain(other => other != given)

  fleet = given.builder.fleet()
  match lowest_cutoff(fleet, @standing, @cutoffs) {
    some(lowest) => @fleet_cutoffs[fleet] = lowest
    none => _ = @fleet_cutoffs.swap_remove(fleet)
  }
}

// Ends every failure, for a retry.
pub fn Failures.take_back_all(edit self) {
  @standing.clear()
  @fleet_cutoffs.clear()
}

fn lowest_cutoff(
  fleet: Fleet,
  standing: Map<Name, List<Assignment>>,
  cutoffs: Map<Size, Size>,
) -> Size? {
  proved require every id, assignments in standing {
    every assignment in assignments { assignment.builder.id == id and cutoffs.has(assignment.id) }
  }

  claim every number: Size {
    (result is some(lowest) and lowest <= number)
      == is_new_since_failure(fleet, number, standing, cutoffs)
  }

  failures = standing.values().flat_map(assignments => assignments)
  prove every failure: Assignment {
    failures.has(failure)
      == (standing.get(failure.builder.id) is some(assignments) and assignments.has(failure))
  }

  in_fleet = failures.filter(failure => failure.builder.fleet() == fleet)
  cutoffs[(try in_fleet.min_by(failure => cutoffs[failure.id])).id]
}

// Whether `fleet_cutoffs` bars just the builders that are new since a failure in their fleets.
spec fn are_lowest(
  fleet_cutoffs: Map<Fleet, Size>,
  standing: Map<Name, List<Assignment>>,
  cutoffs: Map<Size, Size>,
) -> Bool {
  opaque
  every fleet: Fleet, number: Size {
    (fleet_cutoffs.get(fleet) is some(lowest) and lowest <= number)
      == is_new_since_failure(fleet, number, standing, cutoffs)
  }
}

spec fn is_new_since_failure(
  fleet: Fleet,
  number: Size,
  standing: Map<Name, List<Assignment>>,
  cutoffs: Map<Size, Size>,
) -> Bool {
  any failure: Assignment {
    standing.get(failure.builder.id) is some(assignments)
      and assignments.has(failure)
      and failure.builder.fleet() == fleet
      and cutoffs.get(failure.id) is some(cutoff)
      and cutoff <= number
  }
}
