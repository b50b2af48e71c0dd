// Matches idle builders with the packages that need them.

import sorted { SortedMap }
import ./builds { Assignment, Builder, Name, Pair, Purpose, are_distinct, have_distinct_builders }
import ./investigation { Tally, has_walked }
import ./packages { Need, Package }

part proofs/queue

// The packages that need a builder, by their positions, so that planning can skip the rest.
pub type Queue { follow_ups: SortedMap<Size, Pair>, missing_owners: SortedMap<Size, Int> }
  claim @follow_ups.is_valid() and @missing_owners.is_valid()

pub fn Queue.new() -> Queue {
  Queue { follow_ups: SortedMap(), missing_owners: SortedMap() }
}

// Whether it lists just what the package at this position needs.
pub spec fn Queue.lists(self, position: Size, need: Need) -> Bool {
  match need {
    :nothing => not @follow_ups.has(position) and not @missing_owners.has(position)
    :owners(count) => @missing_owners.get(position) == count and not @follow_ups.has(position)
    :follow_up(mismatch) =>
      @follow_ups.get(position) == mismatch and not @missing_owners.has(position)
  }
}

pub spec fn Queue.is_up_to_date(self, packages: Map<Name, Package>) -> Bool {
  (every position in 0..packages.size { @lists(position, packages.value_at(position).need()) })
    and (every entry in @follow_ups.entries() { entry.key < packages.size })
    and (every entry in @missing_owners.entries() { entry.key < packages.size })
}

pub spec fn Queue.is_up_to_date_except(self, packages: Map<Name, Package>, name: Str) -> Bool {
  (every position in 0..packages.size {
    packages.key_at(position) == name or @lists(position, packages.value_at(position).need())
  })
    and (every entry in @follow_ups.entries() { entry.key < packages.size })
    and (every entry in @missing_owners.entries() { entry.key < packages.size })
}

// Brings the queue up to date after a change to a package.
pub fn Queue.update(edit self, packages: Map<Name, Package>, name: Str) {
  proved require packages.has(name) and @is_up_to_date_except(packages, name)
  claim @is_up_to_date(packages)

  position = packages.position(name) else panic("no package is ever removed")
  _ = @follow_ups.remove(position)
  _ = @missing_owners.remove(position)
  match packages.value_at(position).need() {
    :nothing => {}
    :owners(count) => _ = @missing_owners.put(position, count)
    :follow_up(mismatch) => _ = @follow_ups.put(position, mismatch)
  }
}

// Whether it's for one of these builders. Only a follow-up changes the path, locale or date.
pub spec fn is_for_one_of(assignment: Assignment, builders: [Builder]) -> Bool {
  any builder in builders {
    builder.is_same_machine(assignment.builder)
      and builder.owner == assignment.builder.owner
      and (assignment.purpose != :independent or assignment.builder == builder)
  }
}

pub spec fn are_allowed(assignments: [Assignment], packages: Map<Name, Package>) -> Bool {
  every assignment in assignments {
    packages.get(assignment.package) is some(package) and package.allows(assignment)
  }
}

pub spec fn uses_builder(assignments: [Assignment], id: Str) -> Bool {
  any assignment in assignments { assignment.builder.id == id }
}

// Whether these assignments leave a package with nothing that the builder could do.
pub spec fn leave_nothing(
  assignments: [Assignment],
  name: Str,
  package: Package,
  builder: Builder,
) -> Bool {
  package.has_failed_on(builder) or match package.need() {
    :nothing => true
    :follow_up(_) => any assignment in assignments { assignment.package == name }
    :owners(count) => assignments.count(assignment => assignment.package == name) >= count
      or package.involves(builder.owner)
      or has_owner(assignments, name, builder.owner)
  }
}

spec fn has_owner(assignments: [Assignment], name: Str, owner: Str) -> Bool {
  any assignment in assignments {
    assignment.package == name and assignment.builder.owner == owner
  }
}

// Returns assignments for as many of the idle builders as have work, numbered from `first_id`.
pub fn Queue.plan(
  self,
  packages: Map<Name, Package>,
  take idle: List<read Builder>,
  first_id: Size,
) -> List<Assignment> {
  proved require @is_up_to_date(packages) and are_distinct(idle)
  claim every at, assignment in result { assignment.id == first_id + at }
  claim are_allowed(result, packages)
  claim every assignment in result { is_for_one_of(assignment, old idle) }
  claim have_distinct_builders(result)
  claim every builder in old idle {
    uses_builder(result, builder.id)
      or every name, package in packages { leave_nothing(result, name, package, builder) }
  }

  spec offered = idle
  var plan = Plan { first_id }

  // Follow-ups go first, while the builders that are furthest along with them are still free.
  for entry in @follow_ups.iter() {
    invariant is_sound(plan.assignments, packages, offered) and are_distinct(idle)
    invariant every builder: Builder {
      idle.has(builder) == is_left(builder, offered, plan.assignments)
    }

    // Each package that has had its turn has nothing for the builders that are left.
    invariant every other in @follow_ups.entries() {
      _rest.entries().has(other) or is_served(plan.assignments, packages, other.key, offered)
    }

    if idle.is_empty() { break }
    position = entry.key
    proof listed(self, packages, position)
    prove @follow_ups.get(position) == entry.value
    spec before = plan.assignments
    plan.add_follow_up(
      packages.key_at(position),
      packages.value_at(position),
      entry.value,
      edit idle,
    )
    proof stays_sound(before, plan.assignments, packages, position, offered)
    proof stays_served(before, plan.assignments, packages, offered)
    prove is_served(plan.assignments, packages, position, offered)
  }

  prove every other in @follow_ups.entries() {
    is_served(plan.assignments, packages, other.key, offered)
  }

  // Grouping them lets a package pass over all of an owner's builders at once.
  var owners = idle.group_by(builder => builder.owner[..])
  for entry in @missing_owners.iter() {
    invariant is_sound(plan.assignments, packages, offered) and is_by_owner(owners)
    invariant every builder: Builder {
      holds(owners, builder) == is_left(builder, offered, plan.assignments)
    }

    invariant every other in @follow_ups.entries() {
      is_served(plan.assignments, packages, other.key, offered)
    }

    invariant every other in @missing_owners.entries() {
      _rest.entries().has(other) or is_served(plan.assignments, packages, other.key, offered)
    }

    if owners.is_empty() { break }
    position = entry.key
    proof listed(self, packages, position)
    prove @missing_owners.get(position) == entry.value
    spec before = plan.assignments
    plan.add_independent(
      packages.key_at(position),
      packages.value_at(position),
      entry.value,
      edit owners,
    )
    proof stays_sound(before, plan.assignments, packages, position, offered)
    proof stays_served(before, plan.assignments, packages, offered)
    prove is_served(plan.assignments, packages, position, offered)
  }

  prove every other in @missing_owners.entries() {
    is_served(plan.assignments, packages, other.key, offered)
  }

  prove every position in 0..packages.size {
    is_served(plan.assignments, packages, position, offered)
  }

  plan.assignments
}

type Plan { first_id: Size, assignments: List<Assignment> = [] }
  claim every at, assignment in @assignments { assignment.id == @first_id + at }
  claim every method { @first_id == old @first_id }

fn Plan.add(edit self, package: Name, purpose: Purpose, take builder: Builder) {
  id = Size.of(@first_id + @assignments.size) else panic("memory runs out long before the ids do")
  @assignments.push(Assignment { id, package, purpose, builder })
}

// Gives the next follow-up to the idle builder that's furthest along the chain.
fn Plan.add_follow_up(
  edit self,
  name: Name,
  package: Package,
  mismatch: Pair,
  edit idle: List<read Builder>,
) {
  proved require package.need() == :follow_up(mismatch)
  claim (old @assignments).is_prefix_of(@assignments)
  claim every assignment in @assignments[old @assignments.size..] {
    assignment.package == name
      and package.allows(assignment)
      and is_for_one_of(assignment, old idle)
  }

  claim @assignments.size <= old @assignments.size + 1
  claim identical(
    idle,
    (old idle).filter(
      builder => not uses_builder(@assignments[old @assignments.size..], builder.id)
    ),
  )
  claim every builder in idle { leave_nothing(@assignments, name, package, builder) }

  prove every builder in idle { not has_walked(package.builds, mismatch, builder) }
  tally = Tally(package.builds)
  steps = idle.filter_map(builder => {
    if package.has_failed_on(builder) { none } else { tally.next_step(mismatch, builder) }
  })

  step = steps.max_by(each_step => Int(each_step.purpose)) else return
  idle.retain(builder => builder.id != step.builder.id)
  @add(name, step.purpose, step.builder)
}

// Gives a package to at most `count` owners who have had nothing to do with it.
fn Plan.add_independent(
  edit self,
  name: Name,
  package: Package,
  count: Int,
  edit idle: Map<Str, List<read Builder>>,
) {
  proved require package.need() == :owners(count) and is_by_owner(idle)
  claim (old @assignments).is_prefix_of(@assignments)
  claim every assignment in @assignments[old @assignments.size..] {
    assignment.package == name
      and package.allows(assignment)
      and holds(old idle, assignment.builder)
  }

  claim is_by_owner(idle)
  claim every builder: Builder {
    holds(idle, builder)
      == (holds(old idle, builder) and every assignment in @assignments[old @assignments.size..] {
        assignment.builder != builder
      })
  }

  claim have_distinct_owners(@assignments[old @assignments.size..])
  claim every builder: Builder {
    if holds(idle, builder) { leave_nothing(@assignments, name, package, builder) }
  }

  spec first = @assignments.size
  var added = 0
  for owner, edit builders in idle {
    invariant (old @assignments).is_prefix_of(@assignments) and is_by_owner(idle)
    invariant have_distinct_owners(@assignments[first..])
    invariant every assignment in @assignments[first..] { not _rest.has(assignment.builder.owner) }
    invariant every builder: Builder {
      holds(idle, builder)
        == (holds(old idle, builder)
          and every assignment in @assignments[first..] { assignment.builder != builder })
    }

    invariant @assignments.count(assignment => assignment.package == name) >= added
    invariant every builder: Builder {
      if holds(idle, builder) and not _rest.has(builder.owner) {
        package.has_failed_on(builder)
          or package.involves(builder.owner)
          or has_owner(@assignments, name, builder.owner)
      }
    }

    if added == count { break }
    if package.involves(owner) { continue }
    chosen = builders.find_where(builder => not package.has_failed_on(builder)) else continue
    @add(name, :independent, builders.remove(chosen))
    added += 1
  }

  if added > 0 { idle.retain((_, builders) => not builders.is_empty()) }
}
