// Matches idle builders with the packages that need them.

import sorted { SortedMap }
import ./builds { Assignment, Builder, Name, Pair, Purpose, are_distinct, have_distinct_builders }
import ./investigation { next_step }
import ./packages { Need, Package }

// The packages that need a builder, by their positions, so that planning can skip the rest.
pub type Queue { follow_ups: SortedMap<Size, Pair>, missing_owners: SortedMap<Size, Int> }
  claim @follow_ups.is_valid() and @missing_owners.is_valid()

pub fn Queue.new() -> Queue {
  Queue { follow_ups: SortedMap(), missing_owners: SortedMap() }
}

// Whether it lists just what the package at this position needs.
pub spec fn Queue.lists(self, position: Size, need: Need) -> Bool {
  match need {
    :nothing => not @follow_ups.has(position) and not @missing_owners.has(position)
    :owners(count) => @missing_owners.get(position) == count and not @follow_ups.has(position)
    :follow_up(mismatch) =>
      @follow_ups.get(position) == mismatch and not @missing_owners.has(position)
  }
}

pub spec fn Queue.is_up_to_date(self, packages: Map<Name, Package>) -> Bool {
  (every position in 0..packages.size { @lists(position, packages.value_at(position).need()) })
    and (every entry in @follow_ups.entries() { entry.key < packages.size })
    and (every entry in @missing_owners.entries() { entry.key < packages.size })
}

proof fn listed(queue: Queue, packages: Map<Name, Package>, position: Size) {
  require queue.is_up_to_date(packages),
    queue.follow_ups.has(position) or queue.missing_owners.has(position)
  claim position < packages.size and queue.lists(position, packages.value_at(position).need())
}

// Brings the queue up to date after a change to a package.
pub fn Queue.update(edit self, packages: Map<Name, Package>, name: Str) {
  position = packages.position(name) else panic("no package is ever removed")
  _ = @follow_ups.remove(position)
  _ = @missing_owners.remove(position)
  match packages.value_at(position).need() {
    :nothing => {}
    :owners(count) => _ = @missing_owners.put(position, count)
    :follow_up(mismatch) => _ = @follow_ups.put(position, mismatch)
  }
}

// Whether it's for one of these builders. Only a follow-up changes the path, locale or date.
pub spec fn is_for_one_of(assignment: Assignment, builders: [Builder]) -> Bool {
  any builder in builders {
    builder.is_same_machine(assignment.builder)
      and builder.owner == assignment.builder.owner
      and (assignment.purpose != :independent or assignment.builder == builder)
  }
}

pub spec fn are_allowed(assignments: [Assignment], packages: Map<Name, Package>) -> Bool {
  every assignment in assignments {
    packages.get(assignment.package) is some(package) and package.allows(assignment)
  }
}

spec fn uses_builder(assignments: [Assignment], id: Str) -> Bool {
  any assignment in assignments { assignment.builder.id == id }
}

// Returns assignments for as many of the idle builders as have work, numbered from `first_id`.
pub fn Queue.plan(
  self,
  packages: Map<Name, Package>,
  take idle: List<Builder>,
  first_id: Size,
) -> List<Assignment> {
  proved require @is_up_to_date(packages) and are_distinct(idle)
  claim every at, assignment in result { assignment.id == first_id + at }
  claim are_allowed(result, packages)
  claim every assignment in result { is_for_one_of(assignment, old idle) }
  claim have_distinct_builders(result)

  spec offered = idle
  var plan = Plan { first_id }

  // Follow-ups go first, so that the builder that has just done one is still free for the next.
  for (position, mismatch) in @follow_ups.pairs() {
    invariant every builder in idle {
      offered.has(builder) and not uses_builder(plan.assignments, builder.id)
    }

    invariant are_distinct(idle) and have_distinct_builders(plan.assignments)
    invariant every assignment in plan.assignments { is_for_one_of(assignment, offered) }

    invariant are_allowed(plan.assignments, packages)

    if idle.is_empty() { break }
    proof listed(self, packages, position)
    prove @follow_ups.get(position) == mismatch
    plan.add_follow_up(packages.key_at(position), packages.value_at(position), mismatch, edit idle)
  }

  // Grouping them lets a package pass over all of an owner's builders at once.
  var owners = idle.group_by(builder => builder.owner)
  for (position, count) in @missing_owners.pairs() {
    invariant is_by_owner(owners)
    invariant every builder: Builder {
      if holds(owners, builder) {
        offered.has(builder) and not uses_builder(plan.assignments, builder.id)
      }
    }

    invariant have_distinct_builders(plan.assignments)

    invariant every assignment in plan.assignments { is_for_one_of(assignment, offered) }

    invariant are_allowed(plan.assignments, packages)

    if owners.is_empty() { break }
    proof listed(self, packages, position)
    prove @missing_owners.get(position) == count
    plan.add_independent(packages.key_at(position), packages.value_at(position), count, edit owners)
  }

  plan.assignments
}

type Plan { first_id: Size, assignments: List<Assignment> = [] }
  claim every at, assignment in @assignments { assignment.id == @first_id + at }
  claim every method { @first_id == old @first_id }

fn Plan.add(edit self, package: Name, purpose: Purpose, take builder: Builder) {
  @assignments.push(Assignment { id: @first_id + @assignments.size, package, purpose, builder })
}

// Gives the next follow-up to the idle builder that's furthest along the chain.
fn Plan.add_follow_up(
  edit self,
  name: Name,
  package: Package,
  mismatch: Pair,
  edit idle: List<Builder>,
) {
  proved require package.need() == :follow_up(mismatch)
  claim (old @assignments).is_prefix_of(@assignments)
  claim every assignment in @assignments[old @assignments.size..] {
    assignment.package == name
      and package.allows(assignment)
      and is_for_one_of(assignment, old idle)
  }

  claim @assignments.size <= old @assignments.size + 1
  claim identical(
    idle,
    (old idle).filter(
      builder => not uses_builder(@assignments[old @assignments.size..], builder.id)
    ),
  )

  steps = idle.filter_map(builder => {
    if package.has_failed_on(builder) { none } else { next_step(package.builds, mismatch, builder) }
  })

  step = steps.max_by(each_step => Int(each_step.purpose)) else return
  idle.retain(builder => builder.id != step.builder.id)
  @add(name, step.purpose, step.builder)
}

spec fn is_by_owner(idle: Map<Name, List<Builder>>) -> Bool {
  every owner, builders in idle {
    are_distinct(builders) and every builder in builders { builder.owner == owner }
  }
}

spec fn holds(idle: Map<Name, List<Builder>>, builder: Builder) -> Bool {
  idle.get(builder.owner) is some(builders) and builders.has(builder)
}

spec fn have_distinct_owners(assignments: [Assignment]) -> Bool {
  every i in 0..assignments.size {
    every j in 0..i { assignments[i].builder.owner != assignments[j].builder.owner }
  }
}

// Gives a package to at most `count` owners who have had nothing to do with it.
fn Plan.add_independent(
  edit self,
  name: Name,
  package: Package,
  count: Int,
  edit idle: Map<Name, List<Builder>>,
) {
  proved require package.need() == :owners(count) and is_by_owner(idle)
  claim (old @assignments).is_prefix_of(@assignments)
  claim every assignment in @assignments[old @assignments.size..] {
    assignment.package == name
      and package.allows(assignment)
      and holds(old idle, assignment.builder)
  }

  claim is_by_owner(idle)
  claim every builder: Builder {
    holds(idle, builder)
      == (holds(old idle, builder) and every assignment in @assignments[old @assignments.size..] {
        assignment.builder != builder
      })
  }

  claim have_distinct_owners(@assignments[old @assignments.size..])

  var added = 0
  for owner, edit builders in idle {
    if added == count { break }
    if package.involves(owner) { continue }
    chosen = builders.find_where(builder => not package.has_failed_on(builder)) else continue
    @add(name, :independent, builders.remove(chosen))
    added += 1
  }

  if added > 0 { idle.retain((_, builders) => not builders.is_empty()) }
}
