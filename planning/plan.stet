// Matches the idle builders with the packages that need them, for one dispatch.

part of queue

// Returns assignments for as many of the idle builders as have work, numbered from `first_id`.
// `arrivals` has those of them that were offered or freed since the last dispatch.
pub fn Queue.plan(
  self,
  packages: Map<Name, Package>,
  take idle: List<read Offer>,
  take arrivals: Map<Str, read Offer>,
  turns: Turns,
  first_id: Size,
) -> List<Assignment> {
  proved require @is_up_to_date(packages) and @exclusions.are_true(packages) and are_distinct(idle)
  proved require every offer in idle {
    arrivals.get(offer.builder.id) == offer or @has_passed_over(packages, offer)
  }

  claim every at, assignment in result { assignment.id == first_id + at }
  claim are_allowed(result, packages)
  claim are_for(result, packages, old idle)
  claim have_distinct_builders(result)
  claim every offer in old idle {
    uses_builder(result, offer.builder.id)
      or every name, package in packages { leave_nothing(result, name, package, offer) }
  }

  spec offered = idle
  var plan = Plan { first_id, arrivals }
  proof skipping_is_safe(self, packages, plan, offered)

  // Follow-ups go first, while the builders that are furthest along with them are still free.
  var follow_ups = @follow_ups.walk()
  while not idle.is_empty() and @next_package(edit follow_ups, plan.arrivals) is some(position) {
    invariant is_sound(plan.assignments, packages, offered) and are_distinct(idle)
    invariant every offer: Offer { idle.has(offer) == is_left(offer, offered, plan.assignments) }

    invariant knows_arrivals(self, packages, plan, offered)
    invariant is_safe_to_skip(self, packages, plan, offered)
    invariant every other: Size {
      if follow_ups.has(other) { @follow_ups.has(other) }
    }

    // Each package that has had its turn has nothing for the builders that are left.
    invariant every other in 0..packages.size {
      if @follow_ups.has(other) {
        follow_ups.has(other) or is_served(plan.assignments, packages, other, offered)
      }
    }

    spec before = plan
    package = packages.value_at(position)
    plan.add_follow_up(packages.key_at(position), package, edit idle)
    proof stays_sound(before.assignments, plan.assignments, packages, position, offered)
    proof stays_served(before.assignments, plan.assignments, packages, offered)
    proof still_knows_arrivals(self, packages, before, plan, offered)
    proof skipping_is_safe(self, packages, plan, offered)
    prove every offer in idle {
      leave_nothing(plan.assignments, packages.key_at(position), package, offer)
    }

    prove every offer: Offer { idle.has(offer) == is_left(offer, offered, plan.assignments) }

    prove is_served(plan.assignments, packages, position, offered)
  }

  prove every other in 0..packages.size {
    if @follow_ups.has(other) { is_served(plan.assignments, packages, other, offered) }
  }

  // Putting the owners in turn takes time for each, and most dispatches on a quiet network have no
  // package for them.
  var missing_owners = @missing_owners.walk()
  if not idle.is_empty() { @skip_ahead(edit missing_owners, plan.arrivals) }
  if missing_owners.peek() is none { return plan.assignments }

  var rota = Rota(idle, turns, plan.assignments)
  while not rota.is_empty()
      and @next_package(edit missing_owners, plan.arrivals) is some(position) {
    invariant is_sound(plan.assignments, packages, offered)
    invariant every offer: Offer { rota.has(offer) == is_left(offer, offered, plan.assignments) }

    invariant knows_arrivals(self, packages, plan, offered)
    invariant is_safe_to_skip(self, packages, plan, offered)
    invariant every other: Size {
      if missing_owners.has(other) { @missing_owners.has(other) }
    }

    invariant every other in 0..packages.size {
      missing_owners.has(other) or is_served(plan.assignments, packages, other, offered)
    }

    spec before = plan
    package = packages.value_at(position)
    prove package.need() is :owners(_)  // So this can't panic.
    :owners(count) = package.need() else panic("the queue is up to date")
    plan.add_independent(packages.key_at(position), package, count, edit rota)
    proof stays_sound(before.assignments, plan.assignments, packages, position, offered)

    // As in the loop above, each invariant outlasts this package's turn.
    proof stays_served(before.assignments, plan.assignments, packages, offered)
    proof still_knows_arrivals(self, packages, before, plan, offered)
    proof skipping_is_safe(self, packages, plan, offered)
    prove every offer: Offer {
      if rota.has(offer) {
        leave_nothing(plan.assignments, packages.key_at(position), package, offer)
      }
    }

    prove every offer: Offer { rota.has(offer) == is_left(offer, offered, plan.assignments) }

    prove is_served(plan.assignments, packages, position, offered)
  }

  prove every position in 0..packages.size {
    is_served(plan.assignments, packages, position, offered)
  }

  plan.assignments
}

type Plan {
  first_id: Size,
  // The arrivals that haven't been given anything yet.
  arrivals: Map<Str, read Offer>,
  assignments: List<Assignment> = [],
}
  claim every at, assignment in @assignments { assignment.id == @first_id + at }
  claim every method { @first_id == old @first_id }
  claim every method { keeps_arrivals(old self, self) }

fn Plan.add(edit self, package: Name, purpose: Purpose, take builder: Builder, fixed: Fixed) {
  id = Size.of(@first_id + @assignments.size) else panic("memory runs out long before the ids do")
  _ = @arrivals.swap_remove(builder.id)
  @assignments.push(Assignment { id, package, purpose, builder, fixed })
}

// Gives a package's next follow-up to one of the idle builders, if any may be given it.
fn Plan.add_follow_up(edit self, name: Name, package: Package, edit idle: List<read Offer>) {
  proved require package.need() is :follow_up
  claim (old @assignments).is_prefix_of(@assignments)
  claim every assignment in @assignments[old @assignments.size..] {
    assignment.package == name
      and package.allows(assignment)
      and is_for_one_of(assignment, package, old idle)
  }

  claim @assignments.size <= old @assignments.size + 1
  claim identical(
    idle,
    (old idle).filter(
      offer => not uses_builder(@assignments[old @assignments.size..], offer.builder.id)
    ),
  )
  claim every offer in idle { leave_nothing(@assignments, name, package, offer) }

  step = package.follow_up_for(idle) else return
  idle.retain(offer => offer.builder.id != step.builder.id)
  @add(name, step.purpose, step.builder, step.fixed)
}

// Gives a package to at most `count` owners who have had nothing to do with it, in turn.
fn Plan.add_independent(edit self, name: Name, package: Package, count: Int, edit rota: Rota) {
  proved require package.need() == :owners(count)
  claim (old @assignments).is_prefix_of(@assignments)
  claim every assignment in @assignments[old @assignments.size..] {
    assignment.package == name
      and package.allows(assignment)
      and assignment.purpose == :independent
      and is_for_one_held(assignment, package, old rota)
  }

  claim every offer: Offer {
    rota.has(offer)
      == ((old rota).has(offer) and every assignment in @assignments[old @assignments.size..] {
        assignment.builder != offer.builder
      })
  }

  claim have_distinct_owners(@assignments[old @assignments.size..])
  claim every offer: Offer {
    if rota.has(offer) { leave_nothing(@assignments, name, package, offer) }
  }

  for offer in rota.take_turns(package, count) {
    @add(name, :independent, offer.builder, offer.fixed)
  }
}

// ## The terms of `plan`'s claims

pub spec fn is_for_one_of(assignment: Assignment, package: Package, offers: [Offer]) -> Bool {
  any offer in offers { offer.can_do(assignment) and package.suits(offer) }
}

// Whether each is for one of these builders, that its package suits.
pub spec fn are_for(
  assignments: [Assignment],
  packages: Map<Name, Package>,
  offers: [Offer],
) -> Bool {
  every assignment in assignments {
    packages.get(assignment.package) is some(package) and is_for_one_of(assignment, package, offers)
  }
}

pub spec fn are_allowed(assignments: [Assignment], packages: Map<Name, Package>) -> Bool {
  every assignment in assignments {
    packages.get(assignment.package) is some(package) and package.allows(assignment)
  }
}

pub spec fn uses_builder(assignments: [Assignment], id: Str) -> Bool {
  any assignment in assignments { assignment.builder.id == id }
}

// Whether these assignments leave a package with nothing that the builder could do.
pub spec fn leave_nothing(
  assignments: [Assignment],
  name: Str,
  package: Package,
  offer: Offer,
) -> Bool {
  not package.suits(offer) or match package.need() {
    :nothing => true
    :follow_up => not package.wants(offer)
      or any assignment in assignments { assignment.package == name }
    :owners(count) => assignments.count(assignment => assignment.package == name) >= count
      or package.involves(offer.builder.owner)
      or has_owner(assignments, name, offer.builder.owner)
  }
}

spec fn has_owner(assignments: [Assignment], name: Str, owner: Str) -> Bool {
  any assignment in assignments {
    assignment.package == name and assignment.builder.owner == owner
  }
}
