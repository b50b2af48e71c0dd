// Matches the idle builders with the packages that need them, for one dispatch.

part of queue

// Returns assignments for as many of the idle builders as have work, numbered from `first_id`.
// `arrivals` has those of them that were offered or freed since the last dispatch.
pub fn Queue.plan(
  self,
  packages: Map<Name, Package>,
  take idle: List<read Offer>,
  take arrivals: Map<Str, read Offer>,
  turns: Turns,
  first_id: Size,
) -> List<Assignment> {
  proved require @is_up_to_date(packages) and @exclusions.are_true(packages) and are_distinct(idle)
  proved require every offer in idle {
    arrivals.get(offer.builder.id) == offer or @has_passed_over(packages, offer)
  }

  claim every at, assignment in result { assignment.id == first_id + at }
  claim are_allowed(result, packages)
  claim are_for(result, packages, old idle)
  claim have_distinct_builders(result)
  claim every offer in old idle {
    uses_builder(result, offer.builder.id)
      or every name, package in packages { leave_nothing(result, name, package, offer) }
  }

  spec offered = idle
  var plan = Plan { first_id, arrivals }
  proof skipping_is_safe(self, packages, plan, offered)

  // Follow-ups go first, while the builders that are furthest along with them are still free.
  var follow_ups = @follow_ups.walk()
  while not idle.is_empty() and @next_package(edit follow_ups, plan.arrivals) is some(position) {
    invariant is_sound(plan.assignments, packages, offered) and are_distinct(idle)
    invariant every offer: Offer { idle.has(offer) == is_left(offer, offered, plan.assignments) }

    invariant knows_arrivals(self, packages, plan, offered)
    invariant is_safe_to_skip(self, packages, plan, offered)
    invariant every other: Size {
      if follow_ups.has(other) { @follow_ups.has(other) }
    }

    // Each package that has had its turn has nothing for the builders that are left.
    invariant every other in 0..packages.size {
      if @follow_ups.has(other) {
        follow_ups.has(other) or is_served(plan.assignments, packages, other, offered)
      }
    }

    spec before = plan
    package = packages.value_at(position)
    plan.add_follow_up(packages.key_at(position), package, edit idle)
    proof stays_sound(before.assignments, plan.assignments, packages, position, offered)
    proof stays_served(before.assignments, plan.assignments, packages, offered)
    proof still_knows_arrivals(self, packages, before, plan, offered)
    proof skipping_is_safe(self, packages, plan, offered)
    prove every offer in idle {
      leave_nothing(plan.assignments, packages.key_at(position), package, offer)
    }

    prove every offer: Offer { idle.has(offer) == is_left(offer, offered, plan.assignments) }

    prove is_served(plan.assignments, packages, position, offered)
  }

  prove every other in 0..packages.size {
    if @follow_ups.has(other) { is_served(plan.assignments, packages, other, offered) }
  }

  // Putting the owners in turn takes time for each, and most dispatches on a quiet network have no
  // package for them.
  var missing_owners = @missing_owners.walk()
  if not idle.is_empty() { @skip_ahead(edit missing_owners, plan.arrivals) }
  if missing_owners.peek() is none { return plan.assignments }

  var owners = by_owner(idle, turns, plan.assignments)
  while not owners.is_empty()
      and @next_package(edit missing_owners, plan.arrivals) is some(position) {
    invariant is_sound(plan.assignments, packages, offered) and is_by_owner(owners)
    invariant every offer: Offer {
      holds(owners, offer) == is_left(offer, offered, plan.assignments)
    }

    invariant knows_arrivals(self, packages, plan, offered)
    invariant is_safe_to_skip(self, packages, plan, offered)
    invariant every other: Size {
      if missing_owners.has(other) { @missing_owners.has(other) }
    }

    invariant every other in 0..packages.size {
      missing_owners.has(other) or is_served(plan.assignments, packages, other, offered)
    }

    spec before = plan
    package = packages.value_at(position)
    prove package.need() is :owners(_)  // So this can't panic.
    :owners(count) = package.need() else panic("the queue is up to date")
    plan.add_independent(packages.key_at(position), package, count, edit owners)
    proof stays_sound(before.assignments, plan.assignments, packages, position, offered)

    // As in the loop above, each invariant outlasts this package's turn.
    proof stays_served(before.assignments, plan.assignments, packages, offered)
    proof still_knows_arrivals(self, packages, before, plan, offered)
    proof skipping_is_safe(self, packages, plan, offered)
    prove every offer: Offer {
      if holds(owners, offer) {
        leave_nothing(plan.assignments, packages.key_at(position), package, offer)
      }
    }

    prove every offer: Offer {
      holds(owners, offer) == is_left(offer, offered, plan.assignments)
    }

    prove is_served(plan.assignments, packages, position, offered)
  }

  prove every position in 0..packages.size {
    is_served(plan.assignments, packages, position, offered)
  }

  plan.assignments
}

// Grouping the builders lets a package pass over all of an owner's at once.
fn by_owner(idle: [read Offer], turns: Turns, planned: [Assignment]) -> Map<Str, List<read Offer>> {
  from idle
  proved require are_distinct(idle)
  claim is_by_owner(result)
  claim every offer: Offer { holds(result, offer) == idle.has(offer) }

  groups = idle.group_by(offer => offer.builder.owner[..])
  prove is_by_owner(groups) and every offer: Offer { holds(groups, offer) == idle.has(offer) }
  in_turn(groups, turns, planned)
}

// Sorts the owners by whose turn it is, counting the assignments that are `planned` already.
fn in_turn(
  take idle: Map<Str, List<read Offer>>,
  turns: Turns,
  planned: [Assignment],
) -> Map<Str, List<read Offer>> {
  from idle
  claim every owner, offers in result { (old idle).get(owner) == offers }
  claim every owner, _ in old idle { result.has(owner) }

  latest = Map.of(planned, assignment => (assignment.builder.owner[..], assignment.id))
  var groups = idle.into_list()
  groups.sort_by_int(((owner, _)) => latest.get(owner) else turns.rank(owner))
  Map.of_pairs(groups)
}

// Moves the owners who have just had a turn to the back, or drops them if they have no builders
// left.
fn send_back(served: [Str], edit idle: Map<Str, List<read Offer>>) {
  proved require is_by_owner(idle)
  claim is_by_owner(idle)
  claim every offer: Offer { holds(idle, offer) == holds(old idle, offer) }

  back = idle.filter((owner, offers) => served.has(owner) and not offers.is_empty())
  idle.retain((owner, _) => not served.has(owner))
  for owner, offers in back {
    invariant every other, kept in idle { (old idle).get(other) == kept }
    invariant every other, was in old idle { idle.has(other) or _rest.has(other) or was.is_empty() }

    idle[owner] = offers
  }
}

type Plan {
  first_id: Size,
  // The arrivals that haven't been given anything yet.
  arrivals: Map<Str, read Offer>,
  assignments: List<Assignment> = [],
}
  claim every at, assignment in @assignments { assignment.id == @first_id + at }
  claim every method { @first_id == old @first_id }
  claim every method { keeps_arrivals(old self, self) }

fn Plan.add(edit self, package: Name, purpose: Purpose, take builder: Builder, fixed: Fixed) {
  id = Size.of(@first_id + @assignments.size) else panic("memory runs out long before the ids do")
  _ = @arrivals.swap_remove(builder.id)
  @assignments.push(Assignment { id, package, purpose, builder, fixed })
}

// Gives a package's next follow-up to one of the idle builders, if any may be given it.
fn Plan.add_follow_up(edit self, name: Name, package: Package, edit idle: List<read Offer>) {
  proved require package.need() is :follow_up
  claim (old @assignments).is_prefix_of(@assignments)
  claim every assignment in @assignments[old @assignments.size..] {
    assignment.package == name
      and package.allows(assignment)
      and is_for_one_of(assignment, package, old idle)
  }

  claim @assignments.size <= old @assignments.size + 1
  claim identical(
    idle,
    (old idle).filter(
      offer => not uses_builder(@assignments[old @assignments.size..], offer.builder.id)
    ),
  )
  claim every offer in idle { leave_nothing(@assignments, name, package, offer) }

  step = package.follow_up_for(idle) else return
  idle.retain(offer => offer.builder.id != step.builder.id)
  @add(name, step.purpose, step.builder, step.fixed)
}

// Gives a package to at most `count` owners who have had nothing to do with it, in turn.
fn Plan.add_independent(
  edit self,
  name: Name,
  package: Package,
  count: Int,
  edit idle: Map<Str, List<read Offer>>,
) {
  proved require package.need() == :owners(count) and is_by_owner(idle)
  claim (old @assignments).is_prefix_of(@assignments)
  claim every assignment in @assignments[old @assignments.size..] {
    assignment.package == name
      and package.allows(assignment)
      and assignment.purpose == :independent
      and is_for_one_held(assignment, package, old idle)
  }

  claim is_by_owner(idle)
  claim every offer: Offer {
    holds(idle, offer)
      == (holds(old idle, offer) and every assignment in @assignments[old @assignments.size..] {
        assignment.builder != offer.builder
      })
  }

  claim have_distinct_owners(@assignments[old @assignments.size..])
  claim every offer: Offer {
    if holds(idle, offer) { leave_nothing(@assignments, name, package, offer) }
  }

  spec first = @assignments.size
  var served = List<Str>()
  for owner, edit offers in idle {
    invariant (old @assignments).is_prefix_of(@assignments) and is_by_owner(idle)

    // Without this, only the longer search finds the proof.
    invariant every assignment in @assignments[first..] {
      assignment.package == name
        and package.allows(assignment)
        and assignment.purpose == :independent
        and is_for_one_held(assignment, package, old idle)
    }

    invariant every offer: Offer {
      holds(idle, offer)
        == (holds(old idle, offer)
          and every assignment in @assignments[first..] { assignment.builder != offer.builder })
    }

    invariant @assignments.count(assignment => assignment.package == name) >= served.size
    invariant every offer: Offer {
      if holds(idle, offer) and not _rest.has(offer.builder.owner) {
        not package.suits(offer)
          or package.involves(offer.builder.owner)
          or has_owner(@assignments, name, offer.builder.owner)
      }
    }

    if served.size == count { break }
    if package.involves(owner) { continue }
    chosen = offers.find_where(offer => package.suits(offer)) else continue
    offer = offers.remove(chosen)
    @add(name, :independent, offer.builder, offer.fixed)
    served.push(owner)
  }

  if not served.is_empty() { send_back(served, edit idle) }
}

// ## The terms of `plan`'s claims

pub spec fn is_for_one_of(assignment: Assignment, package: Package, offers: [Offer]) -> Bool {
  any offer in offers { offer.can_do(assignment) and package.suits(offer) }
}

// Whether each is for one of these builders, that its package suits.
pub spec fn are_for(
  assignments: [Assignment],
  packages: Map<Name, Package>,
  offers: [Offer],
) -> Bool {
  every assignment in assignments {
    packages.get(assignment.package) is some(package) and is_for_one_of(assignment, package, offers)
  }
}

pub spec fn are_allowed(assignments: [Assignment], packages: Map<Name, Package>) -> Bool {
  every assignment in assignments {
    packages.get(assignment.package) is some(package) and package.allows(assignment)
  }
}

pub spec fn uses_builder(assignments: [Assignment], id: Str) -> Bool {
  any assignment in assignments { assignment.builder.id == id }
}

// Whether these assignments leave a package with nothing that the builder could do.
pub spec fn leave_nothing(
  assignments: [Assignment],
  name: Str,
  package: Package,
  offer: Offer,
) -> Bool {
  not package.suits(offer) or match package.need() {
    :nothing => true
    :follow_up => not package.wants(offer)
      or any assignment in assignments { assignment.package == name }
    :owners(count) => assignments.count(assignment => assignment.package == name) >= count
      or package.involves(offer.builder.owner)
      or has_owner(assignments, name, offer.builder.owner)
  }
}

spec fn has_owner(assignments: [Assignment], name: Str, owner: Str) -> Bool {
  any assignment in assignments {
    assignment.package == name and assignment.builder.owner == owner
  }
}
