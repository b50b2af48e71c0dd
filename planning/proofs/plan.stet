// The terms and lemmas that the proofs about planning use.

part of queue

// Whether each is work that its package allows, for a different one of the idle builders.
spec fn is_sound(assignments: [Assignment], packages: Map<Name, Package>, idle: [Offer]) -> Bool {
  are_allowed(assignments, packages)
    and have_distinct_builders(assignments)
    and are_for(assignments, packages, idle)
}

proof fn stays_sound(
  before: [Assignment],
  after: [Assignment],
  packages: Map<Name, Package>,
  position: Size,
  idle: [Offer],
) {
  require position < packages.size, before.is_prefix_of(after), is_sound(before, packages, idle)
  require have_distinct_builders(after[before.size..])
  require every added in after[before.size..] {
    added.package == packages.key_at(position) and packages.value_at(position).allows(added)
  }

  require every added in after[before.size..] {
    is_for_one_of(added, packages.value_at(position), idle)
      and not uses_builder(before, added.builder.id)
  }

  claim is_sound(after, packages, idle)
}

spec fn is_left(offer: Offer, idle: [Offer], assignments: [Assignment]) -> Bool {
  idle.has(offer) and not uses_builder(assignments, offer.builder.id)
}

// Whether the package at this position has nothing for any builder that's left idle.
spec fn is_served(
  assignments: [Assignment],
  packages: Map<Name, Package>,
  position: Int,
  idle: [Offer],
) -> Bool {
  0 <= position < packages.size and every offer in idle {
    uses_builder(assignments, offer.builder.id)
      or leave_nothing(assignments, packages.key_at(position), packages.value_at(position), offer)
  }
}

// More assignments never make work for a builder that's left idle.
proof fn stays_served(
  before: [Assignment],
  after: [Assignment],
  packages: Map<Name, Package>,
  idle: [Offer],
) {
  require before.is_prefix_of(after)
  claim every position in 0..packages.size {
    if is_served(before, packages, position, idle) { is_served(after, packages, position, idle) }
  }
}

spec fn Queue.may_skip(self, position: Size, arrivals: Map<Str, read Offer>) -> Bool {
  opaque
  not @changed.has(position) and every _, offer in arrivals { not @is_candidate(position, offer) }
}

// Whether each builder that's left idle is among the plan's arrivals, or was passed over before.
spec fn knows_arrivals(
  queue: Queue,
  packages: Map<Name, Package>,
  plan: Plan,
  idle: [Offer],
) -> Bool {
  opaque
  every offer in idle {
    uses_builder(plan.assignments, offer.builder.id)
      or plan.arrivals.get(offer.builder.id) == offer
      or queue.has_passed_over(packages, offer)
  }
}

// Whether a plan has lost only the arrivals that it has given work.
spec fn keeps_arrivals(before: Plan, after: Plan) -> Bool {
  opaque
  every id, offer in before.arrivals {
    after.arrivals.get(id) == offer or uses_builder(after.assignments, id)
  }
}

proof fn still_knows_arrivals(
  queue: Queue,
  packages: Map<Name, Package>,
  before: Plan,
  after: Plan,
  idle: [Offer],
) {
  require before.assignments.is_prefix_of(after.assignments), keeps_arrivals(before, after)
  require knows_arrivals(queue, packages, before, idle)
  claim knows_arrivals(queue, packages, after, idle)
}

spec fn is_safe_to_skip(
  queue: Queue,
  packages: Map<Name, Package>,
  plan: Plan,
  idle: [Offer],
) -> Bool {
  every position in 0..packages.size {
    if queue.may_skip(position, plan.arrivals) {
      is_served(plan.assignments, packages, position, idle)
    }
  }
}

// A package that hasn't changed, and is no arrival's candidate, has nothing for any idle builder.
proof fn skipping_is_safe(queue: Queue, packages: Map<Name, Package>, plan: Plan, idle: [Offer]) {
  require queue.is_up_to_date(packages), queue.exclusions.are_true(packages)
  require knows_arrivals(queue, packages, plan, idle)
  claim is_safe_to_skip(queue, packages, plan, idle)
}

spec fn is_for_one_held(assignment: Assignment, package: Package, rota: Rota) -> Bool {
  any offer: Offer {
    rota.has(offer) and offer.can_do(assignment) and package.suits(offer)
  }
}

spec fn have_distinct_owners(assignments: [Assignment]) -> Bool {
  every i in 0..assignments.size {
    every j in 0..i { assignments[i].builder.owner != assignments[j].builder.owner }
  }
}

// Whether the packages are as they were, except that these assignments are running too.
pub spec fn have_started(
  before: Map<Name, Package>,
  after: Map<Name, Package>,
  assignments: [Assignment],
) -> Bool {
  every name, now in after {
    before.get(name) is some(was)
      and now.is_running_too(was, assignments.filter(assignment => assignment.package == name))
  }
}

// Once a plan has started, no package wants a builder that it left idle.
pub proof fn nothing_waits(
  before: Map<Name, Package>,
  after: Map<Name, Package>,
  assignments: [Assignment],
  offer: Offer,
) {
  require have_started(before, after, assignments), are_allowed(assignments, before)
  require every name, package in before { leave_nothing(assignments, name, package, offer) }
  claim every _, package in after { not package.wants(offer) }

  prove every name, now in after { not now.wants(offer) } by {
    is_not_wanted(name, before[name], now, assignments, offer)
  }
}

proof fn is_not_wanted(
  name: Str,
  was: Package,
  now: Package,
  assignments: [Assignment],
  offer: Offer,
) {
  require now.is_running_too(was, assignments.filter(assignment => assignment.package == name))
  require every assignment in assignments {
    if assignment.package == name { was.allows(assignment) }
  }

  require leave_nothing(assignments, name, was, offer)
  claim not now.wants(offer)

  prove now.suits(offer) == was.suits(offer)

  match was.need() {
    :nothing => prove not now.wants(offer)
    :follow_up => prove not now.wants(offer)
    :owners(_) => {
      prove now.missing_owners()
        == was.missing_owners() - assignments.count(assignment => assignment.package == name)
      prove not now.wants(offer)
    }
  }
}
