// The terms and lemmas that the proofs about planning use.

part of queue

// ## What both loops keep true

// Whether the plan is sound so far, and would lose nothing by skipping ahead.
spec fn is_on_track(queue: Queue, packages: Map<Name, Package>, plan: Plan) -> Bool {
  queue.is_up_to_date(packages)
    and queue.exclusions.are_true(packages)
    and plan.is_sound(packages)
    and knows_arrivals(queue, packages, plan)
    and is_safe_to_skip(queue, packages, plan)
}

// Serving one more package keeps a plan on track, and never makes work for a builder that's left.
proof fn stays_on_track(
  queue: Queue,
  packages: Map<Name, Package>,
  before: Plan,
  after: Plan,
  position: Size,
) {
  require position < packages.size, is_on_track(queue, packages, before)
  require after.offered == before.offered, keeps_arrivals(before, after)
  require after.has_just_served(before, packages.key_at(position), packages.value_at(position))
  claim is_on_track(queue, packages, after) and after.has_served(position, packages)
  claim every other in 0..packages.size {
    if before.has_served(other, packages) { after.has_served(other, packages) }
  }

  prove knows_arrivals(queue, packages, after)

  skipping_is_safe(queue, packages, after)
}

// Whether each assignment is work that its package allows, for a different one of the builders.
spec fn Plan.is_sound(self, packages: Map<Name, Package>) -> Bool {
  are_allowed(@assignments, packages)
    and have_distinct_builders(@assignments)
    and are_for(@assignments, packages, @offered)
}

// ## The builders that are left idle

spec fn Plan.is_left(self, offer: Offer) -> Bool {
  @offered.has(offer) and not uses_builder(@assignments, offer.builder.id)
}

spec fn Plan.leaves(self, idle: [Offer]) -> Bool {
  are_distinct(idle) and every offer: Offer { idle.has(offer) == @is_left(offer) }
}

spec fn Plan.leaves_on(self, rota: Rota) -> Bool {
  every offer: Offer { rota.has(offer) == @is_left(offer) }
}

// ## The packages that have nothing for them

spec fn Plan.has_served(self, position: Int, packages: Map<Name, Package>) -> Bool {
  0 <= position < packages.size and every offer in @offered {
    uses_builder(@assignments, offer.builder.id)
      or leave_nothing(@assignments, packages.key_at(position), packages.value_at(position), offer)
  }
}

spec fn Plan.has_served_line(self, line: Line, packages: Map<Name, Package>) -> Bool {
  every position in 0..packages.size {
    if line.has(position) { @has_served(position, packages) }
  }
}

// Whether it has served each package in the line that the walk has passed.
spec fn Plan.has_kept_up(self, walk: Walk, line: Line, packages: Map<Name, Package>) -> Bool {
  (every position: Size {
    if walk.has(position) { line.has(position) }
  })
    and every position in 0..packages.size {
      if line.has(position) { walk.has(position) or @has_served(position, packages) }
    }
}

// Whether all that it has added is this package's work, for builders that were left, and the
// package has nothing for those that still are.
spec fn Plan.has_just_served(self, before: Plan, name: Str, package: Package) -> Bool {
  before.assignments.is_prefix_of(@assignments)
    and have_distinct_builders(@assignments[before.assignments.size..])
    and (every added in @assignments[before.assignments.size..] {
      added.package == name
        and package.allows(added)
        and is_for_one_of(added, package, @offered)
        and not uses_builder(before.assignments, added.builder.id)
    })
    and every offer in @offered {
      uses_builder(@assignments, offer.builder.id)
        or leave_nothing(@assignments, name, package, offer)
    }
}

// Whether it has added just an independent build of this package for each of these builders.
spec fn Plan.has_added(self, before: Plan, name: Str, offers: [Offer]) -> Bool {
  before.assignments.is_prefix_of(@assignments)
    and @assignments.size == before.assignments.size + offers.size
    and @assignments.count(assignment => assignment.package == name) >= offers.size
    and every at, offer in offers {
      added = @assignments[before.assignments.size + at]
      added.package == name
        and added.purpose == :independent
        and added.builder == offer.builder
        and added.fixed == offer.fixed
    }
}

spec fn have_distinct_owners(assignments: [Assignment]) -> Bool {
  every i in 0..assignments.size {
    every j in 0..i { assignments[i].builder.owner != assignments[j].builder.owner }
  }
}

// ## Skipping ahead

spec fn Queue.may_skip(self, position: Size, arrivals: Map<Str, read Offer>) -> Bool {
  opaque
  not @changed.has(position) and every _, offer in arrivals { not @is_candidate(position, offer) }
}

// Whether each builder that's left idle is among the plan's arrivals, or was passed over before.
spec fn knows_arrivals(queue: Queue, packages: Map<Name, Package>, plan: Plan) -> Bool {
  opaque
  every offer in plan.offered {
    uses_builder(plan.assignments, offer.builder.id)
      or plan.arrivals.get(offer.builder.id) == offer
      or queue.has_passed_over(packages, offer)
  }
}

// Whether a plan has lost only the arrivals that it has given work.
spec fn keeps_arrivals(before: Plan, after: Plan) -> Bool {
  opaque
  every id, offer in before.arrivals {
    after.arrivals.get(id) == offer or uses_builder(after.assignments, id)
  }
}

spec fn is_safe_to_skip(queue: Queue, packages: Map<Name, Package>, plan: Plan) -> Bool {
  every position in 0..packages.size {
    if queue.may_skip(position, plan.arrivals) { plan.has_served(position, packages) }
  }
}

// A package that hasn't changed, and is no arrival's candidate, has nothing for any idle builder.
proof fn skipping_is_safe(queue: Queue, packages: Map<Name, Package>, plan: Plan) {
  require queue.is_up_to_date(packages), queue.exclusions.are_true(packages)
  require knows_arrivals(queue, packages, plan)
  claim is_safe_to_skip(queue, packages, plan)
}

// ## Once a plan has started

// Whether the packages are as they were, except that these assignments are running too.
pub spec fn have_started(
  before: Map<Name, Package>,
  after: Map<Name, Package>,
  assignments: [Assignment],
) -> Bool {
  every name, now in after {
    before.get(name) is some(was)
      and now.is_running_too(was, assignments.filter(assignment => assignment.package == name))
  }
}

// Once a plan has started, no package wants a builder that it left idle.
pub proof fn nothing_waits(
  before: Map<Name, Package>,
  after: Map<Name, Package>,
  assignments: [Assignment],
  offer: Offer,
) {
  require have_started(before, after, assignments), are_allowed(assignments, before)
  require every name, package in before { leave_nothing(assignments, name, package, offer) }
  claim every _, package in after { not package.wants(offer) }

  prove every name, now in after { not now.wants(offer) } by {
    is_not_wanted(name, before[name], now, assignments, offer)
  }
}

proof fn is_not_wanted(
  name: Str,
  was: Package,
  now: Package,
  assignments: [Assignment],
  offer: Offer,
) {
  require now.is_running_too(was, assignments.filter(assignment => assignment.package == name))
  require every assignment in assignments {
    if assignment.package == name { was.allows(assignment) }
  }

  require leave_nothing(assignments, name, was, offer)
  claim not now.wants(offer)

  prove now.suits(offer) == was.suits(offer)

  match was.need() {
    :nothing => prove not now.wants(offer)
    :follow_up => prove not now.wants(offer)
    :owners(_) => {
      prove now.missing_owners()
        == was.missing_owners() - assignments.count(assignment => assignment.package == name)
      prove not now.wants(offer)
    }
  }
}
