// Matches the idle builders with the packages that need them, for one dispatch.

part of queue

// Returns assignments for as many of the idle builders as have work, numbered from `first_id`.
// `arrivals` has those of them that were offered or freed since the last dispatch.
pub fn Queue.plan(
  self,
  packages: Map<Name, Package>,
  take idle: List<read Offer>,
  take arrivals: Map<Str, read Offer>,
  turns: Turns,
  first_id: Size,
) -> List<Assignment> {
  proved require @is_up_to_date(packages) and @exclusions.are_true(packages) and are_distinct(idle)
  proved require every offer in idle {
    arrivals.get(offer.builder.id) == offer or @has_passed_over(packages, offer)
  }

  claim every at, assignment in result { assignment.id == first_id + at }
  claim are_allowed(result, packages)
  claim are_for(result, packages, old idle)
  claim have_distinct_builders(result)
  claim every offer in old idle {
    uses_builder(result, offer.builder.id)
      or every name, package in packages { leave_nothing(result, name, package, offer) }
  }

  var plan = Plan { first_id, arrivals, offered: proof_only(idle) }
  proof skipping_is_safe(self, packages, plan)

  // Follow-ups go first, while the builders that are furthest along with them are still free.
  @plan_follow_ups(packages, edit idle, edit plan)
  @plan_independent_builds(packages, idle, turns, edit plan)
  plan.assignments
}

fn Queue.plan_follow_ups(
  self,
  packages: Map<Name, Package>,
  edit idle: List<read Offer>,
  edit plan: Plan,
) {
  proved require is_on_track(self, packages, plan) and plan.leaves(idle)
  claim is_on_track(self, packages, plan) and plan.leaves(idle)
  claim plan.has_served_line(@follow_ups, packages)

  var walk = @follow_ups.walk()
  while not idle.is_empty() and @next_package(edit walk, plan.arrivals) is some(position) {
    invariant is_on_track(self, packages, plan) and plan.leaves(idle)
    invariant plan.has_kept_up(walk, @follow_ups, packages)

    spec before = plan
    plan.add_follow_up(packages.key_at(position), packages.value_at(position), edit idle)
    proof stays_on_track(self, packages, before, plan, position)
  }

  prove every offer in plan.offered {
    idle.has(offer) or uses_builder(plan.assignments, offer.builder.id)
  }
}

fn Queue.plan_independent_builds(
  self,
  packages: Map<Name, Package>,
  idle: [read Offer],
  turns: Turns,
  edit plan: Plan,
) {
  proved require is_on_track(self, packages, plan) and plan.leaves(idle)
  proved require plan.has_served_line(@follow_ups, packages)
  claim is_on_track(self, packages, plan) and plan.has_served_line(@follow_ups, packages)
  claim plan.has_served_line(@missing_owners, packages)

  // Putting the owners in turn takes time for each, and most dispatches on a quiet network have no
  // package for them.
  var walk = @missing_owners.walk()
  if not idle.is_empty() { @skip_ahead(edit walk, plan.arrivals) }
  if walk.peek() is none { return }

  var rota = Rota(idle, turns, plan.assignments)
  while not rota.is_empty() and @next_package(edit walk, plan.arrivals) is some(position) {
    invariant is_on_track(self, packages, plan) and plan.leaves_on(rota)
    invariant plan.has_served_line(@follow_ups, packages)
    invariant plan.has_kept_up(walk, @missing_owners, packages)

    spec before = plan
    plan.add_independent(packages.key_at(position), packages.value_at(position), edit rota)
    proof stays_on_track(self, packages, before, plan, position)
  }
}

type Plan {
  first_id: Size,
  // The arrivals that haven't been given anything yet.
  arrivals: Map<Str, read Offer>,
  assignments: List<Assignment> = [],
  // The builders that were idle when it began.
  offered: ProofOnly<List<Offer>>,
}
  claim every at, assignment in @assignments { assignment.id == @first_id + at }
  claim are_distinct(@offered)
  claim every method { @first_id == old @first_id and @offered == old @offered }
  claim every method { keeps_arrivals(old self, self) }

// Gives a package's next follow-up to one of the idle builders, if any may be given it.
fn Plan.add_follow_up(edit self, name: Name, package: Package, edit idle: List<read Offer>) {
  proved require package.need() is :follow_up and @leaves(idle)
  claim @has_just_served(old self, name, package)
  claim @leaves(idle)
  claim @assignments.size <= old @assignments.size + 1
  claim identical(
    idle,
    (old idle).filter(
      offer => not uses_builder(@assignments[old @assignments.size..], offer.builder.id)
    ),
  )

  step = package.follow_up_for(idle) else return
  idle.retain(offer => offer.builder.id != step.builder.id)
  @add(name, step.purpose, step.builder, step.fixed)
}

// Gives a package to as many owners as it lacks, or as can be found, in turn.
fn Plan.add_independent(edit self, name: Name, package: Package, edit rota: Rota) {
  from constants
  proved require package.need() is :owners(_) and @leaves_on(rota)
  claim @has_just_served(old self, name, package) and @leaves_on(rota)
  claim every assignment in @assignments[old @assignments.size..] {
    assignment.purpose == :independent
  }

  claim have_distinct_owners(@assignments[old @assignments.size..])

  :owners(count) = package.need() else panic("the queue is up to date")
  chosen = rota.take_turns(package, count)
  for at, offer in chosen {
    invariant @has_added(old self, name, chosen[..at])

    @add(name, :independent, offer.builder, offer.fixed)
  }
}

fn Plan.add(edit self, package: Name, purpose: Purpose, take builder: Builder, fixed: Fixed) {
  claim (old @assignments).is_prefix_of(@assignments)
    and @assignments.size == old @assignments.size + 1
  claim @assignments.last() is some(added)
    and added.package == package
    and added.purpose == purpose
    and added.builder == old builder
    and added.fixed == fixed

  id = Size.of(@first_id + @assignments.size) else panic("memory runs out long before the ids do")
  _ = @arrivals.swap_remove(builder.id)
  @assignments.push(Assignment { id, package, purpose, builder, fixed })
}

// ## The terms of `plan`'s claims

pub spec fn is_for_one_of(assignment: Assignment, package: Package, offers: [Offer]) -> Bool {
  any offer in offers { offer.can_do(assignment) and package.suits(offer) }
}

// Whether each is for one of these builders, that its package suits.
pub spec fn are_for(
  assignments: [Assignment],
  packages: Map<Name, Package>,
  offers: [Offer],
) -> Bool {
  every assignment in assignments {
    packages.get(assignment.package) is some(package) and is_for_one_of(assignment, package, offers)
  }
}

pub spec fn are_allowed(assignments: [Assignment], packages: Map<Name, Package>) -> Bool {
  every assignment in assignments {
    packages.get(assignment.package) is some(package) and package.allows(assignment)
  }
}

pub spec fn uses_builder(assignments: [Assignment], id: Str) -> Bool {
  any assignment in assignments { assignment.builder.id == id }
}

// Whether these assignments leave a package with nothing that the builder could do.
pub spec fn leave_nothing(
  assignments: [Assignment],
  name: Str,
  package: Package,
  offer: Offer,
) -> Bool {
  not package.suits(offer) or match package.need() {
    :nothing => true
    :follow_up => not package.wants(offer)
      or any assignment in assignments { assignment.package == name }
    :owners(count) => assignments.count(assignment => assignment.package == name) >= count
      or package.involves(offer.builder.owner)
      or has_owner(assignments, name, offer.builder.owner)
  }
}

spec fn has_owner(assignments: [Assignment], name: Str, owner: Str) -> Bool {
  any assignment in assignments {
    assignment.package == name and assignment.builder.owner == owner
  }
}
