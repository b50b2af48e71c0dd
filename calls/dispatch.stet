// The call that hands out work.

part of dispatcher

// Gives work to every idle builder that has some to do, and returns the new assignments. Call it
// after any other change, or after a batch of them. A builder that has just done a follow-up goes
// on with that package. Other follow-ups come next, and then the oldest package. An independent
// build goes to the owner who has gone longest without an assignment.
export fn Dispatcher.dispatch(edit self) -> List<Assignment> {
  claim @assignments == old @assignments + result

  // After a mismatch, each is a baseline, or varies one circumstance of a finished build.
  claim are_allowed(result, old @packages)
  claim were_offered(result, old @roster, old @packages)
  claim every assignment in result { not @distrusted.has(assignment.builder.owner) }

  // No builder is given a package for another system.
  claim every assignment in result {
    if @packages.get(assignment.package) is some(package) and package.systems is some(systems) {
      systems.has(assignment.builder.environment.system)
    }
  }

  // No investigation goes on forever.
  claim every assignment in result { baselines_of(old @packages, assignment.package) < 10 }

  claim starts_only(old @packages, @packages, result)

  // No work waits while a builder that could do it is idle.
  claim every offer: Offer {
    if @roster.is_idle(offer) {
      every _, package in @packages { not package.wants(offer) }
    }
  }

  continued = @continue_investigations()
  continued + @assign_idle_builders()
}

// Gives each builder that has just done a follow-up the next one, before another package can take
// it. Any other machine would have to start that investigation again.
fn Dispatcher.continue_investigations(edit self) -> List<Assignment> {
  claim @assignments == old @assignments + result
  claim are_allowed(result, old @packages) and were_offered(result, old @roster, old @packages)
  claim have_started(old @packages, @packages, result)
  claim starts_only(old @packages, @packages, result)

  var continued = List<Assignment>()
  for finished in replace(edit @fresh_follow_ups, []) {
    invariant are_allowed(continued, old @packages)  // Stating these saves a long search.
    invariant were_offered(continued, old @roster, old @packages)

    next = @follow_up_after(finished) else continue

    // What has been started since doesn't change which follow-ups a package allows, or for whom.
    prove (old @packages).get(next.package) is some(was) and was.allows(next)
    prove were_offered([next], old @roster, old @packages)
    @start(next)
    continued.push(next)
  }

  continued
}

// The package's next follow-up, if it has one and the machine that did this one can do it.
fn Dispatcher.follow_up_after(self, finished: Assignment) -> Assignment? {
  proved require @packages.has(finished.package)
  claim if result is some(next) {
    next.id == @assignments.size
      and next.package == finished.package
      and next.purpose != :independent
      and @packages[finished.package].allows(next)
      and @roster.offered(next.builder.id) is some(offer)
      and offer.can_do(next)
      and @packages[finished.package].suits(offer)
      and @roster.job_of(next.builder.id) is none
  }

  package = @packages[finished.package]
  if package.need() is not :follow_up { return none }
  offer = try @roster.get_idle(finished.builder.id)
  if not offer.builder.is_same_machine(finished.builder) { return none }

  step = try package.follow_up_for([offer])
  Assignment {
    id: @assignments.size,
    package: finished.package,
    purpose: step.purpose,
    builder: step.builder,
    fixed: step.fixed,
  }
}

fn Dispatcher.assign_idle_builders(edit self) -> List<Assignment> {
  claim @assignments == old @assignments + result
  claim are_allowed(result, old @packages) and were_offered(result, old @roster, old @packages)
  claim have_started(old @packages, @packages, result)
  claim starts_only(old @packages, @packages, result)
  claim every offer: Offer {
    if @roster.is_idle(offer) {
      every _, package in @packages { not package.wants(offer) }
    }
  }

  planned = @queue.plan(
    @packages,
    @roster.idle(),
    @roster.idle_arrivals(),
    @turns,
    first_id: @assignments.size,
  )
  for at, assignment in planned {
    // Starting one assignment leaves the rest able to start.
    invariant every later in planned[at..] {
      @roster.knows(later.builder)
        and @roster.job_of(later.builder.id) is none
        and is_due(later, @packages)
    }

    invariant have_started(old @packages, @packages, planned[..at])
    invariant every offer: Offer {
      if @roster.is_idle(offer) {
        (old @roster).is_idle(offer) and not uses_builder(planned[..at], offer.builder.id)
      }
    }

    @start(assignment)
  }

  prove every offer: Offer {
    if @roster.is_idle(offer) {
      every _, package in @packages { not package.wants(offer) }
    }
  } by {
    nothing_waits(old @packages, @packages, planned, offer)
  }

  @queue.forget_changes()
  @roster.forget_arrivals()
  planned
}

fn Dispatcher.start(edit self, assignment: Assignment) {
  proved require assignment.id == @assignments.size and @roster.knows(assignment.builder)
  proved require @roster.job_of(assignment.builder.id) is none and is_due(assignment, @packages)
  proved require not @distrusted.has(assignment.builder.owner)
  claim @assignments == old @assignments + [assignment]
  claim have_started(old @packages, @packages, [assignment])
  claim every id: Name {
    @roster.job_of(id)
      == if id == assignment.builder.id { some(assignment.id) } else { (old @roster).job_of(id) }
  }

  claim starts_only(old @packages, @packages, [assignment])

  @assignments.push(assignment)
  @roster.occupy(assignment.builder.id, assignment.id)
  @turns.note(assignment)
  @packages[assignment.package].start(assignment)
  @queue.update_for(@packages, assignment)
}

// Whether what's running is what was, and these assignments.
spec fn starts_only(
  before: Map<Name, Package>,
  after: Map<Name, Package>,
  started: [Assignment],
) -> Bool {
  every assignment: Assignment {
    is_running(after, assignment) == (is_running(before, assignment) or started.has(assignment))
  }
}

// Whether each is for a machine on offer that its package suits, and asks for no value that it
// can't set.
spec fn were_offered(
  assignments: [Assignment],
  roster: Roster,
  packages: Map<Name, Package>,
) -> Bool {
  every assignment in assignments {
    roster.offered(assignment.builder.id) is some(offer)
      and offer.can_do(assignment)
      and packages.get(assignment.package) is some(package)
      and package.suits(offer)
  }
}
