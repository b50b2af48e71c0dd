// Assigns package rebuilds to unrelated volunteers, and investigates the results that differ.
//
// It does no input or output, and reads no clock, so the same calls always give the same answers.

// This file has the state, and what holds of it across all the calls. The calls are in calls/. Each
// has its promises as claims at its top, and what it does below those.
//
//   calls/packages.stet   add_package, add_package_for, shelve, retry
//   calls/builders.stet   offer_builder, offer_fixed_builder, withdraw_builder
//   calls/dispatch.stet   dispatch
//   calls/results.stet    finish, fail_build, cancel
//   calls/distrust.stet   distrust_owner
//   calls/report.stet     report

// A panic would cost the coordinator its handle, and every result with it.
must only panic explicitly

import ./builds { Assignment, Build, Builder, Fingerprint, Fixed, Name, Offer, Systems }
import ./findings { Circumstance }
import ./investigation {
  ends_by_trusted_owners, ends_with_evidence, has_goal, has_open, is_remaining_gap,
  was_investigated,
}
import ./packages { Package, Report }
import ./planning/queue {
  Queue, are_allowed, have_started, leave_nothing, nothing_waits, uses_builder,
}
import ./refusals { Refusal }
import ./roster { Roster }
import ./terms {
  adds_no_result, baselines_of, cutoff_of, ends_only, has_result, is_confirmed, is_due, is_failure,
  is_running, is_shelved, keeps_evidence, was_ordered,
}
import ./planning/turns { Turns }
import ./verdicts { Quorum, disagree, is_right }

part calls/packages, calls/builders, calls/dispatch, calls/results, calls/distrust, calls/report
part calls/stints, proofs/dispatcher

// Holds the packages, the builders and every result.
pub type Dispatcher {
  // Nothing is removed, so a package's position is its place in line.
  packages: Map<Name, Package>,
  roster: Roster,
  turns: Turns = Turns(),
  // Every assignment that was ever made, at its id.
  assignments: List<Assignment>,
  queue: Queue,
  // The follow-ups that were finished since the last dispatch.
  fresh_follow_ups: List<Assignment> = [],
  // The packages that each builder has built more than once, where it may have begun a series. An
  // offer finds them here, to extend its stints (history.stet).
  begun_series: Map<Name, Set<Name>> = Map(),
  // Every owner who is distrusted. Each package's History repeats those who have built it.
  distrusted: Set<Name> = Set(),
}
  // ## Results
  // No call drops a package or a result, or changes its systems or how many owners it requires.
  claim every method { keeps_evidence(old @packages, @packages) }
  // Results only come from `finish`.
  claim every method except [finish, record_result] { adds_no_result(old @packages, @packages) }
  // Each result is for one of its package's assignments.
  claim every name, package in @packages {
    every build in package.history.builds { was_ordered(build, name, @assignments) }
  }
  // Follow-ups only come after a mismatch, so every mismatch begins with an independent build.
  claim every assignment in @assignments { is_due(assignment, @packages) }
  claim every _, package in @packages {
    if disagree(package.history.builds) { has_goal(package.history.builds) }
  }

  // ## Assignments
  // An id always stands for the assignment that was given out with it.
  claim every id, assignment in @assignments { assignment.id == id }
  claim every method { (old @assignments).is_prefix_of(@assignments) }
  // The roster and the packages agree on what's running, and the roster holds one job per builder.
  claim every name, package in @packages {
    every assignment in package.running {
      assignment.package == name
        and @assignments.get(assignment.id) == assignment
        and @roster.job_of(assignment.builder.id) == assignment.id
    }
  }
  claim every id: Name {
    if @roster.job_of(id) is some(job) {
      @assignments.get(job) is some(assignment)
        and assignment.builder.id == id
        and is_running(@packages, assignment)
    }
  }
  // Each of the calls that are left out here says just what it starts or ends.
  claim every method except [
    dispatch,
    continue_investigations,
    assign_idle_builders,
    start,
    finish,
    record_result,
    fail_build,
    cancel,
    withdraw_builder,
    distrust_owner,
    withdraw_builders,
  ] { ends_only(old @roster, @roster, none) }

  // ## Builders and owners
  // A builder keeps the owner that it was first offered with, and its assignments carry that owner.
  claim every method {
    every id: Name {
      if (old @roster).owner_of(id) is some(owner) { @roster.owner_of(id) == owner }
    }
  }
  claim every method except [offer_builder, offer_fixed_builder] {
    every id: Name { @roster.owner_of(id) == (old @roster).owner_of(id) }
  }
  claim every assignment in @assignments { @roster.knows(assignment.builder) }
  // A builder is on offer from when it's offered until `withdraw_builder` or `distrust_owner`.
  claim every method except [
    offer_builder,
    offer_fixed_builder,
    withdraw_builder,
    distrust_owner,
    withdraw_builders,
  ] {
    every id: Name { @roster.offered(id) == (old @roster).offered(id) }
  }
  // Only the coordinator distrusts an owner, whose builders are then never on offer or at work.
  claim every method except [distrust_owner, mark_distrusted] {
    identical(@distrusted, old @distrusted)
  }
  claim @roster.has_withdrawn(@distrusted)
  // Each package knows which of its builds don't count, whenever they came in.
  claim every _, package in @packages { package.history.agrees_with(@distrusted) }

  // ## Shelving
  // Only the coordinator or a tenth baseline shelves a package, and only a retry puts it back.
  claim every method except [shelve, retry, finish, record_result] {
    every name: Name {
      is_shelved(@packages, name) == is_shelved(old @packages, name)
    }
  }
  claim every method except [retry, finish, record_result] {
    every name: Name {
      baselines_of(@packages, name) == baselines_of(old @packages, name)
    }
  }

  // ## Failures
  // A failure is one of its package's assignments, that was reported as failed and has no result.
  claim every name, package in @packages {
    every assignment: Assignment {
      if package.failures.has(assignment) {
        assignment.package == name
          and @assignments.get(assignment.id) == assignment
          and package.failures.cutoff_of(assignment.id) is not none
          and not has_result(@packages, assignment)
      }
    }
  }
  // Each of the calls that are left out here says just which failures it adds or removes.
  claim every method except [fail_build, finish, record_result, retry] {
    every assignment: Assignment {
      is_failure(@packages, assignment) == is_failure(old @packages, assignment)
    }
  }
  claim every method except [fail_build] {
    every assignment: Assignment {
      cutoff_of(@packages, assignment) == cutoff_of(old @packages, assignment)
    }
  }

  // ## What's kept for speed
  claim @queue.is_up_to_date(@packages)
  claim @queue.exclusions.are_true(@packages)
  // A builder that the last dispatch left idle has nothing to do, but for what has changed since.
  claim every offer: Offer {
    if @roster.is_idle(offer) and not @roster.arrivals.has(offer.builder.id) {
      @queue.has_passed_over(@packages, offer)
    }
  }
  claim every assignment in @fresh_follow_ups { @packages.has(assignment.package) }
  claim every _, names in @begun_series {
    every name in names { @packages.has(name) }
  }

export fn Dispatcher.new() -> Dispatcher {
  Dispatcher { packages: Map(), roster: Roster(), assignments: [], queue: Queue() }
}

// A mismatch is final. Every call only adds to a package's builds (`keeps_evidence`), and `report`
// gives a mismatch exactly when they disagree (`is_right`). This is the step between the two.
pub proof fn mismatch_stays(before: [Build], after: [Build]) {
  require before.is_prefix_of(after), disagree(before)
  claim disagree(after)
}

// A builder has one assignment at a time, whichever packages they're for.
pub proof fn one_at_a_time(dispatcher: Dispatcher, a: Assignment, b: Assignment) {
  require is_running(dispatcher.packages, a), is_running(dispatcher.packages, b)
  claim if a.builder.id == b.builder.id { a == b }
}
