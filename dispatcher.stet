// Assigns package rebuilds to unrelated volunteers, and investigates the results that differ.
//
// It does no input or output, and reads no clock, so the same calls always give the same answers.

// A panic would cost the coordinator its handle, and every result with it.
must only panic explicitly

import ./builds { Assignment, Build, Builder, Fingerprint, Fixed, Name, Offer, Systems }
import ./findings { Circumstance }
import ./investigation {
  ends_by_trusted_owners, ends_with_evidence, has_goal, has_open, is_remaining_gap,
  was_investigated,
}
import ./packages { Package, Report }
import ./queue { Queue, are_allowed, have_started, leave_nothing, nothing_waits, uses_builder }
import ./refusals { Refusal }
import ./roster { Roster }
import ./turns { Turns }
import ./verdicts { Quorum, covers, disagree, is_right }

part calls/packages, calls/builders, calls/dispatch, calls/distrust, calls/report

// Holds the packages, the builders and every result.
pub type Dispatcher {
  // Nothing is removed, so a package's position is its place in line.
  packages: Map<Name, Package>,
  roster: Roster,
  turns: Turns = Turns(),
  // Every assignment that was ever made, at its id.
  assignments: List<Assignment>,
  queue: Queue,
  // The follow-ups that were finished since the last dispatch.
  fresh_follow_ups: List<Assignment> = [],
  // The packages that each builder has built more than once, where it may have begun a series.
  rebuilt: Map<Name, Set<Name>> = Map(),
  distrusted: Set<Name> = Set(),
}
  // No call drops a package or a result, or changes its systems or how many owners it requires.
  claim every method { keeps_evidence(old @packages, @packages) }
  // Results only come from `finish`.
  claim every method except [finish, record_result] { adds_no_result(old @packages, @packages) }
  // An id always stands for the assignment that was given out with it.
  claim every id, assignment in @assignments { assignment.id == id }
  claim every method { (old @assignments).is_prefix_of(@assignments) }
  // A builder keeps the owner that it was first offered with, and its assignments carry that owner.
  claim every method {
    every id: Name {
      if (old @roster).owner_of(id) is some(owner) { @roster.owner_of(id) == owner }
    }
  }
  claim every method except [offer_builder, offer_fixed_builder] {
    every id: Name { @roster.owner_of(id) == (old @roster).owner_of(id) }
  }
  claim every assignment in @assignments { @roster.knows(assignment.builder) }
  // Each result is for one of its package's assignments.
  claim every name, package in @packages {
    every build in package.builds { was_ordered(build, name, @assignments) }
  }
  // Follow-ups only come after a mismatch, so every mismatch begins with an independent build.
  claim every assignment in @assignments { is_due(assignment, @packages) }
  claim every _, package in @packages {
    if disagree(package.builds) { has_goal(package.builds) }
  }
  // The roster and the packages agree on what's running, and the roster holds one job per builder.
  claim every name, package in @packages {
    every assignment in package.running {
      assignment.package == name
        and @assignments.get(assignment.id) == assignment
        and @roster.job_of(assignment.builder.id) == assignment.id
    }
  }
  claim every id: Name {
    if @roster.job_of(id) is some(job) {
      @assignments.get(job) is some(assignment)
        and assignment.builder.id == id
        and is_running(@packages, assignment)
    }
  }
  // Each of the calls that are left out here says just what it starts or ends.
  claim every method except [
    dispatch,
    continue_investigations,
    assign_idle_builders,
    start,
    finish,
    record_result,
    fail_build,
    cancel,
    withdraw_builder,
    distrust_owner,
    withdraw_all,
  ] { ends_only(old @roster, @roster, none) }
  // A builder is on offer from when it's offered until `withdraw_builder` or `distrust_owner`.
  claim every method except [
    offer_builder,
    offer_fixed_builder,
    withdraw_builder,
    distrust_owner,
    withdraw_all,
  ] {
    every id: Name { @roster.offered(id) == (old @roster).offered(id) }
  }
  // Only the coordinator distrusts an owner, whose builders are then never on offer or at work.
  claim every method except [distrust_owner, discount] { identical(@distrusted, old @distrusted) }
  claim @roster.has_withdrawn(@distrusted)
  // Each package knows which of its builds don't count, whenever they came in.
  claim every _, package in @packages { covers(package.distrusted, @distrusted, package.builds) }
  claim @queue.is_up_to_date(@packages)
  claim @queue.exclusions.are_true(@packages)
  // A builder that the last dispatch left idle has nothing to do, but for what has changed since.
  claim every offer: Offer {
    if @roster.is_idle(offer) and not @roster.arrivals.has(offer.builder.id) {
      @queue.has_passed_over(@packages, offer)
    }
  }
  claim every assignment in @fresh_follow_ups { @packages.has(assignment.package) }
  claim every _, names in @rebuilt {
    every name in names { @packages.has(name) }
  }
  // Only the coordinator or a tenth baseline shelves a package, and only a retry puts it back.
  claim every method except [shelve, retry, finish, record_result] {
    every name: Name {
      is_shelved(@packages, name) == is_shelved(old @packages, name)
    }
  }
  claim every method except [retry, finish, record_result] {
    every name: Name {
      baselines_of(@packages, name) == baselines_of(old @packages, name)
    }
  }
  // A failure is one of its package's assignments, that was reported as failed and has no result.
  claim every name, package in @packages {
    every assignment: Assignment {
      if package.has_failure(assignment) {
        assignment.package == name
          and @assignments.get(assignment.id) == assignment
          and package.ever_failed.has(assignment.id)
          and not has_result(@packages, assignment)
      }
    }
  }
  // Each of the calls that are left out here says just which failures it adds or removes.
  claim every method except [fail_build, finish, record_result, retry] {
    every assignment: Assignment {
      is_failure(@packages, assignment) == is_failure(old @packages, assignment)
    }
  }
  claim every method except [fail_build] {
    every assignment: Assignment {
      cutoff_of(@packages, assignment) == cutoff_of(old @packages, assignment)
    }
  }

spec fn keeps_evidence(before: Map<Name, Package>, after: Map<Name, Package>) -> Bool {
  every name, was in before {
    after.get(name) is some(now)
      and now.required_owners == was.required_owners
      and now.systems == was.systems
      and was.builds.is_prefix_of(now.builds)
  }
}

spec fn adds_no_result(before: Map<Name, Package>, after: Map<Name, Package>) -> Bool {
  every name, now in after {
    if before.get(name) is some(was) { now.builds == was.builds } else { now.builds.is_empty() }
  }
}

// Whether this package has this result, and no other result was added.
spec fn adds_only(
  before: Map<Name, Package>,
  after: Map<Name, Package>,
  to: Str,
  build: Build,
) -> Bool {
  (after.get(to) is some(package) and package.builds.has(build)) and every name, now in after {
    before.get(name) is some(was)
      and (now.builds == was.builds or name == to and now.builds == was.builds + [build])
  }
}

spec fn was_ordered(build: Build, package: Str, assignments: [Assignment]) -> Bool {
  assignments.get(build.assignment) is some(order)
    and order.package == package
    and order.purpose == build.purpose
    and order.builder == build.builder
}

spec fn is_due(assignment: Assignment, packages: Map<Name, Package>) -> Bool {
  packages.get(assignment.package) is some(package)
    and (assignment.purpose == :independent or disagree(package.builds))
}

spec fn is_running(packages: Map<Name, Package>, assignment: Assignment) -> Bool {
  packages.get(assignment.package) is some(package) and package.running.has(assignment)
}

// Whether the builder that was busy with this assignment is free, and all others are as they were.
spec fn ends_only(before: Roster, after: Roster, assignment: Size?) -> Bool {
  every id: Name {
    after.job_of(id) == if before.job_of(id) == assignment { none } else { before.job_of(id) }
  }
}

spec fn is_confirmed(packages: Map<Name, Package>, name: Str) -> Bool {
  packages.get(name) is some(package) and package.is_confirmed()
}

spec fn is_shelved(packages: Map<Name, Package>, name: Str) -> Bool {
  packages.get(name) is some(package) and package.is_shelved
}

// How many of a package's baselines got their first results since it was added or last retried.
spec fn baselines_of(packages: Map<Name, Package>, name: Str) -> Int {
  if packages.get(name) is some(package) { package.baselines } else { 0 }
}

// Whether this result counts if it's a baseline's first, and shelves its package if it's the tenth.
spec fn counts_baseline(
  before: Map<Name, Package>,
  after: Map<Name, Package>,
  order: Assignment,
) -> Bool {
  opaque
  counts = order.purpose == :baseline and not has_result(before, order)
  every name: Name {
    baselines_of(after, name)
        == baselines_of(before, name) + (if counts and name == order.package { 1 } else { 0 })
      and is_shelved(after, name) == (is_shelved(before, name) or baselines_of(after, name) >= 10)
  }
}

spec fn has_result(packages: Map<Name, Package>, assignment: Assignment) -> Bool {
  packages.get(assignment.package) is some(package)
    and any build in package.builds { build.assignment == assignment.id }
}

// Whether the assignment has two results already, and this fingerprint is neither of theirs.
spec fn is_third_fingerprint(
  packages: Map<Name, Package>,
  assignment: Assignment,
  fingerprint: Fingerprint,
) -> Bool {
  packages.get(assignment.package) is some(package)
    and package.builds.count(build => build.assignment == assignment.id) == 2
    and every build in package.builds {
      build.assignment != assignment.id or build.fingerprint != fingerprint
    }
}

spec fn is_failure(packages: Map<Name, Package>, assignment: Assignment) -> Bool {
  packages.get(assignment.package) is some(package) and package.has_failure(assignment)
}

// How many builders had been offered when the assignment was first reported as failed, if it was.
spec fn cutoff_of(packages: Map<Name, Package>, assignment: Assignment) -> Size? {
  (try packages.get(assignment.package)).ever_failed.get(assignment.id)
}

// With the first claim on Dispatcher and the one on `report`, this says that a mismatch is final.
pub proof fn mismatch_stays(before: [Build], after: [Build]) {
  require before.is_prefix_of(after), disagree(before)
  claim disagree(after)
}

// A builder has one assignment at a time, whichever packages they're for.
pub proof fn one_at_a_time(dispatcher: Dispatcher, a: Assignment, b: Assignment) {
  require is_running(dispatcher.packages, a), is_running(dispatcher.packages, b)
  claim if a.builder.id == b.builder.id { a == b }
}

export fn Dispatcher.new() -> Dispatcher {
  Dispatcher { packages: Map(), roster: Roster(), assignments: [], queue: Queue() }
}

fn Dispatcher.extend_stint(edit self, package: Name, offer: Offer) {
  proved require @packages.has(package)

  @packages[package].extend_stint(offer.builder, offer.fixed)
  @queue.update(@packages, package)
}

// Records the fingerprint that a builder reported, and frees the builder. `builder` should come
// from the connection and not from the message, so that nobody can answer for someone else.
//
// Repeating a report changes nothing. A second fingerprint for the same assignment is a mismatch,
// and a third is refused. A result counts however late it is, even if its assignment was canceled
// or reported as failed.
//
// A package is shelved once ten of its baselines have got their first results since it was added or
// last retried.
export fn Dispatcher.finish(edit self, builder: Str, assignment: Size, fingerprint: Fingerprint)
    fails Refusal {
  claim succeeds
    == ((old @assignments).get(assignment) is some(order)
      and order.builder.id == builder
      and not is_third_fingerprint(old @packages, order, fingerprint))
  claim if fails { identical(self, old self) } else { ends_only(old @roster, @roster, assignment) }

  // The result is recorded, for the builder and the environment that were assigned, and no other
  // is.
  claim if succeeds and (old @assignments).get(assignment) is some(order) {
    spec reported = Build {
      assignment,
      purpose: order.purpose,
      builder: order.builder,
      fingerprint,
    }

    adds_only(old @packages, @packages, order.package, reported)
      and counts_baseline(old @packages, @packages, order)
  }

  // It takes back this assignment's failure, and no other.
  claim every other: Assignment {
    is_failure(@packages, other)
      == (is_failure(old @packages, other) and (fails or other.id != assignment))
  }

  given = @assignment_of(builder, assignment)
  build = Build { assignment, purpose: given.purpose, builder: given.builder, fingerprint }
  if not @packages[given.package].has_room_for(build) {
    fail :too_many_fingerprints(builder, assignment)
  }

  @record_result(given, build)
  @note_rebuild(given.package, given.builder.id)
}

fn Dispatcher.record_result(edit self, given: Assignment, build: Build) {
  proved require @assignments.get(given.id) == given and @packages.has(given.package)
  proved require build.assignment == given.id and was_ordered(build, given.package, @assignments)
  proved require @packages[given.package].has_room_for(build)
  claim ends_only(old @roster, @roster, given.id)
  claim adds_only(old @packages, @packages, given.package, build)
  claim counts_baseline(old @packages, @packages, given)
  claim every other: Assignment {
    is_failure(@packages, other) == (is_failure(old @packages, other) and other.id != given.id)
  }

  prove every id: Name {
    if @roster.job_of(id) == given.id { id == given.builder.id }
  }

  if given.purpose != :independent and @packages[given.package].running.has(given) {
    @fresh_follow_ups.push(given)
  }

  spec was = @packages[given.package]
  @packages[given.package].record(build, given, @distrusted)
  prove every who: Builder {
    if was.has_failed_on(who) and not who.is_same_machine(given.builder) {
      @packages[given.package].has_failed_on(who)
    }
  }

  prove keeps_evidence(old @packages, @packages)
  prove every other: Assignment {
    cutoff_of(@packages, other) == cutoff_of(old @packages, other)
  }

  prove counts_baseline(old @packages, @packages, given)
  prove every other: Assignment {
    is_failure(@packages, other) == (is_failure(old @packages, other) and other.id != given.id)
  }

  end(given, edit @packages, edit @roster, edit @queue)
}

// A result counts for the series of its builder's last offer too, which may be newer than its
// assignment. And a later offer has to find the package again.
fn Dispatcher.note_rebuild(edit self, package: Name, builder: Name) {
  proved require @packages.has(package) and @roster.owner_of(builder) is not none

  if not @packages[package].was_built_twice_by(builder) { return }
  @rebuilt.get_or_insert(builder, Set()).add(package)
  latest = @roster.last_offer(builder) else panic("no builder is ever removed")
  if latest.fixed.count() > 0 { @extend_stint(package, latest) }
}

// Records that a builder couldn't do its assignment, and frees it. It isn't given that package
// again until its system changes, or you call `retry`. Nor is any builder of that owner's that's
// first offered from now on, while it has that system. A failure is no evidence of a mismatch.
//
// It counts only while the assignment has no result. Repeating a report changes nothing, even after
// a `retry`.
export fn Dispatcher.fail_build(edit self, builder: Str, assignment: Size) fails Refusal {
  claim succeeds == ((old @assignments).get(assignment)?.builder.id == builder)
  claim if fails { identical(self, old self) } else { ends_only(old @roster, @roster, assignment) }

  // Only an assignment's first report counts, and only if it has no result.
  claim if succeeds and (old @assignments).get(assignment) is some(order) {
    spec counts = cutoff_of(old @packages, order) is none and not has_result(old @packages, order)
    every other: Assignment {
      is_failure(@packages, other)
        == (is_failure(old @packages, other) or other == order and counts)
    }
  }

  claim every order in @assignments {
    spec was = cutoff_of(old @packages, order)
    cutoff_of(@packages, order)
      == if was is none and succeeds and order.id == assignment {
        some(@roster.size())
      } else {
        was
      }
  }

  given = @assignment_of(builder, assignment)
  prove every id: Name {
    if @roster.job_of(id) == given.id { id == given.builder.id }
  }

  @packages[given.package].record_failure(given, cutoff: @roster.size())
  end(given, edit @packages, edit @roster, edit @queue)
}

// Stops waiting for an assignment, and frees its builder. The work goes back in line for anyone,
// including that builder, so use `withdraw_builder` for one that has stopped answering.
export fn Dispatcher.cancel(edit self, builder: Str, assignment: Size) fails Refusal {
  claim succeeds == ((old @assignments).get(assignment)?.builder.id == builder)
  claim if fails { identical(self, old self) } else { ends_only(old @roster, @roster, assignment) }

  given = @assignment_of(builder, assignment)
  end(given, edit @packages, edit @roster, edit @queue)
}

fn Dispatcher.assignment_of(self, builder: Str, id: Size) -> Assignment fails Refusal {
  if @assignments.get(id) is some(given) and given.builder.id == builder { return given }
  fail :not_assigned(builder, id)
}

// Stops counting an assignment as running. It's harmless to do that twice. This isn't a method,
// since it finishes a change, and the Dispatcher's claims don't hold until it has.
fn end(
  assignment: Assignment,
  edit packages: Map<Name, Package>,
  edit roster: Roster,
  edit queue: Queue,
) {
  proved require packages.has(assignment.package) and roster.knows(assignment.builder)
  proved require queue.is_up_to_date_except(packages, assignment.package)
  proved require queue.exclusions.are_true_except(packages, assignment)
  proved require every other in packages[assignment.package].running {
    other.id != assignment.id or other == assignment
  }

  claim queue.is_up_to_date(packages) and queue.exclusions.are_true(packages)

  // These save each caller's proof a long search.
  claim keeps_evidence(old packages, packages)
  claim every name, now in packages {
    (old packages).get(name) is some(was) and now.differs_only_in_running(was)
  }

  claim every other: Assignment {
    if is_running(old packages, other) and other.id != assignment.id { is_running(packages, other) }
  }

  claim every offer: Offer {
    if roster.is_idle(offer) and not roster.arrivals.has(offer.builder.id) {
      (old roster).is_idle(offer) and not (old roster).arrivals.has(offer.builder.id)
    }
  }

  claim every offer: Offer {
    if (old queue).has_passed_over_except(old packages, offer, assignment.package) {
      queue.has_passed_over(packages, offer)
    }
  }

  claim roster.size() == (old roster).size()
  claim roster.job_of(assignment.builder.id) != assignment.id
  claim every name, now in packages {
    every other in now.running {
      (old packages).get(name) is some(was)
        and was.running.has(other)
        and (name != assignment.package or other.id != assignment.id)
    }
  }

  claim every id: Name {
    roster.job_of(id)
      == if id == assignment.builder.id and (old roster).job_of(id) == assignment.id {
        none
      } else {
        (old roster).job_of(id)
      }
  }

  claim every name: Name {
    baselines_of(packages, name) == baselines_of(old packages, name)
      and is_shelved(packages, name) == is_shelved(old packages, name)
  }

  claim every other: Assignment {
    is_failure(packages, other) == is_failure(old packages, other)
      and cutoff_of(packages, other) == cutoff_of(old packages, other)
  }

  packages[assignment.package].stop(assignment.id)
  roster.release(assignment.builder.id, assignment.id)
  queue.update_for(packages, assignment)
}
