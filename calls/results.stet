// The calls that say how an assignment ended.

part of dispatcher

// Records the fingerprint that a builder reported, and frees the builder. `builder` should come
// from the connection and not from the message, so that nobody can answer for someone else.
//
// Repeating a report changes nothing. A second fingerprint for the same assignment is a mismatch,
// and a third is refused. A result counts however late it is, even if its assignment was canceled
// or reported as failed.
//
// A package is shelved once ten of its baselines have got their first results since it was added or
// last retried.
export fn Dispatcher.finish(edit self, builder: Str, assignment: Size, fingerprint: Fingerprint)
    fails Refusal {
  claim succeeds
    == ((old @assignments).get(assignment) is some(order)
      and order.builder.id == builder
      and not is_third_fingerprint(old @packages, order, fingerprint))
  claim if fails { identical(self, old self) } else { ends_only(old @roster, @roster, assignment) }

  // The result is recorded, for the builder and the environment that were assigned, and no other
  // is.
  claim if succeeds and (old @assignments).get(assignment) is some(order) {
    spec reported = Build {
      assignment,
      purpose: order.purpose,
      builder: order.builder,
      fingerprint,
    }

    adds_only(old @packages, @packages, order.package, reported)
      and counts_baseline(old @packages, @packages, order)
  }

  // It takes back this assignment's failure, and no other.
  claim every other: Assignment {
    is_failure(@packages, other)
      == (is_failure(old @packages, other) and (fails or other.id != assignment))
  }

  given = @assignment_of(builder, assignment)
  build = Build { assignment, purpose: given.purpose, builder: given.builder, fingerprint }
  if not @packages[given.package].has_room_for(build) {
    fail :too_many_fingerprints(builder, assignment)
  }

  @record_result(given, build)
  @extend_stint_after_result(given.package, given.builder.id)
}

// Records that a builder couldn't do its assignment, and frees it. It isn't given that package
// again until its system changes, or you call `retry`. Nor is any builder of that owner's that's
// first offered from now on, while it has that system. A failure is no evidence of a mismatch.
//
// It counts only while the assignment has no result. Repeating a report changes nothing, even after
// a `retry`.
export fn Dispatcher.fail_build(edit self, builder: Str, assignment: Size) fails Refusal {
  claim succeeds == ((old @assignments).get(assignment)?.builder.id == builder)
  claim if fails { identical(self, old self) } else { ends_only(old @roster, @roster, assignment) }

  // Only an assignment's first report counts, and only if it has no result.
  claim if succeeds and (old @assignments).get(assignment) is some(order) {
    spec counts = cutoff_of(old @packages, order) is none and not has_result(old @packages, order)
    every other: Assignment {
      is_failure(@packages, other)
        == (is_failure(old @packages, other) or other == order and counts)
    }
  }

  claim every order in @assignments {
    spec was = cutoff_of(old @packages, order)
    cutoff_of(@packages, order)
      == if was is none and succeeds and order.id == assignment {
        some(@roster.size())
      } else {
        was
      }
  }

  given = @assignment_of(builder, assignment)
  @packages[given.package].record_failure(given, cutoff: @roster.size())
  prove every name, now in @packages {
    (old @packages).get(name) is some(before) and now.differs_only_in_failures(before)
  }

  end(given, edit @packages, edit @roster, edit @queue)
  prove adds_no_result(old @packages, @packages)
  prove every id: Name { @roster.owner_of(id) == (old @roster).owner_of(id) }
}

// Stops waiting for an assignment, and frees its builder. The work goes back in line for anyone,
// including that builder, so use `withdraw_builder` for one that has stopped answering.
export fn Dispatcher.cancel(edit self, builder: Str, assignment: Size) fails Refusal {
  claim succeeds == ((old @assignments).get(assignment)?.builder.id == builder)
  claim if fails { identical(self, old self) } else { ends_only(old @roster, @roster, assignment) }

  given = @assignment_of(builder, assignment)
  end(given, edit @packages, edit @roster, edit @queue)
}

fn Dispatcher.assignment_of(self, builder: Str, id: Size) -> Assignment fails Refusal {
  if @assignments.get(id) is some(given) and given.builder.id == builder { return given }
  fail :not_assigned(builder, id)
}

fn Dispatcher.record_result(edit self, given: Assignment, build: Build) {
  proved require @assignments.get(given.id) == given and @packages.has(given.package)
  proved require build.assignment == given.id and was_ordered(build, given.package, @assignments)
  proved require @packages[given.package].has_room_for(build)
  claim ends_only(old @roster, @roster, given.id)
  claim adds_only(old @packages, @packages, given.package, build)
  claim counts_baseline(old @packages, @packages, given)
  claim every other: Assignment {
    is_failure(@packages, other) == (is_failure(old @packages, other) and other.id != given.id)
  }

  prove every id: Name {
    if @roster.job_of(id) == given.id { id == given.builder.id }
  }

  if given.purpose != :independent and @packages[given.package].running.has(given) {
    @fresh_follow_ups.push(given)
  }

  spec was = @packages[given.package]
  @packages[given.package].record(build, given, @distrusted)
  prove every who: Builder {
    if was.failures.has_own_bar(who) and not who.is_same_machine(given.builder) {
      @packages[given.package].failures.has_own_bar(who)
    }
  }

  prove every name, now in @packages {
    (old @packages).get(name) is some(before) and now.running == before.running
  }

  prove keeps_evidence(old @packages, @packages)
  prove every other: Assignment {
    cutoff_of(@packages, other) == cutoff_of(old @packages, other)
  }

  prove counts_baseline(old @packages, @packages, given)
  prove every other: Assignment {
    is_failure(@packages, other) == (is_failure(old @packages, other) and other.id != given.id)
  }

  end(given, edit @packages, edit @roster, edit @queue)
}

// Stops counting an assignment as running, frees its builder, and brings the queue up to date with
// whatever has just been recorded for it. It's harmless to do that twice. This isn't a method,
// since it finishes a change, and the Dispatcher's claims don't hold until it has.
fn end(
  assignment: Assignment,
  edit packages: Map<Name, Package>,
  edit roster: Roster,
  edit queue: Queue,
) {
  proved require can_end(assignment, packages, roster, queue)
  claim stops_only(old packages, packages, assignment)
  claim frees_only(old roster, roster, assignment)
  claim has_caught_up(old queue, queue, old packages, packages, assignment.package)

  packages[assignment.package].stop(assignment.id)
  roster.release(assignment.builder.id, assignment.id)
  queue.update_for(packages, assignment)
}

// Whether this package has this result, and no other result was added.
spec fn adds_only(
  before: Map<Name, Package>,
  after: Map<Name, Package>,
  to: Str,
  build: Build,
) -> Bool {
  (after.get(to) is some(package) and package.history.builds.has(build))
    and every name, now in after {
      before.get(name) is some(was)
        and (now.history.builds == was.history.builds
          or name == to and now.history.builds == was.history.builds + [build])
    }
}

// Whether this result counts if it's a baseline's first, and shelves its package if it's the tenth.
spec fn counts_baseline(
  before: Map<Name, Package>,
  after: Map<Name, Package>,
  order: Assignment,
) -> Bool {
  opaque
  counts = order.purpose == :baseline and not has_result(before, order)
  every name: Name {
    baselines_of(after, name)
        == baselines_of(before, name) + (if counts and name == order.package { 1 } else { 0 })
      and is_shelved(after, name) == (is_shelved(before, name) or baselines_of(after, name) >= 10)
  }
}

// Whether the assignment has two results already, and this fingerprint is neither of theirs.
spec fn is_third_fingerprint(
  packages: Map<Name, Package>,
  assignment: Assignment,
  fingerprint: Fingerprint,
) -> Bool {
  packages.get(assignment.package) is some(package)
    and package.history.builds.count(build => build.assignment == assignment.id) == 2
    and every build in package.history.builds {
      build.assignment != assignment.id or build.fingerprint != fingerprint
    }
}
