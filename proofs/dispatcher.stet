// What `end` needs, and what each of its three statements does. Its callers' proofs start from
// these, which saves each of them a long search.

part of dispatcher

// Whether the assignment is known, and the queue is out of date only by what was recorded for it.
spec fn can_end(
  assignment: Assignment,
  packages: Map<Name, Package>,
  roster: Roster,
  queue: Queue,
) -> Bool {
  packages.has(assignment.package)
    and roster.knows(assignment.builder)
    and queue.is_up_to_date_except(packages, assignment.package)
    and queue.exclusions.are_true_except(packages, assignment)
    and every other in packages[assignment.package].running {
      other.id != assignment.id or other == assignment
    }
}

// Whether the packages are as they were, except that this assignment isn't running.
spec fn stops_only(
  before: Map<Name, Package>,
  after: Map<Name, Package>,
  assignment: Assignment,
) -> Bool {
  keeps_evidence(before, after)
    and (every name, now in after {
      before.get(name) is some(was) and now.differs_only_in_running(was)
    })
    and (every other: Assignment {
      if is_running(before, other) and other.id != assignment.id { is_running(after, other) }
    })
    and (every name, now in after {
      every other in now.running {
        before.get(name) is some(was)
          and was.running.has(other)
          and (name != assignment.package or other.id != assignment.id)
      }
    })
    and (every name: Name {
      baselines_of(after, name) == baselines_of(before, name)
        and is_shelved(after, name) == is_shelved(before, name)
    })
    and every other: Assignment {
      is_failure(after, other) == is_failure(before, other)
        and cutoff_of(after, other) == cutoff_of(before, other)
    }
}

// Whether only a builder that was busy with this assignment was freed, and it counts as an arrival.
spec fn frees_only(before: Roster, after: Roster, assignment: Assignment) -> Bool {
  after.size() == before.size()
    and after.job_of(assignment.builder.id) != assignment.id
    and (every id: Name {
      after.job_of(id)
        == if id == assignment.builder.id and before.job_of(id) == assignment.id {
          none
        } else {
          before.job_of(id)
        }
    })
    and every offer: Offer {
      if after.is_idle(offer) and not after.arrivals.has(offer.builder.id) {
        before.is_idle(offer) and not before.arrivals.has(offer.builder.id)
      }
    }
}

// Whether the queue is up to date again, and knows that this package has changed.
spec fn has_caught_up(
  was: Queue,
  now: Queue,
  before: Map<Name, Package>,
  after: Map<Name, Package>,
  package: Str,
) -> Bool {
  now.is_up_to_date(after) and now.exclusions.are_true(after) and every offer: Offer {
    if was.has_passed_over_except(before, offer, package) { now.has_passed_over(after, offer) }
  }
}
