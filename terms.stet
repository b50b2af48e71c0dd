// The terms that the claims on Dispatcher and its calls share. None of this is ever run. A term
// that only one file of calls needs is at the end of that file.

import ./builds { Assignment, Build, Name }
import ./packages { Package }
import ./roster { Roster }
import ./verdicts { disagree }

// ## Results

// Whether every package is still there, with its results, its systems and the owners it requires.
pub spec fn keeps_evidence(before: Map<Name, Package>, after: Map<Name, Package>) -> Bool {
  every name, was in before {
    after.get(name) is some(now)
      and now.required_owners == was.required_owners
      and now.systems == was.systems
      and was.history.builds.is_prefix_of(now.history.builds)
  }
}

pub spec fn adds_no_result(before: Map<Name, Package>, after: Map<Name, Package>) -> Bool {
  every name, now in after {
    if before.get(name) is some(was) {
      now.history.builds == was.history.builds
    } else {
      now.history.builds.is_empty()
    }
  }
}

pub spec fn was_ordered(build: Build, package: Str, assignments: [Assignment]) -> Bool {
  assignments.get(build.assignment) is some(order)
    and order.package == package
    and order.purpose == build.purpose
    and order.builder == build.builder
}

pub spec fn has_result(packages: Map<Name, Package>, assignment: Assignment) -> Bool {
  packages.get(assignment.package) is some(package)
    and any build in package.history.builds { build.assignment == assignment.id }
}

pub spec fn is_confirmed(packages: Map<Name, Package>, name: Str) -> Bool {
  packages.get(name) is some(package) and package.is_confirmed()
}

// ## Assignments

// Whether its package exists, and has a mismatch if it's a follow-up.
pub spec fn is_due(assignment: Assignment, packages: Map<Name, Package>) -> Bool {
  packages.get(assignment.package) is some(package)
    and (assignment.purpose == :independent or disagree(package.history.builds))
}

pub spec fn is_running(packages: Map<Name, Package>, assignment: Assignment) -> Bool {
  packages.get(assignment.package) is some(package) and package.running.has(assignment)
}

// Whether the builder that was busy with this assignment is free, and all others are as they were.
pub spec fn ends_only(before: Roster, after: Roster, assignment: Size?) -> Bool {
  every id: Name {
    after.job_of(id) == if before.job_of(id) == assignment { none } else { before.job_of(id) }
  }
}

// ## Shelving

pub spec fn is_shelved(packages: Map<Name, Package>, name: Str) -> Bool {
  packages.get(name) is some(package) and package.is_shelved
}

// How many of a package's baselines got their first results since it was added or last retried.
pub spec fn baselines_of(packages: Map<Name, Package>, name: Str) -> Int {
  if packages.get(name) is some(package) { package.baselines } else { 0 }
}

// ## Failures

pub spec fn is_failure(packages: Map<Name, Package>, assignment: Assignment) -> Bool {
  packages.get(assignment.package) is some(package) and package.failures.has(assignment)
}

// How many builders had been offered when the assignment was first reported as failed, if it was.
pub spec fn cutoff_of(packages: Map<Name, Package>, assignment: Assignment) -> Size? {
  (try packages.get(assignment.package)).failures.cutoff_of(assignment.id)
}
