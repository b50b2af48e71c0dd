// One package's builds, and the work that it still needs.

import ./builds { Assignment, Build, Builder }
import ./verdicts { Quorum, Verdict, judge }

// A package's verdict, and the evidence for it.
pub data Report {
  verdict: Verdict,
  // Whether nothing is running, and there's nothing left to assign.
  is_settled: Bool,
  // Every result, in the order that they came in.
  builds: List<Build>,
  running: List<Assignment>,
  // The assignments that builders couldn't do.
  failed: List<Assignment>,
}

pub type Package {
  pub readonly required_owners: Quorum,
  pub readonly builds: List<Build> = [],
  running: List<Assignment> = [],
  failed: List<Assignment> = [],
}

pub fn Package.new(required_owners: Quorum) -> Package { Package { required_owners } }

pub fn Package.report(self) -> Report {
  Report {
    verdict: judge(@builds, @required_owners),
    is_settled: @running.is_empty() and @owners_wanted() == 0,
    builds: @builds,
    running: @running,
    failed: @failed,
  }
}

// How many more owners should build it. After a mismatch, more agreement would change nothing.
pub fn Package.owners_wanted(self) -> Int {
  :pending(owners) = judge(@builds, @required_owners) else return 0
  awaited = @running.count(assignment => not owners.has(assignment.builder.owner))

  // A late result can bring in an owner who was already replaced.
  max(@required_owners - owners.size - awaited, 0)
}

// Whether an owner has built it, or is building it.
pub fn Package.involves(self, owner: Str) -> Bool {
  @builds.any(build => build.builder.owner == owner)
    or @running.any(assignment => assignment.builder.owner == owner)
}

// A builder that failed would most likely fail again, until its system changes.
pub fn Package.has_failed_on(self, builder: Builder) -> Bool {
  @failed.any(assignment => assignment.builder.is_same_machine(builder))
}

pub fn Package.start(edit self, take assignment: Assignment) { @running.push(assignment) }

pub fn Package.stop(edit self, id: Size) { @running.retain(assignment => assignment.id != id) }

pub fn Package.record(edit self, take build: Build) { @builds.push_unique(build) }

pub fn Package.record_failure(edit self, take assignment: Assignment) {
  @failed.push_unique(assignment)
}

pub fn Package.forget_failures(edit self) { @failed.clear() }
