// One package's builds, and the work that it still needs.

import ./builds { Assignment, Build, Builder, Fingerprint }
import ./verdicts { Quorum, Verdict, judge }

// A package's verdict, and the evidence for it.
pub data Report {
  verdict: Verdict,
  // Whether nothing is running, and there's nothing left to assign.
  is_settled: Bool,
  // Every result, in the order that they came in.
  builds: List<Build>,
  running: List<Assignment>,
}

pub type Package {
  pub readonly required_owners: Quorum,
  pub readonly builds: List<Build> = [],
  running: List<Assignment> = [],
}

pub fn Package.new(required_owners: Quorum) -> Package { Package { required_owners } }

pub fn Package.report(self) -> Report {
  Report {
    verdict: judge(@builds, @required_owners),
    is_settled: @running.is_empty() and @owners_wanted() == 0,
    builds: @builds,
    running: @running,
  }
}

// How many more owners should build it. After a mismatch, more agreement would change nothing.
pub fn Package.owners_wanted(self) -> Int {
  :pending(owners) = judge(@builds, @required_owners) else return 0
  awaited = @running.count(assignment => not owners.has(assignment.builder.owner))
  @required_owners - owners.size - awaited
}

// Whether an owner has built it, or is building it.
pub fn Package.involves(self, owner: Str) -> Bool {
  @builds.any(build => build.builder.owner == owner)
    or @running.any(assignment => assignment.builder.owner == owner)
}

pub fn Package.start(edit self, take assignment: Assignment) { @running.push(assignment) }

pub fn Package.finish(edit self, assignment: Assignment, take fingerprint: Fingerprint) {
  @running.retain(each_one => each_one.id != assignment.id)
  @builds.push_unique(Build { assignment: assignment.id, builder: assignment.builder, fingerprint })
}
