// One package's builds, and the work that it still needs.

import ./builds {
  Assignment, Build, Builder, Fixed, Fleet, Name, Offer, Systems, have_distinct_builders,
}
import ./findings { Circumstance }
import ./investigation {
  Step, Stint, Stints, has_follow_up_for, has_open, is_follow_up, is_investigating, next_follow_up,
  remaining_gaps,
}
import ./verdicts { Quorum, Verdict, covers, disagree, first_mismatch, judge, trusted_owners }

// A package's verdict, and the evidence for it.
pub data Report {
  verdict: Verdict,
  // Whether nothing is running, and there's nothing left to assign.
  is_settled: Bool,
  is_shelved: Bool,
  // The list that it was added with, or none if any system will do.
  systems: Systems?,
  // What was a gap in every finished series of some open investigation, in the order path, locale,
  // date. It says what a volunteer has to be able to set.
  gaps: List<Circumstance>,
  // Every result, in the order that they came in.
  builds: List<Build>,
  running: List<Assignment>,
  // The assignments that have no result, and were first reported as failed since the last `retry`.
  failed: List<Assignment>,
}

// Each machine that starts an investigation again makes a baseline. If none lasts for a whole
// series, that would go on forever, ahead of every other package.
const max_baselines = 10

// The work that could be assigned now.
pub type Need = nothing | owners(Int) | follow_up

pub type Package {
  pub readonly required_owners: Quorum,
  pub readonly systems: Systems?,
  pub readonly builds: List<Build> = [],
  // The owners of its builds who are distrusted.
  pub readonly distrusted: Set<Name> = Set(),
  pub readonly stints: Stints = Map(),
  pub readonly running: List<Assignment> = [],
  // By builder, since a broken package may fail on all of them, and each dispatch asks about each.
  failed: Map<Name, List<Assignment>> = Map(),
  // The ids of the assignments that were ever reported as failed, so that each counts only once.
  // Each has its cutoff, which is the number of the first builder that's new since that report.
  pub readonly ever_failed: Map<Size, Size> = Map(),
  // The lowest cutoff among each fleet's failures.
  pub readonly cutoffs: Map<Fleet, Size> = Map(),
  // How many of its baselines got their first results since the last retry.
  pub readonly baselines: Size = 0,
  pub readonly is_shelved: Bool = false,
}
  claim @baselines <= @builds.size and (@is_shelved or @baselines < max_baselines)
  claim have_distinct_builders(@running)
  // No volunteer can make a package grow by more than two results for each assignment.
  claim every id: Size { @builds.count(build => build.assignment == id) <= 2 }
  // A report that's repeated doesn't use up one of those two.
  claim every i in 0..@builds.size {
    every j in 0..i { @builds[i] != @builds[j] }
  }
  claim every id, assignments in @failed {
    every assignment in assignments {
      assignment.builder.id == id and @ever_failed.has(assignment.id)
    }
  }
  claim are_lowest(@cutoffs, @failed, @ever_failed)

// Whether `cutoffs` bars just the builders that are new since a failure in their fleets.
spec fn are_lowest(
  cutoffs: Map<Fleet, Size>,
  failed: Map<Name, List<Assignment>>,
  ever_failed: Map<Size, Size>,
) -> Bool {
  opaque
  every fleet: Fleet, number: Size {
    (cutoffs.get(fleet) is some(lowest) and lowest <= number)
      == is_new_since_failure(fleet, number, failed, ever_failed)
  }
}

spec fn is_new_since_failure(
  fleet: Fleet,
  number: Size,
  failed: Map<Name, List<Assignment>>,
  ever_failed: Map<Size, Size>,
) -> Bool {
  any failure: Assignment {
    failed.get(failure.builder.id) is some(assignments)
      and assignments.has(failure)
      and failure.builder.fleet() == fleet
      and ever_failed.get(failure.id) is some(cutoff)
      and cutoff <= number
  }
}

pub fn Package.new(required_owners: Quorum, take systems: Systems?) -> Package {
  Package { required_owners, systems }
}

pub fn Package.report(self) -> Report {
  claim every assignment: Assignment { result.failed.has(assignment) == @has_failure(assignment) }

  Report {
    verdict: judge(@builds, @required_owners, @distrusted),
    is_settled: @running.is_empty() and @need() is :nothing,
    is_shelved: @is_shelved,
    systems: @systems,
    gaps: remaining_gaps(@builds, @stints, @distrusted),
    builds: @builds,
    running: @running,
    failed: @failures().sorted_by(assignment => assignment.id),
  }
}

pub fn Package.failures(self) -> List<Assignment> {
  claim every assignment: Assignment { result.has(assignment) == @has_failure(assignment) }

  @failed.values().flat_map(assignments => assignments)
}

pub fn Package.is_confirmed(self) -> Bool {
  first_mismatch(@builds) is none and trusted_owners(@builds, @distrusted).size >= @required_owners
}

// How many more owners are required than the trusted ones who have built it or are building it.
pub spec fn Package.missing_owners(self) -> Int {
  owners = trusted_owners(@builds, @distrusted)
  @required_owners
    - owners.size
    - @running.count(assignment => not owners.has(assignment.builder.owner))
}

// Whether it has work that this builder may be given.
pub spec fn Package.wants(self, offer: Offer) -> Bool {
  opaque
  not @is_shelved
    and @suits(offer)
    and if disagree(@builds) {
      is_investigating(@builds, @stints, @distrusted)
        and has_follow_up_for(@builds, @stints, @distrusted, offer)
        and every assignment in @running { assignment.purpose == :independent }
    } else {
      @missing_owners() > 0 and not @involves(offer.builder.owner)
    }
}

pub fn Package.need(self) -> Need {
  // Only another follow-up holds one back. A slow independent build doesn't.
  claim (result is :follow_up)
    == (not @is_shelved
      and disagree(@builds)
      and has_open(@builds, @stints, @distrusted)
      and every assignment in @running { assignment.purpose == :independent })
  claim (result is :owners(_))
    == (not @is_shelved and not disagree(@builds) and @missing_owners() > 0)
  claim if result is :owners(count) { count == @missing_owners() }

  if @is_shelved { return :nothing }

  if first_mismatch(@builds) is not none {
    // Each follow-up depends on the one before.
    if @running.any(assignment => assignment.purpose != :independent) { return :nothing }
    return if is_investigating(@builds, @stints, @distrusted) { :follow_up } else { :nothing }
  }

  owners = trusted_owners(@builds, @distrusted)
  awaited = @running.count(assignment => not owners.has(assignment.builder.owner))
  missing = @required_owners - owners.size - awaited
  if missing > 0 { :owners(missing) } else { :nothing }
}

// Returns its next follow-up, unless none of these builders may be given one.
pub fn Package.follow_up_for(self, offers: [read Offer]) -> Step? {
  proved require @need() is :follow_up
  claim (result is none) == every offer in offers { not @wants(offer) }
  claim if result is some(step) {
    is_follow_up(step.purpose, step.builder, step.fixed, @builds)
      and any offer in offers { @suits(offer) and step.is_for(offer.builder, offer.fixed) }
  }

  next_follow_up(@builds, @stints, @distrusted, offers.filter(offer => @suits(offer)))
}

// Whether it's the right kind of build: an independent one by a new owner until two differ, and
// after that a baseline, or a follow-up that varies one circumstance of a finished build.
pub spec fn Package.allows(self, assignment: Assignment) -> Bool {
  Assignment { purpose, builder, fixed, .. } = assignment
  not @is_shelved
    and @is_for(builder.environment.system)
    and if disagree(@builds) {
      is_follow_up(purpose, builder, fixed, @builds)
    } else {
      purpose == :independent and not @involves(builder.owner)
    }
}

pub fn Package.was_built_twice_by(self, id: Str) -> Bool {
  @builds.count(build => build.builder.id == id) >= 2
}

// Whether an owner has built it, or is building it.
pub fn Package.involves(self, owner: Str) -> Bool {
  @builds.any(build => build.builder.owner == owner)
    or @running.any(assignment => assignment.builder.owner == owner)
}

// Whether it's for this builder's system, and the builder isn't barred from it.
pub fn Package.suits(self, offer: Offer) -> Bool {
  @is_for(offer.builder.environment.system)
    and not @has_failed_on(offer.builder)
    and not @has_failed_before(offer)
}

pub fn Package.is_for(self, system: Text) -> Bool {
  if @systems is some(systems) { systems.has(system) } else { true }
}

// Whether the assignment stands as a failure.
pub spec fn Package.has_failure(self, assignment: Assignment) -> Bool {
  @failed.get(assignment.builder.id) is some(assignments) and assignments.has(assignment)
}

// A builder that failed would most likely fail again, until its system changes.
pub fn Package.has_failed_on(self, builder: Builder) -> Bool {
  claim result == any assignment: Assignment {
    @has_failure(assignment) and assignment.builder.is_same_machine(builder)
  }

  assignments = @failed.get(builder.id) else return false
  assignments.any(assignment => assignment.builder.is_same_machine(builder))
}

// A builder that's new since a failure in its fleet may be the same machine with another id.
pub fn Package.has_failed_before(self, offer: Offer) -> Bool {
  claim result == any failure: Assignment {
    @has_failure(failure)
      and failure.builder.owner == offer.builder.owner
      and failure.builder.environment.system == offer.builder.environment.system
      and @ever_failed.get(failure.id) is some(cutoff)
      and cutoff <= offer.number
  }

  @cutoffs.get(offer.builder.fleet()) is some(cutoff) and cutoff <= offer.number
}

pub spec fn Package.differs_only_in_running(self, was: Package) -> Bool {
  identical(self, Package { ..was, running: @running })
}

pub spec fn Package.differs_only_in_distrusted(self, was: Package) -> Bool {
  identical(self, Package { ..was, distrusted: @distrusted })
}

// Whether this owner is now among the distrusted if they're involved, and nobody else was added.
pub spec fn Package.has_distrusted(self, was: Package, owner: Str) -> Bool {
  every other: Name {
    @distrusted.has(other) == (was.distrusted.has(other) or other == owner and was.involves(owner))
  }
}

// Whether it's as it was, except that these assignments are running too.
pub spec fn Package.is_running_too(self, was: Package, assignments: [Assignment]) -> Bool {
  @running == was.running + assignments and @differs_only_in_running(was)
}

pub fn Package.start(edit self, take assignment: Assignment) {
  proved require every other in @running { other.builder.id != assignment.builder.id }

  @running.push(assignment)
}

pub fn Package.stop(edit self, id: Size) { @running.retain(assignment => assignment.id != id) }

fn Package.has_result(self, id: Size) -> Bool { @builds.any(build => build.assignment == id) }

// Two fingerprints for one assignment already show that the package is unrepeatable.
pub fn Package.has_room_for(self, build: Build) -> Bool {
  @builds.has(build) or @builds.count(other => other.assignment == build.assignment) < 2
}

// `given` is the build's assignment, and `distrusted` is every owner who's distrusted by now. An
// assignment that has a result isn't a failure, whichever was reported first.
pub fn Package.record(edit self, build: Build, given: Assignment, distrusted: Set<Name>) {
  proved require @has_room_for(build) and covers(@distrusted, distrusted, @builds)
  claim covers(@distrusted, distrusted, @builds)
  claim @builds == if (old @builds).has(build) { old @builds } else { old @builds + [build] }
  claim identical(self, Package {
    ..old self,
    builds: @builds,
    distrusted: @distrusted,
    stints: @stints,
    failed: @failed,
    cutoffs: @cutoffs,
    baselines: @baselines,
    is_shelved: @is_shelved,
  })

  claim every assignment: Assignment {
    @has_failure(assignment) == ((old self).has_failure(assignment) and assignment != given)
  }

  claim every fleet: Fleet {
    fleet == given.builder.fleet() or @cutoffs.get(fleet) == (old @cutoffs).get(fleet)
  }

  spec counts = build.purpose == :baseline and not (old self).has_result(build.assignment)
  claim @baselines == old @baselines + (if counts { 1 } else { 0 })
  claim @is_shelved == (old @is_shelved or @baselines >= max_baselines)

  if @ever_failed.has(given.id) { @take_back_failure(given) }

  if @builds.has(build) { return }
  if build.purpose == :baseline and not @has_result(build.assignment) {
    @baselines += 1
    if @baselines >= max_baselines { @is_shelved = true }
  }

  @builds.push(build)
  if distrusted.has(build.builder.owner) { @distrust(build.builder.owner) }
  @extend_stint(build.builder, given.fixed)
}

fn Package.take_back_failure(edit self, given: Assignment) {
  claim identical(self, Package { ..old self, failed: @failed, cutoffs: @cutoffs })
  claim every other: Assignment {
    @has_failure(other) == ((old self).has_failure(other) and other != given)
  }

  claim every fleet: Fleet {
    fleet == given.builder.fleet() or @cutoffs.get(fleet) == (old @cutoffs).get(fleet)
  }

  edit assignments = @failed.get(given.builder.id) else return
  assignments.retain(other => other != given)

  fleet = given.builder.fleet()
  match lowest_cutoff(fleet, @failed, @ever_failed) {
    some(lowest) => @cutoffs[fleet] = lowest
    none => _ = @cutoffs.swap_remove(fleet)
  }
}

fn lowest_cutoff(
  fleet: Fleet,
  failed: Map<Name, List<Assignment>>,
  ever_failed: Map<Size, Size>,
) -> Size? {
  proved require every id, assignments in failed {
    every assignment in assignments {
      assignment.builder.id == id and ever_failed.has(assignment.id)
    }
  }

  claim every number: Size {
    (result is some(lowest) and lowest <= number)
      == is_new_since_failure(fleet, number, failed, ever_failed)
  }

  failures = failed.values().flat_map(assignments => assignments)
  prove every failure: Assignment {
    failures.has(failure)
      == (failed.get(failure.builder.id) is some(assignments) and assignments.has(failure))
  }

  in_fleet = failures.filter(failure => failure.builder.fleet() == fleet)
  ever_failed[(try in_fleet.min_by(failure => ever_failed[failure.id])).id]
}

// Lets all the builds so far count for this builder's series, with what it has fixed.
pub fn Package.extend_stint(edit self, builder: Builder, fixed: Fixed) {
  claim identical(self, Package { ..old self, stints: @stints })

  if fixed.count() == 0 { return }

  // No series can be finished before its baseline is repeated.
  first = @builds.first() else return
  start = builder.nearest(first.builder.environment, fixed)
  if @builds.count(build => build.builder == start) < 2 { return }
  @stints[Stint { builder: start, fixed }] = @builds.size
}

// `cutoff` is how many builders have been offered so far.
pub fn Package.record_failure(edit self, assignment: Assignment, cutoff: Size) {
  spec counts =
    not (old @ever_failed).has(assignment.id) and not (old self).has_result(assignment.id)
  claim identical(self, Package {
    ..old self,
    failed: @failed,
    ever_failed: @ever_failed,
    cutoffs: @cutoffs,
  })

  claim every other: Assignment {
    @has_failure(other) == ((old self).has_failure(other) or other == assignment and counts)
  }

  claim every id: Size {
    @ever_failed.get(id)
      == if id == assignment.id and not (old @ever_failed).has(id) {
        some(cutoff)
      } else {
        (old @ever_failed).get(id)
      }
  }

  claim every offer: Offer {
    if (old self).has_failed_before(offer) { @has_failed_before(offer) }
  }

  if @ever_failed.has(assignment.id) { return }
  @ever_failed[assignment.id] = cutoff
  if @has_result(assignment.id) { return }

  edit lowest = @cutoffs.get_or_insert(assignment.builder.fleet(), cutoff)
  lowest = min(lowest, cutoff)
  @failed.get_or_insert(assignment.builder.id, []).push(assignment)
}

pub fn Package.distrust(edit self, owner: Name) { @distrusted.add(owner) }

pub fn Package.shelve(edit self) { @is_shelved = true }

pub fn Package.retry(edit self) {
  @is_shelved = false
  @baselines = 0
  @failed.clear()
  @cutoffs.clear()
}
