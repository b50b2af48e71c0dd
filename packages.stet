// One package's builds, and the work that it still needs.

import ./builds {
  Assignment, Build, Builder, Fixed, Fleet, Name, Offer, Systems, have_distinct_builders,
}
import ./failures { Failures }
import ./findings { Circumstance }
import ./history { History }
import ./investigation {
  Step, has_follow_up_for, has_open, is_follow_up, is_investigating, next_follow_up, remaining_gaps,
}
import ./verdicts { Quorum, Verdict, disagree, first_mismatch, judge, trusted_owners }

// A package's verdict, and the evidence for it.
pub data Report {
  verdict: Verdict,
  // Whether nothing is running, and there's nothing left to assign.
  is_settled: Bool,
  is_shelved: Bool,
  // The list that it was added with, or none if any system will do.
  systems: Systems?,
  // What was a gap in every finished series of some open investigation, in the order path, locale,
  // date. It says what a volunteer has to be able to set.
  gaps: List<Circumstance>,
  // Every result, in the order that they came in.
  builds: List<Build>,
  running: List<Assignment>,
  // The assignments that have no result, and were first reported as failed since the last `retry`.
  failed: List<Assignment>,
}

// Each machine that starts an investigation again makes a baseline. If none lasts for a whole
// series, that would go on forever, ahead of every other package.
const max_baselines = 10

// The work that could be assigned now.
pub type Need = nothing | owners(Int) | follow_up

pub type Package {
  pub readonly required_owners: Quorum,
  pub readonly systems: Systems?,
  pub readonly history: History = History {},
  pub readonly running: List<Assignment> = [],
  pub readonly failures: Failures = Failures(),
  // How many of its baselines got their first results since the last retry.
  pub readonly baselines: Size = 0,
  pub readonly is_shelved: Bool = false,
}
  claim @baselines <= @history.builds.size and (@is_shelved or @baselines < max_baselines)
  claim have_distinct_builders(@running)
  // No volunteer can make a package grow by more than two results for each assignment.
  claim every id: Size { @history.builds.count(build => build.assignment == id) <= 2 }
  // A report that's repeated doesn't use up one of those two.
  claim every i in 0..@history.builds.size {
    every j in 0..i { @history.builds[i] != @history.builds[j] }
  }

pub fn Package.new(required_owners: Quorum, take systems: Systems?) -> Package {
  Package { required_owners, systems }
}

pub fn Package.report(self) -> Report {
  claim every assignment: Assignment { result.failed.has(assignment) == @failures.has(assignment) }

  Report {
    verdict: judge(@history.builds, @required_owners, @history.distrusted_here),
    is_settled: @running.is_empty() and @need() is :nothing,
    is_shelved: @is_shelved,
    systems: @systems,
    gaps: remaining_gaps(@history),
    builds: @history.builds,
    running: @running,
    failed: @failures.list().sorted_by(assignment => assignment.id),
  }
}

pub fn Package.is_confirmed(self) -> Bool {
  first_mismatch(@history.builds) is none
    and trusted_owners(@history.builds, @history.distrusted_here).size >= @required_owners
}

// How many more owners are required than the trusted ones who have built it or are building it.
pub spec fn Package.missing_owners(self) -> Int {
  owners = trusted_owners(@history.builds, @history.distrusted_here)
  @required_owners
    - owners.size
    - @running.count(assignment => not owners.has(assignment.builder.owner))
}

// Whether it has work that this builder may be given.
pub spec fn Package.wants(self, offer: Offer) -> Bool {
  opaque
  not @is_shelved
    and @suits(offer)
    and if disagree(@history.builds) {
      is_investigating(@history)
        and has_follow_up_for(@history, offer)
        and every assignment in @running { assignment.purpose == :independent }
    } else {
      @missing_owners() > 0 and not @involves(offer.builder.owner)
    }
}

pub fn Package.need(self) -> Need {
  // Only another follow-up holds one back. A slow independent build doesn't.
  claim (result is :follow_up)
    == (not @is_shelved
      and disagree(@history.builds)
      and has_open(@history)
      and every assignment in @running { assignment.purpose == :independent })
  claim (result is :owners(_))
    == (not @is_shelved and not disagree(@history.builds) and @missing_owners() > 0)
  claim if result is :owners(count) { count == @missing_owners() }

  if @is_shelved { return :nothing }

  if first_mismatch(@history.builds) is not none {
    // Each follow-up depends on the one before.
    if @running.any(assignment => assignment.purpose != :independent) { return :nothing }
    return if is_investigating(@history) { :follow_up } else { :nothing }
  }

  owners = trusted_owners(@history.builds, @history.distrusted_here)
  awaited = @running.count(assignment => not owners.has(assignment.builder.owner))
  missing = @required_owners - owners.size - awaited
  if missing > 0 { :owners(missing) } else { :nothing }
}

// Returns its next follow-up, unless none of these builders may be given one.
pub fn Package.follow_up_for(self, offers: [read Offer]) -> Step? {
  proved require @need() is :follow_up
  claim (result is none) == every offer in offers { not @wants(offer) }
  claim if result is some(step) {
    is_follow_up(step.purpose, step.builder, step.fixed, @history.builds)
      and any offer in offers { @suits(offer) and step.is_for(offer.builder, offer.fixed) }
  }

  next_follow_up(@history, offers.filter(offer => @suits(offer)))
}

// Whether it's the right kind of build: an independent one by a new owner until two differ, and
// after that a baseline, or a follow-up that varies one circumstance of a finished build.
pub spec fn Package.allows(self, assignment: Assignment) -> Bool {
  Assignment { purpose, builder, fixed, .. } = assignment
  not @is_shelved
    and @is_for(builder.environment.system)
    and if disagree(@history.builds) {
      is_follow_up(purpose, builder, fixed, @history.builds)
    } else {
      purpose == :independent and not @involves(builder.owner)
    }
}

// Whether an owner has built it, or is building it.
pub fn Package.involves(self, owner: Str) -> Bool {
  @history.builds.any(build => build.builder.owner == owner)
    or @running.any(assignment => assignment.builder.owner == owner)
}

// Whether it's for this builder's system, and the builder isn't barred from it.
pub fn Package.suits(self, offer: Offer) -> Bool {
  @is_for(offer.builder.environment.system)
    and not @failures.has_own_bar(offer.builder)
    and not @failures.has_shared_bar(offer)
}

pub fn Package.is_for(self, system: Text) -> Bool {
  if @systems is some(systems) { systems.has(system) } else { true }
}

pub spec fn Package.differs_only_in_running(self, was: Package) -> Bool {
  identical(self, Package { ..was, running: @running })
}

pub spec fn Package.differs_only_in_failures(self, was: Package) -> Bool {
  identical(self, Package { ..was, failures: @failures })
}

pub spec fn Package.differs_only_in_distrusted(self, was: Package) -> Bool {
  distrusted_here = @history.distrusted_here
  identical(self, Package { ..was, history: History { ..was.history, distrusted_here } })
}

// Whether this owner is now among the distrusted if they're involved, and nobody else was added.
pub spec fn Package.has_distrusted(self, was: Package, owner: Str) -> Bool {
  every other: Name {
    @history.distrusted_here.has(other)
      == (was.history.distrusted_here.has(other) or other == owner and was.involves(owner))
  }
}

// Whether it's as it was, except that these assignments are running too.
pub spec fn Package.is_running_too(self, was: Package, assignments: [Assignment]) -> Bool {
  @running == was.running + assignments and @differs_only_in_running(was)
}

pub fn Package.start(edit self, take assignment: Assignment) {
  proved require every other in @running { other.builder.id != assignment.builder.id }

  @running.push(assignment)
}

pub fn Package.stop(edit self, id: Size) { @running.retain(assignment => assignment.id != id) }

// Two fingerprints for one assignment already show that the package is unrepeatable.
pub fn Package.has_room_for(self, build: Build) -> Bool {
  @history.builds.has(build)
    or @history.builds.count(other => other.assignment == build.assignment) < 2
}

// `given` is the build's assignment, and `distrusted` is every owner who's distrusted by now. An
// assignment that has a result isn't a failure, whichever was reported first.
pub fn Package.record(edit self, build: Build, given: Assignment, distrusted: Set<Name>) {
  proved require @has_room_for(build) and @history.agrees_with(distrusted)
  claim @history.agrees_with(distrusted)
  claim @history.builds
    == if (old @history.builds).has(build) {
      old @history.builds
    } else {
      old @history.builds + [build]
    }

  claim identical(self, Package {
    ..old self,
    history: @history,
    failures: @failures,
    baselines: @baselines,
    is_shelved: @is_shelved,
  })

  claim every assignment: Assignment {
    @failures.has(assignment) == ((old @failures).has(assignment) and assignment != given)
  }

  claim every id: Size { @failures.cutoff_of(id) == (old @failures).cutoff_of(id) }
  claim every fleet: Fleet {
    fleet == given.builder.fleet()
      or @failures.fleet_cutoff(fleet) == (old @failures).fleet_cutoff(fleet)
  }

  spec counts = build.purpose == :baseline and not (old @history).has_result(build.assignment)
  claim @baselines == old @baselines + (if counts { 1 } else { 0 })
  claim @is_shelved == (old @is_shelved or @baselines >= max_baselines)

  @failures.take_back(given)
  if @history.builds.has(build) { return }

  is_new_baseline = build.purpose == :baseline and not @history.has_result(build.assignment)
  @history.add(build, given.fixed, distrusted)
  if is_new_baseline { @count_baseline() }
}

// Counts a baseline that has got its first result, and shelves the package if it's the tenth.
fn Package.count_baseline(edit self) {
  proved require @baselines < @history.builds.size

  @baselines += 1
  if @baselines >= max_baselines { @is_shelved = true }
}

pub fn Package.extend_stint(edit self, offer: Offer) {
  claim identical(self, Package {
    ..old self,
    history: History { ..old @history, stints: @history.stints },
  })

  @history.extend_stint(offer.builder, offer.fixed)
}

// `cutoff` is how many builders have been offered so far.
pub fn Package.record_failure(edit self, assignment: Assignment, cutoff: Size) {
  claim @differs_only_in_failures(old self)
  claim @failures.has_recorded(
    old @failures,
    assignment,
    cutoff,
    @history.has_result(assignment.id),
  )

  @failures.record(assignment, cutoff, has_result: @history.has_result(assignment.id))
}

pub fn Package.distrust(edit self, owner: Name) { @history.distrusted_here.add(owner) }

pub fn Package.shelve(edit self) { @is_shelved = true }

pub fn Package.retry(edit self) {
  @is_shelved = false
  @baselines = 0
  @failures.take_back_all()
}
