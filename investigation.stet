// Chooses the follow-up builds for a mismatch.
//
// One machine builds with the path, locale and date of the first of two differing builds, and then
// does so again. Then it moves to the second build's values one at a time, keeping each change.
// That leaves a chain of builds between the two, in which neighbors differ in at most one
// circumstance. The ends of the chain differ, so some neighbors have to, even if the cause takes
// two changes together. Changing each value from the baseline alone would miss such a cause.
//
// Those builds are the machine's series. It keeps its own value for a circumstance that it has
// fixed, which can leave a gap between its chain and the two builds.

import ./builds { Build, Builder, Environment, Fingerprint, Fixed, Offer, Pair, Purpose }
import ./findings { Circumstance, find_evidence, is_isolated, isolates }

part proofs/investigation

// A follow-up build. `builder` has the environment to use.
pub data Step { purpose: Purpose, builder: Builder, fixed: Fixed }

// The step with the fewest gaps ranks highest, and among those the one that's furthest along.
pub fn Step.rank(self, mismatch: Pair) -> (Int, Int) {
  gaps = Offer { builder: @builder, fixed: @fixed }.gaps(mismatch)
  (-gaps.count(), Int(@purpose))
}

// Returns the earliest mismatch that no machine has finished investigating. Each fingerprint that
// an independent build reported is set against the package's first.
pub fn open_mismatch(builds: [Build]) -> Pair? {
  claim if result is some(pair) { builds.has(pair.first) }

  claim (result is none)
    == (is_isolated(builds, none) or every at in 0..builds.size { not is_open(builds, at) })

  // Any builder with nothing fixed can take it on.
  claim if result is some(pair) {
    every builder: Builder { not has_walked(builds, pair, builder, Fixed {}) }
  }

  // Varying a circumstance shows nothing if the result changes by itself.
  if find_evidence(builds, none) is not none { return none }

  first = try builds.first()
  tally = Tally(builds)

  // Only a machine that has repeated a build can have finished a chain.
  repeats = builds.filter(build => tally.times(build.builder) >= 2)
  var seen = Set.of([first.fingerprint])
  for at, second in builds {
    invariant every before in 0..at { not is_open(builds, before) }
    invariant every fingerprint: Fingerprint {
      seen.has(fingerprint)
        == (fingerprint == first.fingerprint or is_reported(builds[..at], fingerprint))
    }

    if second.purpose != :independent or seen.has(second.fingerprint) { continue }
    seen.add(second.fingerprint)
    mismatch = Pair { first, second }
    if repeats.all(build => tally.next_step(mismatch, build.builder, Fixed {}) is not none) {
      prove every builder: Builder { not has_walked(builds, mismatch, builder, Fixed {}) } by {
        walker_has_repeated(builds, mismatch, builder)
      }

      return mismatch
    }
  }

  none
}

// Whether this is the first independent build with its fingerprint, that isn't the package's first
// fingerprint, and no machine has walked the chain between the two.
pub spec fn is_open(builds: [Build], at: Int) -> Bool {
  0 <= at < builds.size
    and builds[at].purpose == :independent
    and builds[at].fingerprint != builds[0].fingerprint
    and not is_reported(builds[..at], builds[at].fingerprint)
    and every build in builds {
      not has_walked(builds, Pair { first: builds[0], second: builds[at] }, build.builder, Fixed {})
    }
}

spec fn is_reported(builds: [Build], fingerprint: Fingerprint) -> Bool {
  any build in builds {
    build.purpose == :independent and build.fingerprint == fingerprint
  }
}

// Whether an independent build differs from the first, which gives an investigation its goal.
pub spec fn has_goal(builds: [Build]) -> Bool {
  any build in builds { is_goal(build, builds[0]) }
}

spec fn is_goal(build: Build, first: Build) -> Bool {
  build.purpose == :independent and build.fingerprint != first.fingerprint
}

// Whether it has the first build's path, locale and date, wherever they aren't fixed.
pub spec fn is_baseline(purpose: Purpose, builder: Builder, fixed: Fixed, first: Build) -> Bool {
  (x, y) = (builder.environment, first.builder.environment)
  purpose == :baseline
    and (fixed.path or x.path == y.path)
    and (fixed.locale or x.locale == y.locale)
    and (fixed.date or x.date == y.date)
}

// Whether a follow-up differs from an earlier build on that machine in just what its purpose says.
pub spec fn follows(purpose: Purpose, builder: Builder, earlier: Build) -> Bool {
  (x, y) = (builder.environment, earlier.builder.environment)
  purpose != :independent
    and purpose != :baseline
    and builder.id == earlier.builder.id
    and x.system == y.system
    and (x.path != y.path) == (purpose == :vary_path)
    and (x.locale != y.locale) == (purpose == :vary_locale)
    and (x.date != y.date) == (purpose == :vary_date)
}

// Whether the builder has built at the start of the chain twice, and at each later point once.
pub spec fn has_walked(builds: [Build], mismatch: Pair, builder: Builder, fixed: Fixed) -> Bool {
  from = builder.nearest(mismatch.first.builder.environment, fixed).environment
  to = builder.nearest(mismatch.second.builder.environment, fixed).environment
  times_built(builds, builder, from.path, from.locale, from.date) >= 2
    and times_built(builds, builder, to.path, from.locale, from.date) >= 1
    and times_built(builds, builder, to.path, to.locale, from.date) >= 1
    and times_built(builds, builder, to.path, to.locale, to.date) >= 1
}

spec fn times_built(
  builds: [Build],
  builder: Builder,
  path: Text,
  locale: Text,
  date: Text,
) -> Int {
  there = Builder {
    ..builder,
    environment: Environment { ..builder.environment, path, locale, date },
  }

  builds.count(build => build.builder == there)
}

// Counts a package's builds once, so that asking about each builder doesn't go through them all.
pub type Tally { pub readonly builds: [Build], counts: Map<Builder, Size> }
  claim every builder: Builder {
    (@counts.get(builder) else 0) == @builds.count(build => build.builder == builder)
  }

pub fn Tally.new(builds: [Build]) -> Tally {
  claim result.builds == builds

  var counts = Map<Builder, Size>()
  for done in builds { counts.get_or_insert(done.builder, 0) += 1 }

  Tally { builds, counts }
}

// How many builds this builder has made in just this environment.
fn Tally.times(self, builder: Builder) -> Size { @counts.get(builder) else 0 }

// Returns what this builder would build next, or none if it has finished the chain. Builds that
// it has already made count, whatever they were for.
pub fn Tally.next_step(self, mismatch: Pair, builder: Builder, fixed: Fixed) -> Step? {
  claim (result is none) == has_walked(@builds, mismatch, builder, fixed)
  claim if result is some(step) {
    is_baseline(step.purpose, step.builder, fixed, mismatch.first)
      or any earlier in @builds { follows(step.purpose, step.builder, earlier) }
  }

  claim if result is some(step) {
    step.fixed == fixed and step.builder == builder.nearest(step.builder.environment, fixed)
  }

  var reached = builder.nearest(mismatch.first.builder.environment, fixed)
  match @times(reached) {
    0 => return Step { purpose: :baseline, builder: reached, fixed }
    1 => return Step { purpose: :repeat, builder: reached, fixed }
    else => {}
  }

  goal = mismatch.second.builder.environment
  if not fixed.path { reached.environment.path = goal.path }
  if @times(reached) == 0 { return Step { purpose: :vary_path, builder: reached, fixed } }
  if not fixed.locale { reached.environment.locale = goal.locale }
  if @times(reached) == 0 {
    return Step { purpose: :vary_locale, builder: reached, fixed }
  }

  if not fixed.date { reached.environment.date = goal.date }
  if @times(reached) == 0 { return Step { purpose: :vary_date, builder: reached, fixed } }
  none
}
