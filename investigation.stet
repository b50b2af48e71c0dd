// Chooses the follow-up builds for a mismatch.
//
// One machine builds with the path, locale and date of the first of two differing builds, and then
// does so again. Then it moves to the second build's values one at a time, keeping each change.
// That leaves a chain of builds between the two, in which neighbors differ in at most one
// circumstance. The ends of the chain differ, so some neighbors have to, even if the cause takes
// two changes together. Changing each value from the baseline alone would miss such a cause.
//
// Those builds are the machine's series. It keeps its own value for a circumstance that it has
// fixed, which can leave a gap between its chain and the two builds.

import ./builds { Build, Builder, Environment, Fingerprint, Fixed, Offer, Pair, Purpose }
import ./findings { Circumstance, find_evidence, is_isolated, isolates }

part proofs/investigation

// A follow-up build. `builder` has the environment to use.
pub data Step { purpose: Purpose, builder: Builder, fixed: Fixed }

// Whether it's for that machine, and has its own values for what's fixed.
pub spec fn Step.is_for(self, offer: Offer) -> Bool {
  @fixed == offer.fixed and @builder == offer.builder.nearest(@builder.environment, @fixed)
}

// The step with the fewest gaps ranks highest, and among those the one that's furthest along.
fn Step.rank(self, mismatch: Pair) -> (Int, Int) {
  gaps = Offer { builder: @builder, fixed: @fixed }.gaps(mismatch)
  (-gaps.count(), Int(@purpose))
}

// Whether a package has an investigation that isn't over.
pub fn is_investigating(builds: [Build]) -> Bool {
  claim result == has_open(builds)

  tally = Tally(builds)
  goals(builds).any(at => tally.open_mismatch(at) is not none)
}

// Returns the next build of the earliest investigation that one of these builders may be given, for
// the one that ranks highest.
pub fn next_follow_up(builds: [Build], offers: [read Offer]) -> Step? {
  claim (result is none) == every offer in offers { not has_follow_up_for(builds, offer) }
  claim if result is some(step) {
    is_follow_up(step.purpose, step.builder, step.fixed, builds)
      and any offer in offers { step.is_for(offer) }
  }

  if offers.is_empty() { return none }

  tally = Tally(builds)
  for at in goals(builds) {
    mismatch = tally.open_mismatch(at) else continue
    steps = offers.filter_map(offer => tally.next_step(mismatch, offer.builder, offer.fixed))
    if steps.max_by(step => step.rank(mismatch)) is some(best) { return best }
  }

  none
}

// Returns where the builds are that get an investigation, earliest first. Each fingerprint that an
// independent build reported is set against the package's first.
fn goals(builds: [Build]) -> List<Size> {
  claim every at in result { is_new(builds, at) and not is_isolated(builds, none) }
  claim every at in 0..builds.size {
    if is_new(builds, at) and not is_isolated(builds, none) { result.has(at) }
  }

  // Varying a circumstance shows nothing if the result changes by itself.
  if find_evidence(builds, none) is not none { return [] }

  first = builds.first() else return []
  var found = List<Size>(), seen = Set.of([first.fingerprint])
  for at, second in builds {
    invariant every goal in found { is_new(builds, goal) }
    invariant every before in 0..at {
      if is_new(builds, before) { found.has(before) }
    }

    invariant every fingerprint: Fingerprint {
      seen.has(fingerprint)
        == (fingerprint == first.fingerprint or is_reported(builds[..at], fingerprint))
    }

    if second.purpose == :independent and seen.add(second.fingerprint) { found.push(at) }
  }

  found
}

// Returns the first build and the one at this goal, unless their investigation is over.
fn Tally.open_mismatch(self, at: Size) -> Pair? {
  proved require is_new(@builds, at)
  claim result == if is_open(@builds, at) { some(mismatch_at(@builds, at)) } else { none }

  mismatch = Pair { first: @builds[0], second: @builds[at] }

  // Only a machine that has repeated a build can have finished a chain.
  if @seconds.any((builder, _) => @next_step(mismatch, builder, Fixed {}) is none) { return none }
  proof walker_has_repeated(@builds, mismatch)
  mismatch
}

pub spec fn has_open(builds: [Build]) -> Bool {
  not is_isolated(builds, none) and any at in 0..builds.size { is_open(builds, at) }
}

pub spec fn has_follow_up_for(builds: [Build], offer: Offer) -> Bool {
  not is_isolated(builds, none) and any at in 0..builds.size { may_be_given(builds, at, offer) }
}

// Whether this investigation is open, and the builder's series for it isn't finished.
spec fn may_be_given(builds: [Build], at: Int, offer: Offer) -> Bool {
  is_open(builds, at)
    and not has_walked(builds, mismatch_at(builds, at), offer.builder, offer.fixed)
}

// Whether there's an investigation of this build, and no machine has walked its whole chain.
pub spec fn is_open(builds: [Build], at: Int) -> Bool {
  is_new(builds, at) and every build in builds {
    not has_walked(builds, mismatch_at(builds, at), build.builder, Fixed {})
  }
}

// Whether this is the first independent build with its fingerprint, that isn't the package's first
// fingerprint.
spec fn is_new(builds: [Build], at: Int) -> Bool {
  0 <= at < builds.size
    and builds[at].purpose == :independent
    and builds[at].fingerprint != builds[0].fingerprint
    and not is_reported(builds[..at], builds[at].fingerprint)
}

spec fn mismatch_at(builds: [Build], at: Int) -> Pair {
  require 0 <= at < builds.size

  Pair { first: builds[0], second: builds[at] }
}

spec fn is_reported(builds: [Build], fingerprint: Fingerprint) -> Bool {
  any build in builds {
    build.purpose == :independent and build.fingerprint == fingerprint
  }
}

// Whether an independent build differs from the first, which gives an investigation its goal.
pub spec fn has_goal(builds: [Build]) -> Bool {
  any build in builds { is_goal(build, builds[0]) }
}

spec fn is_goal(build: Build, first: Build) -> Bool {
  build.purpose == :independent and build.fingerprint != first.fingerprint
}

pub spec fn is_follow_up(
  purpose: Purpose,
  builder: Builder,
  fixed: Fixed,
  builds: [Build],
) -> Bool {
  builds.size > 0
    and (is_baseline(purpose, builder, fixed, builds[0])
      or any earlier in builds { follows(purpose, builder, earlier) })
}

// Whether it has the first build's path, locale and date, wherever they aren't fixed.
spec fn is_baseline(purpose: Purpose, builder: Builder, fixed: Fixed, first: Build) -> Bool {
  (x, y) = (builder.environment, first.builder.environment)
  purpose == :baseline
    and (fixed.path or x.path == y.path)
    and (fixed.locale or x.locale == y.locale)
    and (fixed.date or x.date == y.date)
}

// Whether a follow-up differs from an earlier build on that machine in just what its purpose says.
spec fn follows(purpose: Purpose, builder: Builder, earlier: Build) -> Bool {
  (x, y) = (builder.environment, earlier.builder.environment)
  purpose != :independent
    and purpose != :baseline
    and builder.id == earlier.builder.id
    and x.system == y.system
    and (x.path != y.path) == (purpose == :vary_path)
    and (x.locale != y.locale) == (purpose == :vary_locale)
    and (x.date != y.date) == (purpose == :vary_date)
}

// Whether the builder has built at the start of the chain twice, and at each later point once.
spec fn has_walked(builds: [Build], mismatch: Pair, builder: Builder, fixed: Fixed) -> Bool {
  from = builder.nearest(mismatch.first.builder.environment, fixed).environment
  to = builder.nearest(mismatch.second.builder.environment, fixed).environment
  times_built(builds, builder, from.path, from.locale, from.date) >= 2
    and times_built(builds, builder, to.path, from.locale, from.date) >= 1
    and times_built(builds, builder, to.path, to.locale, from.date) >= 1
    and times_built(builds, builder, to.path, to.locale, to.date) >= 1
}

spec fn times_built(
  builds: [Build],
  builder: Builder,
  path: Text,
  locale: Text,
  date: Text,
) -> Int {
  there = Builder {
    ..builder,
    environment: Environment { ..builder.environment, path, locale, date },
  }

  builds.count(build => build.builder == there)
}

// Goes through a package's builds once, so that asking about each builder doesn't go through them
// all. It has where each builder's first and second builds in each environment are.
type Tally { builds: [Build], firsts: Map<Builder, Size>, seconds: Map<Builder, Size> }
  claim every builder: Builder {
    @firsts.has(builder) == (@builds.count(build => build.builder == builder) >= 1)
      and @seconds.has(builder) == (@builds.count(build => build.builder == builder) >= 2)
  }

fn Tally.new(builds: [Build]) -> Tally {
  claim result.builds == builds

  var firsts = Map<Builder, Size>(), seconds = Map<Builder, Size>()
  for at, done in builds {
    if firsts.get_or_insert(done.builder, at) < at { _ = seconds.get_or_insert(done.builder, at) }
  }

  Tally { builds, firsts, seconds }
}

// Returns what this builder would build next, or none if it has finished the chain. Builds that
// it has already made count, whatever they were for.
fn Tally.next_step(self, mismatch: Pair, builder: Builder, fixed: Fixed) -> Step? {
  claim (result is none) == has_walked(@builds, mismatch, builder, fixed)
  claim if result is some(step) {
    is_baseline(step.purpose, step.builder, fixed, mismatch.first)
      or any earlier in @builds { follows(step.purpose, step.builder, earlier) }
  }

  claim if result is some(step) { step.is_for(Offer { builder, fixed }) }

  var reached = builder.nearest(mismatch.first.builder.environment, fixed)
  if not @firsts.has(reached) { return Step { purpose: :baseline, builder: reached, fixed } }
  if not @seconds.has(reached) { return Step { purpose: :repeat, builder: reached, fixed } }

  goal = mismatch.second.builder.environment
  if not fixed.path { reached.environment.path = goal.path }
  if not @firsts.has(reached) { return Step { purpose: :vary_path, builder: reached, fixed } }
  if not fixed.locale { reached.environment.locale = goal.locale }
  if not @firsts.has(reached) {
    return Step { purpose: :vary_locale, builder: reached, fixed }
  }

  if not fixed.date { reached.environment.date = goal.date }
  if not @firsts.has(reached) { return Step { purpose: :vary_date, builder: reached, fixed } }
  none
}
