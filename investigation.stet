// Chooses the follow-up builds for a mismatch.
//
// One machine builds with the path, locale and date of the first of two differing builds, and then
// does so again. Then it moves to the second build's values one at a time, keeping each change.
// That leaves a chain of builds between the two, in which neighbors differ in at most one
// circumstance. The ends of the chain differ, so some neighbors have to, even if the cause takes
// two changes together. Changing each value from the baseline alone would miss such a cause.
//
// Those builds are the machine's series. It keeps its own value for a circumstance that it has
// fixed, which can leave a gap between its chain and the two builds. history.stet says when a
// series counts.

import ./builds { Build, Builder, Environment, Fingerprint, Fixed, Name, Offer, Pair, Purpose }
import ./findings { Circumstance, find_evidence, is_isolated, isolates }
import ./gaps { Gaps, Kind, kinds }
import ./history { History, Stint }

part proofs/investigation

// An investigation that's open, with the gaps of each series that has been finished for it.
data Investigation { mismatch: Pair, finished: List<Gaps> }

// A builder with all the gaps of a finished series could show no more than that did.
fn Investigation.admits(self, gaps: Gaps) -> Bool { not @finished.any(past => gaps.has_all(past)) }

// A follow-up build. `builder` has the environment to use.
pub data Step { purpose: Purpose, builder: Builder, fixed: Fixed }

// Whether it's for that machine, and has its own values for what's fixed.
pub spec fn Step.is_for(self, builder: Builder, fixed: Fixed) -> Bool {
  @fixed == fixed and @builder == builder.nearest(@builder.environment, @fixed)
}

// The step with the fewest gaps ranks highest, and among those the one that's furthest along.
fn Step.rank(self, mismatch: Pair) -> (Int, Int) {
  (-Gaps(@builder, @fixed, mismatch).count(), Int(@purpose))
}

// Whether a package has an investigation that isn't over.
pub fn is_investigating(history: History) -> Bool {
  claim result == has_open(history)

  tally = Tally(history)
  goals(history.builds).any(at => tally.investigation(at) is not none)
}

// Returns the next build of the earliest investigation that one of these builders may be given, for
// the one that ranks highest.
pub fn next_follow_up(history: History, offers: [read Offer]) -> Step? {
  claim (result is none) == every offer in offers { not has_follow_up_for(history, offer) }
  claim if result is some(step) {
    is_follow_up(step.purpose, step.builder, step.fixed, history.builds)
      and any offer in offers { step.is_for(offer.builder, offer.fixed) }
  }

  if offers.is_empty() { return none }

  builds = history.builds
  tally = Tally(history)
  positions = goals(builds)
  for turn, at in positions {
    invariant every earlier in positions[..turn] {
      every offer in offers { not may_be_given(history, earlier, offer) }
    }

    investigation = tally.investigation(at) else continue
    mismatch = investigation.mismatch
    steps = offers
      .filter(offer => investigation.admits(Gaps(offer.builder, offer.fixed, mismatch)))
      .filter_map(offer => tally.next_step(mismatch, offer.builder, offer.fixed, builds.size))
    if steps.max_by(step => step.rank(mismatch)) is some(best) { return best }
    prove every offer in offers { not may_be_given(history, at, offer) }
  }

  none
}

// Returns the circumstances that were a gap in every finished series of some open investigation.
pub fn remaining_gaps(history: History) -> List<Circumstance> {
  claim every circumstance: Circumstance {
    result.has(circumstance) == is_remaining_gap(history, circumstance)
  }

  if history.stints.is_empty() { return [] }

  open = open_investigations(history)
  Circumstance.all.filter(circumstance => open.any(one => one.lacks(circumstance)))
}

fn Investigation.lacks(self, circumstance: Circumstance) -> Bool {
  not @finished.is_empty() and @finished.all(gaps => gaps.has(circumstance))
}

// Returns the kinds of builder that finished series keep from all of a package's investigations.
pub fn kinds_shut_out(history: History) -> List<Kind> {
  proved require history.builds.size > 0
  claim every kind in result {
    every offer: Offer {
      not (kind.includes(offer, history.builds[0]) and has_follow_up_for(history, offer))
    }
  }

  if history.stints.is_empty() { return [] }

  open = open_investigations(history)

  // A builder has all the gaps of its kind, so what admits the builder admits the kind.
  prove every kind: Kind, offer: Offer, at: Int {
    if kind.includes(offer, history.builds[0])
        and may_be_given(history, at, offer)
        and not is_isolated(history.builds, none) {
      open.any(one => one.admits(kind.gaps(one.mismatch)))
    }
  }

  kinds.filter(kind => not open.any(one => one.admits(kind.gaps(one.mismatch))))
}

fn open_investigations(history: History) -> List<Investigation> {
  claim every one in result {
    not is_isolated(history.builds, none)
      and any at in 0..history.builds.size { is_open(history, at) and one.describes(history, at) }
  }

  claim every at in 0..history.builds.size {
    if is_open(history, at) and not is_isolated(history.builds, none) {
      any one in result { one.describes(history, at) }
    }
  }

  tally = Tally(history)
  goals(history.builds).filter_map(at => tally.investigation(at))
}

// Returns where the builds are that get an investigation, earliest first. Each fingerprint that an
// independent build reported is set against the package's first.
fn goals(builds: [Build]) -> List<Size> {
  claim every at in result { is_new(builds, at) and not is_isolated(builds, none) }
  claim every at in 0..builds.size {
    if is_new(builds, at) and not is_isolated(builds, none) { result.has(at) }
  }

  // Varying a circumstance shows nothing if the result changes by itself.
  if find_evidence(builds, none) is not none { return [] }

  first = builds.first() else return []
  var found = List<Size>(), seen = Set.of([first.fingerprint])
  for at, second in builds {
    // `found` has just the goals so far.
    invariant every goal in found { is_new(builds, goal) }
    invariant every before in 0..at {
      if is_new(builds, before) { found.has(before) }
    }

    invariant every fingerprint: Fingerprint {
      seen.has(fingerprint)
        == (fingerprint == first.fingerprint or is_reported(builds[..at], fingerprint))
    }

    if second.purpose == :independent and seen.add(second.fingerprint) { found.push(at) }
  }

  found
}

// Returns the investigation of the build at this goal, unless it's over.
fn Tally.investigation(self, at: Size) -> Investigation? {
  proved require is_new(@history.builds, at)
  claim (result is not none) == is_open(@history, at)
  claim if result is some(open) { open.describes(@history, at) }

  mismatch = Pair { first: @history.builds[0], second: @history.builds[at] }

  // A series with no gaps is the same as if nothing were fixed. Only a machine that has repeated a
  // build can have finished one.
  is_walked = @seconds.any((builder, _) => {
    not @history.distrusted_here.has(builder.owner)
      and @next_step(mismatch, builder, Fixed {}, @history.builds.size) is none
  })

  if is_walked { return none }

  proof walker_has_repeated(@history.builds, mismatch)
  var finished = List<Gaps>()
  for stint, counted in @history.stints {
    if @history.distrusted_here.has(stint.builder.owner) { continue }
    if @next_step(mismatch, stint.builder, stint.fixed, counted) is not none { continue }
    if @reproduces(stint, mismatch.first) and @reproduces(stint, mismatch.second) { return none }
    finished.push_unique(stint.gaps(mismatch))
  }

  investigation = Investigation { mismatch, finished }
  proof describes_by_gaps(investigation, @history, at)
  investigation
}

pub spec fn has_open(history: History) -> Bool {
  opaque
  not is_isolated(history.builds, none)
    and any at in 0..history.builds.size { is_open(history, at) }
}

pub spec fn has_follow_up_for(history: History, offer: Offer) -> Bool {
  opaque
  not is_isolated(history.builds, none)
    and any at in 0..history.builds.size { may_be_given(history, at, offer) }
}

// Whether this investigation is open, and the builder doesn't have all the gaps of one of its
// finished series, such as the builder's own.
spec fn may_be_given(history: History, at: Int, offer: Offer) -> Bool {
  builds = history.builds
  is_open(history, at)
    and 0 <= at < builds.size
    and not has_walked(builds, mismatch_at(builds, at), offer.builder, offer.fixed)
    and is_admitted(
      history,
      mismatch_at(builds, at),
      Gaps(offer.builder, offer.fixed, mismatch_at(builds, at)),
    )
}

spec fn is_admitted(history: History, mismatch: Pair, own: Gaps) -> Bool {
  opaque
  every gaps: Gaps {
    not (was_finished(history, mismatch, gaps) and own.has_all(gaps))
  }
}

pub spec fn is_remaining_gap(history: History, circumstance: Circumstance) -> Bool {
  opaque
  not is_isolated(history.builds, none) and any at in 0..history.builds.size {
    is_open(history, at) and is_lacking(history, mismatch_at(history.builds, at), circumstance)
  }
}

// Whether some series is finished, and this was a gap in all that are.
spec fn is_lacking(history: History, mismatch: Pair, gap: Circumstance) -> Bool {
  opaque
  (any gaps: Gaps { was_finished(history, mismatch, gaps) }) and every gaps: Gaps {
    if was_finished(history, mismatch, gaps) { gaps.has(gap) }
  }
}

// Whether there's an investigation of this build, and no trusted owner's series has ended it.
pub spec fn is_open(history: History, at: Int) -> Bool {
  opaque
  History { builds, stints, distrusted_here } = history
  is_new(builds, at)
    and (every build in builds {
      distrusted_here.has(build.builder.owner)
        or not has_walked(builds, mismatch_at(builds, at), build.builder, Fixed {})
    })
    and every stint, counted in stints {
      distrusted_here.has(stint.builder.owner)
        or not explains(builds, mismatch_at(builds, at), stint, counted)
    }
}

// Whether each differing fingerprint has had a whole series from an owner who isn't distrusted.
pub spec fn was_investigated(builds: [Build], distrusted: Set<Name>) -> Bool {
  opaque
  every at in 0..builds.size {
    if is_new(builds, at) {
      any builder: Builder, fixed: Fixed {
        not distrusted.has(builder.owner)
          and has_walked(builds, mismatch_at(builds, at), builder, fixed)
      }
    }
  }
}

// Whether a series with just these gaps was finished in some stint of a trusted owner's.
spec fn was_finished(history: History, mismatch: Pair, gaps: Gaps) -> Bool {
  opaque
  History { builds, stints, distrusted_here } = history
  any stint, counted in stints {
    not distrusted_here.has(stint.builder.owner)
      and has_walked(builds.first_items(counted), mismatch, stint.builder, stint.fixed)
      and stint.gaps(mismatch) == gaps
  }
}

// Whether a stint's series is finished, its baseline gave the first build's fingerprint, and its
// last point gave the differing one.
spec fn explains(builds: [Build], mismatch: Pair, stint: Stint, counted: Size) -> Bool {
  has_walked(builds.first_items(counted), mismatch, stint.builder, stint.fixed)
    and has_reproduced(builds, stint, mismatch.first)
    and has_reproduced(builds, stint, mismatch.second)
}

spec fn has_reproduced(builds: [Build], stint: Stint, original: Build) -> Bool {
  there = stint.builder.nearest(original.builder.environment, stint.fixed)
  builds.first_where(build => build.builder == there) is some(build)
    and build.fingerprint == original.fingerprint
}

// Whether this is the first independent build with its fingerprint, that isn't the package's first
// fingerprint.
spec fn is_new(builds: [Build], at: Int) -> Bool {
  0 <= at < builds.size
    and builds[at].purpose == :independent
    and builds[at].fingerprint != builds[0].fingerprint
    and not is_reported(builds[..at], builds[at].fingerprint)
}

spec fn mismatch_at(builds: [Build], at: Int) -> Pair {
  require 0 <= at < builds.size

  Pair { first: builds[0], second: builds[at] }
}

spec fn is_reported(builds: [Build], fingerprint: Fingerprint) -> Bool {
  any build in builds {
    build.purpose == :independent and build.fingerprint == fingerprint
  }
}

// Whether an independent build differs from the first, which gives an investigation its goal.
pub spec fn has_goal(builds: [Build]) -> Bool {
  any build in builds { is_goal(build, builds[0]) }
}

spec fn is_goal(build: Build, first: Build) -> Bool {
  build.purpose == :independent and build.fingerprint != first.fingerprint
}

pub spec fn is_follow_up(
  purpose: Purpose,
  builder: Builder,
  fixed: Fixed,
  builds: [Build],
) -> Bool {
  opaque
  builds.size > 0
    and (is_baseline(purpose, builder, fixed, builds[0])
      or any earlier in builds { follows(purpose, builder, earlier) })
}

// Whether it has the first build's path, locale and date, wherever they aren't fixed.
spec fn is_baseline(purpose: Purpose, builder: Builder, fixed: Fixed, first: Build) -> Bool {
  (x, y) = (builder.environment, first.builder.environment)
  purpose == :baseline
    and (fixed.path or x.path == y.path)
    and (fixed.locale or x.locale == y.locale)
    and (fixed.date or x.date == y.date)
}

// Whether a follow-up differs from an earlier build on that machine in just what its purpose says.
spec fn follows(purpose: Purpose, builder: Builder, earlier: Build) -> Bool {
  (x, y) = (builder.environment, earlier.builder.environment)
  purpose != :independent
    and purpose != :baseline
    and builder.id == earlier.builder.id
    and x.system == y.system
    and (x.path != y.path) == (purpose == :vary_path)
    and (x.locale != y.locale) == (purpose == :vary_locale)
    and (x.date != y.date) == (purpose == :vary_date)
}

// Whether the builder has built at the start of the chain twice, and at each later point once.
spec fn has_walked(builds: [Build], mismatch: Pair, builder: Builder, fixed: Fixed) -> Bool {
  opaque
  from = builder.nearest(mismatch.first.builder.environment, fixed).environment
  to = builder.nearest(mismatch.second.builder.environment, fixed).environment
  times_built(builds, builder, from.path, from.locale, from.date) >= 2
    and times_built(builds, builder, to.path, from.locale, from.date) >= 1
    and times_built(builds, builder, to.path, to.locale, from.date) >= 1
    and times_built(builds, builder, to.path, to.locale, to.date) >= 1
}

spec fn times_built(
  builds: [Build],
  builder: Builder,
  path: Text,
  locale: Text,
  date: Text,
) -> Int {
  there = Builder {
    ..builder,
    environment: Environment { ..builder.environment, path, locale, date },
  }

  builds.count(build => build.builder == there)
}

// Goes through a package's builds once, so that asking about each builder doesn't go through them
// all. It has where each builder's first and second builds in each environment are.
type Tally { history: read History, firsts: Map<Builder, Size>, seconds: Map<Builder, Size> }
  claim every builder: Builder {
    is_place(@firsts.get(builder), @history.builds, builder, 0)
      and is_place(@seconds.get(builder), @history.builds, builder, 1)
  }

// Whether this is where the builder's next build is, after it has made `earlier` in that
// environment.
spec fn is_place(place: Size?, builds: [Build], builder: Builder, earlier: Int) -> Bool {
  match place {
    none => builds.count(build => build.builder == builder) <= earlier
    some(at) => at < builds.size
      and builds[at].builder == builder
      and builds[..at].count(build => build.builder == builder) == earlier
  }
}

fn Tally.new(history: History) -> Tally {
  claim identical(result.history, history)

  var firsts = Map<Builder, Size>(), seconds = Map<Builder, Size>()
  for at, done in history.builds {
    if firsts.get_or_insert(done.builder, at) < at { _ = seconds.get_or_insert(done.builder, at) }
  }

  Tally { history, firsts, seconds }
}

// Whether one of the first `counted` builds is this builder's, in just this environment.
fn Tally.has_built(self, builder: Builder, counted: Size) -> Bool {
  claim result
    == (@history.builds.first_items(counted).count(build => build.builder == builder) >= 1)

  @firsts.get(builder) is some(at) and at < counted
}

fn Tally.has_repeated(self, builder: Builder, counted: Size) -> Bool {
  claim result
    == (@history.builds.first_items(counted).count(build => build.builder == builder) >= 2)

  @seconds.get(builder) is some(at) and at < counted
}

// Whether a machine got a build's fingerprint, as near to its environment as it could come.
fn Tally.reproduces(self, stint: Stint, original: Build) -> Bool {
  claim result == has_reproduced(@history.builds, stint, original)

  there = stint.builder.nearest(original.builder.environment, stint.fixed)
  @firsts.get(there) is some(at) and @history.builds[at].fingerprint == original.fingerprint
}

// Returns what this builder would build next, or none if it has finished the chain. Any of its
// builds among the first `counted` count, whatever they were for.
fn Tally.next_step(self, mismatch: Pair, builder: Builder, fixed: Fixed, counted: Size) -> Step? {
  claim (result is none)
    == has_walked(@history.builds.first_items(counted), mismatch, builder, fixed)
  claim if result is some(step) {
    is_baseline(step.purpose, step.builder, fixed, mismatch.first)
      or any earlier in @history.builds { follows(step.purpose, step.builder, earlier) }
  }

  claim if result is some(step) { step.is_for(builder, fixed) }

  var reached = builder.nearest(mismatch.first.builder.environment, fixed)
  if not @has_built(reached, counted) {
    return Step { purpose: :baseline, builder: reached, fixed }
  }

  if not @has_repeated(reached, counted) {
    return Step { purpose: :repeat, builder: reached, fixed }
  }

  goal = mismatch.second.builder.environment
  if not fixed.path { reached.environment.path = goal.path }
  if not @has_built(reached, counted) {
    return Step { purpose: :vary_path, builder: reached, fixed }
  }

  if not fixed.locale { reached.environment.locale = goal.locale }
  if not @has_built(reached, counted) {
    return Step { purpose: :vary_locale, builder: reached, fixed }
  }

  if not fixed.date { reached.environment.date = goal.date }
  if not @has_built(reached, counted) {
    return Step { purpose: :vary_date, builder: reached, fixed }
  }

  none
}
