// One package's builds, and what decides which of them count. Investigations keep no other state.
//
// ## When a series counts
//
// A series is what one machine builds for an investigation (investigation.stet). Nothing records
// that one is finished. That's worked out from the builds, whatever each was ordered for:
//
// - A whole series counts as soon as the machine has made all its builds.
// - A machine with something fixed skips steps, so its series looks just like part of a whole one.
//   Such a series counts only if all its builds had come in by the end of a stint, which is the
//   machine's time with those fixed values.
// - A distrusted owner's series never counts, though its builds are still evidence.
//
// A stint is extended, to take in all the builds so far, at three moments:
//
// 1. A result comes in for an assignment that had those values fixed, even if the builder has
//    changed since. `History.add` does that.
// 2. A result comes in, and the builder's last offer has them fixed. That offer may be newer than
//    the assignment. `Dispatcher.extend_stint_after_result` does that.
// 3. The builder is offered with them fixed, since what it has already built may be all of the
//    shorter series. `Dispatcher.extend_stints_after_offer` does that.
//
// A stint is never cut short or removed, so a finished series stays so, whatever is offered later.

import ./builds { Build, Builder, Fixed, Name, Pair }
import ./gaps { Gaps }

pub data History {
  // Every result, in the order that they came in.
  builds: List<Build> = [],
  // How many of the builds had come in when each stint was last in force. Only those count for its
  // series.
  stints: Map<Stint, Size> = Map(),
  // The distrusted owners who made one of these builds. Dispatcher has all the distrusted. A
  // package keeps its own share so that it can say by itself what it needs, and so that a distrust
  // changes only that owner's packages.
  distrusted_here: Set<Name> = Set(),
}

// A machine's time with one set of fixed values. It has the first build's values for the rest.
pub data Stint { builder: Builder, fixed: Fixed }

pub fn Stint.gaps(self, mismatch: Pair) -> Gaps { Gaps(@builder, @fixed, mismatch) }

// Whether `distrusted_here` has only owners from `distrusted`, and each of those who made a build.
pub spec fn History.agrees_with(self, distrusted: Set<Name>) -> Bool {
  opaque
  (every owner in @distrusted_here { distrusted.has(owner) }) and every build in @builds {
    if distrusted.has(build.builder.owner) { @distrusted_here.has(build.builder.owner) }
  }
}

pub fn History.has_result(self, id: Size) -> Bool { @builds.any(build => build.assignment == id) }

pub fn History.was_built_twice_by(self, id: Str) -> Bool {
  @builds.count(build => build.builder.id == id) >= 2
}

// `fixed` is what the build was assigned with, and `distrusted` is every owner who's distrusted.
pub fn History.add(edit self, build: Build, fixed: Fixed, distrusted: Set<Name>) {
  proved require @agrees_with(distrusted)
  claim @agrees_with(distrusted) and @builds == old @builds + [build]

  @builds.push(build)
  if distrusted.has(build.builder.owner) { @distrusted_here.add(build.builder.owner) }
  @extend_stint(build.builder, fixed)
}

// Lets all the builds so far count for this builder's series, with what it has fixed.
pub fn History.extend_stint(edit self, builder: Builder, fixed: Fixed) {
  claim identical(self, History { ..old self, stints: @stints })

  if not fixed.has_any() { return }

  // No series can be finished before its baseline is repeated.
  first = @builds.first() else return
  start = builder.nearest(first.builder.environment, fixed)
  if @builds.count(build => build.builder == start) < 2 { return }
  @stints[Stint { builder: start, fixed }] = @builds.size
}
