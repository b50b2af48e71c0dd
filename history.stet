// One package's builds, and what decides which of them count. An investigation keeps no other
// state.

import ./builds { Build, Builder, Fixed, Name, Pair }
import ./gaps { Gaps }

pub data History {
  // Every result, in the order that they came in.
  builds: List<Build> = [],
  // How many of the builds had come in when each stint was last in force. Only those count for its
  // series.
  stints: Map<Stint, Size> = Map(),
  // The distrusted owners who made one of these builds. Dispatcher has all the distrusted. A
  // package keeps its own share so that it can say by itself what it needs, and so that a distrust
  // changes only that owner's packages.
  distrusted_here: Set<Name> = Set(),
}

// A machine's time with one set of fixed values. It has the first build's values for the rest.
pub data Stint { builder: Builder, fixed: Fixed }

pub fn Stint.gaps(self, mismatch: Pair) -> Gaps { Gaps(@builder, @fixed, mismatch) }

// Whether `distrusted_here` has only owners from `distrusted`, and each of those who made a build.
pub spec fn History.agrees_with(self, distrusted: Set<Name>) -> Bool {
  opaque
  (every owner in @distrusted_here { distrusted.has(owner) }) and every build in @builds {
    if distrusted.has(build.builder.owner) { @distrusted_here.has(build.builder.owner) }
  }
}

pub fn History.has_result(self, id: Size) -> Bool { @builds.any(build => build.assignment == id) }

pub fn History.was_built_twice_by(self, id: Str) -> Bool {
  @builds.count(build => build.builder.id == id) >= 2
}

// `fixed` is what the build was assigned with, and `distrusted` is every owner who's distrusted.
pub fn History.add(edit self, build: Build, fixed: Fixed, distrusted: Set<Name>) {
  proved require @agrees_with(distrusted)
  claim @agrees_with(distrusted) and @builds == old @builds + [build]

  @builds.push(build)
  if distrusted.has(build.builder.owner) { @distrusted_here.add(build.builder.owner) }
  @extend_stint(build.builder, fixed)
}

// Lets all the builds so far count for this builder's series, with what it has fixed.
pub fn History.extend_stint(edit self, builder: Builder, fixed: Fixed) {
  claim identical(self, History { ..old self, stints: @stints })

  if not fixed.has_any() { return }

  // No series can be finished before its baseline is repeated.
  first = @builds.first() else return
  start = builder.nearest(first.builder.environment, fixed)
  if @builds.count(build => build.builder == start) < 2 { return }
  @stints[Stint { builder: start, fixed }] = @builds.size
}
