// How to tell that an investigation has ended, and why it can't end without a finding.

part of investigation

// Whether it gives the right answers for the investigation of this build.
spec fn Investigation.describes(self, history: History, at: Int) -> Bool {
  0 <= at < history.builds.size
    and @mismatch == mismatch_at(history.builds, at)
    and (every gaps: Gaps { @admits(gaps) == is_admitted(history, @mismatch, gaps) })
    and every gap: Circumstance { @lacks(gap) == is_lacking(history, @mismatch, gap) }
}

proof fn describes_by_gaps(one: Investigation, history: History, at: Int) {
  require 0 <= at < history.builds.size, one.mismatch == mismatch_at(history.builds, at)
  require every gaps: Gaps {
    one.finished.has(gaps) == was_finished(history, one.mismatch, gaps)
  }

  claim one.describes(history, at)
}

// Once there's nothing left to investigate, some two builds differ in at most one circumstance.
pub proof fn ends_with_evidence(history: History) {
  claim if has_goal(history.builds)
      and every at in 0..history.builds.size { not is_open(history, at) } {
    any varied: Circumstance? { is_isolated(history.builds, varied) }
  }

  builds = history.builds
  if builds.find_where(build => is_goal(build, builds[0])) is some(at)
      and not is_open(history, at) {
    mismatch = Pair { first: builds[0], second: builds[at] }
    if builds.first_where(build => has_walked(builds, mismatch, build.builder, Fixed {}))
        is some(walker) {
      chain_has_evidence(builds, mismatch, walker.builder)
    }

    prove every stint, counted in history.stints {
      if explains(builds, mismatch, stint, counted) {
        any varied: Circumstance? { is_isolated(builds, varied) }
      }
    } by {
      gapped_chain_has_evidence(builds, mismatch, stint, counted)
    }
  }
}

// A package knows which of its own builds' owners are distrusted, and only those can have a series.
pub proof fn ends_by_trusted_owners(history: History, distrusted: Set<Name>) {
  require history.agrees_with(distrusted)
  claim if every at in 0..history.builds.size { not is_open(history, at) } {
    was_investigated(history.builds, distrusted)
  }

  builds = history.builds
  prove every at in 0..builds.size {
    every stint, counted in history.stints {
      if explains(builds, mismatch_at(builds, at), stint, counted)
          and not history.distrusted_here.has(stint.builder.owner) {
        not distrusted.has(stint.builder.owner)
          and has_walked(builds, mismatch_at(builds, at), stint.builder, stint.fixed)
      }
    }
  }
}

// A machine that has walked the chain is found among the builds that were made twice.
proof fn walker_has_repeated(builds: [Build], mismatch: Pair) {
  claim every builder: Builder {
    if has_walked(builds, mismatch, builder, Fixed {}) {
      any start in builds {
        builds.count(build => build.builder == start.builder) >= 2
          and start.builder.owner == builder.owner
          and has_walked(builds, mismatch, start.builder, Fixed {})
      }
    }
  }
}

// The chain's ends differ, so some neighbors on it have to.
proof fn chain_has_evidence(builds: [Build], mismatch: Pair, builder: Builder) {
  require builds.has(mismatch.first), builds.has(mismatch.second)
  require mismatch.first.fingerprint != mismatch.second.fingerprint,
    has_walked(builds, mismatch, builder, Fixed {})
  claim any varied: Circumstance? { is_isolated(builds, varied) }

  (from, to) = (mismatch.first.builder.environment, mismatch.second.builder.environment)
  if built_at(builds, builder, from.path, from.locale, from.date) is some(start)
      and built_at(builds, builder, to.path, from.locale, from.date) is some(path)
      and built_at(builds, builder, to.path, to.locale, from.date) is some(locale)
      and built_at(builds, builder, to.path, to.locale, to.date) is some(date) {
    prove are_neighbors(builds, mismatch.first, start, :machine)
    prove are_neighbors(builds, start, path, :path)
    prove are_neighbors(builds, path, locale, :locale)
    prove are_neighbors(builds, locale, date, :date)
    prove are_neighbors(builds, date, mismatch.second, :machine)
  }
}

// A chain with gaps may not reach the two builds, so it's its own ends that differ.
proof fn gapped_chain_has_evidence(builds: [Build], mismatch: Pair, stint: Stint, counted: Size) {
  require mismatch.first.fingerprint != mismatch.second.fingerprint
  require explains(builds, mismatch, stint, counted)
  claim any varied: Circumstance? { is_isolated(builds, varied) }

  Stint { builder, fixed } = stint
  from = builder.nearest(mismatch.first.builder.environment, fixed).environment
  to = builder.nearest(mismatch.second.builder.environment, fixed).environment
  if built_at(builds, builder, from.path, from.locale, from.date) is some(start)
      and built_at(builds, builder, to.path, from.locale, from.date) is some(path)
      and built_at(builds, builder, to.path, to.locale, from.date) is some(locale)
      and built_at(builds, builder, to.path, to.locale, to.date) is some(date) {
    prove start.fingerprint != date.fingerprint  // They gave the two builds' fingerprints.
    prove are_neighbors(builds, start, path, :path)
    prove are_neighbors(builds, path, locale, :locale)
    prove are_neighbors(builds, locale, date, :date)
  }
}

spec fn built_at(
  builds: [Build],
  builder: Builder,
  path: Text,
  locale: Text,
  date: Text,
) -> Build? {
  claim (result is none) == (times_built(builds, builder, path, locale, date) == 0)

  there = Builder {
    ..builder,
    environment: Environment { ..builder.environment, path, locale, date },
  }

  builds.first_where(build => build.builder == there)
}

spec fn are_neighbors(builds: [Build], a: Build, b: Build, varied: Circumstance) -> Bool {
  builds.has(a)
    and builds.has(b)
    and (a.fingerprint == b.fingerprint or isolates(a, b, none) or isolates(a, b, varied))
}
