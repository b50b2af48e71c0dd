// How to tell that an investigation has ended, and why it can't end without a finding.

part of investigation

// Once there's nothing left to investigate, some two builds differ in at most one circumstance.
pub proof fn ends_with_evidence(builds: [Build], stints: Stints) {
  claim if has_goal(builds) and every at in 0..builds.size { not is_open(builds, stints, at) } {
    any varied: Circumstance? { is_isolated(builds, varied) }
  }

  if builds.find_where(build => is_goal(build, builds[0])) is some(at)
      and not is_open(builds, stints, at) {
    mismatch = Pair { first: builds[0], second: builds[at] }
    if builds.first_where(build => has_walked(builds, mismatch, build.builder, Fixed {}))
        is some(walker) {
      chain_has_evidence(builds, mismatch, walker.builder)
    }
  }
}

// A machine that has walked the chain is found among the builds that were made twice.
proof fn walker_has_repeated(builds: [Build], mismatch: Pair) {
  claim every builder: Builder {
    if has_walked(builds, mismatch, builder, Fixed {}) {
      any start in builds {
        builds.count(build => build.builder == start.builder) >= 2
          and has_walked(builds, mismatch, start.builder, Fixed {})
      }
    }
  }
}

// The chain's ends differ, so some neighbors on it have to.
proof fn chain_has_evidence(builds: [Build], mismatch: Pair, builder: Builder) {
  require builds.has(mismatch.first), builds.has(mismatch.second)
  require mismatch.first.fingerprint != mismatch.second.fingerprint,
    has_walked(builds, mismatch, builder, Fixed {})
  claim any varied: Circumstance? { is_isolated(builds, varied) }

  (from, to) = (mismatch.first.builder.environment, mismatch.second.builder.environment)
  if built_at(builds, builder, from.path, from.locale, from.date) is some(start)
      and built_at(builds, builder, to.path, from.locale, from.date) is some(path)
      and built_at(builds, builder, to.path, to.locale, from.date) is some(locale)
      and built_at(builds, builder, to.path, to.locale, to.date) is some(date) {
    prove are_neighbors(builds, mismatch.first, start, :machine)
    prove are_neighbors(builds, start, path, :path)
    prove are_neighbors(builds, path, locale, :locale)
    prove are_neighbors(builds, locale, date, :date)
    prove are_neighbors(builds, date, mismatch.second, :machine)
  }
}

spec fn built_at(
  builds: [Build],
  builder: Builder,
  path: Text,
  locale: Text,
  date: Text,
) -> Build? {
  claim (result is none) == (times_built(builds, builder, path, locale, date) == 0)

  there = Builder {
    ..builder,
    environment: Environment { ..builder.environment, path, locale, date },
  }

  builds.first_where(build => build.builder == there)
}

spec fn are_neighbors(builds: [Build], a: Build, b: Build, varied: Circumstance) -> Bool {
  builds.has(a)
    and builds.has(b)
    and (a.fingerprint == b.fingerprint or isolates(a, b, none) or isolates(a, b, varied))
}
