// Says what a package's builds show about why they differ.

import ./builds { Build, Builder, Environment, Pair }

// What is recorded about a build. `machine` is the builder together with its system, since neither
// can be changed on request.
pub type Circumstance = machine | path | locale | date

// The builds in `evidence` differ in this circumstance, and have all the others in common.
pub data Suspect { circumstance: Circumstance, evidence: Pair }

pub type Finding =
  // These builds had every circumstance in common. Any other difference could be chance too, so
  // nothing is named as a suspect.
  | unrepeatable(Pair)
  // There's at least one suspect, and no circumstance is listed twice.
  | suspects(List<Suspect>)
  // These builds differ, but so far all that do had several circumstances changed at once.
  | unexplained(Pair)

// Whether two builds differ, with `varied` as their only differing circumstance, or with none.
pub spec fn isolates(a: Build, b: Build, varied: Circumstance?) -> Bool {
  (x, y) = (a.builder.environment, b.builder.environment)
  a.fingerprint != b.fingerprint
    and (a.builder.id != b.builder.id or x.system != y.system) == (varied == some(:machine))
    and (x.path != y.path) == (varied == some(:path))
    and (x.locale != y.locale) == (varied == some(:locale))
    and (x.date != y.date) == (varied == some(:date))
}

pub spec fn is_isolated(builds: [Build], varied: Circumstance?) -> Bool {
  any a in builds {
    any b in builds { isolates(a, b, varied) }
  }
}

pub spec fn is_evidence(pair: Pair, builds: [Build], varied: Circumstance?) -> Bool {
  builds.has(pair.first) and builds.has(pair.second) and isolates(pair.first, pair.second, varied)
}

// Whether the builds bear a finding out, and it leaves out no suspect.
pub spec fn is_supported(finding: Finding, builds: [Build]) -> Bool {
  match finding {
    :unrepeatable(pair) => is_evidence(pair, builds, none)
    :suspects(suspects) => not is_isolated(builds, none)
      and not suspects.is_empty()
      and (every suspect in suspects {
        is_evidence(suspect.evidence, builds, suspect.circumstance)
      })
      and every circumstance: Circumstance {
        if is_isolated(builds, circumstance) {
          any suspect in suspects { suspect.circumstance == circumstance }
        }
      }
    :unexplained(pair) => builds.has(pair.first)
      and builds.has(pair.second)
      and pair.first.fingerprint != pair.second.fingerprint
      and every varied: Circumstance? { not is_isolated(builds, varied) }
  }
}

// `mismatch` is any two of the builds that differ.
pub fn explain(builds: [Build], take mismatch: Pair) -> Finding {
  proved require builds.has(mismatch.first) and builds.has(mismatch.second)
  proved require mismatch.first.fingerprint != mismatch.second.fingerprint
  claim is_supported(result, builds)

  if find_evidence(builds, none) is some(pair) { return :unrepeatable(pair) }

  var suspects = List<Suspect>()
  for circumstance in Circumstance.all {
    evidence = find_evidence(builds, circumstance) else continue
    suspects.push(Suspect { circumstance, evidence })
  }

  if suspects.is_empty() { :unexplained(mismatch) } else { :suspects(suspects) }
}

// Returns two differing builds whose only differing circumstance is `varied`: the first such pair
// to be complete.
pub fn find_evidence(builds: [Build], varied: Circumstance?) -> Pair? {
  // So builds that differ, and have all the other circumstances in common, differ in this one.
  proved require varied is none or not is_isolated(builds, none)
  claim (result is not none) == is_isolated(builds, varied)
  claim if result is some(pair) { is_evidence(pair, builds, varied) }

  // If any two builds in a group differ, then one of them differs from the group's first.
  var firsts = Map<Circumstances, Size>()
  for at, second in builds {
    invariant every group, first in firsts {
      first < at and all_but(varied, builds[first].builder) == group
    }

    invariant every build in builds[..at] {
      firsts.get(all_but(varied, build.builder)) is some(first)
        and builds[first].fingerprint == build.fingerprint
    }

    first = builds[firsts.get_or_insert(all_but(varied, second.builder), at)]
    if first.fingerprint != second.fingerprint { return Pair { first, second } }
  }

  none
}

data Circumstances { builder: Text, system: Text, path: Text, locale: Text, date: Text }

// A build's circumstances, with the one that's varied left blank.
fn all_but(varied: Circumstance?, builder: Builder) -> Circumstances {
  Environment { system, path, locale, date } = builder.environment
  all = Circumstances { builder: builder.id, system, path, locale, date }
  match varied {
    none => all
    some(:machine) => Circumstances { ..all, builder: "", system: "" }
    some(:path) => Circumstances { ..all, path: "" }
    some(:locale) => Circumstances { ..all, locale: "" }
    some(:date) => Circumstances { ..all, date: "" }
  }
}
