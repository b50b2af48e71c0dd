// Judges a package by its finished builds.

import ./builds { Build, Fingerprint, Name, Pair }
import ./findings { Finding, explain, is_supported }

// How many distinct owners have to agree.
pub type Quorum = Int where it >= 1, "at least one owner has to be required"

pub type Verdict =
  // No builds differ, but too few trusted owners have reported. These are the ones that have.
  | pending(owners: List<Name>)
  // Enough distinct trusted owners reported this fingerprint, and nobody reported another.
  | confirmed(fingerprint: Fingerprint, owners: List<Name>)
  // Two builds differ. No later build changes that, though one may change the finding.
  | mismatch(Finding)

pub spec fn disagree(builds: [Build]) -> Bool {
  any a in builds {
    any b in builds { a.fingerprint != b.fingerprint }
  }
}

// Whether `owners` lists everyone who has a build and isn't distrusted, and nobody else, once each.
pub spec fn are_owners_of(owners: [Name], builds: [Build], distrusted: Set<Name>) -> Bool {
  (every i in 0..owners.size {
    every j in 0..i { owners[i] != owners[j] }
  })
    and (every owner in owners {
      not distrusted.has(owner) and any build in builds { build.builder.owner == owner }
    })
    and (every build in builds {
      owners.has(build.builder.owner) or distrusted.has(build.builder.owner)
    })
}

pub spec fn is_right(
  verdict: Verdict,
  builds: [Build],
  required_owners: Int,
  distrusted: Set<Name>,
) -> Bool {
  match verdict {
    :pending(owners) => not disagree(builds)
      and are_owners_of(owners, builds, distrusted)
      and owners.size < required_owners
    :confirmed(fingerprint, owners) => are_owners_of(owners, builds, distrusted)
      and owners.size >= required_owners
      and every build in builds { build.fingerprint == fingerprint }
    :mismatch(finding) => disagree(builds) and is_supported(finding, builds)
  }
}

// A distrusted owner's builds confirm nothing, but they can still differ from the others.
pub fn judge(builds: [Build], required_owners: Quorum, distrusted: Set<Name>) -> Verdict {
  claim is_right(result, builds, required_owners, distrusted)
  claim (result is :mismatch(_)) == disagree(builds)

  if first_mismatch(builds) is some(pair) { return :mismatch(explain(builds, pair)) }

  first = builds.first() else return :pending(owners: [])
  owners = trusted_owners(builds, distrusted)
  if owners.size < required_owners { return :pending(owners) }
  :confirmed(fingerprint: first.fingerprint, owners)
}

// Returns the first build, and the earliest that differs from it.
pub fn first_mismatch(builds: [Build]) -> Pair? {
  claim (result is not none) == disagree(builds)

  first = try builds.first()
  second = try builds.first_where(build => build.fingerprint != first.fingerprint)
  Pair { first, second }
}

pub fn trusted_owners(builds: [Build], distrusted: Set<Name>) -> List<Name> {
  claim are_owners_of(result, builds, distrusted)

  var owners = List<Name>()
  for build in builds {
    if not distrusted.has(build.builder.owner) { owners.push_unique(build.builder.owner) }
  }

  owners
}
