// The call that says what's known about a package.

part of dispatcher

// Returns a package's verdict so far, and its evidence.
export fn Dispatcher.report(self, package: Str) -> Report fails Refusal {
  claim succeeds == @packages.has(package)

  // It has every result, and the verdict that those call for.
  claim if succeeds and @packages.get(package) is some(found) {
    result.builds == found.history.builds
      and is_right(result.verdict, found.history.builds, found.required_owners, @distrusted)
  }

  claim if succeeds {
    (result.verdict is :confirmed(_, _)) == is_confirmed(@packages, package)
  }

  // No distrusted owner vouches for a package.
  claim if succeeds and result.verdict is :pending(owners) | :confirmed(_, owners) {
    every owner in owners { not @distrusted.has(owner) }
  }

  // It shows the package as it stands, with just its failures.
  claim if succeeds and @packages.get(package) is some(found) {
    result.running == found.running
      and result.is_shelved == found.is_shelved
      and result.systems == found.systems
  }

  claim if succeeds and @packages.get(package) is some(found) {
    every assignment: Assignment {
      result.failed.has(assignment) == found.failures.has(assignment)
    }
  }

  // One machine never counts as two owners.
  claim if succeeds {
    every build in result.builds { @roster.knows(build.builder) }
  }

  claim if succeeds {
    every a in result.builds {
      every b in result.builds {
        if a.builder.id == b.builder.id { a.builder.owner == b.builder.owner }
      }
    }
  }

  // It says whether anything is left to do, and what a volunteer has to be able to set for that.
  claim if succeeds and @packages.get(package) is some(found) {
    result.is_settled
      == (result.running.is_empty() and (result.is_shelved or is_concluded(result, found)))
  }

  claim if succeeds and @packages.get(package) is some(found) {
    every circumstance: Circumstance {
      result.gaps.has(circumstance) == is_remaining_gap(found.history, circumstance)
    }
  }

  // An investigation that runs to its end always finds something.
  claim if succeeds and result.is_settled and not result.is_shelved {
    result.verdict is :confirmed(_, _) | :mismatch(:suspects(_)) | :mismatch(:unrepeatable(_))
  }

  // Nobody can close an investigation by themselves, once they're distrusted.
  claim if succeeds and result.is_settled and not result.is_shelved {
    result.verdict is :mismatch(:unrepeatable(_)) or was_investigated(result.builds, @distrusted)
  }

  found = @packages.get(package) else fail :unknown_package(package)
  proof ends_with_evidence(found.history)
  proof ends_by_trusted_owners(found.history, @distrusted)
  found.report()
}

spec fn is_concluded(report: Report, package: Package) -> Bool {
  match report.verdict {
    :pending(_) => false
    :confirmed(_, _) => true
    :mismatch(_) => not has_open(package.history)
  }
}
