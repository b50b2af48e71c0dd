// The calls that add a package, set it aside and try it again.

part of dispatcher

// Puts a package in line, to be built until `required_owners` distinct owners agree or two builds
// differ. The name should identify the exact source, version and target.
export fn Dispatcher.add_package(edit self, name: Name, required_owners: Quorum) fails Refusal {
  claim fails == (old @packages).has(name)
  claim if succeeds { was_added(@packages, name, required_owners, none) }

  @add(name, required_owners, none)
}

// The same, for a package whose work should only go to builders with one of these systems. It waits
// while there's none.
export fn Dispatcher.add_package_for(
  edit self,
  name: Name,
  required_owners: Quorum,
  systems: Systems,
) fails Refusal {
  claim fails == (old @packages).has(name)
  claim if succeeds { was_added(@packages, name, required_owners, systems) }

  @add(name, required_owners, systems)
}

// Stops assigning a package, such as one that's obsolete or fails everywhere. It keeps its verdict,
// and results that are still to come count.
export fn Dispatcher.shelve(edit self, package: Str) fails Refusal {
  claim succeeds == (old @packages).has(package)
  claim every name: Name {
    is_shelved(@packages, name) == (is_shelved(old @packages, name) or succeeds and name == package)
  }

  (@packages.get(package) else fail :unknown_package(package)).shelve()
  @queue.update(@packages, package)
}

// Puts a shelved package back in line, and lets the builders that failed to build it try again. Its
// results stay as they are, and it may have ten more baselines.
export fn Dispatcher.retry(edit self, package: Str) fails Refusal {
  claim succeeds == (old @packages).has(package)
  claim every name: Name {
    is_shelved(@packages, name) == (is_shelved(old @packages, name) and name != package)
  }

  claim every name: Name {
    baselines_of(@packages, name)
      == if name == package { 0 } else { baselines_of(old @packages, name) }
  }

  claim every assignment: Assignment {
    is_failure(@packages, assignment)
      == (is_failure(old @packages, assignment) and assignment.package != package)
  }

  if not @packages.has(package) { fail :unknown_package(package) }
  @queue.lift_all_bars(@packages, package)
  @packages[package].retry()
  @queue.update(@packages, package)
}

fn Dispatcher.add(edit self, name: Name, required_owners: Quorum, systems: Systems?) fails Refusal {
  claim fails == (old @packages).has(name)
  claim if succeeds { was_added(@packages, name, required_owners, systems) }

  if @packages.has(name) { fail :package_exists(name) }
  @packages[name] = Package(required_owners, systems)
  @queue.update_added(@packages, name)
}

spec fn was_added(
  packages: Map<Name, Package>,
  name: Str,
  required_owners: Quorum,
  systems: Systems?,
) -> Bool {
  packages.get(name) is some(package)
    and package.required_owners == required_owners
    and package.systems == systems
}
