// The call that stops trusting an owner.

part of dispatcher

// Distrusts an owner for good. Their builders are withdrawn, and any later offer of one is refused.
// Their builds stay as evidence, but no longer count toward the owners that a package requires,
// and the investigations that they made are open to others again.
//
// Returns the packages that were confirmed and no longer are, in the order that they were added.
export fn Dispatcher.distrust_owner(edit self, owner: Str) -> List<Name> fails Refusal {
  claim succeeds == any id: Name { (old @roster).owner_of(id) == owner }
  claim if fails or (old @distrusted).has(owner) { identical(self, old self) }
  claim every other: Name {
    @distrusted.has(other) == ((old @distrusted).has(other) or succeeds and other == owner)
  }

  claim if succeeds { were_reopened(result, old @packages, @packages) }

  // Nobody else's builders are disturbed.
  claim withdraws_only(old @roster, @roster, owner)

  builders = @roster.builders_of(owner)
  if builders.is_empty() { fail :unknown_owner(owner) }
  if @distrusted.has(owner) { return [] }

  @withdraw_builders(builders)
  @mark_distrusted(owner)
}

fn Dispatcher.withdraw_builders(edit self, builders: [Name]) fails Refusal {
  proved require every id in builders { @roster.owner_of(id) is not none }
  claim succeeds
  claim every id: Name {
    if builders.has(id) {
      @roster.offered(id) is none and @roster.job_of(id) is none
    } else {
      @roster.offered(id) == (old @roster).offered(id)
        and @roster.job_of(id) == (old @roster).job_of(id)
    }
  }

  claim every name: Name {
    is_confirmed(@packages, name) == is_confirmed(old @packages, name)
  }

  for id in builders { @withdraw_builder(id) }
}

// Adds an owner to the distrusted, once their builders are withdrawn, and returns the packages that
// lose their confirmation by that.
fn Dispatcher.mark_distrusted(edit self, owner: Name) -> List<Name> {
  proved require every id: Name {
    if @roster.owner_of(id) == owner { @roster.offered(id) is none and @roster.job_of(id) is none }
  }

  claim every other: Name {
    @distrusted.has(other) == ((old @distrusted).has(other) or other == owner)
  }

  claim were_reopened(result, old @packages, @packages)

  @distrusted.add(owner)
  tell_packages(owner, edit @packages, edit @queue)
}

// Tells each package that an owner has built that they're distrusted, and returns those that were
// confirmed and no longer are. Like `end`, it finishes a change, and so isn't a method.
fn tell_packages(owner: Name, edit packages: Map<Name, Package>, edit queue: Queue) -> List<Name> {
  proved require queue.is_up_to_date(packages) and queue.exclusions.are_true(packages)
  claim queue.is_up_to_date(packages) and queue.exclusions.are_true(packages)
  claim every name: Name { packages.has(name) == (old packages).has(name) }
  claim every name, now in packages {
    (old packages).get(name) is some(was)
      and now.differs_only_in_distrusted(was)
      and now.has_distrusted(was, owner)
  }

  claim every offer: Offer {
    if (old queue).has_passed_over(old packages, offer) { queue.has_passed_over(packages, offer) }
  }

  claim were_reopened(result, old packages, packages)

  var reopened = List<Name>()
  for at, name in packages.keys() {
    invariant every later in at..packages.size {
      identical(packages.value_at(later), (old packages).value_at(later))
    }

    invariant every done in 0..at {
      packages.value_at(done).has_distrusted((old packages).value_at(done), owner)
    }

    // The packages that are still to come are as they were, so this holds of them too.
    invariant were_reopened(reopened, old packages, packages)

    edit package = packages[name]
    if not package.involves(owner) { continue }

    was_confirmed = package.is_confirmed()
    package.distrust(owner)
    if was_confirmed and not package.is_confirmed() { reopened.push(name) }
    queue.update(packages, name)
  }

  reopened
}

// Whether all but this owner's builders are as they were.
spec fn withdraws_only(before: Roster, after: Roster, owner: Str) -> Bool {
  every id: Name {
    before.owner_of(id) == owner
      or after.offered(id) == before.offered(id) and after.job_of(id) == before.job_of(id)
  }
}

// Whether these are just the packages that were confirmed, and no longer are.
spec fn were_reopened(
  names: [Name],
  before: Map<Name, Package>,
  after: Map<Name, Package>,
) -> Bool {
  every name: Name {
    names.has(name) == (is_confirmed(before, name) and not is_confirmed(after, name))
  }
}
