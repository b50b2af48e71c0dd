// Which packages a builder can't take, so that planning can skip them all at once.
//
// It only repeats what the packages say. It takes a bit per package for each owner, for each
// system that's listed, for each fleet that has failed, and for each machine that has failed often.

import bitset { BitSet }
import ../builds { Assignment, Builder, Fleet, Name, Offer }
import ./shared_bars { SharedBars }
import ../packages { Package }
import ./positions { Positions }

// The sets hold the packages' positions.
pub type Exclusions {
  // What each owner has built or is building.
  involved: Map<Name, BitSet> = Map(),
  // What each machine has its own bar from, by its builder's id and its system.
  own_bars: Map<(Name, Text), Positions> = Map(),
  // What each fleet's newer builders have a shared bar from.
  shared_bars: Map<Fleet, SharedBars> = Map(),
  // The packages that have a list of systems, and those that list each system.
  restricted: BitSet = BitSet(),
  listing: Map<Text, BitSet> = Map(),
}

pub fn Exclusions.new() -> Exclusions { Exclusions {} }

pub fn Exclusions.is_involved(self, owner: Str, position: Size) -> Bool {
  @involved.get(owner) is some(positions) and positions.has(position)
}

pub fn Exclusions.has_own_bar(self, builder: Builder, position: Size) -> Bool {
  @own_bars_of(builder) is some(positions) and positions.has(position)
}

pub fn Exclusions.has_shared_bar(self, offer: Offer, position: Size) -> Bool {
  @shared_bars.get(offer.builder.fleet()) is some(bars) and bars.has(offer.number, position)
}

pub fn Exclusions.is_unlisted(self, system: Str, position: Size) -> Bool {
  @restricted.has(position)
    and not (@listing.get(system) is some(positions) and positions.has(position))
}

// Whether the packages bear out every exclusion.
pub spec fn Exclusions.are_true(self, packages: Map<Name, Package>) -> Bool {
  opaque
  (every owner: Name, position: Size {
    if @is_involved(owner, position) {
      position < packages.size and packages.value_at(position).involves(owner)
    }
  })
    and every builder: Builder, position: Size {
      if @has_own_bar(builder, position) {
        position < packages.size and packages.value_at(position).failures.has_own_bar(builder)
      }
    }
    and every offer: Offer, position: Size {
      if @has_shared_bar(offer, position) {
        position < packages.size and packages.value_at(position).failures.has_shared_bar(offer)
      }
    }
    and @has_true_systems(packages)
}

// The same, apart from those of this assignment's owner, machine and fleet, at its package.
pub spec fn Exclusions.are_true_except(
  self,
  packages: Map<Name, Package>,
  assignment: Assignment,
) -> Bool {
  (every owner: Name, position: Size {
    if @is_involved(owner, position) {
      position < packages.size
        and (packages.value_at(position).involves(owner)
          or packages.key_at(position) == assignment.package and owner == assignment.builder.owner)
    }
  })
    and every builder: Builder, position: Size {
      if @has_own_bar(builder, position) {
        position < packages.size
          and (packages.value_at(position).failures.has_own_bar(builder)
            or packages.key_at(position) == assignment.package
              and builder.is_same_machine(assignment.builder))
      }
    }
    and every offer: Offer, position: Size {
      if @has_shared_bar(offer, position) {
        position < packages.size
          and (packages.value_at(position).failures.has_shared_bar(offer)
            or packages.key_at(position) == assignment.package
              and offer.builder.fleet() == assignment.builder.fleet())
      }
    }
    and @has_true_systems(packages)
}

spec fn Exclusions.has_true_systems(self, packages: Map<Name, Package>) -> Bool {
  every system: Text, position: Size {
    if @is_unlisted(system, position) {
      position < packages.size and not packages.value_at(position).is_for(system)
    }
  }
}

pub fn Exclusions.remove_involved(self, owner: Str, edit positions: BitSet) {
  if @involved.get(owner) is some(involved) { positions.remove_all(involved) }
}

// Removes the packages that this builder has either kind of bar from.
pub fn Exclusions.remove_barred(self, offer: Offer, edit positions: BitSet) {
  if @own_bars_of(offer.builder) is some(bars) { bars.remove_from(edit positions) }
  if @shared_bars.get(offer.builder.fleet()) is some(bars) {
    bars.remove_barred(offer.number, edit positions)
  }
}

pub fn Exclusions.remove_unlisted(self, system: Str, edit positions: BitSet) {
  var unlisted = copy @restricted
  if @listing.get(system) is some(listing) { unlisted.remove_all(listing) }
  positions.remove_all(unlisted)
}

// Notes the systems of a new package.
pub fn Exclusions.restrict(edit self, position: Size, systems: [Text]) {
  claim every system: Text, other: Size {
    if @is_unlisted(system, other) {
      if other == position {
        not systems.has(system)
      } else {
        (old self).is_unlisted(system, other)
      }
    }
  }

  @restricted.add(position)
  for system in systems { @listing.get_or_insert(system, BitSet()).add(position) }
}

// Notes what the package at this position now says of a builder, its owner and its fleet.
pub fn Exclusions.update(edit self, position: Size, package: Package, builder: Builder) {
  claim every owner: Name, other: Size {
    @is_involved(owner, other)
      == if owner == builder.owner and other == position {
        package.involves(owner)
      } else {
        (old self).is_involved(owner, other)
      }
  }

  claim every who: Builder, other: Size {
    @has_own_bar(who, other)
      == if who.is_same_machine(builder) and other == position {
        package.failures.has_own_bar(who)
      } else {
        (old self).has_own_bar(who, other)
      }
  }

  claim every offer: Offer, other: Size {
    @has_shared_bar(offer, other)
      == if offer.builder.fleet() == builder.fleet() and other == position {
        package.failures.has_shared_bar(offer)
      } else {
        (old self).has_shared_bar(offer, other)
      }
  }

  edit involved = @involved.get_or_insert(builder.owner, BitSet())
  if package.involves(builder.owner) { involved.add(position) } else { involved.remove(position) }

  @lift_bars_from(position, builder)
  if package.failures.has_own_bar(builder) {
    @own_bars.get_or_insert((builder.id, builder.environment.system), Positions()).add(position)
  }

  if package.failures.fleet_cutoff(builder.fleet()) is some(cutoff) {
    @shared_bars.get_or_insert(builder.fleet(), SharedBars(cutoff)).set(position, cutoff)
  }
}

pub spec fn Exclusions.bars_nobody(self, position: Size) -> Bool {
  (every builder: Builder { not @has_own_bar(builder, position) })
    and every offer: Offer { not @has_shared_bar(offer, position) }
}

// Forgets every bar from the package at this position, without going through every machine.
pub fn Exclusions.lift_all_bars(edit self, position: Size, package: Package) {
  claim every who: Builder, other: Size {
    @has_own_bar(who, other)
      == ((old self).has_own_bar(who, other)
        and not (other == position and package.failures.has_own_bar(who)))
  }

  claim every offer: Offer, other: Size {
    if @has_shared_bar(offer, other) {
      (old self).has_shared_bar(offer, other)
        and not (other == position and package.failures.has_shared_bar(offer))
    }
  }

  failures = package.failures.list()
  for at, failure in failures {
    invariant every who: Builder, other: Size {
      @has_own_bar(who, other)
        == ((old self).has_own_bar(who, other)
          and (other != position
            or every done in failures[..at] { not who.is_same_machine(done.builder) }))
    }

    invariant every offer: Offer, other: Size {
      if @has_shared_bar(offer, other) {
        (old self).has_shared_bar(offer, other)
          and (other != position
            or every done in failures[..at] { offer.builder.fleet() != done.builder.fleet() })
      }
    }

    @lift_bars_from(position, failure.builder)
  }
}

// Forgets just this machine's own bar from a package, and the one that its fleet shares.
fn Exclusions.lift_bars_from(edit self, position: Size, builder: Builder) {
  claim every who: Builder, other: Size {
    @has_own_bar(who, other)
      == ((old self).has_own_bar(who, other)
        and not (other == position and who.is_same_machine(builder)))
  }

  claim every offer: Offer, other: Size {
    @has_shared_bar(offer, other)
      == ((old self).has_shared_bar(offer, other)
        and not (other == position and offer.builder.fleet() == builder.fleet()))
  }

  if edit @own_bars.get((builder.id, builder.environment.system)) is some(bars) {
    bars.remove(position)
  }

  if edit @shared_bars.get(builder.fleet()) is some(bars) { bars.remove(position) }
}

fn Exclusions.own_bars_of(self, builder: Builder) -> read Positions? {
  @own_bars.get((builder.id, builder.environment.system))
}
