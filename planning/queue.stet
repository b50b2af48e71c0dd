// Finds the packages that may have work for a builder, without going through them all.
//
// A package decides who may be given its work (packages.stet). This folder repeats what the
// packages say as sets of their positions, so that a dispatch can pass over 64 of them at a time:
//
//   line.stet          The packages that wait for one kind of work, oldest first. The queue has a
//                      line for follow-ups, and one for independent builds.
//   exclusions.stet    Those that a builder can't take because of its owner, its system or a bar.
//     positions.stet     The set in which that keeps a machine's own bars.
//     shared_bars.stet   The one in which it keeps a fleet's shared bars.
//   shutouts.stet      Those whose investigations a builder is kept out of by its gaps.
//
// A package is a candidate for a builder if it's in a line, and neither of the other two rules it
// out. plan.stet walks the lines, skips what isn't a candidate, and asks each package that's left.
// turns.stet says which owners get an independent build.

import bitset { BitSet }
import ../builds {
  Assignment, Builder, Fixed, Name, Offer, Pair, Purpose, are_distinct, have_distinct_builders,
}
import ./exclusions { Exclusions }
import ./line { Line, Walk }
import ../packages { Need, Package }
import ./shutouts { Shutouts }
import ./turns { Rota, Turns }

part plan, proofs/plan

// The packages that need a builder, by their positions, so that planning can skip the rest.
pub type Queue {
  follow_ups: Line = Line(),
  missing_owners: Line = Line(),
  pub readonly exclusions: Exclusions = Exclusions(),
  shutouts: Shutouts = Shutouts(),
  // The packages that have changed since the last dispatch.
  pub readonly changed: Set<Size> = Set(),
}

pub fn Queue.new() -> Queue { Queue {} }

// Whether it lists just what the package at this position needs.
pub spec fn Queue.lists(self, position: Size, need: Need) -> Bool {
  @follow_ups.has(position) == (need is :follow_up)
    and @missing_owners.has(position) == (need is :owners(_))
}

pub spec fn Queue.describes(self, position: Size, package: Package) -> Bool {
  @lists(position, package.need()) and @shutouts.are_true_of(position, package)
}

pub spec fn Queue.is_up_to_date(self, packages: Map<Name, Package>) -> Bool {
  (every position in 0..packages.size { @describes(position, packages.value_at(position)) })
    and every position: Size { position < packages.size or @lists(position, :nothing) }
}

pub spec fn Queue.is_up_to_date_except(self, packages: Map<Name, Package>, name: Str) -> Bool {
  (every position in 0..packages.size {
    packages.key_at(position) == name or @describes(position, packages.value_at(position))
  }) and every position: Size { position < packages.size or @lists(position, :nothing) }
}

// Whether only a package that has changed since the last dispatch could want this builder.
pub spec fn Queue.has_passed_over(self, packages: Map<Name, Package>, offer: Offer) -> Bool {
  every position in 0..packages.size {
    @changed.has(position) or not packages.value_at(position).wants(offer)
  }
}

pub spec fn Queue.has_passed_over_except(
  self,
  packages: Map<Name, Package>,
  offer: Offer,
  name: Str,
) -> Bool {
  every position in 0..packages.size {
    packages.key_at(position) == name
      or @changed.has(position)
      or not packages.value_at(position).wants(offer)
  }
}

// Brings the queue up to date after a change to a package.
pub fn Queue.update(edit self, packages: Map<Name, Package>, name: Str) {
  proved require packages.has(name) and @is_up_to_date_except(packages, name)
  claim @is_up_to_date(packages)
  claim every position in 0..packages.size {
    @changed.has(position) == ((old @changed).has(position) or packages.key_at(position) == name)
  }

  position = position_of(packages, name)
  need = packages.value_at(position).need()
  @follow_ups.set(position, is_waiting: need is :follow_up)
  @missing_owners.set(position, is_waiting: need is :owners(_))
  @shutouts.update(position, packages.value_at(position), is_waiting: need is :follow_up)
  @changed.add(position)
}

// The same, for a package that has just been added.
pub fn Queue.update_added(edit self, packages: Map<Name, Package>, name: Str) {
  proved require packages.has(name) and @is_up_to_date_except(packages, name)
  proved require @exclusions.are_true(packages)
  claim @is_up_to_date(packages) and @exclusions.are_true(packages)

  position = position_of(packages, name)
  if packages.value_at(position).systems is some(systems) {
    @exclusions.restrict(position, systems)
  }

  @update(packages, name)
}

// The same, for an assignment that has started or ended, or has a new result or failure.
pub fn Queue.update_for(edit self, packages: Map<Name, Package>, assignment: Assignment) {
  proved require packages.has(assignment.package)
  proved require @is_up_to_date_except(packages, assignment.package)
  proved require @exclusions.are_true_except(packages, assignment)
  claim @is_up_to_date(packages) and @exclusions.are_true(packages)

  position = position_of(packages, assignment.package)
  @exclusions.update(position, packages.value_at(position), assignment.builder)
  @update(packages, assignment.package)
}

// Forgets who is barred from a package, whose failures are about to be cleared.
pub fn Queue.lift_all_bars(edit self, packages: Map<Name, Package>, name: Str) {
  proved require packages.has(name) and @exclusions.are_true(packages)
  claim @exclusions.are_true(packages)
  claim packages.position(name) is some(position) and @exclusions.bars_nobody(position)

  position = position_of(packages, name)
  @exclusions.lift_all_bars(position, packages.value_at(position))
}

pub fn Queue.forget_changes(edit self) { @changed = Set() }

fn position_of(packages: Map<Name, Package>, name: Str) -> Size {
  packages.position(name) else panic("no package is ever removed")
}

// Returns the next package that may have work for an idle builder. The last dispatch left none, so
// either the package has changed since then, or it's a candidate for a builder that has arrived.
fn Queue.next_package(self, edit walk: Walk, arrivals: Map<Str, read Offer>) -> Size? {
  claim if result is some(position) { (old walk).has(position) }
  claim every position: Size {
    if walk.has(position) { (old walk).has(position) and result is not none }
  }

  claim every position: Size {
    if (old walk).has(position) {
      walk.has(position) or result == position or @may_skip(position, arrivals)
    }
  }

  @skip_ahead(edit walk, arrivals)
  walk.next()
}

// Brings a walk to that package, without passing it.
fn Queue.skip_ahead(self, edit walk: Walk, arrivals: Map<Str, read Offer>) {
  claim every position: Size {
    if walk.has(position) { (old walk).has(position) }
  }

  claim every position: Size {
    if (old walk).has(position) { walk.has(position) or @may_skip(position, arrivals) }
  }

  // Narrowing takes time for each arrival, and isn't needed while they're all finding work.
  position = walk.peek() else return
  if not @changed.has(position) and not arrivals.any((_, offer) => @is_candidate(position, offer)) {
    walk.narrow(@shortlist(arrivals))
  }
}

// Whether a package is waiting, and nothing here says that this builder can't take it.
fn Queue.is_candidate(self, position: Size, offer: Offer) -> Bool {
  not @exclusions.is_unlisted(offer.builder.environment.system, position)
    and not @exclusions.has_own_bar(offer.builder, position)
    and not @exclusions.has_shared_bar(offer, position)
    and not @shutouts.has(offer, position)
    and (@follow_ups.has(position)
      or @missing_owners.has(position)
        and not @exclusions.is_involved(offer.builder.owner, position))
}

// The packages that have changed, or are candidates for one of these builders.
fn Queue.shortlist(self, arrivals: Map<Str, read Offer>) -> BitSet {
  claim every position: Size { result.has(position) or @may_skip(position, arrivals) }

  var shortlist = BitSet.of(@changed.keys())
  for _, offer in arrivals { shortlist.add_all(@candidates_for(offer)) }

  shortlist
}

fn Queue.candidates_for(self, offer: Offer) -> BitSet {
  claim every position: Size { result.has(position) == @is_candidate(position, offer) }

  var candidates = copy @missing_owners.positions
  @exclusions.remove_involved(offer.builder.owner, edit candidates)
  candidates.add_all(@follow_ups.positions)
  @exclusions.remove_unlisted(offer.builder.environment.system, edit candidates)
  @exclusions.remove_barred(offer, edit candidates)
  @shutouts.remove_shut_out(offer, edit candidates)
  candidates
}
