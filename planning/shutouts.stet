// Which packages wait for a volunteer without certain gaps, so that planning can skip them all at
// once for a builder that has those.
//
// It only repeats what the packages say. It takes a bit per package for each kind of builder, and
// for each path, locale and date that such a package was first built with.

import bitset { BitSet }
import ../builds { Offer }
import ../findings { Circumstance }
import ../gaps { Kind }
import ../investigation { kinds_shut_out }
import ../packages { Package }

// The sets hold the packages' positions.
pub type Shutouts {
  // The packages that have no follow-up for each kind of builder.
  closed: Map<Kind, BitSet> = Map(),
  // The packages whose first build had each value. Any that was never closed may be left out.
  first_built: Map<(Circumstance, Text), BitSet> = Map(),
}

pub fn Shutouts.new() -> Shutouts { Shutouts {} }

pub fn Shutouts.has(self, offer: Offer, position: Size) -> Bool {
  claim result == @shuts_out(offer, position)

  @closed.any((kind, positions) => positions.has(position) and @is_of(kind, offer, position))
}

pub spec fn Shutouts.shuts_out(self, offer: Offer, position: Size) -> Bool {
  opaque
  any kind: Kind { @is_closed(kind, position) and @is_of(kind, offer, position) }
}

spec fn Shutouts.is_closed(self, kind: Kind, position: Size) -> Bool {
  @closed.get(kind) is some(positions) and positions.has(position)
}

// Whether the builder is of this kind, for the package at this position.
fn Shutouts.is_of(self, kind: Kind, offer: Offer, position: Size) -> Bool {
  own = offer.builder.environment
  kind.fixed == offer.fixed
    and not (kind.differing.path and @began_with(:path, own.path, position))
    and not (kind.differing.locale and @began_with(:locale, own.locale, position))
    and not (kind.differing.date and @began_with(:date, own.date, position))
}

// Whether the package at this position bears out all that's said of it.
pub spec fn Shutouts.are_true_of(self, position: Size, package: Package) -> Bool {
  opaque
  every offer: Offer { not (@shuts_out(offer, position) and package.wants(offer)) }
}

pub fn Shutouts.remove_shut_out(self, offer: Offer, edit positions: BitSet) {
  claim every position: Size {
    positions.has(position) == ((old positions).has(position) and not @shuts_out(offer, position))
  }

  own = offer.builder.environment
  for kind, all in @closed {
    invariant every position: Size {
      positions.has(position)
        == ((old positions).has(position) and every done: Kind {
          _rest.has(done) or not (@is_closed(done, position) and @is_of(done, offer, position))
        })
    }

    if kind.fixed != offer.fixed { continue }
    var closed = copy all
    if kind.differing.path { @remove_begun_with(:path, own.path, edit closed) }
    if kind.differing.locale { @remove_begun_with(:locale, own.locale, edit closed) }
    if kind.differing.date { @remove_begun_with(:date, own.date, edit closed) }
    prove every position: Size {
      closed.has(position) == (@is_closed(kind, position) and @is_of(kind, offer, position))
    }

    positions.remove_all(closed)
  }
}

// Notes whom the package at this position now has no follow-up for, if it's waiting to give one.
pub fn Shutouts.update(edit self, position: Size, package: Package, is_waiting: Bool) {
  proved require is_waiting == (package.need() is :follow_up)
  claim @are_true_of(position, package)
  claim every offer: Offer, other: Size {
    other == position or @shuts_out(offer, other) == (old self).shuts_out(offer, other)
  }

  kinds = if is_waiting { kinds_shut_out(package.history) } else { [] }

  @close(position, kinds)
  if kinds.is_empty() { return }

  first = package.history.builds[0].builder.environment
  @begin_with(:path, first.path, position)
  @begin_with(:locale, first.locale, position)
  @begin_with(:date, first.date, position)
  prove every kind in kinds {
    every offer: Offer {
      if @is_of(kind, offer, position) { kind.includes(offer, package.history.builds[0]) }
    }
  }
}

// Closes a package to these kinds, and opens it to all others.
fn Shutouts.close(edit self, position: Size, kinds: [Kind]) {
  claim every kind: Kind, other: Size {
    @is_closed(kind, other)
      == if other == position { kinds.has(kind) } else { (old self).is_closed(kind, other) }
  }

  for _, edit positions in @closed { positions.remove(position) }
  for kind in kinds { @closed.get_or_insert(kind, BitSet()).add(position) }
}

fn Shutouts.begin_with(edit self, circumstance: Circumstance, value: Text, position: Size) {
  @first_built.get_or_insert((circumstance, value), BitSet()).add(position)
}

fn Shutouts.began_with(self, circumstance: Circumstance, value: Text, position: Size) -> Bool {
  @first_built.get((circumstance, value)) is some(positions) and positions.has(position)
}

fn Shutouts.remove_begun_with(
  self,
  circumstance: Circumstance,
  value: Text,
  edit positions: BitSet,
) {
  if @first_built.get((circumstance, value)) is some(begun) { positions.remove_all(begun) }
}
