// The calls that say which builders are available.

part of dispatcher

// Says that a builder is available, or that its environment has changed, and that it can set its
// path, locale and date. It's then given one assignment at a time, until it's withdrawn.
export fn Dispatcher.offer_builder(edit self, builder: Builder) fails Refusal {
  claim fails == is_unwelcome(builder, old @roster, @distrusted)
  claim offers_only(old @roster, @roster, (old @roster).numbered(builder, Fixed {}), succeeds)

  @offer_fixed_builder(builder, Fixed {})
}

// The same, for a builder that can't set some of those. Its later assignments keep the values that
// it has here for them.
export fn Dispatcher.offer_fixed_builder(edit self, builder: Builder, fixed: Fixed) fails Refusal {
  claim fails == is_unwelcome(builder, old @roster, @distrusted)
  claim offers_only(old @roster, @roster, (old @roster).numbered(builder, fixed), succeeds)

  if @distrusted.has(builder.owner) { fail :distrusted_owner(builder.owner) }

  // Otherwise one machine could confirm a package by itself.
  if @roster.owner_of(builder.id) is some(owner) and owner != builder.owner {
    fail :owner_changed(builder.id, owner)
  }

  offer = @roster.numbered(builder, fixed)
  is_changed = @roster.last_offer(builder.id) != offer
  @roster.offer(offer)
  @turns.add(builder.owner)
  if is_changed { @extend_stints_after_offer(offer) }
}

// Says that a builder has gone, and cancels its assignment. Its finished builds still count.
export fn Dispatcher.withdraw_builder(edit self, builder: Str) fails Refusal {
  claim fails == ((old @roster).owner_of(builder) is none)
  claim ends_only(old @roster, @roster, (old @roster).job_of(builder))
  claim every id: Name {
    @roster.offered(id) == if id == builder { none } else { (old @roster).offered(id) }
  }

  if @roster.owner_of(builder) is none { fail :unknown_builder(builder) }
  if @roster.withdraw(builder) is some(id) {
    end(@assignments[id], edit @packages, edit @roster, edit @queue)
  }
}

// Whether its owner is distrusted, or it was first offered with another.
spec fn is_unwelcome(builder: Builder, roster: Roster, distrusted: Set<Name>) -> Bool {
  distrusted.has(builder.owner)
    or roster.owner_of(builder.id) is some(owner) and owner != builder.owner
}

// Whether this offer now stands if it was accepted, and all others are as they were.
spec fn offers_only(before: Roster, after: Roster, offer: Offer, is_accepted: Bool) -> Bool {
  (not is_accepted or after.knows(offer.builder))
    and (every id: Name {
      id == offer.builder.id or after.owner_of(id) == before.owner_of(id)
    })
    and every id: Name {
      after.offered(id)
        == if is_accepted and id == offer.builder.id { some(offer) } else { before.offered(id) }
    }
}
