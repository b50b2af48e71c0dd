// Whose turn it is for an independent build.
//
// It goes to the owner whose latest assignment, of any kind, is oldest. Owners who've had none come
// first, in the order that they were first offered. Turns remembers that between dispatches, and a
// Rota has the owners of the idle builders in that order during one.

import ../builds { Assignment, Name, Offer, are_distinct }
import ../packages { Package }

pub type Turns {
  // The id of each owner's latest assignment, in the order that they were first offered.
  latest: Map<Name, Size?> = Map(),
}

pub fn Turns.new() -> Turns { Turns {} }

// Adds an owner, unless they're known already.
pub fn Turns.add(edit self, owner: Name) { _ = @latest.get_or_insert(owner, none) }

pub fn Turns.note(edit self, assignment: Assignment) {
  @latest[assignment.builder.owner] = assignment.id
}

// The owner with the lowest rank goes first. It's the id of their latest assignment, and is
// negative if they've had none.
fn Turns.rank(self, owner: Str) -> Int {
  position = @latest.position(owner) else panic("no owner is ever removed")
  @latest.value_at(position) else (position - @latest.size)
}

pub type Rota {
  // Each owner's idle builders, with the owner whose turn it is first. Grouping them lets a package
  // pass over all of an owner's at once.
  idle: Map<Str, List<read Offer>>,
}
  claim is_by_owner(@idle)

// The assignments that are `planned` already in this dispatch count as turns too.
pub fn Rota.new(idle: [read Offer], turns: Turns, planned: [Assignment]) -> Rota {
  from idle
  proved require are_distinct(idle)
  claim every offer: Offer { result.has(offer) == idle.has(offer) }

  groups = idle.group_by(offer => offer.builder.owner[..])
  prove is_by_owner(groups) and every offer: Offer { holds(groups, offer) == idle.has(offer) }
  Rota { idle: in_turn(groups, turns, planned) }
}

fn in_turn(
  take idle: Map<Str, List<read Offer>>,
  turns: Turns,
  planned: [Assignment],
) -> Map<Str, List<read Offer>> {
  from idle
  claim every owner, offers in result { (old idle).get(owner) == offers }
  claim every owner, _ in old idle { result.has(owner) }

  latest = Map.of(planned, assignment => (assignment.builder.owner[..], assignment.id))
  var groups = idle.into_list()
  groups.sort_by_int(((owner, _)) => latest.get(owner) else turns.rank(owner))
  Map.of_pairs(groups)
}

pub spec fn Rota.has(self, offer: Offer) -> Bool { holds(@idle, offer) }

pub fn Rota.is_empty(self) -> Bool { @idle.is_empty() }

// Takes a builder that the package suits from each of the next `count` owners who have one, and
// have had nothing to do with it. Those owners then go to the back.
pub fn Rota.take_turns(edit self, package: Package, count: Int) -> List<read Offer> {
  claim are_chosen(result, package, old @idle, @idle)

  // It takes fewer only if no other owner could be given the package.
  claim result.size == count or every offer: Offer {
    if @has(offer) { is_passed_over(offer, package, result) }
  }

  var chosen = List<read Offer>()
  for owner, edit offers in @idle {
    invariant is_by_owner(@idle) and are_chosen(chosen, package, old @idle, @idle)
    invariant every offer in chosen { not _rest.has(offer.builder.owner) }
    invariant every offer: Offer {
      if holds(@idle, offer) and not _rest.has(offer.builder.owner) {
        is_passed_over(offer, package, chosen)
      }
    }

    if chosen.size == count { break }
    if package.involves(owner) { continue }
    at = offers.find_where(offer => package.suits(offer)) else continue
    chosen.push(offers.remove(at))
  }

  if not chosen.is_empty() { @send_back(chosen) }
  chosen
}

// Moves the owners of these builders to the back, or drops them if they have no others.
fn Rota.send_back(edit self, chosen: [read Offer]) {
  claim every offer: Offer { @has(offer) == (old self).has(offer) }

  back = @idle.filter((owner, offers) => has_one_of(owner, chosen) and not offers.is_empty())
  @idle.retain((owner, _) => not has_one_of(owner, chosen))
  for owner, offers in back {
    invariant every other, kept in @idle { (old @idle).get(other) == kept }
    invariant every other, was in old @idle {
      @idle.has(other) or _rest.has(other) or was.is_empty()
    }

    @idle[owner] = offers
  }
}

inline fn has_one_of(owner: Str, offers: [read Offer]) -> Bool {
  offers.any(offer => offer.builder.owner == owner)
}

spec fn is_by_owner(idle: Map<Str, List<read Offer>>) -> Bool {
  every owner, offers in idle {
    are_distinct(offers) and every offer in offers { offer.builder.owner == owner }
  }
}

spec fn holds(idle: Map<Str, List<read Offer>>, offer: Offer) -> Bool {
  idle.get(offer.builder.owner) is some(offers) and offers.has(offer)
}

// Whether just these builders were taken, and each is a different owner's who may build the
// package.
spec fn are_chosen(
  chosen: [Offer],
  package: Package,
  before: Map<Str, List<read Offer>>,
  after: Map<Str, List<read Offer>>,
) -> Bool {
  (every offer in chosen {
    holds(before, offer) and package.suits(offer) and not package.involves(offer.builder.owner)
  })
    and (every i in 0..chosen.size {
      every j in 0..i { chosen[i].builder.owner != chosen[j].builder.owner }
    })
    and every offer: Offer {
      holds(after, offer) == (holds(before, offer) and not chosen.has(offer))
    }
}

// Whether the package can't have this builder as well as the chosen ones.
spec fn is_passed_over(offer: Offer, package: Package, chosen: [Offer]) -> Bool {
  not package.suits(offer)
    or package.involves(offer.builder.owner)
    or any other in chosen { other.builder.owner == offer.builder.owner }
}
