// Who the builders are, and which of them are free.

import sorted { SortedMap }
import ./builds { Builder, Fixed, Name, Offer, are_distinct }

type Member { offer: Offer, is_available: Bool = true, assignment: Size? = none }

fn Member.is_idle(self) -> Bool { @is_available and @assignment is none }

// A builder that withdraws stays a member, so that it can't come back with another owner.
pub type Roster {
  members: Map<Name, Member>,
  // The numbers of those that are idle, so that a dispatch needn't go through all that have left.
  idle_numbers: SortedMap<Size, ()> = SortedMap(),
  // The builders that were offered or freed since the last dispatch.
  pub readonly arrivals: Set<Name> = Set(),
}
  claim every id, member in @members { member.offer.builder.id == id }
  claim are_numbered(@members, @idle_numbers)
  // A builder keeps its number, so one that isn't new since a failure never becomes so.
  claim every method {
    (old self).size() <= @size() and every id: Name {
      if (old self).number_of(id) is some(number) { @number_of(id) == number }
    }
  }

// Whether each member's number is its position, and `idle` has just those of the idle ones.
spec fn are_numbered(members: Map<Name, Member>, idle: SortedMap<Size, ()>) -> Bool {
  opaque
  idle.is_valid()
    and (every at in 0..members.size { members.value_at(at).offer.number == at })
    and every number: Size {
      idle.has(number) == (number < members.size and members.value_at(number).is_idle())
    }
}

pub fn Roster.new() -> Roster { Roster { members: Map() } }

// How many builders were ever offered, which is the number that the next new one gets.
pub fn Roster.size(self) -> Size { @members.size }

pub fn Roster.number_of(self, id: Str) -> Size? { @members.position(id) }

// The offer of this builder, with the number that it has or would get.
pub fn Roster.numbered(self, builder: Builder, fixed: Fixed) -> Offer {
  claim result.builder == builder and result.fixed == fixed
  claim (result.number >= @size()) == (@owner_of(builder.id) is none)

  Offer { number: @number_of(builder.id) else @size(), builder, fixed }
}

pub fn Roster.owner_of(self, id: Str) -> Str? { (try @members.get(id)).offer.builder.owner }

// The ids of an owner's builders, including those that have been withdrawn.
pub fn Roster.builders_of(self, owner: Str) -> List<Name> {
  claim every id: Name { result.has(id) == (@owner_of(id) == owner) }

  @members.filter_map((id, member) => if member.offer.builder.owner == owner { id } else { none })
}

// Whether this builder is a member, and has the owner that it's registered with.
pub spec fn Roster.knows(self, builder: Builder) -> Bool { @owner_of(builder.id) == builder.owner }

// The builder as it was last offered, unless it has been withdrawn since.
pub spec fn Roster.offered(self, id: Str) -> Offer? {
  if @members.get(id) is some(member) and member.is_available { member.offer } else { none }
}

// The same, even if it has been withdrawn.
pub fn Roster.last_offer(self, id: Str) -> read Offer? { (try @members.get(id)).offer }

// The id of the assignment that the builder is busy with.
pub spec fn Roster.job_of(self, id: Str) -> Size? { (try @members.get(id)).assignment }

// Whether no builder of these owners is on offer or at work.
pub spec fn Roster.has_withdrawn(self, owners: Set<Name>) -> Bool {
  opaque
  every id: Name {
    if @owner_of(id) is some(owner) and owners.has(owner) {
      @offered(id) is none and @job_of(id) is none
    }
  }
}

pub spec fn Roster.is_idle(self, offer: Offer) -> Bool {
  @offered(offer.builder.id) == offer and @job_of(offer.builder.id) is none
}

// Adds a builder or updates it. It keeps any assignment that it has.
pub fn Roster.offer(edit self, offer: Offer) {
  proved require offer == @numbered(offer.builder, offer.fixed)

  edit member = @members.get_or_insert(offer.builder.id, Member { offer })
  member.offer = offer
  member.is_available = true
  if member.is_idle() { _ = @idle_numbers.put(offer.number, ()) }
  @arrivals.add(offer.builder.id)
}

// Returns the assignment that the builder has, if any.
pub fn Roster.withdraw(edit self, id: Str) -> Size? {
  proved require @owner_of(id) is not none
  claim every offer: Offer {
    if @is_idle(offer) { (old self).is_idle(offer) }
  }

  edit member = @members[id]
  member.is_available = false
  _ = @idle_numbers.remove(member.offer.number)
  member.assignment
}

pub fn Roster.occupy(edit self, id: Str, assignment: Size) {
  proved require @owner_of(id) is not none

  edit member = @members[id]
  member.assignment = assignment
  _ = @idle_numbers.remove(member.offer.number)
}

// Frees a builder, unless it has already gone on to another assignment.
pub fn Roster.release(edit self, id: Str, assignment: Size) {
  proved require @owner_of(id) is not none
  claim every other: Name {
    @job_of(other)
      == if other == id and (old self).job_of(id) == assignment {
        none
      } else {
        (old self).job_of(other)
      }
  }

  edit member = @members[id]
  if member.assignment == assignment {
    member.assignment = none
    if member.is_idle() { _ = @idle_numbers.put(member.offer.number, ()) }
    @arrivals.add(id)
  }
}

pub fn Roster.forget_arrivals(edit self) { @arrivals = Set() }

pub fn Roster.get_idle(self, id: Str) -> read Offer? {
  member = try @members.get(id)
  if member.is_idle() { member.offer } else { none }
}

// These are borrowed, since most of the builders may be idle at every dispatch.
pub fn Roster.idle(self) -> List<read Offer> {
  claim every offer in result { @knows(offer.builder) and @is_idle(offer) }
  claim every offer: Offer {
    if @is_idle(offer) { result.has(offer) }
  }

  claim are_distinct(result)

  @idle_numbers.keys().map(number => @members.value_at(number).offer)
}

pub fn Roster.idle_arrivals(self) -> Map<Str, read Offer> {
  claim every offer: Offer {
    if @is_idle(offer) and @arrivals.has(offer.builder.id) { result.get(offer.builder.id) == offer }
  }

  var idle = Map<Str, read Offer>()
  for id in @arrivals {
    invariant every offer: Offer {
      if @is_idle(offer) and @arrivals.has(offer.builder.id) and not _rest.has(offer.builder.id) {
        idle.get(offer.builder.id) == offer
      }
    }

    if @get_idle(id) is some(offer) { idle[id] = offer }
  }

  idle
}
