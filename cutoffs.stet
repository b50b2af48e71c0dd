// Which packages a fleet's newer builders are barred from, so that planning can skip them all.

import bitset { BitSet }

// A package's cutoff is the lowest number of a builder that shares one of the fleet's bars on it.
pub type Cutoffs {
  by_position: Map<Size, Size> = Map(),
  // Most builders are older than all the failures, or newer than all, and need only these.
  positions: BitSet = BitSet(),
  lowest: Size,
  highest: Size,
}
  claim every position: Size { @positions.has(position) == @by_position.has(position) }
  claim every _, cutoff in @by_position { @lowest <= cutoff <= @highest }

pub fn Cutoffs.new(first: Size) -> Cutoffs { Cutoffs { lowest: first, highest: first } }

// Whether the builder with this number is barred from the package at this position.
pub fn Cutoffs.has(self, number: Size, position: Size) -> Bool {
  @by_position.get(position) is some(cutoff) and cutoff <= number
}

pub fn Cutoffs.set(edit self, position: Size, cutoff: Size) {
  claim every number: Size, other: Size {
    @has(number, other)
      == if other == position { cutoff <= number } else { (old self).has(number, other) }
  }

  @by_position[position] = cutoff
  @positions.add(position)
  @lowest = min(@lowest, cutoff)
  @highest = max(@highest, cutoff)
}

pub fn Cutoffs.remove(edit self, position: Size) {
  claim every number: Size, other: Size {
    @has(number, other) == ((old self).has(number, other) and other != position)
  }

  _ = @by_position.swap_remove(position)
  @positions.remove(position)
}

pub fn Cutoffs.remove_barred(self, number: Size, edit positions: BitSet) {
  claim every position: Size {
    positions.has(position) == ((old positions).has(position) and not @has(number, position))
  }

  if number < @lowest { return }
  if number >= @highest { return positions.remove_all(@positions) }
  for position, cutoff in @by_position {
    if cutoff <= number { positions.remove(position) }
  }
}
