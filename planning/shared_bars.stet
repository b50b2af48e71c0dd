// Which packages one fleet's builders have a shared bar from, so that planning can skip them all.

import bitset { BitSet }

pub type SharedBars {
  // The lowest number of a builder that has the bar, by the package's position.
  cutoffs: Map<Size, Size> = Map(),
  // Most builders are older than all the failures, or newer than all, and need only these.
  positions: BitSet = BitSet(),
  lowest: Size,
  highest: Size,
}
  claim every position: Size { @positions.has(position) == @cutoffs.has(position) }
  claim every _, cutoff in @cutoffs { @lowest <= cutoff <= @highest }

pub fn SharedBars.new(first: Size) -> SharedBars { SharedBars { lowest: first, highest: first } }

// Whether the builder with this number is barred from the package at this position.
pub fn SharedBars.has(self, number: Size, position: Size) -> Bool {
  @cutoffs.get(position) is some(cutoff) and cutoff <= number
}

pub fn SharedBars.set(edit self, position: Size, cutoff: Size) {
  claim every number: Size, other: Size {
    @has(number, other)
      == if other == position { cutoff <= number } else { (old self).has(number, other) }
  }

  @cutoffs[position] = cutoff
  @positions.add(position)
  @lowest = min(@lowest, cutoff)
  @highest = max(@highest, cutoff)
}

pub fn SharedBars.remove(edit self, position: Size) {
  claim every number: Size, other: Size {
    @has(number, other) == ((old self).has(number, other) and other != position)
  }

  _ = @cutoffs.swap_remove(position)
  @positions.remove(position)
}

pub fn SharedBars.remove_barred(self, number: Size, edit positions: BitSet) {
  claim every position: Size {
    positions.has(position) == ((old positions).has(position) and not @has(number, position))
  }

  if number < @lowest { return }
  if number >= @highest { return positions.remove_all(@positions) }
  for position, cutoff in @cutoffs {
    if cutoff <= number { positions.remove(position) }
  }
}
