// A set of packages' positions that takes little room while it has few. A BitSet alone takes a bit
// for every earlier package, which is too much for each machine that fails once and then leaves.

import bitset { BitSet }

const max_listed = 16

pub type Positions { listed: List<Size> = [], others: BitSet = BitSet() }

pub fn Positions.new() -> Positions { Positions {} }

pub fn Positions.has(self, position: Size) -> Bool {
  @others.has(position) or @listed.has(position)
}

pub fn Positions.add(edit self, position: Size) {
  claim every other: Size { @has(other) == ((old self).has(other) or other == position) }

  if @listed.size < max_listed { @listed.push_unique(position) } else { @others.add(position) }
}

pub fn Positions.remove(edit self, position: Size) {
  claim every other: Size { @has(other) == ((old self).has(other) and other != position) }

  @listed.retain(other => other != position)
  @others.remove(position)
}

pub fn Positions.remove_from(self, edit all: BitSet) {
  claim every position: Size {
    all.has(position) == ((old all).has(position) and not @has(position))
  }

  for position in @listed { all.remove(position) }
  all.remove_all(@others)
}
