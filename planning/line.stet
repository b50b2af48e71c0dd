// The positions of the packages that wait for one kind of work, oldest first.

import bitset { BitSet }

pub type Line {
  pub readonly positions: BitSet = BitSet(),
  // Kept so that a walk doesn't begin by passing over all the packages that are done.
  oldest: Size? = none,
}
  claim every position: Size {
    if @has(position) { @oldest is some(oldest) and oldest <= position }
  }

pub fn Line.new() -> Line { Line {} }

pub fn Line.has(self, position: Size) -> Bool { @positions.has(position) }

pub fn Line.set(edit self, position: Size, is_waiting: Bool) {
  claim every other: Size {
    @has(other) == if other == position { is_waiting } else { (old self).has(other) }
  }

  if is_waiting {
    @positions.add(position)
    @oldest = min(@oldest else position, position)
  } else {
    @positions.remove(position)
    if @oldest == position { @oldest = @positions.first_from(position) }
  }
}

pub fn Line.walk(self) -> Walk {
  claim every position: Size { result.has(position) == @has(position) }

  Walk { line: @positions, from: @oldest }
}

// Goes through a line in order, and can be told to skip some of what's left.
pub type Walk {
  line: read BitSet,
  // Where to go on from, or none if the line is empty.
  from: Int?,
  // What to go through instead of the line, once it's been narrowed.
  narrowed: BitSet? = none,
}

fn Walk.positions(self) -> read BitSet {
  if @narrowed is some(narrowed) { narrowed } else { @line }
}

// Whether this position is still to come.
pub spec fn Walk.has(self, position: Size) -> Bool {
  @from is some(from) and from <= position and @positions().has(position)
}

pub fn Walk.peek(self) -> Size? {
  claim if result is some(first) { @has(first) }
  claim every position: Size {
    if @has(position) { result is some(first) and first <= position }
  }

  @positions().first_from(try @from)
}

pub fn Walk.next(edit self) -> Size? {
  claim result == (old self).peek()
  claim every position: Size {
    @has(position) == ((old self).has(position) and result != position)
  }

  position = try @peek()
  @from = position + 1
  position
}

// Skips all but these positions from now on.
pub fn Walk.narrow(edit self, take kept: BitSet) {
  claim every position: Size {
    @has(position) == ((old self).has(position) and (old kept).has(position))
  }

  kept.retain_all(@positions())
  @narrowed = kept
}
