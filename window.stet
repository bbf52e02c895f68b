// Remembers which of the most recent numbers are missing, at one bit each.

import bitset { BitSet }

// A ring of bits, so that sliding moves none of them. Its methods name a number by how far it is
// behind the highest, from 0 to size - 1.
internal type Window { internal readonly size: Size, highest_slot: Size, holes: BitSet }
  where highest_slot < size

// Returns a window with no holes.
internal fn Window.new(size: Size) -> Window {
  require size >= 1

  Window { size, highest_slot: 0, holes: BitSet.new() }
}

internal fn Window.is_hole(self, behind: Int) -> Bool {
  0 <= behind < @size and @holes.has(@slot(behind))
}

internal fn Window.set_hole(edit self, behind: Int, is_hole: Bool) {
  require 0 <= behind < @size

  if is_hole { @holes.add(@slot(behind)) } else { @holes.remove(@slot(behind)) }
}

// Takes in the next number and drops the oldest. Returns true if the one that it dropped was a
// hole.
internal fn Window.slide(edit self, is_hole: Bool) -> Bool {
  dropped_hole = @is_hole(@size - 1)
  @highest_slot = @slot(@size - 1)
  @set_hole(0, is_hole)
  dropped_hole
}

fn Window.slot(self, behind: Int) -> Size {
  require 0 <= behind < @size

  if behind <= @highest_slot { @highest_slot - behind } else { @highest_slot - behind + @size }
}
