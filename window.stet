// Remembers which of the most recent numbers are missing, at one bit each.

import bitset { BitSet }

// A ring of bits, so that sliding moves none of them. Its methods name a number by how far it is
// behind the highest, from 0 to size - 1.
internal type Window { internal readonly size: Size, highest_slot: Size, holes: BitSet }
  where highest_slot < size
  // A BitSet grows to fit the largest number that it's given, so this limits its memory.
  claim every slot: Int {
    if @holes.has(slot) { slot < @size }
  }

// Returns a window with no holes.
internal fn Window.new(size: Size) -> Window {
  require size >= 1
  claim result.size == size and result.hole_count() == 0
  claim every behind: Int { not result.is_hole(behind) }

  Window { size, highest_slot: 0, holes: BitSet.new() }
}

internal fn Window.is_hole(self, behind: Int) -> Bool {
  0 <= behind < @size and @holes.has(@slot(behind))
}

internal fn Window.set_hole(edit self, behind: Int, is_hole: Bool) {
  require 0 <= behind < @size
  claim @size == old @size and @is_hole(behind) == is_hole
  claim every other: Int {
    other == behind or @is_hole(other) == (old self).is_hole(other)
  }

  claim @hole_count() == (old self).hole_count() - Int((old self).is_hole(behind)) + Int(is_hole)

  if is_hole { @holes.add(@slot(behind)) } else { @holes.remove(@slot(behind)) }
  proof count_after_change(old self, self, behind, @size)
}

// Takes in the next number and drops the oldest. Returns true if the one that it dropped was a
// hole.
internal fn Window.slide(edit self, is_hole: Bool) -> Bool {
  claim @size == old @size and @is_hole(0) == is_hole and result == (old self).is_hole(@size - 1)
  claim every behind in 1..@size { @is_hole(behind) == (old self).is_hole(behind - 1) }
  claim @hole_count() == (old self).hole_count() - Int(result) + Int(is_hole)

  dropped_hole = @is_hole(@size - 1)
  @highest_slot = @slot(@size - 1)
  @set_hole(0, is_hole)
  proof count_after_slide(old self, self, @size)
  dropped_hole
}

fn Window.slot(self, behind: Int) -> Size {
  require 0 <= behind < @size

  if behind <= @highest_slot { @highest_slot - behind } else { @highest_slot - behind + @size }
}

internal spec fn Window.hole_count(self) -> Int { @holes_within(@size) }

// Counts the holes among this many of the highest numbers.
spec fn Window.holes_within(self, count: Size) -> Int {
  claim 0 <= result <= count
  claim (result == 0) == every behind in 0..count { not @is_hole(behind) }

  if count == 0 { 0 } else { @holes_within(count - 1) + Int(@is_hole(count - 1)) }
}

proof fn count_after_change(before: Window, after: Window, changed: Size, count: Size) {
  require every other in 0..count {
    other == changed or after.is_hole(other) == before.is_hole(other)
  }

  claim after.holes_within(count) - before.holes_within(count)
    == if changed < count { Int(after.is_hole(changed)) - Int(before.is_hole(changed)) } else { 0 }

  if count > 0 { count_after_change(before, after, changed, count - 1) }
}

proof fn count_after_slide(before: Window, after: Window, count: Size) {
  require count >= 1
  require every behind in 1..count { after.is_hole(behind) == before.is_hole(behind - 1) }
  claim after.holes_within(count) == before.holes_within(count - 1) + Int(after.is_hole(0))

  if count > 1 { count_after_slide(before, after, count - 1) }
}
