// Remembers which of the most recent numbers are missing, at one bit each, and which were overdue,
// at another. A bit takes no memory until one is set, so with no deadline the second is free.

import bitset { BitSet }

internal type Status = on_time | overdue | hole

// A ring of bits, so that sliding moves none of them. It has a place for each number that's from 0
// to size - 1 behind the highest, and its methods name them that way. A slot is where in the ring
// a place's bits are.
internal type Window {
  internal readonly size: Size,
  // How many of the highest places have a number. Any others are below the run's range.
  internal readonly filled: Size,
  // How many of the highest places haven't been settled. The others have been counted already, and
  // keep their bits only to say which of them were received.
  internal readonly unsettled: Size,
  highest_slot: Size,
  holes: BitSet,
  overdue: BitSet,
} where highest_slot < size and filled <= size and unsettled <= size
  // A BitSet grows to fit the largest number that it's given, so this limits its memory.
  claim every slot: Int {
    if @holes.has(slot) or @overdue.has(slot) { slot < @size }
  }

// Returns a window that has just one number, which was on time.
internal fn Window.new(size: Size) -> Window {
  require size >= 1
  claim result.size == size and result.hole_count() == 0 and result.overdue_count() == 0
  claim result.unsettled == size and result.filled == 1 and result.status(0) == :on_time
  claim every behind: Int { behind == 0 or result.status(behind) is none }

  Window {
    size,
    filled: 1,
    unsettled: size,
    highest_slot: 0,
    holes: BitSet.new(),
    overdue: BitSet.new(),
  }
}

// Returns none if there's no number there, since it's outside the window or below the run's range.
internal fn Window.status(self, behind: Int) -> Status? {
  if 0 <= behind < @filled { @load(@slot(behind)) } else { none }
}

internal fn Window.set(edit self, behind: Int, status: Status) {
  require 0 <= behind < min(@filled, @unsettled)
  claim @size == old @size and @unsettled == old @unsettled and @status(behind) == status
  claim @filled == old @filled
  claim every other: Int {
    other == behind or @status(other) == (old self).status(other)
  }

  claim @has_swapped((old self).status(behind), status, old self)

  @store(@slot(behind), status)
  proof count_after_change(old self, self, :hole, behind, @unsettled)
  proof count_after_change(old self, self, :overdue, behind, @unsettled)
}

// Puts a hole just below the lowest number.
internal fn Window.add_hole_below(edit self) {
  require @filled < @unsettled
  claim @has_holes_below(1, old self)

  @store(@slot(@filled), :hole)
  @filled += 1
  proof count_after_change(old self, self, :hole, old @filled, @unsettled)
  proof count_after_change(old self, self, :overdue, old @filled, @unsettled)
}

// Returns how many of the oldest places are spare. Each has a settled number or none, so nothing
// has to be counted when it leaves.
internal fn Window.spare_places(self) -> Size { @size - min(@filled, @unsettled) }

// Takes in the next number and drops the oldest. Returns the status of the one that it dropped,
// which the caller has to count. If there's a spare place, use slide_into_spare.
internal inline fn Window.slide(edit self, status: Status) -> Status {
  proved require @spare_places() == 0
  claim @has_slid(status, old self) and result == (old self).status(@size - 1)
  claim @has_swapped(result, status, old self)

  dropped = @rotate(status)
  proof count_after_slide(old self, self, :hole, @unsettled)
  proof count_after_slide(old self, self, :overdue, @unsettled)
  dropped
}

// Takes in the next number and drops a spare place. This is apart from slide, since a test there
// would slow every long gap.
internal inline fn Window.slide_into_spare(edit self, status: Status) {
  require @spare_places() > 0
  claim @has_slid(status, old self) and @has_swapped(none, status, old self)

  if @filled < @size { @filled += 1 }
  if @unsettled < @size { @unsettled += 1 }
  _ = @rotate(status)

  // Each count is of the same numbers as before, and the new one.
  proof count_after_slide(old self, self, :hole, @unsettled)
  proof count_after_slide(old self, self, :overdue, @unsettled)
}

// Settles the oldest place that's still unsettled, and returns the status of its number, if it has
// one. That stays in the window.
internal fn Window.settle_next(edit self) -> Status? {
  require @unsettled > 0
  claim @size == old @size and @unsettled == old @unsettled - 1 and result == @status(@unsettled)
  claim every behind: Int { @status(behind) == (old self).status(behind) }
  claim @has_swapped(result, none, old self)

  @unsettled -= 1
  @status(@unsettled)
}

// Makes the oldest place the highest, with a new status, and returns the one that it had.
inline fn Window.rotate(edit self, status: Status) -> Status {
  @highest_slot = @slot(@size - 1)
  dropped = @load(@highest_slot)

  // The bits are usually right already.
  if status != dropped { @store(@highest_slot, status) }
  dropped
}

// A slot's bits only mean something if it has a number.
inline fn Window.load(self, slot: Size) -> Status {
  if @holes.has(slot) { :hole } else if @overdue.has(slot) { :overdue } else { :on_time }
}

inline fn Window.store(edit self, slot: Size, status: Status) {
  require slot < @size

  if status == :hole { @holes.add(slot) } else { @holes.remove(slot) }
  if status == :overdue { @overdue.add(slot) } else { @overdue.remove(slot) }
}

fn Window.slot(self, behind: Int) -> Size {
  require 0 <= behind < @size

  if behind <= @highest_slot { @highest_slot - behind } else { @highest_slot - behind + @size }
}

// These two leave out the settled numbers.
internal spec fn Window.hole_count(self) -> Int { @count_within(:hole, @unsettled) }

internal spec fn Window.overdue_count(self) -> Int { @count_within(:overdue, @unsettled) }

// Whether the counts are those of before, with one number's status swapped for another. Either is
// none if no number left the counts, or none joined them.
spec fn Window.has_swapped(self, removed: Status?, added: Status?, before: Window) -> Bool {
  @hole_count() == before.hole_count() - Int(removed == :hole) + Int(added == :hole)
    and @overdue_count()
      == before.overdue_count() - Int(removed == :overdue) + Int(added == :overdue)
}

// Whether this is the window before, moved up to one more number.
spec fn Window.has_slid(self, status: Status, before: Window) -> Bool {
  @size == before.size
    and @filled == min(before.filled + 1, @size)
    and @unsettled == min(before.unsettled + 1, @size)
    and @status(0) == status
    and every behind in 1..@size { @status(behind) == before.status(behind - 1) }
}

// Whether this is the window before, with this many holes added below its lowest number.
internal spec fn Window.has_holes_below(self, count: Int, before: Window) -> Bool {
  @size == before.size
    and @unsettled == before.unsettled
    and @filled == before.filled + count
    and @hole_count() == before.hole_count() + count
    and @overdue_count() == before.overdue_count()
    and every behind in 0..@size {
      @status(behind)
        == if before.filled <= behind < @filled { :hole } else { before.status(behind) }
    }
}

// Counts those with a status among this many of the highest numbers.
spec fn Window.count_within(self, status: Status, count: Size) -> Int {
  claim 0 <= result <= count
  claim (result == 0) == every behind in 0..count { @status(behind) != status }

  if count == 0 {
    0
  } else {
    @count_within(status, count - 1) + Int(@status(count - 1) == status)
  }
}

proof fn count_after_change(
  before: Window,
  after: Window,
  status: Status,
  changed: Size,
  count: Size,
) {
  require every other in 0..count {
    other == changed or after.status(other) == before.status(other)
  }

  spec change = Int(after.status(changed) == status) - Int(before.status(changed) == status)
  claim after.count_within(status, count) - before.count_within(status, count)
    == if changed < count { change } else { 0 }

  if count > 0 {
    count_after_change(before, after, status, changed, count - 1)
  }
}

proof fn count_after_slide(before: Window, after: Window, status: Status, count: Size) {
  require count >= 1
  require every behind in 1..count { after.status(behind) == before.status(behind - 1) }
  claim after.count_within(status, count)
    == before.count_within(status, count - 1) + Int(after.status(0) == status)

  if count > 1 { count_after_slide(before, after, status, count - 1) }
}
