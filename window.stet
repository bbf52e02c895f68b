// Remembers which of the most recent numbers are missing, at one bit each, and which were overdue,
// at another. A bit takes no memory until one is set, so with no deadline the second is free.

import bitset { BitSet }

internal type Status = on_time | overdue | hole

// A ring of bits, so that sliding moves none of them. Its methods name a number by how far it is
// behind the highest, from 0 to size - 1.
internal type Window {
  internal readonly size: Size,
  // How many of the highest numbers haven't been settled. The others have been counted already, and
  // keep their bits only to say which of them were received.
  internal readonly unsettled: Size,
  highest_slot: Size,
  holes: BitSet,
  overdue: BitSet,
} where highest_slot < size and unsettled <= size
  // A BitSet grows to fit the largest number that it's given, so this limits its memory.
  claim every slot: Int {
    if @holes.has(slot) or @overdue.has(slot) { slot < @size }
  }

// Returns a window with no holes, and nothing overdue or settled.
internal fn Window.new(size: Size) -> Window {
  require size >= 1
  claim result.size == size and result.hole_count() == 0 and result.overdue_count() == 0
  claim result.unsettled == size and every behind: Int { result.status(behind) == :on_time }

  Window { size, unsettled: size, highest_slot: 0, holes: BitSet.new(), overdue: BitSet.new() }
}

internal fn Window.status(self, behind: Int) -> Status {
  if not (0 <= behind < @size) { return :on_time }
  slot = @slot(behind)
  if @holes.has(slot) { :hole } else if @overdue.has(slot) { :overdue } else { :on_time }
}

internal fn Window.is_hole(self, behind: Int) -> Bool { @status(behind) == :hole }

internal fn Window.set(edit self, behind: Int, status: Status) {
  require 0 <= behind < @unsettled
  claim @size == old @size and @unsettled == old @unsettled and @status(behind) == status
  claim every other: Int {
    other == behind or @status(other) == (old self).status(other)
  }

  claim @has_swapped((old self).status(behind), status, old self)

  slot = @slot(behind)
  if status == :hole { @holes.add(slot) } else { @holes.remove(slot) }
  if status == :overdue { @overdue.add(slot) } else { @overdue.remove(slot) }
  proof count_after_change(old self, self, :hole, behind, @unsettled)
  proof count_after_change(old self, self, :overdue, behind, @unsettled)
}

// Takes in the next number and drops the oldest. Returns the status of the one that it dropped,
// which the caller has to count. If that one is settled already, use slide_past_settled.
internal inline fn Window.slide(edit self, status: Status) -> Status {
  proved require @unsettled > 0
  claim @size == old @size and @status(0) == status and result == (old self).status(@size - 1)
  claim every behind in 1..@size { @status(behind) == (old self).status(behind - 1) }
  claim @unsettled == old @unsettled
  claim @has_swapped((old self).status(@unsettled - 1), status, old self)

  dropped = @status(@size - 1)
  @highest_slot = @slot(@size - 1)

  // The new number takes the dropped one's bits, which are usually right already.
  if status != dropped { @set(0, status) }
  proof count_after_slide(old self, self, :hole, @unsettled)
  proof count_after_slide(old self, self, :overdue, @unsettled)
  dropped
}

// Takes in the next number and drops a settled one. This is apart from slide, since a test there
// would slow every long gap.
internal fn Window.slide_past_settled(edit self, status: Status) {
  require @is_oldest_settled()
  claim @size == old @size and @status(0) == status and @unsettled == old @unsettled + 1
  claim every behind in 1..@size { @status(behind) == (old self).status(behind - 1) }
  claim @has_swapped(:on_time, status, old self)

  @unsettled += 1
  _ = @slide(status)

  // Each count is of the same numbers as before, and the new one.
  proof count_after_slide(old self, self, :hole, @unsettled)
  proof count_after_slide(old self, self, :overdue, @unsettled)
}

internal fn Window.is_oldest_settled(self) -> Bool { @unsettled < @size }

// Settles the oldest number that's still unsettled, and returns its status. It stays in the window.
internal fn Window.settle_next(edit self) -> Status {
  require @unsettled > 0
  claim @size == old @size and @unsettled == old @unsettled - 1 and result == @status(@unsettled)
  claim every behind: Int { @status(behind) == (old self).status(behind) }
  claim @has_swapped(result, :on_time, old self)

  @unsettled -= 1
  @status(@unsettled)
}

fn Window.slot(self, behind: Int) -> Size {
  require 0 <= behind < @size

  if behind <= @highest_slot { @highest_slot - behind } else { @highest_slot - behind + @size }
}

// These two leave out the settled numbers.
internal spec fn Window.hole_count(self) -> Int { @count_within(:hole, @unsettled) }

internal spec fn Window.overdue_count(self) -> Int { @count_within(:overdue, @unsettled) }

// Whether the counts are those of before, with one number's status swapped for another.
spec fn Window.has_swapped(self, removed: Status, added: Status, before: Window) -> Bool {
  @hole_count() == before.hole_count() - Int(removed == :hole) + Int(added == :hole)
    and @overdue_count()
      == before.overdue_count() - Int(removed == :overdue) + Int(added == :overdue)
}

// Counts those with a status among this many of the highest numbers.
spec fn Window.count_within(self, status: Status, count: Size) -> Int {
  claim 0 <= result <= count
  claim (result == 0) == every behind in 0..count { @status(behind) != status }

  if count == 0 {
    0
  } else {
    @count_within(status, count - 1) + Int(@status(count - 1) == status)
  }
}

proof fn count_after_change(
  before: Window,
  after: Window,
  status: Status,
  changed: Size,
  count: Size,
) {
  require every other in 0..count {
    other == changed or after.status(other) == before.status(other)
  }

  spec change = Int(after.status(changed) == status) - Int(before.status(changed) == status)
  claim after.count_within(status, count) - before.count_within(status, count)
    == if changed < count { change } else { 0 }

  if count > 0 {
    count_after_change(before, after, status, changed, count - 1)
  }
}

proof fn count_after_slide(before: Window, after: Window, status: Status, count: Size) {
  require count >= 1
  require every behind in 1..count { after.status(behind) == before.status(behind - 1) }
  claim after.count_within(status, count)
    == before.count_within(status, count - 1) + Int(after.status(0) == status)

  if count > 1 { count_after_slide(before, after, status, count - 1) }
}
