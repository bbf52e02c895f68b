// Follows one unbroken run of a sender's numbers, which are already extended.

import ./baseline { Baseline, last_delay }
import ./counts { Counts }
import ./history { History, settles_below_range, settles_in_turn, settles_next, settles_stretch }
import ./options { Options }
import ./timing { Timing }
import ./window { Status, Window }

// What became of a message. A case's Int is the extended number, which doesn't wrap.
pub type Outcome =
  | in_order(Int)   // It's the highest so far, though it may have skipped some.
  | reordered(Int)  // It came after a higher number, and still counts as received.
  | duplicate(Int)
  | too_late(Int)   // It's behind the window, or was settled before it came.
  | held            // It's a huge jump, and later arrivals decide what it was.
  | restarted(Int)  // It confirmed a restart. The new run begins with the number before it.

// The window ends at the highest number. A number is settled as it leaves the window, or sooner by
// a call of settle.
internal type Run {
  internal readonly highest: Int,
  internal readonly window: Window,
  // How many holes have been settled since a received number last was.
  internal readonly open_losses: Size = 0,
  // How many missed numbers have been settled since one that was on time was. That can span any
  // number of gaps, so it may not fit in a Size.
  internal readonly open_dropout: Int = 0,
  internal readonly baseline: Baseline,
  internal readonly deadline: Duration?,
  // The meter doesn't store this. It's only for proofs.
  internal readonly history: ProofOnly<History>,
}

internal fn Run.start(number: Int, timing: Timing, options: Options, edit counts: Counts) -> Run {
  require options.problem() is none

  counts.add_pending(1)
  counts.receive(0s, false)
  Run {
    highest: number,
    window: Window.new(options.window),
    baseline: Baseline.new(options.baseline_span, options.baseline_age, timing),
    deadline: options.deadline,
    history: proof_only(History.of(number)),
  }
}

internal inline fn Run.record(
  edit self,
  number: Int,
  timing: Timing,
  edit counts: Counts,
) -> Outcome {
  proved require @is_valid()
  claim @is_valid() and @is_in_step(counts, old self, old counts)
  claim counts.has_same_arrivals(old counts)
  claim @has_recorded(number, result, counts, old self, old counts)
  claim @history.accounts_for((old self).first_unsettled(), @first_unsettled(), counts, old counts)
  claim @deadline == old @deadline
  claim @baseline.span == old @baseline.span and @baseline.age == old @baseline.age
  claim if result is :in_order(_) | :reordered(_) {
    @baseline.timings == old @baseline.timings + [timing]
      and @has_judged(number, counts, old @history.overdue, old counts)
  } else {
    identical(self, old self) and counts.has_same_delays(old counts)
  }

  claim if result is :reordered(_) {
    counts.displacement_sum == old counts.displacement_sum + (@highest - number)
      and counts.max_displacement == max(old counts.max_displacement, @highest - number)
  } else {
    counts.has_same_reordering(old counts)
  }

  if number > @highest {
    counts.add_pending(number - @highest)
    status = @receive(number, timing, edit counts)
    @advance_to(number, status, edit counts)
    return :in_order(number)
  }

  behind = @highest - number
  found = @window.status(behind)
  if found is some(:on_time | :overdue) { return :duplicate(number) }

  // A settled number can't be received, so the range can't grow down to one either.
  if behind >= @window.unsettled { return :too_late(number) }
  if found is none { @extend_down_to(behind, edit counts) }
  status = @receive(number, timing, edit counts)
  @window.set(behind, status)
  counts.add_reordered(behind)
  :reordered(number)
}

// Counts each unsettled number as if it had left the window, and returns how many were holes. The
// highest comes last, and ends the last burst. If it was overdue, its dropout stays open.
internal fn Run.settle(edit self, edit counts: Counts) -> Int {
  proved require @is_valid()
  claim @is_valid() and @is_in_step(counts, old self, old counts)
  claim @has_stopped_waiting(counts, old self, old counts) and counts.only_lost_since(old counts)
  claim result == (old self).window.hole_count() and counts.lost == old counts.lost + result
  claim if old @window.unsettled == 0 { identical(self, old self) and counts == old counts }

  lost = counts.lost
  spec first = @first_unsettled()
  while @window.unsettled > 0 {
    // The counts have all the numbers that this call has settled so far.
    invariant @history.accounts_for(first, @first_unsettled(), counts, old counts)
    invariant @is_valid() and first <= @first_unsettled()
    invariant counts.lost + counts.pending == old counts.lost + old counts.pending

    spec (next, open, misses, midway) = (@first_unsettled(), @open_losses, @open_dropout, counts)
    if @window.settle_next() is some(status) { @count(status, edit counts) }
    proof settles_next(@history, first, next, open, misses, counts, midway, old counts)
  }

  counts.lost - lost
}

// Settles the remaining holes as lost, and ends the last dropout.
internal fn Run.finish(take self, edit counts: Counts) {
  proved require @is_valid()
  claim counts.only_lost_since(old counts)
  claim counts.pending == old counts.pending - (old self).window.hole_count()
  claim counts.open_losses == old counts.open_losses - old @open_losses
  claim counts.open_misses == old counts.open_misses - (old self).open_misses()
  spec history = (old self).history
  spec first = (old self).first_unsettled()
  claim history.accounts_for(first, old @highest + 2, counts, old counts)

  _ = @settle(edit counts)
  spec (misses, midway) = (@open_dropout, counts)
  @close_dropout(edit counts)
  proof settles_next(history, first, @highest + 1, 0, misses, counts, midway, old counts)
}

// Judges a pending number's message, and counts it as received. The caller has to put the status
// that this returns in the window.
inline fn Run.receive(edit self, number: Int, timing: Timing, edit counts: Counts) -> Status {
  delay = @baseline.add(timing)
  is_overdue = @deadline is some(deadline) and delay > deadline
  counts.receive(delay, is_overdue)
  @history = proof_only(@history.with_number(number, is_overdue))
  if is_overdue { :overdue } else { :on_time }
}

// Moves the window up to a number that has just been received.
inline fn Run.advance_to(edit self, number: Int, status: Status, edit counts: Counts) {
  proved require number == @history.highest and status == @history.status(number)
  proved require @can_take_in(number - @highest - 1, :hole)
  claim @highest == number and @has_moved_to(number, counts, old self, old counts)
  claim @is_in_step_but_for(
    number - old @highest - 1,
    Int(status == :overdue),
    counts,
    old self,
    old counts,
  )

  spec first = @first_unsettled()
  gap = number - @highest - 1
  if gap > 0 { @skip(gap, edit counts) }
  spec (next, midway) = (@first_unsettled(), counts)
  @take_in(status, edit counts)
  proof settles_in_turn(@history, first, next, @first_unsettled(), counts, midway, old counts)
}

// Moves the window up over a gap of this many holes.
inline fn Run.skip(edit self, gap: Int, edit counts: Counts) {
  proved require @can_take_in(gap, :hole)
  claim @highest == old @highest + gap and @has_taken_in(gap, :hole, counts, old self, old counts)

  spec first = @first_unsettled()
  @take_in_holes(min(gap, @window.size), edit counts)

  // By now the window is all holes, so sliding in more would leave it as it is.
  if gap > @window.size {
    rest = gap - @window.size
    spec (next, midway) = (@first_unsettled(), counts)
    @lose(rest, edit counts)
    @highest += rest
    proof settles_stretch(@history, first, next, rest, counts, midway, old counts)
  }
}

// Does what take_in would for each of this many holes, but with no test in the loops, since that
// would slow every long gap.
inline fn Run.take_in_holes(edit self, count: Int, edit counts: Counts) {
  proved require @can_take_in(count, :hole)
  claim @highest == old @highest + count
  claim @has_taken_in(count, :hole, counts, old self, old counts)

  spec (first, oldest) = (@first_unsettled(), @oldest())
  spare = min(count, @window.spare_places())
  for done in 0..spare {
    invariant @has_taken_in(done, :hole, counts, old self, old counts)

    @window.slide_into_spare(:hole)
    proof settles_below_range(@history, first, max(first, oldest + done + 1), counts)
  }

  for done in spare..count {
    invariant @has_taken_in(done, :hole, counts, old self, old counts)

    spec (open, misses, midway) = (@open_losses, @open_dropout, counts)
    @count(@window.slide(:hole), edit counts)
    proof settles_next(@history, first, oldest + done, open, misses, counts, midway, old counts)
  }

  @highest += count
}

// Slides the next number into the window, and counts the one that leaves, unless its place is
// spare.
inline fn Run.take_in(edit self, status: Status, edit counts: Counts) {
  proved require @can_take_in(1, status)
  claim @highest == old @highest + 1 and @has_taken_in(1, status, counts, old self, old counts)

  spec (next, open, misses) = (@first_unsettled(), @open_losses, @open_dropout)
  if @window.spare_places() > 0 {
    @window.slide_into_spare(status)
    proof settles_below_range(@history, next, max(next, @oldest() + 1), counts)
  } else {
    @count(@window.slide(status), edit counts)
    proof settles_next(@history, next, next, open, misses, counts, old counts, old counts)
  }

  @highest += 1
}

// Counts the next number to be settled.
inline fn Run.count(edit self, status: Status, edit counts: Counts) {
  if status == :hole {
    @lose(1, edit counts)
    return
  }

  counts.close_losses(@open_losses)
  @open_losses = 0
  if status == :overdue { @open_dropout += 1 } else { @close_dropout(edit counts) }
}

inline fn Run.close_dropout(edit self, edit counts: Counts) {
  if @open_dropout > 0 {
    counts.close_dropout(@open_dropout)
    @open_dropout = 0
  }
}

fn Run.lose(edit self, count: Size, edit counts: Counts) {
  counts.lose(count)
  @open_losses += count
  @open_dropout += count
}

// The first message to arrive may have overtaken others, so the range can grow at its low end too.
fn Run.extend_down_to(edit self, behind: Int, edit counts: Counts) {
  proved require @window.filled <= behind < @window.unsettled
  spec holes = behind + 1 - old @window.filled
  claim identical(self, Run { ..old self, window: @window })
  claim @window.has_holes_below(holes, old @window)
  claim counts == Counts {
    ..old counts,
    expected: old counts.expected + holes,
    pending: old counts.pending + holes,
  }

  added = behind + 1 - @window.filled
  for done in 0..added {
    invariant @window.has_holes_below(done, old @window)

    @window.add_hole_below()
  }

  counts.add_pending(added)
}

// The claims are written in terms of these definitions.

internal spec fn Run.is_in_range(self, number: Int) -> Bool {
  @history.lowest <= number <= @highest
}

internal spec fn Run.is_in_window(self, number: Int) -> Bool {
  @highest - @window.size < number <= @highest
}

internal spec fn Run.is_unsettled(self, number: Int) -> Bool {
  @first_unsettled() <= number <= @highest
}

internal spec fn Run.is_pending(self, number: Int) -> Bool {
  @is_unsettled(number) and @window.status(@highest - number) == :hole
}

internal spec fn Run.range_size(self) -> Int { @highest - @history.lowest + 1 }

internal spec fn Run.open_misses(self) -> Int { @open_dropout + @window.overdue_count() }

// Returns the number for the window's oldest place, which is the next to leave. It may be below the
// range.
internal spec fn Run.oldest(self) -> Int { @highest - @window.size + 1 }

// Returns the next number to be settled. That's the oldest, unless settle has been called.
internal spec fn Run.first_unsettled(self) -> Int { @highest - @window.unsettled + 1 }

internal spec fn Run.is_valid(self) -> Bool {
  @highest == @history.highest and @follows_history(@highest)
}

// Whether the window, if it ends at top, has the true status of each of its numbers. The open
// losses are the gap just below the unsettled ones, and the open dropout is the missed numbers
// there.
spec fn Run.follows_history(self, top: Int) -> Bool {
  @history.is_valid()
    and @window.filled == min(@window.size, top - @history.lowest + 1)
    and @history.has_gap(@open_losses, top - @window.unsettled + 1)
    and @history.has_misses(@open_dropout, top - @window.unsettled + 1)
    and every behind in 0..@window.size { @window.status(behind) == @history.status(top - behind) }
}

// Whether the history goes on, above the window, with this many numbers of one status.
spec fn Run.can_take_in(self, count: Int, status: Status) -> Bool {
  @follows_history(@highest)
    and 0 <= count <= @history.highest - @highest
    and every number in @highest + 1..=@highest + count { @history.status(number) == status }
}

// Whether the window has moved up by this many numbers of one status.
spec fn Run.has_taken_in(
  self,
  count: Int,
  status: Status,
  counts: Counts,
  before: Run,
  counts_before: Counts,
) -> Bool {
  holes = if status == :hole { count } else { 0 }
  overdue = if status == :overdue { count } else { 0 }
  @has_moved_to(before.highest + count, counts, before, counts_before)
    and @is_in_step_but_for(holes, overdue, counts, before, counts_before)
}

// Whether the window now ends at top, and the counts have the unsettled numbers that left it.
spec fn Run.has_moved_to(
  self,
  top: Int,
  counts: Counts,
  before: Run,
  counts_before: Counts,
) -> Bool {
  first = top - @window.unsettled + 1
  identical(self, Run {
    ..before,
    highest: @highest,
    window: @window,
    open_losses: @open_losses,
    open_dropout: @open_dropout,
  })
    and @window.size == before.window.size
    and @follows_history(top)
    and first == max(before.first_unsettled(), top - @window.size + 1)
    and @history.accounts_for(before.first_unsettled(), first, counts, counts_before)
    and counts.only_lost_since(counts_before)
}

// Whether the counts have changed by just as much as the run has, but for the holes and overdue
// numbers that came into the window. Those were counted beforehand.
spec fn Run.is_in_step_but_for(
  self,
  holes: Int,
  overdue: Int,
  counts: Counts,
  before: Run,
  counts_before: Counts,
) -> Bool {
  counts.pending - counts_before.pending + holes
      == @window.hole_count() - before.window.hole_count()
    and counts.open_losses - counts_before.open_losses == @open_losses - before.open_losses
    and counts.open_misses - counts_before.open_misses + overdue
      == @open_misses() - before.open_misses()
}

spec fn Run.is_outcome(self, number: Int, outcome: Outcome) -> Bool {
  match outcome {
    :in_order(n) => n == number and n > @highest and not @history.received.has(n)
    :reordered(n) => n == number and @is_unsettled(n) and not @history.received.has(n)
    :duplicate(n) => n == number and @is_in_window(n) and @history.received.has(n)
    :too_late(n) =>
      n == number and (n < @oldest() or (n < @first_unsettled() and not @history.received.has(n)))
    :held | :restarted(_) => false
  }
}

// Whether this run and its counts are what the arrival of number should make of the earlier ones.
internal spec fn Run.has_recorded(
  self,
  number: Int,
  outcome: Outcome,
  counts: Counts,
  before: Run,
  counts_before: Counts,
) -> Bool {
  is_received = outcome is :in_order(_) | :reordered(_)
  before.is_outcome(number, outcome)
    and identical(
      @history.received,
      if is_received { before.history.received.with_key(number) } else { before.history.received },
    )
    and @highest == max(before.highest, number)
    and @first_unsettled() == max(before.first_unsettled(), @oldest())
    and @history.lowest
      == (if is_received { min(before.history.lowest, number) } else { before.history.lowest })
    and counts.expected == counts_before.expected + @range_size() - before.range_size()
    and counts.received == counts_before.received + Int(is_received)
    and counts.reordered == counts_before.reordered + Int(outcome is :reordered(_))
    and (outcome is :in_order(_) or counts.lost == counts_before.lost)
    and every other: Int {
      was_missing = before.is_pending(other) or not before.is_in_range(other)
      @is_pending(other)
        == (was_missing and other != number and @is_in_range(other) and @is_unsettled(other))
    }
}

// Whether this run and its counts are what a call of settle should make of the earlier ones. Each
// unsettled number is counted as if it had left the window, and what the run received is kept.
internal spec fn Run.has_stopped_waiting(
  self,
  counts: Counts,
  before: Run,
  counts_before: Counts,
) -> Bool {
  @first_unsettled() == @highest + 1
    and before.history.accounts_for(before.first_unsettled(), @highest + 1, counts, counts_before)
    and identical(self, Run {
      ..before,
      window: @window,
      open_losses: 0,
      open_dropout: @open_dropout,
    })
}

// Whether number, the latest that the run received, is overdue just if its delay exceeds the
// deadline. The earlier ones that were overdue still are, and no others.
internal spec fn Run.has_judged(
  self,
  number: Int,
  counts: Counts,
  earlier: SpecSet<Int>,
  counts_before: Counts,
) -> Bool {
  delay = last_delay(@baseline.timings, @baseline.span, @baseline.age)
  is_overdue = delay > (@deadline else delay)
  identical(@history.overdue, if is_overdue { earlier.with_key(number) } else { earlier })
    and counts.overdue == counts_before.overdue + Int(is_overdue)
    and counts.max_delay == max(counts_before.max_delay, delay)
}

// Whether the counts have changed by just as much as the run has.
spec fn Run.is_in_step(self, counts: Counts, before: Run, counts_before: Counts) -> Bool {
  @window.size == before.window.size
    and counts.expected - counts_before.expected == @range_size() - before.range_size()
    and counts.pending - counts_before.pending == @window.hole_count() - before.window.hole_count()
    and counts.open_losses - counts_before.open_losses == @open_losses - before.open_losses
    and counts.open_misses - counts_before.open_misses == @open_misses() - before.open_misses()
    and counts.lost >= counts_before.lost
    and (counts.numbers_add_up() or not counts_before.numbers_add_up())
}
