// Follows one unbroken run of a sender's numbers, which are already extended.

import ./baseline { Baseline, last_delay }
import ./counts { Counts }
import ./history { History, settles_next, settles_stretch }
import ./options { Options }
import ./timing { Timing }
import ./window { Status, Window }

// What became of a message. A case's Int is the extended number, which doesn't wrap.
pub type Outcome =
  | in_order(Int)   // It's the highest so far, though it may have skipped some.
  | reordered(Int)  // It came after a higher number, and still counts as received.
  | duplicate(Int)
  | too_late(Int)   // It's behind the window, or was settled before it came.
  | held            // It's a huge jump, and later arrivals decide what it was.
  | restarted(Int)  // It confirmed a restart. The new run begins with the number before it.

// The observed range is lowest..=highest. The window ends at highest, and has no holes below
// lowest. A number is settled as it leaves the window, or sooner by a call of settle.
internal type Run {
  internal readonly lowest: Int,
  internal readonly highest: Int,
  internal readonly window: Window,
  // How many holes have been settled since a received number last was.
  internal readonly open_losses: Size = 0,
  // How many missed numbers have been settled since one that was on time was. That can span any
  // number of gaps, so it may not fit in a Size.
  internal readonly open_dropout: Int = 0,
  internal readonly baseline: Baseline,
  internal readonly deadline: Duration?,
  // The meter doesn't store these. They're only for proofs.
  received: ProofOnly<SpecSet<Int>>,
  overdue: ProofOnly<SpecSet<Int>>,
}

internal fn Run.start(number: Int, timing: Timing, options: Options, edit counts: Counts) -> Run {
  require options.problem() is none

  counts.add_pending(1)
  counts.receive(0s, false)
  Run {
    lowest: number,
    highest: number,
    window: Window.new(options.window),
    baseline: Baseline.new(options.baseline_span, options.baseline_age, timing),
    deadline: options.deadline,
    received: proof_only(SpecSet<Int>().with_key(number)),
    overdue: proof_only(SpecSet<Int>()),
  }
}

internal fn Run.record(edit self, number: Int, timing: Timing, edit counts: Counts) -> Outcome {
  proved require @is_valid()
  claim @is_valid() and @is_in_step(counts, old self, old counts)
  claim counts.has_same_arrivals(old counts)
  claim @has_recorded(number, result, counts, old self, old counts)
  claim @history()
    .accounts_for((old self).first_unsettled(), @first_unsettled(), counts, old counts)
  claim @deadline == old @deadline
  claim @baseline.span == old @baseline.span and @baseline.age == old @baseline.age
  claim if result is :in_order(_) | :reordered(_) {
    @baseline.timings == old @baseline.timings + [timing]
      and @has_judged(number, counts, old @overdue, old counts)
  } else {
    identical(self, old self) and counts.has_same_delays(old counts)
  }

  claim if result is :reordered(_) {
    counts.displacement_sum == old counts.displacement_sum + (@highest - number)
      and counts.max_displacement == max(old counts.max_displacement, @highest - number)
  } else {
    counts.has_same_reordering(old counts)
  }

  if number > @highest {
    @advance_to(number, @baseline.add(timing), edit counts)
    return :in_order(number)
  }

  behind = @highest - number
  if behind >= @window.unsettled {
    // A settled number can't be received, so the range can't grow down to one either.
    is_copy = behind < @window.size and number >= @lowest and not @window.is_hole(behind)
    return if is_copy { :duplicate(number) } else { :too_late(number) }
  }

  if number < @lowest { @extend_down_to(number, edit counts) }
  if not @window.is_hole(behind) { return :duplicate(number) }
  delay = @baseline.add(timing)
  status = @judge(delay)
  @window.set(behind, status)
  counts.receive(delay, status == :overdue)
  @received = proof_only(@received.with_key(number))
  @overdue = proof_only(if status == :overdue { @overdue.with_key(number) } else { @overdue })
  counts.add_reordered(behind)
  :reordered(number)
}

// Counts each unsettled number as if it had left the window, and returns how many were holes. The
// highest comes last, and ends the last burst. If it was overdue, its dropout stays open.
internal fn Run.settle(edit self, edit counts: Counts) -> Int {
  proved require @is_valid()
  claim @is_valid() and @is_in_step(counts, old self, old counts)
  claim @has_stopped_waiting(counts, old self, old counts) and counts.only_lost_since(old counts)
  claim result == (old self).window.hole_count() and counts.lost == old counts.lost + result
  claim if old @window.unsettled == 0 { identical(self, old self) and counts == old counts }

  lost = counts.lost
  spec history = @history()
  spec first = @first_unsettled()
  while @window.unsettled > 0 {
    // The counts have all the numbers that this call has settled so far.
    invariant history.accounts_for(first, @first_unsettled(), counts, old counts)
    invariant @is_valid() and first <= @first_unsettled()
    invariant counts.lost + counts.pending == old counts.lost + old counts.pending

    spec (next, open, misses, midway) = (@first_unsettled(), @open_losses, @open_dropout, counts)
    @count(@window.settle_next(), edit counts)
    proof settles_next(history, first, next, open, misses, counts, midway, old counts)
  }

  counts.lost - lost
}

// Settles the remaining holes as lost, and ends the last dropout.
internal fn Run.finish(take self, edit counts: Counts) {
  proved require @is_valid()
  claim counts.only_lost_since(old counts)
  claim counts.pending == old counts.pending - (old self).window.hole_count()
  claim counts.open_losses == old counts.open_losses - old @open_losses
  claim counts.open_misses == old counts.open_misses - (old self).open_misses()
  spec history = (old self).history()
  spec first = (old self).first_unsettled()
  claim history.accounts_for(first, old @highest + 2, counts, old counts)

  _ = @settle(edit counts)
  spec (misses, midway) = (@open_dropout, counts)
  @count(:on_time, edit counts)
  proof settles_next(history, first, @highest + 1, 0, misses, counts, midway, old counts)
}

fn Run.judge(self, delay: Duration) -> Status {
  if @deadline is some(deadline) and delay > deadline { :overdue } else { :on_time }
}

inline fn Run.advance_to(edit self, number: Int, delay: Duration, edit counts: Counts) {
  proved require @is_valid() and number > @highest
  claim @is_valid() and @is_in_step(counts, old self, old counts)
  claim counts.has_same_arrivals(old counts) and counts.has_same_reordering(old counts)
  claim counts.received == old counts.received + 1
  claim counts.overdue == old counts.overdue + Int(@judge(delay) == :overdue)
  claim counts.max_delay == max(old counts.max_delay, delay)
  claim identical(@history(), (old self).history().with_number(number, @judge(delay) == :overdue))
  claim @history()
    .accounts_for((old self).first_unsettled(), @first_unsettled(), counts, old counts)
  claim @first_unsettled() == max((old self).first_unsettled(), @oldest())
  claim every other: Int {
    @is_pending(other)
      == (@is_in_window(other) and (old @highest < other < number or (old self).is_pending(other)))
  }

  status = @judge(delay)
  skipped = number - @highest - 1
  counts.add_pending(skipped + 1)
  spec opened = counts
  spec history = @history().with_number(number, status == :overdue)
  spec oldest = @oldest()
  spec first = @first_unsettled()

  // The settled numbers leave the window first, and aren't counted again.
  passed = min(skipped, @window.size - @window.unsettled)
  for done in 0..passed {
    invariant @window.size == old @window.size and @window.unsettled == old @window.unsettled + done
    invariant @window.hole_count() == (old self).window.hole_count() + done
    invariant @window.overdue_count() == (old self).window.overdue_count()
    invariant every behind in 0..@window.size {
      @window.status(behind) == history.status(old @highest + done - behind)
    }

    @window.slide_past_settled(:hole)
  }

  for done in passed..min(skipped, @window.size) {
    invariant counts.only_lost_since(opened) and @window.size == old @window.size
    invariant @window.unsettled == old @window.unsettled + passed
    invariant counts.pending - @window.hole_count()
      == opened.pending - (old self).window.hole_count() - done
    invariant counts.open_losses - @open_losses == opened.open_losses - old @open_losses
    invariant counts.open_misses - @open_misses() == opened.open_misses - (old self).open_misses()
    invariant every behind in 0..@window.size {
      @window.status(behind) == history.status(old @highest + done - behind)
    }

    invariant history.accounts_for(first, first + done - passed, counts, old counts)
    invariant history.has_gap(@open_losses, first + done - passed)
    invariant history.has_misses(@open_dropout, first + done - passed)

    spec (open, misses, midway) = (@open_losses, @open_dropout, counts)
    @count(@window.slide(:hole), edit counts)
    proof settles_next(history, first, oldest + done, open, misses, counts, midway, old counts)
  }

  // By now the window is all holes, so sliding in more would leave it as it is.
  if skipped > @window.size {
    spec midway = counts
    @lose(skipped - @window.size, edit counts)
    proof settles_stretch(
      history,
      first,
      oldest + @window.size,
      skipped - @window.size,
      counts,
      midway,
      old counts,
    )
  }

  if @window.is_oldest_settled() {
    @window.slide_past_settled(status)
  } else {
    spec (open, misses, midway) = (@open_losses, @open_dropout, counts)
    @count(@window.slide(status), edit counts)
    proof settles_next(history, first, oldest + skipped, open, misses, counts, midway, old counts)
  }

  @highest = number
  counts.receive(delay, status == :overdue)
  @received = proof_only(@received.with_key(number))
  @overdue = proof_only(if status == :overdue { @overdue.with_key(number) } else { @overdue })
}

// Counts the next number to be settled.
inline fn Run.count(edit self, status: Status, edit counts: Counts) {
  if status == :hole {
    @lose(1, edit counts)
    return
  }

  counts.close_losses(@open_losses)
  @open_losses = 0
  if status == :overdue {
    @open_dropout += 1
  } else if @open_dropout > 0 {
    counts.close_dropout(@open_dropout)
    @open_dropout = 0
  }
}

fn Run.lose(edit self, count: Size, edit counts: Counts) {
  counts.lose(count)
  @open_losses += count
  @open_dropout += count
}

// The first message to arrive may have overtaken others, so the range can grow at its low end too.
fn Run.extend_down_to(edit self, number: Int, edit counts: Counts) {
  proved require @is_valid() and @is_unsettled(number) and number < @lowest
  claim @window.unsettled == old @window.unsettled
  claim @highest == old @highest and @lowest == number and @is_in_step(counts, old self, old counts)
  claim identical(@received, old @received) and @open_losses == old @open_losses
  claim identical(@overdue, old @overdue) and @open_dropout == old @open_dropout
  claim counts == Counts { ..old counts, expected: counts.expected, pending: counts.pending }
  claim every behind in 0..@window.size {
    @window.status(behind)
      == if number <= @highest - behind < old @lowest {
        :hole
      } else {
        (old @window).status(behind)
      }
  }

  for missing in number..@lowest {
    invariant @window.hole_count() == (old self).window.hole_count() + missing - number
    invariant @window.overdue_count() == (old self).window.overdue_count()
    invariant every behind in 0..@window.size {
      @window.status(behind)
        == if number <= @highest - behind < missing { :hole } else { (old @window).status(behind) }
    }

    @window.set(@highest - missing, :hole)
  }

  counts.add_pending(@lowest - number)
  @lowest = number
}

// The claims are written in terms of these definitions.

internal spec fn Run.is_in_range(self, number: Int) -> Bool { @lowest <= number <= @highest }

internal spec fn Run.is_in_window(self, number: Int) -> Bool {
  @highest - @window.size < number <= @highest
}

internal spec fn Run.is_unsettled(self, number: Int) -> Bool {
  @first_unsettled() <= number <= @highest
}

internal spec fn Run.is_pending(self, number: Int) -> Bool {
  @is_unsettled(number) and @window.is_hole(@highest - number)
}

internal spec fn Run.range_size(self) -> Int { @highest - @lowest + 1 }

internal spec fn Run.open_misses(self) -> Int { @open_dropout + @window.overdue_count() }

internal spec fn Run.history(self) -> History {
  History { lowest: @lowest, highest: @highest, received: @received, overdue: @overdue }
}

// Returns the lowest number in the window, which is the next to leave it.
internal spec fn Run.oldest(self) -> Int { @highest - @window.size + 1 }

// Returns the next number to be settled. That's the oldest, unless settle has been called.
internal spec fn Run.first_unsettled(self) -> Int { @highest - @window.unsettled + 1 }

// The window has the true status of each of its numbers. The open losses are the gap just below the
// unsettled ones, and the open dropout is the missed numbers there.
internal spec fn Run.is_valid(self) -> Bool {
  @history().is_valid()
    and @history().has_gap(@open_losses, @first_unsettled())
    and @history().has_misses(@open_dropout, @first_unsettled())
    and every behind in 0..@window.size {
      @window.status(behind) == @history().status(@highest - behind)
    }
}

spec fn Run.is_outcome(self, number: Int, outcome: Outcome) -> Bool {
  match outcome {
    :in_order(n) => n == number and n > @highest and not @received.has(n)
    :reordered(n) => n == number and @is_unsettled(n) and not @received.has(n)
    :duplicate(n) => n == number and @is_in_window(n) and @received.has(n)
    :too_late(n) =>
      n == number and (n < @oldest() or (n < @first_unsettled() and not @received.has(n)))
    :held | :restarted(_) => false
  }
}

// Whether this run and its counts are what the arrival of number should make of the earlier ones.
internal spec fn Run.has_recorded(
  self,
  number: Int,
  outcome: Outcome,
  counts: Counts,
  before: Run,
  counts_before: Counts,
) -> Bool {
  is_received = outcome is :in_order(_) | :reordered(_)
  before.is_outcome(number, outcome)
    and identical(
      @received,
      if is_received { before.received.with_key(number) } else { before.received },
    )
    and @highest == max(before.highest, number)
    and @first_unsettled() == max(before.first_unsettled(), @oldest())
    and @lowest == (if is_received { min(before.lowest, number) } else { before.lowest })
    and counts.expected == counts_before.expected + @range_size() - before.range_size()
    and counts.received == counts_before.received + Int(is_received)
    and counts.reordered == counts_before.reordered + Int(outcome is :reordered(_))
    and (outcome is :in_order(_) or counts.lost == counts_before.lost)
    and every other: Int {
      was_missing = before.is_pending(other) or not before.is_in_range(other)
      @is_pending(other)
        == (was_missing and other != number and @is_in_range(other) and @is_unsettled(other))
    }
}

// Whether this run and its counts are what a call of settle should make of the earlier ones. Each
// unsettled number is counted as if it had left the window, and what the run received is kept.
internal spec fn Run.has_stopped_waiting(
  self,
  counts: Counts,
  before: Run,
  counts_before: Counts,
) -> Bool {
  @first_unsettled() == @highest + 1
    and before.history().accounts_for(before.first_unsettled(), @highest + 1, counts, counts_before)
    and identical(self, Run {
      ..before,
      window: @window,
      open_losses: 0,
      open_dropout: @open_dropout,
    })
}

// Whether number, the latest that the run received, is overdue just if its delay exceeds the
// deadline. The earlier ones that were overdue still are, and no others.
internal spec fn Run.has_judged(
  self,
  number: Int,
  counts: Counts,
  earlier: SpecSet<Int>,
  counts_before: Counts,
) -> Bool {
  delay = last_delay(@baseline.timings, @baseline.span, @baseline.age)
  is_overdue = delay > (@deadline else delay)
  identical(@overdue, if is_overdue { earlier.with_key(number) } else { earlier })
    and counts.overdue == counts_before.overdue + Int(is_overdue)
    and counts.max_delay == max(counts_before.max_delay, delay)
}

// Whether the counts have changed by just as much as the run has.
spec fn Run.is_in_step(self, counts: Counts, before: Run, counts_before: Counts) -> Bool {
  @window.size == before.window.size
    and counts.expected - counts_before.expected == @range_size() - before.range_size()
    and counts.pending - counts_before.pending == @window.hole_count() - before.window.hole_count()
    and counts.open_losses - counts_before.open_losses == @open_losses - before.open_losses
    and counts.open_misses - counts_before.open_misses == @open_misses() - before.open_misses()
    and counts.lost >= counts_before.lost
    and (counts.numbers_add_up() or not counts_before.numbers_add_up())
}
