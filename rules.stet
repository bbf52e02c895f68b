// What the arrival of one message has to do. Stream.record and Meter.record claim each rule.

part of stream

// A message, with the stream and the counts that it finds. Each rule is given what it left.
internal spec data Arrival { sequence: Int, timing: Timing, before: Stream, counts_before: Counts }

spec fn Arrival.is_return(self) -> Bool {
  @before.returns_at(@sequence) and not @before.is_confirmed_by(@sequence)
}

// The first arrival is the whole range, and so is a return. What a return skips is never counted,
// and only the ended run's holes are lost.
internal spec fn Arrival.starts_range(
  self,
  outcome: Outcome,
  after: Stream,
  counts: Counts,
) -> Bool {
  if @before.current is none or @is_return() {
    outcome is :in_order(number)
      and number == @sequence
      and after.current is some(run)
      and run.history.lowest == @sequence
      and run.highest == @sequence
      and run.first_unsettled() == run.oldest()
      and counts.expected == @counts_before.expected + 1
      and counts.received == @counts_before.received + 1
      and counts.lost == @counts_before.lost + @before.hole_count()
  }
}

// A huge jump is held, and only the number after it makes it a restart.
internal spec fn Arrival.waits_for_confirmation(
  self,
  outcome: Outcome,
  after: Stream,
  counts: Counts,
) -> Bool {
  is_restart = outcome is :restarted(_)
  is_restart == @before.is_confirmed_by(@sequence)
    and counts.restarts == @counts_before.restarts + Int(is_restart)
    and after.holds(@sequence) == (@before.is_huge_jump(@sequence) and not is_restart)
}

// What a huge jump skips is never counted, whether or not it's confirmed.
internal spec fn Arrival.ignores_skipped_numbers(
  self,
  outcome: Outcome,
  after: Stream,
  counts: Counts,
) -> Bool {
  if outcome is :restarted(number) {
    after.current is some(run)
      and run.highest == number
      and run.range_size() == 2
      and run.first_unsettled() == run.oldest()
      and @before.holds(run.history.lowest)
      and after.options.is_sent_as(number, @sequence)
      and counts.expected == @counts_before.expected + 2
      and counts.received == @counts_before.received + 2
      and counts.lost == @counts_before.lost + @before.hole_count()
  } else if after.holds(@sequence) {
    identical(after.current, @before.current)
      and counts.expected == @counts_before.expected
      and counts.received == @counts_before.received
      and counts.lost == @counts_before.lost
  } else {
    true
  }
}

// A restart marks where the ended run stopped. A run that begins any other way has no mark, and a
// mark stays as it is for as long as its run lasts.
internal spec fn Arrival.marks_ended_run(self, outcome: Outcome, after: Stream) -> Bool {
  if outcome is :restarted(highest) {
    @before.current is some(ended)
      and after.mark is some(mark)
      and @before.options.is_next_like(mark, ended.highest, highest)
  } else if @before.current is none or @is_return() {
    after.mark is none
  } else {
    after.mark == @before.mark
  }
}

// An arrival that's no huge jump, and begins no run, goes to the current one under the number that
// it stands for. So expected grows by as much as the observed range does.
internal spec fn Arrival.follows_range(
  self,
  outcome: Outcome,
  after: Stream,
  counts: Counts,
) -> Bool {
  if @before.current is some(earlier) and outcome is not :restarted(_) and not @is_return() {
    after.current is some(run) and every number: Int {
      if @before.options.can_mean(earlier.highest, @sequence, number) {
        run.has_recorded(number, outcome, counts, earlier, @counts_before)
      }
    }
  }
}

// A late arrival always fills its hole if that's still pending, and counts as reordered.
internal spec fn Arrival.fills_its_hole(
  self,
  outcome: Outcome,
  after: Stream,
  counts: Counts,
) -> Bool {
  if @before.current is some(earlier) {
    every number: Int {
      if earlier.is_pending(number) and @before.options.is_sent_as(number, @sequence) {
        outcome is :reordered(filled)
          and filled == number
          and counts.reordered == @counts_before.reordered + 1
          and after.current is some(run)
          and not run.is_pending(number)
      }
    }
  }
}

// Each message is counted as what record says that it was. A jump that's no longer held is a
// stray, unless it was confirmed.
internal spec fn Arrival.is_counted_as(
  self,
  outcome: Outcome,
  after: Stream,
  counts: Counts,
) -> Bool {
  is_repeat = @before.holds(@sequence) and not @before.is_confirmed_by(@sequence)
  released = @before.held_count() + Int(outcome is :held) - after.held_count()
  (outcome is :held) == (after.holds(@sequence) and not is_repeat)
    and (if is_repeat { outcome is :duplicate(number) and number == @sequence } else { true })
    and counts.reordered == @counts_before.reordered + Int(outcome is :reordered(_))
    and counts.duplicates == @counts_before.duplicates + Int(outcome is :duplicate(_))
    and counts.too_late == @counts_before.too_late + Int(outcome is :too_late(_))
    and counts.strays == @counts_before.strays + released - Int(outcome is :restarted(_))
}

// A reordered message is displaced by how far it's behind the highest number, which is at least 1
// and less than the window. No other message is displaced.
internal spec fn Arrival.measures_displacement(self, outcome: Outcome, counts: Counts) -> Bool {
  if outcome is :reordered(number) {
    @before.current is some(run)
      and 0 < run.highest - number < @before.options.window
      and counts.displacement_sum == @counts_before.displacement_sum + (run.highest - number)
      and counts.max_displacement == max(@counts_before.max_displacement, run.highest - number)
  } else {
    counts.has_same_reordering(@counts_before)
  }
}

// Only a received message moves the estimate of jitter. It's compared with the one received before
// it, which at a restart is the jump. So the estimate carries over, and the clock's step is left
// out. The first arrival and a return are compared with nothing, and leave the estimate as it was.
internal spec fn Arrival.measures_jitter(
  self,
  outcome: Outcome,
  after: Stream,
  counts: Counts,
) -> Bool {
  is_measured = if outcome is :restarted(number) {
    any jump in @before.jumps.oldest_first() {
      jump.sequence == number - 1
        and after.jitter.has_measured(jump.timing.transit, @timing.transit, @before.jitter)
    }
  } else if @before.current is none or @is_return() {
    after.jitter.has_measured(none, @timing.transit, @before.jitter)
  } else {
    after.jitter.has_measured(@before.jitter.last_transit, @timing.transit, @before.jitter)
  }

  if outcome is :in_order(_) | :reordered(_) | :restarted(_) {
    is_measured and counts.max_jitter == max(@counts_before.max_jitter, after.jitter.estimate())
  } else {
    identical(after.jitter, @before.jitter) and counts.max_jitter == @counts_before.max_jitter
  }
}

// Only a received message has a delay, or takes a place in a block. It's judged once, as it
// arrives. A new run begins the blocks afresh, and a confirmed jump is its first message, which is
// on time.
internal spec fn Arrival.measures_delay(
  self,
  outcome: Outcome,
  after: Stream,
  counts: Counts,
) -> Bool {
  after.current is some(run) and match outcome {
    :restarted(number) => {
      run.has_judged(number, counts, SpecSet<Int>(), @counts_before)
        and any jump in @before.jumps.oldest_first() {
          jump.sequence == number - 1 and after.timings() == [jump.timing, @timing]
        }
    }
    :in_order(number) | :reordered(number) => {
      if @before.current is some(earlier) and not @is_return() {
        after.timings() == @before.timings() + [@timing]
          and run.has_judged(number, counts, earlier.history.overdue, @counts_before)
      } else {
        after.timings() == [@timing]
          and run.has_judged(number, counts, SpecSet<Int>(), @counts_before)
      }
    }
    :duplicate(_) | :too_late(_) | :held => {
      identical(after.current, @before.current) and counts.has_same_delays(@counts_before)
    }
  }
}

// The newest four different jumps are held, until a restart or an arrival that's no huge jump. Each
// keeps the times of its first copy, and its place in line.
internal spec fn Arrival.holds_newest_jumps(self, after: Stream) -> Bool {
  if @before.is_confirmed_by(@sequence) or not @before.is_huge_jump(@sequence) {
    after.held_count() == 0
  } else if @before.holds(@sequence) {
    identical(after.jumps, @before.jumps)
  } else {
    after.jumps.has_added(Jump { sequence: @sequence, timing: @timing }, @before.jumps)
  }
}

// Losses and dropouts are settled by the unsettled numbers that leave the window, and by no others.
// At a restart or a return, the rest of the old run leaves it.
internal spec fn Arrival.settles_losses(
  self,
  outcome: Outcome,
  after: Stream,
  counts: Counts,
) -> Bool {
  if outcome is not :restarted(_) and not @is_return() and @before.current is some(earlier) {
    after.current is some(run)
      and run.history.accounts_for(
        earlier.first_unsettled(),
        run.first_unsettled(),
        counts,
        @counts_before,
      )
  } else {
    @before.accounts_for_run_end(counts, @counts_before)
  }
}
