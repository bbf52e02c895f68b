// Follows one sender: extends its numbers, watches for restarts and returns, and times its
// messages.

part rules

import ./counts { Counts }
import ./history { settles_nothing }
import ./jitter { Jitter }
import ./jumps { Jump, Jumps }
import ./options { Options }
import ./run { Outcome, Run }
import ./timing { Timing }

internal type Stream {
  internal readonly options: Options,
  internal readonly current: Run? = none,
  // If a restart began the current run, this is where the run before it stopped, in the current
  // run's extended numbers.
  internal readonly mark: Int? = none,
  internal readonly jumps: Jumps = Jumps.new(),
  internal readonly jitter: Jitter = Jitter.new(),
} where options.problem() is none

internal fn Stream.new(options: Options) -> Stream {
  require options.problem() is none

  Stream { options }
}

internal fn Stream.record(
  edit self,
  sequence: Int,
  timing: Timing,
  edit counts: Counts,
) -> Outcome {
  require 0 <= sequence < @options.modulus
  proved require @is_valid() and counts.adds_up()
  spec arrival = Arrival { sequence, timing, before: old self, counts_before: old counts }
  claim @is_valid() and @is_in_step(counts, old self, old counts)
  claim counts.adds_up() and counts.arrivals == old counts.arrivals + 1
  claim arrival.starts_range(result, self, counts)
  claim arrival.waits_for_confirmation(result, self, counts)
  claim arrival.ignores_skipped_numbers(result, self, counts)
  claim arrival.marks_ended_run(result, self)
  claim arrival.follows_range(result, self, counts)
  claim arrival.fills_its_hole(result, self, counts)
  claim arrival.is_counted_as(result, self, counts)
  claim arrival.measures_displacement(result, counts)
  claim arrival.settles_losses(result, self, counts)
  claim arrival.measures_delay(result, self, counts)
  claim arrival.measures_jitter(result, self, counts) and arrival.holds_newest_jumps(self)

  prove every number: Int { not @takes_for_confirmation(number, sequence) } by {
    window_never_confirms(self, sequence, number)
  }

  outcome = @place(sequence, timing, edit counts)
  counts.arrivals += 1
  match outcome {
    :duplicate(_) => counts.duplicates += 1
    :too_late(_) => counts.too_late += 1
    :held => {}  // Jumps.hold has counted it.
    :in_order(_) | :reordered(_) | :restarted(_) => {
      @jitter.add(timing.transit)
      counts.max_jitter = max(counts.max_jitter, @jitter.estimate())
    }
  }

  outcome
}

internal fn Stream.settle(edit self, edit counts: Counts) -> Int {
  proved require @is_valid()
  claim @is_valid() and @is_in_step(counts, old self, old counts)
  claim @has_only_settled(counts, old self, old counts) and counts.only_lost_since(old counts)
  claim result == (old self).hole_count() and counts.lost == old counts.lost + result
  claim if old @current is some(run) and run.window.unsettled == 0 {
    identical(self, old self) and counts == old counts
  }

  edit current = @current else return 0
  current.settle(edit counts)
}

internal fn Stream.finish(edit self, edit counts: Counts) {
  proved require @is_valid()
  claim @current is none and @jumps.size == 0 and @is_in_step(counts, old self, old counts)
  claim counts.adds_up() or not (old counts).adds_up()
  claim counts.expected == old counts.expected and counts.received == old counts.received
  claim (old self).accounts_for_run_end(counts, old counts)
  claim counts.has_same_reordering(old counts) and counts.has_same_delays(old counts)
  claim identical(@jitter, old @jitter) and counts.max_jitter == old counts.max_jitter
  claim counts.arrivals == old counts.arrivals and counts.restarts == old counts.restarts
  claim counts.strays == old counts.strays + (old self).held_count()
  claim counts.duplicates == old counts.duplicates and counts.too_late == old counts.too_late

  @jumps.reject_all(edit counts)
  @finish_run(edit counts)
}

fn Stream.place(edit self, sequence: Int, timing: Timing, edit counts: Counts) -> Outcome {
  require 0 <= sequence < @options.modulus
  proved require @is_valid() and counts.numbers_add_up()

  if @jumps.size > 0 {
    if @jumps.find(@options.previous(sequence)) is some(jump) {
      return @restart_at(jump, timing, edit counts)
    }

    if @jumps.find(sequence) is not none { return :duplicate(sequence) }
  }

  edit current = @current else return @begin_at(sequence, timing, edit counts)
  number = @options.extend(current.highest, sequence) else {
    @jumps.hold(Jump { sequence, timing }, edit counts)
    return :held
  }

  @jumps.reject_all(edit counts)
  if is_return(number, current.highest, @mark, @options.window) {
    return @begin_at(sequence, timing, edit counts)
  }

  current.record(number, timing, edit counts)
}

// Whether number steps back up to about where the run before stopped.
fn is_return(number: Int, highest: Int, mark: Int?, window: Int) -> Bool {
  mark is some(stopped) and number - highest > window and (number - stopped).abs() <= window
}

// Begins a run with one message, which is the stream's first or a return.
fn Stream.begin_at(edit self, sequence: Int, timing: Timing, edit counts: Counts) -> Outcome {
  require sequence >= 0
  proved require @is_valid() and counts.numbers_add_up() and @jumps.size == 0
  claim @is_valid() and @has_begun_run(sequence, sequence, counts, old self, old counts)
  claim result == :in_order(sequence) and @mark is none and counts.has_same_arrivals(old counts)
  claim @jitter.is_rebased(none, old @jitter) and @timings() == [timing]

  @mark = none
  @jitter.rebase(none)
  @finish_run(edit counts)
  @current = Run.start(sequence, timing, @options, edit counts)
  :in_order(sequence)
}

// Begins a new run with the jump and the number that confirmed it.
fn Stream.restart_at(edit self, jump: Jump, timing: Timing, edit counts: Counts) -> Outcome {
  proved require @is_valid() and counts.numbers_add_up() and @jumps.oldest_first().has(jump)
  claim @is_valid()
    and @has_begun_run(jump.sequence, jump.sequence + 1, counts, old self, old counts)
  claim result is :restarted(number) and number == jump.sequence + 1
  claim old @current is some(ended)
    and @mark is some(mark)
    and @options.is_next_like(mark, ended.highest, jump.sequence + 1)
  claim @jitter.is_rebased(jump.timing.transit, old @jitter) and @timings() == [jump.timing, timing]
  claim counts.restarts == old counts.restarts + 1 and counts.arrivals == old counts.arrivals
  claim counts.strays == old counts.strays + (old self).held_count() - 1
  claim counts.duplicates == old counts.duplicates and counts.too_late == old counts.too_late

  @jumps.reject_others(edit counts)
  counts.restarts += 1
  @mark = @current.map(ended => @options.next_like(ended.highest, jump.sequence + 1))
  @jitter.rebase(jump.timing.transit)
  @finish_run(edit counts)
  var next = Run.start(jump.sequence, jump.timing, @options, edit counts)
  spec started = counts
  _ = next.record(jump.sequence + 1, timing, edit counts)
  proof settles_nothing(next.history, next.oldest() - 1, counts, started)
  @current = next
  :restarted(jump.sequence + 1)
}

fn Stream.finish_run(edit self, edit counts: Counts) {
  proved require @is_valid()

  if @current.take() is some(ended) { ended.finish(edit counts) }
}

// The claims are written in terms of these definitions.

internal spec fn Stream.is_valid(self) -> Bool {
  if @current is some(run) {
    run.is_valid()
      and run.highest >= 0
      and run.window.size == @options.window
      and run.deadline == @options.deadline
      and run.baseline.span == @options.baseline_span
      and run.baseline.age == @options.baseline_age
      and every jump in @jumps.oldest_first() {
        0 <= jump.sequence < @options.modulus and @is_huge_jump(jump.sequence)
      }
  } else {
    @jumps.size == 0
  }
}

internal spec fn Stream.is_huge_jump(self, sequence: Int) -> Bool {
  @current is some(run)
    and every number: Int { not @options.can_mean(run.highest, sequence, number) }
}

internal spec fn Stream.holds(self, sequence: Int) -> Bool { @jumps.has(sequence) }

internal spec fn Stream.is_confirmed_by(self, sequence: Int) -> Bool {
  any jump in @jumps.oldest_first() { @options.is_sent_as(jump.sequence + 1, sequence) }
}

// Whether sequence is a return. It's no huge jump, so there's a number that it can mean.
spec fn Stream.returns_at(self, sequence: Int) -> Bool {
  @current is some(run) and @mark is some(mark) and any number: Int {
    @options.can_mean(run.highest, sequence, number)
      and number > run.highest + @options.window
      and mark - @options.window <= number <= mark + @options.window
  }
}

internal spec fn Stream.hole_count(self) -> Int {
  if @current is some(run) { run.window.hole_count() } else { 0 }
}

internal spec fn Stream.open_losses(self) -> Int {
  if @current is some(run) { run.open_losses } else { 0 }
}

internal spec fn Stream.open_misses(self) -> Int {
  if @current is some(run) { run.open_misses() } else { 0 }
}

// Returns the times of the current run's received messages, in the order that they arrived.
internal spec fn Stream.timings(self) -> [Timing] {
  if @current is some(run) { run.baseline.timings } else { [] }
}

internal spec fn Stream.held_count(self) -> Int { @jumps.size }

// Whether ending the current run makes just the losses and dropouts that counts has and
// counts_before doesn't. The number above the highest stands for the run's end, which ends its last
// dropout.
internal spec fn Stream.accounts_for_run_end(self, counts: Counts, counts_before: Counts) -> Bool {
  if @current is some(run) {
    run.history.accounts_for(run.first_unsettled(), run.highest + 2, counts, counts_before)
  } else {
    counts.has_lost(0, counts_before) and counts.has_closed_dropout(0, counts_before)
  }
}

// Whether the current run has been settled, if there is one, and the rest is as it was.
internal spec fn Stream.has_only_settled(
  self,
  counts: Counts,
  before: Stream,
  counts_before: Counts,
) -> Bool {
  identical(self, Stream { ..before, current: @current })
    and if before.current is some(earlier) {
      @current is some(run) and run.has_stopped_waiting(counts, earlier, counts_before)
    } else {
      @current is none and counts == counts_before
    }
}

// Whether the counts have changed by just as much as the stream has.
spec fn Stream.is_in_step(self, counts: Counts, before: Stream, counts_before: Counts) -> Bool {
  @options == before.options
    and counts.pending - counts_before.pending == @hole_count() - before.hole_count()
    and counts.open_losses - counts_before.open_losses == @open_losses() - before.open_losses()
    and counts.open_misses - counts_before.open_misses == @open_misses() - before.open_misses()
    and counts.held - counts_before.held == @held_count() - before.held_count()
    and counts.lost >= counts_before.lost
    and (counts.numbers_add_up() or not counts_before.numbers_add_up())
}

// Whether the earlier run has been settled, and a new one has received all of lowest..=highest.
spec fn Stream.has_begun_run(
  self,
  lowest: Int,
  highest: Int,
  counts: Counts,
  before: Stream,
  counts_before: Counts,
) -> Bool {
  @current is some(run)
    and run.history.lowest == lowest
    and run.highest == highest
    and run.first_unsettled() == run.oldest()
    and run.has_judged(highest, counts, SpecSet<Int>(), counts_before)
    and @jumps.size == 0
    and @is_in_step(counts, before, counts_before)
    and before.accounts_for_run_end(counts, counts_before)
    and counts.expected == counts_before.expected + run.range_size()
    and counts.received == counts_before.received + run.range_size()
    and counts.lost == counts_before.lost + before.hole_count()
    and counts.has_same_reordering(counts_before)
    and counts.max_jitter == counts_before.max_jitter
}

// Whether a number in the window, arriving as sequence, would be mistaken for a restart.
spec fn Stream.takes_for_confirmation(self, number: Int, sequence: Int) -> Bool {
  @current is some(run)
    and run.is_in_window(number)
    and @options.is_sent_as(number, sequence)
    and @is_confirmed_by(sequence)
}

// It can't be, since the jump would be at most a window behind, and so wouldn't be huge.
proof fn window_never_confirms(stream: Stream, sequence: Int, number: Int) {
  require stream.is_valid()
  claim not stream.takes_for_confirmation(number, sequence)

  prove every jump in stream.jumps.oldest_first() {
    if stream.options.is_sent_as(number, sequence)
        and stream.options.is_sent_as(jump.sequence + 1, sequence) {
      stream.options.is_sent_as(number - 1, jump.sequence)
    }
  }
}
