// Follows one sender: extends its numbers, watches for restarts and times its messages.

import ./counts { Counts }
import ./jitter { Jitter }
import ./options { Options }
import ./run { Outcome, Run }

// A huge jump that's waiting to be confirmed.
type Jump { sequence: Int, transit: Duration }

internal type Stream {
  internal readonly options: Options,
  current: Run? = none,
  jump: Jump? = none,
  internal readonly jitter: Jitter = Jitter.new(),
} where options.problem() is none

internal fn Stream.new(options: Options) -> Stream {
  require options.problem() is none

  Stream { options }
}

internal fn Stream.record(
  edit self,
  sequence: Int,
  transit: Duration,
  edit counts: Counts,
) -> Outcome {
  require 0 <= sequence < @options.modulus
  proved require @is_valid()
  claim @is_valid() and @is_in_step(counts, old self, old counts)

  outcome = @place(sequence, transit, edit counts)
  counts.arrivals += 1
  match outcome {
    :duplicate(_) => counts.duplicates += 1
    :too_late(_) => counts.too_late += 1
    :held => counts.held += 1
    :in_order(_) | :reordered(_) | :restarted(_) => {
      @jitter.add(transit)
      counts.max_jitter = max(counts.max_jitter, @jitter.estimate())
    }
  }

  outcome
}

internal fn Stream.finish(edit self, edit counts: Counts) {
  proved require @is_valid()
  claim @current is none and @jump is none and @is_in_step(counts, old self, old counts)

  @reject_jump(edit counts)
  @finish_run(edit counts)
}

fn Stream.place(edit self, sequence: Int, transit: Duration, edit counts: Counts) -> Outcome {
  proved require @is_valid()

  if @jump is some(jump) {
    if sequence == jump.sequence { return :duplicate(sequence) }
    if sequence == @options.after(jump.sequence) { return @restart_at(jump, edit counts) }
    @reject_jump(edit counts)
  }

  edit current = @current else {
    @current = Run.start(sequence, @options.window, edit counts)
    return :in_order(sequence)
  }

  highest = current.highest
  offset = @options.offset(highest.floor_mod(@options.modulus), sequence) else {
    @jump = Jump { sequence, transit }
    return :held
  }

  current.record(highest + offset, edit counts)
}

// Begins a new run with the jump and the number that confirmed it.
fn Stream.restart_at(edit self, jump: Jump, edit counts: Counts) -> Outcome {
  proved require @is_valid()

  @jump = none
  counts.held -= 1
  counts.restarts += 1
  @jitter.rebase(jump.transit)
  @finish_run(edit counts)
  var next = Run.start(jump.sequence, @options.window, edit counts)
  _ = next.record(jump.sequence + 1, edit counts)
  @current = next
  :restarted(jump.sequence + 1)
}

fn Stream.reject_jump(edit self, edit counts: Counts) {
  if @jump.take() is not none {
    counts.held -= 1
    counts.strays += 1
  }
}

fn Stream.finish_run(edit self, edit counts: Counts) {
  proved require @is_valid()

  if @current.take() is some(ended) { ended.finish(edit counts) }
}

// The claims are written in terms of these definitions.

internal spec fn Stream.is_valid(self) -> Bool {
  if @current is some(run) {
    run.is_valid() and run.window.size == @options.window
  } else {
    @jump is none
  }
}

internal spec fn Stream.hole_count(self) -> Int {
  if @current is some(run) { run.window.hole_count() } else { 0 }
}

internal spec fn Stream.open_losses(self) -> Int {
  if @current is some(run) { run.open_losses } else { 0 }
}

internal spec fn Stream.held_count(self) -> Int { Int(@jump is not none) }

// Whether the counts have changed by just as much as the stream has.
spec fn Stream.is_in_step(self, counts: Counts, before: Stream, counted: Counts) -> Bool {
  @options == before.options
    and counts.pending - counted.pending == @hole_count() - before.hole_count()
    and counts.open_losses - counted.open_losses == @open_losses() - before.open_losses()
    and counts.held - counted.held == @held_count() - before.held_count()
    and counts.lost >= counted.lost
    and (counts.adds_up() or not counted.adds_up())
}
