// Laws about one call, or several in a row. Each names a harm, and says nothing of how the
// stream avoids it. This file is only here for its proofs.

import ./baseline { begins_afresh }
import ./counts { Counts }
import ./options { Options, steps_together }
import ./stream { Stream }
import ./timing { Timing, time_between }

// If the old numbers carry on just after a restart, then it was only stale messages. The step back
// up to them loses nothing, and leaves no hole to be lost later.
pub fn carrying_on_loses_nothing(edit stream: Stream, stale: Int, timings: [Timing; 2]) -> Bool {
  require 0 <= stale < stream.options.modulus
  proved require stream.is_valid()
  claim result

  live = stream.current?.highest else return true
  var restart = Counts {}, step = Counts {}
  spec options = stream.options
  :restarted(highest) = stream.record(stale, timings[0], edit restart) else return true

  // The jump was huge, so the mark is more than max_behind above it.
  spec mark = stream.mark else highest
  proof steps_together(options, mark, live, highest - 1 - mark)
  prove mark - (highest - 1) > options.max_behind
  prove options.is_sent_as(mark + 1, (live + 1) % options.modulus)
  prove every number: Int {
    if number > highest + 1 and options.can_mean(highest, (live + 1) % options.modulus, number) {
      number == mark + 1
    }
  }

  outcome = stream.record((live + 1) % stream.options.modulus, timings[1], edit step)
  step.lost == 0 and (outcome is not :in_order(_) or step.pending == 0)
}

// A restart is found even if up to three other huge jumps, such as copies or overtakers from the
// sender's new run, come between a jump and the number after it.
pub fn restart_is_found(edit stream: Stream, jump: Int, between: [Int], timing: Timing) -> Bool {
  require between.size <= 3
  proved require stream.is_valid() and every other in between { stream.is_huge_jump(other) }
  claim result

  var counts = Counts {}
  if stream.record(jump, timing, edit counts) is not :held { return true }
  for done, other in between {
    invariant identical(stream.current, old stream.current)
    invariant any at in max(stream.jumps.size - 1 - done, 0)..stream.jumps.size {
      stream.jumps.oldest_first()[at].sequence == jump
    }

    if stream.record(other, timing, edit counts) is :restarted(_) { return true }
  }

  stream.record((jump + 1) % stream.options.modulus, timing, edit counts) is :restarted(_)
}

// A steady link isn't blamed, whatever its clocks say. Nothing is overdue unless there's a
// deadline, and some message in its run was quicker by more than that.
pub fn overdue_has_a_cause(edit stream: Stream, sequence: Int, timing: Timing) -> ProofOnly<Bool> {
  proved require stream.is_valid()
  claim result

  var counts = Counts {}
  _ = stream.record(sequence, timing, edit counts)
  proof_only(
    counts.overdue == 0
      or (stream.options.deadline is some(deadline)
        and any quicker in stream.timings() { timing.transit - quicker.transit > deadline })
  )
}

// The end of a block can't hide a spike. Only one that begins the blocks afresh isn't overdue.
pub fn spike_is_overdue(edit stream: Stream, sequence: Int, timing: Timing) -> ProofOnly<Bool> {
  proved require stream.is_valid()
  claim result

  var counts = Counts {}
  _ = stream.record(sequence, timing, edit counts)
  proof_only(
    not has_let_spike_pass(stream, timing, counts)
      or begins_afresh(stream.timings(), stream.options.baseline_span, stream.options.baseline_age)
  )
}

// Nor can the age hide one from a sender that keeps sending. However the blocks fall, a spike is
// overdue unless it was sent more than an age after the message before it.
pub fn spike_within_an_age_is_overdue(
  edit stream: Stream,
  sequence: Int,
  timing: Timing,
) -> ProofOnly<Bool> {
  proved require stream.is_valid()
  claim result

  var counts = Counts {}
  _ = stream.record(sequence, timing, edit counts)
  proof_only(
    not has_let_spike_pass(stream, timing, counts)
      or time_between(previous_timing(stream), timing) > stream.options.baseline_age.micros()
  )
}

// A spike is a received message that's slower, by more than the deadline, than the one that its run
// received just before. This is whether the message just recorded is one, and wasn't counted as
// overdue. The counts are of that message alone.
spec fn has_let_spike_pass(stream: Stream, timing: Timing, counts: Counts) -> Bool {
  counts.received != 0
    and stream.options.deadline is some(deadline)
    and stream.timings().size >= 2
    and timing.transit - previous_timing(stream).transit > deadline
    and counts.overdue != 1
}

// Returns the times of the message that the run received just before its latest.
spec fn previous_timing(stream: Stream) -> Timing {
  require stream.timings().size >= 2

  stream.timings()[stream.timings().size - 2]
}

// Drift isn't blamed on the link, however slowly the sender sends or long it pauses, and whatever
// the span is.
pub fn drift_is_little_delay(
  edit stream: Stream,
  sequence: Int,
  timing: Timing,
) -> ProofOnly<Bool> {
  proved require stream.is_valid() and stream.options.baseline_age == Options {}.baseline_age
  claim result

  var counts = Counts {}
  _ = stream.record(sequence, timing, edit counts)
  proof_only(counts.max_delay <= 18ms or not only_drifts(stream.timings()))
}

// Whether the messages arrived in the order that they were sent, and their transit rose by at most
// 100 parts per million of the time between them, rounded up to a microsecond.
spec fn only_drifts(timings: [Timing]) -> Bool {
  every later in 0..timings.size {
    every earlier in 0..later {
      elapsed = time_between(timings[earlier], timings[later])
      rise = timings[later].transit - timings[earlier].transit
      elapsed >= 0 and rise.micros() <= elapsed.ceil_div(10_000)
    }
  }
}

// A timer that fires twice counts nothing twice.
pub fn settling_again_changes_nothing(edit stream: Stream, edit counts: Counts) -> ProofOnly<Bool> {
  proved require stream.is_valid()
  claim result

  _ = stream.settle(edit counts)
  spec (settled, counts_before) = (stream, counts)
  holes = stream.settle(edit counts)
  proof_only(holes == 0 and identical(stream, settled) and counts == counts_before)
}

// What settle gave up on isn't received after all, whatever arrives for the rest of the run. So no
// number is both lost and received, and the range doesn't grow downward.
pub fn settled_numbers_stay_as_they_were(
  edit stream: Stream,
  later: [Int],
  timing: Timing,
) -> ProofOnly<Bool> {
  require later.all(sequence => 0 <= sequence < stream.options.modulus)
  proved require stream.is_valid()
  claim result

  if stream.current is none { return proof_only(true) }
  var counts = Counts {}
  _ = stream.settle(edit counts)
  for sequence in later {
    invariant stream.is_valid() and counts.adds_up() and stream.options == old stream.options
    invariant stream.mark == old stream.mark and has_same_past(stream, old stream)
    invariant stream.current is some(run)
      and old stream.current is some(earlier)
      and run.first_unsettled() > earlier.highest

    // A restart ends the run, and so does a return, which clears the mark.
    mark = stream.mark
    if stream.record(sequence, timing, edit counts) is :restarted(_) or stream.mark != mark {
      return proof_only(true)
    }
  }

  proof_only(has_same_past(stream, old stream))
}

// Whether the run has received just the same numbers as before, up to what was then its highest.
spec fn has_same_past(stream: Stream, before: Stream) -> Bool {
  stream.current is some(run)
    and before.current is some(earlier)
    and run.history.lowest == earlier.history.lowest
    and every number: Int {
      number > earlier.highest
        or run.history.received.has(number) == earlier.history.received.has(number)
    }
}
