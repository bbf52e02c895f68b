// Summarizes numbered arrivals as loss, duplication, reordering, jitter, loss bursts, overdue
// messages and dropouts, using a small window of bits and storing none of the messages.

pub module

import ./counts
import ./options
import ./run
import ./stream { Arrival, Stream }
import ./timing { Timing }

pub type Counts = counts.Counts
pub type InvalidOptions = options.InvalidOptions
pub type Options = options.Options
pub type Outcome = run.Outcome

pub data SequenceOutOfRange { sequence: Int, modulus: Int }

SequenceOutOfRange is Shown {
  fn text(self) -> Text { "sequence number {@sequence} isn't from 0 to {@modulus - 1}" }
}

pub data Report {
  // Since the meter was made.
  total: Counts,
  // Since the last report.
  change: Counts,
  // The current estimate of how much transit time varies from one received message to the next.
  jitter: Duration,
}

// Measures the messages of one sender.
pub type Meter {
  stream: Stream,
  // The counts up to the last report, and those since.
  reported: Counts = Counts {},
  recent: Counts = Counts {},
}
  claim @reported.adds_up() and @recent.adds_up() and @stream.is_valid()
  // The counts are of what's really in the window.
  claim @reported.pending + @recent.pending == @stream.hole_count()
  claim @reported.open_losses + @recent.open_losses == @stream.open_losses()
  claim @reported.open_misses + @recent.open_misses == @stream.open_misses()
  claim @reported.held + @recent.held == @stream.held_count()

pub fn Meter.new(settings: Options = Options {}) -> Meter fails InvalidOptions {
  claim fails == (settings.problem() is not none)
  claim if succeeds {
    result.stream.options == settings
      and result.stream.current is none
      and result.stream.jitter.estimate() == 0s
      and result.stream.jitter.last_transit is none
      and result.reported == Counts {}
      and result.recent == Counts {}
      and result.totals() == Counts {}
  }

  if settings.problem() is some(problem) { fail problem }
  Meter { stream: Stream.new(settings) }
}

// Records one message. Call it in the order that they arrive. If it fails, nothing has changed.
//
// sent is by the sender's clock, and arrived is by yours. Each is the time since any fixed origin,
// and the two origins can differ.
pub fn Meter.record(edit self, sequence: Int, sent: Duration, arrived: Duration) -> Outcome
    fails SequenceOutOfRange {
  spec arrival = Arrival {
    sequence,
    timing: Timing { sent, transit: arrived - sent },
    before: old @stream,
    counts_before: old @recent,
  }

  claim fails == not (0 <= sequence < @stream.options.modulus)
  claim if fails { identical(self, old self) } else { @recent.arrivals == old @recent.arrivals + 1 }
  claim @reported == old @reported and @totals().lost >= (old self).totals().lost
  claim @stream.options == old @stream.options

  // rules.stet spells these out.
  claim if succeeds { arrival.starts_range(result, @stream, @recent) }
  claim if succeeds { arrival.waits_for_confirmation(result, @stream, @recent) }
  claim if succeeds { arrival.ignores_skipped_numbers(result, @stream, @recent) }
  claim if succeeds { arrival.marks_ended_run(result, @stream) }
  claim if succeeds { arrival.follows_range(result, @stream, @recent) }
  claim if succeeds { arrival.fills_its_hole(result, @stream, @recent) }
  claim if succeeds { arrival.is_counted_as(result, @stream, @recent) }
  claim if succeeds { arrival.measures_displacement(result, @recent) }
  claim if succeeds { arrival.settles_losses(result, @stream, @recent) }
  claim if succeeds { arrival.measures_jitter(result, @stream, @recent) }
  claim if succeeds { arrival.measures_delay(result, @stream, @recent) }
  claim if succeeds { arrival.holds_newest_jumps(@stream) }

  modulus = @stream.options.modulus
  if not (0 <= sequence < modulus) { fail SequenceOutOfRange { sequence, modulus } }
  @stream.record(sequence, Timing { sent, transit: arrived - sent }, edit @recent)
}

// Gives up on the pending holes without ending the stream, and returns how many there were. They're
// lost, and every single loss, burst and dropout that has ended is counted. Call it when you've
// waited long enough: a message for one of those holes, or from below the run's range, is then too
// late. It doesn't start a new report.
pub fn Meter.settle(edit self) -> Int {
  claim result == (old self).totals().pending and @recent.lost == old @recent.lost + result
  claim @totals().pending == 0 and @totals().open_losses == 0
  claim @stream.has_only_settled(@recent, old @stream, old @recent)

  // The only open misses are those that reach the highest number.
  claim if @stream.current is some(run) {
    run.history.has_misses(@totals().open_misses, run.highest + 1)
  }

  // Settling is neither an arrival nor a report.
  claim @recent.only_lost_since(old @recent) and @reported == old @reported

  @stream.settle(edit @recent)
}

// Returns the counts since the meter was made, without affecting the next report.
pub fn Meter.totals(self) -> Counts {
  claim result.adds_up() and result.pending == @stream.hole_count()
  claim result.has_changed_by(@recent, @reported)

  @reported.plus(@recent)
}

// Returns the totals and what has changed since the last report. The next change starts here.
pub fn Meter.report(edit self) -> Report {
  claim result.total.adds_up() and result.change.adds_up()
  claim result.total == (old self).totals() and @reported == result.total and @recent == Counts {}
  claim result.change == old @recent and result.total.has_changed_by(result.change, old @reported)
  claim identical(@stream, old @stream) and result.jitter == @stream.jitter.estimate()

  @reported = @totals()
  change = replace(edit @recent, Counts {})
  Report { total: @reported, change, jitter: @stream.jitter.estimate() }
}

// Returns the last report of a stream that has ended. No hole can be filled now, so all are lost,
// and each jump that's held is a stray.
pub fn Meter.finish(take self) -> Report {
  claim result.total.adds_up() and result.total.has_changed_by(result.change, old @reported)
  claim result.total.pending == 0 and result.total.held == 0 and result.total.open_losses == 0
  claim result.total.open_misses == 0
  claim if (old self).totals() returns before {
    result.total.received == before.received and result.total.lost == before.lost + before.pending
  }

  claim (old @stream).accounts_for_run_end(result.change, old @recent)

  // Finishing isn't an arrival.
  claim result.change.has_same_reordering(old @recent)
  claim result.change.has_same_delays(old @recent)
  claim result.jitter == (old @stream).jitter.estimate()
  claim result.change.max_jitter == old @recent.max_jitter
  claim result.change.arrivals == old @recent.arrivals
    and result.change.restarts == old @recent.restarts
    and result.change.duplicates == old @recent.duplicates
    and result.change.too_late == old @recent.too_late
    and result.change.strays == old @recent.strays + (old @stream).held_count()

  @stream.finish(edit @recent)
  @report()
}
