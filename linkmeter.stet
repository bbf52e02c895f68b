// Summarizes numbered arrivals as loss, duplication, reordering, jitter and loss bursts, using a
// small window of bits and storing none of the messages.

pub module

import ./counts
import ./jitter { Jitter }
import ./options
import ./run { Run }

pub type Counts = counts.Counts
pub type InvalidOptions = options.InvalidOptions
pub type Options = options.Options
pub type Outcome = run.Outcome

pub data SequenceOutOfRange { sequence: Int, modulus: Int }

SequenceOutOfRange is Shown {
  fn text(self) -> Text { "sequence number {@sequence} isn't from 0 to {@modulus - 1}" }
}

pub data Report {
  // Since the meter was made.
  total: Counts,
  // Since the last report.
  change: Counts,
  // The current estimate of how much transit time varies from one received message to the next.
  jitter: Duration,
}

// A huge jump that's waiting to be confirmed.
type Jump { sequence: Int, transit: Duration }

// Measures the messages of one sender.
pub type Meter {
  settings: Options,
  current: Run? = none,
  jump: Jump? = none,
  timing: Jitter = Jitter.new(),
  // The counts up to the last report, and those since.
  reported: Counts = Counts {},
  recent: Counts = Counts {},
} where settings.problem() is none

pub fn Meter.new(settings: Options = Options {}) -> Meter fails InvalidOptions {
  if settings.problem() is some(problem) { fail problem }
  Meter { settings }
}

// Records one message. Call it in the order that they arrive. If it fails, nothing has changed.
//
// sent is by the sender's clock, and arrived is by yours. Each is the time since any fixed origin,
// and the two origins can differ.
pub fn Meter.record(edit self, sequence: Int, sent: Duration, arrived: Duration) -> Outcome
    fails SequenceOutOfRange {
  modulus = @settings.modulus
  if not (0 <= sequence < modulus) { fail SequenceOutOfRange { sequence, modulus } }

  transit = arrived - sent
  outcome = @place(sequence, transit)
  @recent.arrivals += 1
  match outcome {
    :duplicate(_) => @recent.duplicates += 1
    :too_late(_) => @recent.too_late += 1
    :held => @recent.held += 1
    :in_order(_) | :reordered(_) | :restarted(_) => {
      @timing.add(transit)
      @recent.max_jitter = max(@recent.max_jitter, @timing.estimate())
    }
  }

  outcome
}

// Returns the counts since the meter was made, without affecting the next report.
pub fn Meter.totals(self) -> Counts { @reported.plus(@recent) }

// Returns the totals and what has changed since the last report. The next change starts here.
pub fn Meter.report(edit self) -> Report {
  @reported = @totals()
  Report { total: @reported, change: replace(edit @recent, Counts {}), jitter: @timing.estimate() }
}

// Returns the last report of a stream that has ended. No hole can be filled now, so all are lost,
// and a jump that's held is a stray.
pub fn Meter.finish(take self) -> Report {
  @reject_jump()
  @finish_run()
  @report()
}

fn Meter.place(edit self, sequence: Int, transit: Duration) -> Outcome {
  if @jump is some(jump) {
    if sequence == jump.sequence { return :duplicate(sequence) }
    if sequence == @settings.after(jump.sequence) { return @restart_at(jump) }
    @reject_jump()
  }

  edit current = @current else {
    @current = Run.start(sequence, @settings.window, edit @recent)
    return :in_order(sequence)
  }

  highest = current.highest
  offset = @settings.offset(highest.floor_mod(@settings.modulus), sequence) else {
    @jump = Jump { sequence, transit }
    return :held
  }

  current.record(highest + offset, edit @recent)
}

// Begins a new run with the jump and the number that confirmed it.
fn Meter.restart_at(edit self, jump: Jump) -> Outcome {
  @jump = none
  @recent.held -= 1
  @recent.restarts += 1
  @timing.rebase(jump.transit)
  @finish_run()
  var next = Run.start(jump.sequence, @settings.window, edit @recent)
  _ = next.record(jump.sequence + 1, edit @recent)
  @current = next
  :restarted(jump.sequence + 1)
}

fn Meter.reject_jump(edit self) {
  if @jump.take() is not none {
    @recent.held -= 1
    @recent.strays += 1
  }
}

fn Meter.finish_run(edit self) {
  if @current.take() is some(ended) { ended.finish(edit @recent) }
}
