// Compares the meter with a model that remembers every number, and counts them all again for each
// report. The model calls none of the meter's code.

import linkmeter { Counts, Meter, Options, Outcome, Report }
import random

type Fate = received | pending | lost

data Message { number: Int, sent: Duration, transit: Duration }

type Model {
  options: Options,
  // The messages that were received in each run, under their extended numbers.
  runs: List<List<Message>> = [],
  // The positions of the runs that a return began.
  returns: List<Int> = [],
  mark: Int? = none,
  // For each run that has been settled, by its position, its highest number at the latest call.
  settled: Map<Int, Int> = Map(),
  held: List<Message> = [],
  outcomes: List<Outcome> = [],
  displacements: List<Int> = [],
  strays: Int = 0,
  is_finished: Bool = false,
}

fn highest_of(numbers: [Int]) -> Int { numbers.max() else panic("a run is never empty") }
fn lowest_of(numbers: [Int]) -> Int { numbers.min() else panic("a run is never empty") }

fn Model.record(edit self, sequence: Int, sent: Duration, transit: Duration) -> Outcome {
  outcome = @judge(sequence, sent, transit)
  @outcomes.push(outcome)
  outcome
}

fn Model.judge(edit self, sequence: Int, sent: Duration, transit: Duration) -> Outcome {
  if @held.find_where(jump => (jump.number + 1) % @options.modulus == sequence) is some(at) {
    jump = @held.remove(at)
    @reject_held()
    stopped = highest_of(@runs[@runs.size - 1].map(message => message.number))
    var mark = jump.number + 2
    while mark % @options.modulus != stopped % @options.modulus { mark += 1 }
    @mark = mark
    @runs.push([jump, Message { number: jump.number + 1, sent, transit }])
    return :restarted(jump.number + 1)
  }

  if @held.any(jump => jump.number == sequence) { return :duplicate(sequence) }
  if @runs.is_empty() {
    @runs.push([Message { number: sequence, sent, transit }])
    return :in_order(sequence)
  }

  numbers = @runs[@runs.size - 1].map(message => message.number)
  highest = highest_of(numbers)
  for number in highest - @options.max_behind..=highest + @options.max_ahead {
    if number.floor_mod(@options.modulus) != sequence { continue }
    @reject_held()
    is_near_mark = @mark is some(mark) and max(number - mark, mark - number) <= @options.window
    if is_near_mark and number > highest + @options.window {
      @mark = none
      @returns.push(@runs.size)
      @runs.push([Message { number: sequence, sent, transit }])
      return :in_order(sequence)
    }

    if number <= highest - @options.window { return :too_late(number) }
    if numbers.has(number) { return :duplicate(number) }
    if @was_settled(@runs.size - 1, number) { return :too_late(number) }
    @runs[@runs.size - 1].push(Message { number, sent, transit })
    if number > highest { return :in_order(number) }
    @displacements.push(highest - number)
    return :reordered(number)
  }

  if @held.size == 4 {
    _ = @held.remove(0)
    @strays += 1
  }

  @held.push(Message { number: sequence, sent, transit })
  :held
}

fn Model.reject_held(edit self) {
  @strays += @held.size
  @held.clear()
}

fn Model.settle(edit self) -> Int {
  run = @runs.last() else return 0
  pending = @tally().fates.count(fate => fate == :pending)
  @settled[@runs.size - 1] = highest_of(run.map(message => message.number))
  pending
}

// Whether a call gave up on this number, in the run at this position. That includes any that were
// below its range.
fn Model.was_settled(self, at: Int, number: Int) -> Bool {
  @settled.get(at) is some(highest) and number <= highest
}

fn Model.finish(edit self) {
  @reject_held()
  @is_finished = true
}

// Returns the estimate of jitter after each received message that followed another in its run, and
// after each return. The arithmetic is that of RFC 3550's appendix A.8, in microseconds.
fn Model.estimates(self) -> List<Duration> {
  var estimates = List<Duration>(), jitter = 0
  for position, run in @runs {
    if @returns.has(position) { estimates.push(((jitter + 8) >> 4) * 1us) }
    for at in 1..run.size {
      jitter += (run[at].transit - run[at - 1].transit).micros().abs() - ((jitter + 8) >> 4)
      estimates.push(((jitter + 8) >> 4) * 1us)
    }
  }

  estimates
}

// Returns the delay of each message in a run.
fn Model.delays_in(self, run: [Message]) -> List<Duration> {
  var delays = List<Duration>(), previous = List<Message>(), block = List<Message>()
  for message in run {
    later = message.sent - (block.first()?.sent else message.sent)
    if later > 2 * @options.baseline_age {
      previous.clear()
      block.clear()
    } else if later > @options.baseline_age or block.size == @options.baseline_span {
      previous = replace(edit block, [])
    }

    block.push(message)
    least = (previous + block).map(recent => recent.transit).min() else panic("it has this message")
    delays.push(message.transit - least)
  }

  delays
}

fn Model.delays(self) -> List<Duration> { @runs.flat_map(run => @delays_in(run)) }

fn Model.is_on_time(self, delay: Duration) -> Bool { delay <= (@options.deadline else delay) }

// The lengths of the bursts are in the order that they ended.
data Tally { fates: List<Fate>, single_losses: Int, bursts: List<Int>, open_losses: Int }

fn Model.tally(self) -> Tally {
  var fates = List<Fate>(), stretches = List<Int>(), open_losses = 0
  for at, messages in @runs {
    run = messages.map(message => message.number)
    is_over = @is_finished or at < @runs.size - 1
    highest = highest_of(run)
    for number in lowest_of(run)..=highest {
      is_settled = is_over or number <= highest - @options.window or @was_settled(at, number)
      fates.push(if run.has(number) { :received } else if is_settled { :lost } else { :pending })
      if not is_settled { continue }
      if run.has(number) { stretches.push(replace(edit open_losses, 0)) } else { open_losses += 1 }
    }
  }

  single_losses = stretches.count(length => length == 1)
  Tally { fates, single_losses, bursts: stretches.filter(length => length > 1), open_losses }
}

// The lengths of the counted dropouts are in the order that they ended.
data Misses { dropouts: List<Int> = [], open: Int = 0 }

fn Model.misses(self) -> Misses {
  var misses = Misses {}
  for at, run in @runs {
    var is_on_time = Map<Int, Bool>(), stretch = 0
    for nth, delay in @delays_in(run) { is_on_time[run[nth].number] = @is_on_time(delay) }
    is_over = @is_finished or at < @runs.size - 1
    highest = highest_of(is_on_time.keys())
    for number in lowest_of(is_on_time.keys())..=highest {
      is_settled = is_over or number <= highest - @options.window or @was_settled(at, number)
      match is_on_time.get(number) {
        none => if is_settled { stretch += 1 }
        some(false) => stretch += 1
        some(true) => if is_settled { misses.dropouts.push(replace(edit stretch, 0)) }
      }
    }

    if is_over { misses.dropouts.push(stretch) } else { misses.open = stretch }
  }

  misses.dropouts.retain(length => length > 0)
  misses
}

fn Model.totals(self) -> Counts {
  Tally { fates, single_losses, bursts, open_losses } = @tally()
  delays = @delays()
  misses = @misses()
  Counts {
    expected: fates.size,
    received: fates.count(fate => fate == :received),
    pending: fates.count(fate => fate == :pending),
    lost: fates.count(fate => fate == :lost),
    arrivals: @outcomes.size,
    duplicates: @outcomes.count(outcome => outcome is :duplicate(_)),
    too_late: @outcomes.count(outcome => outcome is :too_late(_)),
    strays: @strays,
    held: @held.size,
    restarts: @outcomes.count(outcome => outcome is :restarted(_)),
    reordered: @displacements.size,
    displacement_sum: @displacements.sum(),
    max_displacement: @displacements.max() else 0,
    single_losses,
    bursts: bursts.size,
    burst_losses: bursts.sum(),
    max_burst: bursts.max() else 0,
    open_losses,
    max_jitter: @estimates().max() else 0s,
    on_time: delays.count(delay => @is_on_time(delay)),
    overdue: delays.count(delay => not @is_on_time(delay)),
    max_delay: delays.max() else 0s,
    dropouts: misses.dropouts.size,
    dropout_misses: misses.dropouts.sum(),
    max_dropout: misses.dropouts.max() else 0,
    open_misses: misses.open,
  }
}

// The fields whose changes add up to their totals.
fn sums(counts: Counts) -> List<Int> {
  [
    counts.expected,
    counts.received,
    counts.pending,
    counts.lost,
    counts.arrivals,
    counts.duplicates,
    counts.too_late,
    counts.strays,
    counts.held,
    counts.restarts,
    counts.reordered,
    counts.displacement_sum,
    counts.single_losses,
    counts.bursts,
    counts.burst_losses,
    counts.open_losses,
    counts.on_time,
    counts.overdue,
    counts.dropouts,
    counts.dropout_misses,
    counts.open_misses,
  ]
}

// Checks a report, given the model as it is now and as it was at the report before.
fn check_report(report: Report, model: Model, earlier: Model) {
  expect report.total == model.totals()
  expect report.jitter == (model.estimates().last() else 0s)

  change = report.change
  before = sums(earlier.totals())
  for at, total in sums(report.total) { expect sums(change)[at] == total - before[at] }
  expect change.max_displacement == (model.displacements[earlier.displacements.size..].max() else 0)
  expect change.max_burst == (model.tally().bursts[earlier.tally().bursts.size..].max() else 0)
  expect change.max_jitter == (model.estimates()[earlier.estimates().size..].max() else 0s)
  expect change.max_delay == (model.delays()[earlier.delays().size..].max() else 0s)
  expect change.max_dropout
    == (model.misses().dropouts[earlier.misses().dropouts.size..].max() else 0)

  check_rates(report.total)
  check_rates(change)
}

fn check_rates(counts: Counts) {
  expect counts.loss_rate() == share(counts.lost, counts.expected - counts.pending)
  expect counts.mean_burst() == share(counts.burst_losses, counts.bursts)
  expect counts.mean_displacement() == share(counts.displacement_sum, counts.reordered)
  expect counts.miss_rate()
    == share(counts.dropout_misses + counts.open_misses, counts.expected - counts.pending)
  expect counts.mean_dropout() == share(counts.dropout_misses, counts.dropouts)
}

fn share(part: Int, whole: Int) -> F64? {
  if whole > 0 { F64(part) / F64(whole) } else { none }
}

// A message's number is given relative to the one before, so that most land near the window.
type Nearby = Int where -8 <= it <= 8
type Step = next | near(Nearby) | far(u8) | report | settle

// Each message gets its own times from seed. Either clock can step back, and so transit times can
// be negative.
fn compare(options: Options, steps: [Step], seed: Int) {
  var meter = Meter.new(options), model = Model { options }, reported = Model { options }
  var rng = random.new(seed), sequence = 0
  for step in steps {
    distance = match step {
      :next => 1
      :near(distance) => distance
      :far(distance) => Int(distance)
      :report => {
        check_report(meter.report(), model, reported)
        reported = model
        continue
      }
      :settle => {
        expect meter.settle() == model.settle()
        continue
      }
    }

    sequence = (sequence + distance).floor_mod(options.modulus)
    sent = rng.below(100_000) * 1us
    arrived = rng.below(100_000) * 1us
    expect meter.record(sequence, sent, arrived) == model.record(sequence, sent, arrived - sent)
  }

  expect meter.totals() == model.totals()
  model.finish()
  check_report(meter.finish(), model, reported)
}

type Few = Int where 0 <= it <= 6

test "it agrees with the model for any small options" (
  window: Few,
  behind: Few,
  ahead: Few,
  spare: Few,
  deadline: Few?,
  span: Few,
  age: Few,
  steps: List<Step>,
  seed: Int,
) {
  max_behind = window + 1 + behind
  max_ahead = 1 + 3 * ahead
  modulus = max_behind + max_ahead + 1 + spare
  options = Options {
    modulus,
    window: window + 1,
    max_behind,
    max_ahead,
    deadline: deadline.map(ticks => ticks * 20ms),
    baseline_span: span + 1,
    baseline_age: each(1m, (age + 1) * 10ms),
  }

  compare(options, steps, seed)
  compare(options, steps.filter(step => step != :settle), seed)
}

// Returns the steps with calls of settle among them, after about one in every rarity.
fn with_settling(steps: [Step], rarity: Int, edit rng: random.Rng) -> List<Step> {
  var mixed = List<Step>()
  for step in steps {
    mixed.push(step)
    if rng.below(rarity) == 0 { mixed.push(:settle) }
  }

  mixed
}

test "it agrees with the model on every short stream" {
  options = Options {
    modulus: 10,
    window: 3,
    max_behind: 3,
    max_ahead: 4,
    deadline: each(none, 20ms),
    baseline_span: 2,
  }

  for digits in 0..10_000 {
    compare(options, digits.zero_pad(5).bytes.map(digit => Step.far(digit - '0')), digits)
  }
}

test "it agrees with the model on every short stream, wherever it's settled" {
  options = Options { modulus: 10, window: 3, max_behind: 3, max_ahead: 4, deadline: 0s }
  settled_after = each(1..8)
  for digits in 0..1_000 {
    var steps = List<Step>()
    for at, digit in digits.zero_pad(4).bytes {
      steps.push(:far(digit - '0'))
      if (settled_after >> at) & 1 == 1 { steps.push(:settle) }
    }

    compare(options, steps, digits)
  }
}

// Many of the jumps here are confirmed, some after a repeat, and reports fall at every stage.
test "it agrees with the model on a stream that often restarts" (seed: Int) {
  var rng = random.new(seed), steps = List<Step>()
  for _ in 0..100 {
    steps.push(match rng.below(10) {
      0 | 1 => :report
      2 => :far(u8(rng.below(256)))
      3 => :near(0)
      4..=6 => :near(rng.below(11) - 4)
      else => :next
    })
  }

  limits = Options { modulus: 40, window: 5, max_behind: 7, max_ahead: 9 }
  timed = Options { ..limits, deadline: 30ms, baseline_span: 3 }
  options = each(limits, timed, Options { ..timed, baseline_age: 20ms })
  compare(options, steps, seed)
  compare(options, with_settling(steps, 6, edit rng), seed)
}

test "it agrees with the model on a long stream, with a window of several words" {
  seed = each(1, 2, 3)
  var rng = random.new(seed), steps = List<Step>()
  for _ in 0..1_500 {
    steps.push(match rng.below(100) {
      0 => :report
      1..=3 => :far(u8(rng.below(256)))
      4..=40 => :near(rng.below(17) - 8)
      else => :next
    })
  }

  limits = Options { modulus: 360, window: 130, max_behind: 140, max_ahead: 170 }
  timed = Options { ..limits, deadline: 80ms, baseline_span: 25 }
  options = each(limits, timed, Options { ..timed, baseline_age: 35ms })
  compare(options, if each(false, true) { with_settling(steps, 50, edit rng) } else { steps }, seed)
}
