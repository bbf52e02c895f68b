// Compares the meter with a model that remembers every number, and counts them all again for each
// report. The model calls none of the meter's code.

import linkmeter { Counts, Meter, Options, Outcome }
import random

type Fate = received | pending | lost

type Model {
  options: Options,
  // The numbers that were received in each run.
  runs: List<List<Int>> = [],
  held: Int? = none,
  outcomes: List<Outcome> = [],
  displacements: List<Int> = [],
  strays: Int = 0,
  is_finished: Bool = false,
}

fn highest_of(numbers: [Int]) -> Int { numbers.max() else panic("a run is never empty") }
fn lowest_of(numbers: [Int]) -> Int { numbers.min() else panic("a run is never empty") }

fn Model.record(edit self, sequence: Int) -> Outcome {
  outcome = @judge(sequence)
  @outcomes.push(outcome)
  outcome
}

fn Model.judge(edit self, sequence: Int) -> Outcome {
  if @held == sequence { return :duplicate(sequence) }
  if @held.take() is some(jump) {
    if (jump + 1) % @options.modulus == sequence {
      @runs.push([jump, jump + 1])
      return :restarted(jump + 1)
    }

    @strays += 1
  }

  if @runs.is_empty() {
    @runs.push([sequence])
    return :in_order(sequence)
  }

  edit run = @runs[@runs.size - 1]
  highest = highest_of(run)
  for number in highest - @options.max_behind..=highest + @options.max_ahead {
    if number.floor_mod(@options.modulus) != sequence { continue }
    if number <= highest - @options.window { return :too_late(number) }
    if run.has(number) { return :duplicate(number) }
    run.push(number)
    if number > highest { return :in_order(number) }
    @displacements.push(highest - number)
    return :reordered(number)
  }

  @held = sequence
  :held
}

fn Model.finish(edit self) {
  if @held.take() is not none { @strays += 1 }
  @is_finished = true
}

fn Model.totals(self) -> Counts {
  var fates = List<Fate>(), stretches = List<Int>(), open_losses = 0
  for at, run in @runs {
    is_over = @is_finished or at < @runs.size - 1
    highest = highest_of(run)
    for number in lowest_of(run)..=highest {
      is_settled = is_over or number <= highest - @options.window
      fates.push(if run.has(number) { :received } else if is_settled { :lost } else { :pending })
      if not is_settled { continue }
      if run.has(number) { stretches.push(replace(edit open_losses, 0)) } else { open_losses += 1 }
    }
  }

  bursts = stretches.filter(length => length > 1)
  Counts {
    expected: fates.size,
    received: fates.count(fate => fate == :received),
    pending: fates.count(fate => fate == :pending),
    lost: fates.count(fate => fate == :lost),
    arrivals: @outcomes.size,
    duplicates: @outcomes.count(outcome => outcome is :duplicate(_)),
    too_late: @outcomes.count(outcome => outcome is :too_late(_)),
    strays: @strays,
    held: if @held is none { 0 } else { 1 },
    restarts: max(@runs.size - 1, 0),
    reordered: @displacements.size,
    displacement_sum: @displacements.sum(),
    max_displacement: @displacements.max() else 0,
    single_losses: stretches.count(length => length == 1),
    bursts: bursts.size,
    burst_losses: bursts.sum(),
    max_burst: bursts.max() else 0,
    open_losses,
  }
}

// The fields whose changes add up to their totals.
fn sums(counts: Counts) -> List<Int> {
  [
    counts.expected,
    counts.received,
    counts.pending,
    counts.lost,
    counts.arrivals,
    counts.duplicates,
    counts.too_late,
    counts.strays,
    counts.held,
    counts.restarts,
    counts.reordered,
    counts.displacement_sum,
    counts.single_losses,
    counts.bursts,
    counts.burst_losses,
    counts.open_losses,
  ]
}

// A message's number is given relative to the one before, so that most land near the window.
type Nearby = Int where -8 <= it <= 8
type Step = next | near(Nearby) | far(u8) | report

fn compare(options: Options, steps: [Step]) {
  var meter = Meter.new(options), model = Model { options }, sequence = 0, before = Counts {}
  for step in steps {
    distance = match step {
      :next => 1
      :near(distance) => distance
      :far(distance) => Int(distance)
      :report => {
        report = meter.report()
        expect report.total == model.totals()
        earlier = sums(before)
        for at, total in sums(report.total) {
          expect sums(report.change)[at] == total - earlier[at]
        }

        before = report.total
        continue
      }
    }

    sequence = (sequence + distance).floor_mod(options.modulus)
    expect meter.record(sequence, 0s, 0s) == model.record(sequence)
  }

  expect meter.totals() == model.totals()
  model.finish()
  expect meter.finish().total == model.totals()
}

type Few = Int where 0 <= it <= 6

test "it agrees with the model for any small options" (
  window: Few,
  behind: Few,
  ahead: Few,
  spare: Few,
  steps: List<Step>,
) {
  max_behind = window + 1 + behind
  max_ahead = 1 + 3 * ahead
  modulus = max_behind + max_ahead + 1 + spare
  compare(Options { modulus, window: window + 1, max_behind, max_ahead }, steps)
}

test "it agrees with the model on every short stream" {
  options = Options { modulus: 10, window: 3, max_behind: 3, max_ahead: 4 }
  for digits in 0..10_000 {
    compare(options, digits.zero_pad(5).bytes.map(digit => Step.far(digit - '0')))
  }
}

test "it agrees with the model on a long stream, with a window of several words" {
  var rng = random.new(each(1, 2, 3)), steps = List<Step>()
  for _ in 0..1_500 {
    steps.push(match rng.below(100) {
      0 => :report
      1..=3 => :far(u8(rng.below(256)))
      4..=40 => :near(rng.below(17) - 8)
      else => :next
    })
  }

  compare(Options { modulus: 360, window: 130, max_behind: 140, max_ahead: 170 }, steps)
}
