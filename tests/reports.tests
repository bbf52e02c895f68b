import linkmeter { Counts, Meter, Options, Report }
import ./helpers { deliver, meter_after, numbers }

test "the first report's change is its total" {
  var meter = meter_after([0, 3, 1, 1])
  report = meter.report()
  expect report.change == report.total and report.total.arrivals == 4
}

test "a report with nothing new has the same totals and no change" {
  var meter = meter_after([0, 3, 1, 1])
  first = meter.report()
  expect meter.report() == Report { ..first, change: Counts {} }
}

test "looking at the totals doesn't use up the change" {
  var meter = meter_after([0, 1])
  expect meter.totals().received == 2
  expect meter.report().change.received == 2
}

test "a change has its own largest displacement, and pending can fall" {
  var meter = meter_after([0, 4, 1])
  _ = meter.report()
  _ = deliver(edit meter, 3)
  report = meter.report()
  expect report.change is Counts { expected: 0, received: 1, pending: -1, max_displacement: 1, .. }
  expect report.total is Counts { expected: 5, received: 4, pending: 1, max_displacement: 3, .. }
}

test "finishing settles the pending holes" {
  var meter = meter_after([0, 2, 4])
  _ = meter.report()
  report = meter.finish()
  expect report.total is Counts { expected: 5, received: 3, pending: 0, lost: 2, .. }
  expect report.change is Counts { expected: 0, received: 0, pending: -2, lost: 2, .. }
}

test "a change's rates can be 1 on a good link, since a hole is lost after its neighbors came" {
  sequences = numbers(0, 990) + numbers(991, 1_000)
  var meter = meter_after(sequences, Options {})
  expect meter.report().change.loss_rate() == 0.0
  _ = meter.settle()
  report = meter.report()
  expect report.change.loss_rate() == 1.0 and report.change.miss_rate() == 1.0
  expect report.total.loss_rate() == 0.001 and report.total.miss_rate() == 0.001

  var settled_first = meter_after(sequences, Options {})
  _ = settled_first.settle()
  expect settled_first.report().change.loss_rate() == 0.001
}

expect Meter.new().finish().total == Counts {}

test "the example in README.md gives what it says" {
  var meter = Meter.new()
  _ = meter.record(65_534, 0ms, 30ms)
  _ = meter.record(0, 40ms, 70ms)
  _ = meter.record(65_535, 20ms, 82ms)
  _ = meter.record(3, 100ms, 130ms)
  report = meter.report()
  expect report.total.pending == 2 and report.change.reordered == 1 and report.jitter == 3_875us
  expect meter.finish().total is Counts { lost: 2, expected: 6, bursts: 1, .. }
}
