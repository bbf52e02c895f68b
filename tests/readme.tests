// The examples in README.md give what it says.

import linkmeter { Counts, Meter }
import ./helpers { timed, timed_total }

test "the first example" {
  var meter = Meter.new()
  _ = meter.record(65_534, 0ms, 30ms)
  _ = meter.record(0, 40ms, 70ms)
  _ = meter.record(65_535, 20ms, 82ms)
  _ = meter.record(3, 100ms, 130ms)
  report = meter.report()
  expect report.total.pending == 2 and report.change.reordered == 1 and report.jitter == 3_875us
  expect meter.finish().total is Counts { lost: 2, expected: 6, bursts: 1, .. }
}

test "the example of settling" {
  var meter = Meter.new()
  _ = meter.record(0, 0s, 30ms)
  _ = meter.record(3, 3s, 3_030ms)
  expect meter.settle() == 2 and meter.totals() is Counts { pending: 0, lost: 2, bursts: 1, .. }
}

test "the example of a deadline" {
  expect timed_total([timed(0, 30ms), timed(4, 30ms), timed(1, 110ms), timed(2, 111ms)])
    is Counts { overdue: 1, lost: 1, max_delay: 81ms, dropouts: 1, max_dropout: 2, .. }
}
