// After stale messages have been taken for a restart, the live numbers carry on.

import linkmeter { Counts, Meter, Options }
import ./helpers { deliver, meter_after, numbers, total_of }

test "two stale copies don't make the numbers that were already received lost" {
  var meter = meter_after(numbers(0, 5_000) + [2_100, 2_101], Options {})
  for number in 5_000..6_000 { expect deliver(edit meter, number) == :in_order(number) }
  expect meter.finish().total
    is Counts { expected: 6_002, received: 6_002, lost: 0, restarts: 1, .. }
}

test "a return is at most a window from the mark, on either side" {
  expect total_of([1_000, 500, 501, each(936, 1_064)]) is Counts { expected: 4, lost: 0, .. }
  expect total_of([1_000, 500, 501, 935]).lost == 433
  expect total_of([1_000, 500, 501, 1_065]).lost == 563
}

test "a return is more than a window ahead" {
  expect total_of([1_000] + numbers(800, 937) + [1_001]).lost == 0
  expect total_of([1_000] + numbers(800, 938) + [1_001]).lost == 63
}

test "a return settles the holes of the run that it ends" {
  expect meter_after([998, 1_000, 500, 501, 503, 1_001, 1_003], Options {}).totals()
    is Counts { expected: 10, received: 7, pending: 1, lost: 2, single_losses: 2, restarts: 1, .. }
}

test "a return across the wrap keeps the jitter, and the next message is compared with it" {
  var meter = Meter.new()
  _ = meter.record(65_534, 1_000ms, 1_030ms)
  _ = meter.record(65_535, 1_020ms, 1_066ms)
  _ = meter.record(65_000, 0ms, 1_070ms)
  _ = meter.record(65_001, 0ms, 1_070ms)
  expect meter.report().jitter == 938us
  expect meter.record(0, 1_040ms, 1_080ms) == :in_order(0)
  report = meter.report()
  expect report.jitter == 938us and report.change.max_jitter == 938us
  _ = meter.record(1, 1_060ms, 1_100ms)
  last = meter.finish()
  expect last.jitter == 879us and last.total is Counts { expected: 6, lost: 0, restarts: 1, .. }
}

test "a huge jump to the mark isn't a return" {
  var meter = meter_after([5_000, 1_000, 1_001], Options {})
  expect deliver(edit meter, 5_001) == :held
  expect deliver(edit meter, 5_002) == :restarted(5_002)
}

test "a return makes a held jump a stray" {
  expect meter_after([1_000, 500, 501, 20_000, 1_001], Options {}).totals()
    is Counts { expected: 4, strays: 1, held: 0, restarts: 1, .. }
}

test "the run that a return begins has no mark" {
  expect total_of([1_000, 500, 501, 936, 1_064]).lost == 127
}

test "a later restart replaces the mark" {
  expect total_of([2_000, 1_000, 1_001, 500, 501, 1_002]).lost == 0
  expect total_of([2_000, 1_000, 1_001, 500, 501, 2_001]).lost == 1_499
}

test "there's no return once the run has reached the mark, even after a wrap" {
  a_whole_lap = numbers(500, 65_536) + numbers(0, 502)
  expect total_of([1_000] + a_whole_lap + [1_001]) is Counts { lost: 499, restarts: 1, .. }
}
