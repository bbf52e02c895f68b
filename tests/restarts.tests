import linkmeter { Counts, Options }
import ./helpers { deliver, meter_after, numbers, total_of }

test "a huge jump is a restart once the next number confirms it" {
  jump = each(73, 150, 43, 255)  // Just too far ahead, far off, just too far behind, and the last.
  var meter = meter_after([50, 52])
  expect deliver(edit meter, jump) == :held
  expect meter.totals() is Counts { expected: 3, pending: 1, held: 1, restarts: 0, .. }
  expect deliver(edit meter, (jump + 1) % 256) == :restarted(jump + 1)

  // Only the old run's hole is lost, and both of the new numbers are received.
  expect meter.totals() == Counts {
    expected: 5,
    received: 4,
    lost: 1,
    arrivals: 4,
    restarts: 1,
    single_losses: 1,
    on_time: 4,
    dropouts: 1,
    dropout_misses: 1,
    max_dropout: 1,
  }

  expect deliver(edit meter, (jump + 2) % 256) == :in_order(jump + 2)
}

test "a lone jump leaves the run as it was" {
  var meter = meter_after([50, 52, 150])
  expect deliver(edit meter, 51) == :reordered(51)
  expect meter.totals() is Counts { expected: 3, received: 3, strays: 1, held: 0, .. }
}

test "a confirmation has to come before any message of the old run" {
  expect meter_after([50, 150, 51, 151]).totals() is Counts { restarts: 0, strays: 1, held: 1, .. }
}

test "a jump that isn't consecutive is held beside the one before" {
  var meter = meter_after([50, 150])
  expect deliver(edit meter, 152) == :held
  expect deliver(edit meter, 153) == :restarted(153)
  expect meter.totals() is Counts { expected: 3, strays: 1, restarts: 1, .. }
}

test "a jump can't confirm itself" {
  var meter = meter_after([50, 150])
  expect deliver(edit meter, 150) == :duplicate(150)
  expect meter.totals().restarts == 0
  expect deliver(edit meter, 151) == :restarted(151)
}

test "a burst doesn't carry over a restart" {
  total = meter_after([50, 53, 150, 151, 154]).finish().total
  expect total is Counts { bursts: 2, max_burst: 2, .. }
}

test "a jump at the end of the stream is a stray" {
  expect meter_after([50, 150]).finish().total is Counts { expected: 1, strays: 1, held: 0, .. }
}

test "a restart is confirmed though each message is followed by a copy of the one before" {
  sent = numbers(0, 100) + numbers(40_000, 41_000)
  var meter = meter_after([sent[0]], Options {})
  for at in 1..sent.size {
    outcome = deliver(edit meter, sent[at])
    expect (outcome is :restarted(_)) == (sent[at] == 40_002)
    _ = deliver(edit meter, sent[at - 1])
  }

  total = meter.finish().total
  expect total is Counts { expected: 1_099, received: 1_099, lost: 0, restarts: 1, .. }
  expect total is Counts { arrivals: 2_199, duplicates: 1_098, strays: 2, .. }
}

test "a restart is confirmed though every pair is swapped" {
  total = total_of(numbers(0, 100) + numbers(40_000, 41_000).map(number => number ^ 1))
  expect total is Counts { expected: 1_099, received: 1_098, reordered: 498, restarts: 1, .. }

  // The loss is the stray 40,003.
  expect total is Counts { strays: 2, lost: 1, .. }
}

test "the number after any of four held jumps confirms it, and the others are strays" {
  expect total_of([0, 10_000, 20_000, 30_000, 40_000, each(10_001, 20_001, 30_001, 40_001)])
    is Counts { restarts: 1, received: 3, strays: 3, .. }
}

test "a fifth jump makes the oldest a stray, even if that was just repeated" {
  meter = meter_after([0, 10_000, 20_000, 30_000, 40_000, 10_000, 50_000, 10_001], Options {})
  expect meter.totals() is Counts { restarts: 0, duplicates: 1, held: 4, strays: 2, .. }
  expect meter.finish().total is Counts { restarts: 0, duplicates: 1, held: 0, strays: 6, .. }
}

test "a message of the old run makes every held jump a stray" {
  expect total_of([0, 10_000, 20_000, 1, 10_001])
    is Counts { restarts: 0, received: 2, strays: 3, .. }
}

test "a number confirms a jump even if it's held itself" {
  expect total_of([0, 40_001, 40_000, 40_001])
    is Counts { restarts: 1, received: 3, strays: 1, duplicates: 0, .. }
}
