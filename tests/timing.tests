import linkmeter { Meter }
import ./helpers { small }

// Each message is its number and its transit time, and they're sent 20 ms apart.
fn send(edit meter: Meter, messages: [(Int, Duration)]) {
  for (sequence, transit) in messages {
    _ = meter.record(sequence, sequence * 20ms, sequence * 20ms + transit)
  }
}

fn jitter_of(messages: [(Int, Duration)]) -> Duration {
  var meter = Meter.new(small)
  send(edit meter, messages)
  meter.report().jitter
}

test "a steady delay is no jitter, even with losses and clocks that disagree" {
  delay = each(30ms, -5h, 500_000h)
  expect jitter_of([(0, delay), (1, delay), (9, delay)]) == 0s
}

test "a change in delay moves the estimate by a sixteenth" {
  expect jitter_of([(0, 30ms), (1, 46ms)]) == 1ms
  expect jitter_of([(0, 30ms), (1, 14ms)]) == 1ms
}

test "a reordered message counts toward jitter" {
  expect jitter_of([(0, 30ms), (2, 30ms), (1, 62ms)]) == 2ms
}

test "a duplicate, a message that's too late and a stray don't" {
  expect jitter_of([(10, 30ms), (each(10, 5, 100), 9s), (11, 30ms)]) == 0s
}

test "a restart's new clock isn't jitter, but the change between its first two messages is" {
  expect jitter_of([(0, 30ms), (100, 1h), (101, 1h + 16ms)]) == 1ms
}

test "the estimate carries over a restart" {
  expect jitter_of([(0, 30ms), (1, 286ms)]) == 16ms
  expect jitter_of([(0, 30ms), (1, 286ms), (100, 1h), (101, 1h)]) == 15ms
}

test "a repeat of a held jump doesn't replace its times" {
  expect jitter_of([(0, 30ms), (100, 1h), (100, 1h + 9s), (101, 1h + 16ms)]) == 1ms
}

test "each held jump has its own times" {
  expect jitter_of([(0, 30ms), (100, 1h), (150, 9s), (100, 5s), (101, 1h + 16ms)]) == 1ms
  expect jitter_of([(0, 30ms), (100, 9s), (150, 1h), (151, 1h + 16ms)]) == 1ms
}

test "the estimate outlasts a report, and the last report has it too" {
  var meter = Meter.new(small)
  send(edit meter, [(0, 30ms), (1, 286ms)])
  expect meter.report().jitter == 16ms
  expect meter.report().jitter == 16ms
  expect meter.finish().jitter == 16ms
}

test "a report has the peak since the last one" {
  var meter = Meter.new(small)
  send(edit meter, [(0, 30ms), (1, 286ms)])
  expect meter.report().change.max_jitter == 16ms
  send(edit meter, [(2, 286ms), (3, 286ms)])
  report = meter.report()
  expect report.change.max_jitter == 15ms and report.total.max_jitter == 16ms
  expect report.jitter == 14_063us
}
