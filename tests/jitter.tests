import linkmeter { Meter }
import ./helpers { Message, send_timed, small, timed }

fn jitter_of(messages: [Message]) -> Duration {
  var meter = Meter.new(small)
  send_timed(edit meter, messages)
  meter.report().jitter
}

test "a steady delay is no jitter, even with losses and clocks that disagree" {
  delay = each(30ms, -5h, 500_000h)
  expect jitter_of([timed(0, delay), timed(1, delay), timed(9, delay)]) == 0s
}

test "a change in delay moves the estimate by a sixteenth" {
  expect jitter_of([timed(0, 30ms), timed(1, 46ms)]) == 1ms
  expect jitter_of([timed(0, 30ms), timed(1, 14ms)]) == 1ms
}

test "a reordered message counts toward jitter" {
  expect jitter_of([timed(0, 30ms), timed(2, 30ms), timed(1, 62ms)]) == 2ms
}

test "a duplicate, a message that's too late and a stray don't" {
  expect jitter_of([timed(10, 30ms), timed(each(10, 5, 100), 9s), timed(11, 30ms)]) == 0s
}

test "a restart's new clock isn't jitter, but the change between its first two messages is" {
  expect jitter_of([timed(0, 30ms), timed(100, 1h), timed(101, 1h + 16ms)]) == 1ms
}

test "the estimate carries over a restart" {
  expect jitter_of([timed(0, 30ms), timed(1, 286ms)]) == 16ms
  expect jitter_of([timed(0, 30ms), timed(1, 286ms), timed(100, 1h), timed(101, 1h)]) == 15ms
}

test "a repeat of a held jump doesn't replace its times" {
  expect jitter_of([timed(0, 30ms), timed(100, 1h), timed(100, 1h + 9s), timed(101, 1h + 16ms)])
    == 1ms
}

test "each held jump has its own times" {
  before = [timed(0, 30ms), timed(100, 1h), timed(150, 9s), timed(100, 5s)]
  expect jitter_of(before[..] + [timed(101, 1h + 16ms)]) == 1ms
  expect jitter_of([timed(0, 30ms), timed(100, 9s), timed(150, 1h), timed(151, 1h + 16ms)]) == 1ms
}

test "the estimate outlasts a report, and the last report has it too" {
  var meter = Meter.new(small)
  send_timed(edit meter, [timed(0, 30ms), timed(1, 286ms)])
  expect meter.report().jitter == 16ms
  expect meter.report().jitter == 16ms
  expect meter.finish().jitter == 16ms
}

test "a report has the peak since the last one" {
  var meter = Meter.new(small)
  send_timed(edit meter, [timed(0, 30ms), timed(1, 286ms)])
  expect meter.report().change.max_jitter == 16ms
  send_timed(edit meter, [timed(2, 286ms), timed(3, 286ms)])
  report = meter.report()
  expect report.change.max_jitter == 15ms and report.total.max_jitter == 16ms
  expect report.jitter == 14_063us
}
