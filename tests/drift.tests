// The two clocks drift apart, and the link is perfect.

import linkmeter { Counts, Meter, Options }
import random
import ./helpers { playout }

// Returns the totals when a message is sent at each of these times. Its transit is 30 ms, plus what
// the receiver's clock has gained since the first was sent.
fn drifting_total(times: [Duration], parts_per_million: Int, options: Options = playout) -> Counts {
  var meter = Meter.new(options)
  for nth, sent in times {
    drift = (sent - times[0]) * parts_per_million / 1_000_000
    _ = meter.record(nth % options.modulus, sent, sent + 30ms + drift)
  }

  meter.finish().total
}

test "drift makes nothing overdue for a sensor that sends once a second" {
  expect drifting_total(List.filled_by(86_400, nth => nth * 1s), 100)
    is Counts { on_time: 86_400, overdue: 0, max_delay: 12_100us, .. }
}

test "nor for one that sends every ten seconds" {
  expect drifting_total(List.filled_by(8_640, nth => nth * 10s), 20)
    is Counts { on_time: 8_640, overdue: 0, max_delay: 2_600us, .. }
}

test "nor for a call that's on hold for 15 minutes" {
  times = List.filled_by(3_000, nth => nth * 20ms + if nth < 1_000 { 0s } else { 15m })
  expect drifting_total(times, 100)
    is Counts { on_time: 3_000, overdue: 0, dropouts: 0, max_delay: 1_998us, .. }
}

// Returns a length of time from zero to about an hour, with every scale as likely as any other.
fn any_wait(edit rng: random.Rng) -> Duration { rng.below(1 << (1 + rng.below(32))) * 1us }

test "clocks within 100 parts per million give a steady link at most 18 ms of delay" (seed: Int) {
  var rng = random.new(seed), times = List<Duration>()
  var sent = any_wait(edit rng) - any_wait(edit rng)

  // The sender keeps to a pace for a while, and then pauses and takes up another.
  for _ in 0..10 {
    interval = any_wait(edit rng)
    for _ in 0..=rng.below(300) {
      times.push(sent)
      sent += interval
    }

    sent += any_wait(edit rng)
  }

  options = Options { ..playout, baseline_span: each(1, 7, 500, Int.max_value()) }
  total = drifting_total(times, each(100, -100, rng.below(201) - 100), options)
  expect total.max_delay <= 18ms
  expect total.on_time == times.size and total.dropouts == 0
}

// These are the limits that README.md gives for choosing the age.

test "the drift over three ages can count as delay" {
  ages = [0, 2, 3]
  expect drifting_total(ages.map(count => count * 1m), 100).max_delay == 18ms
  expect drifting_total(ages.map(count => count * 10m), 100, Options {
    ..playout,
    baseline_age: 10m,
  }) is Counts { overdue: 2, max_delay: 180ms, .. }
}

test "a queue that grows slowly looks just like drift, unless the blocks are longer" {
  times = List.filled_by(30_000, nth => nth * 20ms)
  growth = 4_000  // That's 80 microseconds a message, and 2.4 s in all.
  expect drifting_total(times, growth).overdue == 0

  longer = Options { ..playout, baseline_span: 30_000, baseline_age: 10m }
  expect drifting_total(times, growth, longer).overdue == 28_999
}

// Returns how many of 20 messages are overdue, when all but the first take a second longer.
fn overdue_after_a_rise(interval: Duration, options: Options = playout) -> Int {
  var meter = Meter.new(options)
  for nth in 0..20 {
    _ = meter.record(nth, nth * interval, nth * interval + min(nth, 1) * 1s)
  }

  meter.totals().overdue
}

test "a sender with few messages in each age is judged too kindly" {
  expect overdue_after_a_rise(1s) == 19
  expect overdue_after_a_rise(50s) == 3
  expect overdue_after_a_rise(50s, Options { ..playout, baseline_age: 10m }) == 19
}

test "a sender whose messages are over two ages apart is never overdue" {
  var meter = Meter.new(playout)
  for nth in 0..20 { _ = meter.record(nth, nth * 121s, nth * 121s + nth % 2 * 1m) }
  expect meter.totals() is Counts { on_time: 20, max_delay: 0s, .. }
}
