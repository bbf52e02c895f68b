// The two clocks drift apart, and the link is perfect.

import linkmeter { Counts, Options }
import random
import ./helpers { drifting_total, playout }

test "drift makes nothing overdue for a sensor that sends once a second" {
  expect drifting_total(List.filled_by(86_400, nth => nth * 1s), 100)
    is Counts { on_time: 86_400, overdue: 0, max_delay: 12_100us, .. }
}

test "nor for one that sends every ten seconds" {
  expect drifting_total(List.filled_by(8_640, nth => nth * 10s), 20)
    is Counts { on_time: 8_640, overdue: 0, max_delay: 2_600us, .. }
}

test "nor for a call that's on hold for 15 minutes" {
  times = List.filled_by(3_000, nth => nth * 20ms + if nth < 1_000 { 0s } else { 15m })
  expect drifting_total(times, 100)
    is Counts { on_time: 3_000, overdue: 0, dropouts: 0, max_delay: 1_998us, .. }
}

// Returns a length of time from zero to about an hour, with every scale as likely as any other.
fn any_wait(edit rng: random.Rng) -> Duration { rng.below(1 << (1 + rng.below(32))) * 1us }

test "clocks within 100 parts per million give a steady link at most 18 ms of delay" (seed: Int) {
  var rng = random.new(seed), times = List<Duration>()
  var sent = any_wait(edit rng) - any_wait(edit rng)

  // The sender keeps to a pace for a while, and then pauses and takes up another.
  for _ in 0..10 {
    interval = any_wait(edit rng)
    for _ in 0..=rng.below(300) {
      times.push(sent)
      sent += interval
    }

    sent += any_wait(edit rng)
  }

  options = Options { ..playout, baseline_span: each(1, 7, 500, Int.max_value()) }
  total = drifting_total(times, each(100, -100, rng.below(201) - 100), options)
  expect total.max_delay <= 18ms
  expect total.on_time == times.size and total.dropouts == 0
}
