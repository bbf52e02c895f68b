// The two clocks drift apart, and the link is perfect.

import linkmeter { Counts, Meter, Options }
import ./helpers { playout }

// Returns the totals when a message is sent at each of these times. Its transit is 30 ms, plus what
// the receiver's clock has gained since the first was sent.
fn drifting_total(times: [Duration], parts_per_million: Int, options: Options = playout) -> Counts {
  var meter = Meter.new(options)
  for nth, sent in times {
    drift = (sent - times[0]) * parts_per_million / 1_000_000
    _ = meter.record(nth % options.modulus, sent, sent + 30ms + drift)
  }

  meter.finish().total
}

test "drift makes nothing overdue for a sensor that sends once a second" {
  expect drifting_total(List.filled_by(86_400, nth => nth * 1s), 100)
    is Counts { on_time: 86_400, overdue: 0, max_delay: 12_100us, .. }
}

test "nor for one that sends every ten seconds" {
  expect drifting_total(List.filled_by(8_640, nth => nth * 10s), 20)
    is Counts { on_time: 8_640, overdue: 0, max_delay: 2_600us, .. }
}

test "nor for a call that's on hold for 15 minutes" {
  times = List.filled_by(3_000, nth => nth * 20ms + if nth < 1_000 { 0s } else { 15m })
  expect drifting_total(times, 100)
    is Counts { on_time: 3_000, overdue: 0, dropouts: 0, max_delay: 1_998us, .. }
}
