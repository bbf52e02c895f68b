// Times the meter on a hundred million messages of each kind of traffic.

import linkmeter { Meter }

const messages = 100_000_000

table Traffic | title: Str {
  in_order    | "in order"
  swapped     | "every pair swapped"
  half_lost   | "every other one lost"
  wide_gaps   | "the widest gaps"
  restarting  | "a restart every two"
}

fn number_of(traffic: Traffic, nth: Int) -> Int {
  match traffic {
    :in_order => nth
    :swapped => nth ^ 1
    :half_lost => nth * 2
    :wide_gaps => nth * 3_000
    :restarting => nth / 2 * 10_000 + nth % 2
  }
}

fn main() {
  for traffic in Traffic.all {
    var meter = Meter.new()
    started = Clock.monotonic()
    for nth in 0..messages {
      sent = nth * 20ms
      _ = meter.record(number_of(traffic, nth) % 65_536, sent, sent + nth % 7 * 1ms)
    }

    nanoseconds = F64((Clock.monotonic() - started).micros()) * 1_000.0 / F64(messages)
    total = meter.finish().total
    Console.print(
      "{traffic.title}: {nanoseconds.to_fixed(1)} ns each, lost {total.lost} of {total.expected}"
    )
  }
}
