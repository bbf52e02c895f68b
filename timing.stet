// A message's times, as the meter keeps them.

// When a message was sent, and its transit time, which is its arrival time less that.
internal data Timing { sent: Duration, transit: Duration }

// Returns how many microseconds later the second was sent.
internal spec fn time_between(first: Timing, second: Timing) -> Int {
  second.sent.micros() - first.sent.micros()
}
