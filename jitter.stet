// Estimates interarrival jitter as RFC 3550 does, in section 6.4.1 and appendix A.8.
//
// A message's transit time is its arrival time less its send time. Only changes in it matter, so
// the two clocks don't have to agree.

// Each change in transit time moves the estimate 1/gain of the way toward it.
const gain = 16

internal type Jitter {
  // The estimate in microseconds, times gain, so that small steps aren't rounded away.
  scaled: i128 = 0,
  last_transit: Duration? = none,
}

internal fn Jitter.new() -> Jitter { Jitter {} }

internal fn Jitter.estimate(self) -> Duration { Int((@scaled + gain / 2) / gain) * 1us }

internal fn Jitter.add(edit self, transit: Duration) {
  if @last_transit is some(last) {
    @scaled += (transit - last).abs().micros() - @estimate().micros()
  }

  @last_transit = transit
}

// Measures the next change from this transit time. A sender that restarts may have reset its clock,
// and that step isn't jitter.
internal fn Jitter.rebase(edit self, transit: Duration) { @last_transit = transit }
