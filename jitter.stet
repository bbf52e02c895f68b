// Estimates interarrival jitter as RFC 3550 does, in section 6.4.1 and appendix A.8.
//
// A message's transit time is its arrival time less its send time. Only changes in it matter, so
// the two clocks don't have to agree.

// Each change in transit time moves the estimate 1/gain of the way toward it.
const gain = 16

internal type Jitter {
  // The estimate in microseconds, times gain, so that small steps aren't rounded away.
  scaled: i128 = 0,
  internal readonly last_transit: Duration? = none,
}
  // The estimate is never negative, and always fits in a Duration.
  claim 0 <= @scaled <= 16 * (1 << 60) + 7

internal fn Jitter.new() -> Jitter { Jitter {} }

internal fn Jitter.estimate(self) -> Duration {
  claim -8 <= @scaled - 16 * result.micros() < 8

  // The sum is never negative, so this rounds as / would, and it's quicker.
  Int((@scaled + gain / 2).floor_div(gain)) * 1us
}

internal fn Jitter.add(edit self, transit: Duration) {
  claim @has_measured(old @last_transit, transit, old self)

  // The estimate never moves away from the change in transit time, and never overshoots it.
  claim if old @last_transit is some(last) {
    (before, change) = ((old self).estimate(), (transit - last).abs())
    min(before, change) <= @estimate() <= max(before, change)
  }

  if @last_transit is some(last) {
    @scaled += (transit - last).abs().micros() - @estimate().micros()
  }

  @last_transit = transit
}

// Measures the next change from this transit time. A sender that restarts may have reset its clock,
// and that step isn't jitter. With none, the next message is compared with nothing, like the first.
internal fn Jitter.rebase(edit self, transit: Duration?) { @last_transit = transit }

internal spec fn Jitter.is_rebased(self, transit: Duration?, before: Jitter) -> Bool {
  @last_transit == transit and @scaled == before.scaled
}

// Whether this is the earlier estimate, moved as the RFC says by the change from one transit time
// to the next. The very first message, or a return, has nothing to be compared with.
internal spec fn Jitter.has_measured(
  self,
  previous: Duration?,
  transit: Duration,
  before: Jitter,
) -> Bool {
  @last_transit == transit
    and if previous is some(last) {
      @scaled == before.scaled + (transit - last).abs().micros() - (before.scaled + 8) / 16
    } else {
      @scaled == before.scaled
    }
}
