// Measures each message's delay from the quickest recent one in its run. The two clocks may
// disagree and drift, so a transit time means nothing by itself.

import ./timing { Timing, time_between }

// The messages are taken in blocks, so two minimums are all that has to be kept. A block has at
// most span messages, and none that was sent more than age after its first.
internal type Baseline {
  internal readonly span: Int,
  internal readonly age: Duration,
  // When the current block's first message was sent, how many it has, and their least transit time.
  block_sent: Duration,
  block_size: Int,
  block_least: Duration,
  // The least transit time in that block and the one before it.
  least: Duration,
  // Every message in the run. The meter doesn't store this. It's only for proofs.
  internal readonly timings: ProofOnly<List<Timing>>,
}
  claim @age > 0s and 1 <= @block_size <= min(@span, @timings.size)
  claim @timings.size - @block_size == blocks(@timings, @span, @age).current
  claim @block_sent == @timings[@timings.size - @block_size].sent
  claim @block_least == least_from(@timings, @timings.size - @block_size)
  claim @least == least_from(@timings, blocks(@timings, @span, @age).previous)

// Begins with a run's first message, which is its own baseline.
internal fn Baseline.new(span: Int, age: Duration, timing: Timing) -> Baseline {
  require span >= 1, age > 0s
  claim result.span == span and result.age == age and result.timings == [timing]

  Baseline {
    span,
    age,
    block_sent: timing.sent,
    block_size: 1,
    block_least: timing.transit,
    least: timing.transit,
    timings: proof_only([timing]),
  }
}

// Takes in the run's next received message, and returns its delay.
internal fn Baseline.add(edit self, timing: Timing) -> Duration {
  claim @span == old @span and @age == old @age and @timings == old @timings + [timing]
  claim result == last_delay(@timings, @span, @age)

  // These are Ints, since a Duration would stop at its longest.
  elapsed = timing.sent.micros() - @block_sent.micros()
  age = @age.micros()
  if elapsed > age or @block_size == @span {
    @least = if elapsed > 2 * age { timing.transit } else { @block_least }
    @block_sent = timing.sent
    @block_least = timing.transit
    @block_size = 0
  }

  @block_size += 1
  @block_least = min(@block_least, timing.transit)
  @least = min(@least, timing.transit)
  @timings = proof_only(@timings + [timing])
  timing.transit - @least
}

// Returns the delay of a run's latest message, given all of them. The baseline is the least transit
// time from the start of the block before its own.
internal spec fn last_delay(timings: [Timing], span: Int, age: Duration) -> Duration {
  opaque

  claim result >= 0s and (timings.size != 1 or result == 0s)

  last = timings.last() else return 0s
  last.transit - least_from(timings, blocks(timings, span, age).previous)
}

// Whether a run's latest message was sent more than two ages after the first of the block that it
// found.
internal spec fn begins_afresh(timings: [Timing], span: Int, age: Duration) -> Bool {
  last = timings.size - 1
  last >= 1
    and time_between(timings[blocks(timings[..last], span, age).current], timings[last])
      > 2 * age.micros()
}

// The positions where the current block and the one before it begin. They're the same if there's
// no previous block.
spec data Blocks { previous: Int, current: Int }

// Returns the blocks as they are after a run's latest message.
spec fn blocks(timings: [Timing], span: Int, age: Duration) -> Blocks {
  claim 0 <= result.previous <= result.current < max(timings.size, 1)

  // The latest was sent at most three ages after the first that it's measured from.
  claim if timings.size >= 1 and age >= 0s {
    time_between(timings[result.previous], timings[result.current]) <= 2 * age.micros()
      and time_between(timings[result.current], timings[timings.size - 1]) <= age.micros()
  }

  last = timings.size - 1
  if last <= 0 { return Blocks { previous: 0, current: 0 } }
  found = blocks(timings[..last], span, age)
  elapsed = time_between(timings[found.current], timings[last])
  if elapsed > 2 * age.micros() {
    Blocks { previous: last, current: last }
  } else if elapsed > age.micros() or last - found.current == span {
    Blocks { previous: found.current, current: last }
  } else {
    found
  }
}

// Returns the least transit time of those at or after a position.
spec fn least_from(timings: [Timing], first: Int) -> Duration {
  claim every at in max(first, 0)..timings.size { result <= timings[at].transit }
  claim if max(first, 0) < timings.size {
    any at in max(first, 0)..timings.size { result == timings[at].transit }
  }

  last = timings.last() else return 0s
  if timings.size - 1 <= max(first, 0) { return last.transit }
  min(least_from(timings[..timings.size - 1], first), last.transit)
}
