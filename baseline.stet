// Measures each message's delay from the quickest recent one in its run. The two clocks may
// disagree and drift, so a transit time means nothing by itself.

// The messages are taken in blocks of span, so two minimums are all that has to be kept.
internal type Baseline {
  internal readonly span: Int,
  // How many messages the current block has, and their least transit time.
  block_size: Int,
  block_least: Duration,
  // The least transit time in that block and the one before it.
  least: Duration,
  // Every transit time in the run. The meter doesn't store this. It's only for proofs.
  internal readonly transits: ProofOnly<List<Duration>>,
}
  claim 1 <= @block_size <= min(@span, @transits.size)
  claim @transits.size - @block_size == block_start(@transits.size - 1, @span)
  claim @block_least == least_from(@transits, @transits.size - @block_size)
  claim @least == least_from(@transits, @transits.size - @block_size - @span)

// Begins with a run's first message, which is its own baseline.
internal fn Baseline.new(span: Int, transit: Duration) -> Baseline {
  require span >= 1
  claim result.span == span and result.transits == [transit]

  Baseline {
    span,
    block_size: 1,
    block_least: transit,
    least: transit,
    transits: proof_only([transit]),
  }
}

// Takes in the run's next received message, and returns its delay.
internal fn Baseline.add(edit self, transit: Duration) -> Duration {
  claim @span == old @span and @transits == old @transits + [transit]
  claim result == last_delay(@transits, @span)

  proof next_block_start(@transits.size - 1, @span)
  if @block_size == @span {
    @least = @block_least
    @block_least = transit
    @block_size = 0
  }

  @block_size += 1
  @block_least = min(@block_least, transit)
  @least = min(@least, transit)
  @transits = proof_only(@transits + [transit])
  transit - @least
}

// Returns the delay of a run's latest message, given all its transit times. The baseline is the
// least of those from the start of the block before its own.
internal spec fn last_delay(transits: [Duration], span: Int) -> Duration {
  opaque

  claim result >= 0s and (transits.size != 1 or result == 0s)

  last = transits.last() else return 0s
  last - least_from(transits, block_start(transits.size - 1, span) - span)
}

// Returns the least of those at or after a position.
spec fn least_from(transits: [Duration], first: Int) -> Duration {
  claim every at in max(first, 0)..transits.size { result <= transits[at] }
  claim if max(first, 0) < transits.size {
    any at in max(first, 0)..transits.size { result == transits[at] }
  }

  last = transits.last() else return 0s
  if transits.size - 1 <= max(first, 0) { return last }
  min(least_from(transits[..transits.size - 1], first), last)
}

// Returns the first position in the block that has this one.
spec fn block_start(position: Int, span: Int) -> Int {
  opaque

  claim result <= position and (position < 0 or result >= 0)

  if span >= 1 { position - position.floor_mod(span) } else { position }
}

proof fn next_block_start(position: Int, span: Int) {
  require span >= 1, position >= 0

  spec start = block_start(position, span)
  claim block_start(position + 1, span)
    == if position + 1 == start + span { position + 1 } else { start }
}
