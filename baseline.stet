// Measures each message's delay from the quickest recent one in its run. The two clocks may
// disagree and drift, so a transit time means nothing by itself.

// The messages are taken in blocks of span, so two minimums are all that has to be kept.
internal type Baseline {
  internal readonly span: Int,
  // How many messages the current block has, and their least transit time.
  block_size: Int,
  block_least: Duration,
  // The least transit time in that block and the one before it.
  least: Duration,
}

// Begins with a run's first message, which is its own baseline.
internal fn Baseline.new(span: Int, transit: Duration) -> Baseline {
  Baseline { span, block_size: 1, block_least: transit, least: transit }
}

// Takes in the run's next received message, and returns its delay.
internal fn Baseline.add(edit self, transit: Duration) -> Duration {
  if @block_size == @span {
    @least = @block_least
    @block_least = transit
    @block_size = 0
  }

  @block_size += 1
  @block_least = min(@block_least, transit)
  @least = min(@least, transit)
  transit - @least
}
