import linkmeter { Counts, Meter, Options, Outcome }

// Limits that are small enough to reach by hand.
pub const small = Options { modulus: 256, window: 4, max_behind: 8, max_ahead: 20 }

// Records a message whose times don't matter.
pub fn deliver(edit meter: Meter, sequence: Int) -> Outcome { meter.record(sequence, 0s, 0s) }

pub fn meter_after(sequences: [Int], options: Options = small) -> Meter {
  var meter = Meter.new(options)
  for sequence in sequences { _ = deliver(edit meter, sequence) }
  meter
}

pub fn numbers(from: Int, to: Int) -> List<Int> { List.filled_by(to - from, nth => from + nth) }

// Returns the totals after finishing, with the default options unless it's given others.
pub fn total_of(sequences: [Int], options: Options = Options {}) -> Counts {
  meter_after(sequences, options).finish().total
}

pub const playout = Options { deadline: 80ms }

// Each message is its number, and its transit time in milliseconds. They're sent 20 ms apart.
pub fn send_timed(edit meter: Meter, messages: [(Int, Int)]) {
  for (sequence, transit) in messages {
    _ = meter.record(sequence, sequence * 20ms, sequence * 20ms + transit * 1ms)
  }
}

// Returns the totals after sending those messages and finishing.
pub fn timed_total(messages: [(Int, Int)], options: Options = playout) -> Counts {
  var meter = Meter.new(options)
  send_timed(edit meter, messages)
  meter.finish().total
}

pub fn without_delays(counts: Counts) -> Counts {
  Counts {
    ..counts,
    on_time: 0,
    overdue: 0,
    max_delay: 0s,
    dropouts: 0,
    dropout_misses: 0,
    max_dropout: 0,
    open_misses: 0,
  }
}
