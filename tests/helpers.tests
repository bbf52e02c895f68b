import linkmeter { Counts, Meter, Options, Outcome }

// Limits that are small enough to reach by hand.
pub const small = Options { modulus: 256, window: 4, max_behind: 8, max_ahead: 20 }

// Records a message whose times don't matter.
pub fn deliver(edit meter: Meter, sequence: Int) -> Outcome { meter.record(sequence, 0s, 0s) }

pub fn meter_after(sequences: [Int], options: Options = small) -> Meter {
  var meter = Meter.new(options)
  for sequence in sequences { _ = deliver(edit meter, sequence) }
  meter
}

pub fn numbers(from: Int, to: Int) -> List<Int> { List.filled_by(to - from, nth => from + nth) }

// Returns the totals after finishing, with the default options unless it's given others.
pub fn total_of(sequences: [Int], options: Options = Options {}) -> Counts {
  meter_after(sequences, options).finish().total
}
