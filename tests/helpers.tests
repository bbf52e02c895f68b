import linkmeter { Counts, Meter, Options, Outcome }

// Limits that are small enough to reach by hand.
pub const small = Options { modulus: 256, window: 4, max_behind: 8, max_ahead: 20 }

// Records a message whose times don't matter.
pub fn deliver(edit meter: Meter, sequence: Int) -> Outcome { meter.record(sequence, 0s, 0s) }

pub fn meter_after(sequences: [Int], options: Options = small) -> Meter {
  var meter = Meter.new(options)
  for sequence in sequences { _ = deliver(edit meter, sequence) }
  meter
}

pub fn numbers(from: Int, to: Int) -> List<Int> { List.filled_by(to - from, nth => from + nth) }

// Returns the totals after finishing, with the default options unless it's given others.
pub fn total_of(sequences: [Int], options: Options = Options {}) -> Counts {
  meter_after(sequences, options).finish().total
}

pub const playout = Options { deadline: 80ms }

// A message whose times matter. It arrives at sent + transit.
pub data Message { sequence: Int, sent: Duration, transit: Duration }

// Unless they're given a send time, messages are sent 20 ms apart, in the order of their numbers.
pub fn timed(sequence: Int, transit: Duration, sent: Duration? = none) -> Message {
  Message { sequence, sent: sent else (sequence * 20ms), transit }
}

pub fn deliver_timed(edit meter: Meter, message: Message) -> Outcome {
  meter.record(message.sequence, message.sent, message.sent + message.transit)
}

pub fn send_timed(edit meter: Meter, messages: [Message]) {
  for message in messages { _ = deliver_timed(edit meter, message) }
}

// Returns the totals after sending those messages and finishing.
pub fn timed_total(messages: [Message], options: Options = playout) -> Counts {
  var meter = Meter.new(options)
  send_timed(edit meter, messages)
  meter.finish().total
}

// Returns the numbers of the messages that were counted as overdue when they arrived.
pub fn overdue_among(messages: [Message], options: Options = playout) -> List<Int> {
  var meter = Meter.new(options), overdue = List<Int>()
  for message in messages {
    _ = deliver_timed(edit meter, message)
    if meter.report().change.overdue > 0 { overdue.push(message.sequence) }
  }

  total = meter.finish().total
  expect total.overdue == overdue.size and total == timed_total(messages, options)
  overdue
}

pub fn without_delays(counts: Counts) -> Counts {
  Counts {
    ..counts,
    on_time: 0,
    overdue: 0,
    max_delay: 0s,
    dropouts: 0,
    dropout_misses: 0,
    max_dropout: 0,
    open_misses: 0,
  }
}
