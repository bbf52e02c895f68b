import linkmeter { Counts, Meter, Options, Outcome }
import random

// Limits that are small enough to reach by hand.
pub const small = Options { modulus: 256, window: 4, max_behind: 8, max_ahead: 20 }

// The options that README.md suggests for an 8-bit number.
pub const eight_bit = Options { modulus: 256, window: 32, max_behind: 64, max_ahead: 127 }

pub const playout = Options { deadline: 80ms }

// Records a message whose times don't matter.
pub fn deliver(edit meter: Meter, sequence: Int) -> Outcome { meter.record(sequence, 0s, 0s) }

pub fn meter_after(sequences: [Int], options: Options = small) -> Meter {
  var meter = Meter.new(options)
  for sequence in sequences { _ = deliver(edit meter, sequence) }
  meter
}

pub fn numbers(from: Int, to: Int) -> List<Int> { List.filled_by(to - from, nth => from + nth) }

// Returns the totals after finishing, with the default options unless it's given others.
pub fn total_of(sequences: [Int], options: Options = Options {}) -> Counts {
  meter_after(sequences, options).finish().total
}

// A message whose times matter. It arrives at sent + transit.
pub data Message { sequence: Int, sent: Duration, transit: Duration }

// Unless they're given a send time, messages are sent 20 ms apart, in the order of their numbers.
pub fn timed(sequence: Int, transit: Duration, sent: Duration? = none) -> Message {
  Message { sequence, sent: sent else (sequence * 20ms), transit }
}

pub fn deliver_timed(edit meter: Meter, message: Message) -> Outcome {
  meter.record(message.sequence, message.sent, message.sent + message.transit)
}

pub fn send_timed(edit meter: Meter, messages: [Message]) {
  for message in messages { _ = deliver_timed(edit meter, message) }
}

// Returns the totals after sending those messages and finishing.
pub fn timed_total(messages: [Message], options: Options = playout) -> Counts {
  var meter = Meter.new(options)
  send_timed(edit meter, messages)
  meter.finish().total
}

// Returns the numbers of the messages that were counted as overdue when they arrived.
pub fn overdue_among(messages: [Message], options: Options = playout) -> List<Int> {
  var meter = Meter.new(options), overdue = List<Int>()
  for message in messages {
    _ = deliver_timed(edit meter, message)
    if meter.report().change.overdue > 0 { overdue.push(message.sequence) }
  }

  total = meter.finish().total
  expect total.overdue == overdue.size and total == timed_total(messages, options)
  overdue
}

// Returns a random message to follow the one before, for a meter with the small options. Its number
// is usually near the window, and sometimes a huge jump. Its send time is from 30 ticks earlier to
// 69 later.
pub fn rough_message(before: Message, edit rng: random.Rng, tick: Duration = 0s) -> Message {
  step = if rng.below(10) == 0 { rng.below(small.modulus) } else { rng.below(9) - 3 }
  Message {
    sequence: (before.sequence + step).floor_mod(small.modulus),
    sent: before.sent + (rng.below(100) - 30) * tick,
    transit: rng.below(100) * 1ms,
  }
}

// Returns the totals when a message is sent at each of these times. Its transit is 30 ms, plus what
// the receiver's clock has gained since the first was sent.
pub fn drifting_total(
  times: [Duration],
  parts_per_million: Int,
  options: Options = playout,
) -> Counts {
  var meter = Meter.new(options)
  for nth, sent in times {
    drift = (sent - times[0]) * parts_per_million / 1_000_000
    _ = meter.record(nth % options.modulus, sent, sent + 30ms + drift)
  }

  meter.finish().total
}
