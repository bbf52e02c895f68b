import linkmeter { Counts, Meter, Options }
import random
import ./helpers { playout, send_timed, small, timed_total, without_delays }

// Returns the numbers of the messages that were counted as overdue when they arrived.
fn overdue_among(messages: [(Int, Int)], options: Options = playout) -> List<Int> {
  var meter = Meter.new(options), overdue = List<Int>()
  for message in messages {
    send_timed(edit meter, [message])
    if meter.report().change.overdue > 0 { overdue.push(message.0) }
  }

  expect meter.finish().total.overdue == overdue.size
  overdue
}

expect Meter.new(Options { deadline: -1us }) fails :negative_deadline
expect Meter.new(Options { baseline_span: 0 }) fails :no_baseline_span

test "a message is overdue only if its delay is more than the deadline" {
  messages = [(0, 30), (1, 110), (2, 111), (4, 30)]
  expect timed_total(messages)
    is Counts { on_time: 3, overdue: 1, max_delay: 81ms, lost: 1, single_losses: 1, .. }
  expect timed_total(messages, Options { deadline: 0s }).overdue == 2
  expect timed_total(messages, Options {}) is Counts { on_time: 4, overdue: 0, max_delay: 81ms, .. }
}

test "delay is measured from the quickest message so far, even if the clocks disagree" {
  offset = each(0, -1_200)
  messages = [(0, 200 + offset), (1, 30 + offset), (2, 200 + offset)]
  expect overdue_among(messages) == [2]
  expect timed_total(messages) is Counts { max_delay: 170ms, dropouts: 1, dropout_misses: 1, .. }
}

test "a lasting rise in transit is forgiven within two blocks" {
  messages = List.filled_by(8, number => (number, if number < 3 { 30 } else { 150 }))
  expect overdue_among(messages, Options { ..playout, baseline_span: 2 }) == [3, 4, 5]
  expect overdue_among(messages, Options { ..playout, baseline_span: 1 }) == [3]
  expect overdue_among(messages) == [3, 4, 5, 6, 7]
  expect timed_total(messages, Options { ..playout, baseline_span: each(1, 2, 500) }).dropouts == 1
}

test "duplicates, strays and messages that are too late have no delay, and set no baseline" {
  messages = [(10, 100), (10, 0), (5, 0), (30_000, 0), (11, 150), (11, 900), (8, 300)]
  total = timed_total(messages, Options { ..playout, window: 4 })
  expect total is Counts { duplicates: 2, too_late: 1, strays: 1, lost: 1, .. }
  expect total is Counts { on_time: 2, overdue: 1, max_delay: 200ms, .. }
  expect total is Counts { dropouts: 1, dropout_misses: 2, .. }  // It's 8 and 9, at the low end.
}

test "nor do they take a place in a block" {
  messages = [(10, 30), (each(10, 5, 30_000), 150), (11, 150)]
  expect overdue_among(messages, Options { ..playout, window: 4, baseline_span: 1 }) == [11]
}

test "a jump counts once it's confirmed, as its run's first message, with its first copy's times" {
  var meter = Meter.new(playout)
  send_timed(edit meter, [(0, 30), (1, 130), (40_000, 5_000), (40_000, 5_100)])
  expect meter.report().total is Counts { on_time: 1, overdue: 1, held: 1, open_misses: 1, .. }
  send_timed(edit meter, [(40_001, 5_090), (40_002, 5_010)])
  last = meter.finish()
  expect last.total is Counts { restarts: 1, on_time: 3, overdue: 2, max_delay: 100ms, .. }
  expect last.total is Counts { dropouts: 2, dropout_misses: 2, .. }
  expect last.change.max_delay == 90ms
}

test "a return begins the blocks afresh" {
  before = [(1_000, 30), (500, 9_000), (501, 9_100)]
  messages = before[..] + [(1_002, 9_200), (1_001, 9_300), (1_003, 9_200)]
  expect overdue_among(messages) == [501, 1_001]
  expect timed_total(messages) is Counts { max_delay: 100ms, dropouts: 2, dropout_misses: 2, .. }
}

test "clocks that drift apart make nothing overdue in an hour" {
  drift = each(2us, -2us)  // That's 360 ms in all.
  var meter = Meter.new(playout)
  for nth in 0..180_000 {
    _ = meter.record(nth % 65_536, nth * 20ms, nth * (20ms + drift))
  }

  expect meter.totals().overdue == 0 and meter.totals().max_delay == max(999 * drift, 0s)
}

test "the deadline and the span change no outcome, and no other count" (seed: Int) {
  options = Options { ..small, deadline: each(0s, 40ms), baseline_span: each(1, 7) }
  var rng = random.new(seed), plain = Meter.new(small), timed = Meter.new(options), sequence = 0
  for _ in 0..200 {
    step = if rng.below(10) == 0 { rng.below(256) } else { rng.below(7) - 2 }
    sequence = (sequence + step).floor_mod(small.modulus)
    transit = rng.below(100) * 1ms
    expect timed.record(sequence, 0s, transit) == plain.record(sequence, 0s, transit)
    expect without_delays(timed.report().change) == without_delays(plain.report().change)
  }

  expect without_delays(timed.finish().total) == without_delays(plain.finish().total)
}
