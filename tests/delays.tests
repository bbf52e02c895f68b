import linkmeter { Counts, Meter, Options }
import random
import ./helpers {
  deliver_timed, overdue_among, playout, rough_message, send_timed, small, timed, timed_total,
}

test "a message is overdue only if its delay is more than the deadline" {
  messages = [timed(0, 30ms), timed(1, 110ms), timed(2, 111ms), timed(4, 30ms)]
  expect timed_total(messages)
    is Counts { on_time: 3, overdue: 1, max_delay: 81ms, lost: 1, single_losses: 1, .. }
  expect timed_total(messages, Options { deadline: 0s }).overdue == 2
  expect timed_total(messages, Options {}) is Counts { on_time: 4, overdue: 0, max_delay: 81ms, .. }
}

test "delay is measured from the quickest message so far, even if the clocks disagree" {
  offset = each(0s, -1_200ms)
  messages = [timed(0, 200ms + offset), timed(1, 30ms + offset), timed(2, 200ms + offset)]
  expect overdue_among(messages) == [2]
  expect timed_total(messages) is Counts { max_delay: 170ms, dropouts: 1, dropout_misses: 1, .. }
}

test "duplicates, strays and messages that are too late have no delay, and set no baseline" {
  messages = [
    timed(10, 100ms),
    timed(10, 0ms),
    timed(5, 0ms),
    timed(30_000, 0ms),
    timed(11, 150ms),
    timed(11, 900ms),
    timed(8, 300ms),
  ]
  total = timed_total(messages, Options { ..playout, window: 4 })
  expect total is Counts { duplicates: 2, too_late: 1, strays: 1, lost: 1, .. }
  expect total is Counts { on_time: 2, overdue: 1, max_delay: 200ms, .. }
  expect total is Counts { dropouts: 1, dropout_misses: 2, .. }  // It's 8 and 9, at the low end.
}

test "nor do they take a place in a block" {
  messages = [timed(10, 30ms), timed(each(10, 5, 30_000), 150ms), timed(11, 150ms)]
  expect overdue_among(messages, Options { ..playout, window: 4, baseline_span: 1 }) == [11]
}

test "a jump counts once it's confirmed, as its run's first message, with its first copy's times" {
  var meter = Meter.new(playout)
  send_timed(edit meter, [
    timed(0, 30ms),
    timed(1, 130ms),
    timed(40_000, 5_000ms),
    timed(40_000, 5_100ms),
  ])
  expect meter.report().total is Counts { on_time: 1, overdue: 1, held: 1, open_misses: 1, .. }
  send_timed(edit meter, [timed(40_001, 5_090ms), timed(40_002, 5_010ms)])
  last = meter.finish()
  expect last.total is Counts { restarts: 1, on_time: 3, overdue: 2, max_delay: 100ms, .. }
  expect last.total is Counts { dropouts: 2, dropout_misses: 2, .. }
  expect last.change.max_delay == 90ms
}

test "a return begins the blocks afresh" {
  before = [timed(1_000, 30ms), timed(500, 9_000ms), timed(501, 9_100ms)]
  messages = before[..] + [timed(1_002, 9_200ms), timed(1_001, 9_300ms), timed(1_003, 9_200ms)]
  expect overdue_among(messages) == [501, 1_001]
  expect timed_total(messages) is Counts { max_delay: 100ms, dropouts: 2, dropout_misses: 2, .. }
}

test "clocks that drift apart make nothing overdue in an hour" {
  drift = each(2us, -2us)  // That's 360 ms in all.
  var meter = Meter.new(playout)
  for nth in 0..180_000 {
    _ = meter.record(nth % 65_536, nth * 20ms, nth * (20ms + drift))
  }

  expect meter.totals().overdue == 0 and meter.totals().max_delay == max(999 * drift, 0s)
}

fn without_delays(counts: Counts) -> Counts {
  Counts {
    ..counts,
    on_time: 0,
    overdue: 0,
    max_delay: 0s,
    dropouts: 0,
    dropout_misses: 0,
    max_dropout: 0,
    open_misses: 0,
  }
}

test "the deadline, span and age change no outcome, and no count but delay and dropouts" (
  seed: Int,
) {
  ageless = Options { ..small, deadline: 40ms, baseline_age: 24h }
  (one, other) = if each(true, false) {
    (small, Options { ..small, deadline: each(0s, 40ms), baseline_span: each(1, 7, 500) })
  } else {
    (ageless, Options { ..ageless, baseline_age: each(1us, 10s, 1m) })
  }

  // With no tick, only the span ends a block.
  tick = each(0s, 1s)
  settling_percent = each(0, 10, 25)
  var first = Meter.new(one), second = Meter.new(other)
  var rng = random.new(seed), message = timed(0, 0s)
  for _ in 0..200 {
    message = rough_message(message, edit rng, tick)
    expect deliver_timed(edit first, message) == deliver_timed(edit second, message)
    if rng.below(100) < settling_percent { expect first.settle() == second.settle() }
    expect without_delays(first.report().change) == without_delays(second.report().change)
  }

  expect without_delays(first.finish().total) == without_delays(second.finish().total)
}
