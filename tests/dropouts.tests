import linkmeter { Counts, Meter, Options }
import ./helpers { playout, send_timed, timed, timed_total }

expect Counts {}.miss_rate() is none and Counts {}.mean_dropout() is none

test "lost and overdue numbers in a row are one dropout" {
  messages = [timed(0, 30ms), timed(1, 110ms), timed(2, 111ms), timed(4, 30ms)]
  total = timed_total(messages)
  expect total is Counts { dropouts: 1, dropout_misses: 2, .. } and total.miss_rate() == 0.4
  expect timed_total(messages, Options { deadline: 0s })
    is Counts { dropouts: 1, dropout_misses: 3, .. }
  expect timed_total(messages, Options {}) is Counts { dropouts: 1, dropout_misses: 1, .. }
}

test "a dropout is counted whole, when the on-time number after it leaves the window" {
  var meter = Meter.new(Options { ..playout, window: 4 })
  send_timed(edit meter, [timed(0, 30ms), timed(1, 130ms), timed(4, 30ms), timed(3, 130ms)])
  expect meter.report().total
    is Counts { overdue: 2, reordered: 1, pending: 1, open_misses: 2, dropouts: 0, .. }

  send_timed(edit meter, [timed(7, 30ms)])
  expect meter.report().total
    is Counts { lost: 1, single_losses: 1, open_misses: 3, dropouts: 0, .. }

  send_timed(edit meter, [timed(8, 30ms)])
  expect meter.report().change
    is Counts { dropouts: 1, dropout_misses: 3, max_dropout: 3, open_misses: -3, max_delay: 0s, .. }

  last = meter.finish()
  expect last.total is Counts { dropouts: 2, max_dropout: 3, open_misses: 0, .. }
  expect last.total.mean_dropout() == 2.5 and last.change.max_dropout == 2
}

test "a late arrival that's on time splits what would have been a dropout" {
  expect timed_total([timed(0, 30ms), timed(1, 130ms), timed(3, 130ms), timed(2, 30ms)])
    is Counts { dropouts: 2, max_dropout: 1, .. }
}

test "a dropout spans the wrap, and a gap that's wider than the window" {
  total = timed_total([
    timed(65_534, 30ms),
    timed(65_535, 130ms),
    timed(2_000, 130ms),
    timed(2_001, 30ms),
  ])
  expect total is Counts { overdue: 2, bursts: 1, burst_losses: 2_000, .. }
  expect total is Counts { dropouts: 1, dropout_misses: 2_002, .. }
}

test "a dropout that ends one run isn't joined to one that begins the next" {
  first = [timed(0, 30ms), timed(1, 130ms)]
  second = [timed(40_000, 30ms), timed(40_001, 30ms), timed(39_999, 130ms)]
  expect timed_total(first[..] + second) is Counts { restarts: 1, dropouts: 2, max_dropout: 1, .. }
}
