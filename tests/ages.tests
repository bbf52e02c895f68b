// Send times end the blocks that delay is measured from.

import linkmeter { Counts, Options }
import ./helpers { overdue_among, playout, timed, timed_total }

test "a message that's sent more than an age after its block's first begins the next" {
  before = [timed(0, 30ms, sent: 0s), timed(1, 130ms, sent: 60s), timed(2, 130ms, sent: 61s)]
  expect overdue_among(before[..] + [timed(3, 130ms, sent: 122s)]) == [1, 2]
  expect overdue_among(before[..] + [timed(3, 130ms, sent: 121s)]) == [1, 2, 3]
}

test "a block that follows a full one is aged from its own first message" {
  messages = [
    timed(0, 30ms, sent: 0s),
    timed(1, 30ms, sent: 1s),
    timed(2, 130ms, sent: 2s),
    timed(3, 130ms, sent: 63s),
  ]
  expect overdue_among(messages, Options { ..playout, baseline_span: 2 }) == [2]
}

test "after more than two ages it begins afresh, even if the block was full" {
  options = Options { ..playout, baseline_span: each(1, 500) }
  expect overdue_among([timed(0, 30ms, sent: 0s), timed(1, 130ms, sent: 120s)], options) == [1]

  later = [timed(0, 30ms, sent: 0s), timed(1, 130ms, sent: 120s + 1us)]
  expect timed_total(later, options) is Counts { on_time: 2, max_delay: 0s, .. }
  expect overdue_among(later, Options { ..options, baseline_age: 10m }) == [1]
}

test "an arrival time ends no block" {
  expect overdue_among([timed(0, 30ms, sent: 0s), timed(1, 300s, sent: 1s)]) == [1]
}

test "a message joins the block however much earlier it was sent" {
  messages = [timed(0, 30ms, sent: 0s), timed(2, 40ms, sent: 200s), timed(1, 200s, sent: 1s)]
  expect overdue_among(messages) == [1] and timed_total(messages).max_delay == 199_960ms
}

test "a message that isn't received ends no block" {
  messages = [
    timed(0, 30ms, sent: 0s),
    timed(0, 30ms, sent: 500s),
    timed(40_000, 30ms, sent: 500s),
    timed(1, 130ms, sent: 1s),
  ]
  expect overdue_among(messages) == [1]
    and timed_total(messages) is Counts { duplicates: 1, strays: 1, .. }

  stale = [timed(100, 30ms, sent: 0s), timed(10, 30ms, sent: 500s), timed(101, 130ms, sent: 1s)]
  expect overdue_among(stale) == [101] and timed_total(stale).too_late == 1
}

test "beginning afresh doesn't end the run or a dropout, and leaves jitter alone" {
  messages = [
    timed(0, 30ms, sent: 0s),
    timed(1, 130ms, sent: 1s),
    timed(3, 190ms, sent: 200s),
    timed(4, 271ms, sent: 201s),
  ]
  expect overdue_among(messages) == [1, 4]
  total = timed_total(messages)
  expect total is Counts { restarts: 0, expected: 5, lost: 1, .. }
  expect total is Counts { dropouts: 2, dropout_misses: 3, max_dropout: 2, .. }
  expect total is Counts { max_delay: 100ms, max_jitter: 14_071us, .. }
}

test "a confirmed jump has its first copy's send time" {
  before = [
    timed(0, 30ms, sent: 0s),
    timed(40_000, 30ms, sent: 1_000s),
    timed(40_000, 30ms, sent: 1_100s),
  ]
  expect timed_total(before[..] + [timed(40_001, 130ms, sent: 1_121s)])
    is Counts { restarts: 1, duplicates: 1, overdue: 0, .. }
  expect overdue_among(before[..] + [timed(40_001, 130ms, sent: 1_120s)]) == [40_001]
}

test "ages are compared exactly, even beyond the longest Duration" {
  longest = (1 << 60) * 1us
  messages = [timed(0, 0s, sent: -longest), timed(1, 1s, sent: longest - 1s)]
  expect overdue_among(messages, Options { ..playout, baseline_age: longest - 500ms }) == [1]
  expect overdue_among(messages, Options { ..playout, baseline_age: longest - 501ms }) == []
}
