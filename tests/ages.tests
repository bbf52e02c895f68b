// Send times end the blocks that delay is measured from.

import linkmeter { Counts, Meter, Options }
import random
import ./helpers { playout, small, without_delays }

// A message's number, send time and transit time.
type Message = (Int, Duration, Duration)

// The totals after finishing, and the numbers that were counted as overdue when they arrived.
data Verdict { total: Counts, overdue: List<Int> }

fn judge(messages: [Message], options: Options = playout) -> Verdict {
  var meter = Meter.new(options), overdue = List<Int>()
  for (sequence, sent, transit) in messages {
    _ = meter.record(sequence, sent, sent + transit)
    if meter.report().change.overdue > 0 { overdue.push(sequence) }
  }

  total = meter.finish().total
  expect total.overdue == overdue.size
  Verdict { total, overdue }
}

expect Meter.new(Options { baseline_age: 0s }) fails :no_baseline_age

test "a message that's sent more than an age after its block's first begins the next" {
  before = [(0, 0s, 30ms), (1, 60s, 130ms), (2, 61s, 130ms)]
  expect judge(before[..] + [(3, 122s, 130ms)]).overdue == [1, 2]
  expect judge(before[..] + [(3, 121s, 130ms)]).overdue == [1, 2, 3]
}

test "a block that follows a full one is aged from its own first message" {
  messages = [(0, 0s, 30ms), (1, 1s, 30ms), (2, 2s, 130ms), (3, 63s, 130ms)]
  expect judge(messages, Options { ..playout, baseline_span: 2 }).overdue == [2]
}

test "after more than two ages it begins afresh, even if the block was full" {
  options = Options { ..playout, baseline_span: each(1, 500) }
  expect judge([(0, 0s, 30ms), (1, 120s, 130ms)], options).overdue == [1]

  later = [(0, 0s, 30ms), (1, 120s + 1us, 130ms)]
  expect judge(later, options).total is Counts { on_time: 2, max_delay: 0s, .. }
  expect judge(later, Options { ..options, baseline_age: 10m }).overdue == [1]
}

test "an arrival time ends no block" { expect judge([(0, 0s, 30ms), (1, 1s, 300s)]).overdue == [1] }

test "a message joins the block however much earlier it was sent" {
  verdict = judge([(0, 0s, 30ms), (2, 200s, 40ms), (1, 1s, 200s)])
  expect verdict.overdue == [1] and verdict.total.max_delay == 199_960ms
}

test "a message that isn't received ends no block" {
  verdict = judge([(0, 0s, 30ms), (0, 500s, 30ms), (40_000, 500s, 30ms), (1, 1s, 130ms)])
  expect verdict.overdue == [1] and verdict.total is Counts { duplicates: 1, strays: 1, .. }

  stale = judge([(100, 0s, 30ms), (10, 500s, 30ms), (101, 1s, 130ms)])
  expect stale.overdue == [101] and stale.total.too_late == 1
}

test "beginning afresh doesn't end the run or a dropout, and leaves jitter alone" {
  verdict = judge([(0, 0s, 30ms), (1, 1s, 130ms), (3, 200s, 190ms), (4, 201s, 271ms)])
  expect verdict.overdue == [1, 4]
  expect verdict.total is Counts { restarts: 0, expected: 5, lost: 1, .. }
  expect verdict.total is Counts { dropouts: 2, dropout_misses: 3, max_dropout: 2, .. }
  expect verdict.total is Counts { max_delay: 100ms, max_jitter: 14_071us, .. }
}

test "a confirmed jump has its first copy's send time" {
  before = [(0, 0s, 30ms), (40_000, 1_000s, 30ms), (40_000, 1_100s, 30ms)]
  expect judge(before[..] + [(40_001, 1_121s, 130ms)]).total
    is Counts { restarts: 1, duplicates: 1, overdue: 0, .. }
  expect judge(before[..] + [(40_001, 1_120s, 130ms)]).overdue == [40_001]
}

test "ages are compared exactly, even beyond the longest Duration" {
  longest = (1 << 60) * 1us
  messages = [(0, -longest, 0s), (1, longest - 1s, 1s)]
  expect judge(messages, Options { ..playout, baseline_age: longest - 500ms }).overdue == [1]
  expect judge(messages, Options { ..playout, baseline_age: longest - 501ms }).overdue == []
}

test "the age changes no outcome, and no count but those of delay and dropouts" (seed: Int) {
  options = Options { ..small, deadline: 40ms, baseline_age: 24h }
  var ageless = Meter.new(options)
  var aged = Meter.new(Options { ..options, baseline_age: each(1us, 10s, 1m) })
  var rng = random.new(seed), sequence = 0, sent = 0s
  for _ in 0..200 {
    step = if rng.below(10) == 0 { rng.below(256) } else { rng.below(7) - 2 }
    sequence = (sequence + step).floor_mod(small.modulus)
    sent += (rng.below(100) - 30) * 1s
    arrived = sent + rng.below(100) * 1ms
    expect aged.record(sequence, sent, arrived) == ageless.record(sequence, sent, arrived)
    if rng.below(10) == 0 { expect aged.settle() == ageless.settle() }
    expect without_delays(aged.report().change) == without_delays(ageless.report().change)
  }

  expect without_delays(aged.finish().total) == without_delays(ageless.finish().total)
}
