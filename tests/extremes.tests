// The largest and smallest inputs that the options allow, and the longest streams.

import linkmeter { Counts, Options }
import ./helpers { deliver, meter_after, playout, timed, timed_total, total_of }

test "the largest jumps of a 32-bit number are counted without visiting them" {
  modulus = 1 << 32
  step = modulus - 101
  var meter = meter_after([0], Options { modulus, max_ahead: step })
  for nth in 1..=1_000 {
    expect deliver(edit meter, nth * step % modulus) == :in_order(nth * step)
  }

  total = meter.finish().total
  expect total.lost == 1_000 * (step - 1) and total.bursts == 1_000 and total.max_burst == step - 1
}

test "the longest return of a 32-bit number counts nothing that it skips" {
  options = Options { modulus: 1 << 32, max_ahead: 1 << 31 }
  jump = options.max_ahead + 1
  expect total_of([0, jump, jump + 1, 1], options) is Counts { expected: 4, restarts: 1, .. }
}

test "a long clean stream stays clean through many wraps" {
  var meter = meter_after([], Options {})
  for nth in 0..300_000 { _ = deliver(edit meter, nth % 65_536) }
  expect meter.finish().total
    == Counts { expected: 300_000, received: 300_000, arrivals: 300_000, on_time: 300_000 }
}

test "a dropout across the largest jumps is counted without visiting them" {
  modulus = 1 << 32
  step = modulus - 101

  // The messages are stamped up to three years apart, and the first has to stay in the baseline.
  one_block = Options { ..playout, baseline_span: Int.max_value(), baseline_age: 100_000h }
  options = Options { ..one_block, modulus, max_ahead: step }
  messages = List.filled_by(1_001, nth => {
    timed(nth * step % modulus, if nth == 0 { 30ms } else { 130ms })
  })

  total = timed_total(messages, options)
  expect total.overdue == 1_000 and total.dropouts == 1 and total.max_dropout == 1_000 * step
}

test "a delay stops at the longest Duration" {
  longest = (1 << 60) * 1us
  var meter = meter_after([], playout)
  _ = meter.record(0, longest, -longest)
  _ = meter.record(1, -longest, longest)
  expect meter.totals().overdue == 1 and meter.totals().max_delay == longest
}

test "a dropout can be longer than any Size" {
  set_time_limit(120s)
  modulus = 1 << 32
  step = modulus - 101
  jumps = 17_000_000
  options = Options { ..playout, modulus, window: 1, max_ahead: step, baseline_span: jumps }
  var meter = meter_after([0], options)
  for nth in 1..=jumps { _ = meter.record(nth * step % modulus, 0s, 1s) }
  expect meter.finish().total.max_dropout == jumps * step
}

test "settling a wide window after every message visits each number once" {
  window = 1 << 20
  var meter = meter_after([0], Options { modulus: 1 << 32, window, max_behind: window })
  for nth in 1..=100_000 {
    _ = deliver(edit meter, 3 * nth)
    expect meter.settle() == 2
  }

  expect meter.totals() is Counts { lost: 200_000, bursts: 100_000, dropouts: 100_000, .. }
}

test "settling counts a burst as long as the largest jump without visiting it" {
  modulus = 1 << 32
  step = modulus - 101
  var meter = meter_after([0, step], Options { modulus, max_ahead: step })
  expect meter.settle() == 63
  expect meter.totals().max_burst == step - 1 and meter.totals().max_dropout == step - 1
}

test "the smallest modulus still tells a new number from a copy and an old one" {
  options = Options { ..playout, modulus: 3, window: 1, max_behind: 1, max_ahead: 1 }
  var meter = meter_after([], options)
  for number in 0..=3 { expect deliver(edit meter, number % 3) == :in_order(number) }
  expect deliver(edit meter, 0) == :duplicate(3)
  expect deliver(edit meter, 2) == :too_late(2)
  expect meter.finish().total is Counts { expected: 4, lost: 0, .. }
}
