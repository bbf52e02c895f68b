import linkmeter { Counts, Meter, Options, Report }
import random
import ./helpers {
  deliver, deliver_timed, meter_after, numbers, playout, rough_message, send_timed, small, timed,
}

test "settling loses the pending holes, and counts their burst and dropout" {
  var meter = meter_after(numbers(0, 17) + numbers(20, 30), Options {})
  expect meter.settle() == 3
  totals = meter.totals()
  expect totals is Counts { expected: 30, arrivals: 27, pending: 0, lost: 3, .. }
  expect totals is Counts { bursts: 1, burst_losses: 3, dropouts: 1, dropout_misses: 3, .. }
  expect totals is Counts { open_losses: 0, open_misses: 0, .. }
  expect meter.settle() == 0 and meter.totals() == totals
}

test "settling does nothing before the first message" {
  var meter = Meter.new()
  expect meter.settle() == 0 and meter.totals() == Counts {}
  expect deliver(edit meter, 5) == :in_order(5) and deliver(edit meter, 3) == :reordered(3)
  expect meter.totals().pending == 1
}

test "a burst that's partly behind the window is counted whole, in the next report" {
  var meter = meter_after([0, 10], Options { window: 4 })
  expect meter.report().total is Counts { lost: 6, open_losses: 6, pending: 3, .. }
  expect meter.settle() == 3
  change = meter.report().change
  expect change is Counts { arrivals: 0, lost: 3, pending: -3, open_losses: -6, .. }
  expect change is Counts { bursts: 1, burst_losses: 9, dropouts: 1, dropout_misses: 9, .. }

  for number in 11..=20 { _ = deliver(edit meter, number) }
  expect meter.finish().total is Counts { lost: 9, bursts: 1, dropouts: 1, .. }
}

test "a dropout that reaches the highest number stays open" {
  var meter = Meter.new(playout)
  send_timed(edit meter, [timed(0, 30ms), timed(2, 130ms)])
  expect meter.settle() == 1
  expect meter.totals() is Counts { single_losses: 1, dropouts: 0, open_misses: 2, .. }

  send_timed(edit meter, [timed(4, 130ms), timed(5, 30ms)])
  expect meter.settle() == 1
  expect meter.totals()
    is Counts { overdue: 2, single_losses: 2, dropouts: 1, dropout_misses: 4, open_misses: 0, .. }
}

test "recording carries on after settling, with the same extended numbers" {
  var meter = meter_after([65_534, 0], Options {})
  expect meter.settle() == 1
  expect deliver(edit meter, 0) == :duplicate(65_536)
  expect deliver(edit meter, 3) == :in_order(65_539)
  expect deliver(edit meter, 1) == :reordered(65_537)
  expect meter.finish().total is Counts { expected: 6, received: 4, lost: 2, single_losses: 2, .. }
}

test "a range doesn't grow downward after settling, even if there were no holes" {
  var meter = meter_after([10, 11], Options {})
  expect meter.settle() == 0
  expect deliver(edit meter, 8) == :too_late(8) and meter.totals().expected == 2
}

test "settling keeps a held jump, and its run can grow downward" {
  var meter = meter_after([0, 2, 40_000], Options {})
  expect meter.settle() == 1 and meter.totals().held == 1
  expect deliver(edit meter, 40_001) == :restarted(40_001)
  expect deliver(edit meter, 39_998) == :reordered(39_998)
  expect meter.totals() is Counts { restarts: 1, strays: 0, lost: 1, pending: 1, .. }
}

test "settling keeps the mark" {
  var meter = meter_after([1_000, 500, 501, 503], Options {})
  expect meter.settle() == 1
  expect deliver(edit meter, 1_001) == :in_order(1_001)
  expect meter.finish().total is Counts { expected: 6, received: 5, lost: 1, restarts: 1, .. }
}

test "a message for a settled hole is too late, and its number stays lost" {
  var meter = meter_after([0, 2], Options {})
  expect meter.settle() == 1
  settled = meter.totals()
  expect deliver(edit meter, 1) == :too_late(1) and deliver(edit meter, 1) == :too_late(1)
  expect meter.finish().total == Counts { ..settled, arrivals: 4, too_late: 2 }
}

test "an open dropout can be ended by a hole that's filled after settling" {
  var meter = Meter.new(playout)
  send_timed(edit meter, [timed(0, 30ms), timed(2, 130ms)])
  _ = meter.settle()
  send_timed(edit meter, [timed(4, 130ms), timed(3, 30ms)])
  expect meter.settle() == 0
  expect meter.totals() is Counts { dropouts: 1, dropout_misses: 2, open_misses: 1, .. }
}

test "settling leaves nothing pending and no loss open, and a second call changes nothing" (
  seed: Int,
) {
  var meter = Meter.new(Options { ..small, deadline: each(none, 40ms) })
  var rng = random.new(seed), message = timed(0, 0s)
  for _ in 0..200 {
    message = rough_message(message, edit rng)
    _ = deliver_timed(edit meter, message)
    if rng.below(4) != 0 { continue }
    before = meter.totals()
    expect meter.settle() == before.pending
    report = meter.report()
    expect report.total is Counts { pending: 0, open_losses: 0, .. }
    expect report.total.lost == before.lost + before.pending
    expect meter.settle() == 0 and meter.report() == Report { ..report, change: Counts {} }
  }
}

test "if nothing arrives behind the highest number, settling doesn't change the last totals" (
  seed: Int,
) {
  options = Options { ..small, window: each(1, 4, 8), deadline: each(none, 40ms), baseline_span: 5 }
  var plain = Meter.new(options), settled = Meter.new(options)
  var rng = random.new(seed), message = timed(0, 0s)
  rarity = 1 + rng.below(8)
  for _ in 0..300 {
    next = rough_message(message, edit rng)

    // Copies of the highest number, strays, restarts and returns all get through.
    var trial = copy plain
    outcome = deliver_timed(edit trial, next)
    if outcome is :reordered(_) | :too_late(_) { continue }
    plain = trial
    message = next
    expect deliver_timed(edit settled, next) == outcome
    if rng.below(rarity) == 0 { _ = settled.settle() }
  }

  expected = plain.finish()
  expect settled.finish() == expected
}

test "settling a meter doesn't settle its copy" {
  var original = meter_after([0, 2], playout)
  var other = copy original
  _ = original.settle()
  expect deliver(edit original, 1) == :too_late(1) and original.finish().total.lost == 1
  expect deliver(edit other, 1) == :reordered(1) and other.finish().total.lost == 0
}

fn totals_settled_around_a_pause(options: Options) -> Counts {
  var meter = Meter.new(options)
  send_timed(edit meter, [timed(0, 30ms, sent: 0s), timed(2, 130ms, sent: 1s)])
  expect meter.settle() == 1 and meter.totals().open_misses == 2
  send_timed(edit meter, [timed(3, 500ms, sent: 200s)])
  expect meter.settle() == 0
  meter.totals()
}

test "a message that begins the blocks afresh ends the dropout that settling left open" {
  expect totals_settled_around_a_pause(playout)
    is Counts { overdue: 1, dropouts: 1, dropout_misses: 2, open_misses: 0, .. }
  expect totals_settled_around_a_pause(Options { ..playout, baseline_age: 10m })
    is Counts { overdue: 2, dropouts: 0, open_misses: 3, .. }
}
