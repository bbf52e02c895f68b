// Where a figure can mislead. These are the limits that README.md gives, and their remedies.

import linkmeter { Counts, Meter, Options }
import ./helpers {
  drifting_total, eight_bit, meter_after, numbers, overdue_among, playout, timed, timed_total,
  total_of,
}

test "two stale numbers in a row read as a restart, unless max_behind covers them" {
  stale_pair = [1_000, 1_001, 800, 801, 1_002]
  expect total_of(stale_pair) is Counts { restarts: 1, lost: 0, .. }
  expect total_of(stale_pair, Options { max_behind: 500 })
    is Counts { restarts: 0, lost: 0, too_late: 2, .. }
}

test "a message that overtakes a restart's first two is a stray, and its number is lost" {
  expect total_of([0, 40_002, 40_000, 40_001, 40_003])
    is Counts { restarts: 1, strays: 1, lost: 1, .. }
}

test "an outage is loss up to the size of a huge jump, and from there it's a restart" {
  expect total_of([0, 3_000, 3_001]) is Counts { restarts: 0, lost: 2_999, .. }
  expect total_of([0, 3_001, 3_002]) is Counts { restarts: 1, lost: 0, .. }
}

test "a restart that isn't a huge jump reads as loss, or as old messages" {
  expect total_of([64_000, 0, 1]) is Counts { restarts: 0, lost: 1_535, .. }
  expect total_of(numbers(0, 90) + numbers(0, 200))
    is Counts { restarts: 0, too_late: 26, duplicates: 64, .. }
}

test "a reboot within max_behind has its first losses hidden, and its clock's step is delay" {
  before = numbers(0, 90).map(number => timed(number, 30ms))
  after = numbers(0, 2_000).map(number => timed(number, 10_030ms))
  total = timed_total(before + after)
  expect total is Counts { restarts: 0, duplicates: 64, too_late: 26, .. }
  expect total is Counts { overdue: 910, dropouts: 1, max_dropout: 910, max_jitter: 625ms, .. }

  lossy = after[..40] + after[50..]
  expect timed_total(before + lossy).lost == 0

  // A new meter finds the truth, and so does this one if the sender's new numbers are a huge jump.
  expect timed_total(lossy) is Counts { lost: 10, overdue: 0, .. }
  renumbered = lossy.map(message => timed(40_000 + message.sequence, message.transit))
  expect timed_total(before + renumbered) is Counts { restarts: 1, lost: 10, overdue: 0, .. }
}

test "one wrong number that isn't a huge jump makes the numbers that it skips lost" {
  sequences = numbers(0, 100) + [2_100] + numbers(100, 3_000)
  expect total_of(sequences) is Counts { restarts: 1, lost: 2_000, .. }
}

fn wrapped_total(sent: [Int], options: Options) -> Counts {
  total_of(sent.map(number => number % options.modulus), options)
}

test "with few sequence numbers, an old one can look new" {
  sent = numbers(0, 1_000) + [850, 851] + numbers(1_000, 1_500)
  expect wrapped_total(sent, eight_bit) is Counts { lost: 106, restarts: 1, .. }
  expect wrapped_total(sent, Options {}).lost == 0
}

// Returns the losses when length messages are replayed, from age behind the highest number, and
// then count live ones follow.
fn lost_to_replay(age: Int, length: Int, count: Int, options: Options) -> Int {
  replay = numbers(0, length)
  wrapped_total(numbers(0, age + 1) + replay + numbers(age + 1, age + 1 + count), options).lost
}

test "a replay can be 62,535 numbers old with the defaults, and 128 with 8-bit numbers" {
  (options, oldest) = each((Options {}, 62_535), (eight_bit, 128))
  expect lost_to_replay(oldest, 2, 500, options) == 0
  expect lost_to_replay(oldest + 1, 2, 500, options) == options.max_ahead - 1
}

test "a replay that's young enough adds no losses, whatever the limits are" {
  (window, max_ahead) = (each(1..=4), each(1..=7))
  options = Options { modulus: 16, window, max_behind: each(4..=8), max_ahead }
  for age in window..options.modulus - max(max_ahead, options.max_behind) {
    for length in 1..=age - window + 1 {
      for count in [1, 2, 20] { expect lost_to_replay(age, length, count, options) == 0 }
    }
  }
}

test "with few sequence numbers, a long outage can look like copies" {
  expect wrapped_total(numbers(0, 1_000) + numbers(1_200, 1_500), eight_bit)
    is Counts { lost: 0, restarts: 0, duplicates: 32, too_late: 24, .. }

  totals = [190, 191, 260].map(outage => {
    wrapped_total(numbers(0, 1_000) + numbers(1_000 + outage, 1_500), eight_bit)
  })

  expect totals[0] is Counts { lost: 0, restarts: 1, .. }
  expect totals[1] is Counts { lost: 0, restarts: 0, .. }
  expect totals[2] is Counts { lost: 4, restarts: 0, .. }
}

test "a real outage that ends near the mark is hidden" {
  up_to_the_outage = numbers(40_000, 65_536) + numbers(0, 500)
  expect total_of([1_000] + up_to_the_outage + [1_001]) is Counts { lost: 0, restarts: 1, .. }
}

test "a restart isn't confirmed while every three messages are reversed" {
  reversed = numbers(0, 999).map(nth => 40_000 + nth / 3 * 3 + 2 - nth % 3)
  expect total_of([0] + reversed) is Counts { restarts: 0, strays: 999, .. }
}

test "nor while every other message is lost" {
  sequences = numbers(0, 100) + numbers(0, 1_000).map(nth => 4_000 + 2 * nth)
  expect total_of(sequences, playout)
    is Counts { received: 100, strays: 1_000, restarts: 0, lost: 0, .. }
}

test "a second path that lags by more than max_behind nearly doubles what's received" {
  var sequences = List<Int>()
  for first in 0..5_000 by 2 {
    sequences.extend([first, first + 1])
    if first >= 150 { sequences.extend([first - 150, first - 149]) }
  }

  expect total_of(sequences, playout)
    is Counts { received: 9_850, duplicates: 0, restarts: 2_425, lost: 0, .. }
  expect total_of(sequences, Options { ..playout, window: 200, max_behind: 200 })
    is Counts { received: 5_000, duplicates: 4_850, restarts: 0, lost: 0, .. }
}

test "a straggler from before a real restart can be a return, and the restart is counted twice" {
  expect total_of([1_000, 0, 1, 1_001, 2, 3]) is Counts { restarts: 2, received: 6, lost: 0, .. }
}

test "a copy from just below a return makes the numbers between them lost" {
  sequences = numbers(0, 5_000) + [2_100, 2_101, 5_000, 4_990] + numbers(5_001, 6_000)
  expect total_of(sequences) is Counts { restarts: 1, reordered: 1, lost: 9, .. }
}

test "a run's first messages are on time, however much quicker the later ones are" {
  expect timed_total([timed(0, 900ms), timed(1, 900ms), timed(2, 30ms)])
    is Counts { overdue: 0, max_delay: 0s, .. }
}

// Returns the totals of a perfect link, when message 500 of 3,000 is stamped this much too late.
fn total_with_wrong_stamp(error: Duration, options: Options = playout) -> Counts {
  var meter = Meter.new(options)
  for number in 0..3_000 {
    sent = number * 20ms
    _ = meter.record(number, if number == 500 { sent + error } else { sent }, sent + 30ms)
  }

  meter.finish().total
}

test "one send time that's too far in the future makes a dropout of up to two blocks" {
  expect total_with_wrong_stamp(each(1s, 1h))
    is Counts { overdue: 999, dropouts: 1, max_dropout: 999, .. }
  expect total_with_wrong_stamp(1s, Options { ..playout, baseline_span: 50 }).overdue == 99
  expect total_with_wrong_stamp(1h, Options { ..playout, baseline_age: 1s }).overdue == 550
}

test "a number that's too late stays lost, even if it met the deadline" {
  messages = [timed(0, 30ms), timed(2, 30ms), timed(3, 30ms), timed(1, 80ms)]
  expect timed_total(messages, Options { ..playout, window: 2 })
    is Counts { too_late: 1, lost: 1, dropouts: 1, .. }
}

test "a false restart hides a rise in transit that comes with it" {
  quick = numbers(0, 5_000).map(number => timed(number, 30ms))
  slow = numbers(5_000, 5_400).map(number => timed(number, 230ms))
  expect timed_total(quick + slow).overdue == 400

  stale = numbers(2_100, 2_102).map(number => timed(number, 100_020ms - number * 20ms))
  expect timed_total(quick + stale + slow) is Counts { restarts: 1, overdue: 0, max_delay: 0s, .. }
  expect timed_total(quick + stale + slow, Options { ..playout, max_behind: 3_000 })
    is Counts { restarts: 0, overdue: 400, .. }
}

test "messages that are too late leave reordering, jitter and delay looking perfect" {
  messages = numbers(0, 5_000)
    .map(number => timed(number, if number < 4_000 and number % 10 == 5 { 1_530ms } else { 30ms }))
    .sorted_by(message => message.sent + message.transit)
  total = timed_total(messages)
  expect total is Counts { too_late: 400, lost: 400, reordered: 0, overdue: 0, .. }
  expect total is Counts { max_displacement: 0, max_jitter: 0s, max_delay: 0s, .. }
  expect timed_total(messages, Options { ..playout, window: 100 })
    is Counts { too_late: 0, lost: 0, reordered: 400, overdue: 400, max_delay: 1_500ms, .. }
}

test "a lasting rise in transit is forgiven within two blocks" {
  messages = List.filled_by(8, number => timed(number, if number < 3 { 30ms } else { 150ms }))
  expect overdue_among(messages, Options { ..playout, baseline_span: 2 }) == [3, 4, 5]
  expect overdue_among(messages, Options { ..playout, baseline_span: 1 }) == [3]
  expect overdue_among(messages) == [3, 4, 5, 6, 7]
  expect timed_total(messages, Options { ..playout, baseline_span: each(1, 2, 500) }).dropouts == 1
}

test "the drift over three ages can count as delay" {
  ages = [0, 2, 3]
  expect drifting_total(ages.map(count => count * 1m), 100).max_delay == 18ms
  expect drifting_total(ages.map(count => count * 10m), 100, Options {
    ..playout,
    baseline_age: 10m,
  }) is Counts { overdue: 2, max_delay: 180ms, .. }
}

test "a queue that grows slowly looks just like drift, unless the blocks are longer" {
  times = List.filled_by(30_000, nth => nth * 20ms)
  growth = 4_000  // That's 80 microseconds a message, and 2.4 s in all.
  expect drifting_total(times, growth).overdue == 0

  longer = Options { ..playout, baseline_span: 30_000, baseline_age: 10m }
  expect drifting_total(times, growth, longer).overdue == 28_999
}

// Returns how many of 20 messages are overdue, when all but the first take a second longer.
fn overdue_after_a_rise(interval: Duration, options: Options = playout) -> Int {
  var meter = Meter.new(options)
  for nth in 0..20 {
    _ = meter.record(nth, nth * interval, nth * interval + min(nth, 1) * 1s)
  }

  meter.totals().overdue
}

test "a sender with few messages in each age is judged too kindly" {
  expect overdue_after_a_rise(1s) == 19
  expect overdue_after_a_rise(50s) == 3
  expect overdue_after_a_rise(50s, Options { ..playout, baseline_age: 10m }) == 19
}

test "a sender whose messages are over two ages apart is never overdue" {
  var meter = Meter.new(playout)
  for nth in 0..20 { _ = meter.record(nth, nth * 121s, nth * 121s + nth % 2 * 1m) }
  expect meter.totals() is Counts { on_time: 20, max_delay: 0s, .. }
}

test "a change's rates can be 1 on a good link, since a hole is lost after its neighbors came" {
  sequences = numbers(0, 990) + numbers(991, 1_000)
  var meter = meter_after(sequences, Options {})
  expect meter.report().change.loss_rate() == 0.0
  _ = meter.settle()
  report = meter.report()
  expect report.change.loss_rate() == 1.0 and report.change.miss_rate() == 1.0
  expect report.total.loss_rate() == 0.001 and report.total.miss_rate() == 0.001

  var settled_first = meter_after(sequences, Options {})
  _ = settled_first.settle()
  expect settled_first.report().change.loss_rate() == 0.001
}
