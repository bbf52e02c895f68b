// The meter's memory doesn't grow with the traffic.

import linkmeter { Meter, Options }
import random
import sim

// Returns how many bytes a meter is using on the heap, which is what a copy of it has to ask for.
fn heap_size(meter: Meter) -> Int {
  var copies = List<Meter>()
  copies.reserve(1)
  sim.bytes_allocated(() => copies.push(copy meter))
}

// Sends a mix of gaps, late messages, duplicates and strays, with a report now and then. Without
// restarts, each stray is followed by a message from the run.
fn send_rough_traffic(edit meter: Meter, edit highest: Int, has_restarts: Bool, seed: Int) {
  var rng = random.new(seed)
  for _ in 0..2_000 {
    sent = rng.below(1_000) * 1ms
    match rng.below(10) {
      0 => _ = meter.report()
      1 => highest += rng.below(2_000)
      2 | 3 => _ = meter.record((highest - rng.below(300)) % 65_536, sent, 0s)
      4 => _ = meter.record((highest + 10_000 + rng.below(40_000)) % 65_536, sent, 0s)
      5 if has_restarts => {
        highest += 10_000 + rng.below(40_000)
        _ = meter.record(highest % 65_536, sent, 0s)
      }
      else => {}
    }

    highest += 1
    _ = meter.record(highest % 65_536, sent, 0s)
  }
}

test "a meter holds a bit for each number in its window, whatever it has seen" {
  window = each(1, 64, 200)
  var meter = Meter.new(Options { window, max_behind: 300 }), highest = 1_000
  for round in 0..10 {
    send_rough_traffic(edit meter, edit highest, true, round)
    expect heap_size(meter) <= window.ceil_div(64) * 8
  }

  totals = meter.totals()
  expect totals.restarts > 1_000 and totals.strays > 1_000 and totals.bursts > 1_000
  expect totals.too_late > 1_000 and totals.duplicates > 0
}

test "once its window has filled, a meter asks for no memory until the sender restarts" {
  var meter = Meter.new(Options { window: 200, max_behind: 300 }), highest = 1_000
  send_rough_traffic(edit meter, edit highest, false, 0)
  expect heap_size(meter) == 32
  expect sim.bytes_allocated(() => send_rough_traffic(edit meter, edit highest, false, 1)) == 0

  totals = meter.totals()
  expect totals.restarts == 0 and totals.strays > 100 and totals.reordered > 100
}

test "holding jumps asks for no memory" {
  var meter = Meter.new()
  _ = meter.record(0, 0s, 0s)
  allocated = sim.bytes_allocated(() => {
    for jump in 10_000..12_000 by 2 { _ = meter.record(jump, 0s, 0s) }
  })

  expect allocated == 0 and meter.totals().held == 4 and meter.totals().strays == 996
}

test "settling asks for no memory, and nor does recording after it" {
  var meter = Meter.new(Options { window: 200, max_behind: 300, deadline: 80ms }), highest = 1_000
  send_rough_traffic(edit meter, edit highest, false, 0)
  allocated = sim.bytes_allocated(() => {
    for round in 1..=10 {
      _ = meter.settle()
      send_rough_traffic(edit meter, edit highest, false, round)
    }
  })

  expect allocated == 0
}

test "each restart asks for as much memory as the one before" {
  var meter = Meter.new(), costs = List<Int>()
  for nth in 0..1_000 {
    jump = nth * 10_000
    costs.push(sim.bytes_allocated(() => {
      for number in [jump, jump + 1, jump + 100] { _ = meter.record(number % 65_536, 0s, 0s) }
    }))
  }

  expect meter.totals().restarts == 999
  expect costs.all(cost => cost == costs[0])
}

test "a meter holds no more memory after many returns" {
  var meter = Meter.new()
  for nth in 1..=1_000 {
    live = nth * 1_000
    for number in [live, live - 500, live - 499, live + 1, live + 100] {
      _ = meter.record(number % 65_536, 0s, 0s)
    }

    expect heap_size(meter) == 8
  }

  // Only the two stale numbers of each round are counted a second time.
  totals = meter.totals()
  expect totals.restarts == 1_000 and totals.expected == 999_101 + 2 * 1_000
}

// A copy has none of the spare room that the bits get as they grow, so heap_size can't see it.
test "with its spare room, a run takes at most two bits for each number in its window" {
  window = each(1, 64, 65, 200, 1_025)
  step = each(2, 100, 3_000)
  var meter = Meter.new(Options { window, max_behind: 2_000 })
  allocated = sim.bytes_allocated(() => {
    for nth in 0..2_000 { _ = meter.record(nth * step % 65_536, 0s, 0s) }
  })

  expect 0 < allocated <= 2 * window.ceil_div(64) * 8
}

test "a deadline costs another bit for each number in the window, whatever the span and age" {
  window = each(1, 64, 200)
  baseline_span = each(1, 500, Int.max_value())
  baseline_age = each(100ms, 1m, 100_000h)
  options = Options { window, max_behind: 300, deadline: 80ms, baseline_span, baseline_age }
  var meter = Meter.new(options)
  var highest = 1_000
  for round in 0..10 {
    send_rough_traffic(edit meter, edit highest, round < 5, round)
    expect heap_size(meter) <= 2 * window.ceil_div(64) * 8
  }

  expect sim.bytes_allocated(() => send_rough_traffic(edit meter, edit highest, false, 10)) == 0
  expect meter.totals().overdue > 1_000 and meter.totals().restarts > 500
}

test "with a deadline and its spare room, a run takes at most four bits for each number" {
  window = each(1, 64, 65, 200, 1_025)
  step = each(2, 100, 3_000)
  var meter = Meter.new(Options { window, max_behind: 2_000, deadline: 0s })
  allocated = sim.bytes_allocated(() => {
    for nth in 0..2_000 { _ = meter.record(nth * step % 65_536, 0s, nth * 1ms) }
  })

  expect allocated <= 4 * window.ceil_div(64) * 8 and meter.totals().overdue == 1_999
}
