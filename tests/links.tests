// Sends messages over a made-up link, and checks that the meter finds what the link did to them.
// The answers come from the link, so they don't share the model's reading of the rules.

import linkmeter { Meter, Options }
import random
import ./helpers { deliver, eight_bit, numbers }

data Delivery { number: Int, tick: Int }

// The numbers don't wrap. The deliveries are in the order that they arrive.
data Link { deliveries: List<Delivery>, gaps: List<Int>, copies: Int }

const delivered = 300

// Sends one number on each tick, with a gap of dropped numbers now and then, and copies some of the
// others. Each delivery is delayed by less than the window, so none is too late.
fn transmit(first: Int, options: Options, edit rng: random.Rng) -> Link {
  var link = Link { deliveries: [], gaps: [], copies: 0 }, number = first
  for nth in 0..delivered {
    if nth > 0 and rng.below(8) == 0 {
      // A delay can widen a gap by a window on each side, and it still mustn't be a huge jump.
      longest = if rng.below(4) == 0 { options.max_ahead - 2 * options.window } else { 2 }
      gap = 1 + rng.below(longest)
      link.gaps.push(gap)
      number += gap
    }

    copies = if rng.below(10) == 0 { 1 + rng.below(2) } else { 0 }
    link.copies += copies
    for _ in 0..=copies {
      link.deliveries.push(Delivery { number, tick: number + rng.below(options.window) })
    }

    number += 1
  }

  link.deliveries.sort_by(delivery => delivery.tick)
  link
}

test "it finds just the losses and copies that a link made, through delays and wraps" (seed: Int) {
  options = each(
    Options {},
    eight_bit,
    Options { modulus: 1 << 32, window: 1 },
    Options { modulus: 1 << 32, window: 1_000, max_behind: 1_000, max_ahead: 1 << 31 },
  )

  var rng = random.new(seed), meter = Meter.new(options)
  link = transmit(options.modulus - rng.below(delivered), options, edit rng)
  for delivery in link.deliveries {
    sequence = delivery.number.floor_mod(options.modulus)
    _ = meter.record(sequence, delivery.number * 1ms, delivery.tick * 1ms)
    if rng.below(20) == 0 { _ = meter.report() }
  }

  total = meter.finish().total
  expect total.received == delivered and total.duplicates == link.copies
  expect total.too_late == 0 and total.strays == 0 and total.restarts == 0
  expect total.lost == link.gaps.sum() and total.expected == delivered + total.lost

  bursts = link.gaps.filter(gap => gap > 1)
  expect total.single_losses == link.gaps.count(gap => gap == 1) and total.bursts == bursts.size
  expect total.burst_losses == bursts.sum() and total.max_burst == (bursts.max() else 0)
}

// The first message is as quick as any and stays in the baseline, so the meter's delays are the
// link's. A listener hears each number that has a copy within the deadline.
test "it finds just the dropouts that a listener hears" (seed: Int) {
  ticks = each(0, 30, 60)
  options = Options { deadline: ticks * 1ms }
  var rng = random.new(seed), meter = Meter.new(options), heard = Set<Int>()
  first = options.modulus - rng.below(delivered)
  var deliveries = transmit(first + 1, options, edit rng).deliveries, highest = first
  deliveries.insert(0, Delivery { number: first, tick: first })
  for delivery in deliveries {
    _ = meter.record(delivery.number % options.modulus, delivery.number * 1ms, delivery.tick * 1ms)
    if delivery.tick <= delivery.number + ticks { heard.add(delivery.number) }
    highest = max(highest, delivery.number)
    if rng.below(20) == 0 { _ = meter.report() }
  }

  sounds = heard.keys().sorted() + [highest + 1]
  silences = numbers(1, sounds.size).map(at => sounds[at] - sounds[at - 1] - 1)
  total = meter.finish().total
  expect total.on_time == heard.size and total.dropouts == silences.count(length => length > 0)
  expect total.dropout_misses == silences.sum() and total.max_dropout == silences.max()
}

// Records the numbers from..to in order.
fn send(edit meter: Meter, from: Int, to: Int, options: Options) {
  for number in from..to { _ = deliver(edit meter, number % options.modulus) }
}

test "a link that replays old messages is charged with just what it dropped" (seed: Int) {
  options = each(Options {}, eight_bit, Options {
    modulus: 1 << 32,
    window: 1,
    max_behind: 1,
    max_ahead: 50,
  })

  // Any older, and a number would wrap around and look new.
  oldest = min(2 * options.max_ahead, options.modulus - options.max_ahead - 1)
  var rng = random.new(seed), meter = Meter.new(options)
  var highest = rng.below(options.modulus), dropped = 0
  send(edit meter, highest, highest + 1, options)
  for _ in 0..5 {
    gap = rng.below(options.window)
    dropped += gap
    send(edit meter, highest + gap + 1, highest + gap + oldest + 2, options)
    highest += gap + oldest + 1

    // The replay begins beyond max_behind, and stops short of the window.
    age = options.max_behind + 1 + rng.below(oldest - options.max_behind)
    length = 2 + rng.below(age - options.window)
    send(edit meter, highest - age, highest - age + length, options)
    send(edit meter, highest + 1, highest + 3, options)
    highest += 2
  }

  total = meter.finish().total
  expect total.lost == dropped and total.received == total.arrivals
}

// Returns the positions 0..count as a link delivers them when it swaps some pairs, or all of them.
fn with_swaps(count: Int, edit rng: random.Rng) -> List<Int> {
  var positions = numbers(0, count)
  rarity = 1 + rng.below(3)
  for at in 1..count by 2 {
    if rng.below(rarity) == 0 { positions.swap(at - 1, at) }
  }

  positions
}

// The same, when it follows each message with one to three copies of recent ones.
fn with_copies(count: Int, edit rng: random.Rng) -> List<Int> {
  var positions: List<Int> = [0]
  for position in 1..count {
    positions.push(position)
    for _ in 0..=rng.below(3) { positions.push(max(position - 1 - rng.below(2), 0)) }
  }

  positions
}

test "it goes on measuring after a restart, on a link that swaps or copies" (seed: Int) {
  options = each(Options {}, eight_bit, Options { modulus: 1 << 32 })

  // The sender restarts after 100 messages, and its next ten are all huge jumps.
  var rng = random.new(seed), meter = Meter.new(options), seen = Set<Int>()
  first = rng.below(options.modulus)
  room = options.modulus - options.max_ahead - options.max_behind - 10
  skipped = options.max_ahead + rng.below(room)
  link = if each(true, false) { with_swaps(200, edit rng) } else { with_copies(200, edit rng) }
  for position in link {
    number = first + position + (if position < 100 { 0 } else { skipped })
    outcome = deliver(edit meter, number % options.modulus)

    // Finding the restart may cost its first four messages, but no others.
    if not seen.has(position) and position is not 100..=103 {
      expect outcome is :in_order(_) | :reordered(_)
    }

    seen.add(position)
  }

  total = meter.finish().total
  expect total.restarts == 1 and total.expected <= 200
}
