# linkmeter
Summarizes numbered arrivals as loss, duplication, reordering, jitter and loss bursts, using a small window of bits and storing none of the messages.

Add it to a program with `stet add PATH/TO/THIS/FOLDER net/linkmeter`, and keep one meter for each sender:

```stet
import net/linkmeter { Meter }

fn main() {
  var meter = Meter.new()

  // Each message's sequence number, send time and arrival time.
  _ = meter.record(65_534, 0ms, 30ms)
  _ = meter.record(0, 40ms, 70ms)       // The number wraps, and 65,535 is pending.
  _ = meter.record(65_535, 20ms, 82ms)  // It fills its hole.
  _ = meter.record(3, 100ms, 130ms)     // 1 and 2 are pending.

  report = meter.report()
  Console.print("pending {report.total.pending}, reordered {report.change.reordered}")
  Console.print("jitter {report.jitter}")

  total = meter.finish().total
  Console.print("lost {total.lost} of {total.expected}, bursts {total.bursts}")
}
```
```
pending 2, reordered 1
jitter 3.875ms
lost 2 of 6, bursts 1
```

demo/main.stet meters a whole made-up call.

| Call | What it does |
|-|-|
| `Meter.new(options)` | Makes a meter, or fails with `InvalidOptions`. You can leave the options out. |
| `record(sequence, sent, arrived)` | Counts a message, and returns `:in_order`, `:reordered`, `:duplicate`, `:too_late` or `:restarted` with its extended number, or `:held` for a huge jump. It fails with `SequenceOutOfRange` unless `0 <= sequence < modulus`. |
| `report()` | Returns the `total`, the `change` since the last report, and the current `jitter`. |
| `totals()` | Returns the totals without starting a new report. |
| `finish()` | Ends the stream, settles the pending holes as lost, and returns the last report. |

The two times are Durations since any fixed origins, such as a media timestamp and `Clock.monotonic() - started`. The clocks needn't agree, but unwrap a timestamp that wraps before you pass it.

## What a report has
`total` and `change` are both `Counts`, and counts.stet describes each field.

| About | Fields and methods |
|-|-|
| Numbers | `expected` = `received` + `pending` + `lost`, and `loss_rate()` |
| Messages | `arrivals` = `received` + `duplicates` + `too_late` + `strays` + `held`, and `restarts` |
| Reordering | `reordered`, `displacement_sum`, `max_displacement`, `mean_displacement()` |
| Losses | `lost` = `single_losses` + `burst_losses` + `open_losses`, and `bursts`, `max_burst`, `mean_burst()` |
| Jitter, as in RFC 3550 | `max_jitter` |

In a `change`, `pending`, `held` and `open_losses` can be negative, and each `max_` field is the largest since the last report. Only higher numbers move the window, so holes stay pending while the sender is silent.

## Options
| Option | Default | Meaning |
|-|-|-|
| `modulus` | 65,536 | Where sequence numbers wrap, up to 2^32. Pass the low 32 bits of a wider number. |
| `window` | 64 | How many numbers are tracked, counting the highest. A hole that leaves it is lost. |
| `max_behind` | 100 | A number that's further behind the highest is a huge jump. It has to be at least `window`. |
| `max_ahead` | 3,000 | A number that's further ahead is a huge jump. |

A huge jump is held. If the next arrival is the number after it, the sender has restarted, and otherwise it was a stray. So set `max_behind` above the worst lateness that you expect, and `max_ahead` above the longest outage. Their sum has to be less than `modulus`, so for an 8-bit number you might write `Options { modulus: 256, window: 32, max_behind: 64, max_ahead: 127 }`.

A message takes constant time, plus a step for each number that it skips, up to the size of the window. A restart takes a step for each bit of the window. With the defaults, bench/main.stet measured about 15 ns for a message in order, and about 320 ns after the widest gap.

## What's proved
For any options and any arrivals:
- The three sums above hold in every total and every change. `expected` grows by just as much as the observed range, and the total `pending` is the number of holes in the window.
- A late arrival inside the window fills its hole and counts as reordered. A second copy, or a message from behind the window, isn't counted as received.
- A hole stays pending until it's filled, leaves the window, or its run ends by a restart or `finish`. The total `lost` never falls.
- A restart happens exactly when a huge jump is held and the number after it arrives. The numbers that the jump skips are never counted, and only the old run's pending holes become lost.
- Apart from the `max_` fields, a report's change is its total less the last report's total.
- `record` fails only for a number that's out of range, and then changes nothing.

## What's only tested
- Displacements, the telling of single losses from bursts, and which of `duplicates`, `too_late` and `strays` a message goes to. They're compared with a model that remembers every number.
- Jitter, which is compared with the RFC's formula, and the rates, the means and a change's `max_` fields.
- Which options are refused, and that the window's memory doesn't grow with the traffic.

Overflow is checked at run time, where it would panic. The counts have 64 bits, which takes two billion of the largest jumps that any options allow.
