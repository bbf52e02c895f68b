# linkmeter
This package tells a receiver of live audio or telemetry how well its link is behaving. You give a meter each message's sequence number, send time and arrival time. It reports how many messages were lost, copied, reordered or delayed, and whether the losses came singly or in bursts. It stores none of the messages, so its memory doesn't grow with the traffic.

If you doubt a figure that it gave you, go to [Limits](#limits).

## Measuring a link
Add the package to your program with `stet add PATH/TO/THIS/FOLDER net/linkmeter`. Keep one meter for each sender, and record its messages in the order that they arrive:

```stet
import net/linkmeter { Meter }

fn main() {
  var meter = Meter.new()

  // Each message's sequence number, send time and arrival time.
  _ = meter.record(65_534, 0ms, 30ms)
  _ = meter.record(0, 40ms, 70ms)       // The number wraps, and 65,535 hasn't come yet.
  _ = meter.record(65_535, 20ms, 82ms)  // Here it is, out of order.
  _ = meter.record(3, 100ms, 130ms)     // 1 and 2 may still come, so they're pending.

  report = meter.report()
  Console.print("pending {report.total.pending}, reordered {report.change.reordered}")
  Console.print("jitter {report.jitter}")

  total = meter.finish().total
  Console.print("lost {total.lost} of {total.expected}, bursts {total.bursts}")
}
```
```
pending 2, reordered 1
jitter 3.875ms
lost 2 of 6, bursts 1
```

The two times are Durations since any fixed origins, such as a media timestamp and `Clock.monotonic() - started`. The clocks needn't agree, but unwrap a timestamp that wraps before you pass it.

To see a whole made-up call measured, run `stet run demo/main.stet` in this folder. It prints a report for a clean link, scattered losses, congestion, a fading signal and a sender's reboot.

## How it counts
Names such as `window` and `deadline` are [options](#options), and the figures on this page are for their defaults.

### Losses
Sequence numbers wrap, so the meter turns each into an *extended number* that doesn't. A *run* is one unbroken series of those, and the first message begins one. Its *range* goes from the lowest number that it received to the highest. A number in the range that hasn't been received is a *hole*.

The *window* is the highest number and those just below it, 64 in all. A number is *settled* once the meter stops waiting for it. That happens when it leaves the window, when its run ends or when you call `settle`. A hole is *pending* until it's settled, and then it's *lost* for good.

Unless it [jumps a long way](#restarts), a message is one of these:
- It's *in order* if it's the highest so far. It's received, and any numbers that it skips are holes.
- It's a *duplicate* if its number is in the window and was received already.
- It's *too late* if it isn't a duplicate and its number is settled.
- Otherwise it's *reordered*. It's received, and fills its hole. If it's below the range, the range grows down to it. Its *displacement* is how far it's behind the highest number.

A lost number whose neighbors were both received is a *single loss*, and two or more in a row are a *burst*. Either is *open* until the received number after it is settled, and then it's counted whole.

### Settling early
Only higher numbers move the window. So a sensor that sends once a second shows its losses about a minute late, and a call that's on hold doesn't show its last ones until it resumes. `settle` shows them now:

```stet
import net/linkmeter { Meter }

fn main() {
  var meter = Meter.new()
  _ = meter.record(0, 0s, 30ms)
  _ = meter.record(3, 3s, 3_030ms)  // 1 and 2 are pending.

  // Half a second later, they still haven't come.
  holes = meter.settle()
  total = meter.totals()
  Console.print("settled {holes}, pending {total.pending}, lost {total.lost}, bursts {total.bursts}")
}
```
```
settled 2, pending 0, lost 2, bursts 1
```

Call it when the highest number hasn't risen for longer than the worst lateness that you expect. It settles every number up to the highest, even those below the range, so that run's range can no longer grow downward. It does nothing else, and the run goes on. Before the first message there's nothing to settle.

### Restarts
A number that's more than `max_ahead` ahead of the highest, or more than `max_behind` behind it, is a *huge jump*. The sender may have restarted, or the number may be wrong. So the meter *holds* up to four different jumps until it can tell. A jump that it gives up on is a *stray*. The first of these rules that fits decides an arrival:
1. The number after a held jump confirms that jump, even if that number is itself held. That's a *restart*, and the other held jumps become strays.
2. A repeat of a held jump is a duplicate. The jump keeps its first copy's times, and its place in line.
3. Another huge jump is held. If four were held already, the first in line becomes a stray.
4. Anything else makes every held jump a stray, and is then counted in its own right.

A restart ends the run, and begins another with the jump as its first message. Extended numbers start again from the jump's sequence number, and the numbers that it skipped aren't counted.

Stale messages, such as retransmissions, can look like a restart, and then the live numbers carry on where they stopped. So a restart leaves a *mark* there, in place of any earlier one. The mark is the first number above the new run's highest that has the same sequence number as the ended run's highest.

An arrival is a *return* if it isn't a huge jump, is more than `window` ahead of the highest number, and is at most `window` from the mark, on either side. A return needs no confirmation. It ends the run and begins one with no mark, just as a meter's first message does. So it's in order, its sequence number is its extended number, and the numbers that it skips aren't counted. It isn't a restart, and the earlier restart stays counted.

### Jitter
A message's *transit* is its arrival time less its send time. *Jitter* is RFC 3550's estimate of how much transit varies from one received message to the next. The estimate carries over to a new run, but no message is compared with one from another run.

### Delay and dropouts
A message that misses its turn to be played is as bad as a lost one. To count those, set `deadline` to the length of your playout buffer:

```stet
import net/linkmeter { Meter, Options }

fn main() {
  var meter = Meter.new(Options { deadline: 80ms })
  _ = meter.record(0, 0ms, 30ms)    // The quickest takes 30 ms.
  _ = meter.record(4, 80ms, 110ms)
  _ = meter.record(1, 20ms, 130ms)  // This takes 80 ms longer, and is just on time.
  _ = meter.record(2, 40ms, 151ms)  // This misses the deadline, and 3 never comes.

  total = meter.finish().total
  Console.print("overdue {total.overdue}, lost {total.lost}, max delay {total.max_delay}")
  Console.print("dropouts {total.dropouts}, longest {total.max_dropout}")
}
```
```
overdue 1, lost 1, max delay 81ms
dropouts 1, longest 2
```

The clocks may disagree and drift, so a message's *delay* is its transit less the *baseline*, which is the least transit of the recent messages. It's *overdue* if its delay is more than the deadline, and otherwise *on time*. An overdue message is still received. A message that isn't received has no delay, and affects no other's.

To decide which are recent, each run takes its received messages in *blocks*, in the order that they arrive. A message's baseline comes from the block before its own, and from its own up to and including itself. Its send time is compared with that of the current block's first message, even if that block is full:
1. If it's more than twice `baseline_age` later, the message begins the blocks *afresh*, as a run's first does. It has no block before, so its delay is zero. The run goes on.
2. Otherwise, if it's more than `baseline_age` later, or the block has `baseline_span` messages, it begins the next block.
3. Otherwise it joins the block, however much earlier it was sent.

A number is *missed* if it's lost or was received overdue. A *dropout* is a whole stretch of one or more missed numbers in a run. It's open until the on-time number after it is settled, or its run ends, and then it's counted.

## Reference
### Calls
| Call | What it does |
|-|-|
| `Meter.new(options)` | Makes a meter, or fails with `InvalidOptions`. You can leave the options out. |
| `record(sequence, sent, arrived)` | Counts a message, and returns `:in_order`, `:reordered`, `:duplicate`, `:too_late` or `:restarted` with its extended number, or else `:held`. It fails with `SequenceOutOfRange` unless `0 <= sequence < modulus`. |
| `report()` | Returns the `total`, the `change` since the last report, and the current `jitter`. |
| `totals()` | Returns the totals without starting a new report. |
| `settle()` | Makes the pending holes lost, and returns how many there were. |
| `finish()` | Ends the run, makes every held jump a stray, and returns the last report. If you use the meter afterward, only a copy was finished, and the compiler warns. |

### Counts
`total` and `change` are both `Counts`, and counts.stet describes each field.

| About | Fields and methods |
|-|-|
| Numbers | `expected` = `received` + `pending` + `lost`, and `loss_rate()` |
| Messages | `arrivals` = `received` + `duplicates` + `too_late` + `strays` + `held`, and `restarts` |
| Reordering | `reordered`, `displacement_sum`, `max_displacement`, `mean_displacement()` |
| Losses | `lost` = `single_losses` + `burst_losses` + `open_losses`, and `bursts`, `max_burst`, `mean_burst()` |
| Jitter | `max_jitter` |
| Delay | `received` = `on_time` + `overdue`, and `max_delay` |
| Dropouts | `lost` + `overdue` = `dropout_misses` + `open_misses`, and `dropouts`, `max_dropout`, `mean_dropout()`, `miss_rate()` |

`loss_rate()` is `lost` / (`lost` + `received`), and `miss_rate()` is (`lost` + `overdue`) / (`lost` + `received`).

A change is the total less the last report's total, so its `pending`, `held`, `open_losses` and `open_misses` can be negative. But each of its `max_` fields is the largest since that report, or zero.

### Options
| Option | Default | What to set it to | What's allowed |
|-|-|-|-|
| `modulus` | 65,536 | Where sequence numbers wrap. Pass the low 32 bits of a wider number. | More than `max_behind + max_ahead`, and at most 2^32 |
| `window` | 64 | Enough numbers to cover the reordering that you'd wait for. | At least 1 |
| `max_behind` | 100 | More than the worst lateness that you expect, in messages. | At least `window` |
| `max_ahead` | 3,000 | More than the longest outage, in messages. | At least 1 |
| `deadline` | none | The length of your playout buffer. With none, every message is on time. | Zero or more |
| `baseline_span` | 500 | The most messages in a block. | At least 1 |
| `baseline_age` | 1 minute | Several times the sender's interval, and otherwise as long as [your clocks allow](#too-much-delay). | More than zero |

For an 8-bit number, you might write `Options { modulus: 256, window: 32, max_behind: 64, max_ahead: 127 }`. With an 80 ms deadline and clocks within 100 parts per million, the default age suits anything from audio to a message every ten seconds.

### Speed
A message takes constant time, plus a step for each number that it skips, up to the size of the window. A restart, a return, `settle` or `finish` takes at most a step for each number in the window, and none for those that are settled already. bench/main.stet measured about 13 ns for a message in order, and about 100 ns after the widest gap.

## Limits
Numbers and times alone can't always tell what happened, so the meter can follow its rules and still mislead you. The examples here have an 80 ms deadline and a message every 20 ms.

### Too much loss
- **A number that's too late stays lost,** even if it met the deadline. Make `window` cover your playout buffer, and wait at least that long before you settle.
- **Settling loses even a hole that opened a moment ago,** whose message was only overtaken. Don't settle on a fixed timer while messages are flowing.
- **A jump ahead that isn't huge is believed at once,** even if it's a reboot or one wrong number, so what it skips can be lost. Keep `max_ahead` no larger than you need.
- **A stray's number can later be lost,** though its message came. Allow for one false loss for each of `strays`.
- **A change's rates aren't those of its stretch of time,** since a hole is lost up to a window later than its neighbors are received. Record 0 to 999 without 990, report, settle and report again: both rates are 1 in the second change, and 0.001 in the total. For an alarm, use the total's rates, or add up changes until they have many windows of messages. If it's time to settle, do that before you report.

### Too little loss
- **Messages that were dropped above the highest number aren't holes yet,** so even settling can't show them. Watch for a silent sender yourself.
- **An outage of `max_ahead` messages or more reads as a restart,** and not as loss. Raise `max_ahead`.
- **A real outage that ends near the mark is hidden,** since it reads as a return. If you know that a restart is real, as by a session id, finish the meter and make a new one.
- **A restart goes unconfirmed if each jump becomes a stray before the number after it arrives,** as when a link reverses every three messages or drops every other one. Then `strays` keeps rising and `received` doesn't. If you see that, make a new meter.
- **A reboot within `max_behind` of the highest number isn't seen.** Until they pass that number, its messages read as duplicates or as too late, which hides their losses. Then the step in the sender's clock is charged to the link, as jitter and delay. A sender that went back to 0 after 90 messages, and set its clock back by 10 s, gave 910 overdue on a perfect link. If you can tell a reboot some other way, make a new meter. Otherwise have the sender begin at a random number, as RTP does. That's a huge jump about 19 times in 20.

### A restart that you didn't expect
Distrust the figures around one. The remedy for all of these is to raise `max_behind` until it covers the stale messages, or to drop those by their send times before you record them.
- **Stale messages can count as a restart,** and are then received a second time.
- **A second path that lags by more than `max_behind` nearly doubles `received`.** 5,000 messages in pairs, each followed by a copy of the pair from 150 before, gave 9,850 received, no duplicates and 2,425 restarts.
- **A false restart can hide real delay,** since the new run has a new baseline. 400 messages that took 200 ms longer were all overdue, but with two stale copies just before them, none was.
- **A step back up to the live numbers counts as loss,** unless it's a return or a huge jump.
- **A return's run can grow downward,** so a copy from just below it makes false losses of numbers that an earlier run received. With 0 to 4999, copies of 2100 and 2101, 5000, and a copy of 4990, nine are lost. That's fewer than `window` for each return.

A real restart can also be counted twice. A straggler from before it is usually a stray, but it can be a return, and then the sender's next messages can restart again. Drop such stragglers by their session id, if they have one.

### Too few sequence numbers
No options cure these, so use wider numbers if you can, or drop stale messages by their send times.
- **An old number can look new,** and what it seems to skip is lost. A replay has to begin less than `modulus - max_ahead` behind the highest number, or `modulus - max_behind` if that's smaller. So it can be 62,535 numbers old with the defaults, but only 128, or about 2.5 s, with the 8-bit options above. With those, 0 to 999, copies of 850 and 851, and then 1000 to 1499 give 106 lost and a restart.
- **An outage of `modulus - max_behind - 1` messages or more wraps around.** That's 191 with the 8-bit options. The numbers after it can read as duplicates or as too late, and whole laps aren't counted. 0 to 999 and then 1200 to 1499 give no loss and no restart, but 32 duplicates and 24 too late.

### Too much delay
- **The drift over three ages can count as delay,** so it has to be well under the deadline. At 100 parts per million, it's 18 ms with the default `baseline_age`, and 180 ms with ten minutes. For worse clocks or a tighter deadline, shorten the age.
- **One send time that's too far in the future makes a long false dropout.** That message seems to be the quickest, so the rest of its block and all of the next can be overdue. One that was a second ahead gave 999. If a send time can't be right, pass your best estimate in its place. A smaller `baseline_span` shortens the dropout, but forgives a real rise sooner too. The age is little help, since a block that such a message begins doesn't age until the send times catch up.

### Too little delay
- **The worst delays can leave the figures looking perfect,** since a message that's too late has no delay, jitter or displacement. 400 that each came 1.5 s late were all too late and lost, while `reordered`, `overdue`, `max_jitter` and `max_delay` stayed zero. If `too_late` rises, widen the window before you size a buffer from those figures.
- **A run's first messages may be judged too kindly,** since a quicker one may not have come yet. The very first is always on time. Give little weight to the start of a run.
- **A lasting rise in transit is forgiven within two blocks.** A longer age and span keep it overdue for longer.
- **Delay that builds up slowly goes unseen,** since it looks just like drift. If each of 30,000 messages takes 80 microseconds longer than the last, the queue reaches 2.4 s and nothing is overdue. A longer age and span see more of it.
- **A sender with few messages in each age is judged too kindly,** since there are few to be the quickest, and a rise is forgiven after a few of them. Lengthen the age, if the drift allows.
- **A sender whose messages are over two ages apart is never overdue,** since each begins afresh. The same goes for the first message after such a pause. If no age suits both the sender and the clocks, correct the drift before you pass the times.

### Very large values
- **A count that overflowed would panic.** The counts have 64 bits, so that takes two billion of the largest jumps that any options allow. Make a new meter before then.
- **A difference between times stops at about 36,000 years,** as any Duration does. Keep the two clocks' origins closer than that.

## What's proved
The proofs hold for any options, any arrivals and any order of calls. They're about calls that return, so they don't rule out a panic. They show that the meter follows its rules, and not that it guesses rightly what the sender did.

The meter is proved to follow these rules:
- It follows those of [Losses](#losses), [Settling early](#settling-early), [Restarts](#restarts), [Jitter](#jitter), and [Delay and dropouts](#delay-and-dropouts), and counts each message as what `record` says that it was. Jitter follows the integer formula in RFC 3550's appendix A.8, in microseconds.
- The five sums under [Counts](#counts) hold in every total and every change, and a change is what that section says. `expected` grows by just as much as the ranges do, and a total's `pending` is the number of pending holes.
- `Meter.new` accepts just the [options](#options) that are allowed. `record` fails only for a number that's out of range, and then changes nothing.

These are proved too:
- No number is received twice in a run, or after it's settled, and the total `lost` never falls.
- A restart is still found if up to three other huge jumps, and nothing else, come between the jump and the number after it.
- If the old numbers carry on just where they stopped, as the very next arrival after a restart, that arrival loses nothing. If it's in order, it leaves no hole either. With more stale messages in between, there can be false losses.
- Jitter moves toward the latest change in transit, and never past it.
- Nothing that arrives later changes whether a message was overdue.
- A message is overdue only if another in its run was quicker by more than the deadline. It always is if the one that its run received just before it was that much quicker, unless it begins afresh. That exception never applies if it was sent at most an age after that one.
- With the default age and any span, no delay is above 18 ms in a run whose messages arrive in the order that they were sent, and whose transit rises by at most 100 parts per million of the time between any two. That holds however slowly they're sent, and through any pause.
- After `settle`, nothing is pending, no loss is open, and only a dropout that reaches the highest number is still open. A second call changes nothing. After `finish`, nothing is pending, held or open.

rules.stet, history.stet and baseline.stet have the exact words for one call, and proved.stet has laws that follow from them.

## What's only tested
- On whole streams, every field of every report matches a model that remembers every message.
- The meter finds just the losses and copies that a made-up link made, when its delays fit in the window. It also finds just the dropouts that a listener would hear on that link.
- It goes on measuring after a restart, on a link that swaps pairs or follows each message with copies.
- A replay of old messages adds no losses, if it's one unbroken stretch that [isn't too old](#too-few-sequence-numbers) and stops short of the window, and the live numbers then carry on where they stopped.
- If no message arrives behind its run's highest number, the totals after `finish` are the same however often the meter was settled.
- Two meters that differ only in `deadline`, `baseline_span` and `baseline_age` give the same outcomes, and the same counts apart from those of delay and dropouts.
- Jitter stays within a microsecond of the RFC's formula in real numbers.
- A meter's memory stays at a bit for each number in its window, or two with a deadline, with at most as much again in spare room. That's tested through gaps, strays, restarts, returns and settling, and with short and long spans and ages. The proofs only show that no bit is set beyond the window, and that at most four jumps are held.
- The two rates, the three means, the default options, the reason that's given for refused options, and the examples on this page are only tested too.
