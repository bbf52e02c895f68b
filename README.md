# linkmeter
Summarizes numbered arrivals as loss, duplication, reordering, jitter, loss bursts, overdue messages and dropouts, using a small window of bits and storing none of the messages.

Add it to a program with `stet add PATH/TO/THIS/FOLDER net/linkmeter`, and keep one meter for each sender:

```stet
import net/linkmeter { Meter }

fn main() {
  var meter = Meter.new()

  // Each message's sequence number, send time and arrival time.
  _ = meter.record(65_534, 0ms, 30ms)
  _ = meter.record(0, 40ms, 70ms)       // The number wraps, and 65,535 is pending.
  _ = meter.record(65_535, 20ms, 82ms)  // It fills its hole.
  _ = meter.record(3, 100ms, 130ms)     // 1 and 2 are pending.

  report = meter.report()
  Console.print("pending {report.total.pending}, reordered {report.change.reordered}")
  Console.print("jitter {report.jitter}")

  total = meter.finish().total
  Console.print("lost {total.lost} of {total.expected}, bursts {total.bursts}")
}
```
```
pending 2, reordered 1
jitter 3.875ms
lost 2 of 6, bursts 1
```

demo/main.stet meters a whole made-up call.

| Call | What it does |
|-|-|
| `Meter.new(options)` | Makes a meter, or fails with `InvalidOptions`. You can leave the options out. |
| `record(sequence, sent, arrived)` | Counts a message, and returns `:in_order`, `:reordered`, `:duplicate`, `:too_late` or `:restarted` with its extended number, or `:held` for a huge jump. It fails with `SequenceOutOfRange` unless `0 <= sequence < modulus`. |
| `report()` | Returns the `total`, the `change` since the last report, and the current `jitter`. |
| `totals()` | Returns the totals without starting a new report. |
| `settle()` | Makes the pending holes lost without ending the stream, and returns how many there were. |
| `finish()` | Ends the stream, settles the pending holes as lost, and returns the last report. If you use the meter afterward, only a copy was finished, and the compiler warns. |

The two times are Durations since any fixed origins, such as a media timestamp and `Clock.monotonic() - started`. The clocks needn't agree, but unwrap a timestamp that wraps before you pass it.

## What a report has
`total` and `change` are both `Counts`, and counts.stet describes each field.

| About | Fields and methods |
|-|-|
| Numbers | `expected` = `received` + `pending` + `lost`, and `loss_rate()` |
| Messages | `arrivals` = `received` + `duplicates` + `too_late` + `strays` + `held`, and `restarts` |
| Reordering | `reordered`, `displacement_sum`, `max_displacement`, `mean_displacement()` |
| Losses | `lost` = `single_losses` + `burst_losses` + `open_losses`, and `bursts`, `max_burst`, `mean_burst()` |
| Jitter, as in RFC 3550 | `max_jitter` |
| Delay | `received` = `on_time` + `overdue`, and `max_delay` |
| Dropouts | `lost` + `overdue` = `dropout_misses` + `open_misses`, and `dropouts`, `max_dropout`, `mean_dropout()`, `miss_rate()` |

In a `change`, `pending`, `held`, `open_losses` and `open_misses` can be negative, and each `max_` field is the largest since the last report, or zero. Only higher numbers move the window, so holes stay pending while the sender is silent, unless you settle them.

**A change's `loss_rate()` and `miss_rate()` aren't the rates for that stretch of time.** A hole is lost up to a window later than its neighbors are received, so they can be in different reports. Record 0 to 999 without 990, report, settle and report again: both rates are 1 in the second change, and 0.001 in the total. So for an alarm, use the total's rates, or add up changes until they have many windows of messages. If it's time to settle, do that before you report.

## Settling
With the default window, a sensor that sends once a second shows its losses about a minute late, and a call that's on hold doesn't show its last ones until it resumes. `settle` shows them now:

```stet
import net/linkmeter { Meter }

fn main() {
  var meter = Meter.new()
  _ = meter.record(0, 0s, 30ms)
  _ = meter.record(3, 3s, 3_030ms)  // 1 and 2 are pending.

  // Half a second later, they still haven't come.
  holes = meter.settle()
  total = meter.totals()
  Console.print("settled {holes}, pending {total.pending}, lost {total.lost}, bursts {total.bursts}")
}
```
```
settled 2, pending 0, lost 2, bursts 1
```

Call it when the highest number hasn't risen for longer than the worst lateness that you expect, and before `report` if that report should show the losses. Don't call it on a fixed timer while messages are flowing. It settles even a hole that opened a moment ago, so a message that was only overtaken would count as lost.
- Every pending hole becomes lost, just as if it had left the window. If its message comes after all, it's too late, and the number stays lost.
- Every single loss and burst is counted, whole, and so is every dropout that has an on-time number after it. A dropout that reaches the highest number stays open, since it may go on.
- That run's range no longer grows downward, even if the call returned zero, so a message from below it is too late. A later run starts free of this.
- A copy of a received number in the window is still a duplicate, and a hole that opens later can still be filled by a reordered message.
- It isn't an arrival, and doesn't start a new report or end the run. Extended numbers, held jumps, the mark, jitter and the baseline are kept. Before the first message it does nothing.

Messages that were dropped above the highest number aren't holes yet, so settling can't show them.

## Options
| Option | Default | Meaning |
|-|-|-|
| `modulus` | 65,536 | Where sequence numbers wrap, up to 2^32. Pass the low 32 bits of a wider number. |
| `window` | 64 | How many numbers are tracked, counting the highest. A hole that leaves it is lost. |
| `max_behind` | 100 | A number that's further behind the highest is a huge jump. It has to be at least `window`. |
| `max_ahead` | 3,000 | A number that's further ahead is a huge jump. |
| `deadline` | none | A received message whose delay is more than this is overdue. It can be zero, but not negative. |
| `baseline_span` | 500 | The most received messages in each block that delay is measured from. It has to be at least 1. |
| `baseline_age` | 1 minute | A message that's sent more than this after its block's first begins another block. It has to be more than zero. |

A huge jump is taken for a restart if the number after it follows, and otherwise for a stray. So set `max_behind` above the worst lateness that you expect, and `max_ahead` above the longest outage. Their sum has to be less than `modulus`, so for an 8-bit number you might write `Options { modulus: 256, window: 32, max_behind: 64, max_ahead: 127 }`.

**With few sequence numbers, an old one can look new, and a long outage can look like copies.** No options cure that, so use wider numbers if you can, or drop stale messages by their send times before you record them.
- A replay has to begin less than `modulus - max_ahead` behind the highest number, or `modulus - max_behind` if that's smaller. So it can be 62,535 numbers old with the defaults, but only 128 with those 8-bit options, which is about 2.5 s at 50 messages a second. An older one can look new, and what it seems to skip is lost. With those options, 0 to 999, copies of 850 and 851, and then 1000 to 1499 give 106 lost and a restart.
- An outage of `modulus - max_behind - 1` messages or more wraps around, which is 191 with those options. The numbers after it can read as copies or as too late, and whole laps aren't counted. 0 to 999 and then 1200 to 1499 give no loss and no restart, but 32 duplicates and 24 too late.

## Overdue messages and dropouts
A message that misses its turn to be played is as bad as a lost one. To count those, set `deadline` to the length of your playout buffer:

```stet
import net/linkmeter { Meter, Options }

fn main() {
  var meter = Meter.new(Options { deadline: 80ms })
  _ = meter.record(0, 0ms, 30ms)    // The quickest takes 30 ms.
  _ = meter.record(4, 80ms, 110ms)
  _ = meter.record(1, 20ms, 130ms)  // This takes 80 ms longer, and is just on time.
  _ = meter.record(2, 40ms, 151ms)  // This is overdue, and 3 never comes.

  total = meter.finish().total
  Console.print("overdue {total.overdue}, lost {total.lost}, max delay {total.max_delay}")
  Console.print("dropouts {total.dropouts}, longest {total.max_dropout}")
}
```
```
overdue 1, lost 1, max delay 81ms
dropouts 1, longest 2
```

The clocks may disagree and drift, so delay is measured from the quickest recent message. A message's *transit* is its arrival time less its send time. Each run's received messages are taken in blocks, in the order that they arrive. Each one's send time is compared with that of the first message in the current block, even if that block is full:
1. If it's more than twice `baseline_age` later, the message begins the blocks *afresh*. It has no previous block, so its delay is zero. That doesn't end the run or a dropout.
2. Otherwise, if it's more than `baseline_age` later, or the block has `baseline_span` messages, it begins the next block.
3. Otherwise it joins the block, however much earlier it was sent.

A message's *delay* is its transit less the least in the block before, and in its own block up to and including itself.
- A message is *overdue* if its delay is more than the deadline, and otherwise *on time*. With no deadline, all are on time.
- An overdue message is still received. It fills its hole, may be reordered, and moves jitter.
- Duplicates, strays and messages that are too late have no delay, are in no block and end none. Nor does an arrival time end a block.
- A restart or a return begins the blocks afresh. A held jump counts once it's confirmed, as its run's first message, with its first copy's times.

A number is *missed* if it's lost or was received overdue, and `miss_rate()` is (`lost` + `overdue`) / (`lost` + `received`). A *dropout* is a whole stretch of one or more missed numbers in a run. It's counted when the on-time number after it leaves the window or is settled, or its run ends. Until then its numbers are in `open_misses`. Single losses and bursts count only lost numbers.

These are the limits:
- A run's first messages may be judged too kindly, since a quicker one may not have come yet. The very first is always on time.
- A lasting rise in transit is forgiven within two blocks.
- One send time that's too far in the future makes a long false dropout. That message seems to be the quickest, so the rest of its block and all of the next can be overdue. With an 80 ms deadline and a message every 20 ms, one that was a second ahead gave 999. The age is little help, since a block that it begins doesn't age until the send times catch up. If a send time can't be right, pass your best estimate in its place. A smaller `baseline_span` shortens the dropout, but forgives a real rise sooner too.
- A number that's too late stays lost, even if it met the deadline. So make `window` cover your playout buffer, and wait at least that long before you settle.

### Choosing the age
Times alone can't tell drift from a queue that grows slowly, so the age decides how much of both is forgiven. Make it several times the sender's interval, and otherwise as long as your clocks allow. With an 80 ms deadline and clocks within 100 parts per million, the default suits anything from audio to a message every ten seconds.
- **The drift over three ages has to be well under the deadline,** since that much can count as delay. At 100 parts per million, it's 18 ms with the default age, and 180 ms with an age of ten minutes. For worse clocks or a tighter deadline, shorten the age.
- **Delay that builds up slowly goes unseen.** If each of 30,000 messages, 20 ms apart, takes 80 microseconds longer than the last, the queue reaches 2.4 s and an 80 ms deadline finds nothing. A longer age and span see more of it.
- **A sender with few messages in each age is judged too kindly,** since there are few to be the quickest, and a rise in transit is forgiven after a few of them. Lengthen the age, if the drift allows.
- **A sender whose messages are over two ages apart is never overdue,** since each begins afresh. The same goes for the first message after such a pause. If no age suits both the sender and the clocks, correct the drift before you pass the times.

## Restarts and returns
A meter holds up to four different huge jumps, and `held` counts them. The first of these that fits decides an arrival:
1. The number after any held jump confirms that jump, even if that number is itself held. That's a restart, and the other held jumps become strays.
2. A repeat of a held jump is a duplicate. The jump keeps its first copy's times, and its place in line.
3. Another huge jump is held. If four were held already, the oldest becomes a stray.
4. Anything else makes every held jump a stray, as `finish` does, and is then counted as usual, or as a return.

Stale messages from beyond `max_behind`, such as retransmissions, can look like a restart. So a restart leaves a *mark* where the ended run stopped: the first number above the new run's highest that has the same sequence number as the ended run's highest. A later restart replaces it.

An arrival is a *return* if it isn't a huge jump, is more than `window` ahead of the highest number, and is at most `window` from the mark, on either side. It needs no confirmation. It ends the current run, whose pending holes become lost, and begins one with no mark, as a meter's first message does. It's `:in_order`, with its sequence number as its extended number, and the numbers that it skips aren't counted. It isn't a restart, and the earlier restart stays counted.

Numbers alone can't always tell what happened, so distrust the losses around a `restarts` that you didn't expect:
- A real outage that ends near the mark is hidden.
- A step back up that isn't a return still counts as loss, unless it's a huge jump.
- A return's run can grow downward, so a copy from just below it makes false losses of numbers that an earlier run received. With 0 to 4999, copies of 2100 and 2101, 5000, and a copy of 4990, nine are lost. That's fewer than `window` for each return.
- Stale messages can still count as a restart, and are then received a second time.
- A stray's number can later be lost.
- A restart goes unconfirmed if each jump becomes a stray before the number after it arrives, as when a link reverses every three messages. Then `strays` keeps rising and `received` doesn't.

**A reboot within `max_behind` of the highest number isn't seen,** and `restarts` stays as it was. Until they pass that number, its messages read as copies or as too late, which hides their losses. Then the step in the sender's clock is charged to the link, as jitter and delay. With an 80 ms deadline, a sender that went back to 0 after 90 messages, and set its clock back by 10 s, gave 910 overdue on a perfect link. If you can tell a reboot some other way, such as by a session id, finish the meter and make a new one. Otherwise have the sender begin at a random number, as RTP does. That's usually a huge jump, though about one in twenty isn't with the default options.

## Speed
A message takes constant time, plus a step for each number that it skips, up to the size of the window. A restart, a return, `settle` or `finish` takes at most a step for each number in the window, and none for those that are settled already. With the defaults, bench/main.stet measured about 23 ns for a message in order, and about 230 ns after the widest gap.

## What's proved
These hold for any options, any arrivals and any order of calls. They use three words:
- A *run* lasts from the first message, a restart or a return until the next restart, return or `finish`.
- A number is *missing* if it's between the lowest and highest that its run received, and wasn't received itself.
- A number is *settled* once it leaves the window. `settle` and the end of a run settle every number up to the highest.

The proofs show that the meter follows its rules, and not that it guesses rightly what the sender did. A number can be lost even though its message came too late, as a stray or in another run. A restart may be only stale messages, and may hide a real outage. See [Restarts and returns](#restarts-and-returns).

**Counts and reports**
- The five sums under [What a report has](#what-a-report-has) hold in every total and every change.
- `expected` grows by just as much as the observed range. The total `pending` is how many missing numbers aren't yet settled.
- Each message is counted as what `record` says that it was.
- A report's change is its total less the last report's total. But a `max_` field is the largest since that report in a change, and the largest of all in a total.

**Late messages and losses**
- A message for a pending hole fills it and counts as reordered. Its displacement is how far it's behind the highest number, and no other message has one.
- No number is received twice in a run, or after it's settled. A copy of a received number in the window is a duplicate. Any other message for a settled number is too late, unless it's a huge jump or confirms one.
- A number becomes lost exactly when it's settled while missing. The total `lost` never falls.
- A loss whose neighbors were both received is a single loss, and a longer gap is one burst of its full length. Either is in `open_losses` until the number after it is settled.

**Restarts and returns**
- Held jumps, strays, the mark and returns follow the rules in [Restarts and returns](#restarts-and-returns).
- A restart happens exactly when the number after a held jump arrives. It's still found if up to three other huge jumps, and nothing else, come between the two.
- Neither a restart nor a return counts the numbers that it skips. Only the ended run's pending holes become lost.
- If the old numbers carry on just where they stopped, as the very next arrival after a restart, that arrival loses nothing. If it's in order, it leaves no hole either. With more stale messages in between, there can be false losses.

**Jitter**
- Jitter follows the integer formula in RFC 3550's appendix A.8, in microseconds. Only a received message moves it: toward the latest change in transit time, and never past it.
- The estimate carries over a restart or a return, and no message is compared with one from another run. A confirmed jump has its first copy's times.

**Overdue messages and dropouts**
- A received message's delay follows [the rules above](#overdue-messages-and-dropouts), and it's overdue exactly when that's more than the deadline. Nothing later changes that. Other messages have no delay, and affect no other's.
- A message is overdue only if another in its run was quicker by more than the deadline. It always is if the one that its run received just before it was that much quicker, unless it begins afresh. That exception never applies if it was sent at most an age after that one.
- With the default age and any span, no delay is above 18 ms in a run whose messages arrive in the order that they were sent, and whose transit rises by at most 100 parts per million of the time between any two. That holds however slowly they're sent, and through any pause.
- Each whole stretch of missed numbers in a run is one dropout of its full length. It's counted when the number after it is settled, or the run ends. After `finish`, no miss is open.

**Settling**
- `settle` makes just the pending holes lost, and returns how many there were. Then nothing is pending, no loss is open, and only a dropout that reaches the highest number is still open. A second call changes nothing.
- It changes no count but `pending` and those of losses and dropouts, and starts no report. It keeps the extended numbers, held jumps, the mark, jitter and the baseline.
- That run's range no longer grows downward. A later run starts free of this.

**What's refused**
- `Meter.new` accepts just the options where `1 <= window <= max_behind`, `max_ahead >= 1`, `max_behind + max_ahead < modulus <= 2^32`, `baseline_span >= 1`, `baseline_age > 0s`, and any deadline is at least zero.
- `record` fails only for a number that's out of range, and then changes nothing.

rules.stet, history.stet and baseline.stet have the exact words for one call, and proved.stet has laws that follow from them.

## What's only tested
- Whole streams, in which every field of every report is compared with a model that remembers every message.
- That the meter finds just the losses and copies that a made-up link made, when its delays fit in the window.
- That a replay of old messages adds no losses, if it's one unbroken stretch that's no older than [Options](#options) allows and stops short of the window, and the live numbers then carry on where they stopped.
- That if no message arrives behind its run's highest number, the totals after `finish` are the same however often the meter was settled.
- That it goes on measuring after a restart, on a link that swaps pairs or follows each message with copies.
- That it finds just the dropouts that a listener would hear on a made-up link.
- That two meters which differ only in `deadline`, `baseline_span` and `baseline_age` give the same outcomes, and the same counts apart from those of delay and dropouts. The other rules are proved for any deadline, span and age, but no proof compares two meters.
- `loss_rate()`, `miss_rate()`, the three means, the default options, and which reason is given for options that are refused.
- That jitter stays within a microsecond of the RFC's formula in real numbers.
- That a meter's memory stays at a bit for each number in its window, or two with a deadline, through gaps, strays, restarts, returns and settling, and whatever `baseline_span` and `baseline_age` are, with at most as much again in spare room. The proofs only show that no bit is set beyond the window, and that at most four jumps are held.

## What's checked at run time
The proofs are about calls that return, and don't rule out a panic. Overflow would panic. The counts have 64 bits, which takes two billion of the largest jumps that any options allow. A difference between times doesn't overflow, but stops at about 36,000 years, as any Duration does.
