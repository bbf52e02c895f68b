# Reviews

## 2027-01-07, at fb1912a
**No bug found.**

### What I tried
- Called the package from another program, and compared four million calls with a separate model of the spec, the tickets and NOTES.md: every outcome, every field of every report, and the rates and means. The streams mixed `settle` and `report` with numbers at the edges of the window, the jump limits, the mark and the wrap. They had moduli from 3 to 2^32, ties with the deadline, and the longest Durations. The two differed only in whether a confirmed jump adds the old estimate of jitter to its report's `max_jitter`. The meter doesn't add it, which is a fair reading.
- Streams with a known answer: replays, outages, restarts, two paths and wrong timestamps. Those that gave a misleading answer are below.
- The same traffic with windows from 64 to 2^24. Recording and repeated settling barely slow down. A restart costs the whole window even for a run of two messages, as README.md allows: about 5 ms at 2^20, and 60 ms at 2^24. The first `settle` at the largest window took 14 s.
- Extreme options and sequence numbers, README.md's examples, meters kept in a Map, and using a meter after `finish`.

### For the owner to decide
Each of these follows a written rule, but could mislead a user. The options are the defaults, and the totals are after `finish`.

1. **Old or wrong numbers can still make thousands of false losses.** In each row, every number arrived unless the row says otherwise.

   | Arrivals | Really lost | `lost` |
   |-|-|-|
   | 0 to 4999, copies of 2100, 2101, 4000 and 4001, then 5000 to 5999 | 0 | 1,898 |
   | 0 to 4999, copies of 3100, 3101, 2500 and 2501, then 5000 to 5999 | 0 | 2,498 |
   | 0 to 4999, copies of 2100, 2101 and 4900, then 5000 to 5999 | 0 | 2,798 |
   | 0 to 4999, copies of 2100 and 2101, then 5064 to 5999 | 64 | 2,962 |
   | 0 to 4999, copies of 4800 to 4949, then 5000 to 5999 | 0 | 50 |
   | 0 to 4999, copies of 2100 and 2101, 5000, a copy of 4937, then 5001 to 5999 | 0 | 62 |
   | 0 to 999 without 900, a real restart with 0 and 1, the old 900, then 2 to 1999 | 0 | 899 |
   | 0 to 99, one wrong 2100, then 100 to 2999 | 0 | 2,000 |
   | 63000 to 64000, then a real restart with 0 to 99 | 0 | 1,535 |

   The first three are what selective retransmission looks like. The last has `restarts` 0, so README.md's advice to distrust the losses around a restart doesn't catch it.
2. **The worst outages show no loss.** 0 to 99 and then 3100 to 3199 gives `lost` 0 and one restart, while an outage that's one shorter gives 2,999. After a real restart, an outage that ends near the mark leaves no trace: 0 to 2999, 0 to 499 and then 3000 to 3999 gives `lost` 0, where 2,500 were.
3. **The meter can stop measuring while `lost` stays 0.** 0 to 99 and then every other number from 4000 to 5998 gives 100 received and 1,000 strays. A link that reverses every three messages after a restart does the same.
4. **One wrong timestamp makes a long false dropout.** With a deadline of 80 ms, send 0 to 2999 with a steady transit, but stamp 500 as sent a second later than it was. That gives 999 overdue and one dropout of 999, which is 20 s of audio that played well. README.md's limits don't mention it. In the other direction, a lasting rise of 500 ms from number 500 on makes only 500 of the 4,500 slow messages overdue.
5. **A second path that lags by more than `max_behind` doubles `received`.** Send 0 to 4999 in pairs, each followed by a copy of the pair from 150 before. That gives 9,850 received, no duplicates and 2,425 restarts.
6. **A message for a settled hole stays lost.** After 0, 2 and `settle`, 1 is too late. The ticket can also be read as making it reordered. This is the open question in NOTES.md, and I'd keep the answer, since the other takes back a loss.

## 2027-01-07, at 3465856
**No bug found.** This looks where the review above didn't, mostly at streams with real times.

### What I tried
- Every stream of up to five messages, each on time or slow and with or without a `settle` after it, for all 70 valid settings with a modulus from 3 to 7. That's 829 million streams. NOTES.md's rules 10 and 12, which aren't proved, always held. Reports never changed the totals, and the rates stayed from 0 to 1.
- 300 timed links with bursty loss, copies, reordering and silences, settled just when README.md advises. They gave the true losses and copies, and the same totals as a meter that was never settled and had other clock origins and another first number.
- Drifting clocks, a call on hold, slow queues, changes of route, early reboots and 8-bit numbers. Those that gave a misleading answer are below.
- One stream of 4.4 billion numbers, through a 32-bit wrap, and eight tasks that record and report on one meter. The counts were right.
- The same random traffic through a caller built natively, with `--dev`, for JavaScript and for Python. The answers were identical. `stet release` passes.
- `report` and `totals` after every message, with windows up to 2^28 and the least and greatest span. The time barely changes. The benchmark gave 20 ns in order and 132 ns for the widest gaps, so README.md's figures are fair.

### For the owner to decide
These carry on from the six above. Each follows a written rule, but 7 and 11 also go against a sentence under README.md's "What's only tested", which says more than its test shows. The deadline is 80 ms, the other options are the defaults, and the totals are after `finish`. Messages are 20 ms apart unless it says otherwise.

7. **Ordinary clock drift makes a perfect link overdue if its sender is slow or pauses.** README.md says that "clocks which drift slowly make nothing overdue", but that's tested only at 50 messages a second. A block is a number of messages, so it can last any length of time. In each row nothing is lost, and the real transit is steady.

   | Sender | Receiver's clock gains | `overdue` |
   |-|-|-|
   | Once a second for a day | 100 ppm, as in the test | 34,128 of 86,400, in 172 dropouts |
   | Every 10 s for a day | 20 ppm | 8,239 of 8,640, in one dropout |
   | 0 to 999, on hold for 15 minutes, then 1000 to 2999 | 100 ppm | 500 of 3,000, in one dropout |

   The last ticket names both a sensor and a call on hold as uses. A span of 100 cures the first row, but README.md doesn't say how to choose one. I'd have it say that the drift over two blocks, pauses included, has to be well under the deadline. This is the one that I'd act on first.
8. **Real delay can go unseen.** With 0 to 4999, and then 5000 to 5399 each 200 ms slower, 400 are overdue. Put copies of 2100 and 2101 before 5000, and none is, and `max_delay` is zero. The copies themselves count as on time, though they're 58 s old. Also, if each of 30,000 messages takes 80 microseconds longer than the last, the queue reaches 2.4 s and nothing is overdue.
9. **An early reboot isn't seen as a restart, so the step in the sender's clock is charged to the link.** Send 0 to 89, and then, 10 s after the first began, 0 to 1999 with the sender's clock reset. That gives `restarts` 0, 910 overdue in one dropout, and `max_jitter` 625 ms, on a perfect link. A sensor that starts from 0 each time that it wakes fares worse. Send 0 to 49 a hundred times, dropping ten from each round but the first: `received` is 50, `duplicates` 3,960 and `lost` 0, where 990 were. NOTES.md has the rule, but README.md's limits don't.
10. **The worst delays leave the figures for delay looking perfect.** Send 0 to 4999, with 5, 15, 25 and so on up to 3995 each 1.5 s late. Those 400 are too late and lost, and `reordered`, `max_displacement`, `max_jitter` and `max_delay` are all zero. So a user can't size the window or the playout buffer from them, and `too_late` is the only hint.
11. **README.md's 8-bit options misread a replay or an outage of a few seconds.** With those, 0 to 999, copies of 850 and 851, and then 1000 to 1499, all wrapped, gives `lost` 106 where none was. README.md says that such a replay adds no losses, and leaves out that its test stops at the age where an old number looks new. An outage of 200 gives no loss and no restart, but 32 duplicates and 24 too late.
12. **A change's `loss_rate()` isn't the rate for that stretch of time.** A hole is lost up to a window after its neighbors were received. Send 0 to 999 without 990, report, settle and report again: the second change's rate is 1, on a link that lost one in a thousand. An alarm on that rate would fire when a call goes on hold.
