# Reviews

## 2027-01-07, at fb1912a
**No bug found.**

### What I tried
- Called the package from another program, and compared four million calls with a separate model of the spec, the tickets and NOTES.md: every outcome, every field of every report, and the rates and means. The streams mixed `settle` and `report` with numbers at the edges of the window, the jump limits, the mark and the wrap. They had moduli from 3 to 2^32, ties with the deadline, and the longest Durations. The two differed only in whether a confirmed jump adds the old estimate of jitter to its report's `max_jitter`. The meter doesn't add it, which is a fair reading.
- Streams with a known answer: replays, outages, restarts, two paths and wrong timestamps. Those that gave a misleading answer are below.
- The same traffic with windows from 64 to 2^24. Recording and repeated settling barely slow down. A restart costs the whole window even for a run of two messages, as README.md allows: about 5 ms at 2^20, and 60 ms at 2^24. The first `settle` at the largest window took 14 s.
- Extreme options and sequence numbers, README.md's examples, meters kept in a Map, and using a meter after `finish`.

### For the owner to decide
Each of these follows a written rule, but could mislead a user. The options are the defaults, and the totals are after `finish`.

1. **Old or wrong numbers can still make thousands of false losses.** In each row, every number arrived unless the row says otherwise.

   | Arrivals | Really lost | `lost` |
   |-|-|-|
   | 0 to 4999, copies of 2100, 2101, 4000 and 4001, then 5000 to 5999 | 0 | 1,898 |
   | 0 to 4999, copies of 3100, 3101, 2500 and 2501, then 5000 to 5999 | 0 | 2,498 |
   | 0 to 4999, copies of 2100, 2101 and 4900, then 5000 to 5999 | 0 | 2,798 |
   | 0 to 4999, copies of 2100 and 2101, then 5064 to 5999 | 64 | 2,962 |
   | 0 to 4999, copies of 4800 to 4949, then 5000 to 5999 | 0 | 50 |
   | 0 to 4999, copies of 2100 and 2101, 5000, a copy of 4937, then 5001 to 5999 | 0 | 62 |
   | 0 to 999 without 900, a real restart with 0 and 1, the old 900, then 2 to 1999 | 0 | 899 |
   | 0 to 99, one wrong 2100, then 100 to 2999 | 0 | 2,000 |
   | 63000 to 64000, then a real restart with 0 to 99 | 0 | 1,535 |

   The first three are what selective retransmission looks like. The last has `restarts` 0, so README.md's advice to distrust the losses around a restart doesn't catch it.
2. **The worst outages show no loss.** 0 to 99 and then 3100 to 3199 gives `lost` 0 and one restart, while an outage that's one shorter gives 2,999. After a real restart, an outage that ends near the mark leaves no trace: 0 to 2999, 0 to 499 and then 3000 to 3999 gives `lost` 0, where 2,500 were.
3. **The meter can stop measuring while `lost` stays 0.** 0 to 99 and then every other number from 4000 to 5998 gives 100 received and 1,000 strays. A link that reverses every three messages after a restart does the same.
4. **One wrong timestamp makes a long false dropout.** With a deadline of 80 ms, send 0 to 2999 with a steady transit, but stamp 500 as sent a second later than it was. That gives 999 overdue and one dropout of 999, which is 20 s of audio that played well. README.md's limits don't mention it. In the other direction, a lasting rise of 500 ms from number 500 on makes only 500 of the 4,500 slow messages overdue.
5. **A second path that lags by more than `max_behind` doubles `received`.** Send 0 to 4999 in pairs, each followed by a copy of the pair from 150 before. That gives 9,850 received, no duplicates and 2,425 restarts.
6. **A message for a settled hole stays lost.** After 0, 2 and `settle`, 1 is too late. The ticket can also be read as making it reordered. This is the open question in NOTES.md, and I'd keep the answer, since the other takes back a loss.
