# Notes

## Open questions about the spec
None.

## Rules that must always hold
1. Every number in the observed range is exactly one of received, pending or lost. Every message is exactly one of received, a duplicate, too late, a stray or held.
2. A late message inside the window fills its hole and counts as reordered, unless `settle` has made that hole lost. A message for a settled hole is too late, and its number stays lost. No number is received twice in a run.
3. A number isn't called lost until it leaves the window, its run ends or `settle` is called, and a loss is never taken back.
4. A restart is counted exactly when the number after a held jump arrives. Neither a restart nor a return counts the numbers that it skips as lost.
5. The changes in all the reports add up to the totals, so nothing is reported twice or missed.
6. Every lost number is a single loss, in one burst, or in the stretch of losses that hasn't ended yet.
7. The meter's memory doesn't grow with the traffic, `baseline_span` or `baseline_age`.
8. Every received message is exactly one of on time or overdue, and nothing that arrives later changes which.
9. Every missed number, which is one that's lost or was received overdue, is in exactly one counted dropout or is still open, in every total and every change.
10. `deadline`, `baseline_span` and `baseline_age` change no outcome, and no count but those of delay and dropouts.
11. Just after `settle`, nothing is pending and no loss is open, and a second call changes nothing.
12. If no message arrives behind its run's highest number, the totals after `finish` are the same however often the meter was settled.
13. With the default `baseline_age`, clocks within 100 parts per million never give an in-order, steady link a delay above 18 ms, however slowly it sends or long it pauses.

## Other rules
- A jump is huge if it's more than `max_ahead` ahead or `max_behind` behind, by default 3,000 and 100. So an outage of 3,000 messages or more reads as a restart and not as loss.
- A smaller jump is believed at once. If it's ahead and isn't a return, what it skips is missing, even if it was a restart or one wrong number. If it's a restart that's behind, its messages read as late or as duplicates until they pass the old highest number.
- A message from behind the window is too late, and its number stays lost.
- `settle` counts every single loss and burst, and every dropout that has an on-time number after it. A dropout that reaches the highest number stays open.
- `settle` isn't an arrival, and ends neither a report nor a run. Extended numbers, held jumps, the mark, jitter and the baseline are kept, and a copy of a received number in the window is still a duplicate.
- A meter can be copied. Using one after `finish` gets a warning from the compiler, and not an error.
- A burst is counted whole, in the report during which it ends, even if some of its losses were in earlier reports.
- A restart settles the old run's pending holes as lost. A straggler from that run is then judged against the new one, and is usually a stray. If it's a return, the restarted sender's next messages can count as a second restart.
- Jitter is taken over received messages only, in the order that they arrive. The estimate carries over a restart, but the step in the sender's clock is left out.
- The range can grow downward: a message inside the window that's below the first one received counts as reordered, and the numbers between become pending. Once `settle` has been called in a run, even if it returned zero, such a message is too late. A later run starts free of that.
- A return's run can grow downward like any other, even over numbers that an earlier run received. Those that don't arrive again are lost.
- A message that's behind the window and below the whole range is too late, and doesn't grow the range. So its number is neither expected nor lost.
- Extended numbers start again at a restart, from the jump's sequence number.
- A return leaves the estimate of jitter as it was. It's a received message, so that estimate counts toward its report's `max_jitter`.
