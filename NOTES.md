# Notes
README.md explains the words that are used here.

## Rules that must always hold
1. Every number in the observed range is exactly one of received, pending or lost. Every message is exactly one of received, a duplicate, too late, a stray or held.
2. A late message for a pending hole fills it and counts as reordered. No number is received twice in a run.
3. A hole isn't lost until it leaves the window, its run ends or `settle` is called. A loss is never taken back, so a message for a settled hole is too late.
4. A restart is counted exactly when the number after a held jump arrives. Neither a restart nor a return counts the numbers that it skips as lost.
5. The changes in all the reports add up to the totals, so nothing is reported twice or missed.
6. Every lost number is a single loss, in one burst, or in the stretch of losses that hasn't ended yet.
7. The meter's memory doesn't grow with the traffic, `baseline_span` or `baseline_age`.
8. Every received message is exactly one of on time or overdue, and nothing that arrives later changes which.
9. Every missed number, which is one that's lost or was received overdue, is in exactly one counted dropout or is still open, in every total and every change.
10. `deadline`, `baseline_span` and `baseline_age` change no outcome, and no count but those of delay and dropouts.
11. Just after `settle`, nothing is pending and no loss is open, and a second call changes nothing.
12. If no message arrives behind its run's highest number, the totals after `finish` are the same however often the meter was settled.
13. With the default `baseline_age`, clocks within 100 parts per million never give an in-order, steady link a delay above 18 ms, however slowly it sends or long it pauses.

## Other rules
- A meter can be copied, and nothing that's done to one copy affects the other.
- A message that's too late and below the whole range doesn't grow the range, so its number is neither expected nor lost.
- A return is a received message, so the estimate of jitter that it carries over counts toward its report's `max_jitter`.
