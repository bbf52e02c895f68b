// After stale messages have been taken for a restart, the live numbers carry on.

import linkmeter { Counts, Options }
import ./helpers { deliver, meter_after, numbers }

test "two stale copies don't make the numbers that were already received lost" {
  var meter = meter_after(numbers(0, 5_000) + [2_100, 2_101], Options {})
  for number in 5_000..6_000 { expect deliver(edit meter, number) == :in_order(number) }
  expect meter.finish().total
    is Counts { expected: 6_002, received: 6_002, lost: 0, restarts: 1, .. }
}
