import linkmeter { Counts }
import ./helpers { deliver, meter_after }

test "losses are told apart as single or in bursts" {
  total = meter_after([0, 2, 5, 6, 8, 13]).finish().total
  expect total is Counts { lost: 8, single_losses: 2, bursts: 2, burst_losses: 6, max_burst: 4, .. }
  expect total.open_losses == 0 and total.mean_burst() == 3.0
}

test "a late arrival splits what would have been a burst" {
  total = meter_after([0, 4, 2]).finish().total
  expect total is Counts { single_losses: 2, bursts: 0, max_burst: 0, .. }
  expect total.mean_burst() is none
}

test "a burst that's wider than the window is one burst" {
  expect meter_after([0, 20]).finish().total is Counts { bursts: 1, max_burst: 19, .. }
}

test "a report in the middle of a burst doesn't cut it in two" {
  var meter = meter_after([0, 4, 5])
  expect meter.report().change is Counts { lost: 1, open_losses: 1, single_losses: 0, .. }
  _ = deliver(edit meter, 6)
  _ = deliver(edit meter, 7)
  _ = deliver(edit meter, 8)
  expect meter.report().change is Counts { lost: 2, open_losses: -1, bursts: 1, max_burst: 3, .. }
}
