import linkmeter { Counts, Meter, Report }
import ./helpers { deliver, meter_after }

test "the first report's change is its total" {
  var meter = meter_after([0, 3, 1, 1])
  report = meter.report()
  expect report.change == report.total and report.total.arrivals == 4
}

test "a report with nothing new has the same totals and no change" {
  var meter = meter_after([0, 3, 1, 1])
  first = meter.report()
  expect meter.report() == Report { ..first, change: Counts {} }
}

test "looking at the totals doesn't use up the change" {
  var meter = meter_after([0, 1])
  expect meter.totals().received == 2
  expect meter.report().change.received == 2
}

test "a change has its own largest displacement, and pending can fall" {
  var meter = meter_after([0, 4, 1])
  _ = meter.report()
  _ = deliver(edit meter, 3)
  report = meter.report()
  expect report.change is Counts { expected: 0, received: 1, pending: -1, max_displacement: 1, .. }
  expect report.total is Counts { expected: 5, received: 4, pending: 1, max_displacement: 3, .. }
}

test "finishing settles the pending holes" {
  var meter = meter_after([0, 2, 4])
  _ = meter.report()
  report = meter.finish()
  expect report.total is Counts { expected: 5, received: 3, pending: 0, lost: 2, .. }
  expect report.change is Counts { expected: 0, received: 0, pending: -2, lost: 2, .. }
}

expect Meter.new().finish().total == Counts {}
