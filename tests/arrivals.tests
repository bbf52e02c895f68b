import linkmeter { Counts, Meter, SequenceOutOfRange }
import ./helpers { deliver, meter_after, small }

test "a meter that's given no options tracks 64 numbers" {
  var meter = Meter.new()
  _ = deliver(edit meter, 0)
  _ = deliver(edit meter, 65)
  expect deliver(edit meter, 1) == :too_late(1)
  expect deliver(edit meter, 2) == :reordered(2)
}

test "a meter that has seen nothing has no rates" {
  totals = Meter.new().totals()
  expect totals == Counts {}
  expect totals.loss_rate() is none and totals.mean_displacement() is none
}

test "numbers are extended across the wrap" {
  var meter = meter_after([254, 255])
  expect deliver(edit meter, 1) == :in_order(257)
  expect deliver(edit meter, 0) == :reordered(256)
  expect deliver(edit meter, 255) == :duplicate(255)
}

test "a hole is pending until it leaves the window" {
  var meter = meter_after([0, 2, 3, 4])
  expect meter.totals() == Counts { expected: 5, received: 4, pending: 1, arrivals: 4, on_time: 4 }
  _ = deliver(edit meter, 5)
  expect meter.totals() is Counts { expected: 6, received: 5, pending: 0, lost: 1, .. }
  expect meter.totals().loss_rate() == 1.0 / 6.0
}

test "the loss rate leaves out the holes that are still pending" {
  var meter = meter_after([0, 7])
  expect meter.totals() is Counts { received: 2, pending: 3, lost: 3, .. }
  expect meter.report().total.loss_rate() == 3.0 / 5.0

  // This change only settles those holes, and expects nothing new.
  last = meter.finish()
  expect last.total.loss_rate() == 6.0 / 8.0 and last.change.loss_rate() == 1.0
}

test "a late arrival at the window's edge fills its hole, and only once" {
  var meter = meter_after([0, 2, 3, 4])
  expect deliver(edit meter, 1) == :reordered(1)
  expect deliver(edit meter, 1) == :duplicate(1)
  expect meter.totals() is Counts { received: 5, pending: 0, reordered: 1, duplicates: 1, .. }
}

test "a message from behind the window doesn't take back its loss" {
  var meter = meter_after([0, 2, 3, 4, 5])
  expect deliver(edit meter, 1) == :too_late(1)
  expect meter.totals() is Counts { received: 5, lost: 1, too_late: 1, reordered: 0, .. }
}

test "a gap that's wider than the window is partly lost at once" {
  expect meter_after([0, 20]).totals() is Counts { expected: 21, pending: 3, lost: 16, .. }
}

test "displacement is measured from the highest number" {
  totals = meter_after([0, 4, 1, 3]).totals()
  expect totals is Counts { reordered: 2, max_displacement: 3, .. }
  expect totals.mean_displacement() == 2.0
}

test "a message that the first one overtook extends the range downward" {
  var meter = meter_after([1])
  expect deliver(edit meter, 254) == :reordered(-2)
  expect meter.totals() is Counts { expected: 4, received: 2, pending: 2, .. }
  expect deliver(edit meter, 253) == :too_late(-3)
  expect meter.totals().expected == 4
}

test "a number that the sender can't have sent is refused, and changes nothing" {
  sequence = each(-1, small.modulus, Int.min_value(), Int.max_value())
  var meter = meter_after([0, 2])
  before = meter.totals()
  expect deliver(edit meter, sequence) fails SequenceOutOfRange { .. }
  expect meter.totals() == before
}

test "a refusal names the number and the range" {
  var meter = meter_after([])
  message = "{deliver(edit meter, 300)}" catch e { "{e}" }
  expect message == "sequence number 300 isn't from 0 to 255"
}
