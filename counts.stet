// What a meter has seen, either in all or between two reports.

// Between two reports, each field is how much its total changed, so pending, held, open_losses and
// open_misses can be negative. But a field that starts with max_ is the largest in that time.
pub data Counts {
  // The numbers in the observed range. This is always received + pending + lost.
  expected: Int = 0,
  // Numbers that arrived before they left the window.
  received: Int = 0,
  // Holes that are still in the window, and may yet be filled.
  pending: Int = 0,
  // Holes that weren't filled before they left the window, their run ended or settle was called.
  lost: Int = 0,

  // Every message. This is always received + duplicates + too_late + strays + held.
  arrivals: Int = 0,
  // Further copies of a number in the window, or of a jump that's held.
  duplicates: Int = 0,
  // Messages from behind the window, or for a number in it that settle gave up on. Each is a
  // duplicate, a number that stays lost, or one from below the observed range.
  too_late: Int = 0,
  // Huge jumps that are no longer held, and weren't confirmed.
  strays: Int = 0,
  // Huge jumps that are waiting to be confirmed. A meter holds up to four.
  held: Int = 0,

  // Huge jumps that were confirmed.
  restarts: Int = 0,

  // Received numbers that came after a higher one.
  reordered: Int = 0,
  // A reordered message's displacement is how far it was behind the highest number.
  displacement_sum: Int = 0,
  max_displacement: Int = 0,

  // Lost numbers whose neighbors were both received.
  single_losses: Int = 0,
  // Stretches of two or more lost numbers in a row.
  bursts: Int = 0,
  burst_losses: Int = 0,
  max_burst: Int = 0,
  // The lost numbers just behind the window. They become a single loss or a burst when the next
  // received number leaves it, or settle is called. So lost is always single_losses + burst_losses
  // + open_losses.
  open_losses: Int = 0,

  // The highest estimate of jitter just after a message was received.
  max_jitter: Duration = 0s,

  // A received message's delay is how much longer it took than the quickest recent one. It's
  // overdue if that's more than the deadline, so received is always on_time + overdue.
  on_time: Int = 0,
  overdue: Int = 0,
  max_delay: Duration = 0s,

  // A number is missed if it's lost or was received overdue. A dropout is a whole stretch of one or
  // more of those in a run. It's counted when the on-time number after it leaves the window or is
  // settled, or when its run ends.
  dropouts: Int = 0,
  dropout_misses: Int = 0,
  max_dropout: Int = 0,
  // The missed numbers that aren't yet in a counted dropout, including overdue ones that are still
  // in the window. So lost + overdue is always dropout_misses + open_misses.
  open_misses: Int = 0,
}

// Returns the mean displacement of the reordered messages, or none if there weren't any.
pub fn Counts.mean_displacement(self) -> F64? { ratio(@displacement_sum, @reordered) }

// Returns the mean length of the bursts, or none if there weren't any.
pub fn Counts.mean_burst(self) -> F64? { ratio(@burst_losses, @bursts) }

// Returns the share of numbers that were lost, from 0 to 1, among those that were received or lost.
// Returns none if there weren't any.
pub fn Counts.loss_rate(self) -> F64? { ratio(@lost, @received + @lost) }

// Returns the share of numbers that were lost or overdue, from 0 to 1, among those that were
// received or lost. Returns none if there weren't any.
pub fn Counts.miss_rate(self) -> F64? { ratio(@lost + @overdue, @received + @lost) }

// Returns the mean length of the dropouts, or none if there weren't any.
pub fn Counts.mean_dropout(self) -> F64? { ratio(@dropout_misses, @dropouts) }

fn ratio(part: Int, whole: Int) -> F64? {
  if whole == 0 { none } else { F64(part) / F64(whole) }
}

// Returns the counts for this stretch of time and the next one together.
internal fn Counts.plus(self, later: Counts) -> Counts {
  Counts {
    expected: @expected + later.expected,
    received: @received + later.received,
    pending: @pending + later.pending,
    lost: @lost + later.lost,
    arrivals: @arrivals + later.arrivals,
    duplicates: @duplicates + later.duplicates,
    too_late: @too_late + later.too_late,
    strays: @strays + later.strays,
    held: @held + later.held,
    restarts: @restarts + later.restarts,
    reordered: @reordered + later.reordered,
    displacement_sum: @displacement_sum + later.displacement_sum,
    max_displacement: max(@max_displacement, later.max_displacement),
    single_losses: @single_losses + later.single_losses,
    bursts: @bursts + later.bursts,
    burst_losses: @burst_losses + later.burst_losses,
    max_burst: max(@max_burst, later.max_burst),
    open_losses: @open_losses + later.open_losses,
    max_jitter: max(@max_jitter, later.max_jitter),
    on_time: @on_time + later.on_time,
    overdue: @overdue + later.overdue,
    max_delay: max(@max_delay, later.max_delay),
    dropouts: @dropouts + later.dropouts,
    dropout_misses: @dropout_misses + later.dropout_misses,
    max_dropout: max(@max_dropout, later.max_dropout),
    open_misses: @open_misses + later.open_misses,
  }
}

// The range grew by this many numbers, and each is pending until it's received or lost.
internal fn Counts.add_pending(edit self, count: Int) {
  @expected += count
  @pending += count
}

internal fn Counts.receive(edit self, delay: Duration, is_overdue: Bool) {
  @pending -= 1
  @received += 1
  @max_delay = max(@max_delay, delay)
  if is_overdue {
    @overdue += 1
    @open_misses += 1
  } else {
    @on_time += 1
  }
}

internal fn Counts.add_reordered(edit self, displacement: Int) {
  @reordered += 1
  @displacement_sum += displacement
  @max_displacement = max(@max_displacement, displacement)
}

internal fn Counts.lose(edit self, count: Int) {
  @pending -= count
  @lost += count
  @open_losses += count
  @open_misses += count
}

// A stretch of this many lost numbers has ended.
internal fn Counts.close_losses(edit self, length: Int) {
  @open_losses -= length
  if length == 1 {
    @single_losses += 1
  } else if length > 1 {
    @bursts += 1
    @burst_losses += length
    @max_burst = max(@max_burst, length)
  }
}

// A stretch of this many missed numbers has ended.
internal fn Counts.close_dropout(edit self, length: Int) {
  @open_misses -= length
  @dropouts += 1
  @dropout_misses += length
  @max_dropout = max(@max_dropout, length)
}

// Whether each number is counted in just one way, and so is each loss and each miss.
internal spec fn Counts.numbers_add_up(self) -> Bool {
  @expected == @received + @pending + @lost
    and @lost == @single_losses + @burst_losses + @open_losses
    and @received == @on_time + @overdue
    and @lost + @overdue == @dropout_misses + @open_misses
}

// Whether each message is counted in just one way too.
internal spec fn Counts.adds_up(self) -> Bool {
  @numbers_add_up() and @arrivals == @received + @duplicates + @too_late + @strays + @held
}

// Whether all that has happened since before is that some pending numbers were lost, and some
// bursts and dropouts ended.
internal spec fn Counts.only_lost_since(self, before: Counts) -> Bool {
  @lost >= before.lost
    and (@numbers_add_up() or not before.numbers_add_up())
    and self == Counts {
      ..before,
      pending: @pending,
      lost: @lost,
      single_losses: @single_losses,
      bursts: @bursts,
      burst_losses: @burst_losses,
      max_burst: @max_burst,
      open_losses: @open_losses,
      dropouts: @dropouts,
      dropout_misses: @dropout_misses,
      max_dropout: @max_dropout,
      open_misses: @open_misses,
    }
}

// Whether the fields that a Stream and its Jumps count, and a Run doesn't, are as they were.
internal spec fn Counts.has_same_arrivals(self, before: Counts) -> Bool {
  @arrivals == before.arrivals
    and @duplicates == before.duplicates
    and @too_late == before.too_late
    and @strays == before.strays
    and @held == before.held
    and @restarts == before.restarts
}

internal spec fn Counts.has_same_reordering(self, before: Counts) -> Bool {
  @reordered == before.reordered
    and @displacement_sum == before.displacement_sum
    and @max_displacement == before.max_displacement
}

// Whether change is what takes each of the earlier totals to this one. A max_ field is the larger
// of the two.
internal spec fn Counts.has_changed_by(self, change: Counts, earlier: Counts) -> Bool {
  change.expected == @expected - earlier.expected
    and change.received == @received - earlier.received
    and change.pending == @pending - earlier.pending
    and change.lost == @lost - earlier.lost
    and change.arrivals == @arrivals - earlier.arrivals
    and change.duplicates == @duplicates - earlier.duplicates
    and change.too_late == @too_late - earlier.too_late
    and change.strays == @strays - earlier.strays
    and change.held == @held - earlier.held
    and change.restarts == @restarts - earlier.restarts
    and change.reordered == @reordered - earlier.reordered
    and change.displacement_sum == @displacement_sum - earlier.displacement_sum
    and change.single_losses == @single_losses - earlier.single_losses
    and change.bursts == @bursts - earlier.bursts
    and change.burst_losses == @burst_losses - earlier.burst_losses
    and change.open_losses == @open_losses - earlier.open_losses
    and change.on_time == @on_time - earlier.on_time
    and change.overdue == @overdue - earlier.overdue
    and change.dropouts == @dropouts - earlier.dropouts
    and change.dropout_misses == @dropout_misses - earlier.dropout_misses
    and change.open_misses == @open_misses - earlier.open_misses
    and @max_displacement == max(earlier.max_displacement, change.max_displacement)
    and @max_burst == max(earlier.max_burst, change.max_burst)
    and @max_jitter == max(earlier.max_jitter, change.max_jitter)
    and @max_delay == max(earlier.max_delay, change.max_delay)
    and @max_dropout == max(earlier.max_dropout, change.max_dropout)
}

// Whether this many more numbers are lost, and no stretch of losses has ended.
internal spec fn Counts.has_lost(self, count: Int, before: Counts) -> Bool {
  @lost == before.lost + count
    and @single_losses == before.single_losses
    and @bursts == before.bursts
    and @burst_losses == before.burst_losses
    and @max_burst == before.max_burst
}

// Whether a stretch of this many losses has ended, and nothing more is lost. A length of 0 is none.
internal spec fn Counts.has_closed_losses(self, length: Int, before: Counts) -> Bool {
  @lost == before.lost
    and @single_losses == before.single_losses + Int(length == 1)
    and @bursts == before.bursts + Int(length > 1)
    and @burst_losses == before.burst_losses + (if length > 1 { length } else { 0 })
    and @max_burst == (if length > 1 { max(before.max_burst, length) } else { before.max_burst })
}

// Whether a dropout of this length has ended. A length of 0 is none.
internal spec fn Counts.has_closed_dropout(self, length: Int, before: Counts) -> Bool {
  @dropouts == before.dropouts + Int(length > 0)
    and @dropout_misses == before.dropout_misses + length
    and @max_dropout
      == (if length > 0 { max(before.max_dropout, length) } else { before.max_dropout })
}

internal spec fn Counts.has_same_delays(self, before: Counts) -> Bool {
  @on_time == before.on_time and @overdue == before.overdue and @max_delay == before.max_delay
}
