// Every number that a run has received, and which were overdue. Only proofs keep this, so that
// claims can say what the counts mean without speaking of the window's bits.

import ./counts { Counts }
import ./window { Status }

// The observed range is lowest..=highest.
internal spec data History {
  lowest: Int,
  highest: Int,
  received: SpecSet<Int>,
  overdue: SpecSet<Int>,
}

// Returns the history of a run that has received just one number, on time.
internal spec fn History.of(number: Int) -> History {
  History {
    lowest: number,
    highest: number,
    received: SpecSet<Int>().with_key(number),
    overdue: SpecSet<Int>(),
  }
}

// Whether the range is just wide enough for the numbers that were received, and only those are
// overdue.
internal spec fn History.is_valid(self) -> Bool {
  @received.has(@lowest) and @received.has(@highest) and every number: Int {
    if @received.has(number) { @lowest <= number <= @highest } else { not @overdue.has(number) }
  }
}

internal spec fn History.is_missing(self, number: Int) -> Bool {
  @lowest <= number <= @highest and not @received.has(number)
}

// Returns none for a number outside the range.
internal spec fn History.status(self, number: Int) -> Status? {
  if not (@lowest <= number <= @highest) { return none }
  if @is_missing(number) { :hole } else if @overdue.has(number) { :overdue } else { :on_time }
}

// This is only asked of a number that's settled, so one that's missing is lost.
spec fn History.is_missed(self, number: Int) -> Bool { @is_missing(number) or @overdue.has(number) }

internal spec fn History.with_number(self, number: Int, is_overdue: Bool) -> History {
  History {
    lowest: min(@lowest, number),
    highest: max(@highest, number),
    received: @received.with_key(number),
    overdue: if is_overdue { @overdue.with_key(number) } else { @overdue },
  }
}

// Whether exactly this many numbers in a row are missing just below end.
internal spec fn History.has_gap(self, length: Int, end: Int) -> Bool {
  length >= 0
    and not @is_missing(end - length - 1)
    and every number in end - length..end { @is_missing(number) }
}

// Returns the length of the gap just below a received number, and 0 for any other number.
spec fn History.gap_ended_by(self, number: Int) -> Int {
  claim if @received.has(number) { @has_gap(result, number) } else { result == 0 }

  // A single loss is a missing number whose neighbors were both received.
  claim if @is_valid() {
    (result == 1)
      == (@received.has(number - 2) and @is_missing(number - 1) and @received.has(number))
  }

  if @received.has(number) { @gap_below(number) } else { 0 }
}

spec fn History.gap_below(self, end: Int) -> Int {
  decreases end - @lowest
  claim @has_gap(result, end)

  if @is_missing(end - 1) { @gap_below(end - 1) + 1 } else { 0 }
}

// Whether exactly this many numbers in a row are missed just below end.
internal spec fn History.has_misses(self, length: Int, end: Int) -> Bool {
  length >= 0
    and not @is_missed(end - length - 1)
    and every number in end - length..end { @is_missed(number) }
}

spec fn History.misses_below(self, end: Int) -> Int {
  decreases end - @lowest
  claim result >= 0
  claim if @is_valid() { @has_misses(result, end) }

  if end > @lowest and @is_missed(end - 1) { @misses_below(end - 1) + 1 } else { 0 }
}

// Returns the length of the dropout just below a number that was on time or is beyond the range,
// and 0 for any other number.
spec fn History.dropout_ended_by(self, number: Int) -> Int {
  if @is_missed(number) { 0 } else { @misses_below(number) }
}

// Whether settling the numbers from..to makes just the losses and dropouts that counts has and
// counts_before doesn't. Each missing number is lost, and each received one ends the gap below it.
// A gap of one is a single loss, and a longer one is a burst. Each number that isn't missed also
// ends the dropout below it.
internal spec fn History.accounts_for(
  self,
  from: Int,
  to: Int,
  counts: Counts,
  counts_before: Counts,
) -> Bool {
  opaque
  numbers = range_list(from, to)
  counts.lost == counts_before.lost + numbers.count(n => @is_missing(n))
    and counts.single_losses
      == counts_before.single_losses + numbers.count(n => @gap_ended_by(n) == 1)
    and counts.bursts == counts_before.bursts + numbers.count(n => @gap_ended_by(n) > 1)
    and counts.burst_losses == counts_before.burst_losses + numbers.sum(n => @burst_ended_by(n))
    and counts.max_burst == @longest_burst(from, to, counts_before.max_burst)
    and counts.dropouts == counts_before.dropouts + numbers.count(n => @dropout_ended_by(n) > 0)
    and counts.dropout_misses
      == counts_before.dropout_misses + numbers.sum(n => @dropout_ended_by(n))
    and counts.max_dropout == @longest_dropout(from, to, counts_before.max_dropout)
}

spec fn History.burst_ended_by(self, number: Int) -> Int {
  if @gap_ended_by(number) > 1 { @gap_ended_by(number) } else { 0 }
}

// Returns the length of the longest burst that one of from..to ends, if that beats the record.
spec fn History.longest_burst(self, from: Int, to: Int, record: Int) -> Int {
  decreases to - from

  if to <= from { return record }
  longest = @longest_burst(from, to - 1, record)
  if @gap_ended_by(to - 1) > 1 { max(longest, @gap_ended_by(to - 1)) } else { longest }
}

spec fn History.longest_dropout(self, from: Int, to: Int, record: Int) -> Int {
  decreases to - from

  if to <= from { return record }
  longest = @longest_dropout(from, to - 1, record)
  if @dropout_ended_by(to - 1) > 0 { max(longest, @dropout_ended_by(to - 1)) } else { longest }
}

// The next number to be settled is lost, or ends the gap that's open. Unless it's missed, it
// ends the open dropout too.
internal proof fn settles_next(
  history: History,
  from: Int,
  next: Int,
  open: Int,
  misses: Int,
  counts: Counts,
  counts_midway: Counts,
  counts_before: Counts,
) {
  require history.is_valid(), from <= next <= history.highest + 1
  require history.accounts_for(from, next, counts_midway, counts_before),
    history.has_gap(open, next)
  require if history.is_missing(next) {
    counts.has_lost(1, counts_midway)
  } else {
    counts.has_closed_losses(open, counts_midway)
  }

  require history.has_misses(misses, next)
  require counts.has_closed_dropout(if history.is_missed(next) { 0 } else { misses }, counts_midway)
  claim history.accounts_for(from, next + 1, counts, counts_before)

  prove open == history.gap_below(next)
  prove misses == history.misses_below(next)
}

// A stretch of missing numbers can be lost all at once.
internal proof fn settles_stretch(
  history: History,
  from: Int,
  next: Int,
  count: Int,
  counts: Counts,
  counts_midway: Counts,
  counts_before: Counts,
) {
  require history.is_valid(), from <= next, count >= 0
  require history.accounts_for(from, next, counts_midway, counts_before)
  require every number in next..next + count { history.is_missing(number) }
  require counts.has_lost(count, counts_midway), counts.has_closed_dropout(0, counts_midway)
  claim history.accounts_for(from, next + count, counts, counts_before)

  if count > 0 {
    all_but_one = Counts { ..counts, lost: counts.lost - 1 }
    settles_stretch(history, from, next, count - 1, all_but_one, counts_midway, counts_before)
  }
}

// Settling some numbers, and then those just after them, is the same as settling them all.
internal proof fn settles_in_turn(
  history: History,
  from: Int,
  next: Int,
  to: Int,
  counts: Counts,
  counts_midway: Counts,
  counts_before: Counts,
) {
  require from <= next <= to
  require history.accounts_for(from, next, counts_midway, counts_before)
  require history.accounts_for(next, to, counts, counts_midway)
  claim history.accounts_for(from, to, counts, counts_before)

  longest_in_turn(history, from, next, to, counts_before)
}

proof fn longest_in_turn(history: History, from: Int, next: Int, to: Int, before: Counts) {
  decreases to - next
  require from <= next <= to

  spec burst = history.longest_burst(from, next, before.max_burst)
  spec dropout = history.longest_dropout(from, next, before.max_dropout)
  claim history.longest_burst(from, to, before.max_burst) == history.longest_burst(next, to, burst)
  claim history.longest_dropout(from, to, before.max_dropout)
    == history.longest_dropout(next, to, dropout)

  if to > next { longest_in_turn(history, from, next, to - 1, before) }
}

// Settling no numbers changes no count, and nor does settling any that are below the range.
internal proof fn settles_below_range(history: History, from: Int, to: Int, counts: Counts) {
  decreases to - from
  require history.is_valid(), from == to or from < to <= history.lowest
  claim history.accounts_for(from, to, counts, counts)

  if to > from { settles_below_range(history, from, to - 1, counts) }
}

// Nothing is settled by a number at or below the range's low end.
internal proof fn settles_nothing(
  history: History,
  next: Int,
  counts: Counts,
  counts_before: Counts,
) {
  require history.is_valid(), next <= history.lowest
  require history.accounts_for(next, next + 1, counts, counts_before)
  claim counts.has_lost(0, counts_before) and counts.has_closed_dropout(0, counts_before)
}
