// A meter's settings, and how they extend a wrapping sequence number.

// A jump adds less than one modulus to the counts, so with this limit they take billions of the
// largest jumps to overflow.
const max_modulus = 1 << 32

// The defaults suit RTP, and the two limits on a jump are those of RFC 3550.
pub data Options {
  // Sequence numbers run from 0 to modulus - 1, and then start again at 0.
  modulus: Int = 65_536,
  // How many numbers are tracked. That's the highest and those just below it. Each takes one bit,
  // or two with a deadline.
  window: Int = 64,
  // A number that's further than this behind the highest is a huge jump.
  max_behind: Int = 100,
  // A number that's further than this ahead of the highest is a huge jump.
  max_ahead: Int = 3_000,
  // A received message is overdue if its delay is more than this. With none, all are on time.
  deadline: Duration? = none,
  // A run's received messages are taken in blocks of up to this many. Delay is measured from the
  // quickest message so far in the current block and the one before it.
  baseline_span: Int = 500,
  // A message that's sent more than this after its block's first begins the next block, and after
  // more than twice this it has no previous one. That limits how much drift can count as delay.
  baseline_age: Duration = 1m,
}

pub type InvalidOptions =
  | modulus_too_large
  | no_window
  | max_behind_inside_window
  | no_room_ahead
  | limits_overlap
  | negative_deadline
  | no_baseline_span
  | no_baseline_age

InvalidOptions is Shown {
  fn text(self) -> Text {
    match self {
      :modulus_too_large => "modulus can't be more than 2^32"
      :no_window => "window has to be at least 1"
      :max_behind_inside_window => "max_behind has to be at least window"
      :no_room_ahead => "max_ahead has to be at least 1"
      :limits_overlap => "max_behind + max_ahead has to be less than modulus"
      :negative_deadline => "deadline can't be negative"
      :no_baseline_span => "baseline_span has to be at least 1"
      :no_baseline_age => "baseline_age has to be more than zero"
    }
  }
}

// Returns the reason that a meter can't use these options, if there is one.
internal fn Options.problem(self) -> InvalidOptions? {
  claim (result is none)
    == (1 <= @window <= @max_behind
      and @max_ahead >= 1
      and @max_behind + @max_ahead < @modulus <= 1 << 32
      and (@deadline else 0s) >= 0s
      and @baseline_span >= 1
      and @baseline_age > 0s)

  if @modulus > max_modulus { return :modulus_too_large }
  if @window < 1 { return :no_window }

  // Otherwise a number in the window could be taken for a huge jump, or for one's confirmation.
  if @max_behind < @window { return :max_behind_inside_window }
  if @max_ahead < 1 { return :no_room_ahead }

  // Otherwise one sequence number could be both ahead and behind.
  if @max_behind >= @modulus or @max_ahead >= @modulus - @max_behind { return :limits_overlap }
  if @deadline is some(deadline) and deadline < 0s { return :negative_deadline }
  if @baseline_span < 1 { return :no_baseline_span }
  if @baseline_age <= 0s { return :no_baseline_age }
  none
}

// Returns the extended number that sequence stands for, in a run that has reached the extended
// number highest, or none for a huge jump.
internal fn Options.extend(self, highest: Int, sequence: Int) -> Int? {
  require @problem() is none, 0 <= sequence < @modulus
  claim if result is some(number) { @can_mean(highest, sequence, number) }
  claim every number: Int {
    if @can_mean(highest, sequence, number) { result == number }
  }

  ahead = (sequence - highest).floor_mod(@modulus)
  if ahead <= @max_ahead { return highest + ahead }
  if @modulus - ahead <= @max_behind { return highest + ahead - @modulus }
  none
}

// Returns the sequence number that a sender uses just before this one.
internal fn Options.previous(self, sequence: Int) -> Int {
  require 0 <= sequence < @modulus
  claim every other in 0..@modulus { @is_sent_as(other + 1, sequence) == (other == result) }

  if sequence == 0 { @modulus - 1 } else { sequence - 1 }
}

// Returns the first extended number above highest that has the same sequence number as other.
internal fn Options.next_like(self, other: Int, highest: Int) -> Int {
  require @problem() is none
  claim @is_next_like(result, other, highest)

  highest + 1 + (other - highest - 1).floor_mod(@modulus)
}

internal spec fn Options.is_next_like(self, number: Int, other: Int, highest: Int) -> Bool {
  highest < number <= highest + @modulus and @wrapped(number) == @wrapped(other)
}

// Whether an extended number wraps to this sequence number.
internal spec fn Options.is_sent_as(self, number: Int, sequence: Int) -> Bool {
  @wrapped(number) == sequence
}

spec fn Options.wrapped(self, number: Int) -> Int {
  opaque
  if @modulus > 0 { number.floor_mod(@modulus) } else { 0 }
}

// Whether sequence could stand for number, in a run that has reached highest.
internal spec fn Options.can_mean(self, highest: Int, sequence: Int, number: Int) -> Bool {
  highest - @max_behind <= number <= highest + @max_ahead and @is_sent_as(number, sequence)
}

// Two numbers that are sent alike still are after the same step.
internal proof fn steps_together(options: Options, one: Int, other: Int, step: Int) {
  claim if options.wrapped(one) == options.wrapped(other) {
    options.wrapped(one + step) == options.wrapped(other + step)
  }
}
