// A meter's settings, and how they turn a wrapping sequence number into a distance.

// A jump adds less than one modulus to the counts, so with this limit they take billions of the
// largest jumps to overflow.
const max_modulus = 1 << 32

// The defaults suit RTP, and the two limits on a jump are those of RFC 3550.
pub data Options {
  // Sequence numbers run from 0 to modulus - 1, and then start again at 0.
  modulus: Int = 65_536,
  // How many numbers are tracked, at one bit each. That's the highest and those just below it.
  window: Int = 64,
  // A number that's further than this behind the highest is a huge jump.
  max_behind: Int = 100,
  // A number that's further than this ahead of the highest is a huge jump.
  max_ahead: Int = 3_000,
}

pub type InvalidOptions =
  | modulus_too_large
  | no_window
  | max_behind_inside_window
  | no_room_ahead
  | limits_overlap

InvalidOptions is Shown {
  fn text(self) -> Text {
    match self {
      :modulus_too_large => "modulus can't be more than 2^32"
      :no_window => "window has to be at least 1"
      :max_behind_inside_window => "max_behind has to be at least window"
      :no_room_ahead => "max_ahead has to be at least 1"
      :limits_overlap => "max_behind + max_ahead has to be less than modulus"
    }
  }
}

// Returns the reason that a meter can't use these options, if there is one.
internal fn Options.problem(self) -> InvalidOptions? {
  if @modulus > max_modulus { return :modulus_too_large }
  if @window < 1 { return :no_window }

  // Otherwise a number in the window could be taken for a huge jump, or for one's confirmation.
  if @max_behind < @window { return :max_behind_inside_window }
  if @max_ahead < 1 { return :no_room_ahead }

  // Otherwise one sequence number could be both ahead and behind.
  if @max_behind >= @modulus or @max_ahead >= @modulus - @max_behind { return :limits_overlap }
  none
}

// Returns how far sequence is ahead of highest, which is negative if it's behind, or none for a
// huge jump. Both are numbers as they were sent.
internal fn Options.offset(self, highest: Int, sequence: Int) -> Int? {
  require @problem() is none, 0 <= highest < @modulus, 0 <= sequence < @modulus
  claim if result is some(step) { @is_step(highest, step, sequence) }
  claim every step: Int {
    if @is_step(highest, step, sequence) { result == step }
  }

  ahead = if sequence >= highest { sequence - highest } else { sequence - highest + @modulus }
  if ahead <= @max_ahead { return ahead }
  if @modulus - ahead <= @max_behind { return ahead - @modulus }
  none
}

// Returns the sequence number that a sender uses next.
internal fn Options.after(self, sequence: Int) -> Int {
  if sequence == @modulus - 1 { 0 } else { sequence + 1 }
}

// Whether a step within the limits leads from one sequence number to another.
internal spec fn Options.is_step(self, from: Int, step: Int, to: Int) -> Bool {
  -@max_behind <= step <= @max_ahead and (from + step).floor_mod(@modulus) == to
}
