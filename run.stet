// Follows one unbroken run of a sender's numbers, which are already extended.

import ./counts { Counts }
import ./window { Window }

// What became of a message. A case's Int is the extended number, which doesn't wrap.
pub type Outcome =
  | in_order(Int)   // It's the highest so far, though it may have skipped some.
  | reordered(Int)  // It came after a higher number, and still counts as received.
  | duplicate(Int)
  | too_late(Int)   // It's behind the window.
  | held            // It's a huge jump, and the next arrival decides what it was.
  | restarted(Int)  // It confirmed a restart. The new run begins with the number before it.

// The observed range is lowest..=highest. The window's top bit is for highest, and it has no holes
// below lowest.
internal type Run {
  internal readonly lowest: Int,
  internal readonly highest: Int,
  window: Window,
  // How many holes have left the window since a received number last did.
  open_losses: Size = 0,
}

internal fn Run.start(number: Int, window_size: Size, edit counts: Counts) -> Run {
  counts.add_pending(1)
  counts.receive()
  Run { lowest: number, highest: number, window: Window.new(window_size) }
}

internal fn Run.record(edit self, number: Int, edit counts: Counts) -> Outcome {
  if number > @highest {
    @advance_to(number, edit counts)
    return :in_order(number)
  }

  behind = @highest - number
  if behind >= @window.size { return :too_late(number) }
  if number < @lowest { @extend_down_to(number, edit counts) }
  if not @window.is_hole(behind) { return :duplicate(number) }
  @window.set_hole(behind, false)
  counts.receive_reordered(behind)
  :reordered(number)
}

// Settles the remaining holes as lost. The highest number leaves last, which ends the last burst.
internal fn Run.finish(take self, edit counts: Counts) {
  for _ in 0..@window.size { @slide(false, edit counts) }
}

fn Run.advance_to(edit self, number: Int, edit counts: Counts) {
  skipped = number - @highest - 1
  counts.add_pending(skipped + 1)
  for _ in 0..min(skipped, @window.size) { @slide(true, edit counts) }

  // By now the window is all holes, so sliding in more would leave it as it is.
  if skipped > @window.size { @lose(skipped - @window.size, edit counts) }
  @slide(false, edit counts)
  counts.receive()
  @highest = number
}

fn Run.slide(edit self, is_hole: Bool, edit counts: Counts) {
  if @window.slide(is_hole) {
    @lose(1, edit counts)
  } else {
    counts.close_losses(@open_losses)
    @open_losses = 0
  }
}

fn Run.lose(edit self, count: Size, edit counts: Counts) {
  counts.lose(count)
  @open_losses += count
}

// The first message to arrive may have overtaken others, so the range can grow at its low end too.
fn Run.extend_down_to(edit self, number: Int, edit counts: Counts) {
  for missing in number..@lowest { @window.set_hole(@highest - missing, true) }
  counts.add_pending(@lowest - number)
  @lowest = number
}
