// The huge jumps that are waiting to be confirmed.

import ./counts { Counts }
import ./timing { Timing }

const capacity = 4

internal data Jump { sequence: Int, timing: Timing }

// The first size slots are in use. They're an array, so that holding a jump asks for no memory.
internal type Jumps { slots: [Jump; capacity], internal readonly size: Size } where size <= capacity

internal fn Jumps.new() -> Jumps {
  Jumps {
    slots: [Jump { sequence: 0, timing: Timing { sent: 0s, transit: 0s } }; capacity],
    size: 0,
  }
}

internal fn Jumps.oldest_first(self) -> [Jump] { @slots[..@size] }

internal fn Jumps.find(self, sequence: Int) -> Jump? {
  claim (result is not none) == @has(sequence)
  claim if result is some(jump) { jump.sequence == sequence and @oldest_first().has(jump) }

  @oldest_first().first_where(jump => jump.sequence == sequence)
}

// Holds one more jump. If there's no room, the oldest becomes a stray.
internal fn Jumps.hold(edit self, jump: Jump, edit counts: Counts) {
  claim @has_added(jump, old self)
  claim counts.held == old counts.held + @size - old @size
  claim counts.strays == old counts.strays + Int(old @size == capacity)

  if @size == capacity {
    for at in 1..capacity { @slots[at - 1] = @slots[at] }
    counts.strays += 1
  } else {
    @size += 1
    counts.held += 1
  }

  @slots[@size - 1] = jump
}

internal fn Jumps.reject_all(edit self, edit counts: Counts) {
  // Nearly every message comes here with nothing held, and the test saves it three writes.
  if @size > 0 { @release(@size, edit counts) }
}

// One of the jumps has been confirmed, so its run will count it.
internal fn Jumps.reject_others(edit self, edit counts: Counts) { @release(@size - 1, edit counts) }

fn Jumps.release(edit self, strays: Int, edit counts: Counts) {
  counts.strays += strays
  counts.held -= @size
  @size = 0
}

internal spec fn Jumps.has(self, sequence: Int) -> Bool {
  any jump in @oldest_first() { jump.sequence == sequence }
}

// Whether these are the newest three of the earlier jumps, or as many as there were, and then jump.
internal spec fn Jumps.has_added(self, jump: Jump, before: Jumps) -> Bool {
  @oldest_first() == before.oldest_first()[max(before.size - 3, 0)..] + [jump]
}
