// Laws about several arrivals in a row. Each names a harm, and says nothing of how the stream
// avoids it. This file is only here for its proofs.

import ./counts { Counts }
import ./stream { Stream }

// If the old numbers carry on just after a restart, then it was only stale messages. The step back
// up to them loses nothing, and leaves no hole to be lost later.
pub fn carrying_on_loses_nothing(edit stream: Stream, stale: Int, transits: [Duration; 2]) -> Bool {
  require 0 <= stale < stream.options.modulus
  proved require stream.is_valid()
  claim result

  live = stream.current?.highest else return true
  var restart = Counts {}, step = Counts {}
  if stream.record(stale, transits[0], edit restart) is not :restarted(_) { return true }
  outcome = stream.record((live + 1) % stream.options.modulus, transits[1], edit step)
  step.lost == 0 and (outcome is not :in_order(_) or step.pending == 0)
}
