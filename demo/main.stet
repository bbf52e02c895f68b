// Meters a made-up audio call, and prints a report for each stage of it.

import linkmeter { Meter, Report }
import random

data Packet { sequence: Int, sent: Duration, arrived: Duration }

const packets_per_stage = 500
const packet_interval = 20ms

table Stage | title: Str          | delay_spread: Duration {
  clean     | "a clean link"      | 2ms
  noisy     | "scattered losses"  | 10ms
  congested | "congestion"        | 90ms
  fading    | "a fading signal"   | 10ms
  rebooted  | "a sender's reboot" | 2ms
}

// Returns how many times the link delivers a stage's nth packet.
fn copies(stage: Stage, nth: Int, edit rng: random.Rng) -> Int {
  match stage {
    :clean | :rebooted => 1
    :noisy => if rng.below(50) == 0 { 0 } else { 1 }
    :congested => if rng.below(40) == 0 { 2 } else { 1 }
    :fading => if 40 <= nth % 125 < 46 + nth / 125 { 0 } else { 1 }
  }
}

// Returns a stage's packets in the order that they arrive.
fn transmit(stage: Stage, edit rng: random.Rng) -> List<Packet> {
  var packets = List<Packet>()
  for nth in 0..packets_per_stage {
    tick = Int(stage) * packets_per_stage + nth
    sequence = if stage == :rebooted { 40_000 + nth } else { (65_000 + tick) % 65_536 }
    sent = packet_interval * tick
    for _ in 0..copies(stage, nth, edit rng) {
      delay = 30ms + stage.delay_spread * rng.below(1_000) / 1_000
      packets.push(Packet { sequence, sent, arrived: sent + delay })
    }
  }

  packets.sorted_by(packet => packet.arrived)
}

fn print_report(title: Str, report: Report) {
  change = report.change
  Console.print("{title}: jitter {report.jitter}, restarts {change.restarts}")
  Console.print("  received {change.received}, duplicates {change.duplicates}")
  Console.print("  reordered {change.reordered}, by at most {change.max_displacement}")
  Console.print(
    "  lost {change.lost}, single losses {change.single_losses}, bursts {change.bursts}"
  )
}

fn main() {
  var meter = Meter.new(), rng = random.new(1)
  for stage in Stage.all {
    for packet in transmit(stage, edit rng) {
      _ = meter.record(packet.sequence, packet.sent, packet.arrived)
    }

    print_report(stage.title, meter.report())
  }

  total = meter.finish().total
  Console.print("in all: lost {total.lost} of {total.expected}, longest burst {total.max_burst}")
}
