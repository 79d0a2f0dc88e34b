// The plain version of the replay: a sender and a receiver that pass real values, a packet at a
// time. It shares no code with the masks.
import random

data Parity { slots: List<Int>, value: u64 }

pub data Outcome { saved: Int, parity_packets: Int, longest_wait: Int }

pub fn transmit(arrives: [Bool], group: Int, spacing: Int) -> Outcome {
  var rng = random.new(1), outcome = Outcome { saved: 0, parity_packets: 0, longest_wait: 0 }
  readings = List.filled_by(arrives.size, _ => rng.next())

  // The sender deals readings to `spacing` lanes in turn. A lane that's full when its turn comes
  // sends its parity packet, and starts again.
  var lanes = List.filled(spacing, Parity { slots: [], value: 0 })
  var received = Map<Int, u64>()
  for slot, reading in readings {
    edit lane = lanes[slot % spacing]
    if lane.slots.size == group {
      parity = replace(edit lane, Parity { slots: [], value: 0 })
      outcome.parity_packets += 1
      if arrives[slot] and rebuild(parity, received) is some((lost_slot, value)) {
        expect value == readings[lost_slot]
        outcome.saved += 1
        outcome.longest_wait = max(outcome.longest_wait, slot - lost_slot)
      }
    }

    lane.slots.push(slot)
    lane.value ^= reading
    if arrives[slot] { received[slot] = reading }
  }

  outcome
}

fn rebuild(parity: Parity, received: Map<Int, u64>) -> (Int, u64)? {
  var value = parity.value, missing = List<Int>()
  for slot in parity.slots {
    if received.get(slot) is some(reading) { value ^= reading } else { missing.push(slot) }
  }

  if missing is [slot] { (slot, value) } else { none }
}
