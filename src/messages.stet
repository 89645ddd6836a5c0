// All that the nodes say to each other.
import crc
import ./archive { Archive, Receipt }
import ./mission { PassId }
import ./portions { Payload, Portion, Run }
import ./reserves { Reserve }

pub data Plan {
  number: Int,  // Counts from 1. A plan replaces those with lower numbers.
  made_at: Int,
  carrier: PassId,               // The pass that takes it up.
  assignments: List<List<Run>>,  // By pass. Those before the carrier are empty.
  reserves: List<Reserve> = [],  // Each priority's latest, as of `made_at`.
}

// No pass's list has the same portion twice.
pub spec fn Plan.has_no_repeats(self) -> Bool {
  every runs in @assignments {
    every portion: Portion { portions.copies(runs, portion) <= 1 }
  }
}

// Goes from the planner, through the carrier's station, to the satellite.
pub data Command { plan: Frozen<Plan>, receipts: List<Receipt> }

pub spec fn Command.is_backed_by(self, archive: Archive) -> Bool {
  every receipt in @receipts { archive.portions.has(receipt.portion()) }
}

// The satellite's account of itself during a pass.
pub data Status {
  plan: Int?,                // The number of the plan that it's following.
  not_kept: List<Run> = [],  // All that its recorder has lost or turned away.
}

// The checksum covers the bytes that the payload holds, since no others can be damaged.
pub data Frame { portion: Portion, payload: Payload, checksum: u32 }

pub fn Frame.new(portion: Portion, payload: Payload) -> Frame {
  Frame { portion, payload, checksum: crc.crc32(0, payload.head) }
}

pub fn Frame.is_intact(self) -> Bool { crc.crc32(0, @payload.head) == @checksum }

// What a station caught in one pass. It has no status if it never heard the satellite.
pub data Report { pass: PassId, status: Status? = none, frames: List<Frame> = [] }

pub spec fn Report.is_true_to(self, logs: [List<Payload>]) -> Bool {
  every frame in @frames { portions.is_original(logs, frame.portion, frame.payload) }
}
