// The planner's store of portions. A portion that's here is safely on the ground.
import ./portions { Payload, Portion }

// Word that a portion is in the archive. Its field is private, so only `store` can issue one.
pub type Receipt { stored: Portion }

pub fn Receipt.portion(self) -> Portion { @stored }

pub data Stored { payload: Payload, at: Int }

pub type Archive {
  pub readonly portions: Map<Portion, Stored> = Map(),
  pub readonly receipts: List<Receipt> = [],  // Oldest first.
}
  // There's no receipt for anything that isn't stored.
  claim every receipt in @receipts { @portions.has(receipt.portion()) }

  // All that's stored has one.
  claim every portion, _ in @portions {
    any receipt in @receipts { receipt.portion() == portion }
  }

pub spec fn Archive.is_true_to(self, logs: [List<Payload>]) -> Bool {
  every portion, stored in @portions { portions.is_original(logs, portion, stored.payload) }
}

pub fn Archive.new() -> Archive { Archive {} }

// Returns false if the portion was here already.
pub fn Archive.store(edit self, portion: Portion, take payload: Payload, now: Int) -> Bool {
  claim result == not (old @portions).has(portion)
  claim if result {
    @portions.get(portion) == Stored { payload: old payload, at: now }
  }

  // Nothing that's stored is ever removed or replaced.
  claim every other, stored in old @portions { @portions.get(other) == stored }

  // Nothing else is added.
  claim every other, _ in @portions { other == portion or (old @portions).has(other) }

  if @portions.has(portion) { return false }
  @portions[portion] = Stored { payload, at: now }
  @receipts.push(Receipt { stored: portion })
  true
}
