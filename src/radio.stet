// The radio between the satellite and a station, during a pass.
part of network

type Signal = clear | garbled | silent

// What becomes of a frame. It holds no damaged copy, since a storm may spoil a whole pass.
pub type Reception = whole | damaged(at: Int) | missed

// Whether a status that's sent by radio in this second gets through.
pub fn Network.is_heard(edit self, station: StationId, now: Int) -> Bool {
  signal(edit @rng, @conditions[station].faults, now, now + 1) is :clear
}

// When a command gets through, if it's tried in each second from `from`, and before `until`.
pub fn Network.first_heard(edit self, station: StationId, from: Int, until: Int) -> Int? {
  claim if result is some(at) { from <= at < until and @conditions[station].may_hear(at) }

  // It never waits beyond a second that's free of faults.
  claim every at in from..(result else until) { not @conditions[station].must_hear(at) }

  faults = @conditions[station].faults.filter(fault => fault.overlaps(from, until))
  for at in from..until {
    if signal(edit @rng, faults, at, at + 1) is :clear { return at }
  }

  none
}

// What becomes of each of the frames that are sent back to back from one of a pass's slots on.
pub fn Network.downlink(
  edit self,
  mission: Mission,
  pass: PassId,
  first_slot: Int,
  frames: [Frame],
) -> List<Reception> {
  Pass { station, start, end, bytes_per_second, .. } = mission.passes[pass]
  faults = @conditions[station].faults.filter(fault => fault.overlaps(start, end))
  var receptions = List<Reception>()
  for position, frame in frames {
    slot = first_slot + position
    from = start + slot * mission.portion_bytes / bytes_per_second
    until = mission.slot_end(pass, slot)
    if until > end { panic("no pass is assigned more than its window can carry") }
    receptions.push(match signal(edit @rng, deciding_faults(faults, from, until), from, until) {
      :clear => :whole
      // The draw is over the whole portion, so that zeros have the same luck as a real log.
      :garbled => :damaged(@rng.below(frame.payload.size) % frame.payload.head.size)
      :silent => :missed
    })
  }

  receptions
}

// What reaches the station of a frame that was sent.
pub fn Reception.apply(self, sent: Frame) -> Frame? {
  // A frame either arrives as it was sent, or fails its checksum.
  claim if sent.is_intact() and result is some(frame) { frame == sent or not frame.is_intact() }

  match self {
    :whole => sent
    :damaged(at) => garble(sent, at)
    :missed => none
  }
}

// Each of the faults takes its share.
fn signal(edit rng: random.Rng, faults: [Fault], from: Int, until: Int) -> Signal {
  claim if result is :clear {
    every fault in faults {
      not (fault.overlaps(from, until) and fault.trouble is :equipment | :weather(100))
    }
  } else {
    any fault in faults {
      fault.overlaps(from, until) and fault.trouble is not (:link | :weather(0))
    }
  }

  var quality = Signal.clear
  for fault in faults {
    if not fault.overlaps(from, until) { continue }
    match fault.trouble {
      :weather(loss) => if happens(edit rng, loss) { quality = :garbled }
      :equipment => return :silent
      :link => {}
    }
  }

  quality
}

fn garble(frame: Frame, at: Int) -> Frame {
  require 0 <= at < frame.payload.head.size
  claim not (frame.is_intact() and result.is_intact())

  var bytes = copy frame.payload.head

  // A CRC-32 always shows a change to one byte, though it may miss a change to many.
  proof crc.crc32_shows_change(0, bytes, at, ~bytes[at])
  bytes[at] = ~bytes[at]
  Frame { ..frame, payload: Frozen.of(Contents { size: frame.payload.size, head: bytes }) }
}
