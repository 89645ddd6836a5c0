// The radio between the satellite and a station, during a pass.
part of network

// What becomes of a command, a status or a frame.
type Signal = clear | garbled | silent

// The radio during one pass. It has just that pass's faults, so that each frame has few to search.
pub type Channel { pass: PassId, faults: List<Fault> }

// Whether a status that's sent by radio in this second gets through.
pub fn Network.is_heard(edit self, station: StationId, now: Int) -> Bool {
  signal(edit @rng, during(@conditions[station].faults, now, now + 1)) is :clear
}

// When a command gets through, if it's tried in each second from `from`, and before `until`.
pub fn Network.first_heard(edit self, station: StationId, from: Int, until: Int) -> Int? {
  claim if result is some(at) { from <= at < until and @conditions[station].may_hear(at) }

  // It never waits beyond a second that's free of faults.
  claim every at in from..(result else until) { not @conditions[station].must_hear(at) }

  faults = during(@conditions[station].faults, from, until)
  var start = from
  while start < until {
    Spell { met, end } = spell_from(faults, start, until)
    for at in start..end {
      if signal(edit @rng, met) is :clear { return at }
    }

    start = end
  }

  none
}

pub fn Network.channel(self, mission: Mission, pass: PassId) -> Channel {
  Pass { station, start, end, .. } = mission.passes[pass]
  Channel { pass, faults: during(@conditions[station].faults, start, end) }
}

// What reaches the station of a frame that's sent in one of a pass's slots.
pub fn Network.downlink(
  edit self,
  mission: Mission,
  channel: Channel,
  slot: Int,
  sent: Frame,
) -> Frame? {
  // A frame either arrives as it was sent, or fails its checksum.
  claim if sent.is_intact() and result is some(frame) { frame == sent or not frame.is_intact() }

  from = mission.slot_start(channel.pass, slot)
  until = mission.slot_end(channel.pass, slot)
  if until > mission.passes[channel.pass].end {
    panic("no pass is assigned more than its window can carry")
  }

  match signal(edit @rng, deciding_faults(channel.faults, from, until)) {
    :clear => sent
    // The draw is over the whole portion, so that zeros have the same luck as a real log.
    :garbled => garble(sent, @rng.below(sent.payload.size) % sent.payload.head.size)
    :silent => none
  }
}

// Each of the faults that something meets takes its share, in turn.
fn signal(edit rng: random.Rng, met: [Fault]) -> Signal {
  claim if any fault in met { fault.stops_all() } { result is not :clear }
  claim if every fault in met { fault.stops_nothing() } { result is :clear }

  var quality = Signal.clear
  for fault in met {
    match fault.trouble {
      :weather(loss) => if happens(edit rng, loss) { quality = :garbled }
      :equipment => return :silent
      :link => {}
    }
  }

  quality
}

fn garble(frame: Frame, at: Int) -> Frame {
  require 0 <= at < frame.payload.head.size
  claim not (frame.is_intact() and result.is_intact())

  var bytes = copy frame.payload.head

  // A CRC-32 always shows a change to one byte, though it may miss a change to many.
  proof crc.crc32_shows_change(0, bytes, at, ~bytes[at])
  bytes[at] = ~bytes[at]
  Frame { ..frame, payload: Frozen.of(Contents { size: frame.payload.size, head: bytes }) }
}
