// The simulated world between the nodes: the ground links, and the radio during a pass.
import crc
import random
import ./messages { Frame }
import ./mission { Mission, Pass, PassId, Seconds, StationId }
import ./portions { Contents }

pub type Percent = Int where 0 <= it <= 100

// A link that lost everything would have its station repeat a report forever.
pub type LinkLoss = Int where 0 <= it <= 99

pub type Trouble =
  | weather(Percent)  // Garbles this share of what's sent by radio.
  | equipment         // The station's radio is off.
  | link              // The station is cut off from the planner.

pub data Fault { trouble: Trouble, start: Seconds, end: Seconds } where start < end

// What goes wrong at one station. No node can see this.
pub data Conditions { loss: LinkLoss = 0, duplication: Percent = 0, faults: List<Fault> = [] }

// No fault stops all of the radio's traffic in this second.
pub spec fn Conditions.may_hear(self, at: Int) -> Bool {
  every fault in @faults {
    not (fault.start <= at < fault.end and fault.trouble is :equipment | :weather(100))
  }
}

// No fault stops any of it.
spec fn Conditions.must_hear(self, at: Int) -> Bool {
  every fault in @faults {
    not (fault.start <= at < fault.end) or fault.trouble is :link | :weather(0)
  }
}

pub type Network { pub readonly conditions: List<Conditions>, rng: random.Rng }

type Signal = clear | garbled | silent

// What becomes of a frame. It holds no damaged copy, since a storm may spoil a whole pass.
pub type Reception = whole | damaged(at: Int) | missed

// `conditions` has an entry for each station.
pub fn Network.new(conditions: [Conditions], seed: Int) -> Network {
  Network { conditions, rng: random.new(seed) }
}

// The times at which a message between a station and the planner arrives: never, once or twice.
pub fn Network.arrivals(edit self, mission: Mission, station: StationId, now: Int) -> List<Int> {
  site = mission.sites[station]
  copies = if happens(edit @rng, @conditions[station].duplication) { 2 } else { 1 }
  var times = List<Int>()
  for _ in 0..copies {
    arrival = now + site.delay + @rng.below(site.jitter + 1)
    is_cut = @is_cut_off(station, now) or @is_cut_off(station, arrival)
    if not is_cut and not happens(edit @rng, @conditions[station].loss) { times.push(arrival) }
  }

  times
}

fn Network.is_cut_off(self, station: StationId, now: Int) -> Bool {
  @conditions[station].faults.any(fault => fault.trouble is :link and fault.overlaps(now, now + 1))
}

// Whether a status that's sent by radio in this second gets through.
pub fn Network.is_heard(edit self, station: StationId, now: Int) -> Bool {
  signal(edit @rng, @conditions[station].faults, now, now + 1) is :clear
}

// When a command gets through, if it's tried in each second from `from`, and before `until`.
pub fn Network.first_heard(edit self, station: StationId, from: Int, until: Int) -> Int? {
  claim if result is some(at) { from <= at < until and @conditions[station].may_hear(at) }

  // It never waits beyond a second that's free of faults.
  claim every at in from..(result else until) { not @conditions[station].must_hear(at) }

  faults = @conditions[station].faults.filter(fault => fault.overlaps(from, until))
  for at in from..until {
    if signal(edit @rng, faults, at, at + 1) is :clear { return at }
  }

  none
}

// What becomes of each of the frames that are sent back to back from one of a pass's slots on.
pub fn Network.downlink(
  edit self,
  mission: Mission,
  pass: PassId,
  first_slot: Int,
  frames: [Frame],
) -> List<Reception> {
  Pass { station, start, end, bytes_per_second, .. } = mission.passes[pass]
  faults = @conditions[station].faults.filter(fault => fault.overlaps(start, end))
  var receptions = List<Reception>()
  for position, frame in frames {
    slot = first_slot + position
    from = start + slot * mission.portion_bytes / bytes_per_second
    until = mission.slot_end(pass, slot)
    if until > end { panic("no pass is assigned more than its window can carry") }
    receptions.push(match signal(edit @rng, deciding_faults(faults, from, until), from, until) {
      :clear => :whole
      // The draw is over the whole portion, so that zeros have the same luck as a real log.
      :garbled => :damaged(@rng.below(frame.payload.size) % frame.payload.head.size)
      :silent => :missed
    })
  }

  receptions
}

// What reaches the station of a frame that was sent.
pub fn Reception.apply(self, sent: Frame) -> Frame? {
  // A frame either arrives as it was sent, or fails its checksum.
  claim if sent.is_intact() and result is some(frame) { frame == sent or not frame.is_intact() }

  match self {
    :whole => sent
    :damaged(at) => garble(sent, at)
    :missed => none
  }
}

// The faults that decide what becomes of a frame. Of the weather, only its worst second counts.
fn deciding_faults(faults: [Fault], from: Int, until: Int) -> List<Fault> {
  require from < until
  claim every fault in result { faults.has(fault) }

  // Whatever stops all traffic, in any of the frame's seconds, stops the frame.
  claim (any fault in faults { fault.stops_all(from, until) })
    == any fault in result { fault.stops_all(from, until) }

  var met = faults.filter(fault => fault.overlaps(from, until))
  if met.count(fault => fault.is_weather()) <= 1 { return met }

  worst = worst_second(met.filter(fault => fault.is_weather()), from)
  met.retain(fault => not fault.is_weather() or fault.overlaps(worst, worst + 1))

  // Faults draw their luck in turn, and it shouldn't matter how overlapping weather is listed.
  if met.count(fault => fault.is_weather()) > 1 { met.sort_by(fault => fault.garbles()) }
  met
}

// Of the seconds that this weather covers, from `from` on, the first with the least chance.
fn worst_second(weather: [Fault], from: Int) -> Int {
  proved require every fault in weather { from < fault.end }
  claim if any fault in weather { fault.garbles() == 100 } { is_blackout(weather, result) }

  var worst = from, least = Int.max_value(), covering = List<Fault>()
  in_order = weather.sorted_by(fault => fault.start)

  // The weather can only get worse as a fault begins.
  for index, fault in in_order {
    invariant every other in covering { in_order[..index].has(other) }
    invariant least >= 0
    invariant least > 0 or is_blackout(weather, worst)
    invariant least == 0 or every other in in_order[..index] {
      other.garbles() < 100
        or (covering.has(other) and in_order.get(index) is some(next) and next.start < other.end)
    }

    at = max(fault.start, from)
    covering.push(fault)
    if in_order.get(index + 1) is some(next) and next.start <= at { continue }

    covering.retain(other => at < other.end)
    chance = chance_through(covering)
    if chance < least {
      worst = at
      least = chance
    }
  }

  worst
}

spec fn is_blackout(weather: [Fault], at: Int) -> Bool {
  any fault in weather { fault.garbles() == 100 and fault.start <= at < fault.end }
}

// The chance of getting through all of this weather, in parts of 100^8. It's exact for eight
// faults, and beyond that it's rounded up, in the same way however they're listed.
fn chance_through(weather: [Fault]) -> Int {
  claim result >= 0 and (result == 0) == any fault in weather { fault.garbles() == 100 }

  var chance = 10_000_000_000_000_000
  for loss in weather.map(fault => fault.garbles()).sorted() {
    chance = (chance * (100 - loss)).ceil_div(100)
  }

  chance
}

// Each of the faults takes its share.
fn signal(edit rng: random.Rng, faults: [Fault], from: Int, until: Int) -> Signal {
  claim if result is :clear {
    every fault in faults {
      not (fault.overlaps(from, until) and fault.trouble is :equipment | :weather(100))
    }
  } else {
    any fault in faults {
      fault.overlaps(from, until) and fault.trouble is not (:link | :weather(0))
    }
  }

  var quality = Signal.clear
  for fault in faults {
    if not fault.overlaps(from, until) { continue }
    match fault.trouble {
      :weather(loss) => if happens(edit rng, loss) { quality = :garbled }
      :equipment => return :silent
      :link => {}
    }
  }

  quality
}

fn garble(frame: Frame, at: Int) -> Frame {
  require 0 <= at < frame.payload.head.size
  claim not (frame.is_intact() and result.is_intact())

  var bytes = copy frame.payload.head

  // A CRC-32 always shows a change to one byte, though it may miss a change to many.
  proof crc.crc32_shows_change(0, bytes, at, ~bytes[at])
  bytes[at] = ~bytes[at]
  Frame { ..frame, payload: Frozen.of(Contents { size: frame.payload.size, head: bytes }) }
}

fn Fault.overlaps(self, from: Int, until: Int) -> Bool { @start < until and from < @end }

fn Fault.is_weather(self) -> Bool { @trouble is :weather(_) }

fn Fault.garbles(self) -> Percent {
  if @trouble is :weather(loss) { loss } else { 0 }
}

spec fn Fault.stops_all(self, from: Int, until: Int) -> Bool {
  @overlaps(from, until) and @trouble is :equipment | :weather(100)
}

fn happens(edit rng: random.Rng, percent: Percent) -> Bool { rng.below(100) < percent }
