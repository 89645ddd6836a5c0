// What can go wrong at a station, and when.
import ./mission { Seconds }

pub type Percent = Int where 0 <= it <= 100

// A link that lost everything would have its station repeat a report forever.
pub type LinkLoss = Int where 0 <= it <= 99

pub type Trouble =
  | weather(Percent)  // Garbles this share of what's sent by radio.
  | equipment         // The station's radio is off.
  | link              // The station is cut off from the planner.

pub data Fault { trouble: Trouble, start: Seconds, end: Seconds } where start < end

pub fn Fault.overlaps(self, from: Int, until: Int) -> Bool { @start < until and from < @end }

pub fn Fault.is_weather(self) -> Bool { @trouble is :weather(_) }

pub fn Fault.garbles(self) -> Percent {
  if @trouble is :weather(loss) { loss } else { 0 }
}

// While it lasts, nothing gets through by radio.
pub spec fn Fault.stops_all(self) -> Bool { @trouble is :equipment | :weather(100) }

// It never keeps anything from getting through by radio.
pub spec fn Fault.stops_nothing(self) -> Bool { @trouble is :link | :weather(0) }

// The faults that cover any second from `from`, and before `until`, as they're listed.
pub fn during(faults: [Fault], from: Int, until: Int) -> List<Fault> {
  faults.filter(fault => fault.overlaps(from, until))
}

// Some consecutive seconds that all have the same faults.
pub data Spell { met: List<Fault>, end: Int }

// The spell that lasts from `start` until a fault begins or ends, or else until `until`.
pub fn spell_from(faults: [Fault], start: Int, until: Int) -> Spell {
  require start < until
  claim start < result.end <= until
  claim every at in start..result.end {
    every fault: Fault {
      result.met.has(fault) == (faults.has(fault) and fault.start <= at < fault.end)
    }
  }

  met = during(faults, start, start + 1)
  var end = until
  if met.min_by(fault => fault.end) is some(first) { end = min(end, first.end) }
  for done, fault in faults {
    invariant every other in faults[..done] { other.start <= start or end <= other.start }
    invariant every other in met { end <= other.end }

    if end == start + 1 { break }  // This saves a search where weather is listed by the second.
    if fault.start > start { end = min(end, fault.start) }
  }

  Spell { met, end }
}

// What goes wrong at one station. No node can see this.
pub data Conditions { loss: LinkLoss = 0, duplication: Percent = 0, faults: List<Fault> = [] }

// No fault stops all of the radio's traffic in this second.
pub spec fn Conditions.may_hear(self, at: Int) -> Bool {
  every fault in @faults { not (fault.start <= at < fault.end and fault.stops_all()) }
}

// No fault stops any of it.
pub spec fn Conditions.must_hear(self, at: Int) -> Bool {
  every fault in @faults { not (fault.start <= at < fault.end) or fault.stops_nothing() }
}
