// What can go wrong at a station, and when.
import ./mission { Seconds }

pub type Percent = Int where 0 <= it <= 100

// A link that lost everything would have its station repeat a report forever.
pub type LinkLoss = Int where 0 <= it <= 99

pub type Trouble =
  | weather(Percent)  // Garbles this share of what's sent by radio.
  | equipment         // The station's radio is off.
  | link              // The station is cut off from the planner.

pub data Fault { trouble: Trouble, start: Seconds, end: Seconds } where start < end

// What goes wrong at one station. No node can see this.
pub data Conditions { loss: LinkLoss = 0, duplication: Percent = 0, faults: List<Fault> = [] }

// No fault stops all of the radio's traffic in this second.
pub spec fn Conditions.may_hear(self, at: Int) -> Bool {
  every fault in @faults {
    not (fault.start <= at < fault.end and fault.trouble is :equipment | :weather(100))
  }
}

// No fault stops any of it.
pub spec fn Conditions.must_hear(self, at: Int) -> Bool {
  every fault in @faults {
    not (fault.start <= at < fault.end) or fault.trouble is :link | :weather(0)
  }
}

pub fn Fault.overlaps(self, from: Int, until: Int) -> Bool { @start < until and from < @end }

pub fn Fault.is_weather(self) -> Bool { @trouble is :weather(_) }

pub fn Fault.garbles(self) -> Percent {
  if @trouble is :weather(loss) { loss } else { 0 }
}

pub spec fn Fault.stops_all(self, from: Int, until: Int) -> Bool {
  @overlaps(from, until) and @trouble is :equipment | :weather(100)
}
