// What can go wrong at a station, and when.
import ./mission { Seconds }

pub type Percent = Int where 0 <= it <= 100

// A link that lost everything would have its station repeat a report forever.
pub type LinkLoss = Int where 0 <= it <= 99

pub type Trouble =
  | weather(Percent)  // Garbles this share of what's sent by radio.
  | equipment         // The station's radio is off.
  | link              // The station is cut off from the planner.

pub data Fault { trouble: Trouble, start: Seconds, end: Seconds } where start < end

pub fn Fault.overlaps(self, from: Int, until: Int) -> Bool { @start < until and from < @end }

pub fn Fault.is_weather(self) -> Bool { @trouble is :weather(_) }

pub fn Fault.garbles(self) -> Percent {
  if @trouble is :weather(loss) { loss } else { 0 }
}

// While it lasts, nothing gets through by radio.
pub spec fn Fault.stops_all(self) -> Bool { @trouble is :equipment | :weather(100) }

// It never keeps anything from getting through by radio.
pub spec fn Fault.stops_nothing(self) -> Bool { @trouble is :link | :weather(0) }

// The faults that cover any second from `from`, and before `until`, as they're listed.
pub fn during(faults: [Fault], from: Int, until: Int) -> List<Fault> {
  var met = List<Fault>()
  refill(edit met, faults, from, until)
  met
}

// The same, for a loop that reuses its list.
pub fn refill(edit met: List<Fault>, faults: [Fault], from: Int, until: Int) {
  claim met == faults.filter(fault => fault.overlaps(from, until))

  met.clear()
  for fault in faults {
    if fault.overlaps(from, until) { met.push(fault) }
  }
}

// What goes wrong at one station. No node can see this.
pub data Conditions { loss: LinkLoss = 0, duplication: Percent = 0, faults: List<Fault> = [] }

// No fault stops all of the radio's traffic in this second.
pub spec fn Conditions.may_hear(self, at: Int) -> Bool {
  every fault in @faults { not (fault.start <= at < fault.end and fault.stops_all()) }
}

// No fault stops any of it.
pub spec fn Conditions.must_hear(self, at: Int) -> Bool {
  every fault in @faults { not (fault.start <= at < fault.end) or fault.stops_nothing() }
}
