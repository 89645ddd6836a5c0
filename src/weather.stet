// A frame may take several seconds to send, and has the weather of the worst of them.
import ./faults { Fault, during }

// The faults that decide what becomes of a frame. Of the weather, only its worst second counts.
pub fn deciding_faults(faults: [Fault], from: Int, until: Int) -> List<Fault> {
  require from < until
  claim every fault in result { faults.has(fault) and fault.overlaps(from, until) }

  // Whatever stops all traffic, in any of the frame's seconds, stops the frame.
  claim (any fault in faults { fault.overlaps(from, until) and fault.stops_all() })
    == any fault in result { fault.stops_all() }

  var met = during(faults, from, until)

  // Unless some weather begins partway, the first second has all of it, and so is the worst.
  if met.any(fault => fault.is_weather() and fault.start > from) {
    worst = worst_second(met.filter(fault => fault.is_weather()), from)
    met.retain(fault => not fault.is_weather() or fault.overlaps(worst, worst + 1))
  }

  // Faults draw their luck in turn, so overlapping weather is sorted, to give the same luck however
  // it's listed. A lone weather fault has to stay where it is. Sorting would put it after any
  // broken equipment, which ends the draws, and that would change what existing seeds give.
  if met.count(fault => fault.is_weather()) > 1 { met.sort_by(fault => fault.garbles()) }
  met
}

// Of the seconds that this weather covers, from `from` on, the first with the least chance.
fn worst_second(weather: [Fault], from: Int) -> Int {
  proved require every fault in weather { from < fault.end }
  claim if any fault in weather { fault.garbles() == 100 } { is_blackout(weather, result) }

  var worst = from, least = Int.max_value(), covering = List<Fault>()
  in_order = weather.sorted_by(fault => fault.start)

  // The weather can only get worse as a fault begins.
  for index, fault in in_order {
    invariant every other in covering { in_order[..index].has(other) }
    invariant least >= 0
    invariant least > 0 or is_blackout(weather, worst)
    invariant least == 0 or every other in in_order[..index] {
      other.garbles() < 100
        or (covering.has(other) and in_order.get(index) is some(next) and next.start < other.end)
    }

    at = max(fault.start, from)
    covering.push(fault)
    if in_order.get(index + 1) is some(next) and next.start <= at { continue }

    covering.retain(other => at < other.end)
    chance = chance_through(covering)
    if chance < least {
      worst = at
      least = chance
    }
  }

  worst
}

spec fn is_blackout(weather: [Fault], at: Int) -> Bool {
  any fault in weather { fault.garbles() == 100 and fault.start <= at < fault.end }
}

// The chance of getting through all of this weather, in parts of 100^8. It's exact for eight
// faults, and beyond that it's rounded up, in the same way however they're listed.
fn chance_through(weather: [Fault]) -> Int {
  claim result >= 0 and (result == 0) == any fault in weather { fault.garbles() == 100 }

  var chance = 10_000_000_000_000_000
  for loss in weather.map(fault => fault.garbles()).sorted() {
    chance = (chance * (100 - loss)).ceil_div(100)
  }

  chance
}
