// The simulated world between the nodes. This file has the ground links, and radio.stet has the
// radio. They share one source of luck, so a draw that's added or moved changes every seed's run.
part radio

import crc
import random
import ./faults { Conditions, Fault, Percent, Spell, during, spell_from }
import ./messages { Frame }
import ./mission { Mission, Pass, PassId, StationId }
import ./portions { Contents }
import ./weather { deciding_faults }

pub type Network { pub readonly conditions: List<Conditions>, rng: random.Rng }

// `conditions` has an entry for each station.
pub fn Network.new(conditions: [Conditions], seed: Int) -> Network {
  Network { conditions, rng: random.new(seed) }
}

// The times at which a message between a station and the planner arrives: never, once or twice.
pub fn Network.arrivals(edit self, mission: Mission, station: StationId, now: Int) -> List<Int> {
  site = mission.sites[station]
  copies = if happens(edit @rng, @conditions[station].duplication) { 2 } else { 1 }
  var times = List<Int>()
  for _ in 0..copies {
    arrival = now + site.delay + @rng.below(site.jitter + 1)
    is_cut = @is_cut_off(station, now) or @is_cut_off(station, arrival)
    if not is_cut and not happens(edit @rng, @conditions[station].loss) { times.push(arrival) }
  }

  times
}

fn Network.is_cut_off(self, station: StationId, now: Int) -> Bool {
  @conditions[station].faults.any(fault => fault.trouble is :link and fault.overlaps(now, now + 1))
}

fn happens(edit rng: random.Rng, percent: Percent) -> Bool { rng.below(100) < percent }
