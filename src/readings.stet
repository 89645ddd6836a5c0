// What an observer measures aboard the satellite during a run, for the summary.
import ./journal { Contact, Event }
import ./reserves { Reserve }
import ./satellite { Satellite }

pub data Readings {
  peak_used: Int = 0,                        // The recorder's bytes at its fullest.
  peak_held: Map<Int, Int> = Map(),          // The same for each priority.
  in_force_from: Map<Reserve, Int> = Map(),  // The orders that the satellite has kept to.
}

// Reads the satellite just after an event. Only a new log can raise a peak, and only a new plan can
// bring an order into force.
pub fn Readings.update(edit self, event: Event, satellite: Satellite) {
  match event {
    :recorded(file, _) => {
      @peak_used = max(@peak_used, satellite.used)
      priority = satellite.priorities[file]
      edit peak = @peak_held.get_or_insert(priority, 0)
      peak = max(peak, satellite.held_by(priority))
    }
    :contact(Contact { uplink: :delivered(heard), .. }) => for reserve in satellite.reserves {
      if reserve.ordered_at is not none and not @in_force_from.has(reserve) {
        @in_force_from[reserve] = heard.at
      }
    }
    else => {}
  }
}
