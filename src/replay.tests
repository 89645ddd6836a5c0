// A slow model of the satellite and the radio, which goes second by second and slot by slot, by the
// rules in NOTES.md. It shares none of their code, and knows nothing of partial weather.
import ./intake { Intake }
import ./journal { Heard, Uplink }
import ./messages { Command, Plan, Status }
import ./mission { FileId, PassId }
import ./portions { Portion, Run }
import ./reserves { Reserve }
import ./scenario { Scenario }

pub data Slot { number: Int, portion: Portion, status: Status, is_caught: Bool }

pub data Flight {
  uplink: Uplink,
  plan: Int? = none,
  slots: List<Slot> = [],  // Those that aren't empty.
  heard_first: Status? = none,
  heard_last: Status? = none,
}

pub fn Flight.reported_status(self) -> Status? {
  @heard_last else @slots.last_where(slot => slot.is_caught)?.status else @heard_first
}

pub data Replay {
  scenario: Scenario,
  flights: List<Flight>,
  aboard: Set<Portion> = Set(),
  not_kept: List<Run> = [],
  cut_short: Map<FileId, Intake> = Map(),
  plan: Plan? = none,
  peaks: Map<Int, Int> = Map(),  // By priority.
  orders_heard: Map<Reserve, Int> = Map(),
}

// Plays a whole run. `held` has the commands that the stations had as their passes opened.
pub fn play(scenario: Scenario, held: Map<PassId, Command>) -> Replay {
  passes = scenario.mission.passes
  var replay = Replay {
    scenario,
    flights: passes.map(window => Flight {
      uplink: if window.has_uplink { :no_command } else { :unavailable },
    }),
  }

  times = passes.map(window => window.end) + scenario.mission.files.map(log => log.recorded_at)
  for now in 0..=(times.max() else 0) {
    for file, log in scenario.mission.files {
      if log.recorded_at == now { replay.record(file) }
    }

    for pass, window in passes {
      if not (window.start <= now < window.end) { continue }
      is_trying =
        replay.flights[pass].uplink is :no_command | :spoiled(_) and now < window.start + 900
      if is_trying and held.get(pass) is some(command) { replay.try_command(pass, command, now) }
      if now == window.start
          or (replay.flights[pass].uplink is :delivered(heard) and heard.at == now) {
        replay.settle(pass, now)
      }
    }
  }

  replay
}

fn Replay.record(edit self, file: FileId) {
  mission = @scenario.mission
  log = @scenario.logs[file]
  free = mission.recorder_bytes - @bytes_aboard(_ => true)
  unused = @in_force()
    .filter(reserve => reserve.priority > mission.files[file].priority)
    .sum(reserve => max(reserve.bytes - @bytes_aboard(priority => priority == reserve.priority), 0))
  var refused = List<Portion>(), intake = Intake { kept: 0 }
  for index in 0..log.size {
    portion = Portion { file, index }
    needed = log[..index + 1].sum(payload => payload.size)
    if needed + unused <= free {
      @aboard.add(portion)
      intake.kept += 1
    } else {
      refused.push(portion)
      if needed <= free { intake.turned_away += 1 } else { intake.lost += 1 }
    }
  }

  @not_kept.extend(portions.runs_of(refused))
  if not refused.is_empty() { @cut_short[file] = intake }
  for other in mission.files {
    held = @bytes_aboard(priority => priority == other.priority)
    @peaks[other.priority] = max(@peaks.get(other.priority) else 0, held)
  }
}

fn Replay.in_force(self) -> List<Reserve> {
  if @plan is some(plan) { return plan.reserves }
  @scenario.mission.reserves.filter(reserve => reserve.ordered_at is none)
}

fn Replay.bytes_aboard(self, counts_priority: fn(Int) -> Bool) -> Int {
  @aboard.keys()
    .filter(portion => counts_priority(@scenario.mission.files[portion.file].priority))
    .sum(portion => @scenario.logs[portion.file][portion.index].size)
}

fn Replay.try_command(edit self, pass: PassId, command: Command, now: Int) {
  number = command.plan.number
  if not @is_clear(pass, now) {
    @flights[pass].uplink = :spoiled(number)
    return
  }

  var freed = List<Portion>()
  for receipt in command.receipts {
    if @aboard.swap_remove(receipt.portion()) { freed.push(receipt.portion()) }
  }

  heard = Heard { plan: number, at: now, freed: portions.runs_of(freed.sorted()) }
  if number > (@plan?.number else 0) {
    for order in command.plan.reserves {
      if not @in_force().has(order) { @orders_heard[order] = now }
    }

    @plan = command.plan.value
    @flights[pass].uplink = :delivered(heard)
  } else {
    @flights[pass].uplink = :overtaken(heard)
  }
}

// Decides the status, and what goes in each of the pass's slots that hasn't begun.
fn Replay.settle(edit self, pass: PassId, now: Int) {
  window = @scenario.mission.passes[pass]
  size = @scenario.mission.portion_bytes
  rate = window.bytes_per_second
  status = Status { plan: @plan?.number, not_kept: @not_kept }
  var slots = @flights[pass].slots.filter(slot => window.start + slot.number * size / rate < now)
  listed = if @plan is some(plan) {
    portions.expand(plan.assignments[pass])
  } else {
    List<Portion>()
  }

  for number in 0..(window.end - window.start) * rate / size {
    seconds = List.filled_by(size, byte => window.start + (number * size + byte) / rate)
    if seconds[0] < now { continue }
    portion = listed.first_where(
      next => @aboard.has(next) and slots.all(slot => slot.portion != next)
    ) else break
    slots.push(Slot { number, portion, status, is_caught: seconds.all(at => @is_clear(pass, at)) })
  }

  @flights[pass].slots = slots
  @flights[pass].plan = status.plan
  if now == window.start and @is_clear(pass, now) { @flights[pass].heard_first = status }
  if @is_clear(pass, window.end - 1) { @flights[pass].heard_last = status }
}

fn Replay.is_clear(self, pass: PassId, now: Int) -> Bool {
  faults = @scenario.conditions[@scenario.mission.passes[pass].station].faults
  not faults.any(fault => fault.trouble is not :link and fault.start <= now < fault.end)
}
