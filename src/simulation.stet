// Runs the nodes against the simulated network. It keeps time and carries messages, and tells the
// journal and the readings of each event. The nodes make every decision.
part flight, proofs/simulation

import ./archive { Archive }
import ./faults { Conditions }
import ./journal { Contact, Entry, Event, Heard, Stretch, Uplink }
import ./messages { Command, Report }
import ./mission { FileId, Mission, Pass, PassId }
import ./network { Network }
import ./planner { Planner }
import ./portions { Payload, Portion }
import ./readings { Readings }
import ./satellite { Burst, Satellite }
import ./scenario { Scenario }
import ./station { Station }

pub data Outcome {
  journal: List<Entry>,
  archive: Archive,
  satellite: Satellite,
  readings: Readings,
}

type Message = command(Frozen<Command>) | report(Frozen<Report>) | acknowledgment

type Action =
  | book(PassId)
  | record(FileId)
  | close(PassId)
  | send_report(PassId)
  | deliver(PassId, Message)
  | revise(PassId)
  | send_command(PassId, Frozen<Command>)
  | get_through(Frozen<Upload>)
  | open(PassId)

// Within one second, bookings come first, news travels before plans are made, and plans come before
// passes open. A command acts before any pass that's still to open, so even one that gets through
// at its first try governs the later passes of that second.
table phase(action: Action) -> Int {
  :book(_)                          => 0
  :record(_) or :close(_) or :send_report(_) or :deliver(_, _) => 1
  :revise(_) or :send_command(_, _) => 2
  :get_through(_)                   => 3
  :open(_)                          => 4
}

data Scheduled { at: Int, sequence: Int, action: Action }

fn is_sooner(a: Scheduled, b: Scheduled) -> Bool {
  (a.at, phase(a.action), a.sequence) < (b.at, phase(b.action), b.sequence)
}

type World {
  mission: Mission,
  logs: List<List<Payload>>,
  planner: Planner,
  stations: List<Station>,
  satellite: Satellite,
  network: Network,
  now: Int = 0,
  agenda: Heap<Scheduled> = Heap(),
  next_sequence: Int = 0,
  journal: List<Entry> = [],
  readings: Readings = Readings {},
}
  // No command, on a link or at a station, has a receipt for anything that the planner hasn't
  // stored.
  claim every next in @agenda.items() { is_backed_by(next.action, @planner.archive) }
  claim every station in @stations { station.is_backed_by(@planner.archive) }

  // Every copy of a portion, wherever it's kept, has the bytes that were recorded.
  claim every portion, payload in @satellite.recorder {
    portions.is_original(@logs, portion, payload)
  }
  claim every station in @stations { station.is_true_to(@logs) }
  claim every next in @agenda.items() { is_true_to(next.action, @logs) }
  claim @planner.archive.is_true_to(@logs)

  claim @satellite.capacity == @mission.recorder_bytes
  claim @satellite.priorities == @mission.files.map(log => log.priority)

  claim every next in @agenda.items() { has_no_repeats(next.action) }

  // A command is due at the satellite in a second in which it can get through.
  claim every next in @agenda.items() {
    is_possible(next.action, next.at, @mission, @network.conditions)
  }

  claim every method except [station_of] { @network.conditions == old @network.conditions }

  // A portion leaves the recorder only if it's in the archive, and then it stays there.
  claim every method except [station_of] {
    every portion, _ in old @satellite.recorder {
      @satellite.recorder.has(portion) or @planner.archive.portions.has(portion)
    }
  }

  claim every method except [station_of] {
    every portion, _ in old @planner.archive.portions { @planner.archive.portions.has(portion) }
  }

  // Nor is a log forgotten that was cut short, or that's still to come.
  claim every method except [station_of] {
    every file, intake in old @satellite.cut_short { @satellite.cut_short.get(file) == intake }
  }

  claim every method except [station_of] {
    every file: FileId { not (old self).will_record(file) or @will_record(file) }
  }

// Runs until every pass is over and every report is acknowledged.
pub fn run(scenario: Scenario, seed: Int) -> Outcome {
  claim result.archive.is_true_to(scenario.logs)

  // The recorder has just the room that the scenario gives it.
  claim result.satellite.capacity == scenario.mission.recorder_bytes

  // No data vanishes.
  claim every file in 0..scenario.mission.files.size {
    scenario.logs.get(file) is some(log)
      and is_accounted_for(file, log.size, result.archive, result.satellite)
  }

  var world = World(scenario, seed)
  while world.agenda.pop(is_sooner) is some(next) {
    invariant every file in 0..scenario.mission.files.size {
      world.has_recorded(file) or world.will_record(file)
    }

    world.now = next.at
    world.perform(next.action)
  }

  Outcome {
    journal: world.journal,
    archive: world.planner.archive,
    satellite: world.satellite,
    readings: world.readings,
  }
}

fn World.new(scenario: Scenario, seed: Int) -> World {
  claim result.logs == scenario.logs and result.mission == scenario.mission
  claim result.network.conditions == scenario.conditions
  claim every file in 0..scenario.mission.files.size { result.will_record(file) }

  mission = scenario.mission
  var world = World {
    mission,
    logs: scenario.logs,
    planner: Planner(mission),
    stations: mission.sites.map(site => Station(site)),
    satellite: Satellite(mission),
    network: Network(scenario.conditions, seed),
  }

  for file, log in mission.files { world.schedule(log.recorded_at, :record(file)) }
  for pass, window in mission.passes {
    if window.booked_at is some(at) { world.schedule(at, :book(pass)) }
    if planner.send_times(mission, pass).first() is some(at) { world.schedule(at, :revise(pass)) }
    world.schedule(window.start, :open(pass))
    world.schedule(window.end, :close(pass))
  }

  world
}

fn World.perform(edit self, action: Action) {
  proved require is_backed_by(action, @planner.archive) and is_true_to(action, @logs)
  proved require has_no_repeats(action) and is_possible(action, @now, @mission, @network.conditions)
  claim if action is :record(file) { @has_recorded(file) }
  claim every file: FileId { not (old self).has_recorded(file) or @has_recorded(file) }

  // Apart from recording, which leaves its reserves alone, the satellite changes only in a second
  // in which a command can get through.
  claim identical(@satellite, old @satellite) or match action {
    :record(_) => @satellite.reserves == old @satellite.reserves
    :get_through(upload) => can_get_through(upload.pass, @now, @mission, @network.conditions)
    else => false
  }

  match action {
    :book(pass) => @note(:booked(pass))
    :record(file) => @record(file)
    :revise(pass) => @revise(pass)
    :send_command(pass, command) => @send(pass, :command(command))
    :get_through(upload) => @get_through(upload)
    :open(pass) => @open(pass)
    :close(pass) => {
      @station_of(pass).close(pass)
      @send_report(pass)
    }
    :send_report(pass) => @send_report(pass)
    :deliver(pass, message) => @deliver(pass, message)
  }
}

fn World.record(edit self, file: FileId) {
  intake = @satellite.record(file, @logs[file])
  @note(:recorded(file, intake))
}

fn World.revise(edit self, carrier: PassId) {
  command = Frozen.of(@planner.revise(carrier, @now))
  overdue = List.filled_by(carrier, pass => pass).filter(pass => @planner.is_overdue(pass, @now))
  @note(:planned(command.plan, overdue))
  for at in planner.send_times(@mission, carrier) { @schedule(at, :send_command(carrier, command)) }
}

fn World.send_report(edit self, pass: PassId) {
  sending = @station_of(pass).send_report(pass) else return
  @send(pass, :report(sending.report))
  @schedule(@now + sending.repeat_after, :send_report(pass))
}

fn World.deliver(edit self, pass: PassId, message: Message) {
  proved require is_backed_by(:deliver(pass, message), @planner.archive)
  proved require is_true_to(:deliver(pass, message), @logs)
  proved require has_no_repeats(:deliver(pass, message))

  match message {
    :command(command) => @station_of(pass).hold(command)
    :acknowledgment => @station_of(pass).hear_acknowledgment(pass)
    :report(report) => {
      if @planner.hear_report(report, @now) is some(stored) {
        @note(:reported(pass, portions.runs_of(stored)))
      }

      @send(pass, :acknowledgment)
    }
  }
}

// Puts a message, going either way, on the link between the planner and the pass's station.
fn World.send(edit self, pass: PassId, message: Message) {
  proved require is_backed_by(:deliver(pass, message), @planner.archive)
  proved require is_true_to(:deliver(pass, message), @logs)
  proved require has_no_repeats(:deliver(pass, message))

  for at in @network.arrivals(@mission, @mission.passes[pass].station, @now) {
    @schedule(at, :deliver(pass, message))
  }
}

fn World.station_of(self, pass: PassId) -> edit Station { @stations[@mission.passes[pass].station] }

fn World.schedule(edit self, at: Int, take action: Action) {
  proved require is_backed_by(action, @planner.archive) and is_true_to(action, @logs)
  proved require has_no_repeats(action) and is_possible(action, at, @mission, @network.conditions)
  claim if old action is :record(file) { @will_record(file) }

  @agenda.push(Scheduled { at, sequence: @next_sequence, action }, is_sooner)
  @next_sequence += 1
}

fn World.note(edit self, take event: Event) {
  @readings.update(event, @satellite)
  journal.add(edit @journal, @mission, @now, event)
}
