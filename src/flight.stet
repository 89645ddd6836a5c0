// Plays one pass over the radio. Its command goes up first, in the second that it gets through, and
// all that the pass sends then goes down at once. The station tells nobody until the pass closes.
part of simulation

// A command that will get through. If that's after its pass's first second, `opening` has what the
// satellite settled on without it.
data Upload { pass: PassId, command: Command, opening: Burst? }

// All that a pass sends, whether its plan stays the same or changes partway.
type Downlink = steady(Burst) | changed(early: Burst, rest: Burst)

// Finds when the pass's command will get through. If none will, the pass has nothing to wait for.
fn World.open(edit self, pass: PassId) {
  window = @mission.passes[pass]
  var uplink: Uplink = if window.has_uplink { :no_command } else { :unavailable }
  if @station_of(pass).open(pass) is some(command) and window.has_uplink {
    if @network.first_heard(window.station, window.start, station.gives_up_at(window)) is some(at) {
      opening: Burst? = if at > @now { @satellite.open(pass) } else { none }
      @schedule(at, :get_through(Frozen.of(Upload { pass, command, opening })))
      return
    }

    uplink = :spoiled(command.plan.number)
  }

  @fly(pass, uplink, :steady(@satellite.open(pass)))
}

fn World.get_through(edit self, upload: Upload) {
  proved require upload.command.is_backed_by(@planner.archive)
  proved require upload.is_true_to(@logs) and upload.has_no_repeats()

  uplink = @hand_over(upload.command)
  downlink: Downlink = match upload.opening {
    none => :steady(@satellite.open(upload.pass))
    some(opening) if uplink is :overtaken(_) => :steady(opening)
    some(opening) => {
      (early, rest) = @satellite.change_over(@mission, upload.pass, opening, @now)
      :changed(early, rest)
    }
  }

  @fly(upload.pass, uplink, downlink)
}

// Has the satellite obey a command, and says what came of it.
fn World.hand_over(edit self, command: Command) -> Uplink {
  proved require command.is_backed_by(@planner.archive) and command.plan.has_no_repeats()

  // A plan that's called delivered is the one that the satellite now follows.
  claim match result {
    :delivered(heard) => heard.at == @now and @satellite.plan_number() == heard.plan
    :overtaken(heard) =>
      heard.at == @now and @satellite.plan_number() is some(followed) and followed > heard.plan
    else => false
  }

  freed = @satellite.obey(command)
  heard = Heard { plan: command.plan.number, at: @now, freed: portions.runs_of(freed.sorted()) }
  if @satellite.plan_number() == heard.plan { :delivered(heard) } else { :overtaken(heard) }
}

// Sends down all of a pass, and notes it in the journal.
fn World.fly(edit self, pass: PassId, take uplink: Uplink, downlink: Downlink) {
  proved require downlink.is_true_to(@logs)

  // No pass sends the same portion twice.
  proved require every portion: Portion { downlink.copies(portion) <= 1 }

  Pass { start, end, .. } = @mission.passes[pass]
  var contact = Contact { pass, uplink }
  match downlink {
    :steady(burst) => @send_down(burst, [start, end - 1], edit contact)
    :changed(early, rest) => {
      @send_down(early, [start], edit contact)
      @send_down(rest, [end - 1], edit contact)
    }
  }

  @note(:contact(contact))
}

// Sends a burst to the station, and adds it to the contact. Its status goes with every frame, and
// by itself in each of `status_seconds`.
fn World.send_down(edit self, burst: Burst, status_seconds: [Int], edit contact: Contact) {
  proved require burst.is_true_to(@logs)

  pass = contact.pass
  channel = @network.channel(@mission, pass)
  var has_caught_any = false
  for position, sent in burst.frames {
    frame = @network.downlink(@mission, channel, burst.first_slot + position, sent) else continue
    if @station_of(pass).hear_frame(pass, frame) {
      portions.add_to_runs(edit contact.caught, frame.portion)
      has_caught_any = true
    }
  }

  if has_caught_any
      or status_seconds.any(at => @network.is_heard(@mission.passes[pass].station, at)) {
    @station_of(pass).hear_status(pass, burst.status)
  }

  runs = portions.runs_of(burst.portions())
  contact.plan = burst.status.plan
  contact.stretches.push(Stretch { first_slot: burst.first_slot, runs })
}
