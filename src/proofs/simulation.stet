// Terms for the claims about whole runs.
part of simulation

// Each of a log's portions is in the archive, still aboard, or noted as not kept.
pub spec fn is_accounted_for(
  file: FileId,
  count: Int,
  archive: Archive,
  satellite: Satellite,
) -> Bool {
  every index in 0..count {
    archive.portions.has(Portion { file, index })
      or satellite.recorder.has(Portion { file, index })
      or (satellite.cut_short.get(file) is some(intake)
        and (intake.turns_away(index) or intake.loses(index)))
  }
}

spec fn World.has_recorded(self, file: FileId) -> Bool {
  @logs.get(file) is some(log) and is_accounted_for(file, log.size, @planner.archive, @satellite)
}

spec fn World.will_record(self, file: FileId) -> Bool {
  any next in @agenda.items() { next.action is :record(due) and due == file }
}

spec fn is_backed_by(action: Action, archive: Archive) -> Bool {
  match action {
    :send_command(_, command) | :deliver(_, :command(command)) => command.is_backed_by(archive)
    :get_through(upload) => upload.command.is_backed_by(archive)
    else => true
  }
}

spec fn is_true_to(action: Action, logs: [List<Payload>]) -> Bool {
  match action {
    :deliver(_, :report(report)) => report.is_true_to(logs)
    :get_through(upload) => upload.is_true_to(logs)
    else => true
  }
}

spec fn has_no_repeats(action: Action) -> Bool {
  match action {
    :send_command(_, command) | :deliver(_, :command(command)) => command.plan.has_no_repeats()
    :get_through(upload) => upload.has_no_repeats()
    else => true
  }
}

// The pass has an uplink, and this is one of its first 900 seconds, in which the radio may work.
spec fn can_get_through(pass: PassId, at: Int, mission: Mission, conditions: [Conditions]) -> Bool {
  window = mission.passes.get(pass) else return false
  local = conditions.get(window.station) else return false
  window.has_uplink
    and window.start <= at < window.end
    and at - window.start < 900
    and local.may_hear(at)
}

spec fn is_possible(action: Action, at: Int, mission: Mission, conditions: [Conditions]) -> Bool {
  action is not :get_through(upload) or can_get_through(upload.pass, at, mission, conditions)
}

spec fn Upload.is_true_to(self, logs: [List<Payload>]) -> Bool {
  @opening is not some(burst) or burst.is_true_to(logs)
}

spec fn Upload.has_no_repeats(self) -> Bool {
  @command.plan.has_no_repeats() and (@opening is not some(burst) or burst.has_no_repeats())
}

spec fn Downlink.is_true_to(self, logs: [List<Payload>]) -> Bool {
  match self {
    :steady(burst) => burst.is_true_to(logs)
    :changed(early, rest) => early.is_true_to(logs) and rest.is_true_to(logs)
  }
}

spec fn Downlink.copies(self, portion: Portion) -> Int {
  match self {
    :steady(burst) => burst.copies(portion)
    :changed(early, rest) => early.copies(portion) + rest.copies(portion)
  }
}
