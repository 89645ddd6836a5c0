// A ground station's rules. It holds each command for its pass, and repeats each report until the
// planner acknowledges it.
import ./archive { Archive }
import ./messages { Command, Frame, Report, Status }
import ./mission { Pass, PassId, Site }
import ./portions { Payload }

// The pause before a report is repeated doubles from the first of these to the second.
const first_pause = 10
const longest_pause = 3600

const max_tries = 900

type Unacknowledged { report: Frozen<Report>, pause: Int = first_pause }

pub type Station {
  round_trip: Int,
  commands: Map<PassId, Command> = Map(),
  catches: Map<PassId, Report> = Map(),  // For the passes that are open.
  outbox: Map<PassId, Unacknowledged> = Map(),
}
  // No damaged frame is kept, and nothing is filed under the wrong pass.
  claim every pass, report in @catches { is_sound(report, pass) }
  claim every pass, waiting in @outbox { is_sound(waiting.report, pass) }
  claim every pass, command in @commands { command.plan.carrier == pass }

  claim every _, command in @commands { command.plan.has_no_repeats() }

spec fn is_sound(report: Report, pass: PassId) -> Bool {
  report.pass == pass and every frame in report.frames { frame.is_intact() }
}

pub spec fn Station.is_backed_by(self, archive: Archive) -> Bool {
  every _, command in @commands { command.is_backed_by(archive) }
}

pub spec fn Station.is_true_to(self, logs: [List<Payload>]) -> Bool {
  (every _, report in @catches { report.is_true_to(logs) })
    and every _, waiting in @outbox { waiting.report.is_true_to(logs) }
}

pub data Sending { report: Frozen<Report>, repeat_after: Int }

pub fn Station.new(site: Site) -> Station { Station { round_trip: 2 * site.longest_delay() } }

pub fn Station.hold(edit self, command: Command) {
  proved require command.plan.has_no_repeats()

  @commands[command.plan.carrier] = command
}

// Starts to listen, and returns the command to send up, if it came in time.
pub fn Station.open(edit self, pass: PassId) -> Command? {
  claim result == (old @commands).get(pass)

  @catches[pass] = Report { pass }
  @commands.swap_remove(pass)
}

// A command is tried once a second, from when its pass opens until it gets through or this time
// comes.
pub fn gives_up_at(window: Pass) -> Int { min(window.start + max_tries, window.end) }

pub fn Station.hear_status(edit self, pass: PassId, status: Status) {
  @catches[pass].status = status
}

// Returns false if the frame was damaged, and so was dropped.
pub fn Station.hear_frame(edit self, pass: PassId, take frame: Frame) -> Bool {
  claim result == (old frame).is_intact()
  claim if result {
    @catches[pass].frames == (old @catches)[pass].frames + [old frame]
  }

  if not frame.is_intact() { return false }
  @catches[pass].frames.push(frame)
  true
}

pub fn Station.close(edit self, pass: PassId) {
  claim @outbox.get(pass)?.report.value == (old @catches).get(pass)

  report = @catches.swap_remove(pass) else panic("a pass opens before it closes")
  @outbox[pass] = Unacknowledged { report: Frozen.of(report) }
}

// Returns a closed pass's report to send now, or none once it has been acknowledged.
pub fn Station.send_report(edit self, pass: PassId) -> Sending? {
  claim result?.report == (old @outbox).get(pass)?.report
  claim if result is some(sending) { is_sound(sending.report, pass) }

  // Sending a report doesn't use it up.
  claim every other: PassId {
    @outbox.get(other)?.report == (old @outbox).get(other)?.report
  }

  edit waiting = @outbox.get(pass) else return none
  sending = Sending { report: waiting.report, repeat_after: @round_trip + waiting.pause }
  waiting.pause = min(2 * waiting.pause, longest_pause)
  sending
}

pub fn Station.hear_acknowledgment(edit self, pass: PassId) { _ = @outbox.swap_remove(pass) }
