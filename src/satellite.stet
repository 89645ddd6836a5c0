// The satellite's rules. It records logs, sends what its plan says, and frees what it has receipts
// for.
import ./intake { Intake }
import ./messages { Command, Frame, Plan, Status }
import ./mission { ByteCount, FileId, Mission, Pass, PassId }
import ./portions { Payload, Portion }
import ./reserves { Reserve }

pub type Satellite {
  pub readonly capacity: ByteCount,
  pub readonly priorities: List<Int>,    // By file.
  pub readonly reserves: List<Reserve>,  // Those that are in force.
  pub readonly recorder: Map<Portion, Payload> = Map(),
  pub readonly used: Int = 0,
  held: Map<Int, Int> = Map(),  // The bytes that are used, by priority.
  plan: Frozen<Plan>? = none,
  pub readonly cut_short: Map<FileId, Intake> = Map(),  // The logs that weren't kept whole.
}
  // The recorder never holds more than it has room for.
  claim @used == @recorder.values().sum(payload => payload.size) and @used <= @capacity

  claim every priority: Int { (@held.get(priority) else 0) == @bytes_aboard(priority) }

  claim @plan is not some(plan) or plan.has_no_repeats()

  // It keeps to its plan's reserves, and to no order until it has a plan.
  claim match @plan {
    some(plan) => @reserves == plan.reserves
    none => every reserve in @reserves { reserve.ordered_at is none }
  }

spec fn Satellite.bytes_aboard(self, priority: Int) -> Int {
  @recorder.entry_list()
    .sum(entry => if @priorities.get(entry.key.file) == priority { entry.value.size } else { 0 })
}

spec fn Satellite.unused(self, reserve: Reserve) -> Int {
  max(reserve.bytes - @bytes_aboard(reserve.priority), 0)
}

// The unused parts of all the reserves in force for higher priorities.
spec fn Satellite.unused_above(self, priority: Int) -> Int {
  @reserves.sum(reserve => if reserve.priority > priority { @unused(reserve) } else { 0 })
}

spec fn bytes_in(payloads: [Payload]) -> Int { payloads.sum(payload => payload.size) }

// Frames that go back to back from one of a pass's slots on, and the status that goes with them.
pub data Burst { first_slot: Int, frames: List<Frame>, status: Status }

pub fn Burst.portions(self) -> List<Portion> { @frames.map(frame => frame.portion) }

pub spec fn Burst.copies(self, portion: Portion) -> Int {
  @frames.count(frame => frame.portion == portion)
}

pub spec fn Burst.has_no_repeats(self) -> Bool {
  every portion: Portion { @copies(portion) <= 1 }
}

pub spec fn Burst.is_true_to(self, logs: [List<Payload>]) -> Bool {
  every frame in @frames {
    frame.is_intact() and portions.is_original(logs, frame.portion, frame.payload)
  }
}

pub fn Satellite.new(mission: Mission) -> Satellite {
  claim reserves.are_latest(result.reserves, mission.reserves, reserves.at_start)

  Satellite {
    capacity: mission.recorder_bytes,
    priorities: mission.files.map(log => log.priority),
    reserves: reserves.latest(mission.reserves, reserves.at_start),
  }
}

// The bytes that one priority's logs hold aboard.
pub fn Satellite.held_by(self, priority: Int) -> Int { @held.get(priority) else 0 }

// The room that's being kept for priorities above this one.
fn Satellite.kept_above(self, priority: Int) -> Int {
  claim result == @unused_above(priority) and result >= 0

  @reserves.sum(reserve => {
    if reserve.priority > priority { max(reserve.bytes - @held_by(reserve.priority), 0) } else { 0 }
  })
}

// Stores a new log until a portion doesn't fit, or would take room from a higher priority.
pub fn Satellite.record(edit self, file: FileId, payloads: [Payload]) -> Intake {
  require not @cut_short.has(file)  // A log is recorded only once.

  // A new log never pushes out an old one.
  claim every portion, payload in old @recorder { @recorder.get(portion) == payload }

  // It's kept as far as there's room.
  claim result.kept + result.turned_away + result.lost == payloads.size
  claim every index in 0..result.kept {
    @recorder.get(Portion { file, index }) == payloads.get(index)
  }

  // It takes no room that's being kept for a higher priority, and one more portion would.
  claim result.kept == 0 or @used + @unused_above(@priorities[file]) <= @capacity
  claim if payloads.get(result.kept) is some(refused) {
    @used + refused.size + @unused_above(@priorities[file]) > @capacity
  }

  // What's turned away is all the rest that would have fitted with no reserves.
  claim old @used + bytes_in(payloads[..result.kept + result.turned_away]) <= @capacity
  claim result.lost == 0
    or old @used + bytes_in(payloads[..result.kept + result.turned_away + 1]) > @capacity

  // No log loses anything for the sake of logs that are no more important.
  claim result.turned_away == 0
    or any reserve in @reserves { reserve.priority > @priorities[file] and reserve.bytes > 0 }

  // Nothing else is added, and the rest of the log is noted.
  claim every portion, _ in @recorder {
    (old @recorder).has(portion) or (portion.file == file and 0 <= portion.index < result.kept)
  }

  claim @cut_short.get(file) == if result.kept < payloads.size { result } else { none }
  claim every other: FileId {
    other == file or @cut_short.get(other) == (old @cut_short).get(other)
  }

  claim @plan == old @plan and @capacity == old @capacity and @reserves == old @reserves

  free = @capacity - @used
  kept = count_fitting(payloads, free - @kept_above(@priorities[file]))
  fitting = count_fitting(payloads, free)
  intake = Intake { kept, turned_away: fitting - kept, lost: payloads.size - fitting }
  @store(file, payloads[..kept])
  if kept < payloads.size { @cut_short[file] = intake }
  intake
}

// How many of a log's first portions fit in this room, which may be less than nothing.
fn count_fitting(payloads: [Payload], room: Int) -> Size {
  claim result <= payloads.size
  claim result == 0 or bytes_in(payloads[..result]) <= room
  claim result == payloads.size or bytes_in(payloads[..result + 1]) > room

  var left = room
  for index, payload in payloads {
    if payload.size > left { return index }
    left -= payload.size
  }

  payloads.size
}

fn Satellite.store(edit self, file: FileId, payloads: [Payload]) {
  proved require @used + bytes_in(payloads) <= @capacity
  claim @used == old @used + bytes_in(payloads)
  claim every other: Int {
    other == @priorities[file] or @held.get(other) == (old @held).get(other)
  }

  priority = @priorities[file]
  for index, payload in payloads {
    invariant @used == old @used + bytes_in(payloads[..index])

    portion = Portion { file, index }
    if @recorder.has(portion) { panic("a log is recorded only once") }
    @recorder[portion] = payload
    @used += payload.size
    @held.get_or_insert(priority, 0) += payload.size
  }
}

// Takes a command, which may be old or repeated, and returns the portions that it freed.
pub fn Satellite.obey(edit self, command: Command) -> List<Portion> {
  proved require command.plan.has_no_repeats()

  // A portion is freed if the command has its receipt, and is otherwise left as it was.
  claim every receipt in command.receipts { not @recorder.has(receipt.portion()) }
  claim every portion, payload in old @recorder {
    @recorder.get(portion) == payload
      or any receipt in command.receipts { receipt.portion() == portion }
  }

  claim every portion, _ in @recorder { (old @recorder).has(portion) }
  claim identical(@cut_short, old @cut_short) and @capacity == old @capacity

  // It follows the newest plan that it has heard.
  claim @plan
    == if old @plan is some(current) and current.number >= command.plan.number {
      current
    } else {
      command.plan
    }

  // An older command never undoes an order.
  claim if old @plan is some(current) and command.plan.number < current.number {
    @reserves == old @reserves
  }

  if @plan is not some(current) or current.number < command.plan.number {
    @plan = command.plan
    @reserves = command.plan.reserves
  }

  var freed = List<Portion>()
  for receipt in command.receipts {
    payload = @recorder.swap_remove(receipt.portion()) else continue
    @used -= payload.size
    @held[@priorities[receipt.portion().file]] -= payload.size
    freed.push(receipt.portion())
  }

  freed
}

pub fn Satellite.plan_number(self) -> Int? { @plan?.number }

pub fn Satellite.status(self) -> Status {
  Status { plan: @plan_number(), not_kept: @cut_short.map((file, intake) => intake.not_kept(file)) }
}

// What it settles on as a pass opens.
pub fn Satellite.open(self, pass: PassId) -> Burst {
  claim result.has_no_repeats()

  Burst { first_slot: 0, frames: @transmit(pass), status: @status() }
}

// How much a window can carry from its start until this time.
spec fn bytes_by(window: Pass, at: Int) -> Int { (at - window.start) * window.bytes_per_second }

// Moves a pass that's already open over to the plan that has just arrived in it. Returns what's
// sent in the slots that begin before this second, and what's sent in the rest.
pub fn Satellite.change_over(
  self,
  mission: Mission,
  pass: PassId,
  opening: Burst,
  now: Int,
) -> (Burst, Burst) {
  require 0 <= pass < mission.passes.size and mission.passes[pass].start <= now

  // The slots that have begun are left as they were.
  claim result.0 == Burst { ..opening, frames: opening.frames.first_items(result.1.first_slot) }
  claim every slot in 0..mission.slots(pass) {
    (slot < result.1.first_slot)
      == (slot * mission.portion_bytes < bytes_by(mission.passes[pass], now))
  }

  // The rest have as much as fits of the plan's list, without what's already sent or isn't aboard.
  claim result.1.status == @status()
  claim result.1.frames
    == @transmit(pass)
      .filter(frame => not result.0.portions().has(frame.portion))
      .first_items(mission.slots(pass) - result.1.first_slot)

  // The pass doesn't overrun its window, and sends no portion both before and after the change.
  claim (result.1.first_slot + result.1.frames.size) * mission.portion_bytes
    <= bytes_by(mission.passes[pass], mission.passes[pass].end)
  claim every first in result.0.frames {
    every second in result.1.frames { first.portion != second.portion }
  }

  claim if opening.has_no_repeats() {
    every portion: Portion { result.0.copies(portion) + result.1.copies(portion) <= 1 }
  }

  begun = mission.slots_begun(pass, now)
  early = Burst { ..opening, frames: opening.frames.first_items(begun) }
  sent = Set.of(early.portions())
  var frames = @transmit(pass).filter(frame => not sent.has(frame.portion))
  frames.truncate(mission.slots(pass) - begun)
  prove every portion: Portion { frames.count(frame => frame.portion == portion) <= 1 }
  prove every portion: Portion { early.copies(portion) <= opening.copies(portion) }
  prove every portion: Portion {
    early.copies(portion) == 0 or frames.count(frame => frame.portion == portion) == 0
  }

  (early, Burst { first_slot: begun, frames, status: @status() })
}

// The frames to send in a pass. Portions that aren't aboard are skipped.
fn Satellite.transmit(self, pass: PassId) -> List<Frame> {
  // What's sent is what was recorded.
  claim every frame in result {
    @recorder.get(frame.portion) == frame.payload and frame.is_intact()
  }

  // It's just what the plan assigns to this pass, in the plan's order.
  claim if @plan is some(plan) {
    result.map(frame => frame.portion)
      == portions.expand(plan.assignments[pass]).filter(portion => @recorder.has(portion))
  } else {
    result.is_empty()
  }

  claim every portion: Portion { result.count(frame => frame.portion == portion) <= 1 }

  plan = @plan else return []
  listed = portions.expand(plan.assignments[pass])
  frames = listed.filter_map(portion => Frame(portion, try @recorder.get(portion)))
  proof counts_by_portion(frames)
  frames
}

proof fn counts_by_portion(frames: [Frame]) {
  claim every portion: Portion {
    frames.count(frame => frame.portion == portion)
      == frames.map(frame => frame.portion).count(each => each == portion)
  }
}
