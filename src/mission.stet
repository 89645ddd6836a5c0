// What every node knows before the run: the logs, the stations and the schedule of passes. Orders
// and booked passes are here too, though the planner acts on each only from its second.
import ./reserves { Reserve }

// These bounds keep a window's length times its rate inside an Int.
pub type Seconds = Int where 0 <= it <= 4_000_000_000
pub type Rate = Int where 1 <= it <= 2_000_000_000
pub type PortionBytes = Int where 1 <= it <= 2_000_000_000
pub type ByteCount = Int where 0 <= it <= 100_000_000_000_000

// Each is a position in one of the mission's lists.
pub type FileId = Int
pub type StationId = Int
pub type PassId = Int

pub data LogFile {
  name: Text,
  bytes: ByteCount,
  priority: Int = 0,  // A higher number is more important.
  recorded_at: Seconds = 0,
  deadline: Seconds? = none,
}

// A message between the site and the planner takes `delay`, plus up to `jitter` more.
pub data Site { name: Text, delay: Seconds = 0, jitter: Seconds = 0 }

pub data Pass {
  station: StationId,
  start: Seconds,
  end: Seconds,
  bytes_per_second: Rate,
  has_uplink: Bool = false,
  booked_at: Seconds? = none,  // When the planner learns of it, if it doesn't know from the start.
} where start < end

pub data Mission {
  portion_bytes: PortionBytes,
  recorder_bytes: ByteCount,
  files: List<LogFile>,
  sites: List<Site>,
  passes: List<Pass>,            // In the order that they open.
  reserves: List<Reserve> = [],  // As they're listed.
}
  where every pass in passes { 0 <= pass.station < sites.size }
    and every i in 1..passes.size { passes[i - 1].start <= passes[i].start }

pub fn LogFile.is_in_time(self, stored_at: Int) -> Bool {
  deadline = @deadline else return true
  stored_at <= deadline
}

pub fn Pass.is_known(self, now: Int) -> Bool { @booked_at is not some(at) or at <= now }

pub fn Site.longest_delay(self) -> Int { @delay + @jitter }

pub fn Mission.site_of(self, pass: PassId) -> read Site { @sites[@passes[pass].station] }

pub fn Mission.portion_count(self, file: FileId) -> Int {
  @files[file].bytes.ceil_div(@portion_bytes)
}

// How many portions a pass can carry. Frames have one size, so a short portion takes a whole slot.
pub fn Mission.slots(self, pass: PassId) -> Int {
  window = @passes[pass]
  (window.end - window.start) * window.bytes_per_second / @portion_bytes
}

// How many of an open pass's slots begin before this second.
pub fn Mission.slots_begun(self, pass: PassId, now: Int) -> Int {
  window = @passes[pass]
  min(((now - window.start) * window.bytes_per_second).ceil_div(@portion_bytes), @slots(pass))
}

// The second in which one of a pass's slots begins. Frames go back to back.
pub fn Mission.slot_start(self, pass: PassId, slot: Int) -> Int {
  window = @passes[pass]
  window.start + slot * @portion_bytes / window.bytes_per_second
}

// The time by which the frame in that slot has been sent.
pub fn Mission.slot_end(self, pass: PassId, slot: Int) -> Int {
  window = @passes[pass]
  window.start + ((slot + 1) * @portion_bytes).ceil_div(window.bytes_per_second)
}

// The last time at which a message can leave the planner and be sure not to be late for the pass.
pub fn Mission.cutoff(self, pass: PassId) -> Int {
  @passes[pass].start - @site_of(pass).longest_delay()
}

// Whether instructions that leave the planner now can go up when this pass opens.
pub fn Mission.can_instruct(self, pass: PassId, now: Int) -> Bool {
  @passes[pass].has_uplink and @passes[pass].is_known(now) and now <= @cutoff(pass)
}

// The time by which a pass's report reaches the planner, unless it's lost.
pub fn Mission.report_due(self, pass: PassId) -> Int {
  @passes[pass].end + @site_of(pass).longest_delay()
}
