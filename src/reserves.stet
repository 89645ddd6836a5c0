// Room on the recorder that's set aside for the logs of one priority, and orders that change it.
import ./mission { ByteCount, Seconds }

// One with no `ordered_at` is in force from the start.
pub data Reserve { priority: Int, bytes: ByteCount, ordered_at: Seconds? = none }

// The start comes before even the orders of second 0.
pub const at_start = -1

fn Reserve.given_at(self) -> Int {
  if @ordered_at is some(at) { at } else { at_start }
}

// Each priority's latest reserve, counting the orders of this second.
pub fn latest(listed: [Reserve], now: Int) -> List<Reserve> {
  var by_priority = Map<Int, Reserve>()
  for reserve in listed {
    if reserve.given_at() > now { continue }
    if by_priority.get(reserve.priority) is not some(other)
        or other.given_at() < reserve.given_at() {
      by_priority[reserve.priority] = reserve
    }
  }

  by_priority.values()
}

// Finds a reserve that has the same priority and time as one before it.
pub fn first_repeat(listed: [Reserve]) -> Reserve? {
  var seen = Set<(Int, Int)>()
  for reserve in listed {
    key = (reserve.priority, reserve.given_at())
    if seen.has(key) { return reserve }
    seen.add(key)
  }

  none
}

// Finds the first time at which the latest reserves add up to more than the capacity, and returns
// one of those that are given then.
pub fn first_excess(listed: [Reserve], capacity: ByteCount) -> Reserve? {
  in_order = listed.sorted_by(reserve => reserve.given_at())
  var bytes_by_priority = Map<Int, Int>(), total: i128 = 0
  for together in in_order.chunks_by(reserve => reserve.given_at()) {
    for reserve in together {
      total += reserve.bytes - (bytes_by_priority.get(reserve.priority) else 0)
      bytes_by_priority[reserve.priority] = reserve.bytes
    }

    if total > capacity { return together[0] }
  }

  none
}
