// Room on the recorder that's set aside for the logs of one priority, and orders that change it.
import ./mission { ByteCount, Seconds }

// One with no `ordered_at` is in force from the start.
pub data Reserve { priority: Int, bytes: ByteCount, ordered_at: Seconds? = none }

// The start comes before even the orders of second 0.
pub const at_start = -1

fn Reserve.given_at(self) -> Int {
  if @ordered_at is some(at) { at } else { at_start }
}

spec fn Reserve.is_known(self, now: Int) -> Bool { @ordered_at is not some(at) or at <= now }

spec fn Reserve.is_newer_than(self, other: Reserve) -> Bool {
  @ordered_at is some(at) and (other.ordered_at is not some(before) or before < at)
}

// Of the reserves that are known by now, `chosen` has just one for each priority, and none is
// newer.
pub spec fn are_latest(chosen: [Reserve], listed: [Reserve], now: Int) -> Bool {
  (every reserve in chosen { listed.has(reserve) and reserve.is_known(now) })
    and (every i, a in chosen {
      every j, b in chosen { i == j or a.priority != b.priority }
    })
    and every reserve in listed {
      not reserve.is_known(now) or any last in chosen {
        last.priority == reserve.priority and not reserve.is_newer_than(last)
      }
    }
}

// Each priority's latest reserve, counting the orders of this second.
pub fn latest(listed: [Reserve], now: Int) -> List<Reserve> {
  claim are_latest(result, listed, now)

  var by_priority = Map<Int, Reserve>()
  for done, reserve in listed {
    invariant every priority, last in by_priority { last.priority == priority }
    invariant every each in listed[..done] {
      not each.is_known(now)
        or (by_priority.get(each.priority) is some(last) and not each.is_newer_than(last))
    }

    if reserve.ordered_at is some(at) and at > now { continue }
    if by_priority.get(reserve.priority) is not some(other)
        or other.given_at() < reserve.given_at() {
      by_priority[reserve.priority] = reserve
    }
  }

  by_priority.values()
}

// Finds a reserve that has the same priority and time as one before it.
pub fn first_repeat(listed: [Reserve]) -> Reserve? {
  var seen = Set<(Int, Int)>()
  for reserve in listed {
    key = (reserve.priority, reserve.given_at())
    if seen.has(key) { return reserve }
    seen.add(key)
  }

  none
}

// Finds the first time at which the latest reserves add up to more than the capacity, and returns
// one of those that are given then.
pub fn first_excess(listed: [Reserve], capacity: ByteCount) -> Reserve? {
  in_order = listed.sorted_by(reserve => reserve.given_at())
  var bytes_by_priority = Map<Int, Int>(), total: i128 = 0
  for together in in_order.chunks_by(reserve => reserve.given_at()) {
    for reserve in together {
      total += reserve.bytes - (bytes_by_priority.get(reserve.priority) else 0)
      bytes_by_priority[reserve.priority] = reserve.bytes
    }

    if total > capacity { return together[0] }
  }

  none
}
