// Decides how much of each file can be in time, when there isn't room for everything.
import ./mission { PassId }

// A file wants `count` slots in the passes `from..until`.
pub data Request { from: PassId, until: PassId, count: Size }

// Cuts the requests down until they all fit in the passes' slots. They come most important first,
// and none loses a slot that it could have had at a later one's expense.
//
// Requests fit exactly when no stretch of passes is asked for more than it has by the requests that
// lie inside it. So this visits the stretches, inner ones first, and cuts each one's excess from
// its least important requests.
pub fn trim(edit requests: [Request], slots: [Int]) {
  for edit request in requests {
    if request.from >= request.until { request.count = 0 }
  }

  var slots_before: List<i128> = [0]
  for pass, count in slots { slots_before.push(slots_before[pass] + count) }

  ranks = List.filled_by(requests.size, rank => rank).filter(rank => requests[rank].count > 0)
  by_end = ranks.sorted_by(rank => requests[rank].until)
  starts = Set.of(ranks.map(rank => requests[rank].from)).keys().sorted()
  for start in reverse starts {
    var inside = Heap<Int>(), asked: i128 = 0
    for rank in by_end {
      if requests[rank].from < start or requests[rank].count == 0 { continue }
      inside.push(rank, is_less_important)
      asked += requests[rank].count
      room = slots_before[requests[rank].until] - slots_before[start]
      while asked > room {
        edit least = requests[inside.peek() else panic("someone asked for the excess")]
        cut = Int(min(i128(least.count), asked - room))
        least.count -= cut
        asked -= cut
        if least.count == 0 { inside.pop(is_less_important) }
      }
    }
  }
}

fn is_less_important(rank: Int, other: Int) -> Bool { rank > other }
