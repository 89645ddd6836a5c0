type Edge = Int where 0 <= it <= 5
type Few = Int where 0 <= it <= 6

fn trimmed(take requests: List<Request>, slots: [Int]) -> List<Int> {
  trim(edit requests, slots)
  requests.map(request => Int(request.count))
}

test "the least important request gives way, even to one that it shares no pass with" {
  requests: List<Request> = [
    Request { from: 0, until: 2, count: 1 },
    Request { from: 1, until: 2, count: 1 },
    Request { from: 0, until: 1, count: 1 },
  ]
  expect trimmed(requests, [1, 1]) == [1, 1, 0]
}

// Whether there's a slot for every portion, by giving each slot to the most urgent one.
fn all_fit(take portions: List<Request>, slots: [Int]) -> Bool {
  portions.sort_by(portion => portion.until)
  for pass, count in slots {
    for _ in 0..count {
      _ = portions.remove(
        portions.find_where(portion => portion.from <= pass < portion.until) else break
      )
    }
  }

  portions.is_empty()
}

test "matches granting one portion at a time" (asked: List<(Edge, Edge, Few)>, room: [Few; 5]) {
  requests = asked.map(((from, until, count)) => Request { from, until, count })
  slots = room.map(count => Int(count))
  var granted = List<Request>(), expected = List.filled(requests.size, 0)
  for rank, request in requests {
    while expected[rank] < request.count and all_fit(granted + [request], slots) {
      granted.push(request)
      expected[rank] += 1
    }
  }

  expect trimmed(requests, slots) == expected
}
