type Few = Int where 0 <= it <= 6
type Use = never_usable | in_time | late

// The rank in each booked slot, pass by pass.
fn ranks(requests: [Request], slots: [Int]) -> List<List<Int>> {
  share_out(requests, slots)
    .map(load => load.shares.keys().sorted().flat_map(rank => List.filled(load.shares[rank], rank)))
}

test "the most important request goes first" {
  requests = [Request { count: 3, in_time: [0, 1] }, Request { count: 3, in_time: [0, 1] }]
  expect ranks(requests, [2, 2]) == [[0, 0], [0, 1]]
}

test "an important request waits for an urgent one, but for no other" {
  requests = [
    Request { count: 1, in_time: [0, 1, 2] },
    Request { count: 1, in_time: [0, 1, 2] },
    Request { count: 1, in_time: [0] },
  ]
  expect ranks(requests, [1, 1, 1]) == [[2], [0], [1]]
}

test "the least important request gives way, even to one that it shares no pass with" {
  requests = [
    Request { count: 1, in_time: [0, 1] },
    Request { count: 1, in_time: [1] },
    Request { count: 1, in_time: [0] },
  ]
  expect ranks(requests, [1, 1]) == [[0], [1]]
}

test "what's late anyway gets only the room that's left" {
  requests = [
    Request { count: 2, in_time: [], late: [0, 1] },
    Request { count: 1, in_time: [0, 1] },
  ]
  expect ranks(requests, [1, 1]) == [[1], [0]]
}

// The most that the requests could get in time, as a minimum cut: fill some set of passes, and give
// everything to each request that can also go elsewhere.
fn most_in_time(requests: [Request], slots: [Int]) -> Int {
  cuts = List.filled_by(1 << slots.size, set => {
    filled = List.filled_by(slots.size, pass => slots[pass] * ((set >> pass) & 1)).sum()
    filled + requests
      .filter(request => request.in_time.any(pass => ((set >> pass) & 1) == 0))
      .sum(request => request.count)
  })

  cuts.min() else panic("there's always the empty set")
}

test "no sharing could do better" (asked: List<(Few, [Use; 5])>, room: [Few; 5]) {
  passes = [0, 1, 2, 3, 4]
  requests = asked.map(((count, by_pass)) => Request {
    count,
    in_time: passes.filter(pass => by_pass[pass] is :in_time),
    late: passes.filter(pass => by_pass[pass] is :late),
  })

  slots = room.map(count => Int(count))
  loads = share_out(requests, slots)
  var in_time_so_far = 0
  for rank, request in requests {
    shares = loads.map(load => Int(load.shares.get(rank) else 0))
    usable = request.in_time + request.late
    in_time_so_far += request.in_time.sum(pass => shares[pass])
    expect in_time_so_far == most_in_time(requests[..rank + 1], slots)
    expect usable.sum(pass => shares[pass]) == shares.sum()
    expect shares.sum() <= request.count
    expect shares.sum() == request.count or usable.all(pass => loads[pass].room == 0)
  }
}
