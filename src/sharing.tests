import random

type Few = Int where 0 <= it <= 6

// The file in each slot that's granted, pass by pass. Each request is a file and its passes.
fn filled(asked: [(FileId, List<PassId>)], wanted: [Size], slots: [Int]) -> List<List<FileId>> {
  requests = asked.map(((file, passes)) => Request { file, passes })
  share_out(requests, wanted, slots).map(load => {
    ranks = load.shares.keys().sorted()
    ranks.flat_map(rank => List.filled(load.shares[rank], requests[rank].file))
  })
}

test "the most important request goes first" {
  expect filled([(0, [0, 1]), (1, [0, 1])], [3, 3], [2, 2]) == [[0, 0], [0, 1]]
}

test "an important request waits for an urgent one, but for no other" {
  expect filled([(0, [0, 1, 2]), (1, [0, 1, 2]), (2, [0])], [1, 1, 1], [1, 1, 1]) == [[2], [0], [1]]
}

test "the least important request gives way, even to one that it shares no pass with" {
  expect filled([(0, [0, 1]), (1, [1]), (2, [0])], [1, 1, 1], [1, 1]) == [[0], [1]]
}

test "a file's second request is only for what its first left" {
  expect filled([(0, [1]), (0, [0, 2]), (1, [0, 2])], [3, 9], [2, 2, 1]) == [[0, 1], [0, 0], [1]]
}

// The most slots that the requests could get, as a minimum cut: fill some set of passes, and give
// everything to each request that can also go elsewhere.
fn most_possible(requests: [Request], wanted: [Size], slots: [Int]) -> Int {
  cuts = List.filled_by(1 << slots.size, set => {
    filled = List.filled_by(slots.size, pass => slots[pass] * ((set >> pass) & 1)).sum()
    elsewhere = requests.filter(request => request.passes.any(pass => ((set >> pass) & 1) == 0))
    filled + elsewhere.sum(request => wanted[request.file])
  })

  cuts.min() else panic("there's always the empty set")
}

test "no sharing could do better" (asked: List<(Few, [Bool; 5])>, room: [Few; 5]) {
  requests = List.filled_by(asked.size, file => {
    Request { file, passes: [0, 1, 2, 3, 4].filter(pass => asked[file].1[pass]) }
  })

  wanted = asked.map(((count, _)) => Size(count))
  slots = room.map(count => Int(count))
  loads = share_out(requests, wanted, slots)
  var granted_so_far = 0
  for rank, request in requests {
    shares = loads.map(load => Int(load.shares.get(rank) else 0))
    granted_so_far += shares.sum()
    expect granted_so_far == most_possible(requests[..rank + 1], wanted, slots)
    expect request.passes.sum(pass => shares[pass]) == shares.sum()
    expect shares.sum() <= wanted[rank]
    expect shares.sum() == wanted[rank] or request.passes.all(pass => loads[pass].room == 0)
  }
}

test "no request is left behind free room, or a less important one that it could trade with" {
  for seed in 0..2000 {
    var rng = random.new(seed)
    requests = List.filled_by(8, file => Request {
      file,
      passes: [0, 1, 2, 3, 4, 5].filter(_ => rng.chance(0.6)),
    })

    wanted = List.filled_by(8, _ => Size(rng.below(4)))
    loads = share_out(requests, wanted, List.filled_by(6, _ => rng.below(4)))
    for later, load in loads {
      for rank, _ in load.shares {
        for earlier in requests[rank].passes.filter(pass => pass < later) {
          expect loads[earlier].room == 0
          expect loads[earlier].shares.all(
            (other, _) => other <= rank or not requests[other].passes.has(later)
          )
        }
      }
    }
  }
}
