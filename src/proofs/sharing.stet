// Terms for the proof that moving requests around loses no slot and frees no room.
part of sharing

spec fn has_no_more_room(loads: [Load], before: [Load]) -> Bool {
  loads.size == before.size and every pass, load in loads { load.room <= before[pass].room }
}

// Every file has as many slots as before.
spec fn grants_the_same(loads: [Load], before: [Load], requests: [Request]) -> Bool {
  every file: FileId {
    granted(loads, requests, file) == granted(before, requests, file)
  }
}

spec fn is_rearranged(loads: [Load], before: [Load], requests: [Request]) -> Bool {
  has_no_more_room(loads, before) and grants_the_same(loads, before, requests)
}

// The same, except that this rank's file has `count` more.
spec fn is_grant(
  loads: [Load],
  before: [Load],
  requests: [Request],
  rank: Int,
  count: Int,
) -> Bool {
  has_no_more_room(loads, before) and every file: FileId {
    granted(loads, requests, file)
      == granted(before, requests, file) + slots_for(file, requests, rank, count)
  }
}

spec fn marks_only_full(is_dead_end: [Bool], loads: [Load]) -> Bool {
  every pass, is_marked in is_dead_end { not is_marked or loads.get(pass)?.room == 0 }
}

spec fn marks_all(is_dead_end: [Bool], passes: [PassId]) -> Bool {
  every pass in passes { is_dead_end.get(pass) == true }
}

// The moves give one more slot to `rank`, take none from anyone, and leave no pass emptier.
spec fn is_chain(moves: [Move], requests: [Request], rank: Int) -> Bool {
  moves.size > 0
    and moves[moves.size - 1].from is none
    and moves[moves.size - 1].rank == rank
    and (every i in 0..moves.size - 1 { moves[i].from == moves[i + 1].to })
    and every move in moves { asks_for(requests, move.rank, move.to) }
}

// Each way that the search has found is one that its mover asked for, and only `rank` starts one.
spec fn leads_from(way_into: [Move?], requests: [Request], rank: Int) -> Bool {
  every pass, way in way_into {
    if way is some(move) {
      move.to == pass
        and asks_for(requests, move.rank, pass)
        and (move.from is not none or move.rank == rank)
    }
  }
}

// The search has reached each of these passes, or has no need to.
spec fn has_tried(passes: [PassId], is_dead_end: [Bool], way_into: [Move?]) -> Bool {
  every pass in passes {
    is_dead_end.get(pass) == true or (0 <= pass < way_into.size and way_into[pass] is not none)
  }
}

// The slots that some moves free in a pass and fill in it, and that a file gives up and takes.
spec fn leaving(moves: [Move], pass: PassId, count: Int) -> Int {
  moves.sum(move => if move.from == pass { count } else { 0 })
}

spec fn entering(moves: [Move], pass: PassId, count: Int) -> Int {
  moves.sum(move => if move.to == pass { count } else { 0 })
}

spec fn given_up(moves: [Move], requests: [Request], file: FileId, count: Int) -> Int {
  moves.sum(move => if move.from is none { 0 } else { slots_for(file, requests, move.rank, count) })
}

spec fn taken(moves: [Move], requests: [Request], file: FileId, count: Int) -> Int {
  moves.sum(move => slots_for(file, requests, move.rank, count))
}

proof fn chain_balances(moves: [Move], requests: [Request], rank: Int, count: Int) {
  require is_chain(moves, requests, rank)
  claim every pass: PassId {
    entering(moves, pass, count)
      == leaving(moves, pass, count) + if moves[0].to == pass { count } else { 0 }
  }

  claim every file: FileId {
    taken(moves, requests, file, count)
      == given_up(moves, requests, file, count) + slots_for(file, requests, rank, count)
  }

  if moves.size > 1 { chain_balances(moves[1..], requests, rank, count) }
}
