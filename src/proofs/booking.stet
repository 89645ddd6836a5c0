// Terms for the proof that moving requests around loses no slot and frees no room.
part of booking

spec fn has_no_more_room(loads: [Load], before: [Load]) -> Bool {
  loads.size == before.size and every pass, load in loads { load.room <= before[pass].room }
}

// Every file has as many slots as before, and no pass has more room.
spec fn is_rearranged(loads: [Load], before: [Load], requests: [Request]) -> Bool {
  has_no_more_room(loads, before) and every file: FileId {
    granted(loads, requests, file) == granted(before, requests, file)
  }
}

// The same, except that this rank's file has `count` more.
spec fn is_grant(
  loads: [Load],
  before: [Load],
  requests: [Request],
  rank: Int,
  count: Int,
) -> Bool {
  has_no_more_room(loads, before) and every file: FileId {
    granted(loads, requests, file)
      == granted(before, requests, file) + slots_for(file, requests, rank, count)
  }
}

// The moves give one more slot to `rank`, take none from anyone, and leave no pass emptier.
spec fn is_chain(moves: [Move], requests: [Request], rank: Int) -> Bool {
  moves.size > 0
    and moves[moves.size - 1].from is none
    and moves[moves.size - 1].rank == rank
    and (every i in 0..moves.size - 1 { moves[i].from == moves[i + 1].to })
    and every move in moves { asks_for(requests, move.rank, move.to) }
}

// Each way that the search has found is one that its mover asked for, and only `rank` starts one.
spec fn leads_from(way_into: [Move?], requests: [Request], rank: Int) -> Bool {
  every pass, way in way_into {
    if way is some(move) {
      move.to == pass
        and asks_for(requests, move.rank, pass)
        and (move.from is not none or move.rank == rank)
    }
  }
}

// The slots that some moves free in a pass and fill in it, and that a file gives up and takes.
spec fn leaving(moves: [Move], pass: PassId, count: Int) -> Int {
  moves.sum(move => if move.from == pass { count } else { 0 })
}

spec fn entering(moves: [Move], pass: PassId, count: Int) -> Int {
  moves.sum(move => if move.to == pass { count } else { 0 })
}

spec fn given_up(moves: [Move], requests: [Request], file: FileId, count: Int) -> Int {
  moves.sum(move => if move.from is none { 0 } else { slots_for(file, requests, move.rank, count) })
}

spec fn taken(moves: [Move], requests: [Request], file: FileId, count: Int) -> Int {
  moves.sum(move => slots_for(file, requests, move.rank, count))
}

proof fn chain_balances(moves: [Move], requests: [Request], rank: Int, count: Int) {
  require is_chain(moves, requests, rank)
  claim every pass: PassId {
    entering(moves, pass, count)
      == leaving(moves, pass, count) + if moves[0].to == pass { count } else { 0 }
  }

  claim every file: FileId {
    taken(moves, requests, file, count)
      == given_up(moves, requests, file, count) + slots_for(file, requests, rank, count)
  }

  if moves.size > 1 { chain_balances(moves[1..], requests, rank, count) }
}
