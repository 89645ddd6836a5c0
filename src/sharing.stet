// Shares out the passes' slots among requests. A request's rank is its position in their list,
// where the most important comes first.
part proofs/sharing

import ./mission { FileId, PassId }

// Asks for slots in these passes, which are in order, for all of a file that earlier requests left.
pub data Request { file: FileId, passes: List<PassId> }

// One pass's slots, and how many of them each rank has.
pub type Load {
  pub readonly slots: Int,
  pub readonly shares: Map<Int, Size> = Map(),
  pub readonly room: Int,
}
  claim @room >= 0 and @shares.values().sum() + @room == @slots

// How many of one pass's slots a file has.
pub spec fn held(load: Load, requests: [Request], file: FileId) -> Int {
  load.shares.entry_list().sum(share => slots_for(file, requests, share.key, share.value))
}

pub spec fn granted(loads: [Load], requests: [Request], file: FileId) -> Int {
  loads.sum(load => held(load, requests, file))
}

// `count` if this rank's request is for the file, and otherwise 0.
pub spec fn slots_for(file: FileId, requests: [Request], rank: Int, count: Int) -> Int {
  if requests.get(rank)?.file == file { count } else { 0 }
}

pub spec fn asks_for(requests: [Request], rank: Int, pass: PassId) -> Bool {
  requests.get(rank) is some(request) and request.passes.has(pass)
}

// No request has slots in a pass that it didn't ask for.
pub spec fn is_as_asked(loads: [Load], requests: [Request]) -> Bool {
  every pass, load in loads {
    every rank, _ in load.shares { asks_for(requests, rank, pass) }
  }
}

pub spec fn are_full(loads: [Load], passes: [PassId]) -> Bool {
  every pass in passes { loads.get(pass)?.room == 0 }
}

// Grants as many of the slots as are free, and returns how many that is.
fn Load.grant(edit self, rank: Int, wanted: Size) -> Size {
  claim result == min(wanted, old @room) and @room == old @room - result and @slots == old @slots
  claim every other, _ in @shares { other == rank or (old @shares).has(other) }
  claim every requests: List<Request> {
    every file: FileId {
      held(self, requests, file)
        == held(old self, requests, file) + slots_for(file, requests, rank, result)
    }
  }

  count = min(wanted, @room)
  if count == 0 { return 0 }
  @shares.get_or_insert(rank, 0) += count
  @room -= count
  count
}

fn Load.release(edit self, rank: Int, count: Size) {
  claim @room == old @room + count and @slots == old @slots
  claim every other, _ in @shares { (old @shares).has(other) }
  claim every requests: List<Request> {
    every file: FileId {
      held(self, requests, file)
        == held(old self, requests, file) - slots_for(file, requests, rank, count)
    }
  }

  @shares[rank] -= count
  @room += count
  if @shares[rank] == 0 { _ = @shares.swap_remove(rank) }
}

// A request takes slots in the pass `to`, and gives up as many in `from`, if there's one.
data Move { rank: Int, from: PassId?, to: PassId }

type Board { requests: [Request], slots: List<Int>, loads: List<Load> }
  claim @loads.size == @slots.size and every pass, load in @loads { load.slots == @slots[pass] }
  claim is_as_asked(@loads, @requests)

// Returns each pass's load, given how many slots each file wants. No request has fewer than it
// could have had at a less important one's expense. Within that, important ones are moved to the
// front, and none waits beyond a pass that has room for it.
pub fn share_out(requests: [Request], wanted: [Size], slots: [Int]) -> List<Load> {
  require every count in slots { count >= 0 }
  claim result.size == slots.size and every pass, load in result { load.slots == slots[pass] }
  claim is_as_asked(result, requests)

  // A file goes short only if every pass that it asked for is full.
  claim every request in requests {
    granted(result, requests, request.file) == wanted.get(request.file)
      or are_full(result, request.passes)
  }

  var board = Board {
    requests,
    slots,
    loads: slots.map(count => Load { slots: count, room: count }),
  }

  is_dead_end = board.grant_all(wanted)
  while board.promote() {
    invariant every request in requests {
      granted(board.loads, requests, request.file) == wanted.get(request.file)
        or marks_all(is_dead_end, request.passes)
    }

    board.advance(is_dead_end)
  }

  board.loads
}

// Returns which passes are dead ends: they're full, and so is every pass that their holders can
// use.
fn Board.grant_all(edit self, wanted: [Size]) -> List<Bool> {
  proved require every load in @loads { load.shares.is_empty() }
  claim marks_only_full(result, @loads)
  claim every request in @requests {
    granted(@loads, @requests, request.file) == wanted.get(request.file)
      or marks_all(result, request.passes)
  }

  var unmet = copy wanted, is_dead_end = List.filled(@loads.size, false)
  for rank, request in @requests {
    invariant every file, count in unmet {
      granted(@loads, @requests, file) + count == wanted[file]
    }

    edit left = unmet[request.file]
    left = @grant_earliest(rank, left)
    while left > 0 {
      invariant every done in @requests[..rank] {
        unmet.get(done.file) == 0 or marks_all(is_dead_end, done.passes)
      }

      moves = @find_room(rank, edit is_dead_end) else break
      left -= @apply(moves, left)
    }
  }

  is_dead_end
}

// Takes free slots, and returns how many are still wanted.
fn Board.grant_earliest(edit self, rank: Int, wanted: Size) -> Size {
  proved require 0 <= rank < @requests.size
  claim is_grant(@loads, old @loads, @requests, rank, wanted - result)
  claim result <= wanted and (result == 0 or are_full(@loads, @requests[rank].passes))

  var left = wanted
  for pass in @requests[rank].passes {
    if left == 0 { break }
    left -= @loads[pass].grant(rank, left)
  }

  left
}

// Searches breadth first for a chain of moves that frees a slot for `rank`, and costs nobody one.
// The first move is the one into free room. The passes that a failed search reached can never help
// a later one, so they're marked as dead ends.
fn Board.find_room(self, rank: Int, edit is_dead_end: [Bool]) -> List<Move>? {
  proved require 0 <= rank < @requests.size
  claim if result is some(moves) { is_chain(moves, @requests, rank) }
  claim if result is none { marks_all(is_dead_end, @requests[rank].passes) }
  claim every pass, is_marked in is_dead_end {
    is_marked == (old is_dead_end)[pass] or (is_marked and @loads.get(pass)?.room == 0)
  }

  var way_into = List<Move?>.filled(@loads.size, none)
  var is_queued = List.filled(@requests.size, false)
  var movers = Deque<(Int, PassId?)>()
  movers.push_back((rank, none))
  is_queued[rank] = true
  while movers.pop_front() is some((mover, from)) {
    invariant leads_from(way_into, @requests, rank)
    invariant every each in movers { each.1 is not none or each.0 == rank }
    invariant every pass, way in way_into { way is none or @loads[pass].room == 0 }
    invariant movers.first()?.0 == rank or has_tried(@requests[rank].passes, is_dead_end, way_into)

    for done, to in @requests[mover].passes {
      invariant has_tried(@requests[mover].passes[..done], is_dead_end, way_into)
      invariant mover == rank or has_tried(@requests[rank].passes, is_dead_end, way_into)

      if is_dead_end[to] or way_into[to] is not none { continue }
      way_into[to] = Move { rank: mover, from, to }
      if @loads[to].room > 0 { return chain_to(to, way_into) }
      for holder, _ in @loads[to].shares {
        if not is_queued[holder] { movers.push_back((holder, to)) }
        is_queued[holder] = true
      }
    }
  }

  for pass, way in way_into {
    if way is not none { is_dead_end[pass] = true }
  }

  none
}

fn chain_to(end: PassId, way_into: [Move?]) -> List<Move> {
  proved require every pass, way in way_into {
    if way is some(move) { move.to == pass }
  }

  claim result.size > 0 and result[result.size - 1].from is none
  claim every i in 0..result.size - 1 { result[i].from == result[i + 1].to }
  claim every move in result { way_into.get(move.to) is some(way) and way == move }

  var moves = List<Move>(), pass = end
  loop {
    invariant moves.is_empty() or moves[moves.size - 1].from == pass

    move = way_into[pass] else panic("the search came through this pass")
    moves.push(move)
    pass = move.from else return moves
  }
}

// Makes the moves with as many slots as they all allow, up to `wanted`, and returns that number.
fn Board.apply(edit self, moves: [Move], wanted: Size) -> Size {
  proved require moves.size > 0 and is_chain(moves, @requests, moves[moves.size - 1].rank)
  claim result <= wanted
    and is_grant(@loads, old @loads, @requests, moves[moves.size - 1].rank, result)

  var count = min(wanted, @loads[moves[0].to].room)
  for move in moves {
    if move.from is some(from) { count = min(count, @loads[from].shares[move.rank]) }
  }

  @shift(moves, count)
  proof chain_balances(moves, @requests, moves[moves.size - 1].rank, count)
  count
}

fn Board.shift(edit self, moves: [Move], count: Size) {
  proved require every move in moves { asks_for(@requests, move.rank, move.to) }
  claim every pass, load in @loads {
    load.room
      == (old @loads)[pass].room + leaving(moves, pass, count) - entering(moves, pass, count)
  }

  claim every file: FileId {
    granted(@loads, @requests, file)
      == granted(old @loads, @requests, file)
        - given_up(moves, @requests, file, count)
        + taken(moves, @requests, file, count)
  }

  for done, move in moves {
    invariant @loads.size == old @loads.size
    invariant every pass, load in @loads {
      load.room == (old @loads)[pass].room + leaving(moves[..done], pass, count)
    }

    invariant every file: FileId {
      granted(@loads, @requests, file)
        == granted(old @loads, @requests, file) - given_up(moves[..done], @requests, file, count)
    }

    if move.from is some(from) { @loads[from].release(move.rank, count) }
  }

  for done, move in moves {
    invariant @loads.size == old @loads.size
    invariant every pass, load in @loads {
      load.room
        == (old @loads)[pass].room
          + leaving(moves, pass, count)
          - entering(moves[..done], pass, count)
    }

    invariant every file: FileId {
      granted(@loads, @requests, file)
        == granted(old @loads, @requests, file)
          - given_up(moves, @requests, file, count)
          + taken(moves[..done], @requests, file, count)
    }

    if @loads[move.to].grant(move.rank, count) < count {
      panic("the moves make room for each other")
    }
  }
}

// Making room can push a request behind less important ones. This trades its slots for their
// earlier ones, where each can use the other's, and returns whether it made any trade.
fn Board.promote(edit self) -> Bool {
  claim is_rearranged(@loads, old @loads, @requests)

  var has_traded = false
  for later in 0..@loads.size {
    invariant is_rearranged(@loads, old @loads, @requests)

    for rank in @loads[later].shares.keys().sorted() {
      invariant is_rearranged(@loads, old @loads, @requests)

      while @loads[later].shares.has(rank) and @find_trade(rank, later) is some((other, earlier)) {
        invariant is_rearranged(@loads, old @loads, @requests)

        count = min(@loads[later].shares[rank], @loads[earlier].shares[other])
        @shift(
          [Move { rank, from: later, to: earlier }, Move { rank: other, from: earlier, to: later }],
          count,
        )
        has_traded = true
      }
    }
  }

  has_traded
}

// Returns a less important request that could wait for `later`, and the earlier pass that it's in.
fn Board.find_trade(self, rank: Int, later: PassId) -> (Int, PassId)? {
  claim if result is some((other, earlier)) {
    asks_for(@requests, rank, earlier) and asks_for(@requests, other, later)
  }

  for earlier in @requests[rank].passes {
    if earlier >= later { break }
    for other, _ in @loads[earlier].shares {
      if other > rank and @requests[other].can_use(later) { return (other, earlier) }
    }
  }

  none
}

// A trade can send a request beyond a pass that has room for it. This moves it up to that pass.
fn Board.advance(edit self, is_dead_end: [Bool]) {
  proved require marks_only_full(is_dead_end, @loads)
  claim marks_only_full(is_dead_end, @loads) and grants_the_same(@loads, old @loads, @requests)

  for later in 0..@loads.size {
    if is_dead_end[later] { continue }
    for rank in @loads[later].shares.keys().sorted() {
      for earlier in @requests[rank].passes {
        if earlier >= later { break }
        if @loads[earlier].room == 0 { continue }
        share = @loads[later].shares.get(rank) else break
        count = min(share, @loads[earlier].room)
        @shift([Move { rank, from: later, to: earlier }], count)
      }
    }
  }
}

fn Request.can_use(self, pass: PassId) -> Bool {
  // Most questions are about a pass beyond the deadline, which needs no search.
  if @passes.last() is some(last) and pass > last { return false }
  @passes.get(@passes.partition_point(other => other < pass)) == pass
}
