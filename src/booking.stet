// Shares out the passes' slots among requests. A request's rank is its position in their list,
// where the most important comes first.
import ./mission { FileId, PassId }

// Asks for slots in these passes, which are in order, for all of a file that earlier requests left.
pub data Request { file: FileId, passes: List<PassId> }

// One pass's slots, and how many of them each rank has.
pub type Load { pub readonly slots: Int, pub readonly shares: Map<Int, Size> = Map(), room: Int }
  claim @room >= 0 and @shares.values().sum() + @room == @slots

// Grants as many of the slots as are free, and returns how many that is.
fn Load.book(edit self, rank: Int, wanted: Size) -> Size {
  granted = min(wanted, @room)
  if granted == 0 { return 0 }
  @shares.get_or_insert(rank, 0) += granted
  @room -= granted
  granted
}

fn Load.release(edit self, rank: Int, count: Size) {
  @shares[rank] -= count
  @room += count
  if @shares[rank] == 0 { _ = @shares.swap_remove(rank) }
}

// A request takes slots in the pass `to`, and gives up as many in `from`, if there's one.
data Move { rank: Int, from: PassId?, to: PassId }

type Board { slots: List<Int>, loads: List<Load> }
  claim @loads.size == @slots.size and every pass, load in @loads { load.slots == @slots[pass] }

// Returns each pass's load, given how many slots each file wants. No request has fewer than it
// could have had at a less important one's expense. Within that, important ones are moved to the
// front.
pub fn share_out(requests: [Request], wanted: [Size], slots: [Int]) -> List<Load> {
  require every count in slots { count >= 0 }
  claim result.size == slots.size and every pass, load in result { load.slots == slots[pass] }

  var board = Board { slots, loads: slots.map(count => Load { slots: count, room: count }) }
  board.book_all(requests, wanted)
  while board.promote(requests) {}
  board.loads
}

fn Board.book_all(edit self, requests: [Request], wanted: [Size]) {
  var unmet = copy wanted, is_dead_end = List.filled(@loads.size, false)
  for rank, request in requests {
    edit left = unmet[request.file]
    left = @book_earliest(rank, left, request.passes)
    while left > 0 {
      moves = @find_room(requests, rank, edit is_dead_end) else break
      left -= @apply(moves, left)
    }
  }
}

// Takes free slots, and returns how many are still wanted.
fn Board.book_earliest(edit self, rank: Int, wanted: Size, passes: [PassId]) -> Size {
  var left = wanted
  for pass in passes {
    if left == 0 { break }
    left -= @loads[pass].book(rank, left)
  }

  left
}

// Searches breadth first for a chain of moves that frees a slot for `rank`, and costs nobody one.
// The first move is the one into free room. The passes that a failed search reached can never help
// a later one, so they're marked as dead ends.
fn Board.find_room(self, requests: [Request], rank: Int, edit is_dead_end: [Bool]) -> List<Move>? {
  var way_into = List<Move?>.filled(@loads.size, none)
  var is_queued = List.filled(requests.size, false)
  var movers = Deque<(Int, PassId?)>()
  movers.push_back((rank, none))
  is_queued[rank] = true
  while movers.pop_front() is some((mover, from)) {
    for to in requests[mover].passes {
      if is_dead_end[to] or way_into[to] is not none { continue }
      way_into[to] = Move { rank: mover, from, to }
      if @loads[to].room > 0 { return chain_to(to, way_into) }
      for holder, _ in @loads[to].shares {
        if not is_queued[holder] { movers.push_back((holder, to)) }
        is_queued[holder] = true
      }
    }
  }

  for pass, way in way_into {
    if way is not none { is_dead_end[pass] = true }
  }

  none
}

fn chain_to(end: PassId, way_into: [Move?]) -> List<Move> {
  var moves = List<Move>(), pass = end
  loop {
    move = way_into[pass] else panic("the search came through this pass")
    moves.push(move)
    pass = move.from else return moves
  }
}

// Makes the moves with as many slots as they all allow, up to `wanted`, and returns that number.
fn Board.apply(edit self, moves: [Move], wanted: Size) -> Size {
  var count = min(wanted, @loads[moves[0].to].room)
  for move in moves {
    if move.from is some(from) { count = min(count, @loads[from].shares[move.rank]) }
  }

  @shift(moves, count)
  count
}

fn Board.shift(edit self, moves: [Move], count: Size) {
  for move in moves {
    if move.from is some(from) { @loads[from].release(move.rank, count) }
  }

  for move in moves {
    if @loads[move.to].book(move.rank, count) < count {
      panic("the moves make room for each other")
    }
  }
}

// Making room can push a request behind less important ones. This trades its slots for their
// earlier ones, where each can use the other's, and returns whether it made any trade.
fn Board.promote(edit self, requests: [Request]) -> Bool {
  var has_traded = false
  for later in 0..@loads.size {
    for rank in @loads[later].shares.keys().sorted() {
      while @loads[later].shares.has(rank)
          and @find_trade(requests, rank, later) is some((other, earlier)) {
        count = min(@loads[later].shares[rank], @loads[earlier].shares[other])
        @shift(
          [Move { rank, from: later, to: earlier }, Move { rank: other, from: earlier, to: later }],
          count,
        )
        has_traded = true
      }
    }
  }

  has_traded
}

// Returns a less important request that could wait for `later`, and the earlier pass that it's in.
fn Board.find_trade(self, requests: [Request], rank: Int, later: PassId) -> (Int, PassId)? {
  for earlier in requests[rank].passes {
    if earlier >= later { break }
    for other, _ in @loads[earlier].shares {
      if other > rank and requests[other].can_use(later) { return (other, earlier) }
    }
  }

  none
}

fn Request.can_use(self, pass: PassId) -> Bool {
  // Most questions are about a pass beyond the deadline, which needs no search.
  if @passes.last() is some(last) and pass > last { return false }
  @passes.get(@passes.partition_point(other => other < pass)) == pass
}
