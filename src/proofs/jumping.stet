// What a run of jumps shows the user. A claim can't call a method that edits, so these make the
// calls themselves. The program doesn't use them.
part of focus

// The signals that are selected in turn, as the user jumps once for each signal in the layout.
pub fn tour(reviewed: Review, start: Focus, is_forward: Bool) -> List<Int> {
  require start.rank < reviewed.order.size

  spec count = reviewed.order.size

  // **Every signal once,** from any start and in either direction.
  claim result.size == count
  claim every signal in 0..count { result.has(signal) }
  claim every i in 0..count {
    every j in i + 1..count { result[i] != result[j] }
  }

  // **Smallest margin first.** From the worst signal, that's the review's own order.
  claim if is_forward and start.rank == 0 { result == reviewed.order }

  var focus = copy start, visited = List<Int>()
  for jumps in 0..reviewed.order.size {
    invariant focus.rank == rank_after(start.rank, jumps, is_forward, count)
    invariant visited.size == jumps
    invariant every i in 0..jumps {
      visited[i] == reviewed.order[rank_after(start.rank, i, is_forward, count)]
    }

    visited.push(focus.signal(reviewed))
    focus.jump(reviewed, if is_forward { 1 } else { -1 })
  }

  // Each rank is reached, after this many jumps.
  prove every rank in 0..count {
    jumps = if is_forward { rank - start.rank } else { start.rank - rank }
    visited[if jumps < 0 { jumps + count } else { jumps }] == reviewed.order[rank]
  }

  visited
}

// This holds for up to one round of jumps.
spec fn rank_after(start: Int, jumps: Int, is_forward: Bool, count: Int) -> Int {
  moved = if is_forward { start + jumps } else { start - jumps }
  if moved < 0 { moved + count } else if moved >= count { moved - count } else { moved }
}
