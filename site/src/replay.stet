// A crossing that's under way is kept as its moves, and taken up by making them again. So no save
// can hold a place, a mark or a count that play couldn't have reached.
import ./rules/crossing { Share }
import ./scene { Move, Scene }

// The scene that these moves left under way, or `fresh` if they couldn't have been made.
pub fn resume(fresh: Scene, moves: [Move]) -> Scene {
  claim result.place == fresh.place
  claim if after_moves(fresh, moves) is some(played) {
    identical(result, if played.moves == moves and played.is_under_way() { played } else { fresh })
  }

  var replayed = fresh
  for made, move in moves {
    invariant if after_moves(fresh, moves[..made]) is some(played) { identical(replayed, played) }

    match move {
      :agreed(share) | :refused(share) => _ = replayed.offer(share, is_kept: true)
      :retried => replayed.retry()
    }
  }

  if replayed.moves == moves and replayed.is_under_way() { replayed } else { fresh }
}

// After any offers and retries, a crossing that's under way comes back just as it was left.
pub proof fn comes_back_the_same(fresh: Scene, moves: [Move]) {
  require identical(fresh, Scene(fresh.place))
  claim if after_moves(fresh, moves) is some(left) and left.is_under_way() {
    if resume(fresh, left.moves) returns found { identical(found, left) }
  }

  records_its_moves(fresh, moves)
}

// That covers the player's own offers, since each does nothing, or just what a kept one does.
pub proof fn is_offered_again_the_same(earlier: Scene, share: Share) {
  spec later = earlier.after_offer(share, false)
  claim identical(later, earlier) or identical(some(later), offered(earlier, share))
}

proof fn records_its_moves(fresh: Scene, moves: [Move]) {
  require identical(fresh, Scene(fresh.place))
  claim if after_moves(fresh, moves) is some(left) {
    left.place == fresh.place and identical(after_moves(fresh, left.moves), some(left))
  }

  if not moves.is_empty() { records_its_moves(fresh, moves[..moves.size - 1]) }
}

// The scene after these offers and retries, whichever way the offers are in fact answered.
spec fn after_moves(fresh: Scene, moves: [Move]) -> Scene? {
  last = moves.last() else return fresh
  earlier = try after_moves(fresh, moves[..moves.size - 1])
  match last {
    :agreed(share) | :refused(share) => offered(earlier, share)
    :retried => retried(earlier)
  }
}

// A recursive spec can only call code through an optional, which is none if it doesn't return.
fn offered(earlier: Scene, share: Share) -> Scene? {
  claim result is some(later)
    and (identical(later, earlier)
      or later.moves == earlier.moves + [:agreed(share)]
      or later.moves == earlier.moves + [:refused(share)])

  var played = earlier
  _ = played.offer(share, is_kept: true)
  played
}

fn retried(earlier: Scene) -> Scene? {
  claim if earlier.journey.standing() != :arrived {
    result is some(later)
      and (identical(later, earlier) or later.moves == earlier.moves + [:retried])
  }

  claim if earlier.journey.standing() == :arrived { identical(result, some(Scene(earlier.place))) }

  var played = earlier
  played.retry()
  played
}
