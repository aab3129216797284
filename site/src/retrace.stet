// A walk is kept as its seed and its moves, and taken up by making them again, as replay.stet does
// for a crossing. So no save can hold oil or gates that play couldn't have reached.
import ./rules/crossing { Share }
import ./walk { Walk, WalkMove }

// The walk that these moves leave, or none if they couldn't have been made.
pub fn resume(fresh: Walk, moves: [WalkMove]) -> Walk? {
  claim if after_moves(fresh, moves) is some(played) {
    if played.moves == moves { identical(result, some(played)) } else { result is none }
  }

  var retraced = fresh
  for made, move in moves {
    invariant if after_moves(fresh, moves[..made]) is some(played) { identical(retraced, played) }

    _ = match move {
      :agreed(share) | :refused(share) => retraced.offer(share, is_kept: true)
      :retried => retraced.retry()
      :went_on => retraced.go_on()
    }
  }

  if retraced.moves == moves { retraced } else { none }
}

// After any moves, a walk comes back just as it was left.
pub proof fn comes_back_the_same(fresh: Walk, moves: [WalkMove]) {
  require fresh.moves.is_empty()
  claim if after_moves(fresh, moves) is some(left) {
    if resume(fresh, left.moves) returns found { identical(found, some(left)) }
  }

  records_its_moves(fresh, moves)
}

// That covers the player's own offers, since each does nothing, or just what a kept one does.
pub proof fn is_offered_again_the_same(earlier: Walk, share: Share) {
  spec later = earlier.after_offer(share)
  claim identical(later, earlier) or identical(some(later), offered(earlier, share))
}

proof fn records_its_moves(fresh: Walk, moves: [WalkMove]) {
  require fresh.moves.is_empty()
  claim if after_moves(fresh, moves) is some(left) {
    identical(after_moves(fresh, left.moves), some(left))
  }

  if not moves.is_empty() { records_its_moves(fresh, moves[..moves.size - 1]) }
}

// The walk after these moves, whichever way the offers are in fact answered.
spec fn after_moves(fresh: Walk, moves: [WalkMove]) -> Walk? {
  last = moves.last() else return fresh
  earlier = try after_moves(fresh, moves[..moves.size - 1])
  match last {
    :agreed(share) | :refused(share) => offered(earlier, share)
    :retried => retried(earlier)
    :went_on => gone_on(earlier)
  }
}

// A recursive spec can only call code through an optional, which is none if it doesn't return.
fn offered(earlier: Walk, share: Share) -> Walk? {
  claim result is some(later)
    and (identical(later, earlier)
      or later.moves == earlier.moves + [:agreed(share)]
      or later.moves == earlier.moves + [:refused(share)])

  var played = earlier
  _ = played.offer(share, is_kept: true)
  played
}

fn retried(earlier: Walk) -> Walk? {
  claim result is some(later)
    and (identical(later, earlier) or later.moves == earlier.moves + [:retried])

  var played = earlier
  _ = played.retry()
  played
}

fn gone_on(earlier: Walk) -> Walk? {
  claim result is some(later)
    and (identical(later, earlier) or later.moves == earlier.moves + [:went_on])

  var played = earlier
  _ = played.go_on()
  played
}
