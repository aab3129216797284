// A crossing or a walk is saved as its moves, and taken up by making them again. So no save can
// hold a place, a mark, a count or a drop that play couldn't have reached.
import ./outing { Outing }
import ./rules/crossing { Share }
import ./scene { Move, Scene }

// What these moves leave, or none if they couldn't have been made or leave nothing to take up.
pub fn resume(fresh: Outing, moves: [Move]) -> Outing? {
  claim if result is some(left) { is_same_outing(left, fresh) and can_be_taken_up(left) }
  claim if after_moves(fresh, moves) is some(left) {
    identical(
      result,
      if left.moves() == moves and can_be_taken_up(left) { some(left) } else { none },
    )
  }

  var replayed = fresh
  for made, move in moves {
    invariant is_same_outing(replayed, fresh)
    invariant if after_moves(fresh, moves[..made]) is some(left) { identical(replayed, left) }

    match move {
      :agreed(share) | :refused(share) => _ = replayed.offer(share, is_kept: true)
      :retried => _ = replayed.retry()
      :went_on => _ = replayed.go_on()
    }
  }

  if replayed.moves() == moves and can_be_taken_up(replayed) { replayed } else { none }
}

// This is where the two differ. A crossing that has been made leaves only its result, but a walk at
// a gate has its next crossing to go on to, or its end to show.
fn can_be_taken_up(left: Outing) -> Bool {
  if left is :crossing(played) { played.is_under_way() } else { true }
}

spec fn is_same_outing(one: Outing, other: Outing) -> Bool {
  match one {
    :crossing(played) => other is :crossing(also) and played.place == also.place
    :walk(walked) => other is :walk(also) and walked.seed == also.seed
  }
}

spec fn is_fresh(outing: Outing) -> Bool {
  match outing {
    :crossing(played) => identical(played, Scene(played.place))
    :walk(walked) => walked.moves.is_empty()
  }
}

// After any moves, a walk or a crossing that's under way comes back just as it was left.
pub proof fn comes_back_the_same(fresh: Outing, moves: [Move]) {
  require is_fresh(fresh)
  claim if after_moves(fresh, moves) is some(left) and can_be_taken_up(left) {
    if resume(fresh, left.moves()) returns found { identical(found, some(left)) }
  }

  records_its_moves(fresh, moves)
}

// That covers the player's own offers, since each does nothing, or just what a saved one does.
pub proof fn is_offered_again_the_same(earlier: Outing, share: Share) {
  spec later = earlier.after_offer(share)
  claim identical(later, earlier) or identical(some(later), offered(earlier, share))
}

proof fn records_its_moves(fresh: Outing, moves: [Move]) {
  require is_fresh(fresh)
  claim if after_moves(fresh, moves) is some(left) {
    is_same_outing(left, fresh) and identical(after_moves(fresh, left.moves()), some(left))
  }

  if not moves.is_empty() { records_its_moves(fresh, moves[..moves.size - 1]) }
}

// What these moves leave, whichever way the offers are in fact answered. This checks `resume`, so
// the two are kept apart.
spec fn after_moves(fresh: Outing, moves: [Move]) -> Outing? {
  last = moves.last() else return fresh
  earlier = try after_moves(fresh, moves[..moves.size - 1])
  match last {
    :agreed(share) | :refused(share) => offered(earlier, share)
    :retried => retried(earlier)
    :went_on => gone_on(earlier)
  }
}

// A recursive spec can only call code through an optional, which is none if it doesn't return.
fn offered(earlier: Outing, share: Share) -> Outing? {
  claim result is some(later)
    and (identical(later, earlier)
      or later.moves() == earlier.moves() + [:agreed(share)]
      or later.moves() == earlier.moves() + [:refused(share)])

  var played = earlier
  _ = played.offer(share, is_kept: true)
  played
}

fn retried(earlier: Outing) -> Outing? {
  claim if earlier is :crossing(was) and was.journey.standing() == :arrived {
    identical(result, some(:crossing(Scene(was.place))))
  } else {
    result is some(later)
      and (identical(later, earlier) or later.moves() == earlier.moves() + [:retried])
  }

  var played = earlier
  _ = played.retry()
  played
}

fn gone_on(earlier: Outing) -> Outing? {
  claim result is some(later)
    and (identical(later, earlier) or later.moves() == earlier.moves() + [:went_on])

  var played = earlier
  _ = played.go_on()
  played
}
