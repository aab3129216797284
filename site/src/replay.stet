// A crossing or a walk is saved as its moves, and taken up by making them again. So no save can
// hold a place, a mark, a count or a drop that play couldn't have reached.
import ./older_saves { OlderCloth }
import ./outing { Outing }
import ./rules/crossing { Share }
import ./scene { Move, Scene }

// What these moves leave, or none if they couldn't have been made or leave nothing to take up.
pub fn resume(fresh: Outing, moves: [Move]) -> Outing? {
  claim if result is some(left) { is_same_outing(left, fresh) and can_be_taken_up(left) }
  claim if after_moves(fresh, moves) is some(made) {
    left = made.outing
    identical(
      result,
      if left.moves() == moves and can_be_taken_up(left) { some(left) } else { none },
    )
  }

  var replay = Replay { outing: fresh }
  for count, move in moves {
    invariant is_same_outing(replay.outing, fresh)
    invariant if after_moves(fresh, moves[..count]) is some(made) { identical(replay, made) }

    match move {
      :agreed(share) | :refused(share) => replay.offer(share)
      :retried => replay.retry()
      :went_on => replay.go_on()
    }
  }

  if replay.outing.moves() == moves and can_be_taken_up(replay.outing) {
    replay.outing
  } else {
    none
  }
}

// This is where the two differ. A crossing that has been made leaves only its result, but a walk at
// a gate has its next crossing to go on to, or its end to show.
fn can_be_taken_up(left: Outing) -> Bool {
  if left is :crossing(played) { played.is_under_way() } else { true }
}

// An outing partway through its saved moves. The older cloth is that of its present crossing.
data Replay { outing: Outing, older: OlderCloth = OlderCloth() }

fn Replay.offer(edit self, share: Share) {
  spec is_answered = (old @older).allows_offer((old @outing).scene().journey)
  claim identical(@outing, if is_answered { (old @outing).after_offer(share) } else { old @outing })

  if not @older.allows_offer(@outing.scene().journey) { return }
  @older.mark(@outing.scene().journey, share)
  @outing.offer(share)
}

fn Replay.retry(edit self) {
  claim identical(@outing, (old @outing).after_retry())

  if starts_afresh_on_retry(@outing) { @older = OlderCloth() }
  _ = @outing.retry()
}

fn starts_afresh_on_retry(outing: Outing) -> Bool {
  outing is :crossing(played) and played.journey.standing() == :arrived
}

fn Replay.go_on(edit self) {
  claim identical(@outing, (old @outing).after_going_on())

  if @outing.go_on() { @older = OlderCloth() }
}

spec fn is_same_outing(one: Outing, other: Outing) -> Bool {
  match one {
    :crossing(played) => other is :crossing(also) and played.place == also.place
    :walk(walked) => other is :walk(also) and walked.seed == also.seed
  }
}

// After any moves, a walk or a crossing that's under way comes back just as it was left.
pub proof fn comes_back_the_same(fresh: Outing, moves: [Move]) {
  require fresh.moves().is_empty()
  require if fresh is :crossing(played) { identical(played, Scene(played.place)) }
  claim if after_moves(fresh, moves) is some(made) and can_be_taken_up(made.outing) {
    if resume(fresh, made.outing.moves()) returns found { identical(found, some(made.outing)) }
  }

  records_its_moves(fresh, moves)
}

// That covers the player's own offers, since a saved one does just what theirs did.
pub proof fn is_offered_again_the_same(outing: Outing, older: OlderCloth, share: Share) {
  require outing.scene().journey.standing() == :bargaining

  spec later = outing.after_offer(share)
  claim offered(Replay { outing, older }, share) is some(made) and identical(made.outing, later)
}

proof fn records_its_moves(fresh: Outing, moves: [Move]) {
  require fresh.moves().is_empty()
  require if fresh is :crossing(played) { identical(played, Scene(played.place)) }
  claim if after_moves(fresh, moves) is some(made) {
    is_same_outing(made.outing, fresh)
      and identical(after_moves(fresh, made.outing.moves()), some(made))
  }

  if not moves.is_empty() { records_its_moves(fresh, moves[..moves.size - 1]) }
}

// What these moves leave, whichever way the offers are in fact answered. This checks `resume`, so
// the two are kept apart.
spec fn after_moves(fresh: Outing, moves: [Move]) -> Replay? {
  last = moves.last() else return Replay { outing: fresh }
  earlier = try after_moves(fresh, moves[..moves.size - 1])
  match last {
    :agreed(share) | :refused(share) => offered(earlier, share)
    :retried => retried(earlier)
    :went_on => gone_on(earlier)
  }
}

spec fn has_recorded(earlier: Replay, later: Replay, move: Move) -> Bool {
  identical(later, earlier) or later.outing.moves() == earlier.outing.moves() + [move]
}

// A recursive spec can only call code through an optional, which is none if it doesn't return.
fn offered(earlier: Replay, share: Share) -> Replay? {
  claim result is some(later)
    and (has_recorded(earlier, later, :agreed(share))
      or has_recorded(earlier, later, :refused(share)))

  var replay = earlier
  replay.offer(share)
  replay
}

fn retried(earlier: Replay) -> Replay? {
  claim result is some(later)
    and if starts_afresh_on_retry(earlier.outing) {
      identical(later, Replay { outing: :crossing(Scene(earlier.outing.scene().place)) })
    } else {
      has_recorded(earlier, later, :retried)
    }

  var replay = earlier
  replay.retry()
  replay
}

fn gone_on(earlier: Replay) -> Replay? {
  claim result is some(later) and has_recorded(earlier, later, :went_on)

  var replay = earlier
  replay.go_on()
  replay
}
