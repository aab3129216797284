// A walk is kept as its seed and its moves, and taken up by making them again, as replay.stet does
// for a crossing. So no save can hold oil or gates that play couldn't have reached.
import ./walk { Walk, WalkMove }

// The walk that these moves leave, or none if they couldn't have been made.
pub fn resume(fresh: Walk, moves: [WalkMove]) -> Walk? {
  var retraced = fresh
  for move in moves {
    _ = match move {
      :agreed(share) | :refused(share) => retraced.offer(share)
      :retried => retraced.retry()
      :went_on => retraced.go_on()
    }
  }

  if retraced.moves == moves { retraced } else { none }
}
