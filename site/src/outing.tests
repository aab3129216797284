import ./rules/drawn
import ./rules/market

// What a retry does after these offers, where a none is an earlier retry.
fn last_retry(take outing: Outing, earlier: [Share?]) -> Retry {
  for offered in earlier {
    if offered is some(share) { expect outing.offer(share) } else { _ = outing.retry() }
  }

  outing.retry()
}

test "a retry is a move after any answer, short of the gate" {
  outing = each(Outing.crossing(Scene(:numbered(1))), Outing.walk(Walk(5)))
  expect last_retry(outing, [4]) == :moved and last_retry(outing, [3]) == :moved
}

test "any other retry resets a crossing, and is ignored on a walk" {
  (outing, across, retried) = each(
    (Outing.crossing(Scene(:numbered(1))), market.crossing_at(1).route, Retry.reset),
    (Outing.walk(Walk(5)), drawn.crossing_from(5, 1).route, Retry.ignored),
  )
  expect last_retry(outing, []) == retried and last_retry(outing, [3, none]) == retried
  expect last_retry(outing, across.map(share => some(share))) == retried
}
