import ./rules/drawn
import ./rules/journey { Standing }
import ./rules/market

// Makes these offers, which end the try, and then finds that no other gets an answer.
fn standing_after(take outing: Outing, offers: [Share]) -> Standing {
  for share in offers { expect outing.offer_if_bargaining(share) }
  left = copy outing
  for share in 1..=4 {
    expect not outing.offer_if_bargaining(share) and outing == left
  }

  outing.scene().journey.standing()
}

test "once you're stranded, fallen or at the gate, an offer gets no answer and changes nothing" {
  expect standing_after(:crossing(Scene(:numbered(2))), [3, 4, 4]) == :stranded
  expect standing_after(:crossing(Scene(:numbered(2))), [3, 4, 3]) == :stranded
  expect standing_after(:crossing(Scene(:numbered(3))), [2]) == :fallen
  expect standing_after(:crossing(Scene(:numbered(1))), [3, 1, 4, 2]) == :arrived
  expect standing_after(:walk(Walk(3)), [2, 2, 4]) == :stranded
  expect standing_after(:walk(Walk(3)), [1]) == :fallen
  expect standing_after(:walk(Walk(3)), [2, 4, 3, 1]) == :arrived
}

// What a retry does after these offers, where a none is an earlier retry.
fn last_retry(take outing: Outing, earlier: [Share?]) -> Retry {
  for offered in earlier {
    if offered is some(share) {
      expect outing.offer_if_bargaining(share)
    } else {
      _ = outing.retry()
    }
  }

  outing.retry()
}

test "a retry is a move after any answer, short of the gate" {
  outing = each(Outing.crossing(Scene(:numbered(1))), Outing.walk(Walk(5)))
  expect last_retry(outing, [4]) == :moved and last_retry(outing, [3]) == :moved
}

test "any other retry resets a crossing, and is ignored on a walk" {
  (outing, across, retried) = each(
    (Outing.crossing(Scene(:numbered(1))), market.crossing_at(1).route, Retry.reset),
    (Outing.walk(Walk(5)), drawn.crossing_from(5, 1).route, Retry.ignored),
  )
  expect last_retry(outing, []) == retried and last_retry(outing, [3, none]) == retried
  expect last_retry(outing, across.map(share => some(share))) == retried
}
