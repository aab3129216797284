type Wish = offer(Share) | retry

// The claims are only about calls that return, so this also looks for a panic.
test "any number has a crossing, and after any moves it can still be made" (
  number: market.Number,
  moves: List<Wish>,
) {
  set_time_limit(120s)
  var played = Scene(:numbered(number))
  for move in moves {
    match move {
      :offer(share) => if played.journey.standing() == :bargaining { played.offer(share) }
      :retry => played.retry()
    }
  }

  played.retry()
  for share in market.crossing_at(number).route {
    expect played.journey.standing() == :bargaining
    played.offer(share)
    expect played.event == :leapt(share)
  }

  expect played.journey.standing() == :arrived
}
