fn status_after(number: market.Number, offers: [Share]) -> Text {
  var shown = Scene(:numbered(number))
  for share in offers {
    expect shown.journey.standing() == :bargaining
    shown.offer(share)
  }

  status(shown, false)
}

test "each way of being stranded is told for what it is" {
  expect status_after(2, [3, 4, 3]).starts_with("You need the long jump, and they ask")
  expect status_after(2, [2, 1, 2]).starts_with("You gave too much")
  expect status_after(3, [3, 1, 2, 1]).starts_with("No split of five")

  var alone = Journey(crossing.Crossing.around([2, 3, 2, 3], [4, 8], [1, 2]))
  for share in [4, 4, 2] { _ = alone.offer(share) }
  expect stranded(alone, :leapt(2)).starts_with("You took too much")
}
