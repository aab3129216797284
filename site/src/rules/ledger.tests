// Each try but the last is given up after one leap.
fn crossed_in(number: Number, tries: Int) -> Journey {
  laid = market.crossing_at(number)
  var trip = Journey(laid)
  for _ in 1..tries {
    _ = trip.offer(laid.route[0])
    trip.retry()
  }

  trip.cross()
  trip
}

test "the best is kept, and play resumes at the first crossing that hasn't been made" {
  var ledger = Ledger()
  for (number, tries) in [(1, 3), (4, 1), (1, 2), (1, 5)] {
    ledger.record(number, crossed_in(number, tries))
  }

  expect ledger.best_tries.get(1) == some(2)
  expect ledger.first_uncrossed() == 2 and ledger.first_uncrossed(from: 4) == 5
}

test "any results that the game has saved are read back" (ledger: Ledger) {
  expect from_text(json.encode(ledger)) == some(ledger)
}
