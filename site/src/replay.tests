import ./rules/crossing { Share }
import ./rules/market { Number }

test "the places, the cloth, the counts and the last try all come back" {
  lamp = resume(Scene(:numbered(8)), [:refused(4), :agreed(2), :retried, :agreed(2)])
  trip = lamp.journey
  expect (trip.you(), trip.them(), trip.tries, trip.refusals) == (2, 3, 2, 1)
  expect [1, 2, 3].map(step => trip.feeling(step)) == [:gap, :gap, :footing]
  expect lamp.last_try == [2] and lamp.event == :leapt(2)
}

pub fn starts_afresh(number: Number, moves: [Move]) -> Bool {
  resume(Scene(:numbered(number)), moves) == Scene(:numbered(number))
}

test "moves that couldn't have been made, or that reach the gate, start afresh" {
  // They would stand on a gap, now or in an earlier try.
  expect starts_afresh(8, [:agreed(4)]) and starts_afresh(8, [:agreed(4), :retried, :agreed(2)])

  // They would have refused a leap that they could land.
  expect starts_afresh(8, [:refused(2)])

  // You would have gone on after a fall, or when stranded.
  expect starts_afresh(6, [:agreed(1), :agreed(1)]) and not starts_afresh(6, [:agreed(1)])
  stranding: List<Move> = [:agreed(3), :refused(2), :agreed(4)]
  expect starts_afresh(2, stranding + [:agreed(1)]) and not starts_afresh(2, stranding)

  expect starts_afresh(1, [:retried])
  expect starts_afresh(1, [:agreed(3), :agreed(1), :agreed(4), :agreed(2)])
}

// A none is a retry.
test "after any play, a crossing comes back as it was left, unless it was made" (
  number: Number,
  offers: List<Share?>,
) {
  set_time_limit(120s)
  var stayed = Scene(:numbered(number))
  for offered in offers {
    if offered is some(share) { _ = stayed.offer(share) } else { stayed.retry() }
  }

  has_arrived = stayed.journey.standing() == :arrived
  expect resume(Scene(:numbered(number)), stayed.moves)
    == (if has_arrived { Scene(:numbered(number)) } else { stayed })
}
