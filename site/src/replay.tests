import ./rules/market { Number }
import ./walk { Walk }

pub fn crossing_after(number: Number, moves: [Move]) -> Scene? {
  if resume(:crossing(Scene(:numbered(number))), moves) is some(:crossing(left)) {
    left
  } else {
    none
  }
}

pub fn starts_afresh(number: Number, moves: [Move]) -> Bool {
  crossing_after(number, moves) is none
}

test "the places, the cloth, the counts and the last try all come back" {
  moves: List<Move> = [:refused(4), :agreed(2), :retried, :agreed(2)]
  lamp = crossing_after(8, moves) else panic("it started afresh")
  trip = lamp.journey
  expect (trip.you(), trip.them(), trip.tries, trip.refusals) == (2, 3, 2, 1)
  expect [1, 2, 3].map(step => trip.feeling(step)) == [:gap, :gap, :footing]
  expect lamp.last_try == [2] and lamp.event == :leapt(2)
}

test "moves that couldn't have been made, or that reach the gate, start afresh" {
  // They would stand on a gap, now or in an earlier try.
  expect starts_afresh(8, [:agreed(4)]) and starts_afresh(8, [:agreed(4), :retried, :agreed(2)])

  // They would have refused a leap that they could land.
  expect starts_afresh(8, [:refused(2)])

  // You would have gone on after a fall, or when stranded.
  expect starts_afresh(6, [:agreed(1), :agreed(1)]) and not starts_afresh(6, [:agreed(1)])
  stranding: List<Move> = [:agreed(3), :refused(2), :agreed(4)]
  expect starts_afresh(2, stranding + [:agreed(1)]) and not starts_afresh(2, stranding)

  expect starts_afresh(1, [:retried]) and starts_afresh(1, [:agreed(3), :went_on])
  expect starts_afresh(1, [:agreed(3), :agreed(1), :agreed(4), :agreed(2)])
}

// A none is a retry.
test "after any play, a crossing comes back as it was left, unless it was made" (
  number: Number,
  offers: List<Share?>,
) {
  set_time_limit(120s)
  var stayed = Scene(:numbered(number))
  for offered in offers {
    match offered {
      some(share) => if stayed.journey.standing() == :bargaining { stayed.offer(share) }
      none => stayed.retry()
    }
  }

  has_arrived = stayed.journey.standing() == :arrived
  expect (crossing_after(number, stayed.moves) else Scene(:numbered(number)))
    == (if has_arrived { Scene(:numbered(number)) } else { stayed })
}

// The first crossing of this seed is made by taking 2, 4, 3 and 1, and a first 4 is refused.
const across: List<Move> = [:agreed(2), :agreed(4), :agreed(3), :agreed(1)]

fn can_be_reached(moves: [Move]) -> Bool { resume(:walk(Walk(3)), moves) is not none }

test "moves that play couldn't have made give no walk" {
  darkness = List.filled(15, Move.refused(4))
  expect can_be_reached(across + [:went_on]) and can_be_reached(darkness + across)
  expect not can_be_reached([:agreed(4)]) and not can_be_reached([:refused(2)])
  expect not can_be_reached([:retried]) and not can_be_reached([:went_on])
  expect not can_be_reached(across + [:retried]) and not can_be_reached(across + across)
  expect not can_be_reached(across + [:went_on, :went_on])
  expect not can_be_reached(darkness + across + [:went_on])
}
