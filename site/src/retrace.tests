// The first crossing of this seed is made by taking 2, 4, 3 and 1, and a first 4 is refused.
const across: List<WalkMove> = [:agreed(2), :agreed(4), :agreed(3), :agreed(1)]

fn can_be_reached(moves: [WalkMove]) -> Bool { resume(Walk(3), moves) is not none }

test "moves that play couldn't have made give no walk" {
  darkness = List.filled(15, WalkMove.refused(4))
  expect can_be_reached(across + [:went_on]) and can_be_reached(darkness + across)
  expect not can_be_reached([:agreed(4)]) and not can_be_reached([:refused(2)])
  expect not can_be_reached([:retried]) and not can_be_reached([:went_on])
  expect not can_be_reached(across + [:retried]) and not can_be_reached(across + across)
  expect not can_be_reached(across + [:went_on, :went_on])
  expect not can_be_reached(darkness + across + [:went_on])
}
