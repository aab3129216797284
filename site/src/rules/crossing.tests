// A path as market.stet writes one, with # for footing and a dot for a gap.
pub fn written(steps: Set<Int>, gate: Int) -> Text {
  List.filled_by(gate + 1, step => if steps.has(step) { "#" } else { "." }).join("")
}

test "footing is laid under both travelers at each leap of the route" {
  crossing = Crossing.around([4, 2, 1, 3], [], [])
  expect crossing.gate == 10
  expect crossing.yours == Set.of([0, 4, 6, 7, 10])
  expect crossing.theirs == Set.of([0, 1, 4, 8, 10])
}

test "more footing can be added, but not beyond the gate" {
  crossing = Crossing.around([2, 3], [1, 6], [4, 9])
  expect crossing.yours == Set.of([0, 1, 2, 5])
  expect crossing.theirs == Set.of([0, 3, 4, 5])
}

test "a route has to give back as much as it takes" {
  expect Route.of([4, 1]) is not none
  expect Route.of([4, 2]) is none
}
