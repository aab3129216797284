import ./crossing { written }

fn lands_both(laid: Crossing, taken: [Int]) -> Bool {
  laid.yours.has(taken.sum()) and laid.theirs.has(5 * taken.size - taken.sum())
}

// Every series of leaps that drops nobody. This shares no code with the drawing.
fn safe_series(laid: Crossing) -> List<List<Int>> {
  var found: List<List<Int>> = [[]], next = 0
  while next < found.size {
    for share in 1..=4 {
      longer = found[next] + [share]
      if lands_both(laid, longer) { found.push(longer) }
    }

    next += 1
  }

  found
}

test "each crossing has its length, one way across, and enough wrong turnings" (seed: Int) {
  set_time_limit(120s)
  for (leg, gate, fewest) in [
    (1, 10, 2), (2, 15, 2), (3, 20, 3), (4, 25, 4), (5, 30, 4), (6, 30, 4), (1000, 30, 4),
  ] {
    laid = crossing_from(seed, leg)
    ways = safe_series(laid).filter(taken => taken.sum() == gate and 5 * taken.size == 2 * gate)
    expect laid.gate == gate and ways.size == 1

    var turnings = 0
    for leap, right in ways[0] {
      if [1, 2, 3, 4].any(wrong => wrong != right and lands_both(laid, ways[0][..leap] + [wrong])) {
        turnings += 1
      }
    }

    expect turnings >= fewest
  }
}

test "walks differ, and so do the long crossings of one walk" {
  expect Set.of(List.filled_by(20, seed => crossing_from(seed, 5).route)).size == 20
  expect Set.of(List.filled_by(20, leg => crossing_from(1, leg + 5).route)).size == 20
}

fn paths(seed: Int, leg: Leg) -> (Text, Text) {
  laid = crossing_from(seed, leg)
  (written(laid.yours, laid.gate), written(laid.theirs, laid.gate))
}

// A walk is saved by its seed. If a row here fails, the walks that people have under way would now
// start afresh, so don't just write in the new answer.
test paths {
  3, 1 => ("#.#.#.##.##", "#.#####...#")
  3, 2 => ("#.#.###..#.###.#", "##...####.#.#.##")
  3, 5 => ("##.##.#.##..#..###.##..#...#..#", "#.#.###.###..###..#####..#.##.#")
  1, 6 => ("##..#.#..#.###.#..#.###...##..#", "##..#.#..#.####...#.###..#..###")
}
