//   step    0 1 2 3 4 5 6 7 8 9 10
//   yours   # . # # . # # # . . #
//   theirs  # . # # . . . # . # #
fn sample() -> Journey { Journey(Crossing.around([2, 1, 3, 4], [5, 7], [2])) }

// Makes these offers until the try is over.
fn offer_each(edit journey: Journey, offers: [Share]) {
  for share in offers {
    if journey.standing() == :bargaining { _ = journey.offer(share) }
  }
}

// What's known of each step of their path, with ? for one that's hidden.
fn cloth(journey: Journey) -> Text {
  List.filled_by(journey.gate() + 1, step => Text(mark(journey.feeling(step)))).join("")
}

table mark(feeling: Feeling) -> Str {
  :unknown => "?"
  :footing => "#"
  :gap     => "."
}

test "their path begins hidden, and each answer shows only the steps that it's about" {
  var journey = sample()
  expect cloth(journey) == "#?????????#"
  for (share, shown) in [(4, "#.#???????#"), (2, "#.##??????#"), (3, "#.##...#??#")] {
    _ = journey.offer(share)
    expect cloth(journey) == shown
  }
}

test "a clasp moves both travelers, by five steps in all" {
  var journey = sample()
  expect journey.offer(3) == :clasp
  expect (journey.you(), journey.them()) == (3, 2)
}

test "a refusal moves nobody, and tells of one gap and one footing" {
  var journey = sample()
  expect journey.offer(4) == :squeeze(2)
  expect (journey.you(), journey.them(), journey.refusals) == (0, 0, 1)
  expect [1, 2, 3, 4].map(step => journey.feeling(step)) == [:gap, :footing, :unknown, :unknown]
}

// The cloth after these offers, when this is their path and yours has no gap.
fn cloth_after(theirs: Str, route: crossing.Route, offers: List<Share>) -> Text {
  steps = List.filled_by(theirs.size, step => step)
  var journey = Journey(Crossing.around(route, steps, steps.filter(step => theirs[step] == '#')))
  offer_each(edit journey, offers)
  cloth(journey)
}

test cloth_after {
  // All that's nearer to the offered landing is crossed out, on both sides, and nothing farther.
  "#...#....##", [1, 2, 3, 4], [4]                  => "#...#?????#"
  "#...#....##", [1, 2, 3, 4], [2]                  => "#?..#?????#"
  "##...#..#.#", [4, 1, 2, 3], [1]                  => "##...?????#"
  "##...#..#.#", [4, 1, 2, 3], [2]                  => "##...?????#"
  "#.#..#..#.#", [3, 2, 2, 3], [4]                  => "#.#???????#"
  "####..#.##.#...#", [3, 1, 3, 4, 3, 1], [3, 4, 3] => "#?##..#????????#"
  // A longer leap that's just as close is left bare, whether it's a gap or not.
  "#.#..#..#.#", [3, 2, 2, 3], [2]                  => "#?#.??????#"
  "#.#.##..#.#", [3, 2, 2, 3], [2]                  => "#?#.??????#"
  "##...#..#.#", [4, 1, 2, 3], [3]                  => "##.???????#"
  "##.#.#..#.#", [4, 1, 2, 3], [3]                  => "##.???????#"
}

// The rule as marks on a plain list. It isn't given their path, so it can't tell of it.
fn mark_answer(edit marks: List<Text>, them: Int, share: Share, answer: Answer) {
  offered = them + 5 - share
  :squeeze(some(pulses)) = answer else {
    marks[offered] = "#"
    return
  }

  asked = them + pulses
  marks[asked] = "#"
  is_tie = (share, pulses) is (3, 1) | (2, 2)
  for landing in them + 1..=them + 4 {
    if landing == asked or landing >= marks.size or (is_tie and landing > offered) { continue }
    if (landing - offered).abs() <= (asked - offered).abs() { marks[landing] = "." }
  }
}

// A none is a retry.
test "the cloth follows a plain model, through any offers and retries" (
  footing: [Bool; 15],
  offers: List<Share?>,
) {
  steps = List.filled_by(15, step => step)
  laid = Crossing.around([1, 4, 1, 4, 1, 4], steps, steps.filter(step => footing[step]))
  var journey = Journey(laid), marks = List.filled(16, Text("?"))
  for step in [0, 15] { marks[step] = "#" }
  for offered in offers {
    them = journey.them()
    if offered is some(share) {
      if journey.standing() == :bargaining {
        mark_answer(edit marks, them, share, journey.offer(share))
      }
    } else {
      journey.retry()
    }

    if journey.standing() == :arrived { return }
    expect cloth(journey) == marks.join("")
  }
}

test "a counteroffer's crosses can strand you, though you never offered the leap that you could land" {
  var journey = sample()
  offer_each(edit journey, [3, 4])
  expect journey.offer(4) == :squeeze(4)
  expect (journey.standing(), journey.refusals) == (:stranded, 1)
}

test "they agree to a leap that drops you, since they can't see your path" {
  var journey = Journey(Crossing.around([2, 3], [], [4]))
  expect journey.offer(1) == :clasp
  expect journey.standing() == :fallen
}

test "taking too much strands you, but only once they've refused the one leap that you can make" {
  var journey = sample()
  _ = journey.offer(3)
  _ = journey.offer(4)
  expect journey.standing() == :bargaining
  expect journey.offer(3) == :squeeze(4)
  expect journey.standing() == :stranded
}

test "at a dead end, trying each leap strands you" {
  var journey = sample()
  offer_each(edit journey, [3, 4])
  journey.try_each_leap()
  expect (journey.you(), journey.them(), journey.standing()) == (7, 3, :stranded)
}

test "reaching the gate alone isn't arriving" {
  var journey = Journey(Crossing.around([2, 3, 2, 3], [4, 8], [1, 2]))
  for share in [4, 4, 2] { expect journey.offer(share) == :clasp }
  expect (journey.you(), journey.them(), journey.standing()) == (10, 5, :stranded)
}

test "a retry keeps what was felt, and only counts if you had left the start" {
  var journey = sample()
  _ = journey.offer(4)
  journey.retry()
  expect journey.tries == 1
  _ = journey.offer(2)
  journey.retry()
  expect journey.tries == 2
  expect [1, 2, 3, 4].map(step => journey.feeling(step)) == [:gap, :footing, :footing, :unknown]
}

test "after any offers it can still be crossed, which shows their whole path" (
  offers: List<Share>,
) {
  var journey = sample()
  offer_each(edit journey, offers)
  journey.cross()
  expect journey.standing() == :arrived
  expect [4, 5, 6, 7, 8, 9].filter(step => journey.feeling(step) == :gap) == [4, 5, 6, 8]
}
