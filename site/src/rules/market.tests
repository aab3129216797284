import ./crossing { written }
import ./journey { Journey }

test "a chapter's route needs no footing but what's written" {
  for index, chapter in chapters {
    laid = crossing_at(index + 1)
    expect written(laid.yours, laid.gate) == chapter.yours
    expect written(laid.theirs, laid.gate) == chapter.theirs
  }
}

test "the first crossing has no wrong turning" { expect night.luck(crossing_at(1), 0, 0) == 1.0 }

test "in every later chapter, always taking the most that you can leaves you stranded ahead" {
  var trip = Journey(crossing_at(each(2..=chapters.size)))
  while trip.standing() == :bargaining {
    most = crossing.shares.last_where(
      share => trip.holds_you(trip.you() + share) and trip.feeling_after(share) != :gap
    )
    _ = trip.offer(most else panic("the bargaining goes on, with nothing to offer"))
  }

  expect trip.standing() == :stranded and trip.you() > trip.them()
}

test "a night crossing is the same each time, differs from the last, and is seldom crossed by luck" {
  number = each(9..=40)
  laid = crossing_at(number)
  expect laid == crossing_at(number) and laid != crossing_at(number - 1)
  expect laid.gate is 20 | 30
  expect 0.0 < night.luck(laid, 0, 0) <= 0.25
}

expect name(8) == "The Last Lamp" and name(9) == "Night Crossing 1"

fn name_and_paths(number: Number) -> (Text, Text, Text) {
  laid = crossing_at(number)
  (name(number), written(laid.yours, laid.gate), written(laid.theirs, laid.gate))
}

// Best results are saved by number. If a row here fails, people's results would now be shown for a
// crossing that they never made, so don't just write in the new answer.
test name_and_paths {
  1    => ("A Hand Under Cloth", "##.##.###.#", "#.#...##..#")
  2    => ("The Greedy Wall", "#.##.###..#", "#.##...#.##")
  3    => ("Tea Sellers' Row", "#..##.##...#..##", "####..#.##.#...#")
  4    => ("The Water Troughs", "##.##.#..##...##", "###.#..#.###...#")
  5    => ("Fodder Lane", "##.#..#####..##...###", "#.#.###..####..##...#")
  6    => ("The Brokers' Shade", "#..#..######...####.#", "#####...#####.#..#..#")
  7    => ("The Berbera Pens", "#.#..#.#.##.###..#.####.##", "#..#.##.#.##...#.###.#...#")
  8    => ("The Last Lamp", "###.###..###.#.###..##...#.##.#", "#..##.#..##..##...###..#...#.##")
  9    => ("Night Crossing 1", "##..#...#######..#.##", "##..#.##..##.#..##..#")
  10   => ("Night Crossing 2", "###.#..#..######.#..#.##...#.##", "##.#..#.####.##..##.#.##.##...#")
  11   => ("Night Crossing 3", "####.##...####..#.#.#", "#.#.#...#######..#..#")
  12   => ("Night Crossing 4", "##.####.#.#.###..####", "#.####...##.##.#.#.##")
  13   => ("Night Crossing 5", "#...#.######.#..#.#.#", "######..#.###.#..##.#")
  14   => ("Night Crossing 6", "###...##.##..##..#.##.###..##.#", "##.##.#...#.#####...###.#.##..#")
  15   => ("Night Crossing 7", "#..###..#.###..#..#.#.##.#..#.#", "#.#...##..##..#####.#..#.###.##")
  16   => ("Night Crossing 8", "#.###..####..###..######..###.#", "#.#####...##.####...#...##.##.#")
  17   => ("Night Crossing 9", "#.######..#..#..########...#..#", "#.###...#.#.##.###.##.#.#..##.#")
  18   => ("Night Crossing 10", "##..#.##..#.##.#.#.###..####.##", "##.##...#.#.##.#..####..#.#...#")
  19   => ("Night Crossing 11", "#.##..##..#..#.######.#.#.#.###", "#..###..#.####.#..#.#..##.#...#")
  20   => ("Night Crossing 12", "#.##.#..####.##...###...##..###", "#..#.###.##...#.###.##...###..#")
  108  => ("Night Crossing 100", "##.###...####..##..##", "#...###..##.#.#..####")
  1008 => ("Night Crossing 1000", "##..#.##..#.##.###.##", "##.##..##.#.#.##...##")
}
