// The crossings, in the order that they're played. The first are laid by hand, and after those the
// night goes on making more.
import ./crossing { Crossing, Route }
import ./drawn { Leg }
import ./night

pub type Number = Int where it >= 1

// Any crossing: a named or night one, or one of a Lantern Walk's.
pub type Place = numbered(Number) | drawn(seed: Int, leg: Leg)

// A path is written with # for footing and a dot for a gap. `parting` is said at the gate.
data Chapter { name: Text, yours: Text, theirs: Text, route: Route, parting: Text }

// This is private because it has the partner's paths in it.
const chapters: List<Chapter> = [
  Chapter {
    name: "A Hand Under Cloth",
    yours: "##.##.###.#",
    theirs: "#.#...##..#",
    route: [3, 1, 4, 2],
    parting: "A shadow on the cloth lifts one hand. When the wind takes the shawl, there is only dust.",
  },
  Chapter {
    name: "The Greedy Wall",
    yours: "#.##.###..#",
    theirs: "#.##...#.##",
    route: [2, 1, 3, 4],
    parting: "Their palm was rough, as a palm is that has held a lead rope all day.",
  },
  Chapter {
    name: "Tea Sellers' Row",
    yours: "#..##.##...#..##",
    theirs: "####..#.##.#...#",
    route: [3, 1, 3, 4, 3, 1],
    parting: "Your fingers smell of cardamom and cloves. You have had no tea since morning.",
  },
  Chapter {
    name: "The Water Troughs",
    yours: "##.##.#..##...##",
    theirs: "###.#..#.###...#",
    route: [1, 2, 3, 4, 4, 1],
    parting: "There are wet footprints at the gate, a little smaller than your own.",
  },
  Chapter {
    name: "Fodder Lane",
    yours: "##.#..#####..##...###",
    theirs: "#.#.###..####..##...#",
    route: [3, 3, 3, 1, 4, 4, 1, 1],
    parting: "Someone is humming a watering song. The oldest camel answers in her sleep.",
  },
  Chapter {
    name: "The Brokers' Shade",
    yours: "#..#..######...####.#",
    theirs: "#####...#####.#..#..#",
    route: [3, 3, 1, 4, 4, 1, 2, 2],
    parting: "You hear one low laugh, of the kind that closes a good sale.",
  },
  Chapter {
    name: "The Berbera Pens",
    yours: "#.#..#.#.##.###..#.####.##",
    theirs: "#..#.##.#.##...#.###.#...#",
    route: [2, 3, 2, 2, 1, 3, 4, 4, 3, 1],
    parting: "They hold on a moment longer than the bargain needs.",
  },
  Chapter {
    name: "The Last Lamp",
    yours: "###.###..###.#.###..##...#.##.#",
    theirs: "#..##.#..##..##...###..#...#.##",
    route: [2, 4, 3, 2, 4, 1, 1, 4, 4, 2, 1, 2],
    parting: "One last squeeze, with all five fingers. It isn't an offer. You never learn their name.",
  },
]

pub const chapter_count = chapters.size

pub fn crossing_at(number: Number) -> Crossing {
  chapter = chapters.get(number - 1) else return night.crossing_from(number)
  Crossing.around(chapter.route, footing(chapter.yours), footing(chapter.theirs))
}

pub fn Place.crossing(self) -> Crossing {
  match self {
    :numbered(number) => crossing_at(number)
    :drawn(seed, leg) => drawn.crossing_from(seed, leg)
  }
}

pub const walk_name = "The Lantern Walk"

pub fn Place.title(self) -> Text {
  if self is :numbered(number) { name(number) } else { walk_name }
}

pub fn name(number: Number) -> Text {
  chapters.get(number - 1)?.name else "Night Crossing {number - chapters.size}"
}

pub fn parting(place: Place) -> Text {
  :numbered(number) = place else return "An unseen hand tips the gate's lamp toward your lantern."
  chapters.get(number - 1)?.parting else "You would know that hand anywhere by now."
}

fn footing(path: Str) -> List<Int> {
  List.filled_by(path.size, step => step).filter(step => path[step] == '#')
}
