// What's heard during an event, and when.
import ./rules/crossing { rest }
import ./scene { Scene, clasp_time, flight_time, landing_time, pulse_time }

// A pluck is a degree of the pentatonic scale, which has a note for each finger.
pub type Sound = pulse | footfall | grumble | pluck(degree: Int)

pub data Cue { seconds: F64, sound: Sound }

pub fn cues(scene: Scene) -> List<Cue> {
  all: List<Cue> = match scene.event {
    :started => []
    :refused(pulses) =>
      List.filled_by(pulses, i => Cue { seconds: pulse_time(i + 1), sound: :pulse })
    :leapt(taken) => run(taken, 5, clasp_time) + run(rest(taken), 0, clasp_time) + landing(scene)
  }

  all.sorted_by(cue => (cue.seconds * 1000.0).to_int_clamped())
}

// This many notes, which rise from the degree `lowest` over the length of a flight.
fn run(notes: Int, lowest: Int, start: F64) -> List<Cue> {
  gap = flight_time / F64(notes)
  List.filled_by(notes, i => Cue { seconds: start + gap * F64(i), sound: :pluck(lowest + i) })
}

fn landing(scene: Scene) -> List<Cue> {
  match scene.journey.standing() {
    :arrived => run(6, 5, landing_time + 0.2)
    :fallen => [Cue { seconds: landing_time, sound: :grumble }]
    :bargaining | :stranded => [Cue { seconds: landing_time, sound: :footfall }]
  }
}

test "a squeeze has a beat for each pulse, and a leap has a note for each finger" {
  var shown = Scene(:numbered(1))
  shown.offer(4)
  expect cues(shown).map(cue => cue.sound) == [:pulse, :pulse]
  shown.offer(3)
  expect cues(shown).map(cue => cue.sound)
    == [:pluck(5), :pluck(0), :pluck(6), :pluck(1), :pluck(7), :footfall]
}
