// A scene at one instant, which is all that a frame is drawn from.
import ../rules/crossing { Share }
import ../scene { Scene, clasp_time, landing_time }
import ./camera { Gaze }
import ./geometry { Point, progress }

// An age, in seconds, by which any event has played out and dried.
pub const long_past = 1000.0

// The lantern's drops before the latest event, and after it.
pub data Oil { before: Int, left: Int }

// Only a walk has `oil`.
// `time` is the seconds by which things drift, and `age` is the seconds since the latest event.
pub data Instant { scene: Scene, time: F64, age: F64, aim: Share?, gaze: Gaze, oil: Oil? }

// The seconds since this leap was agreed, counting leaps from 0. All but the latest are long past.
pub fn Instant.age_of_leap(self, leap: Int) -> F64 {
  if @scene.event is :leapt(_) and leap == @scene.journey.taken.size - 1 { @age } else { long_past }
}

pub fn Instant.since_landing(self) -> F64 {
  @age_of_leap(@scene.journey.taken.size - 1) - landing_time
}

pub fn Instant.is_choosing(self) -> Bool {
  @since_landing() >= 0.0 and @scene.journey.standing() == :bargaining
}

// How much of a leap of this age has been flown, from 0 to 1.
pub fn flown(age: F64) -> F64 { progress(age, clasp_time, landing_time) }

pub data Arc { from: Point, to: Point }

pub fn Arc.at(self, part: F64) -> Point {
  rise = 26.0 + 0.17 * (@to.x - @from.x) + 0.5 * (@to.y - @from.y).abs()
  straight = @from.toward(@to, part)
  Point(straight.x, straight.y - 4.0 * rise * part * (1.0 - part))
}
