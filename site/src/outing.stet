// Whatever is being played: a named or night crossing, or a walk.
import ./scene { Scene }
import ./walk { Walk }

pub type Outing = crossing(Scene) | walk(Walk)

pub fn Outing.scene(self) -> read Scene {
  match self {
    :crossing(played) => played
    :walk(walked) => walked.scene
  }
}
