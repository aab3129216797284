// Whatever is being played: a named or night crossing, or a walk.
import ./rules/crossing { Share }
import ./scene { Move, Scene }
import ./walk { Walk }

pub type Outing = crossing(Scene) | walk(Walk)

pub fn Outing.scene(self) -> read Scene {
  match self {
    :crossing(played) => played
    :walk(walked) => walked.scene
  }
}

pub fn Outing.moves(self) -> [Move] {
  match self {
    :crossing(played) => played.moves
    :walk(walked) => walked.moves
  }
}

pub fn Outing.offer(edit self, share: Share) {
  proved require @scene().journey.can_be_answered()
  claim match old self {
    :crossing(was) => self is :crossing(now) and identical(now, was.after_offer(share))
    :walk(was) => self is :walk(now) and identical(now, was.after_offer(share))
  }

  match edit self {
    :crossing(played) => played.offer(share)
    :walk(walked) => walked.offer(share)
  }
}

// The player's offer. Returns false if the try is over, so that there was no answer.
pub fn Outing.offer_if_bargaining(edit self, share: Share) -> Bool {
  claim result == (old @scene().journey.standing() == :bargaining)
  claim if result {
    identical(self, (old self).after_offer(share))
  } else {
    identical(self, old self)
  }

  if @scene().journey.standing() != :bargaining { return false }
  @offer(share)
  true
}

// A retry is a move, unless you're at the gate or nothing has happened since the last one. Then a
// crossing is reset to its start all the same, and a walk ignores it.
pub type Retry = moved | reset | ignored

pub fn Outing.retry(edit self) -> Retry {
  claim match old self {
    :crossing(was) => self is :crossing(now) and identical(now, was.after_retry())
    :walk(was) => self is :walk(now) and identical(now, was.after_retry())
  }

  claim if result == :ignored { identical(self, old self) }

  match edit self {
    :crossing(played) => {
      is_move = played.is_under_way() and played.event != :started
      played.retry()
      if is_move { :moved } else { :reset }
    }
    :walk(walked) => if walked.retry() { :moved } else { :ignored }
  }
}

// Returns false unless you're on a walk, at a gate that counted.
pub fn Outing.go_on(edit self) -> Bool {
  claim match old self {
    :crossing(_) => identical(self, old self)
    :walk(was) => self is :walk(now) and identical(now, was.after_going_on())
  }

  if edit self is :walk(walked) { walked.go_on() } else { false }
}

pub spec fn Outing.after_offer(self, share: Share) -> Outing {
  var outing = self
  outing.offer(share)
  outing
}

pub spec fn Outing.after_retry(self) -> Outing {
  var outing = self
  _ = outing.retry()
  outing
}

pub spec fn Outing.after_going_on(self) -> Outing {
  var outing = self
  _ = outing.go_on()
  outing
}
