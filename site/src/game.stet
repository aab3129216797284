// The crossing or the walk that's being played. No other file can change it.
//
// An offer and a retry call no action or port, since the prover would then have to assume that the
// scene had been changed again. play.stet adds the saving, the timing and the sound.
import ./outing { Outing }
import ./rules/crossing { Share }
import ./rules/market { Number }
import ./saves/crossings
import ./saves/walks
import ./saving
import ./walk { Walk }

pub var playing = saving.opening()
pub live current = @playing.scene()
pub live current_walk: Walk? = if @playing is :walk(walked) { walked } else { none }

// Returns false if the try is over, so that there was no answer.
pub fn offer(share: Share) -> Bool {
  claim result == (old @playing.scene().journey.standing() == :bargaining)
  claim match old @playing {
    :crossing(was) => @playing is :crossing(now) and identical(now, was.after_offer(share, false))
    :walk(was) => @playing is :walk(now) and identical(now, was.after_offer(share))
  }

  match edit @playing {
    :crossing(played) => played.offer(share)
    :walk(walked) => walked.offer(share)
  }
}

// Returns false if there's nothing new to save.
pub fn retry() -> Bool {
  claim match old @playing {
    :crossing(was) => @playing is :crossing(now) and identical(now, was.after_retry())
    :walk(was) => @playing is :walk(now) and identical(now, was.after_retry())
  }

  match edit @playing {
    :crossing(played) => {
      is_move = played.is_under_way() and played.event != :started
      played.retry()
      is_move
    }
    :walk(walked) => walked.retry()
  }
}

// Returns false unless you're on a walk, at a gate that counted.
pub fn go_on() -> Bool {
  claim match old @playing {
    :crossing(_) => identical(@playing, old @playing)
    :walk(was) => @playing is :walk(now) and identical(now, was.after_going_on())
  }

  if edit @playing is :walk(walked) { walked.go_on() } else { false }
}

pub fn open(number: Number) {
  claim @playing is :crossing(now)
    and now.place == :numbered(number)
    and (now.is_fresh() or now.is_under_way())

  @playing = :crossing(crossings.latest(number))
}

pub fn open_walk() {
  claim @playing is :walk(now) and not now.has_ended()

  @playing = :walk(
    if walks.take_up() is some(latest) and not latest.has_ended() { latest } else { walks.start() }
  )
}

pub fn new_walk() {
  claim @playing is :walk(now) and now.is_fresh()

  @playing = :walk(walks.start())
}

// Whether a walk is open, and isn't the one that's saved.
pub fn is_behind() -> Bool { @playing is :walk(walked) and not walks.is_latest(walked) }

// This takes up even a walk that has ended, so that you see what became of it.
pub fn catch_up() { @playing = :walk(walks.take_up() else walks.start()) }

// Whether this crossing is open, and no other tab has since moved on it and left it under way.
pub fn shows_latest(number: Number) -> Bool {
  if @current.place != :numbered(number) { return false }
  latest = crossings.latest(number)
  not latest.is_under_way() or latest.moves == @current.moves
}
