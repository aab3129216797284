// The crossing or the walk that's being played. No other file can change it.
//
// An offer and a retry call no action or port, since the prover would then have to assume that the
// scene had been changed again. play.stet adds the saving, the timing and the sound.
import ./outing { Retry }
import ./rules/crossing { Share }
import ./rules/market { Number }
import ./saves/crossings
import ./saves/walks
import ./saving
import ./walk { Walk }

var playing = saving.opening()

// Other files read these. Passing the var itself to a call that saves would copy all of its moves.
pub live current_outing = @playing
pub live current = @playing.scene()
pub live current_walk: Walk? = if @playing is :walk(walked) { walked } else { none }

pub fn offer(share: Share) -> Bool {
  claim result == (old @playing.scene().journey.standing() == :bargaining)
  claim identical(@playing, if result { (old @playing).after_offer(share) } else { old @playing })

  @playing.offer_if_bargaining(share)
}

pub fn retry() -> Retry {
  claim identical(@playing, (old @playing).after_retry())

  @playing.retry()
}

pub fn go_on() -> Bool {
  claim identical(@playing, (old @playing).after_going_on())

  @playing.go_on()
}

pub fn open(number: Number) {
  claim @playing is :crossing(now)
    and now.place == :numbered(number)
    and (now.is_fresh() or now.is_under_way())

  @playing = :crossing(crossings.latest(number))
}

pub fn open_walk() {
  claim @playing is :walk(now) and not now.has_ended()

  @playing = :walk(
    if walks.take_up() is some(latest) and not latest.has_ended() { latest } else { walks.start() }
  )
}

pub fn new_walk() {
  claim @playing is :walk(now) and now.is_fresh()

  @playing = :walk(walks.start())
}

// Whether a walk is open, and isn't the one that's saved.
pub fn is_behind() -> Bool { @playing is :walk(walked) and not walks.is_latest(walked) }

// This takes up even a walk that has ended, so that you see what became of it.
pub fn catch_up() { @playing = :walk(walks.take_up() else walks.start()) }

// Whether this crossing is open, and no other tab has since moved on it and left it under way.
pub fn shows_latest(number: Number) -> Bool {
  if @current.place != :numbered(number) { return false }
  latest = crossings.latest(number)
  not latest.is_under_way() or latest.moves == @current.moves
}
