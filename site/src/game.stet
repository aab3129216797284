// The crossing or the walk that's being played, and the best results. No other file can change
// them.
//
// An offer and a retry call no action or port, since the prover would then have to assume that the
// scene had been changed again. play.stet adds the saving, the timing and the sound.
import storage
import ./best { BestWalk }
import ./kept
import ./rules/crossing { Share }
import ./rules/ledger { Ledger }
import ./rules/market { Number }
import ./scene { Scene }
import ./walk { Walk }

// A slot whose save has failed keeps this tab's value, and stops taking other tabs'. So each has a
// twin that never saves, and always has what's in the browser.
live saved = storage.slot("five-fingers", Ledger(), from_text: ledger.from_text)
live stored = storage.slot("five-fingers", Ledger(), from_text: ledger.from_text)
pub live records = @stored.value.merged(@saved.value)

live saved_best = storage.slot("five-fingers-best-walk", BestWalk())
live stored_best = storage.slot("five-fingers-best-walk", BestWalk())
pub live best_walk = @stored_best.value.merged(@saved_best.value)

// The crossing where an offer was last answered, in any tab. It's none if that was on the walk.
live last_offer = storage.slot<Number?>("five-fingers-last-offer", none, shows_notice: false)

type Outing = crossing(Scene) | walk(Walk)

fn Outing.scene(self) -> Scene {
  match self {
    :crossing(played) => played
    :walk(walked) => walked.scene
  }
}

var outing = opening()
pub live current = @outing.scene()
pub live current_walk: Walk? = if @outing is :walk(walked) { walked } else { none }

fn opening() -> Outing {
  if @last_offer.value is some(number) {
    latest = kept.scene_at(number)
    if latest.is_under_way() { return :crossing(latest) }
  } else if kept.latest_walk() is some(latest) and latest.is_under_way() {
    return :walk(latest)
  }

  :crossing(kept.scene_at(@records.first_uncrossed()))
}

// Returns false if the try is over, so that there was no answer.
pub fn offer(share: Share) -> Bool {
  claim result == (old @outing.scene().journey.standing() == :bargaining)
  claim match old @outing {
    :crossing(was) => @outing is :crossing(now) and identical(now, was.after_offer(share, false))
    :walk(was) => @outing is :walk(now) and identical(now, was.after_offer(share))
  }

  match edit @outing {
    :crossing(played) => played.offer(share)
    :walk(walked) => walked.offer(share)
  }
}

// Returns false if there's nothing new to keep.
pub fn retry() -> Bool {
  claim match old @outing {
    :crossing(was) => @outing is :crossing(now) and identical(now, was.after_retry())
    :walk(was) => @outing is :walk(now) and identical(now, was.after_retry())
  }

  match edit @outing {
    :crossing(played) => {
      is_move = played.is_under_way() and played.event != :started
      played.retry()
      is_move
    }
    :walk(walked) => walked.retry()
  }
}

// Returns false unless you're on a walk, at a gate that counted.
pub fn go_on() -> Bool {
  claim match old @outing {
    :crossing(_) => identical(@outing, old @outing)
    :walk(was) => @outing is :walk(now) and identical(now, was.after_going_on())
  }

  if edit @outing is :walk(walked) { walked.go_on() } else { false }
}

pub fn open(number: Number) {
  claim @outing is :crossing(now)
    and now.place == :numbered(number)
    and (now.is_fresh() or now.is_under_way())

  @outing = :crossing(kept.scene_at(number))
}

pub fn open_walk() {
  claim @outing is :walk(now) and not now.has_ended()

  @outing = :walk(
    if kept.take_up_walk() is some(latest) and not latest.has_ended() {
      latest
    } else {
      kept.start_walk()
    }
  )
}

pub fn new_walk() {
  claim @outing is :walk(now) and now.is_fresh()

  @outing = :walk(kept.start_walk())
}

// Whether a walk is open, and isn't the one that's kept.
pub fn is_behind() -> Bool { @outing is :walk(walked) and not kept.is_latest(walked) }

// This takes up even a walk that has ended, so that you see what became of it.
pub fn catch_up() { @outing = :walk(kept.take_up_walk() else kept.start_walk()) }

// Whether this crossing is open, and no other tab has since moved on it and left it under way.
pub fn shows_latest(number: Number) -> Bool {
  if @current.place != :numbered(number) { return false }
  latest = kept.scene_at(number)
  not latest.is_under_way() or latest.moves == @current.moves
}

// Only a move is saved, so that a tab which is just looking can't undo another's play.
pub fn save_move() {
  if @outing is :crossing(played) { kept.put(played) } else { save_walk() }
}

pub fn save_walk() {
  walked = copy @current_walk else return
  kept.put_walk(walked)
  save_refused_best()
  if walked.gates > @best_walk.gates { @saved_best.change(it => it.record(walked)) }
}

pub fn save_offer() {
  // At the gate this drops the moves, which makes room for the result if storage is full.
  save_move()
  record_if_arrived()
  @last_offer.set(if @current.place is :numbered(number) { number } else { none })
}

fn record_if_arrived() {
  played = copy @current
  if played.journey.standing() != :arrived { return }
  save_refused_results()
  if played.place is :numbered(number) { @saved.change(it => it.record(number, played.journey)) }
  save_refused_best()
}

// After a failed save and another tab's, `change` would go on failing, so these two use `set`.
fn save_refused_results() {
  if not @saved.has_failed { return }
  @stored.read_again()
  @saved.set(@records)
}

fn save_refused_best() {
  if not @saved_best.has_failed { return }
  @stored_best.read_again()
  @saved_best.set(@best_walk)
}
