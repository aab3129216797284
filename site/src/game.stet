// The scene that's being played, and the best results. No other file can change them.
//
// An offer and a retry call no action or port, since the prover would then have to assume that the
// scene had been changed again. play.stet adds the saving, the timing and the sound.
import storage
import ./kept
import ./rules/crossing { Share }
import ./rules/ledger { Ledger }
import ./rules/market { Number }
import ./scene { Scene }

live saved = storage.slot("five-fingers", Ledger(), from_text: ledger.from_text)
pub live records = @saved.value

// The crossing where an offer was last answered, in any tab.
live last_offer = storage.slot<Number?>("five-fingers-last-offer", none, shows_notice: false)

pub var current = opening_scene()

fn opening_scene() -> Scene {
  if @last_offer.value is some(number) {
    latest = kept.scene_at(number)
    if latest.is_under_way() { return latest }
  }

  kept.scene_at(@records.first_uncrossed())
}

// Returns false if the try is over, so that there was no answer.
pub fn offer(share: Share) -> Bool {
  claim result == (old @current.journey.standing() == :bargaining)
  claim identical(@current, (old @current).after_offer(share))

  @current.offer(share)
}

// Returns false if there's nothing new to keep.
pub fn retry() -> Bool {
  claim identical(@current, (old @current).after_retry())

  is_move = @current.is_under_way() and @current.event != :started
  @current.retry()
  is_move
}

pub fn open(number: Number) {
  claim @current.place == :numbered(number) and (@current.is_fresh() or @current.is_under_way())

  @current = kept.scene_at(number)
}

// Whether this crossing is open, and no other tab has since moved on it and left it under way.
pub fn shows_latest(number: Number) -> Bool {
  if @current.place != :numbered(number) { return false }
  latest = kept.scene_at(number)
  not latest.is_under_way() or latest.moves == @current.moves
}

// Only a move is saved, so that a tab which is just looking can't undo another's play.
pub fn save_retry() { kept.put(@current) }

pub fn save_offer() {
  // At the gate this drops the moves, which makes room for the result if storage is full.
  kept.put(@current)
  record_if_arrived()
  if @current.place is :numbered(number) { @last_offer.set(number) }
}

fn record_if_arrived() {
  played = copy @current
  :numbered(number) = played.place else return
  if played.journey.standing() != :arrived { return }
  @saved.change(it => it.record(number, played.journey))
}
