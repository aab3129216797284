// The scene that's being played, and the best results. No other file can change them.
//
// The functions that change the scene call no action or port, since the prover would then have to
// assume that it had been changed again. play.stet adds the timing and the sound.
import storage
import ./rules/crossing { Share }
import ./rules/ledger { Ledger }
import ./rules/market { Number }
import ./scene { Scene }

live saved = storage.slot("five-fingers", Ledger(), from_text: ledger.from_text)
pub live records = @saved.value

pub var current = Scene(@records.first_uncrossed())

// Returns false if the try is over, so that there was no answer.
pub fn offer(share: Share) -> Bool {
  claim result == (old @current.journey.standing() == :bargaining)
  claim identical(@current, (old @current).after_offer(share))

  @current.offer(share)
}

pub fn retry() {
  claim identical(@current, (old @current).after_retry())

  @current.retry()
}

pub fn open(number: Number) {
  claim @current.number == number and @current.is_fresh()

  @current = Scene(number)
}

pub fn record_if_arrived() {
  played = copy @current
  if played.journey.standing() != :arrived { return }
  @saved.change(it => it.record(played.number, played.journey))
}
