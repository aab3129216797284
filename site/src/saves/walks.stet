// The one walk that all tabs share. saving.stet says when it's saved.
import json { Json }
import ../replay
import ../scene { Move }
import ../walk { Walk }

pub const key = "five-fingers-walk"

data SavedWalk { seed: Int, moves: List<Move> }
SavedWalk is Json { is_saved = true }

// The walk that this tab couldn't save, and the text that the browser had instead.
data Unsaved { text: Text, in_place_of: Text? }

var unsaved: Unsaved? = none

pub fn save(walked: Walk) {
  text = json.encode(SavedWalk { seed: walked.seed, moves: walked.moves })
  if Storage.set(:local, key, text) {
    @unsaved = none
  } else {
    // The last save would give drops back.
    _ = Storage.set(:local, key, none)
    @unsaved = Unsaved { text, in_place_of: Storage.get(:local, key) }
  }
}

// What's unsaved gives way to another tab's save, unless that would trade play for a walk that the
// other tab has only drawn.
fn latest_text() -> Text? {
  in_browser = Storage.get(:local, key)
  held = @unsaved else return in_browser
  if in_browser == held.in_place_of { return held.text }
  if has_moves(held.text) and not has_moves(in_browser) { held.text } else { in_browser }
}

fn decode(text: Text?) -> SavedWalk? { json.try_decode<SavedWalk>(try text) }

fn has_moves(text: Text?) -> Bool { decode(text) is some(found) and not found.moves.is_empty() }

// The walk as it was left, unless there's none that can be read and that play could reach.
pub fn latest() -> Walk? {
  found = try decode(latest_text())
  if replay.resume(:walk(Walk(found.seed)), found.moves) is some(:walk(left)) { left } else { none }
}

// The same, to be played. An unsaved walk that has given way to it is forgotten, or else it would
// come back when this one is replaced.
pub fn take_up() -> Walk? {
  if @unsaved?.text != latest_text() { @unsaved = none }
  latest()
}

// Draws a walk, and saves it in place of the last.
pub fn start() -> Walk {
  claim result.is_fresh()

  fresh = Walk(Random.below(1 << 48))
  save(fresh)
  fresh
}

pub fn is_under_way() -> Bool { latest()?.is_under_way() else false }

// Whether no other tab has moved on this walk or replaced it.
pub fn is_latest(walked: Walk) -> Bool {
  decode(latest_text()) is some(found) and found.seed == walked.seed and found.moves == walked.moves
}
