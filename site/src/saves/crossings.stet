// The crossings that are under way. Each has a key of its own, so that neither a damaged one nor
// another tab's save can take any other with it. saving.stet says when they're saved.
import json { Json }
import ../replay
import ../rules/market { Number }
import ../scene { Move, Scene }

pub const key_prefix = "five-fingers-under-way/"

data SavedCrossing { moves: List<Move> }
SavedCrossing is Json { is_saved = true }

// What this tab couldn't save of a crossing, and the text that the browser had instead.
data Unsaved { text: Text?, in_place_of: Text? }

var unsaved = Map<Text, Unsaved>()

fn key(number: Number) -> Text { "{key_prefix}{number}" }

fn number_in(name: Str) -> Number? { Number.of(try name.strip_prefix(key_prefix)?.to_int()) }

// Saves this in place of whatever was saved of its crossing, or saves nothing if it has been made.
pub fn save(played: Scene) {
  :numbered(number) = played.place else panic("a walk's crossing is only saved with its walk")
  name = key(number)
  text = if played.is_under_way() {
    some(json.encode(SavedCrossing { moves: played.moves }))
  } else {
    none
  }

  if Storage.set(:local, name, text) {
    _ = @unsaved.swap_remove(name)
  } else {
    @unsaved[name] = Unsaved { text, in_place_of: Storage.get(:local, name) }
  }
}

// What's unsaved gives way to any other tab's save.
fn latest_text(number: Number) -> Text? {
  in_browser = Storage.get(:local, key(number))
  held = @unsaved.get(key(number)) else return in_browser
  if in_browser == held.in_place_of { held.text } else { in_browser }
}

fn read(number: Number) -> SavedCrossing? {
  json.try_decode<SavedCrossing>(try latest_text(number))
}

// The crossing as it was left, or a fresh one if it isn't under way.
pub fn latest(number: Number) -> Scene {
  claim result.place == :numbered(number) and (result.is_fresh() or result.is_under_way())

  fresh = Scene(:numbered(number))
  found = read(number) else return fresh
  if replay.resume(:crossing(fresh), found.moves) is some(:crossing(left)) { left } else { fresh }
}

pub fn under_way() -> Set<Int> {
  numbers = (Storage.keys(:local) + @unsaved.keys()).filter_map(number_in)
  Set.of(numbers.filter(number => latest(number).is_under_way()).map(number => Int(number)))
}
