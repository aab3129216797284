// The crossings that are under way. Each has a key of its own in the browser, so that neither a
// damaged one nor another tab's save can take any other with it.
import json { Json }
import ./replay
import ./rules/market { Number }
import ./scene { Move, Scene }

pub const key_prefix = "five-fingers-under-way/"

data Kept { moves: List<Move> }
Kept is Json { is_saved = true }

// What the browser refused to save. It stands in for the stored text until another tab changes
// that.
data Unsaved { text: Text?, in_place_of: Text? }

var unsaved = Map<Text, Unsaved>()

fn key(number: Number) -> Text { "{key_prefix}{number}" }

fn number_in(stored: Str) -> Number? { Number.of(try stored.strip_prefix(key_prefix)?.to_int()) }

// The crossing as it was left, or a fresh one if it isn't under way.
pub fn scene_at(number: Number) -> Scene {
  claim result.place == :numbered(number) and (result.is_fresh() or result.is_under_way())

  replay.resume(Scene(:numbered(number)), read(number)?.moves else [])
}

pub fn under_way() -> Set<Int> {
  numbers = (Storage.keys(:local) + @unsaved.keys()).filter_map(number_in)
  Set.of(numbers.filter(number => scene_at(number).is_under_way()).map(number => Int(number)))
}

// Keeps this in place of whatever was kept of its crossing, or keeps nothing if it has been made.
pub fn put(played: Scene) {
  :numbered(number) = played.place else panic("a walk's crossing is only kept with its walk")
  text = if played.is_under_way() { some(json.encode(Kept { moves: played.moves })) } else { none }
  write_text(key(number), text)
}

fn read(number: Number) -> Kept? { json.try_decode<Kept>(try read_text(key(number))) }

fn read_text(name: Str) -> Text? {
  stored = Storage.get(:local, name)
  if @unsaved.get(name) is some(held) and held.in_place_of == stored { held.text } else { stored }
}

fn write_text(name: Str, text: Text?) {
  if Storage.set(:local, name, text) {
    _ = @unsaved.swap_remove(name)
  } else {
    @unsaved[name] = Unsaved { text, in_place_of: Storage.get(:local, name) }
  }
}
