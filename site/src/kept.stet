// The walk, and the crossings that are under way. Each has a key of its own in the browser, so that
// neither a damaged one nor another tab's save can take any other with it.
import json { Json }
import ./replay
import ./retrace
import ./rules/market { Number }
import ./scene { Move, Scene }
import ./walk { Walk, WalkMove }

pub const key_prefix = "five-fingers-under-way/"
pub const walk_key = "five-fingers-walk"

data Kept { moves: List<Move> }
Kept is Json { is_saved = true }

data KeptWalk { seed: Int, moves: List<WalkMove> }
KeptWalk is Json { is_saved = true }

// What the browser refused to save. It stands in for the stored text until another tab changes
// that.
data Unsaved { text: Text?, in_place_of: Text? }

var unsaved = Map<Text, Unsaved>()

fn key(number: Number) -> Text { "{key_prefix}{number}" }

fn number_in(stored: Str) -> Number? { Number.of(try stored.strip_prefix(key_prefix)?.to_int()) }

// The crossing as it was left, or a fresh one if it isn't under way.
pub fn scene_at(number: Number) -> Scene {
  claim result.place == :numbered(number) and (result.is_fresh() or result.is_under_way())

  replay.resume(Scene(:numbered(number)), read(number)?.moves else [])
}

pub fn under_way() -> Set<Int> {
  numbers = (Storage.keys(:local) + @unsaved.keys()).filter_map(number_in)
  Set.of(numbers.filter(number => scene_at(number).is_under_way()).map(number => Int(number)))
}

// Keeps this in place of whatever was kept of its crossing, or keeps nothing if it has been made.
pub fn put(played: Scene) {
  :numbered(number) = played.place else panic("a walk's crossing is only kept with its walk")
  text = if played.is_under_way() { some(json.encode(Kept { moves: played.moves })) } else { none }
  write_text(key(number), text)
}

// The walk as it was left, unless there's none that can be read and that play could reach.
pub fn latest_walk() -> Walk? {
  found = try read_walk()
  retrace.resume(Walk(found.seed), found.moves)
}

// The same, to be played. A walk of this tab's that has given way to it can't then come back.
pub fn take_up_walk() -> Walk? {
  if @unsaved.get(walk_key)?.text != walk_text() { _ = @unsaved.swap_remove(walk_key) }
  latest_walk()
}

pub fn is_walk_under_way() -> Bool { latest_walk()?.is_under_way() else false }

// Whether what's kept is just this walk, so that no other tab has moved on it or replaced it.
pub fn is_latest(walked: Walk) -> Bool {
  read_walk() is some(found) and found.seed == walked.seed and found.moves == walked.moves
}

// Draws a walk, and keeps it in place of the last.
pub fn start_walk() -> Walk {
  claim result.is_fresh()

  fresh = Walk(Random.below(1 << 48))
  put_walk(fresh)
  fresh
}

// An older save can't be left in place of one that's refused, since it would give drops back.
pub fn put_walk(walked: Walk) {
  text = json.encode(KeptWalk { seed: walked.seed, moves: walked.moves })
  write_text(walk_key, text, drops_older: true)
}

fn read_walk() -> KeptWalk? { json.try_decode<KeptWalk>(try walk_text()) }

// A walk that couldn't be saved gives way to another tab's play, but not to one that it only drew.
fn walk_text() -> Text? {
  latest = read_text(walk_key)
  held = @unsaved.get(walk_key) else return latest
  if has_moves(held.text) and not has_moves(latest) { held.text } else { latest }
}

fn has_moves(text: Text?) -> Bool {
  json.try_decode<KeptWalk>(text else return false) is some(found) and not found.moves.is_empty()
}

fn read(number: Number) -> Kept? { json.try_decode<Kept>(try read_text(key(number))) }

fn read_text(name: Str) -> Text? {
  stored = Storage.get(:local, name)
  if @unsaved.get(name) is some(held) and held.in_place_of == stored { held.text } else { stored }
}

fn write_text(name: Str, text: Text?, drops_older: Bool = false) {
  if Storage.set(:local, name, text) {
    _ = @unsaved.swap_remove(name)
  } else {
    if drops_older { _ = Storage.set(:local, name, none) }
    @unsaved[name] = Unsaved { text, in_place_of: Storage.get(:local, name) }
  }
}
