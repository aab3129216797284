// All that the player can do, and the time that it takes to play out.
import ./game
import ./paint/camera { Gaze }
import ./paint/geometry { Point }
import ./paint/instant { long_past }
import ./rules/crossing { Share }
import ./rules/market { Number }
import ./saving
import ./scene
import ./score
import ./sound
import ./walk { Drops, Walk }

pub var has_begun = false
pub var has_just_caught_up = false

// This is none if the scene's event came before the crossing was opened.
var event_began: MonotonicTime? = none

// What the player is pointing at. A pixel's share changes as you and the camera move.
pub type Pointing = nothing | hand(Share) | pixel(Point)

pub var pointing = Pointing.nothing
pub var gaze = Gaze.travelers

pub live is_playing_out = play_out.running
pub live is_in_the_air = @is_playing_out and game.current.event is :leapt(_)

// The words and buttons go by this, so that they don't tell an event's end before the picture does.
pub live settled = if @is_playing_out { game.current.before } else { game.current.journey }

// A drop is seen to burn at once, but a gate's drops wait for the landing.
pub fn settled_oil(walked: Walk) -> Drops {
  if @is_in_the_air { walked.oil_before } else { walked.oil }
}

pub fn seconds_since(start: MonotonicTime) -> F64 { F64((Clock.monotonic() - start).ms()) / 1000.0 }

pub fn event_age() -> F64 { seconds_since(@event_began else return long_past) }

pub fn begin() { @has_begun = true }

pub fn point_at(target: Pointing) { @pointing = target }

// A hand that was taken from under the pointer, at the end of a try, never heard it leave.
fn forget_hand() {
  if @pointing is :hand(_) { @pointing = :nothing }
}

pub fn look(wanted: Gaze) { @gaze = wanted }

fn forget_drag() {
  if @gaze is :dragged_to(_) { @gaze = :travelers }
}

pub fn toggle_whole_crossing() {
  @gaze = if @gaze == :whole_crossing { :travelers } else { :whole_crossing }
}

// The path is already showing under the title, so an offer there begins the game too.
pub fn offer(share: Share) {
  begin()
  if @is_in_the_air or catches_up() or not game.offer(share) { return }
  saving.save_offer(game.current_outing)
  play_out()
}

pub fn retry() {
  if catches_up() { return }
  match game.retry() {
    :moved => {
      // The title would hide the count of tries.
      begin()
      saving.save_move(game.current_outing)
      show_start()
    }
    :reset => show_start()
    // The last leap, or the last drop's burning, isn't played again.
    :ignored => forget_drag()
  }
}

fn show_start() {
  forget_hand()
  play_out()
}

pub fn open(number: Number) {
  game.open(number)
  show_at_rest()
}

pub fn open_walk() {
  game.open_walk()
  show_at_rest()
}

pub fn go_on() {
  if catches_up() or not game.go_on() { return }
  saving.save_walk(game.current_walk else panic("only a walk goes on"))
  show_at_rest()
}

pub fn new_walk() {
  if catches_up() { return }
  game.new_walk()
  show_at_rest()
}

// All tabs share one walk, so one that's behind does this instead of making its move.
fn catches_up() -> Bool {
  if not game.is_behind() { return false }
  game.catch_up()
  begin()
  show_at_rest()
  @has_just_caught_up = true
  true
}

// This cuts short what was playing out, and doesn't play the opened crossing's last event again.
fn show_at_rest() {
  forget_hand()
  forget_drag()
  @has_just_caught_up = false
  @event_began = none
  play_out.stop()
  sound.perform([])
}

action play_out() {
  restart if running

  forget_drag()
  @has_just_caught_up = false
  @event_began = Clock.monotonic()
  sound.perform(score.cues(game.current))
  await sleep(scene.duration(game.current.event.seconds()))
}
