// The game's state, and all that the player can do to it.
import storage
import ./paint/camera { Gaze }
import ./rules/crossing { Share }
import ./rules/ledger { Ledger }
import ./rules/market { Number }
import ./scene { Scene }
import ./score
import ./sound

live saved = storage.slot("five-fingers", Ledger())
pub live records = @saved.value

pub var has_begun = false
pub var current = Scene(@records.first_uncrossed())
pub var event_began = Clock.monotonic()

// The share that the player is thinking of, by pointing at it or giving it the focus.
pub var aim: Share? = none
pub var gaze = Gaze.travelers

pub live is_playing_out = play_out.running
pub live is_in_the_air = @is_playing_out and @current.event is :leapt(_)

// The words and buttons go by this, so that they don't tell an event's end before the picture does.
pub live settled = if @is_playing_out { @current.before } else { @current.journey }

pub fn seconds_since(start: MonotonicTime) -> F64 { F64((Clock.monotonic() - start).ms()) / 1000.0 }

pub fn begin() { @has_begun = true }

pub fn aim_at(share: Share?) { @aim = share }

pub fn look(wanted: Gaze) { @gaze = wanted }

pub fn toggle_whole_crossing() {
  @gaze = if @gaze == :whole_crossing { :travelers } else { :whole_crossing }
}

// The path is already showing under the title, so an offer there begins the game too.
pub fn offer(share: Share) {
  begin()
  if @is_in_the_air or not @current.offer(share) { return }
  if @current.journey.standing() == :arrived { record(@current) }
  play_out()
}

fn record(crossed: Scene) {
  proved require crossed.journey.standing() == :arrived

  @saved.change(it => it.record(crossed.number, crossed.journey))
}

pub fn retry() {
  @current.retry()
  @aim = none
  play_out()
}

pub fn open(number: Number) {
  @current = Scene(number)
  @aim = none
  play_out()
}

action play_out() {
  restart if running

  if @gaze is :dragged_to(_) { @gaze = :travelers }
  @event_began = Clock.monotonic()
  sound.perform(score.cues(@current))
  await sleep(scene.duration(@current.event.seconds()))
}
