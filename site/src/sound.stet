// Plays the score, and sends each pulse to a phone's motor.
import browser
import storage
import ./scene
import ./score { Cue, Sound }

const lowest_pitch = 146.83
const scale_semitones: List<Int> = [0, 3, 5, 7, 10]

live muted = storage.slot("five-fingers-muted", false)
pub live is_on = not @muted.value

// A browser allows sound only after a click or a key press, so this is made for the first event.
var audio: AudioContext? = none

pub fn toggle() { @muted.set(@is_on) }

// Cuts off whatever is left of the last event's cues.
pub action perform(cues: List<Cue>) {
  restart if running

  if @audio is none and window.supports("AudioContext") { @audio = AudioContext() }
  var elapsed = 0.0
  for cue in cues {
    await sleep(scene.duration(cue.seconds - elapsed))
    elapsed = cue.seconds
    if @is_on { play(cue.sound) }
  }
}

fn play(sound: Sound) {
  match sound {
    :pulse => {
      tone(:triangle, 190.0, 60.0, 0.5, 0.24)

      // Some browsers can't vibrate.
      _ = window.navigator.vibrate(60) catch _ { false }
    }
    :footfall => tone(:sine, 120.0, 50.0, 0.15, 0.12)
    :grumble => tone(:sawtooth, 105.0, 58.0, 0.09, 0.9)
    :pluck(degree) => {
      pitch = lowest_pitch * (F64(degree / 5) + F64(scale_semitones[degree % 5]) / 12.0).exp2()
      tone(:triangle, pitch, pitch, 0.14, 1.3)
      tone(:sawtooth, pitch, pitch, 0.02, 0.25)
    }
  }
}

// A note that slides between two pitches as it dies away.
fn tone(wave: OscillatorType, from: F64, to: F64, loudness: F64, seconds: F64) {
  context = @audio else return
  now = context.current_time
  source = OscillatorNode(context, type: wave)
  source.frequency.set_value_at_time(from, now)
  source.frequency.exponential_ramp_to_value_at_time(to, now + seconds)
  volume = GainNode(context)
  volume.gain.set_value_at_time(0.001, now)
  volume.gain.exponential_ramp_to_value_at_time(loudness, now + 0.008)
  volume.gain.exponential_ramp_to_value_at_time(0.001, now + seconds)
  source.connect(volume)
  volume.connect(context.destination)
  source.start(now)
  source.stop(now + seconds)
}
