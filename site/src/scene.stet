// All that the page shows. An offer changes the journey at once, and its event then takes a moment
// to play out, so nothing is left half done if that's interrupted.
import ./rules/crossing { Share }
import ./rules/journey { Journey }
import ./rules/market { Number }

// These are in seconds.
pub const clasp_time = 0.18
pub const flight_time = 0.57
pub const landing_time = clasp_time + flight_time
const pulse_interval = 0.38

pub fn duration(seconds: F64) -> Duration { 1ms * (seconds * 1000.0).to_int_clamped() }

pub type Event = started | leapt(taken: Share) | refused(pulses: Int)

// When a pulse is felt, counting from 1.
pub fn pulse_time(pulse: Int) -> F64 { pulse_interval * (F64(pulse) - 0.3) }

pub fn Event.seconds(self) -> F64 {
  match self {
    :started => 0.0
    :leapt(_) => landing_time
    :refused(pulses) => pulse_time(pulses + 1)
  }
}

pub data Scene {
  number: Number,
  journey: Journey,
  // The latest event, and the journey as it was before that.
  event: Event = :started,
  before: Journey,
  // Your shares in the try before this one.
  last_try: List<Share> = [],
}

pub fn Scene.new(number: Number) -> Scene {
  journey = Journey(market.crossing_at(number))
  Scene { number, journey, before: journey }
}

// Returns false if the try is over, so that there was no answer.
pub fn Scene.offer(edit self, share: Share) -> Bool {
  before = copy @journey
  answer = @journey.offer(share) else return false
  @before = before
  @event = match answer {
    :clasp => :leapt(share)
    :squeeze(pulses) => :refused(pulses.map(asked => Int(asked)) else 0)
  }

  true
}

// After the gate this starts afresh, with a clean cloth.
pub fn Scene.retry(edit self) {
  if @journey.standing() == :arrived {
    self = Scene(@number)
    return
  }

  if not @journey.taken.is_empty() { @last_try = @journey.taken }
  @journey.retry()
  @before = @journey
  @event = :started
}
