// All that the page shows. An offer changes the journey at once, and its event then takes a moment
// to play out, so nothing is left half done if that's interrupted.
import json { Json }
import ./rules/crossing { Share }
import ./rules/journey { Journey }
import ./rules/market { Place }

// These are in seconds.
pub const clasp_time = 0.18
pub const flight_time = 0.57
pub const landing_time = clasp_time + flight_time
const pulse_interval = 0.38

pub fn duration(seconds: F64) -> Duration { 1ms * (seconds * 1000.0).to_int_clamped() }

pub type Event = started | leapt(taken: Share) | refused(pulses: Int)

// When a pulse is felt, counting from 1.
pub fn pulse_time(pulse: Int) -> F64 { pulse_interval * (F64(pulse) - 0.3) }

pub fn Event.seconds(self) -> F64 {
  match self {
    :started => 0.0
    :leapt(_) => landing_time
    :refused(pulses) => pulse_time(pulses + 1)
  }
}

// An offer of this share, with how it was answered, or a retry. Only a walk goes on from a gate.
pub type Move = agreed(Share) | refused(Share) | retried | went_on
pub Move is Json

// The page can only change a scene by the methods below.
pub type Scene {
  pub readonly place: Place,
  pub readonly journey: Journey,
  // The latest event, and the journey as it was before that.
  pub readonly event: Event = :started,
  pub readonly before: Journey,
  // Your shares in the try before this one.
  pub readonly last_try: List<Share> = [],
  // All that has changed the scene since it was fresh, from which replay.stet can make it again.
  pub readonly moves: List<Move> = [],
}
  claim @journey.is_on(@place.crossing()) and @before.is_on(@place.crossing())
  claim if @place is :numbered(number) { @journey.is_on(market.crossing_at(number)) }
  // The event that's played out is what really happened.
  claim match @event {
    :started => identical(@before, @journey) and @journey.you() == 0 and @journey.them() == 0
    :leapt(share) => @journey.taken == @before.taken + [share]
    :refused(_) => @journey.taken == @before.taken
  }
  claim if @moves.is_empty() { @event == :started }
  // Nothing but an offer moves anyone forward, even a method that's added later.
  claim every method except [offer] {
    @journey.taken.is_empty() or @journey.taken == old @journey.taken
  }
  // Nor can such a method touch the cloth or the counts, except by a retry or a fresh start.
  claim every method except [offer] {
    identical(@journey, old @journey)
      or identical(@journey, (old @journey).after_retry())
      or @journey.is_fresh()
  }

pub fn Scene.new(place: Place) -> Scene {
  claim result.place == place and result.is_fresh()

  journey = Journey(place.crossing())
  Scene { place, journey, before: journey }
}

pub spec fn Scene.is_fresh(self) -> Bool {
  @journey.is_fresh() and @event == :started and @last_try.is_empty() and @moves.is_empty()
}

pub fn Scene.is_under_way(self) -> Bool {
  not @moves.is_empty() and @journey.standing() != :arrived
}

pub fn Scene.offer(edit self, share: Share) {
  proved require @journey.can_be_answered()
  spec was = old @journey
  claim identical(@before, was) and @place == old @place and @last_try == old @last_try

  // Only an agreed offer moves anyone.
  claim if was.holds_them(was.them() + 5 - share) {
    @journey.you() == was.you() + share and @journey.them() == was.them() + 5 - share
  } else {
    @journey.you() == was.you() and @journey.them() == was.them()
  }

  // The event is their own answer, with a pulse for each finger that they ask for.
  claim match was.answer_to(share) {
    :clasp => @event == :leapt(share)
    :squeeze(some(asked)) => @event == :refused(asked)
    :squeeze(none) => false
  }

  // So all that Journey.offer claims, of the cloth and the counts, holds for the scene too.
  claim identical(@journey, was.after_offer(share))

  // It's under way from the first answer until the last leap is agreed.
  claim @is_under_way() == (@journey.standing() != :arrived)

  before = copy @journey
  answer = @journey.offer(share)
  @before = before
  @moves.push(if answer == :clasp { :agreed(share) } else { :refused(share) })
  @event = match answer {
    :clasp => :leapt(share)
    :squeeze(pulses) => :refused(pulses else panic("a refusal has a counteroffer"))
  }
}

pub fn Scene.retry(edit self) {
  spec was = old @journey
  claim @place == old @place and @event == :started
  claim @journey.you() == 0 and @journey.them() == 0

  // Once the last leap is agreed, this starts afresh, with a clean cloth and new counts.
  claim if was.standing() == :arrived { @is_fresh() }

  // Until then, the cloth stays just as it was.
  claim if was.standing() != :arrived {
    identical(@journey, was.after_retry())
      and every step: Int { @journey.feeling(step) == was.feeling(step) }
  }

  claim @is_under_way() == old @is_under_way()

  if @journey.standing() == :arrived {
    self = Scene(@place)
    return
  }

  if @event != :started { @moves.push(:retried) }
  if not @journey.taken.is_empty() { @last_try = @journey.taken }
  @journey.retry()
  @before = @journey
  @event = :started
}

pub spec fn Scene.after_offer(self, share: Share) -> Scene {
  var scene = self
  scene.offer(share)
  scene
}

pub spec fn Scene.after_retry(self) -> Scene {
  var scene = self
  scene.retry()
  scene
}
