// The Lantern Walk: a chain of drawn crossings, where refusals and retries burn oil.
import ./rules/crossing { Share }
import ./rules/drawn { Leg }
import ./scene { Move, Scene }

pub const full_lantern = 15
const refusal_cost = 1
const retry_cost = 2
const gate_refill = 3

pub type Drops = Int where 0 <= it <= 15

// The page can only change a walk by the methods below.
pub type Walk {
  pub readonly seed: Int,
  pub readonly leg: Leg = 1,
  pub readonly scene: Scene,
  pub readonly oil: Drops = full_lantern,
  // The oil before the scene's latest event.
  pub readonly oil_before: Drops = full_lantern,
  // The gates that have counted.
  pub readonly gates: Int = 0,
  // All that has changed the walk since it was drawn, from which it can be made again.
  pub readonly moves: List<Move> = [],
}
  claim @scene.place == :drawn(@seed, @leg)
  // Each crossing behind you has counted once, and so has this one if you reached its gate lit.
  claim @gates
    == @leg - 1 + (if @scene.journey.standing() == :arrived and @oil > 0 { 1 } else { 0 })
  // No drop comes back except at a gate that counts, even by a method that's added later.
  claim every method { @oil <= old @oil or @gates == old @gates + 1 }
  // A lantern that's out stays out, and counts no more gates.
  claim every method { old @oil > 0 or (@oil == 0 and @gates == old @gates) }

pub fn Walk.new(seed: Int) -> Walk {
  claim result.seed == seed and result.is_fresh()

  Walk { seed, scene: Scene(:drawn(seed, 1)) }
}

pub spec fn Walk.is_fresh(self) -> Bool {
  @leg == 1 and @oil == 15 and @gates == 0 and @scene.is_fresh() and @moves.is_empty()
}

pub fn Walk.is_lit(self) -> Bool { @oil > 0 }
fn Walk.is_at_gate(self) -> Bool { @scene.journey.standing() == :arrived }
pub fn Walk.has_ended(self) -> Bool { @is_at_gate() and not @is_lit() }
pub fn Walk.is_under_way(self) -> Bool { not @moves.is_empty() and not @has_ended() }

pub fn Walk.offer(edit self, share: Share) {
  proved require @scene.journey.can_be_answered()
  spec was = old @scene.journey
  spec is_refused = not was.holds_them(was.them() + 5 - share)
  spec is_last_leap = was.you() + share == was.gate() and was.them() + 5 - share == was.gate()
  spec does_count = is_last_leap and old @oil > 0

  // Lit or dark, the partner and the cloth are just as in any other crossing.
  claim identical(@scene, (old @scene).after_offer(share))
  claim @seed == old @seed and @leg == old @leg

  claim if is_refused { @oil == max(old @oil - 1, 0) }
  claim if does_count { @oil == min(old @oil + 3, 15) }
  claim if not is_refused and not does_count { @oil == old @oil }
  claim @gates == old @gates + (if does_count { 1 } else { 0 })

  @scene.offer(share)
  @oil_before = @oil
  if @scene.event is :refused(_) {
    @moves.push(:refused(share))
    @oil = max(@oil - refusal_cost, 0)
    return
  }

  @moves.push(:agreed(share))
  if @scene.journey.standing() == :arrived and @oil > 0 {
    @gates += 1
    @oil = min(@oil + gate_refill, full_lantern)
  }
}

// Returns false if nothing has changed.
pub fn Walk.retry(edit self) -> Bool {
  claim if old @is_at_gate() { not result } else { identical(@scene, (old @scene).after_retry()) }
  claim if not result { identical(self, old self) }
  claim @seed == old @seed and @leg == old @leg and @gates == old @gates
  claim @oil == max(old @oil - 2 * (@scene.journey.tries - old @scene.journey.tries), 0)

  if @is_at_gate() or @scene.event == :started { return false }
  @oil_before = @oil
  if @scene.journey.you() > 0 { @oil = max(@oil - retry_cost, 0) }
  @scene.retry()
  @moves.push(:retried)
  true
}

// Goes on to the next crossing. Returns false unless you're at a gate that counted.
pub fn Walk.go_on(edit self) -> Bool {
  claim result == (old @scene.journey.standing() == :arrived and old @oil > 0)
  claim if result { @leg == old @leg + 1 and @scene.is_fresh() } else { identical(self, old self) }
  claim @seed == old @seed and @oil == old @oil and @gates == old @gates

  if not @is_at_gate() or not @is_lit() { return false }
  @leg += 1
  @scene = Scene(:drawn(@seed, @leg))
  @oil_before = @oil
  @moves.push(:went_on)
  true
}

pub spec fn Walk.after_offer(self, share: Share) -> Walk {
  var walked = self
  walked.offer(share)
  walked
}

pub spec fn Walk.after_retry(self) -> Walk {
  var walked = self
  _ = walked.retry()
  walked
}

pub spec fn Walk.after_going_on(self) -> Walk {
  var walked = self
  _ = walked.go_on()
  walked
}
