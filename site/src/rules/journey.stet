// A journey is all of the tries at one crossing. It keeps the partner's path to itself, so the
// page can only show what the player has felt.
import ./crossing { Crossing, Share, distance, fingers, rest, shares }
import ./partner { Answer }

// What the player knows about one step of the partner's path.
pub type Feeling = unknown | footing | gap

// The try is over unless you're bargaining.
pub type Standing = bargaining | fallen | stranded | arrived

pub type Journey {
  crossing: Crossing,
  // Your share of each leap of this try.
  pub readonly taken: List<Share> = [],
  pub readonly tries: Int = 1,
  pub readonly refusals: Int = 0,
  // The steps of their path that have a stain or a cross, from any try.
  marked: Set<Int> = Set(),
}
  // Whatever is offered, the partner never falls.
  claim @crossing.theirs.has(5 * @taken.size - distance(@taken))
  claim @tries >= 1

pub fn Journey.new(crossing: Crossing) -> Journey {
  claim result.is_on(crossing) and result.is_fresh()

  Journey { crossing }
}

// Only claims can use a spec function, so these give nothing away to the page.
pub spec fn Journey.is_on(self, crossing: Crossing) -> Bool { identical(@crossing, crossing) }
pub spec fn Journey.holds_them(self, step: Int) -> Bool { @crossing.theirs.has(step) }

// You haven't fallen, and they have a leap left to make.
pub spec fn Journey.can_be_answered(self) -> Bool { @holds_you(@you()) and @them() < @gate() }

pub spec fn Journey.answer_to(self, share: Share) -> Answer {
  partner.answer(@crossing.theirs, @them(), rest(share))
}

pub spec fn Journey.after_offer(self, share: Share) -> Journey {
  var journey = self
  _ = journey.offer(share)
  journey
}

pub spec fn Journey.after_retry(self) -> Journey {
  var journey = self
  journey.retry()
  journey
}

// You're both at the start of a first try, and their path from there to the gate is all hidden.
pub spec fn Journey.is_fresh(self) -> Bool {
  is_hidden = every step in 1..@gate() { @feeling(step) == :unknown }
  is_hidden and @you() == 0 and @them() == 0 and @tries == 1 and @refusals == 0
}

pub fn Journey.gate(self) -> Int { @crossing.gate }
pub fn Journey.you(self) -> Int { distance(@taken) }
pub fn Journey.them(self) -> Int { fingers * @taken.size - @you() }
pub fn Journey.leaps_to_cross(self) -> Int { @crossing.route.size }
pub fn Journey.holds_you(self, step: Int) -> Bool { @crossing.yours.has(step) }

// The start and the gate are in plain sight, and at the gate the shawl lifts from all the rest.
pub fn Journey.feeling(self, step: Int) -> Feeling {
  claim if result == :footing { @crossing.theirs.has(step) }
  claim if result == :gap { not @crossing.theirs.has(step) }
  claim (result == :unknown)
    == (0 < step < @gate() and not @marked.has(step) and (@you() != @gate() or @them() != @gate()))

  is_known = step <= 0 or step >= @gate() or @marked.has(step) or @has_arrived()
  if not is_known { return :unknown }
  if @crossing.theirs.has(step) { :footing } else { :gap }
}

// What's known of where they would land, if you took `share`.
pub fn Journey.feeling_after(self, share: Share) -> Feeling {
  claim result == @feeling(@them() + 5 - share)

  @feeling(@them() + rest(share))
}

fn Journey.has_arrived(self) -> Bool { @you() == @gate() and @them() == @gate() }

// No leap from here lands you both.
spec fn Journey.is_at_dead_end(self) -> Bool {
  every share in 1..=4 {
    not (@crossing.yours.has(@you() + share) and @crossing.theirs.has(@them() + 5 - share))
  }
}

// You're only told that you're stranded once you could work that out from what you've felt.
pub fn Journey.standing(self) -> Standing {
  claim (result == :arrived) == (@you() == @gate() and @them() == @gate())
  claim (result == :fallen) == not @crossing.yours.has(@you())
  claim if result == :bargaining { @can_be_answered() }

  // A try is never called off while some leap could still land you both.
  claim if result == :stranded { @is_at_dead_end() }

  // It's called off as soon as each of the four leaps is known to drop one of you, and no sooner.
  claim if result is :stranded | :bargaining {
    (result == :stranded) == every share in 1..=4 {
      not @crossing.yours.has(@you() + share) or @feeling(@them() + 5 - share) == :gap
    }
  }

  if @has_arrived() { return :arrived }
  if not @holds_you(@you()) { return :fallen }
  has_hope = shares.any(share => @holds_you(@you() + share) and @feeling_after(share) != :gap)
  if has_hope { :bargaining } else { :stranded }
}

// Offers to take `share` and leave them the rest.
pub fn Journey.offer(edit self, share: Share) -> Answer {
  proved require @can_be_answered()
  claim (result == :clasp) == (old @crossing).theirs.has(old @them() + 5 - share)
  claim result == old @answer_to(share)

  // A refusal always comes with a counteroffer.
  claim result is not :squeeze(none)

  // You jump only when both agree, and the two jumps then add up to five.
  claim if result == :clasp {
    @you() == old @you() + share
      and @them() == old @them() + 5 - share
      and @taken == old @taken + [share]
  } else {
    @taken == old @taken
  }

  // A clasp stains their landing. It marks nothing else, unless the shawl lifts at the gate.
  claim if result == :clasp {
    @feeling(@them()) == :footing and every step: Int {
      step == @them() or @standing() == :arrived or @feeling(step) == (old self).feeling(step)
    }
  }

  // A counteroffer stains the landing that they ask for. It crosses out each that they'd have asked
  // for first: any that's closer to the offered one, or as close and shorter. The rest are left.
  claim if result is :squeeze(some(asked)) {
    every leap in 1..=4 {
      step = @them() + leap
      (off, asked_off) = ((leap - (5 - share)).abs(), (asked - (5 - share)).abs())
      if leap == asked {
        @feeling(step) == :footing
      } else if off < asked_off or (off == asked_off and leap < asked) {
        @feeling(step) == :gap
      } else {
        @feeling(step) == (old self).feeling(step)
      }
    }
  }

  // Whatever the rule for crosses, a refusal teaches you of its gap, and its pulses of a footing.
  claim if result is :squeeze(_) { @feeling(@them() + 5 - share) == :gap }
  claim if result is :squeeze(some(asked)) { @feeling(@them() + asked) == :footing }

  // Whatever the rule, an answer shows nothing beyond their next four steps, and hides nothing.
  claim every step in old @marked { @marked.has(step) }
  claim every step: Int {
    is_in_reach = old @them() < step <= old @them() + 4
    is_new_mark = (old self).feeling(step) == :unknown and (is_in_reach or @standing() == :arrived)
    is_new_mark or @feeling(step) == (old self).feeling(step)
  }

  // Each refusal is counted once, and no offer costs a try.
  claim @refusals == old @refusals + (if result is :squeeze(_) { 1 } else { 0 })
  claim @tries == old @tries
  claim identical(@crossing, old @crossing)

  them = @them()
  answer = partner.answer(@crossing.theirs, them, rest(share))
  @marked.add(them + rest(share))
  match answer {
    :clasp => @taken.push(share)
    :squeeze(pulses) => {
      @refusals += 1
      if pulses is some(asked) {
        @marked.add(them + asked)
        @marked.extend(partner.passed_over(them, rest(share), asked))
      }
    }
  }

  answer
}

// The cloth tells nothing that your partner didn't. Take any two who stand at the same step, and
// answer an offer alike. Whatever their paths, a step that looked the same for both still does.
pub proof fn marks_follow_from_the_answer(one: Journey, other: Journey, share: Share) {
  require one.can_be_answered() and other.can_be_answered()
  require one.them() == other.them() and one.answer_to(share) == other.answer_to(share)
  claim if short_of_gate(one, share) is some(one_after)
      and short_of_gate(other, share) is some(other_after) {
    every step: Int {
      if one.feeling(step) == other.feeling(step) {
        one_after.feeling(step) == other_after.feeling(step)
      }
    }
  }
}

// The journey after this offer, unless that brings you both to the gate, where the shawl lifts.
fn short_of_gate(earlier: Journey, share: Share) -> Journey? {
  proved require earlier.can_be_answered()

  var journey = earlier
  _ = journey.offer(share)
  if journey.standing() == :arrived { none } else { journey }
}

// Puts you both back at the start, with all that you've felt. It only counts as another try if
// you had left the start.
pub fn Journey.retry(edit self) {
  claim @you() == 0 and @them() == 0
  claim identical(@marked, old @marked) and identical(@crossing, old @crossing)
  claim @tries == old @tries + (if old @you() > 0 { 1 } else { 0 })
  claim @refusals == old @refusals

  if not @taken.is_empty() { @tries += 1 }
  @taken.clear()
}

// The page never calls this. It's here to be proved: whatever has happened so far, a retry and
// then the right offers bring you both to the gate.
pub fn Journey.cross(edit self) {
  claim @standing() == :arrived

  crossing = copy @crossing
  @retry()
  for leaps, share in crossing.route {
    invariant identical(@crossing, crossing) and @taken == crossing.route[..leaps]

    if @standing() == :bargaining { _ = @offer(share) }
  }
}

// Nor does the page call this: nobody is left bargaining forever. At a dead end, you're stranded by
// the time that you've offered each leap that you could land.
pub fn Journey.try_each_leap(edit self) {
  claim if old @standing() == :bargaining and old @is_at_dead_end() { @standing() == :stranded }

  spec was = self
  for share in 1..=4 {
    // Nobody moves, and each leap that you've tried is known to drop one of you.
    invariant if was.standing() == :bargaining and was.is_at_dead_end() {
      identical(@crossing, was.crossing) and @taken == was.taken and every tried in 1..share {
        not @holds_you(@you() + tried) or @feeling(@them() + 5 - tried) == :gap
      }
    }

    if @standing() == :bargaining and @holds_you(@you() + share) { _ = @offer(share) }
  }
}
