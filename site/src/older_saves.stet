// All that's needed to take up play that was saved under an earlier rule for crosses.
//
// A refusal once crossed out only the offered landing. So a save may go on bargaining where a
// counteroffer's other crosses now strand you, and it still has to come back. Each later rule has
// crossed out more than that, so whatever it allowed, the first rule did too.
import ./rules/crossing { Share, rest, shares }
import ./rules/journey { Journey }

// The landings that have been offered in one crossing. The first rule crossed out no others.
pub type OlderCloth { offered: Set<Int> = Set() }

pub fn OlderCloth.new() -> OlderCloth { OlderCloth {} }

pub fn OlderCloth.mark(edit self, journey: Journey, share: Share) {
  claim every step: Int {
    @offered.has(step) == ((old @offered).has(step) or step == journey.them() + 5 - share)
  }

  @offered.add(journey.them() + rest(share))
}

// Whether this game or an earlier one would have answered an offer here.
pub fn OlderCloth.allows_offer(self, journey: Journey) -> Bool {
  claim if result { journey.can_be_answered() }
  claim result == match journey.standing() {
    :bargaining => true
    :fallen | :arrived => false
    :stranded => any share in 1..=4 {
      step = journey.them() + 5 - share
      journey.holds_you(journey.you() + share) and step < journey.gate() and not @offered.has(step)
    }
  }

  standing = journey.standing()
  if standing != :stranded { return standing == :bargaining }
  shares.any(share => {
    step = journey.them() + rest(share)
    journey.holds_you(journey.you() + share) and step < journey.gate() and not @offered.has(step)
  })
}
