// The unseen partner, who knows their own path and nothing of yours.
import ./crossing { Share, shares }

// A squeeze is a refusal. Its pulses are the fingers that they ask for instead, and there are none
// if they have nowhere to land.
pub type Answer = clasp | squeeze(pulses: Share?)

// What a partner who stands at the step `at` answers when they're offered `given` fingers.
pub fn answer(footing: Set<Int>, at: Int, given: Share) -> Answer {
  // They refuse exactly when they would fall.
  claim (result is :squeeze(_)) == not footing.has(at + given)

  // They only ask for a leap that they can land, and always ask if there is one.
  claim if result is :squeeze(some(asked)) { footing.has(at + asked) }
  claim (result is :squeeze(none)) == every share in 1..=4 { not footing.has(at + share) }

  // They ask for the nearest to what they were offered, and for the smaller of two as near.
  claim if result is :squeeze(some(asked)) {
    every other in 1..=4 {
      if footing.has(at + other) {
        ((asked - given).abs(), asked) <= ((other - given).abs(), other)
      }
    }
  }

  if footing.has(at + given) { return :clasp }

  var nearest: Share? = none
  for share in 1..=4 {
    if not footing.has(at + share) { continue }
    if nearest is some(best) and (best - given).abs() <= (share - given).abs() { continue }
    nearest = share
  }

  :squeeze(nearest)
}

expect answer(Set.of([7, 9]), 7, 2) == :clasp
expect answer(Set.of([7, 8, 11]), 7, 3) == :squeeze(4)
expect answer(Set.of([7, 8, 10]), 7, 2) == :squeeze(1)
expect answer(Set.of([7, 12]), 7, 4) == :squeeze(none)

// The landings that they would have asked for, if they could, before they asked for `asked` fingers
// in place of `given`. A longer leap that's just as close isn't one. This isn't given their path,
// so it can tell nothing that their answer didn't.
pub fn passed_over(at: Int, given: Share, asked: Share) -> List<Int> {
  asked_rank = ((asked - given).abs(), at + asked)
  landings = [at + 1, at + 2, at + 3, at + 4]
  landings.filter(step => ((step - at - given).abs(), step) < asked_rank)
}

expect passed_over(7, 1, 4) == [8, 9, 10]
expect passed_over(7, 4, 2) == [10, 11]
expect passed_over(7, 2, 1) == [9]
expect passed_over(7, 2, 3) == [8, 9]
