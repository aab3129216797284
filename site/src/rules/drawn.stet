// Draws the crossings of a Lantern Walk. A walk is saved as its seed and its moves, so a seed has
// to go on giving the same crossings.
import random { Rng }
import ./crossing { Crossing, Route, Share, distance, fingers, rest, shares }
import ./night

// Which crossing of its walk this is.
pub type Leg = Int where it >= 1

// Sparse footing lets you rule out some wrong turnings from your own path alone.
const density = 0.25

// The way across keeps the travelers this close, so that a phone can show them both.
const longest_lead = 6

// About one candidate in fifty will do.
pub fn crossing_from(seed: Int, leg: Leg) -> Crossing {
  claim result.route.size == min(2 + 2 * leg, 12)

  var rng = random.stream(seed, leg)
  loop {
    route = level_route(edit rng, 2 + 2 * min(leg, 5))
    yours = night.scatter(edit rng, distance(route), density)
    theirs = night.scatter(edit rng, distance(route), density)
    laid = Crossing.around(route, yours, theirs)
    if 3 * forks(laid) >= route.size and ways_across(laid, 0, 0) == 1 { return laid }
  }
}

fn level_route(edit rng: Rng, leaps: Int) -> Route {
  var route = List<Share>(), lead = 0
  for left in reverse 0..leaps {
    // Each leap that's left can give back three steps at most.
    allowed =
      shares.filter(share => (lead + share - rest(share)).abs() <= min(longest_lead, 3 * left))
    share = allowed[rng.below(allowed.size)]
    route.push(share)
    lead += share - rest(share)
  }

  route
}

// The leaps of the route at which a wrong offer would also land you both.
fn forks(laid: Crossing) -> Int {
  List.filled_by(laid.route.size, leaps => leaps).count(leaps => {
    you = distance(laid.route[..leaps])
    night.safe_shares(laid, you, fingers * leaps - you).size > 1
  })
}

fn ways_across(laid: Crossing, you: Int, them: Int) -> Int {
  if you == laid.gate and them == laid.gate { return 1 }
  night.safe_shares(laid, you, them)
    .sum(share => ways_across(laid, you + share, them + rest(share)))
}
