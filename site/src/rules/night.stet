// Makes crossings from a seed. This only chooses how hard one is, since any Crossing can be
// crossed. Results are saved by a crossing's number, so a seed has to go on making the same one.
import random { Rng }
import ./crossing { Crossing, Route, Share, distance, rest, shares }

const candidates = 80

// The hardest of many candidates, which is the one least likely to be crossed by luck.
pub fn crossing_from(seed: Int) -> Crossing {
  var rng = random.new(seed)
  stretches = 2 + rng.below(2)
  var hardest = candidate(edit rng, stretches)
  for _ in 1..candidates {
    other = candidate(edit rng, stretches)
    if luck(other, 0, 0) < luck(hardest, 0, 0) { hardest = other }
  }

  hardest
}

fn candidate(edit rng: Rng, stretches: Int) -> Crossing {
  route = even_route(edit rng, stretches)
  yours = scatter(edit rng, distance(route), 0.33)
  theirs = scatter(edit rng, distance(route), 0.25)
  Crossing.around(route, yours, theirs)
}

// Each stretch of four leaps gives back what it takes, so neither traveler gets far ahead.
fn even_route(edit rng: Rng, stretches: Int) -> Route {
  var route = List<Share>()
  for _ in 0..stretches {
    first: Share = 1 + rng.below(4)
    second: Share = 1 + rng.below(4)
    var stretch: List<Share> = [first, rest(first), second, rest(second)]
    rng.shuffle(edit stretch)
    route.append(stretch)
  }

  route
}

pub fn scatter(edit rng: Rng, gate: Int, density: F64) -> List<Int> {
  var steps = List<Int>()
  for step in 1..gate {
    // `float` is promised to give the same numbers in later releases of Stet, and `chance` isn't.
    if rng.float() < density { steps.push(step) }
  }

  steps
}

// The chance of reaching the gate from here, by choosing at random among the leaps that land both.
pub fn luck(crossing: Crossing, you: Int, them: Int) -> F64 {
  if you == crossing.gate and them == crossing.gate { return 1.0 }

  safe = safe_shares(crossing, you, them)
  var chance = 0.0
  for share in safe {
    chance += luck(crossing, you + share, them + rest(share)) / F64(safe.size)
  }

  chance
}

pub fn safe_shares(crossing: Crossing, you: Int, them: Int) -> List<Share> {
  shares.filter(
    share => crossing.yours.has(you + share) and crossing.theirs.has(them + rest(share))
  )
}
