// A crossing is two paths of the same length, which start side by side and end at one gate.
// Distances are counted in steps, and each finger of a leap carries its owner one step.

pub const fingers = 5

// One traveler's part of a leap. Both of them always jump, so nobody takes all five.
pub type Share = Int where 1 <= it <= 4

pub const shares: List<Share> = [1, 2, 3, 4]

// What's left for the other traveler.
pub fn rest(share: Share) -> Share {
  claim share + result == 5

  fingers - share
}

// The shares that you take, one for each leap. The paths are equally long, so a route that ends at
// the gate has given each traveler half of all the fingers.
pub type Route = List<Share> where 2 * distance(it) == fingers * it.size

pub fn distance(taken: [Share]) -> Int { taken.sum(share => Int(share)) }

// `yours` and `theirs` are the steps that have something to stand on.
pub type Crossing {
  pub readonly gate: Int,
  pub readonly yours: Set<Int>,
  pub readonly theirs: Set<Int>,
  pub readonly route: Route,
}
  // Every crossing has a route that lands both travelers at each leap, and ends at the gate.
  claim distance(@route) == @gate
  claim every leaps in 0..=@route.size {
    @yours.has(distance(@route[..leaps])) and @theirs.has(5 * leaps - distance(@route[..leaps]))
  }
  // Short of the gate, they always have somewhere within four steps to land.
  claim every step in 0..@gate {
    any leap in 1..=4 { @theirs.has(step + leap) }
  }
  // There's nothing to stand on beyond the gate.
  claim every step in @yours { step <= @gate }
  claim every step in @theirs { step <= @gate }

// Lays footing under every landing of the route, so that it can be crossed whatever else is asked
// for. `yours` and `theirs` add more, which makes the wrong turnings.
pub fn Crossing.around(route: Route, yours: [Int], theirs: [Int]) -> Crossing {
  gate = distance(route)
  var your_footing = footing_up_to(gate, yours), their_footing = footing_up_to(gate, theirs)
  for leaps in 0..=route.size {
    invariant if leaps > 0 {
      every step in 0..5 * (leaps - 1) - distance(route[..leaps - 1]) {
        any leap in 1..=4 { their_footing.has(step + leap) }
      }
    }

    you = distance(route[..leaps])
    your_footing.add(you)
    their_footing.add(fingers * leaps - you)
  }

  Crossing { gate, yours: your_footing, theirs: their_footing, route }
}

fn footing_up_to(gate: Int, steps: [Int]) -> Set<Int> { Set.of(steps.filter(step => step <= gate)) }
