import ./rules/crossing { Share }
import ./rules/market { Number }

test "the places, the cloth, the counts and the last try all come back" {
  lamp = resume(Scene(:numbered(8)), [:refused(4), :agreed(2), :retried, :agreed(2)])
  trip = lamp.journey
  expect (trip.you(), trip.them(), trip.tries, trip.refusals) == (2, 3, 2, 1)
  expect [1, 2, 3].map(step => trip.feeling(step)) == [:gap, :gap, :footing]
  expect lamp.last_try == [2] and lamp.event == :leapt(2)
}

fn starts_afresh(number: Number, moves: [Move]) -> Bool {
  resume(Scene(:numbered(number)), moves) == Scene(:numbered(number))
}

test "moves that couldn't have been made, or that reach the gate, start afresh" {
  // They would stand on a gap, now or in an earlier try.
  expect starts_afresh(8, [:agreed(4)]) and starts_afresh(8, [:agreed(4), :retried, :agreed(2)])

  // They would have refused a leap that they could land.
  expect starts_afresh(8, [:refused(2)])

  // You would have gone on after a fall, or when stranded.
  expect starts_afresh(6, [:agreed(1), :agreed(1)]) and not starts_afresh(6, [:agreed(1)])
  stranding: List<Move> = [:agreed(3), :refused(2), :agreed(4)]
  expect starts_afresh(2, stranding + [:agreed(1)]) and not starts_afresh(2, stranding)

  expect starts_afresh(1, [:retried])
  expect starts_afresh(1, [:agreed(3), :agreed(1), :agreed(4), :agreed(2)])
}

// In Tea Sellers' Row, the last of these now strands you. It once took a refused 4 as well.
const crossed_out: List<Move> = [:agreed(3), :agreed(4), :refused(3)]

test "an older save may go on bargaining where a counteroffer's crosses now strand you" {
  for (later, you, tries, refusals) in [
    (List<Move>(), 7, 1, 1),
    ([:refused(3), :refused(4)], 7, 1, 3),
    ([:agreed(2)], 9, 1, 1),
    ([:refused(4), :retried, :agreed(3)], 3, 2, 2),
  ] {
    trip = resume(Scene(:numbered(3)), crossed_out + later).journey
    expect (trip.you(), trip.tries, trip.refusals) == (you, tries, refusals)
  }

  // No play, old or new, could go on from here.
  expect starts_afresh(3, crossed_out + [:refused(4), :refused(4)])
}

// At first a refusal crossed out just the offered landing. Then it also crossed out each gap that
// was no farther from that than the landing asked for, even after a tie.
type OlderRule = offered_landing | gaps_no_farther

// The game as it was, on bare footing. It retries whenever a try is over, and stops short of the
// gate.
fn older_moves(rule: OlderRule, laid: crossing.Crossing, offers: [Share]) -> List<Move> {
  var moves = List<Move>(), crosses = Set<Int>(), you = 0, them = 0
  for share in offers {
    if you + share == laid.gate and them + 5 - share == laid.gate { break }
    if laid.theirs.has(them + 5 - share) {
      moves.push(:agreed(share))
      you += share
      them += 5 - share
    } else {
      moves.push(:refused(share))
      offered = them + 5 - share
      landings = [them + 1, them + 2, them + 3, them + 4]
      nearest = landings.filter(it => laid.theirs.has(it)).map(it => (it - offered).abs()).min()
      reach = if rule == :offered_landing { 0 } else { nearest else panic("they can always land") }
      crosses.extend(
        landings.filter(it => (it - offered).abs() <= reach and not laid.theirs.has(it))
      )
    }

    has_hope = crossing.shares.any(
      it => laid.yours.has(you + it)
        and them + 5 - it <= laid.gate
        and not crosses.has(them + 5 - it)
    )
    if not laid.yours.has(you) or not has_hope {
      moves.push(:retried)
      you = 0
      them = 0
    }
  }

  moves
}

test "whatever an older game could have saved comes back" (rule: OlderRule, offers: List<Share>) {
  set_time_limit(120s)
  for number in 1..=8 {
    moves = older_moves(rule, market.crossing_at(number), offers)
    expect resume(Scene(:numbered(number)), moves).moves == moves
  }
}

// A none is a retry.
test "after any play, a crossing comes back as it was left, unless it was made" (
  number: Number,
  offers: List<Share?>,
) {
  set_time_limit(120s)
  var stayed = Scene(:numbered(number))
  for offered in offers {
    if offered is some(share) { _ = stayed.offer(share) } else { stayed.retry() }
  }

  has_arrived = stayed.journey.standing() == :arrived
  expect resume(Scene(:numbered(number)), stayed.moves)
    == (if has_arrived { Scene(:numbered(number)) } else { stayed })
}
