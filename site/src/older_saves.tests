// Play that was saved when a refusal crossed out other steps than it does now.
import test_tabs { css }
import ./helpers { are_at, be_refused, crossing_key, gauge, heading, open_game, reload }
import ./replay { crossing_after, starts_afresh }
import ./rules/crossing { Share }
import ./rules/market
import ./scene { Move }
import ./walk { Walk }

// In Tea Sellers' Row, the last of these now strands you. It once took a refused 4 as well.
const crossed_out: List<Move> = [:agreed(3), :agreed(4), :refused(3)]

test "an older save may go on bargaining where a counteroffer's crosses now strand you" {
  for (later, you, tries, refusals) in [
    (List<Move>(), 7, 1, 1),
    ([:refused(3), :refused(4)], 7, 1, 3),
    ([:agreed(2)], 9, 1, 1),
    ([:refused(4), :retried, :agreed(3)], 3, 2, 2),
  ] {
    trip = crossing_after(3, crossed_out + later)?.journey else panic("it started afresh")
    expect (trip.you(), trip.tries, trip.refusals) == (you, tries, refusals)
  }

  // No play, old or new, could go on from here.
  expect starts_afresh(3, crossed_out + [:refused(4), :refused(4)])
}

// At first a refusal crossed out just the offered landing. Then it also crossed out each gap that
// was no farther from that than the landing asked for, even after a tie.
type OlderRule = offered_landing | gaps_no_farther

// The game as it was, on bare footing. It retries whenever a try is over, and stops short of the
// gate.
fn older_moves(rule: OlderRule, laid: crossing.Crossing, offers: [Share]) -> List<Move> {
  var moves = List<Move>(), crosses = Set<Int>(), you = 0, them = 0
  for share in offers {
    if you + share == laid.gate and them + 5 - share == laid.gate { break }
    if laid.theirs.has(them + 5 - share) {
      moves.push(:agreed(share))
      you += share
      them += 5 - share
    } else {
      moves.push(:refused(share))
      offered = them + 5 - share
      landings = [them + 1, them + 2, them + 3, them + 4]
      nearest = landings.filter(it => laid.theirs.has(it)).map(it => (it - offered).abs()).min()
      reach = if rule == :offered_landing { 0 } else { nearest else panic("they can always land") }
      crosses.extend(
        landings.filter(it => (it - offered).abs() <= reach and not laid.theirs.has(it))
      )
    }

    has_hope = crossing.shares.any(
      it => laid.yours.has(you + it)
        and them + 5 - it <= laid.gate
        and not crosses.has(them + 5 - it)
    )
    if not laid.yours.has(you) or not has_hope {
      moves.push(:retried)
      you = 0
      them = 0
    }
  }

  moves
}

test "whatever an older game could have saved comes back" (rule: OlderRule, offers: List<Share>) {
  set_time_limit(120s)
  for number in 1..=8 {
    moves = older_moves(rule, market.crossing_at(number), offers)
    expect (crossing_after(number, moves)?.moves else []) == moves
  }
}

// The first refusal now strands you. The landing that was left had been offered in crossing 1.
test "an older walk comes back, whatever was offered on an earlier crossing" {
  across: List<Move> = [:agreed(3), :agreed(4), :agreed(2), :agreed(1), :went_on]
  moves = across + [:agreed(4), :refused(1), :refused(1)]
  expect replay.resume(:walk(Walk(14)), moves) is not none
}

test "an older save that a counteroffer's crosses strand comes back stranded, and takes no offer"
    with test_tabs {
  set_time_limit(120s)
  saved = `{"moves":[{"agreed":3},{"agreed":4},{"refused":3},{"refused":3}]}`
  tab = open_game([("five-fingers-last-offer", "3"), (crossing_key(3), saved)])
  expect are_at(tab, 7, 3) and tab.has_text(css("footer [role=status]"), "Refusal 2.")
  tab.press("4")
  expect tab.stored(:local, crossing_key(3)) == some(saved)
  tab.click("Try again")
  reload(tab)
  expect heading(tab) == ["Tea Sellers' Row", "0 of 6 leaps · try 2"]
}

// The first refusal now strands you, and once didn't.
test "an older walk that went on bargaining while stranded keeps its oil and its gates"
    with test_tabs {
  set_time_limit(120s)
  stranding = `{"agreed":2},{"agreed":2},{"refused":4},{"refused":3},{"refused":2}`
  across = `{"agreed":2},{"agreed":4},{"agreed":3},{"agreed":1}`
  tab = open_game([
    (
      "five-fingers-walk",
      `{"seed":3,"moves":[` + stranding + `,"retried",` + across + `,"went_on"]}`,
    ),
  ])
  expect gauge(tab) == "Crossing 2, 13 drops"
  be_refused(tab, 2)
  reload(tab)
  expect gauge(tab) == "Crossing 2, 12 drops"
}
