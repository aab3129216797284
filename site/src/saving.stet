// What's saved when, and what happens if the browser won't save it. The files in saves/ do the
// reading and writing, and sound.stet saves the muting. Each key below begins "five-fingers".
//
// A crossing that's under way ("-under-way/" and its number)
//   Saved     at each move on it, and removed at its gate.
//   Unsaved   it lasts in this tab until another tab saves that crossing. A reload finds the last
//             save. Its next move saves all of it.
//
// The walk ("-walk")
//   Saved     as it's drawn, and at each move on it.
//   Unsaved   it lasts in this tab until another tab moves on a walk. The last save is removed,
//             since it would give drops back. Its next move saves all of it.
//
// The best results (no suffix) and the best walk ("-best-walk")
//   Saved     as a last leap is agreed.
//   Unsaved   they last in this tab, beside other tabs' bests, and a notice says so. Any gate saves
//             both again, and any move on the walk saves the best walk again.
//
// Where the last offer was ("-last-offer")
//   Saved     at each offer that's answered.
//   Unsaved   the page opens where the last save says.
import storage
import ./outing { Outing }
import ./rules/market { Number }
import ./saves/bests
import ./saves/crossings
import ./saves/walks
import ./walk { Walk }

// This is none if that offer was on the walk.
live last_offer = storage.slot<Number?>("five-fingers-last-offer", none, shows_notice: false)

// Only a move is saved, so that a tab which is just looking can't undo another's play.
pub fn save_move(moved: Outing) {
  match moved {
    :crossing(played) => crossings.save(played)
    :walk(walked) => save_walk(walked)
  }
}

pub fn save_walk(walked: Walk) {
  walks.save(walked)
  bests.save_unsaved_walk()
  bests.record_walk(walked)
}

pub fn save_offer(moved: Outing) {
  // At a crossing's gate this removes its moves, which makes room for the result.
  save_move(moved)
  played = moved.scene()
  if played.journey.standing() == :arrived {
    bests.save_unsaved_results()
    bests.record_result(played)
    bests.save_unsaved_walk()
  }

  @last_offer.set(if played.place is :numbered(number) { number } else { none })
}

// Where the last offer was, if that's still under way, or else the first uncrossed crossing.
pub fn opening() -> Outing {
  if @last_offer.value is some(number) {
    latest = crossings.latest(number)
    if latest.is_under_way() { return :crossing(latest) }
  } else if walks.latest() is some(latest) and latest.is_under_way() {
    return :walk(latest)
  }

  :crossing(crossings.latest(bests.results.first_uncrossed()))
}
