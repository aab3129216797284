// Which clicks and taps make an offer.
//
// A double press is one offer, or none if its first half was on a button that has since gone. Two
// things can tell that a press is a second half. A click has the browser's own count, which goes at
// the player's pace. On the path, `Taps` also knows a quick double tap as the pointer lifts.
import extra/gestures { Taps }
import ./play
import ./rules/crossing { Share }

var taps = Taps()

// The share that the path's next click will offer.
var tapped: Share? = none

fn is_second_half(click: PointerEvent) -> Bool { click.click_count == 2 }

pub fn click_hand(click: PointerEvent, share: Share) {
  if not is_second_half(click) { play.offer(share) }
}

// `is_tap` is false at the end of a drag, and `share` is the one under the pointer. The offer waits
// for the click, since only that has the count. Stet also drops a click that ends a double press on
// something else, such as a dialog that has just closed.
pub fn lift_from_path(lift: PointerEvent, is_tap: Bool, share: Share?) {
  is_single_tap = is_tap and lift.button == 0 and not @taps.is_double(lift)
  @tapped = if is_single_tap { share } else { none }
}

pub fn click_path(click: PointerEvent) {
  if @tapped is some(share) and not is_second_half(click) { play.offer(share) }
}
