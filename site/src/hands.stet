// The four offers, which are the four places where a hand of five fingers can part.
import browser
import ./clicks
import ./play
import ./rules/crossing { Share, rest, shares }
import ./words

// A finger's knuckle, its lean in degrees and its length, from the thumb to the little finger.
data Finger { x: Int, y: Int, lean: Int, length: Int }

const hand: List<Finger> = [
  Finger { x: 31, y: 57, lean: -44, length: 22 },
  Finger { x: 32, y: 41, lean: -5, length: 27 },
  Finger { x: 41, y: 39, lean: 0, length: 30 },
  Finger { x: 50, y: 41, lean: 4, length: 27 },
  Finger { x: 58, y: 46, lean: 10, length: 21 },
]

pub fn focused() -> Share? {
  element = try document.active_element
  shares.first_where(share => element.id == "take-{share}")
}

pub view Offers() {
  <div class="offers" role="group" aria-label="Your offer">
    for share in shares { <Offer share={share}/> }
  </div>
}

view Offer(share: Share) {
  <button
    id="take-{share}"
    class="plain offer"
    class.refused={play.settled.feeling_after(share) == :gap}
    aria-label="Take {share}, give {rest(share)}"
    aria-description={words.outlook(play.settled, share)}
    aria-disabled={play.is_in_the_air}
    on.click={clicks.click_hand(event, share)}
    on.pointerenter={play.point_at(:hand(share))}
    on.pointerleave={play.point_at(:nothing)}
    on.focus={play.point_at(:nothing)}
  >
    <Hand share={share}/>
    <span class="terms"><b>"Take {share}"</b> <span>"give {rest(share)}"</span></span>
  </button>
}

view Hand(share: Share) {
  <svg viewBox="4 0 76 76" aria-hidden="true">
    for index, finger in hand key index {
      is_yours = index < share
      lean = finger.lean + (if is_yours { -9 } else { 11 })
      <path
        class={if is_yours { "finger yours" } else { "finger theirs" }}
        d="M0 0V{-finger.length}"
        transform="translate({finger.x} {finger.y}) rotate({lean})"
      />
    }
    <path class="palm" d="M27 42Q44 34 62 45Q63 60 56 67V74H34V67Q24 58 27 42Z"/>
    <path class="cuff" d="M32 68H58M32 73H58"/>
  </svg>
}
