// Which crossing of the walk this is, and the oil that's left.
import ./play
import ./walk { Walk, full_lantern }
import ./words

pub view Gauge(walked: Walk) {
  live oil = play.settled_oil(walked)

  <div class="gauge" class.out={not walked.is_lit()} role="group" aria-label="Your lantern">
    <b>"Crossing {walked.leg}"</b>
    <svg viewBox="0 0 {10 * full_lantern} 14" aria-hidden="true">
      for drop in 0..full_lantern {
        <path
          class.burnt={drop >= @oil}
          d="M{10 * drop + 5} 1q4 5.5 4 8a4 4 0 0 1 -8 0q0 -2.5 4 -8Z"
        />
      }
    </svg>
    <b class="drops">{words.drops(@oil)}</b>
    // At the gate, this takes the place of "Next crossing".
    if not walked.is_lit() and play.settled.standing() != :arrived {
      <button class="aside" on.click={play.new_walk()}>"New walk"</button>
    }
  </div>
}
