import icons { Icon }
import widgets/tooltips { Tooltips }
import ./chooser { Chooser }
import ./clicks
import ./game
import ./gauge { Gauge }
import ./guide { Instructions, Invitation, Title }
import ./hands { Offers }
import ./keys
import ./outing { Outing }
import ./play
import ./replay
import ./rules/crossing { Crossing }
import ./rules/journey { Journey }
import ./rules/market
import ./saves/crossings
import ./saves/walks
import ./saving
import ./scene { Scene }
import ./sound
import ./stage { Stage }
import ./viewport
import ./words

// Every offer is the player's, made with a key, a tap on the path or one of the four hands.
claim never uses Journey.offer except [play.offer, replay.resume]
claim never uses play.offer except [keys.press, clicks.click_path, clicks.click_hand]
claim never uses clicks.click_path except [Stage]
claim never uses clicks.click_hand except [hands.Offer]

// A new offer gets no answer once the try is over.
claim never uses Journey.offer except [Outing.offer_if_bargaining, replay.resume]

// Offers are only made again from what was saved, so the page can't try their path that way.
claim never uses replay.resume except [crossings.latest, walks.latest]

// Leaving and coming back save nothing, except for a walk that's newly drawn.
claim never uses crossings.save except [play.offer, play.retry]
claim never uses walks.save except [play.offer, play.retry, play.go_on, walks.start]

// A try is only given up, or a cloth left behind, by the controls that are there for it.
claim never uses game.retry except [play.retry]
claim never uses play.retry except [keys.press, Controls, Heading]
claim never uses game.open except [play.open]
claim never uses play.open except [chooser.Chooser, Onward]
claim never uses game.open_walk except [play.open_walk]
claim never uses play.open_walk except [chooser.Chooser, Onward]
claim never uses game.go_on except [play.go_on]
claim never uses play.go_on except [Onward]
claim never uses game.new_walk except [play.new_walk]
claim never uses play.new_walk except [Gauge, Onward]
claim never uses game.catch_up except [play.catches_up]

// A whole crossing has their path in it, so the page only gets one inside a scene.
claim never uses Crossing.around except [Scene.new]

// Nothing else writes to the browser's storage, so nothing can go around the ledger.
claim never uses Storage.set except [
  saving.save_offer,
  saving.save_walk,
  crossings.save,
  walks.save,
  sound.toggle,
]

type Panel = chooser | instructions

var panel: Panel? = none

view Page() {
  <main class="dark" on.keydown={keys.press(event)}>
    <Stage/>
    if play.has_begun { <Heading/> } else { <Title/> }
    <footer
      class.low={viewport.frame.has_low_footer()}
      class.walking={play.has_begun and game.current_walk is not none}
      style.min-height="{viewport.frame.footer()}px"
    >
      if play.has_begun {
        if game.current_walk is some(walked) { <Gauge walked={walked}/> }
        <Status/>
        <Controls/>
      } else {
        <Invitation on.accept={play.begin()}/>
      }
    </footer>
    if @panel == some(:chooser) { <Chooser on.close={@panel = none}/> }
    if @panel == some(:instructions) { <Instructions on.close={@panel = none}/> }
    <Tooltips/>
  </main>
}

view Controls() {
  match play.settled.standing() {
    :bargaining => <Offers/>
    :fallen | :stranded => <button class="primary" autofocus on.click={play.retry()}>
      "Try again"
    </button>
    :arrived => <Onward/>
  }
}

view Heading() {
  live journey = play.settled

  <header>
    <hgroup>
      <h1>{game.current.place.title()}</h1>
      <p>"{@journey.taken.size} of {@journey.leaps_to_cross()} leaps · try {@journey.tries}"</p>
    </hgroup>
    <nav aria-label="Game">
      <Tool label="Back to the start" icon={icons.rotate_ccw} on.click={play.retry()}/>
      <Tool
        label="See the whole crossing"
        icon={icons.binoculars}
        aria-pressed={play.gaze == :whole_crossing}
        on.click={play.toggle_whole_crossing()}
      />
      <Tool label="Choose a crossing" icon={icons.map} on.click={@panel = :chooser}/>
      <Tool
        label={if sound.is_on { "Mute" } else { "Unmute" }}
        icon={if sound.is_on { icons.volume_2 } else { icons.volume_x }}
        on.click={sound.toggle()}
      />
      <Tool
        label="How to play"
        icon={icons.circle_question_mark}
        on.click={@panel = :instructions}
      />
    </nav>
  </header>
}

view Tool(label: Str, icon: icons.Drawing, ...button) {
  <button class="icon ghost" aria-label={label} data-tip={label} ...><Icon name={icon}/></button>
}

view Status() {
  <p role="status">
    if game.current_walk is some(walked) {
      <span class="told">
        {words.walk_status(walked, play.is_playing_out, play.has_just_caught_up)}
      </span>
      <span class="sr-only">
        " Crossing {walked.leg} of the walk, with {words.drops(play.settled_oil(walked))} of oil."
      </span>
    } else {
      <span class="told">{words.status(game.current, play.is_playing_out)}</span>
    }
    if game.current.event is :refused(pulses) {
      // A status is only read out when it changes, so the count tells two like refusals apart.
      <span class="sr-only">
        " Refusal {game.current.journey.refusals}. You feel {pulses.with_noun("pulse", "pulses")}."
      </span>
    }
  </p>
}

view Onward() {
  <div class="onward">
    <p class="reckoning">{words.reckoning(play.settled)}</p>
    <div class="ways">
      if game.current.place is :numbered(number) {
        <button class="primary" autofocus on.click={play.open(number + 1)}>"Next crossing"</button>
        if number == market.chapter_count {
          <button class="aside" on.click={play.open_walk()}>{market.walk_name}</button>
        }
      } else if game.current_walk is some(walked) and walked.has_ended() {
        <button class="primary" autofocus on.click={play.new_walk()}>"New walk"</button>
      } else {
        <button class="primary" autofocus on.click={play.go_on()}>"Next crossing"</button>
      }
    </div>
  </div>
}
