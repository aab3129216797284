// The title, and the page of instructions.
import widgets/dialog { Dialog }
import widgets/shortcuts { KeyCaps }

pub view Title() {
  <hgroup class="title">
    <h1>"Five Fingers Between Us"</h1>
    <p>"The camel market at Hargeisa, after everyone has gone home"</p>
  </hgroup>
}

pub view Invitation(on.accept) {
  <p class="invitation">
    "Brokers here settle prices by pressing fingers under a shawl. Tonight you settle leaps that way, with someone you can't see."
  </p>
  <button class="primary" autofocus on.click={on.accept()}>"Take their hand"</button>
}

pub view Instructions(on.close) {
  <Dialog class="instructions" aria-label="How to play" on.close={on.close()}>
    <h2 tabindex="-1" autofocus>"Reach the gate together"</h2>
    <p>
      "Each leap has five fingers of distance. "
      <b class="yours">"You"</b>
      " take from one to four, and "
      <b class="theirs">"your partner"</b> " leaps the rest, on a path that the shawl hides."
    </p>
    <p>
      "If they can land, they clasp your hand and you both jump at once. They can't see your path, so don't offer a leap that drops you."
    </p>
    <p>
      "If they would fall, they squeeze back, with a pulse for each finger that they want. Of the leaps that they can land, they ask for the one closest to your offer, or the shorter if two are as close."
    </p>
    <p>
      "The handprint shows where they are. An indigo stain is footing that you've felt, and a red cross is a gap. After the last pulse, a red cross also goes on each other gap in their next four steps that's no farther from the landing you offered than the one they ask for. But a longer leap that's just as close is left as it was, since they'd pass it over either way. The marks stay when you try again."
    </p>
    <p>"Both paths are the same length, so whatever you take, you'll have to give back."</p>
    <p>
      <b class="yours">"The Lantern Walk"</b>
      ", at the head of the list, is a chain of new crossings that grow longer, each with one way across. You set out with 15 drops of oil. A refusal burns 1, and going back to the start burns 2. Each gate that you reach with the lantern lit counts, and adds 3, up to 15. At 0 it goes out for good, though you may finish that crossing in the dark. Your best is the most gates in one walk."
    </p>
    <ul class="keys">
      <li><KeyCaps keys="1"/> " to " <KeyCaps keys="4"/> " make an offer"</li>
      <li>
        <KeyCaps keys="left"/> " "
        <KeyCaps keys="right"/>
        " aim, and "
        <KeyCaps keys="enter"/>
        " offers"
      </li>
      <li><KeyCaps keys="r"/> " goes back to the start"</li>
      <li><KeyCaps keys="v"/> " shows the whole crossing. You can also drag to look along it."</li>
    </ul>
    <button class="primary" on.click={on.close()}>"Close"</button>
  </Dialog>
}
