// The list of crossings. All the named ones are open, and each night crossing opens the next.
import widgets/dialog { Dialog }
import ./game
import ./play
import ./rules/market

pub view Chooser(on.close) {
  live last = game.records.first_uncrossed(from: market.chapter_count + 1)

  <Dialog aria-label="Crossings" on.close={on.close()}>
    <h2>"From sunset to nightfall"</h2>
    <ol class="crossings">
      for number in 1..=@last {
        best = game.records.best_tries.get(number)
        <li>
          <button
            class="plain"
            aria-current={number == game.current.number}
            autofocus={number == game.current.number}
            on.click={
              if number != game.current.number { play.open(number) }
              on.close()
            }
          >
            <span>{market.name(number)}</span>
            if best is some(tries) {
              <small>"crossed in {tries.with_noun("try", "tries")}"</small>
            }
          </button>
        </li>
      }
    </ol>
    <button class="primary" on.click={on.close()}>"Close"</button>
  </Dialog>
}
