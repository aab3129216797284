// The list of crossings. All the named ones are open, and each night crossing opens the next.
import widgets/dialog { Dialog }
import ./play
import ./rules/market

pub view Chooser(on.close) {
  live last = play.records.first_uncrossed(from: market.chapters.size + 1)

  <Dialog aria-label="Crossings" on.close={on.close()}>
    <h2>"From sunset to nightfall"</h2>
    <ol class="crossings">
      for number in 1..=@last {
        best = play.records.best_tries.get(number)
        <li>
          <button
            class="plain"
            aria-current={number == play.current.number}
            autofocus={number == play.current.number}
            on.click={
              if number != play.current.number { play.open(number) }
              on.close()
            }
          >
            <span>{market.name(number)}</span>
            if best is some(tries) {
              <small>"crossed in {tries.with_noun("try", "tries")}"</small>
            }
          </button>
        </li>
      }
    </ol>
    <button class="primary" on.click={on.close()}>"Close"</button>
  </Dialog>
}
