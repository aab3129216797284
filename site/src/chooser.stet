// The list of crossings. All the named ones are open, and each night crossing opens the next.
import storage
import widgets/dialog { Dialog }
import ./game
import ./kept
import ./play
import ./rules/ledger { Ledger }
import ./rules/market
import ./words

// A crossing that has been played stays listed, even if an earlier one's result counts as none.
fn listed(records: Ledger, under_way: Set<Int>) -> List<Int> {
  var numbers = under_way
  for number in 1..=records.first_uncrossed(from: market.chapter_count + 1) { numbers.add(number) }
  for number, _ in records.best_tries {
    if number >= 1 { numbers.add(number) }
  }

  numbers.keys().sorted()
}

pub view Chooser(on.close) {
  var under_way = kept.under_way()
  live other_tabs = storage.watch(kept.key_prefix, on.outside_change: look_again())

  fn look_again() { @under_way = kept.under_way() }

  <Dialog aria-label="Crossings" on.close={on.close()}>
    <h2>"From sunset to nightfall"</h2>
    <ol class="crossings">
      for number in listed(game.records, @under_way) {
        note = words.progress(game.records.best_tries.get(number), @under_way.has(number))
        <li>
          <button
            class="plain"
            aria-current={game.current.place == :numbered(number)}
            autofocus={game.current.place == :numbered(number)}
            on.click={
              if not game.shows_latest(number) { play.open(number) }
              on.close()
            }
          >
            <span>{market.name(number)}</span>
            if note is some(shown) { <small>{shown}</small> }
          </button>
        </li>
      }
    </ol>
    <button class="primary" on.click={on.close()}>"Close"</button>
  </Dialog>
}
