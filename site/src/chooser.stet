// The list of crossings. All the named ones are open, and each night crossing opens the next.
import storage
import widgets/dialog { Dialog }
import ./game
import ./play
import ./rules/ledger { Ledger }
import ./rules/market
import ./saves/bests
import ./saves/crossings
import ./saves/walks
import ./words

// A crossing that has been played stays listed, even if an earlier one's result counts as none.
fn listed(results: Ledger, under_way: Set<Int>) -> List<Int> {
  var numbers = under_way
  for number in 1..=results.first_uncrossed(from: market.chapter_count + 1) { numbers.add(number) }
  for number, _ in results.best_tries {
    if number >= 1 { numbers.add(number) }
  }

  numbers.keys().sorted()
}

pub view Chooser(on.close) {
  var under_way = crossings.under_way()
  var is_walk_under_way = walks.is_under_way()
  live other_tabs = storage.watch(crossings.key_prefix, on.outside_change: look_again())
  live other_walkers = storage.watch(walks.key, on.outside_change: look_at_walk())

  fn look_again() { @under_way = crossings.under_way() }
  fn look_at_walk() { @is_walk_under_way = walks.is_under_way() }

  <Dialog aria-label="Crossings" on.close={on.close()}>
    <h2>"From sunset to nightfall"</h2>
    <ol class="crossings">
      <Choice
        name={market.walk_name}
        note={words.walk_progress(bests.most_gates, @is_walk_under_way)}
        is_open={game.current_walk is not none}
        on.choose={
          if game.current_walk is none or game.is_behind() { play.open_walk() }
          on.close()
        }
      />
      for number in listed(bests.results, @under_way) {
        <Choice
          name={market.name(number)}
          note={words.progress(bests.results.best_tries.get(number), @under_way.has(number))}
          is_open={game.current.place == :numbered(number)}
          on.choose={
            if not game.shows_latest(number) { play.open(number) }
            on.close()
          }
        />
      }
    </ol>
    <button class="primary" on.click={on.close()}>"Close"</button>
  </Dialog>
}

view Choice(name: Str, note: Text?, is_open: Bool, on.choose) {
  <li>
    <button class="plain" aria-current={is_open} autofocus={is_open} on.click={on.choose()}>
      <span>{name}</span>
      if note is some(shown) { <small>{shown}</small> }
    </button>
  </li>
}
