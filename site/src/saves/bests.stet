// The best results and the best walk. saving.stet says when they're saved.
import json { Json }
import storage
import ../best_walk { BestWalk }
import ../rules/ledger { Ledger }
import ../scene { Scene }
import ../walk { Walk }

// A slot whose save has failed holds on to this tab's value, and stops taking other tabs'. So each
// key has a second slot, which never saves, and always has what's in the browser.
live results_in_tab = storage.slot("five-fingers", Ledger(), from_text: ledger.from_text)
live results_in_browser = storage.slot("five-fingers", Ledger(), from_text: ledger.from_text)
pub live results = @results_in_browser.value.merged(@results_in_tab.value)

live walk_in_tab = storage.slot("five-fingers-best-walk", BestWalk())
live walk_in_browser = storage.slot("five-fingers-best-walk", BestWalk())
pub live most_gates = @walk_in_browser.value.merged(@walk_in_tab.value).gates

// A walk's crossing has no result of its own.
pub fn record_result(played: Scene) {
  proved require played.journey.standing() == :arrived

  :numbered(number) = played.place else return
  @results_in_tab.change(it => it.record(number, played.journey))
}

pub fn record_walk(walked: Walk) {
  if walked.gates > @most_gates { @walk_in_tab.change(it => it.record(walked)) }
}

pub fn save_unsaved_results() {
  save_unsaved(@results_in_tab, @results_in_browser, Ledger.merged)
}

pub fn save_unsaved_walk() {
  save_unsaved(@walk_in_tab, @walk_in_browser, BestWalk.merged)
}

// After a failed save and another tab's, `change` would go on failing, so this uses `set`.
fn save_unsaved<T: Json + Copy + Owned>(
  in_tab: storage.slot<T>,
  in_browser: storage.slot<T>,
  merged: fn(T, T) -> T,
) {
  if not in_tab.has_failed { return }
  in_browser.read_again()
  in_tab.set(merged(in_browser.value, in_tab.value))
}
