// What's saved between visits: the fewest tries in which each crossing has been made.
import json { Json }
import ./journey { Journey }
import ./market { Number }

pub type Ledger { pub readonly best_tries: Map<Int, Int> = Map() }
  // A result can always be matched by playing.
  claim every _, best in @best_tries { best >= 1 }

pub Ledger is Json

pub fn Ledger.new() -> Ledger {
  claim result.best_tries.size == 0

  Ledger {}
}

pub fn from_text(text: Str) -> Ledger? {
  some(json.decode_saved<Ledger>(text)) catch _ { salvage(text) }
}

// Reads each result by itself, so that a bad one takes no other with it.
fn salvage(text: Str) -> Ledger? {
  saved = json.parse(text) catch _ { return none }
  entries = try saved.at("best_tries").as_list()
  from_results(entries.filter_map(entry => json.try_decode<(Int, Int)>(entry.json())))
}

fn from_results(results: [(Int, Int)]) -> Ledger {
  // Every possible result stays, unless its crossing has a better one, and none is made up.
  claim every (number, tries) in results {
    if tries >= 1 {
      result.best_tries.get(number) is some(best) and best <= tries
    }
  }

  claim every number, best in result.best_tries { results.has((number, best)) }

  var best_tries = Map<Int, Int>()
  for (number, tries) in results {
    if tries >= 1 {
      best_tries[number] = min(tries, best_tries.get(number) else tries)
    }
  }

  Ledger { best_tries }
}

pub fn Ledger.record(edit self, number: Number, journey: Journey) {
  // Each caller has to prove that this very crossing was made.
  proved require journey.standing() == :arrived and journey.is_on(market.crossing_at(number))
  claim @best_tries.get(number) is some(best) and best <= journey.tries

  // Playing again never loses a record, or makes one worse.
  claim every crossed, best in old @best_tries {
    @best_tries.get(crossed) is some(now) and now <= best
  }

  // No result is made up: each was there already, or is this journey's.
  claim every crossed, best in @best_tries {
    (old @best_tries).get(crossed) == some(best) or (crossed == number and best == journey.tries)
  }

  @best_tries[number] = min(journey.tries, @best_tries.get(number) else journey.tries)
}

// The results of both, with the better of two on one crossing.
pub fn Ledger.merged(self, other: Ledger) -> Ledger {
  // Neither loses a result, or has one made worse.
  claim every crossed, best in @best_tries {
    result.best_tries.get(crossed) is some(now) and now <= best
  }

  claim every crossed, best in other.best_tries {
    result.best_tries.get(crossed) is some(now) and now <= best
  }

  // No result is made up.
  claim every crossed, best in result.best_tries {
    @best_tries.get(crossed) == some(best) or other.best_tries.get(crossed) == some(best)
  }

  var best_tries = @best_tries
  for number, tries in other.best_tries {
    best_tries[number] = min(tries, best_tries.get(number) else tries)
  }

  Ledger { best_tries }
}

pub fn Ledger.first_uncrossed(self, from: Number = 1) -> Number {
  claim result >= from and not @best_tries.has(result)
  claim every earlier in from..result { @best_tries.has(earlier) }

  var number = from
  while @best_tries.has(number) { number += 1 }
  number
}
