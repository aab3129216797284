// What's kept between visits: the fewest tries in which each crossing has been made.
import json { Json }
import ./journey { Journey }
import ./market { Number }

pub type Ledger { pub readonly best_tries: Map<Int, Int> = Map() }
  // A result can always be matched by playing.
  claim every _, best in @best_tries { best >= 1 }
pub Ledger is Json

pub fn Ledger.new() -> Ledger {
  claim result.best_tries.size == 0

  Ledger {}
}

pub fn Ledger.record(edit self, number: Number, journey: Journey) {
  // Each caller has to prove that this very crossing was made.
  proved require journey.standing() == :arrived and journey.is_on(market.crossing_at(number))
  claim @best_tries.get(number) is some(best) and best <= journey.tries

  // Playing again never loses a record, or makes one worse.
  claim every crossed, best in old @best_tries {
    @best_tries.get(crossed) is some(now) and now <= best
  }

  // No result is made up: each was there already, or is this journey's.
  claim every crossed, best in @best_tries {
    (old @best_tries).get(crossed) == some(best) or (crossed == number and best == journey.tries)
  }

  @best_tries[number] = min(journey.tries, @best_tries.get(number) else journey.tries)
}

pub fn Ledger.first_uncrossed(self, from: Number = 1) -> Number {
  claim result >= from and not @best_tries.has(result)
  claim every earlier in from..result { @best_tries.has(earlier) }

  var number = from
  while @best_tries.has(number) { number += 1 }
  number
}
