// What's kept between visits: the fewest tries in which each crossing has been made.
import json { Json }
import ./market { Number }

pub data Ledger { best_tries: Map<Int, Int> = Map() }
pub Ledger is Json

pub fn Ledger.record(edit self, number: Number, tries: Int) {
  claim @best_tries.get(number) is some(best) and best <= tries

  // Playing again never loses a record, or makes one worse.
  claim every crossed, best in old @best_tries {
    @best_tries.get(crossed) is some(now) and now <= best
  }

  @best_tries[number] = min(tries, @best_tries.get(number) else tries)
}

pub fn Ledger.first_uncrossed(self, from: Number = 1) -> Number {
  var number = from
  while @best_tries.has(number) { number += 1 }
  number
}

test "the best is kept, and play resumes at the first crossing that hasn't been made" {
  var ledger = Ledger {}
  for (number, tries) in [(1, 3), (4, 1), (1, 2), (1, 5)] { ledger.record(number, tries) }
  expect ledger.best_tries.get(1) == some(2)
  expect ledger.first_uncrossed() == 2 and ledger.first_uncrossed(from: 4) == 5
}
