// The most gates that have counted in one walk.
import json { Json }
import ./walk { Walk }

// No gates is no best, and a save of fewer can't be read.
pub type BestWalk { pub readonly gates: Int = 0 }
  claim @gates >= 0

pub BestWalk is Json

pub fn BestWalk.new() -> BestWalk {
  claim result.gates == 0

  BestWalk {}
}

// This takes a walk and not a number, since a walk's gates can only come from play.
pub fn BestWalk.record(edit self, walked: Walk) {
  claim @gates >= old @gates and @gates >= walked.gates
  claim @gates == old @gates or @gates == walked.gates

  @gates = max(@gates, walked.gates)
}

pub fn BestWalk.merged(self, other: BestWalk) -> BestWalk {
  claim result.gates >= @gates and result.gates >= other.gates
  claim result.gates == @gates or result.gates == other.gates

  if other.gates > @gates { other } else { self }
}
