// What the two slow models share: their operations, and a result in the form that they compare.
import compaction { Compacted }

// An operation lists the originals that it was made from, so the record can be checked against it.
pub data Op { kind: Int, made_from: List<Int> }

pub type Answer = cancels | combines(Int) | neither

// All of a result but its fates. Nothing is promised about the order of the canceled groups.
pub data Outcome {
  log: List<Op>,
  positions: Map<Int, Int>,
  replaces: List<List<Int>>,
  canceled: Set<List<Int>>,
}

pub fn outcome_of(take compacted: Compacted<Op>) -> Outcome {
  Compacted { log, positions, replaces, canceled, .. } = take compacted
  Outcome { log, positions, replaces, canceled: Set.of(canceled) }
}

// What protecting a position leads to, or none if it's too late for that.
pub fn Outcome.after_protecting(self, position: Int) -> Outcome? {
  groups = @replaces + @canceled.keys()
  if groups.any(group => group[0] < position <= group[group.size - 1]) { return none }

  var after = self
  after.positions[position] = @replaces.count(group => group[0] < position)
  after
}
