// How many steps compaction with keys takes, which unlike its time is the same on any machine.
import compaction { KeyedCompactor }
import ./counters { Op, keys, log_of, rules }

fn compacted_in(steps: Size, log: List<Op>) -> List<Op> {
  var compactor = KeyedCompactor.new(log, [], rules(), keys)
  compactor.advance(steps)
  expect compactor.is_done()
  compactor.into_result().log
}

test "unrelated entries between a pair cost no steps" {
  ups = List.filled_by(1000, number => Op.add("{number}", 1))
  downs = List.filled_by(1000, number => Op.add("{number}", -1))
  expect compacted_in(3 * 2000, ups + downs) == []
}

test "one that absorbs many doesn't go back over the survivors for each" {
  log = List.filled_by(2000, at => if at % 2 == 0 { Op.add("{at}", 1) } else { Op.note })
  expect compacted_in(10 * log.size, log + log_of("clear"))
    == List.filled(1000, Op.note) + log_of("clear")
}
