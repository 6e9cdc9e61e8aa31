import compaction { PositionOutOfRange, compact }
import ./registers { Op, SmallOp, log_of, replay, rules }

const counting: List<Op> = [:add(:a, 1), :add(:a, 2), :add(:a, 3), :add(:a, 4)]

test "nothing merges across a protected position" {
  compacted = compact(counting, [2], rules())
  expect compacted.log == [:add(:a, 3), :add(:a, 7)]
  expect compacted.positions == Map.of_pairs([(0, 0), (2, 1), (4, 2)])
}

test "positions can repeat, be out of order, and be at either end" {
  expect compact(counting, [4, 2, 0, 2], rules()) == compact(counting, [2], rules())
}

test "protecting every position leaves the log alone" {
  expect compact(counting, [1, 2, 3], rules()).log == counting
}

test "two positions coincide when everything between them cancels" {
  compacted = compact([Op.set(:b, 1), Op.negate(:a), Op.negate(:a), Op.set(:b, 2)], [1, 3], rules())
  expect compacted.log == [:set(:b, 1), :set(:b, 2)]
  expect compacted.positions == Map.of_pairs([(0, 0), (1, 1), (3, 1), (4, 2)])
}

test "an empty log has one position" {
  expect compact(List<Op>(), [0], rules()).positions == Map.of_pairs([(0, 0)])
}

test "a position outside the log is refused" {
  position = each(-1, 5, Int.min_value(), Int.max_value())
  expect compact(counting, [1, position], rules()) fails PositionOutOfRange {
    position,
    log_size: 4,
  }
}

expect "{PositionOutOfRange { position: 5, log_size: 4 }}"
  == "protected position 5 is outside a log of size 4"

test "each reader has the same state where it paused, and after it resumes" (
  ops: List<SmallOp>,
  picks: List<u8>,
) {
  log = log_of(ops)
  protected = picks.first_items(4).map(pick => Int(pick) % (log.size + 1))
  compacted = compact(log, protected, rules())
  for position in protected {
    moved = compacted.positions[position]
    expect replay(compacted.log[..moved]) == replay(log[..position])
    expect replay(log[..position].list() + compacted.log[moved..].list()) == replay(log)
  }
}
