import compaction { compact }
import ./registers { Op, SmallOp, log_of, replay, rules }

test "the record says what was kept, combined and canceled" {
  log: List<Op> = [:add(:a, 1), :add(:b, 2), :negate(:c), :add(:b, 3), :add(:a, 1), :add(:b, -5)]
  compacted = compact(log, [], rules())
  expect compacted.log == [:add(:a, 2), :negate(:c)]
  expect compacted.replaces == [[0, 4], [2]]
  expect compacted.canceled == [[1, 3, 5]]
  expect compacted.fates == [:combined(0), :canceled, :kept(1), :canceled, :combined(0), :canceled]
}

test "an operation that absorbs others is combined with them, though it looks the same" {
  compacted = compact([Op.negate(:a), Op.add(:a, 1), Op.set(:a, 7)], [], rules())
  expect compacted.log == [:set(:a, 7)]
  expect compacted.replaces == [[0, 1, 2]]
  expect compacted.fates == [:combined(0), :combined(0), :combined(0)]
}

test "each canceled pair is a group of its own, however many there are" {
  compacted = compact(List.filled(2000, Op.negate(:a)), [], rules())
  expect compacted.canceled == List.filled_by(1000, pair => [2 * pair, 2 * pair + 1].list())
}

test "each entry does what its originals did, and a canceled group did nothing" (
  ops: List<SmallOp>,
) {
  log = log_of(ops)
  compacted = compact(log, [], rules())
  for at, originals in compacted.replaces {
    expect replay(originals.map(index => log[index])) == replay([compacted.log[at]])
  }

  for group in compacted.canceled { expect replay(group.map(index => log[index])) == replay([]) }
}

test "the operations that are kept stay in their order" (ops: List<SmallOp>) {
  kept = compact(log_of(ops), [], rules()).replaces.filter(originals => originals.size == 1)
  expect kept.is_sorted()
}
