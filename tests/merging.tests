import compaction { compact }
import ./registers { Op, SmallOp, log_of, replay, rules }

fn shortened(take log: List<Op>) -> List<Op> { compact(log, rules()) }

test "a log with nothing to merge is left alone" {
  expect shortened([]) == []
  expect shortened([:add(:a, 1)]) == [:add(:a, 1)]
  expect shortened([:add(:b, 1), :add(:a, 1)]) == [:add(:b, 1), :add(:a, 1)]
}

test "neighbors combine, in their order" {
  expect shortened([:set(:a, 1), :add(:a, 2), :negate(:a)]) == [:set(:a, -3)]
}

test "a pair that could cancel or combine cancels" {
  expect shortened([:add(:a, 2), :add(:a, -2)]) == []
}

test "nested pairs cancel from the inside" {
  expect shortened([:negate(:a), :add(:a, 1), :add(:a, -1), :negate(:a)]) == []
}

test "one operation absorbs a run of earlier ones" {
  expect shortened([:add(:a, 1), :negate(:a), :add(:a, 1), :set(:a, 7)]) == [:set(:a, 7)]
}

test "the shorter log gives the same state" (ops: List<SmallOp>) {
  log = log_of(ops)
  shorter = shortened(log)
  expect shorter.size <= log.size
  expect replay(shorter) == replay(log)
}
