import compaction { Compactor, KeyedCompactor, compact, compact_with_keys }
import sim
import tasks
import ./forbidden { forbidden_rules }
import ./registers { Op, SmallOp, keys, log_of, replay, rules }

test "with no steps, every operation is kept" {
  log: List<Op> = [:negate(:a), :negate(:a)]
  var compactor = Compactor.new(log, [], rules())
  compactor.advance(0)
  expect not compactor.is_done()
  compacted = compactor.into_result()
  expect compacted.log == log and compacted.fates == [:kept(0), :kept(1)]
}

test "an empty log is done at once, and more steps do no harm" {
  var compactor = Compactor.new(List<Op>(), [], rules())
  expect compactor.is_done()
  compactor.advance(5)
  expect compactor.into_result().log == []
}

test "a small budget does only part of the work" {
  var compactor = Compactor.new(List.filled(1000, Op.add(:a, 1)), [], rules())
  compactor.advance(100)
  expect 900 <= (copy compactor).into_result().log.size < 1000
  compactor.advance(1_000_000)
  expect compactor.is_done()
  expect compactor.into_result().log == [:add(:a, 1000)]
}

test "stopping after any step gives a correct log" (ops: List<SmallOp>, pick: u8) {
  log = log_of(ops.first_items(16))
  paused = Int(pick) % (log.size + 1)
  var compactor = Compactor.new(log, [paused], rules()), size = log.size
  while not compactor.is_done() {
    compactor.advance(1)
    so_far = (copy compactor).into_result()
    expect size - 2 <= so_far.log.size <= size
    expect replay(so_far.log[..so_far.positions[paused]]) == replay(log[..paused])
    expect replay(so_far.log) == replay(log)
    size = so_far.log.size
  }
}

test "the size of the installments makes no difference" (ops: List<SmallOp>, pick: u8) {
  log = log_of(ops)
  protected = [Int(pick) % (log.size + 1)]
  var compactor = Compactor.new(log, protected, rules())
  steps = each(1, 7, 1000)
  while not compactor.is_done() { compactor.advance(steps) }
  expect compactor.into_result() == compact(log, protected, rules())
}

test "with keys too, any installments give a correct log, and the same one at the end" (
  ops: List<SmallOp>,
  pick: u8,
) {
  log = log_of(ops.first_items(24))
  paused = Int(pick) % (log.size + 1)
  var compactor = KeyedCompactor.new(log, [paused], rules(), keys)
  steps = each(1, 7, 1000)
  while not compactor.is_done() {
    compactor.advance(steps)
    so_far = (copy compactor).into_result()
    expect replay(so_far.log[..so_far.positions[paused]]) == replay(log[..paused])
    expect replay(so_far.log) == replay(log)
  }

  expect compactor.into_result() == compact_with_keys(log, [paused], rules(), keys)
}

test "no rule is asked until a step is taken" (ops: List<SmallOp>, pick: u8) {
  log = log_of(ops)
  var compactor = Compactor.new(log, [Int(pick) % (log.size + 1)], forbidden_rules())
  compactor.advance(0)
  expect compactor.into_result().log == log
}

test "a rule that panics ends the call that asked it" {
  sim.allow_panics(1)
  log: List<Op> = [:negate(:a), :negate(:a)]
  expect tasks.isolated(() => compact(log, [], forbidden_rules())) fails tasks.StopReport {
    reason: :panic,
    ..,
  }
}
