import compaction {
  Compacted, KeyedCompactor, Keys, Reach, any_distance, compact, compact_with_keys,
}
import sim
import tasks
import ./counters { Op, keys, log_of, rules, strict_rules }
import ./forbidden { forbidden_keys }

const mixed = "add a 1, add b 5, note, add a -1, add b 2"

fn compacted(text: Str, reach: Reach = any_distance) -> Compacted<Op> {
  compact_with_keys(log_of(text), [], strict_rules(), keys, reach)
}

fn expect_result(result: Compacted<Op>, log: Str, replaces: List<List<Int>>) {
  expect result.log == log_of(log)
  expect result.replaces == replaces
}

test "unrelated operations trade places, whatever the rules would say" {
  expect_result(compacted(mixed), "add b 7, note", [[1, 4], [2]])
  expect compacted(mixed).canceled == [[0, 3]]
  expect compact_with_keys(log_of(mixed), [], rules(), keys) == compacted(mixed)
  expect compact(log_of(mixed), [], rules()).log == log_of(mixed)
}

fn keys_twice(op: Op) -> Keys<Text> {
  if keys(op) is :only(listed) { :only(listed.reversed() + listed) } else { :everything }
}

data Cell { sheet: Int, name: Text }

fn cells(sheet: Int, op: Op) -> Keys<Cell> {
  if keys(op) is :only(listed) {
    :only(listed.map(name => Cell { sheet, name }))
  } else {
    :everything
  }
}

test "the order, the repeats and the type of the keys make no difference" {
  text = each(mixed, "set a 1, copy a b, set a 2, set b 3")
  expect compact_with_keys(log_of(text), [], rules(), keys_twice) == compacted(text)
  expect compact_with_keys(log_of(text), [], rules(), cells(7, _)) == compacted(text)
}

test "a related operation is in the way until it's absorbed" {
  blocked = "set a 1, copy a b, set a 2"
  expect_result(compacted(blocked), blocked, [[0], [1], [2]])
  expect_result(compacted("{blocked}, set b 3"), "set a 2, set b 3", [[0, 2], [1, 3]])
}

test "a combined operation has its own keys" {
  result = compacted("set c 1, pay a b, pay b c, set c 2")
  expect_result(result, "set c 1, pay a c, set c 2", [[0], [1, 2], [3]])
}

test "a key that it has lost no longer keeps others apart" {
  result = compacted("set b 1, pay a b, pay b c, set b 2")
  expect_result(result, "set b 2, pay a c", [[0, 3], [1, 2]])
}

test "a pair meets just after what blocks the later one" {
  result = compacted("set b 1, add a 1, set c 9, copy a b")
  expect_result(result, "add a 1, copy a b, set c 9", [[1], [0, 3], [2]])
}

test "an operation that touches everything is related to all the others" {
  blocked = "add a 1, snapshot, add a -1"
  expect_result(compacted(blocked), blocked, [[0], [1], [2]])
  expect_result(compacted("add a 1, add b 2, clear, add a 3"), "clear, add a 3", [[0, 1, 2], [3]])
  expect_result(compacted("add a 1, note, clear"), "note, clear", [[1], [0, 2]])
}

test "unrelated entries don't count toward the reach, but a protected position still holds" {
  sets = List.filled_by(1000, number => Op.set("other {number}", 1))
  log = log_of("add a 1") + sets + log_of("add a 2")
  result = compact_with_keys(log, [], strict_rules(), keys, reach: 1)
  expect result.log == log_of("add a 3") + sets
  expect result.replaces[0] == [0, 1001]

  paused = compact_with_keys(log, [500], strict_rules(), keys, reach: 1)
  expect paused.log == log and paused.positions[500] == 500
}

test "an entry that's related to either of the pair does count" {
  text = "copy a b, add a 1, set b 0"
  expect_result(compacted(text, reach: 1), text, [[0], [1], [2]])
  expect_result(compacted(text, reach: 2), "set b 0, add a 1", [[0, 2], [1]])
}

test "a merge can bring another pair within reach" {
  result = compacted("copy a b, add a 1, set b 0, add a -1", reach: 1)
  expect_result(result, "set b 0", [[0, 2]])
}

// That search waits until the note has entered, so the work seems to have left position 4 behind.
test "that pair still merges if a position after it is protected, at any step" {
  log = log_of("copy a b, add a 1, set b 0, add a -1, note")
  var compactor = KeyedCompactor.new(log, [], strict_rules(), keys, reach: 1)
  compactor.advance(each(0..40))
  compactor.protect(4)
  compactor.advance(1000)
  expect_result(compactor.into_result(), "set b 0, note", [[0, 2], [4]])
}

test "a position outside the log is refused, and an empty log is done at once" {
  expect compact_with_keys(log_of(mixed), [6], rules(), keys) fails compaction.PositionOutOfRange {
    position: 6,
    log_size: 5,
  }

  expect KeyedCompactor.new(List<Op>(), [0], rules(), keys).is_done()
}

test "the keys aren't asked for until a step is taken" {
  var compactor = KeyedCompactor.new(log_of(mixed), [], rules(), forbidden_keys)
  compactor.advance(0)
  expect_result(compactor.into_result(), mixed, [[0], [1], [2], [3], [4]])
}

test "a key function that panics ends the call that asked it" {
  sim.allow_panics(1)
  expect tasks.isolated(
    () => compact_with_keys(log_of(mixed), [], rules(), forbidden_keys)
  ) fails tasks.StopReport { reason: :panic, .. }
}

test "one step at a time gives the same result" {
  var compactor = KeyedCompactor.new(log_of(mixed), [], rules(), keys)
  while not compactor.is_done() { compactor.advance(1) }
  expect compactor.into_result() == compacted(mixed)
}
