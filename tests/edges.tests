// Short logs at the edges of the rules: a pair's order, empty keys, the reach and refused readers.
import compaction {
  Compacted, Keys, PositionCrossed, Reach, Rules, any_distance, compact, compact_with_keys,
}
import ./jobs { start_each_way }

type Op = add(Text, Int) | lock | unlock | note | audit | snapshot

fn keys(op: Op) -> Keys<Text> {
  match op {
    :add(counter, _) => :only([counter])
    :lock | :unlock => :only(["the lock"])
    :note => :only([])
    :audit | :snapshot => :everything
  }
}

fn cancels(earlier: Op, later: Op) -> Bool {
  match (earlier, later) {
    (:add(a, m), :add(b, n)) => a == b and m + n == 0
    (:lock, :unlock) => true
    else => false
  }
}

fn combine(earlier: Op, later: Op) -> Op? {
  match (earlier, later) {
    (:add(a, m), :add(b, n)) if a == b => :add(a, m + n)
    (:note, :note) => :note
    else => none
  }
}

fn commutes(earlier: Op, later: Op) -> Bool { earlier != :snapshot and later != :snapshot }

fn rules() -> Rules<Op> { Rules { cancels, combine, commutes } }

// The test that calls this runs with keys and without.
fn compacted(log: List<Op>, protected: [Int] = [], reach: Reach = any_distance) -> Compacted<Op> {
  if each(false, true) {
    compact_with_keys(log, protected, rules(), keys, reach)
  } else {
    compact(log, protected, rules(), reach)
  }
}

test "a pair is only tried in its order, though the two could trade places" {
  result = compacted([:lock, :unlock])
  expect result.log == [] and result.canceled == [[0, 1]]
  expect compacted([:unlock, :lock]).log == [:unlock, :lock]
}

test "operations with no keys are unrelated, even to each other" {
  log: List<Op> = [:note, :add("a", 1), :note]
  expect compact_with_keys(log, [], rules(), keys).log == log

  keyless = compact(log, [], rules())
  expect keyless.log == [:note, :add("a", 1)] and keyless.replaces == [[0, 2], [1]]
}

test "an entry that touches everything counts toward the reach, even if it can be passed" {
  log: List<Op> = [:add("a", 1), :audit, :audit, :add("a", 2)]
  expect compacted(log, reach: 2).log == log

  result = compacted(log, reach: 3)
  expect result.log == [:add("a", 3), :audit, :audit] and result.replaces == [[0, 3], [1], [2]]
}

test "nested pairs cancel with a reach of 1" {
  result = compacted([:add("a", 1), :add("b", 1), :add("b", -1), :add("a", -1)], reach: 1)
  expect result.log == [] and result.positions[4] == 0
  expect result.canceled.sorted() == [[0, 3], [1, 2]]
}

test "a log can be compacted again once its reader has moved on" {
  first = compacted([:add("a", 1), :add("b", 1), :add("a", -1), :add("b", 2), :add("b", 4)], [4])
  expect first.log == [:add("b", 3), :add("b", 4)] and first.positions[4] == 1
  expect first.fates == [:canceled, :combined(0), :canceled, :combined(0), :kept(1)]

  second = compacted(first.log)
  expect second.log == [:add("b", 7)] and second.replaces == [[0, 1]]
}

test "a reader that's refused can go on to a position that isn't" {
  log: List<Op> = [:add("a", 1), :add("b", 1), :add("a", 2), :snapshot, :add("a", 4)]
  var job = start_each_way(log, [], rules(), keys)
  while not job.is_done() { job.advance(1) }
  for position in [1, 2] {
    expect job.protect(position) fails PositionCrossed { position }
  }

  for position in [3, 4] { job.protect(position) }
  expect job.is_done()

  result = job.into_result()
  expect result.log == [:add("a", 3), :add("b", 1), :snapshot, :add("a", 4)]
  expect result.positions == Map.of_pairs([(0, 0), (3, 2), (4, 3), (5, 4)])
}
