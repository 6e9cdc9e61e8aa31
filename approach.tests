import ./rules { Keys }
import ./stretch_contents { Entry }

// An operation's keys are its letters, and one with a "!" lets those before it trade places with
// it.
fn keys(op: Text) -> Keys<u8> { :only(op.bytes.filter(byte => byte.is_letter())) }
fn cancels(_earlier: Text, _later: Text) -> Bool { false }
fn combine(_earlier: Text, _later: Text) -> Text? { none }
fn commutes(_earlier: Text, later: Text) -> Bool { later.has('!') }

// Brings the first and the last together. Each operation's id is its index.
fn outcome(ops: [Str], known_blocker: Id? = none) -> Progress {
  var log = KeyedLog<Text, u8>.new()
  for index, op in ops {
    _ = log.insert(log.order.chain.last, Entry { op, originals: [index] }, keys(op))
  }

  last = ops.size - 1
  start = if known_blocker is some(id) { Approach.trial(0, last, id) } else { Approach(0, last) }
  var progress = Progress.under_way(start)
  while progress is :under_way(approach) {
    progress = approach.step(log, KeyedRules { rules: Rules { cancels, combine, commutes }, keys })
  }

  progress
}

test "the later one passes what's unrelated, and what it commutes with" {
  expect outcome(["a", "b", "", "a"]) == :meets_after(0)
  expect outcome(["a", "a", "b", "a", "a!"]) == :meets_after(0)
}

test "the earlier one comes the rest of the way" {
  expect outcome(["a", "b", "c", "ab"]) == :meets_after(1)
  expect outcome(["a", "a!", "ab!", "c", "ab"]) == :meets_after(2)
}

test "they're kept apart only if the earlier one's blocker comes no later than the other's" {
  expect outcome(["ab", "a", "c", "bc"]) == :blocked(1, 2)
  expect outcome(["ab", "b", "bc"]) == :blocked(1, 1)
  expect outcome(["ab", "c", "a", "bc"]) == :meets_after(1)
}

test "a remembered blocker can keep a pair apart, but doesn't decide where it meets" {
  expect outcome(["ab", "a", "c", "bc"], known_blocker: 2) == :blocked(1, 2)
  expect outcome(["a", "b", "b", "ab"], known_blocker: 1) == :meets_after(2)
  expect outcome(["a", "b", "ab", "ab"], known_blocker: 1) == :blocked(2, 2)
}
