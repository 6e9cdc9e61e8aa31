import ./rules { Keys }
import ./stretch { Entry }

// An operation's keys are its letters, and one with a "!" lets those before it trade places with
// it.
fn keys(op: Text) -> Keys<u8> { :only(op.bytes.filter(byte => byte.is_letter())) }
fn cancels(_earlier: Text, _later: Text) -> Bool { false }
fn combine(_earlier: Text, _later: Text) -> Text? { none }
fn commutes(_earlier: Text, later: Text) -> Bool { later.has('!') }

// Brings the first and the last together. Each operation's id is its index.
fn outcome(ops: [Str]) -> Progress {
  var log = KeyedLog<Text, u8>.new()
  for index, op in ops {
    _ = log.insert(log.order.chain.last, Entry { op, originals: [index] }, keys(op))
  }

  var progress = Progress.under_way(Approach(0, ops.size - 1))
  while progress is :under_way(approach) {
    progress = approach.step(log, KeyedRules { rules: Rules { cancels, combine, commutes }, keys })
  }

  progress
}

test "the later one passes what's unrelated, and what it commutes with" {
  expect outcome(["a", "b", "", "a"]) == :meets_after(0)
  expect outcome(["a", "a", "b", "a", "a!"]) == :meets_after(0)
}

test "the earlier one comes the rest of the way" {
  expect outcome(["a", "b", "c", "ab"]) == :meets_after(1)
  expect outcome(["a", "a!", "ab!", "c", "ab"]) == :meets_after(2)
}

test "they're kept apart only if the earlier one's blocker comes no later than the other's" {
  expect outcome(["ab", "a", "c", "bc"]) == :blocked(1, 2)
  expect outcome(["ab", "b", "bc"]) == :blocked(1, 1)
  expect outcome(["ab", "c", "a", "bc"]) == :meets_after(1)
}
