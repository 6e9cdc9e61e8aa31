#!/bin/sh
# Releases programs that do need our claims, with operations that are bare text, lists and tuples.
# Run it from the project's top. It takes over a minute with an empty cache.
set -e
. test/support/importer.sh

# It has no claim, but ours are what rule out a panic.
cat > src/main.stet <<'END'
must not panic
import you/compaction { Compactor, Rules, compact }

fn no<Op>(_earlier: Op, _later: Op) -> Bool { false }
fn absorb<Op: Owned + Copy>(_earlier: Op, later: Op) -> Op? { later }

fn merges<Op: Owned + Copy>(op: Op) -> Bool {
  rules = Rules<Op> { cancels: no, combine: absorb, commutes: no }
  var compactor = Compactor.new([op, op, op], [], rules)
  compactor.protect(2)
  compactor.advance(100)
  compactor.into_result().log.size == 2 and compact([op, op, op], [2], rules).log.size == 2
}

fn main() -> u8 {
  if merges<Text>("a") and merges<List<u8>>([1]) and merges<(Text, Int)>(("a", 1)) { 0 } else { 1 }
}
END
stet release
out/main

# A claim of its own can rely on ours, with keys and without.
cat > src/main.stet <<'END'
import you/compaction { Compacted, Compactor, Keys, Rules, compact_with_keys }

fn no(_earlier: Text, _later: Text) -> Bool { false }
fn absorb(_earlier: Text, later: Text) -> Text? { later }
fn keys(op: Text) -> Keys<Text> { :only([op]) }

fn in_steps(log: List<Text>, rules: Rules<Text>) -> Compacted<Text> {
  claim if succeeds { result.is_reduction_of(log, rules) and result.accounts_for(log) }

  var compactor = Compactor.new(log, [], rules)
  compactor.advance(100)
  prove identical(compactor.original, log)
  compactor.into_result()
}

fn by_keys(log: List<Text>, rules: Rules<Text>) -> Compacted<Text> {
  claim if succeeds { result.accounts_for(log) }

  compact_with_keys(log, [], rules, keys)
}

fn main() {
  rules = Rules { cancels: no, combine: absorb, commutes: no }
  Console.print("{in_steps(["a", "b", "a"], rules).log} {by_keys(["a", "b", "a"], rules).log}")
}
END
stet release
test "$(out/main)" = '["a"] ["a", "b"]'

# Its claims can name a compactor's `original`, wherever the work has got to.
cat > src/main.stet <<'END'
import you/compaction { Compactor, KeyedCompactor, Keys, Rules }

fn no(_earlier: Text, _later: Text) -> Bool { false }
fn absorb(_earlier: Text, later: Text) -> Text? { later }
fn keys(op: Text) -> Keys<Text> { :only([op]) }

fn paused(log: List<Text>, rules: Rules<Text>) -> Compactor<Text> {
  claim if succeeds { identical(result.original, log) }

  var compactor = Compactor.new(log, [], rules)
  compactor.advance(1)
  compactor.protect(1)
  compactor
}

fn paused_with_keys(log: List<Text>, rules: Rules<Text>) -> KeyedCompactor<Text, Text> {
  claim if succeeds { identical(result.original, log) }

  var compactor = KeyedCompactor.new(log, [], rules, keys)
  compactor.advance(1)
  compactor.protect(1)
  compactor
}

fn size_so_far(take compactor: Compactor<Text>) -> Size {
  claim result <= compactor.original.size

  compactor.into_result().log.size
}

fn size_so_far_with_keys(take compactor: KeyedCompactor<Text, Text>) -> Size {
  claim result <= compactor.original.size

  compactor.into_result().log.size
}

fn main() {
  rules = Rules { cancels: no, combine: absorb, commutes: no }
  Console.print("{size_so_far(paused(["a", "a"], rules))}")
  Console.print("{size_so_far_with_keys(paused_with_keys(["a", "a"], rules))}")
}
END
stet prove --thorough
