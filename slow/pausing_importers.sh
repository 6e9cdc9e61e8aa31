#!/bin/sh
# Does what test/importers.sh does, for programs that protect a position during the work. Run it
# from the project's top. It takes over a minute with an empty cache.
set -e
. test/support/importer.sh

# Without keys it can rule out panics, and a claim of its own can rely on ours.
cat > src/main.stet <<'END'
must not panic
import you/compaction { Compacted, Compactor, Rules }

data Edit { key: Text, weight: F64, tags: Map<Text, Int> }

fn cancels(earlier: Edit, later: Edit) -> Bool { earlier.weight == -later.weight }
fn combine(earlier: Edit, later: Edit) -> Edit? { if earlier.key == later.key { later } else { none } }
fn commutes(earlier: Edit, later: Edit) -> Bool { not earlier.tags.has(later.key) }

fn shorten(log: List<Edit>, rules: Rules<Edit>) -> Compacted<Edit> {
  claim if succeeds { result.is_reduction_of(log, rules) and result.positions.has(1) }

  var compactor = Compactor.new(log, [], rules)
  compactor.advance(1)
  compactor.protect(1)
  compactor.advance(100)
  compactor.into_result()
}

fn main() {
  first = Edit { key: "a", weight: 1.0, tags: Map() }
  Console.print("{shorten([first, first], Rules { cancels, combine, commutes }).replaces}")
}
END
stet prove --thorough
test "$(stet run src/main.stet)" = "[[0], [1]]"

# With keys that are text, its claim can rely on ours too.
cat > src/main.stet <<'END'
must only panic explicitly
import you/compaction { Compacted, KeyedCompactor, Keys, Rules }

data Write { key: Text, value: Int }

fn keys(op: Write) -> Keys<Text> { :only([op.key]) }
fn cancels(_earlier: Write, _later: Write) -> Bool { false }
fn combine(_earlier: Write, later: Write) -> Write? { later }
fn commutes(_earlier: Write, _later: Write) -> Bool { false }

fn shorten(log: List<Write>) -> Compacted<Write> {
  claim if succeeds { result.respects_positions() and result.positions.has(1) }

  var compactor = KeyedCompactor.new(log, [], Rules { cancels, combine, commutes }, keys)
  compactor.advance(1)
  compactor.protect(1)
  compactor.advance(100)
  compactor.into_result()
}

fn main() { Console.print("{shorten(List.filled(3, Write { key: "a", value: 1 })).replaces}") }
END
stet prove --thorough
test "$(stet run src/main.stet)" = "[[0], [1, 2]]"
