#!/bin/sh
# Proves programs that use the package. One whose own claims rely on ours proves them again for its
# own types, so a change to a proof here can break a program that we don't have.
set -e
. test/support/importer.sh

# A claim of its own can rely on ours, even if its operations are complex.
cat > src/main.stet <<'END'
import you/compaction { Compacted, PositionOutOfRange, Rules, compact }

type Tree = leaf(F64) | node(List<Tree>)
data Edit { key: Text, weight: F64, tags: Map<Text, Int>, tree: Tree }

fn cancels(earlier: Edit, later: Edit) -> Bool { earlier.weight == -later.weight }
fn combine(earlier: Edit, later: Edit) -> Edit? { if earlier.key == later.key { later } else { none } }
fn commutes(earlier: Edit, later: Edit) -> Bool { not earlier.tags.has(later.key) }

fn shorten(log: List<Edit>, rules: Rules<Edit>) -> Compacted<Edit> fails PositionOutOfRange {
  claim if succeeds { result.is_reduction_of(log, rules) and result.accounts_for(log) }
  claim if succeeds { result.records_moves_from(log, rules) and result.respects_positions() }

  compact(log, [1], rules)
}

fn main() {
  first = Edit { key: "a", weight: 1.0, tags: Map(), tree: :node([:leaf(1.0)]) }
  Console.print("{shorten([first, first], Rules { cancels, combine, commutes }).replaces}")
}
END
stet prove --thorough

# Real rules can be proved truthful, so the promise about the state doesn't rest on a premise that
# nobody can meet.
cat > src/main.stet <<'END'
import you/compaction { Rules, compact }
import you/compaction/meaning { keeps_state, replay }

type Op = add(u8) | set(u8)

fn apply(state: u8, op: Op) -> u8 { match op { :add(n) => state +% n; :set(n) => n } }
fn cancels(earlier: Op, later: Op) -> Bool { earlier is :add(m) and later is :add(n) and m +% n == 0 }
fn combine(_earlier: Op, later: Op) -> Op? { if later is :set(_) { later } else { none } }
fn commutes(earlier: Op, later: Op) -> Bool { earlier is :add(_) and later is :add(_) }

fn shorten(log: List<Op>, start: u8) -> List<Op> {
  claim succeeds and replay(apply, start, result) == replay(apply, start, log)

  rules = Rules { cancels, combine, commutes }
  compacted = compact(log, [], rules)
  proof keeps_state(rules, apply, start, log, compacted.log)
  compacted.log
}

fn main() { Console.print("{shorten([:add(1), :add(2), :add(255)], 0)}") }
END
stet prove --thorough
test "$(stet run src/main.stet)" = "[add(2)]"

# With no such claim it owes no proofs, so its rules may recurse. A `proved require` would undo that.
cat > src/main.stet <<'END'
import you/compaction { Rules, compact }

fn ends_at_one(n: Int) -> Bool { n == 1 or ends_at_one(if n % 2 == 0 { n / 2 } else { 3 * n + 1 }) }
fn cancels(earlier: Int, later: Int) -> Bool { earlier == later and ends_at_one(later) }
fn combine(_earlier: Int, _later: Int) -> Int? { none }
fn commutes(_earlier: Int, later: Int) -> Bool { ends_at_one(later) }

fn main() { Console.print("{compact([6, 7, 6], [], Rules { cancels, combine, commutes }).log}") }
END
stet prove --thorough
test "$(stet run src/main.stet)" = "[7]"
