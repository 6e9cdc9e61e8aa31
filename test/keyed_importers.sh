#!/bin/sh
# Does what importers.sh does, for programs that give keys.
set -e
. test/support/importer.sh

# With no claim of its own it owes no proofs, so its key function may recurse.
cat > src/main.stet <<'END'
import you/compaction { Keys, Rules, compact_with_keys }

data Cell { sheet: Text, row: Int }

fn odd_part(n: Int) -> Int { if n % 2 == 0 { odd_part(n / 2) } else { n } }
fn keys(op: Int) -> Keys<Cell> { :only([Cell { sheet: "first", row: odd_part(op) }]) }
fn cancels(earlier: Int, later: Int) -> Bool { earlier == later }
fn combine(_earlier: Int, _later: Int) -> Int? { none }
fn commutes(_earlier: Int, _later: Int) -> Bool { false }

fn main() {
  Console.print("{compact_with_keys([6, 7, 6], [], Rules { cancels, combine, commutes }, keys).log}")
}
END
stet prove --thorough
test "$(stet run src/main.stet)" = "[7]"

# Real keys can be proved truthful too, with rules that would be wrong about unrelated operations.
cat > src/main.stet <<'END'
must only panic explicitly
import you/compaction { KeyedRules, Keys, Rules, compact_with_keys }
import you/compaction/meaning { keeps_state, replay }

data Add { is_left: Bool, amount: u8 }

fn apply(state: (u8, u8), op: Add) -> (u8, u8) {
  if op.is_left { (state.0 +% op.amount, state.1) } else { (state.0, state.1 +% op.amount) }
}
fn keys(op: Add) -> Keys<Text> { if op.is_left { :only(["left"]) } else { :only(["right"]) } }
fn cancels(earlier: Add, later: Add) -> Bool { earlier.amount +% later.amount == 0 }
fn combine(_earlier: Add, _later: Add) -> Add? { none }
fn commutes(_earlier: Add, _later: Add) -> Bool { false }

fn shorten(log: List<Add>, start: (u8, u8)) -> List<Add> {
  claim succeeds and replay(apply, start, result) == replay(apply, start, log)

  rules = Rules { cancels, combine, commutes }
  keyed = KeyedRules { rules, keys }
  compacted = compact_with_keys(log, [], rules, keys)
  proof keeps_state(keyed, apply, start, log, compacted.log)
  compacted.log
}

fn main() { Console.print("{shorten([Add { is_left: true, amount: 1 }], (0, 0)).size}") }
END
stet prove --thorough
