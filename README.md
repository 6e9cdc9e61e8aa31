# compaction
A Stet package that shortens a log of your own operations. You say when two of them cancel, combine
into one or can trade places. It brings related ones together and merges them, never across a
position where a reader has paused, and tells you what became of each original.

Add it with `stet add DIR you/compaction`, where DIR is this folder.

```stet
import you/compaction { Rules, compact }

data Add { counter: Text, amount: Int }

fn cancels(earlier: Add, later: Add) -> Bool {
  earlier.counter == later.counter and earlier.amount.checked_add(later.amount) == 0
}

fn combine(earlier: Add, later: Add) -> Add? {
  if earlier.counter != later.counter { return none }
  Add { ..later, amount: try earlier.amount.checked_add(later.amount) }
}

fn commutes(earlier: Add, later: Add) -> Bool { earlier.counter != later.counter }

fn main() {
  log: List<Add> = [
    Add { counter: "likes", amount: 1 },
    Add { counter: "views", amount: 5 },
    Add { counter: "likes", amount: -1 },
    Add { counter: "views", amount: 2 },
    Add { counter: "views", amount: 3 },  // A reader has paused just before this one.
  ]

  compacted = compact(log, [4], Rules { cancels, combine, commutes })
  Console.print("{compacted.log.map(add => add.amount)}")  // [7, 3]
  Console.print("{compacted.replaces} {compacted.canceled}")  // [[1, 3], [4]] [[0, 2]]
  Console.print("{compacted.positions[4]}")  // 1, which is where that reader resumes
}
```
demo/main.stet is a larger example, in which one operation absorbs another.

## Your rules
Each is given two operations in their order in the log, and speaks of running one right after the
other. It's *truthful* if what it says is so in every state. The package can't check that, so test it,
as tests/registers.tests does. Answering false or none is always safe.

| Rule | Says that the two |
|-|-|
| `cancels` | together change nothing |
| `combine` | do the same as the one that it returns. If one absorbs the other, return that one |
| `commutes` | do the same in the opposite order |

A rule that needs more to go on can be partly applied, as in `commutes: commutes(schema, _, _)`.

## The result
`compact(log, protected, rules)` takes the positions to protect in any order. A position is the number
of operations that a reader has replayed. One that's outside the log fails with `PositionOutOfRange`.
Originals are named by their index in the log that you gave.

| Field | Holds |
|-|-|
| `log` | The shorter log |
| `positions` | The new place of each protected position, and of the start and the end |
| `replaces` | For each entry of `log`, the originals that it replaces |
| `canceled` | Groups of originals that together came to nothing |
| `fates` | For each original, `:kept(at)`, `:combined(at)` or `:canceled`, where `at` indexes `log` |

## Bounding the work
By default, an operation is tried with all those before it, back to the last protected position. That
takes quadratic time if many survive for a while, even if none can trade places. It can take cubic
time or more if each merge clears the way for the next, and the pairs are far apart. So for a long
log, or one that you don't trust, pass a `reach`, which is how many places apart a pair may be. Time
is then linear in the log's size, and pairs that stay further apart aren't merged.

A `Compactor` takes the same arguments, and works in steps. A step calls each rule at most once. You
can stop after any step, and get a log that's correct but may be longer.
```stet
var compactor = Compactor.new(log, [4], Rules { cancels, combine, commutes }, reach: 100)
deadline = Clock.monotonic() + 50ms
while not compactor.is_done() and Clock.monotonic() < deadline { compactor.advance(10_000) }
compacted = compactor.into_result()
```
`new` and `into_result` call no rules, but do go over the whole log. With no `reach`, an occasional
step moves as many entries as lie between two protected positions.

These times are from bench/main.stet, whose rules are cheap. A million operations take about 170 MB,
or 390 MB if every position is protected.

| Log | Reach | Time |
|-|-|-|
| 1,000,000 operations on 100 keys | any | 4 s |
| 1,000,000 that never merge | 100 | 1 s |
| 30,000 that never merge | any | 6 s |
| 60,000 whose second half undoes the first | any | 7 s |
| 100,000 in which each merge clears the way for one more | 100 | 0.6 s |
| 10,000 of those | any | 3 s |
| 2,000 of those, with half the log between each pair | any | 13 s |

## What's proved
These hold for any rules, for `compact` and for a `Compactor` that's stopped anywhere. The claims are
in compaction.stet and proved.stet, in the words that meaning.stet defines.
- If the rules are truthful, replaying to a protected position or to the end gives the same state as
  before, and a reader that resumes from its new position ends in the same state.
- Up to each protected position, the new log is made from the old one only by trades, cancellations
  and combinations that the rules declare.
- One series of such moves makes both the log and the record. So each entry and each canceled group
  lists, in ascending order, the very originals that went into it.
- No original crosses a protected position. An entry is on the same side of it as all the originals
  that it replaces, and no canceled group has originals on both sides.
- The log never grows.
- Every original is listed exactly once, in `replaces` or in `canceled`, and its fate agrees. One
  that's kept is unchanged, and those that are kept stay in their order.
- Once the work is done, no two operations within reach and between the same protected positions
  could still merge, in their order in the log, by moving toward each other. With no `reach` given,
  every pair is within it.
- `compact` and `advance` end if your rules do. `advance(n)` takes n steps, or fewer if it finishes.
- A call fails exactly when a protected position is outside the log. The package's own code has no
  index or sum that can panic.

### Where the proofs stop
They're about calls that return, and take it on trust that your rules are truthful. They show that
some series of declared moves explains the record, but not which of the allowed moves are chosen.

They're checked for operations that are plain numbers, and for the demo's and the benchmark's. The
code can do nothing with an operation but move it and show it to the rules. If a claim of your own
relies on these, they're proved again for your types, and that may not go through if a rule recurses
or has a loop that isn't known to end.

A claim can only count the calls of a function that it can name. So proofs/counting.stet shows these
for one set of rules, which look their answers up in the operations:
- `advance(n)` calls each rule at most n times, by any route.
- `new`, `is_done` and `into_result` call no rules.
- What the claims above take a rule to declare is just what it answers.

### Only tested
- A step merges at most one pair, which is within reach, and meets where NOTES.md says. Each step is
  compared with a slow model, under random rules.
- The size of the installments doesn't change the result.
- A failure names the position that's out of range, and a rule's panic reaches the caller.
- Time is linear for a given reach. The test is a time limit on a million operations, in eight shapes.
- A log with nothing to merge takes at most a step for each operation and three for each pair within
  reach, under random rules. Chains of merges whose pairs are close together take at most ten a pair.
- An importer can prove a claim about operations that hold floats, Maps and recursive types, and
  that its own simple rules keep its state.
