# compaction
A Stet package that shortens a log of your own operations. You say when two of them cancel, combine
into one or can trade places. It brings related ones together and merges them, never across a
position where a reader has paused, and tells you what became of each original.

Add it with `stet add DIR you/compaction`, where DIR is this folder.

```stet
import you/compaction { Rules, compact }

data Add { counter: Text, amount: Int }

fn cancels(earlier: Add, later: Add) -> Bool {
  earlier.counter == later.counter and earlier.amount.checked_add(later.amount) == 0
}

fn combine(earlier: Add, later: Add) -> Add? {
  if earlier.counter != later.counter { return none }
  Add { ..later, amount: try earlier.amount.checked_add(later.amount) }
}

fn commutes(earlier: Add, later: Add) -> Bool { earlier.counter != later.counter }

fn main() {
  log: List<Add> = [
    Add { counter: "likes", amount: 1 },
    Add { counter: "views", amount: 5 },
    Add { counter: "likes", amount: -1 },
    Add { counter: "views", amount: 2 },
    Add { counter: "views", amount: 3 },  // A reader has paused just before this one.
  ]

  compacted = compact(log, [4], Rules { cancels, combine, commutes })
  Console.print("{compacted.log.map(add => add.amount)}")  // [7, 3]
  Console.print("{compacted.replaces} {compacted.canceled}")  // [[1, 3], [4]] [[0, 2]]
  Console.print("{compacted.positions[4]}")  // 1, which is where that reader resumes
}
```
demo/main.stet is a larger example, in which one operation absorbs another.

## Your rules
Each is given two operations in their order in the log, and speaks of running one right after the
other. It's *truthful* if what it says is so in every state. The package can't check that, so test it,
as tests/registers.tests does. Answering false or none is always safe.

| Rule | Says that the two |
|-|-|
| `cancels` | together change nothing |
| `combine` | do the same as the one that it returns. If one absorbs the other, return that one |
| `commutes` | do the same in the opposite order |

A rule that needs more to go on can be partly applied, as in `commutes: commutes(schema, _, _)`.

## The result
`compact(log, protected, rules)` takes the positions to protect in any order. A position is the number
of operations that a reader has replayed. One that's outside the log fails with `PositionOutOfRange`.
Originals are named by their index in the log that you gave.

| Field | Holds |
|-|-|
| `log` | The shorter log |
| `positions` | The new place of each protected position, and of the start and the end |
| `replaces` | For each entry of `log`, the originals that it replaces |
| `canceled` | Groups of originals that together came to nothing. The order of the groups isn't promised |
| `fates` | For each original, `:kept(at)`, `:combined(at)` or `:canceled`, where `at` indexes `log` |

## Bounding the work
By default, an operation is tried with all those before it, back to the last protected position. That
takes quadratic time if many survive for a while, even if none can trade places. It can take cubic
time or more if each merge clears the way for the next, and the pairs are far apart. So for a long
log, or one that you don't trust, pass a `reach`, which is how many places apart a pair may be. Pairs
that stay further apart aren't merged. Without keys, time is then linear in the log's size. With keys
it isn't always: see "When a reach bounds the time with keys".

A `Compactor` takes the same arguments, and works in steps. A step calls each rule at most once. You
can stop after any step, and get a log that's correct but may be longer.
```stet
var compactor = Compactor.new(log, [4], Rules { cancels, combine, commutes }, reach: 100)
deadline = Clock.monotonic() + 50ms
while not compactor.is_done() and Clock.monotonic() < deadline { compactor.advance(10_000) }
compacted = compactor.into_result()
```
`new` and `into_result` call no rules, but do go over the whole log. With no `reach`, an occasional
step moves as many entries as lie between two protected positions.

### If a reader pauses meanwhile
`protect` adds one more position, which counts operations of the original log. Call it before the
first step, between any two or after the last. It calls no rules, and finished work stays finished.
With the rules of the first example:
```stet
import you/compaction { Compactor, PositionCrossed, Rules }

fn main() {
  log = List.filled(1000, Add { counter: "likes", amount: 1 })
  var compactor = Compactor.new(log, [], Rules { cancels, combine, commutes })
  compactor.advance(100)

  for paused in [900, 3] {
    compactor.protect(paused) catch PositionCrossed(_) {
      Console.print("too late for {paused}")  // too late for 3
    }
  }

  while not compactor.is_done() { compactor.advance(10_000) }
  compacted = compactor.into_result()
  Console.print("{compacted.log.map(add => add.amount)}")  // [900, 100]
  Console.print("{compacted.positions[900]}")  // 1
}
```
- **It can be too late.** Once operations from both sides of a position have merged, no place in the
  shorter log has its state, and `protect` fails with `PositionCrossed`. That reader has to stay on the
  original log until it gets to a position that's protected, or can be. The end always is.
- A position outside the log fails with `PositionOutOfRange`.
- Nothing changes if it fails, or if the position is the start, the end or already protected.
- It may go over the whole log. With a million operations that takes under 0.1 s. With keys it can
  take 0.3 s, and 0.6 s has been seen. bench/pausing.stet times a hundred pauses.

### Times
These times are from bench/main.stet, whose rules are cheap. A million operations take about 170 MB,
or 390 MB if every position is protected.

| Log | Reach | Time |
|-|-|-|
| 1,000,000 operations on 100 keys | any | 4 s |
| 1,000,000 that never merge | 100 | 1 s |
| 30,000 that never merge | any | 6 s |
| 60,000 whose second half undoes the first | any | 7 s |
| 100,000 in which each merge clears the way for one more | 100 | 0.6 s |
| 10,000 of those | any | 3 s |
| 2,000 of those, with half the log between each pair | any | 13 s |

## Keys
If your log edits many separate things, such as rows or accounts, also say which ones each operation
touches. The entries that have nothing to do with a pair then cost no time.

```stet
import you/compaction { Keys, Rules, compact_with_keys }

type Op = deposit(Text, Int) | pay(Text, Text) | audit

fn keys(op: Op) -> Keys<Text> {
  match op {
    :deposit(account, _) => :only([account])
    :pay(from, to) => :only([from, to])
    :audit => :everything
  }
}

// These are only asked about related operations, so two deposits are always to the same account.
fn cancels(earlier: Op, later: Op) -> Bool {
  earlier is :deposit(_, m) and later is :deposit(_, n) and m.checked_add(n) == 0
}

fn combine(earlier: Op, later: Op) -> Op? {
  (:deposit(account, m), :deposit(_, n)) = (earlier, later) else return none
  :deposit(account, try m.checked_add(n))
}

fn commutes(_earlier: Op, _later: Op) -> Bool { false }

fn main() {
  log: List<Op> = [
    :deposit("ann", 1),
    :pay("bob", "cy"),
    :deposit("ann", 2),
    :audit,
    :deposit("ann", 4),
  ]

  compacted = compact_with_keys(log, [], Rules { cancels, combine, commutes }, keys)
  Console.print("{compacted.log[0]}")  // deposit("ann", 3)
  Console.print("{compacted.replaces}")  // [[0, 2], [1], [3], [4]]
}
```

- The key function gives the keys that an operation reads or writes, or `:everything`. A key can be
  text, a number or a record of those. The list may be empty, and its order and repeats mean nothing.
- Two operations are *related* if they share a key, or if either touches everything. Your three rules
  decide for those. Unrelated ones can trade places and don't merge, so keys are *truthful* if
  unrelated operations do the same in either order, in every state.
- A combined operation has the keys that your function gives for it.
- For a `reach`, a pair's distance is one plus the entries between them that are related to either.
- `KeyedCompactor.new(log, protected, rules, keys, reach)` works in steps, as a `Compactor` does, and
  the key function counts as a rule. Even with a `reach`, an occasional step goes over as many entries
  as lie between two protected positions.
- It has `protect` too. No merge is ever undone. But if the work has gone past the position and still
  has to come back to something before it, then the entries between there and where it had got are
  searched again. That's common with a `reach`, or if an operation with many related ones has merged.

These are from bench/keyed.stet, whose rules are cheap and whose keys are numbers. Memory is the whole
program's peak. In a random log, one operation in ten is a copy between two keys.

| Log | Reach | Time | Memory |
|-|-|-|-|
| 100,000 at random on 10,000 keys | any | 0.2 s | 20 MB |
| The same, without giving the keys | any | 70 s | 20 MB |
| 1,000,000 at random on 100,000 keys | any | 2.5 s | 200 MB |
| 2,000,000 on 200,000 keys | any | 5 s | 340 MB |
| 1,000,000 on 100,000 keys, with ten snapshots | any | 4.5 s | 350 MB |
| 2,000,000 on 200,000 keys, with ten snapshots | any | 9 s | 610 MB |
| 1,000,000, with every position protected | any | 0.7 s | 340 MB |
| 1,000,000 in which each merge clears the way for one more | any | 1 s | 420 MB |
| 1,000,000 on one key, which never merge | 100 | 7 s | 430 MB |
| 10,000 of those | any | 7 s | 15 MB |

These are from bench/journal.stet.

| Log | Reach | Time |
|-|-|-|
| A clear that absorbs later deletes, and then 1,000,000 operations on 100,000 keys | any | 2.5 s |
| 200,000 sorts with a note after each, and then a clear that absorbs the sorts | 8 | 0.6 s |
| 1,000,000, of which a quarter read one key and merge in a random order | 8 | 2.5 s |
| 200,000 sets, and a truncate that a snapshot keeps from half of them | any | 0.2 s |

### When a reach bounds the time with keys
For a `reach` that's much smaller than the log, twice the log takes about twice as long if both of
these hold:
- Each operation lists only a few keys, or touches everything. That goes for combined ones too.
- Only a few merges have an operation that touches everything, as one of the pair or as what they
  become. Each that does may cost a pass over the log.

Any number of operations may share a key, or touch everything and never merge. Most logs in which
many such operations do merge are quick too, but some aren't. So if you don't trust a log and can't be
sure of both points, give it a reach and no keys, or compact it in steps with a deadline.

### Which logs are still slow with keys
An operation is tried with every related one within reach, so with no `reach` these take quadratic time:
- Many operations on one key survive for a while, even if they only read it. Each pair then costs
  about ten times as much as it does without keys.
- Many operations touch everything, even if none survives. A thousand snapshots among 100,000
  operations take 6 s. Ten thousand pairs that cancel, among a million operations, take 20 s.

When an entry merges, those that it kept from a partner search again. So if most of a log is related,
and what blocks it keeps merging, the time can be cubic with no `reach`.

These can take quadratic time or more, even with a `reach`:
- An operation lists thousands of keys, since each step of its search goes over them all, and so does
  each of its merges. One with 10,000 keys that are all in use takes 2 s. So does one with 2,000 keys
  that absorbs a later operation on each.
- Operations that touch everything merge in a long chain, where each merge frees a few pairs among
  many and those free the next. 60,000 operations of that kind take 4 s with a reach of 8, and twice
  as many take 20 s.
- The reach is itself large. Measuring a pair's distance and finding what a merge brings closer both
  take time in proportion to it, so it can be far slower than none. A clear that absorbs 20,000 sets
  with notes between them takes 5 s with a reach of 20,000, and 0.03 s with none.

## What's proved without keys
These hold for any rules, for `compact` and for a `Compactor` that's stopped anywhere. The claims are
in compaction.stet and proved.stet, in the words that meaning.stet defines.
- If the rules are truthful, replaying to a protected position or to the end gives the same state as
  before, and a reader that resumes from its new position ends in the same state.
- Operations only trade places, cancel or combine when the rules say that they can.
- Each entry and each canceled group lists, in ascending order, the very originals that went into it.
- No original crosses a protected position. An entry is on the same side of it as all the originals
  that it replaces, and no canceled group has originals on both sides.
- The log never grows.
- Every original is listed exactly once, in `replaces` or in `canceled`, and its fate agrees. One
  that's kept is unchanged, and those that are kept stay in their order.
- Once the work is done, no two operations could still move toward each other and merge, unless
  they're out of reach or have a protected position between them. With no `reach`, none are out of it.
  A shorter log may still exist, since a pair is only tried in its order, and nothing else moves.
- `compact` and `advance` end if your rules do. `advance(n)` takes n steps, or fewer if it finishes.
- `compact` and `new` fail exactly when a protected position is outside the log.
- Without keys, no index or sum of the package's can panic. One count of protected positions is left
  out of that proof, and is checked as it runs.

All of that still holds if you add positions by `protect`, at any time and in any order. Also:
- `protect` is refused exactly when the position is outside the log, or when operations from both
  sides of it have already merged.
- If it's refused, or the position was protected already, the compactor is exactly as it was.
- It always ends, and never changes what `is_done` says.
- `positions` lists the start, the end and each position that you gave or added, and no others.

### Where the proofs stop
These limits apply with keys too.
- The proofs take it on trust that your rules are truthful, and say nothing of a call that panics.
- They don't say which of the allowed merges are made, or that a pair out of reach is left alone.
- They don't limit time or memory, for the whole work or for one step. Some slow logs are named above.
- They're checked for operations that are plain numbers, and for the demo's and the benchmarks'. Other
  types behave the same, since the code can only move an operation and show it to the rules.
- Your release doesn't prove them again, unless a claim of your own relies on them or you say
  `must not panic`. Then they're proved for your types, which may not go through if a rule recurses,
  or has a loop that isn't known to end.

A claim can only follow the calls of a function that it can name. So proofs/counting.stet proves these
for one set of sample rules, which can give any answers:
- `advance(n)` calls each rule at most n times.
- `new`, `protect`, `is_done` and `into_result` call no rules.
- Where a claim above speaks of what a rule says, that's what the rule really answers.

### Only tested
- A step merges at most one pair, which is within reach, and meets where NOTES.md says. Each step is
  compared with a slow model, under random rules.
- The size of the installments doesn't change the result.
- A failure names the position that was refused, and a rule's panic reaches the caller.
- `protect` leaves the log and the record as they stand, and doesn't set the searches back. Its time
  is only tested by a limit on a hundred pauses in a million operations.
- Time is linear for a given reach. The test is a time limit on a million operations, in eight shapes,
  with a reach of 8.
- A log with nothing to merge takes at most a step for each operation and three for each pair within
  reach, under random rules. Chains of merges whose pairs are close together take at most ten a pair.
- An importer can prove a claim about operations that hold floats, Maps and recursive types, and
  that its own simple rules keep its state. slow/pausing_importers.sh tries claims that involve
  `protect`, with keys and without, and slow/text_importers.sh tries bare text, lists and tuples.
- A program with no claims of its own can be released. test/releases.sh tries many types of
  operation and of key.

## What's proved with keys
These hold for any rules and any key function, for `compact_with_keys` and for a `KeyedCompactor`
that's stopped anywhere. The claims are in with_keys.stet and proved.stet, and are checked for keys
that are numbers.
- The three rules are never asked about unrelated operations.
- Related operations only trade places, cancel or combine if the rules say so, and unrelated ones
  never merge.
- Each entry and each canceled group lists the very originals that went into it.
- If the rules and keys are truthful, a reader at a protected position or at the end sees the same
  state as before. The rules only have to be truthful about related operations.
- The log never grows, and no original crosses a protected position.
- Every original is listed exactly once, and its fate agrees. One that's kept is unchanged, and those
  that are kept stay in their order.
- `compact_with_keys` and `advance` end if your functions do. `advance(n)` takes n steps, or fewer if
  it finishes.
- `compact_with_keys` and `new` fail exactly when a protected position is outside the log.

All of that still holds if you add positions by `protect`, and so do the four points about `protect`
above. But keys change which merges have been made by a given step, so a position may be refused with
keys and accepted without them, or the other way around.

For one set of sample rules and keys, proofs/counting.stet also proves these:
- `advance(n)` calls each rule, and the key function, at most n times.
- `new`, `protect`, `is_done` and `into_result` call none of them.
- "Related" in the claims means what it does under "Keys", and no unrelated pair gets to a rule by a
  way that the claims above don't watch.

### Only tested with keys
- A finished run leaves no pair within reach that could meet and merge. So the proofs alone don't
  promise that a log gets any shorter.
- A step merges at most one pair, which is within reach, and meets where NOTES.md says. This and the
  line above are compared with a slow model, under random rules and keys.
- The size of the installments doesn't change the result.
- A failure names the position that was refused, and the key function's panic reaches the caller.
- `protect` leaves the log and the record as they stand, and no merge is missed because of it. Where
  nothing merges, it doesn't set the searches back. Its time is tested as it is without keys.
- The package's own code doesn't panic. It would if it used an entry that had left the log.
- The time that it takes, and when a reach bounds it. The tests limit the time for the benchmarks'
  long logs. For logs and rules that are drawn at random, they limit the steps if nothing merges or
  few operations touch everything, and see how the time grows with a reach of 8.
- An importer can prove that its own simple rules and text keys keep its state.
