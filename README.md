# compaction
This Stet package shortens a log of your own operations. You say when two of them cancel, combine into
one or can trade places. It brings related ones together and merges them, never across a position where
a reader has paused, and tells you what became of each original.

Add it to your project with `stet add DIR you/compaction`, where DIR is this folder. Each example here
is a whole program. Put it in src/main.stet, and `stet run` prints what its comments say.

```stet
import you/compaction { Rules, compact }

data Add { counter: Text, amount: Int }

fn cancels(earlier: Add, later: Add) -> Bool {
  earlier.counter == later.counter and earlier.amount.checked_add(later.amount) == 0
}

fn combine(earlier: Add, later: Add) -> Add? {
  if earlier.counter != later.counter { return none }
  Add { ..later, amount: try earlier.amount.checked_add(later.amount) }
}

fn commutes(earlier: Add, later: Add) -> Bool { earlier.counter != later.counter }

fn main() {
  log: List<Add> = [
    Add { counter: "likes", amount: 1 },
    Add { counter: "views", amount: 5 },
    Add { counter: "likes", amount: -1 },
    Add { counter: "views", amount: 2 },
    Add { counter: "views", amount: 3 },  // A reader has paused just before this one.
  ]

  compacted = compact(log, [4], Rules { cancels, combine, commutes })
  Console.print("{compacted.log.map(add => add.amount)}")  // [7, 3]
  Console.print("{compacted.replaces} {compacted.canceled}")  // [[1, 3], [4]] [[0, 2]]
  Console.print("the reader resumes at {compacted.positions[4]}")  // the reader resumes at 1
}
```
demo/main.stet is a larger example, in which one operation absorbs another.

## When to give keys, and when a reach
A short log needs neither. By default each operation is tried with all those before it, back to the
last protected position, which is slow once tens of thousands survive.
- **Give keys** if your log edits many separate things, such as rows or accounts. You say which ones
  each operation touches, and the entries that have nothing to do with a pair then cost no time. A
  random log of 100,000 operations takes 0.2 s with keys, and 70 s without. See "Keys".
- **Give a reach** if many operations that survive touch the same things, or if you don't trust the
  log. A reach is how many places apart a pair may be, as in `compact(log, [], rules, reach: 100)`.
  Pairs that stay further apart aren't merged. Without keys, it makes the time linear in the log's size.
- You can give both, but the time is then not always linear. See "When a reach bounds the time".

## Your rules
Each rule is given two operations in their order in the log, and speaks of running one right after the
other. It's *truthful* if what it says is so in every state. The package can't check that, so test it,
as tests/registers.tests does. Answering false or none is always safe.

| Rule | Says that the two |
|-|-|
| `cancels` | together change nothing |
| `combine` | do the same as the one that it returns. If one absorbs the other, return that one |
| `commutes` | do the same in the opposite order |

A pair is only tried in its order, and nothing moves except the two that merge. So the result needn't
be the shortest log. If a rule panics, so does the call that asked it. A rule that needs more to go on
can be partly applied, as in `commutes: commutes(schema, _, _)`.

## The result
`compact(log, protected, rules)` takes the positions to protect in any order. A position is the number
of operations that a reader has replayed. One that's outside the log fails with `PositionOutOfRange`.
Originals are named by their index in the log that you gave.

| Field | Holds |
|-|-|
| `log` | The shorter log |
| `positions` | The new place of each protected position, and of the start and the end |
| `replaces` | For each entry of `log`, the originals that it replaces |
| `canceled` | Groups of originals that together came to nothing. The order of the groups isn't promised |
| `fates` | For each original, `:kept(at)`, `:combined(at)` or `:canceled`, where `at` indexes `log` |

## Keys
```stet
import you/compaction { Keys, Rules, compact_with_keys }

type Op = deposit(Text, Int) | pay(Text, Text) | audit

fn keys(op: Op) -> Keys<Text> {
  match op {
    :deposit(account, _) => :only([account])
    :pay(from, to) => :only([from, to])
    :audit => :everything
  }
}

// These are only asked about related operations, so two deposits are always to the same account.
fn cancels(earlier: Op, later: Op) -> Bool {
  earlier is :deposit(_, m) and later is :deposit(_, n) and m.checked_add(n) == 0
}

fn combine(earlier: Op, later: Op) -> Op? {
  (:deposit(account, m), :deposit(_, n)) = (earlier, later) else return none
  :deposit(account, try m.checked_add(n))
}

fn commutes(_earlier: Op, _later: Op) -> Bool { false }

fn main() {
  log: List<Op> = [
    :deposit("ann", 1),
    :pay("bob", "cy"),
    :deposit("ann", 2),
    :audit,
    :deposit("ann", 4),
  ]

  compacted = compact_with_keys(log, [], Rules { cancels, combine, commutes }, keys)
  Console.print("{compacted.log[0]}")  // deposit("ann", 3)
  Console.print("{compacted.replaces}")  // [[0, 2], [1], [3], [4]]
}
```

- The key function gives the keys that an operation reads or writes, or `:everything`. A key can be
  text, a number or a record of those. The list may be empty, and its order and repeats mean nothing.
  A combined operation has the keys that the function gives for it, whatever its parts had.
- Two operations are *related* if they share a key, or if either touches everything. So two that have
  no keys aren't related. Your three rules decide for related operations.
- Unrelated operations can trade places and don't merge. So keys are *truthful* if unrelated operations
  do the same in either order, in every state.
- For a reach, a pair's distance is one plus the entries now between them that are related to either.
- Wherever this page speaks of calling a rule, the key function counts as one.

## Working in steps, while readers pause
A `Compactor` takes the arguments of `compact`, and a `KeyedCompactor` takes those of
`compact_with_keys`. Both work in steps, and a step calls each rule at most once. You can stop after
any step, and get a log that's correct but may be longer. If a reader pauses meanwhile, `protect` adds
its position, which counts operations of the original log.

```stet
import you/compaction { Compactor, PositionCrossed, Rules }

// Each operation adds a number to one counter.
fn cancels(earlier: Int, later: Int) -> Bool { earlier.checked_add(later) == 0 }
fn combine(earlier: Int, later: Int) -> Int? { earlier.checked_add(later) }
fn commutes(_earlier: Int, _later: Int) -> Bool { true }

fn main() {
  rules = Rules { cancels, combine, commutes }
  var compactor = Compactor.new(List.filled(1000, 1), [], rules, reach: 100)
  compactor.advance(100)

  for paused in [900, 3] {
    compactor.protect(paused) catch PositionCrossed(_) {
      Console.print("too late for {paused}")  // too late for 3
    }
  }

  deadline = Clock.monotonic() + 10s
  while not compactor.is_done() and Clock.monotonic() < deadline { compactor.advance(10_000) }
  compacted = compactor.into_result()
  Console.print("{compacted.log} {compacted.positions[900]}")  // [900, 100] 1
}
```

- You can call `protect` before the first step, between any two or after the last. It undoes no merge.
- **It's often too late for a reader that's behind the work.** Once an entry or a canceled group has
  originals on both sides of a position, no place in the shorter log has its state, and `protect` fails
  with `PositionCrossed`. In a log that merges well, that can be every position but the start and the
  end. So keep the original log for such a reader, until it gets to a position that's protected, or can
  be. The end always is.
- `new`, `protect` and `into_result` may each go over the whole log. With a million operations,
  `protect` takes under 0.1 s. With keys it can take 0.3 s, and 0.6 s has been seen. bench/pausing.stet
  times a hundred pauses.
- An occasional step goes over as many entries as lie between two protected positions. A reach prevents
  that without keys, but not with them.
- With keys, the work may have gone past a new position and still have to come back to something before
  it. The entries between the position and where it had got are then searched again. That's common with
  a reach, or if an operation with many related ones has merged.

## Times
The benchmarks' rules are cheap, and their keys are numbers. These times are from bench/main.stet,
which gives no keys. A million operations take about 170 MB, or 390 MB if every position is protected.

| Log | Reach | Time |
|-|-|-|
| 1,000,000 operations on 100 keys | any | 4 s |
| 1,000,000 that never merge | 100 | 1 s |
| 30,000 that never merge | any | 6 s |
| 60,000 whose second half undoes the first | any | 7 s |
| 100,000 in which each merge clears the way for one more | 100 | 0.6 s |
| 10,000 of those | any | 3 s |
| 2,000 of those, with half the log between each pair | any | 13 s |

These are from bench/keyed.stet. Memory is the whole program's peak. In a random log, one operation in
ten is a copy between two keys.

| Log | Reach | Time | Memory |
|-|-|-|-|
| 100,000 at random on 10,000 keys | any | 0.2 s | 20 MB |
| The same, without giving the keys | any | 70 s | 20 MB |
| 1,000,000 at random on 100,000 keys | any | 2.5 s | 200 MB |
| 2,000,000 on 200,000 keys | any | 5 s | 340 MB |
| 1,000,000 on 100,000 keys, with ten snapshots | any | 4.5 s | 350 MB |
| 2,000,000 on 200,000 keys, with ten snapshots | any | 9 s | 610 MB |
| 1,000,000, with every position protected | any | 0.7 s | 340 MB |
| 1,000,000 in which each merge clears the way for one more | any | 1 s | 420 MB |
| 1,000,000 on one key, which never merge | 100 | 7 s | 430 MB |
| 10,000 of those | any | 7 s | 15 MB |

These are from bench/journal.stet, which also gives keys.

| Log | Reach | Time |
|-|-|-|
| A clear that absorbs later deletes, and then 1,000,000 operations on 100,000 keys | any | 2.5 s |
| 200,000 sorts with a note after each, and then a clear that absorbs the sorts | 8 | 0.6 s |
| 1,000,000, of which a quarter read one key and merge in a random order | 8 | 2.5 s |
| 200,000 sets, and a truncate that a snapshot keeps from half of them | any | 0.2 s |

### When a reach bounds the time
Without keys, a reach always makes the time linear in the log's size. With keys, and a reach that's
much smaller than the log, twice the log takes about twice as long if both of these hold:
- Each operation lists only a few keys, or touches everything. That goes for combined ones too.
- Only a few merges have an operation that touches everything, as one of the pair or as what they
  become. Each that does may cost a pass over the log.

Any number of operations may share a key, or touch everything and never merge. Most logs in which
many such operations do merge are quick too, but some aren't. So if you don't trust a log and can't be
sure of both points, give it a reach and no keys, or compact it in steps with a deadline.

### Which logs stay slow
With no reach, these logs are slow:
- Without keys, the time is quadratic if many operations survive for a while, even if none can trade
  places. It can be cubic or more if each merge clears the way for the next, and the pairs are far apart.
- With keys, it's quadratic if many operations on one key survive for a while, even if they only read
  it. Each pair then costs about ten times as much as it does without keys. It can be cubic if most of
  the log is related, and what blocks it keeps merging.
- With keys, it's also quadratic if many operations touch everything, even if none survives. A thousand
  snapshots among 100,000 operations take 6 s. Ten thousand pairs that cancel, among a million
  operations, take 20 s.

With keys, these can take quadratic time or more, even with a reach:
- An operation lists thousands of keys, since each step of its search goes over them all, and so does
  each of its merges. One with 10,000 keys that are all in use takes 2 s. So does one with 2,000 keys
  that absorbs a later operation on each.
- Operations that touch everything merge in a long chain, where each merge frees a few pairs among
  many and those free the next. 60,000 operations of that kind take 4 s with a reach of 8, and twice
  as many take 20 s.
- The reach is itself large. Measuring a pair's distance and finding what a merge brings closer both
  take time in proportion to it, so it can be far slower than none. A clear that absorbs 20,000 sets
  with notes between them takes 5 s with a reach of 20,000, and 0.03 s with none.

## What's proved
These hold for any rules, with keys and without, except where a line says otherwise. They hold at once
or in steps, wherever you stop, and whenever you add positions by `protect`. The claims are in
compaction.stet, with_keys.stet and proved.stet, in the words that meaning.stet defines.
- If the rules and any keys are truthful, replaying to a protected position or to the end gives the same
  state as before, and a reader that resumes from its new position ends in the same state.
- Operations only trade places, cancel or combine when the rules say that they can. **With keys,** that
  goes for related ones. Unrelated ones never merge, and the three rules are never asked about them, so
  the rules only have to be truthful about related ones.
- The log never grows. Every original is listed exactly once, in `replaces` or in `canceled`, and its
  fate agrees. One that's kept is unchanged, and those that are kept stay in their order.
- Each entry and each canceled group lists, in ascending order, the very originals that went into it.
- No original crosses a protected position. An entry is on the same side of it as all the originals
  that it replaces, and no canceled group has originals on both sides.
- `positions` lists the start, the end and each position that you gave or added, and no others.
- Compacting at once, and `new`, fail exactly when a protected position is outside the log.
- `protect` is refused exactly when the position is outside the log, or when operations from both sides
  of it have already merged. **With keys,** other merges may have been made by then, so a position may
  be refused with keys and accepted without them, or the other way around.
- If `protect` is refused, or the position was protected already, the compactor is exactly as it was.
  It always ends, and never changes what `is_done` says.
- Compacting at once, and `advance`, end if your rules do. `advance(n)` takes n steps, or fewer if it
  finishes.
- **Only without keys:** once the work is done, no two operations could still move toward each other and
  merge, unless they're out of reach or have a protected position between them. With no reach, none are
  out of it. With keys, the proofs alone don't promise that a log gets any shorter.
- **Only without keys:** no index or sum of the package's can panic. One count of protected positions is
  left out of that proof, and is checked as it runs.

A claim can only follow the calls of a function that it can name. So proofs/counting.stet proves these
for one set of sample rules and keys, which can give any answers:
- `advance(n)` calls each rule at most n times.
- `new`, `protect`, `is_done` and `into_result` call no rules.
- Where a claim above speaks of what a rule says, that's what the rule really answers.
- **With keys,** "related" in the claims means what it does under "Keys", and no unrelated pair gets to
  a rule by a way that the claims above don't watch.

### Where the proofs stop
- They take it on trust that your rules and keys are truthful, and say nothing of a call that panics.
- They don't say which of the allowed merges are made, or that a pair out of reach is left alone.
- They don't limit time or memory, for the whole work or for one step.
- They're checked for operations that are plain numbers, for the demo's and the benchmarks', and for
  keys that are numbers. Other operations behave the same, since the code can only move one and show it
  to the rules.
- Your release doesn't prove them again, unless a claim of your own relies on them or you say
  `must not panic`. Then they're proved for your types, which may not go through if a rule recurses,
  or has a loop that isn't known to end.

## What's only tested
- A step merges at most one pair, which is within reach, and meets where NOTES.md says. Each step is
  compared with a slow model, under random rules and keys.
- **With keys,** a finished run leaves no pair within reach that could meet and merge, even if positions
  were added on the way. That's compared with the slow model too.
- **With keys,** the package's own code doesn't panic. It would if it used an entry that had left the log.
- The size of the installments doesn't change the result.
- A failure names the position that was refused, and a rule's panic reaches the caller.
- `protect` leaves the log and the record as they stand. It doesn't set the searches back, though **with
  keys** that's only tested where nothing merges. Its time is tested by a limit on a hundred pauses in a
  million operations.
- **Without keys,** a time limit on a million operations, in eight shapes, tests that a reach of 8 keeps
  the time linear. A log with nothing to merge takes at most a step for each operation and three for
  each pair within reach, under random rules. Chains of merges whose pairs are close together take at
  most ten a pair.
- **With keys,** the tests limit the time for the benchmarks' long logs. For logs and rules that are
  drawn at random, they limit the steps if nothing merges or few operations touch everything, and see
  how the time grows with a reach of 8.
- A program with no claims of its own can be released, for many types of operation and of key.
- An importer can prove claims about operations that hold floats, Maps and recursive types, and that its
  own simple rules and text keys keep its state. The scripts in slow/ try claims that involve `protect`,
  and operations that are bare text, lists and tuples.

To check the package, run `stet prove --thorough` and then `stet test --thorough --scripts` in this
folder. They leave out the scripts in slow/, so run those with `sh`.
