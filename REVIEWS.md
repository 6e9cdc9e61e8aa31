# Reviews

## 2027-01-07, at d264d29
I found no wrong answer, lost operation or panic. I found three kinds of log that take minutes with
keys where seconds would do. README.md's "Which logs are still slow" names none of them.

### What I tried
All of it was through callers that aren't committed.
- 14 million random logs of up to 75 operations, with random rules, keys and reach, half of them with
  `protect` between steps. The slow model found no missed merge and no wrong record.
- The README's examples, from a project that adds the package.
- An empty log, repeated and extreme positions, an optional as the operation, and empty and repeated
  text keys.
- Most of the benchmarks' shapes with several reaches, and logs of my own with one rule, operation or
  argument changed at a time.

### Bugs
Each calls `compact_with_keys` with no protected position, and no reach unless it gives one. `set k`
and `delete k` touch the key k, and `note` touches no key. `clear`, `truncate` and `snapshot` touch
everything. A set or a delete absorbs an earlier one of its key, and a clear absorbs any earlier set or
delete. Nothing else merges or trades places, except as a bug says. All these rules are truthful, and
each result replayed to the right state.

1. **One `clear` at the start of a log makes the time quadratic, if it absorbs later operations.**
   - Input: add the rule that `clear, delete k` combine into `clear`. The log is one `clear`, and then
     1,000,000 operations at random on 100,000 keys. One in ten is a delete, and the rest are sets.
   - Right: a few seconds. The README gives 2.5 s for a log of this size, and 4.5 s with ten snapshots.
     Only one operation here touches everything, and at most one survives on each key.
   - Seen: **174 s**. It takes 1.6 s without the `clear`, or without the added rule. 100,000 operations
     on 10,000 keys take 1.1 s, and twice that takes 4.6 s.
   - With no random numbers: `clear`, sets of 100,000 keys, and deletes of them in the same order take
     63 s, or 0.1 s without the `clear`.

2. **One operation that can't get to those it would absorb makes the time quadratic.**
   - Input: `truncate` empties table A. It absorbs an earlier set in A, and trades places with an
     earlier set in B. The log is sets of 100,000 keys in A, a `snapshot`, sets of 100,000 keys in B,
     and a `truncate`.
   - Right: all 200,002 are kept, in about a second. Nothing merges, no two sets share a key, and only
     two operations touch everything, so there are about 400,000 related pairs.
   - Seen: that answer, after **110 s**. It takes 0.16 s without the snapshot, or 0.14 s with a reach
     of 100. With 10,000 keys in each table it takes 0.9 s.

3. **A generous reach can be a thousand times slower than none.**
   - Input: `set k, note` for each of 100,000 keys, and then one `clear`, with a reach of 100,000.
   - Right: about as long as with no reach, which takes 0.13 s and merges twice as many. The README
     offers a reach as the way to bound the work.
   - Seen: **126 s**.
   - With a smaller reach: 100 rounds of `set k, note` for 5,000 keys and then a `clear` take 56 s with
     a reach of 10,000, and 4.5 s with none. Both leave 500,100 entries.

### For the owner to decide
- **Most readers that are behind the work can't pause.** This is the open question in NOTES.md, and
  it's the usual case on a log that merges well. I took 10,000 adds at random on 1,000 counters, with
  keys. After 20,000 steps, `protect` refused every position from 1 to 3,550. Once the work was done, it
  refused all but the start and the end. So the user still has to keep the original for those readers,
  though the ticket lets them ask at any time, and wanted to do away with the spare copy.
- **Operations that touch everything are slow even if none survives.** The README only warns of those
  that do. 1,000,000 sets on 100,000 keys take 15 s if every hundredth is followed by two such
  operations that cancel each other, against about 1.6 s for a log like it with none.
- **With keys, `protect` can take longer than the README's 0.2 s** on a million operations. I saw 0.4
  to 0.6 s for a position far into the log, part of the way through the work. In one such case `new`
  and `into_result` together took half as long as it did.

## 2027-01-07, a second review, at b6865e0
I found no wrong answer, lost operation or panic. I found that some ordinary programs can't be released
if they use the package, and three more kinds of log that take minutes with keys. The code hasn't
changed since the review above, so its bugs and questions are still open.

### What I tried
All of it was through callers that aren't committed.
- `stet release` of twenty programs that add the package, with various types of operation and key.
  The README's examples, the demo, and rules that recurse or loop are all released.
- Operations that are empty, Bools, NaN, trees or can't be copied. Keys that are tuples or lists.
  A rule that calls `compact`, a rule that holds a million numbers, and several tasks at once.
- Over 50,000 random sets of rules on patterned logs, each at two or three sizes, to see how the time
  grows. Without keys, the steps grew linearly for every log with a reach of 8.
- Nine benchmarks before and after the pausing ticket. The times and the sizes of the logs agree.
- A reader that pauses after every installment of a million operations, with keys. It adds little time.

### Bugs
1. **A program can't be released if its operations are `Text` or lists.**
   - Input: run `stet release` on this, in a new project that adds the package.
     ```stet
     import you/compaction { Rules, compact }

     fn no(_earlier: Text, _later: Text) -> Bool { false }
     fn combine(earlier: Text, later: Text) -> Text? { earlier + later }

     fn main() {
       log: List<Text> = ["a", "b"]
       Console.print("{compact(log, [], Rules { cancels: no, combine, commutes: no }).log}")
     }
     ```
   - Right: a release. The spec lets the user bring the type of operation. The README says that other
     types behave the same, and only warns of proofs if a claim of your own relies on the package's.
     This program has no claim.
   - Seen: **`release: FAILED: 3 claims aren't proved`**, at lines 124, 127 and 372 of the package's
     compaction.stet. `compact_with_keys` fails too, at compaction.stet:372 and with_keys.stet:72 and 78.
   - `List<u8>`, a list of records and the tuple `(Text, Int)` fail in the same way. A record that
     holds the text is released. The package failed like this before the pausing ticket too.
   - `stet run` and `stet prove --thorough` both pass, so the user only finds out when it's time to
     ship. The scripts that test importers use only those two commands.

The rest call `compact_with_keys` with no protected position. Nothing merges or trades places except as
a bug says. The rules are truthful, and each result replayed to the right state.

2. **One operation with many keys takes cubic time, if it absorbs later ones.**
   - Input: `insert` writes 2,000 rows, and touches their keys. `insert, set k` combine into an insert
     with the new value. `tag k` touches the key k, and trades places with a later `set k`. The log is
     the insert, and then `tag k, set k` for each row, with no reach.
   - Right: a second or two. There are just 4,001 operations, and `compact` takes 0.16 s with the same
     rules. The README calls many keys quadratic, and gives 2 s for 10,000 of them. Its cubic case
     needs something that blocks a pair, and nothing does here.
   - Seen: **76 s**. It takes 8 s with 1,000 rows, and 0.4 s with 2,000 and no tags.

3. **Even with a reach of 8, absorbing operations that touch everything takes quadratic time.**
   - Input: `sort` and `clear` touch everything, and `note` touches no key. A clear absorbs an earlier
     sort, and trades places with an earlier note. The log is 200,000 times `sort, note`, and then one
     `clear`, with a reach of 8.
   - Right: about a second. The README says that a reach makes the time linear, and lists its quadratic
     logs with keys as those "with no `reach`". With the same reach, `compact` takes 0.2 s.
   - Seen: **201 s**, or 0.35 s without the clear. Half the log takes 49 s, and a quarter takes 12 s.

4. **Even with a reach of 8, a key that many operations read can make the time quadratic.**
   - Input: `load a b` copies b to a, and touches both. `set a` absorbs an earlier set of a or load into
     it. For each k from 1 to n, the log has `load k 0, load n+k k, set k`. Then it has `set n+k` for
     each k, in a random order. The reach is 8, and nothing touches everything.
   - Right: a few seconds, for the same reason as in bug 3. With the last sets in ascending order, it
     takes 1.7 s for a million operations and 3.7 s for two million, and leaves just as many entries.
   - Seen: **40 s** for a million operations, and **165 s** for two million.

### For the owner to decide
- **With keys, a reach doesn't bound the time.** The README recommends one for a log "that you don't
  trust", and its section on keys doesn't take that back. Bugs 3 and 4 show that a small one isn't
  enough. Until they're fixed, such a log is safer without keys, or in steps with a deadline.
