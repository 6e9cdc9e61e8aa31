# Reviews

## 2027-01-07, at d264d29
I found no wrong answer, lost operation or panic. I found three kinds of log that take minutes with
keys where seconds would do. README.md's "Which logs are still slow" names none of them.

### What I tried
All of it was through callers that aren't committed.
- 14 million random logs of up to 75 operations, with random rules, keys and reach, half of them with
  `protect` between steps. The slow model found no missed merge and no wrong record.
- The README's examples, from a project that adds the package.
- An empty log, repeated and extreme positions, an optional as the operation, and empty and repeated
  text keys.
- Most of the benchmarks' shapes with several reaches, and logs of my own with one rule, operation or
  argument changed at a time.

### Bugs
Each calls `compact_with_keys` with no protected position, and no reach unless it gives one. `set k`
and `delete k` touch the key k, and `note` touches no key. `clear`, `truncate` and `snapshot` touch
everything. A set or a delete absorbs an earlier one of its key, and a clear absorbs any earlier set or
delete. Nothing else merges or trades places, except as a bug says. All these rules are truthful, and
each result replayed to the right state.

1. **One `clear` at the start of a log makes the time quadratic, if it absorbs later operations.**
   - Input: add the rule that `clear, delete k` combine into `clear`. The log is one `clear`, and then
     1,000,000 operations at random on 100,000 keys. One in ten is a delete, and the rest are sets.
   - Right: a few seconds. The README gives 2.5 s for a log of this size, and 4.5 s with ten snapshots.
     Only one operation here touches everything, and at most one survives on each key.
   - Seen: **174 s**. It takes 1.6 s without the `clear`, or without the added rule. 100,000 operations
     on 10,000 keys take 1.1 s, and twice that takes 4.6 s.
   - With no random numbers: `clear`, sets of 100,000 keys, and deletes of them in the same order take
     63 s, or 0.1 s without the `clear`.

2. **One operation that can't get to those it would absorb makes the time quadratic.**
   - Input: `truncate` empties table A. It absorbs an earlier set in A, and trades places with an
     earlier set in B. The log is sets of 100,000 keys in A, a `snapshot`, sets of 100,000 keys in B,
     and a `truncate`.
   - Right: all 200,002 are kept, in about a second. Nothing merges, no two sets share a key, and only
     two operations touch everything, so there are about 400,000 related pairs.
   - Seen: that answer, after **110 s**. It takes 0.16 s without the snapshot, or 0.14 s with a reach
     of 100. With 10,000 keys in each table it takes 0.9 s.

3. **A generous reach can be a thousand times slower than none.**
   - Input: `set k, note` for each of 100,000 keys, and then one `clear`, with a reach of 100,000.
   - Right: about as long as with no reach, which takes 0.13 s and merges twice as many. The README
     offers a reach as the way to bound the work.
   - Seen: **126 s**.
   - With a smaller reach: 100 rounds of `set k, note` for 5,000 keys and then a `clear` take 56 s with
     a reach of 10,000, and 4.5 s with none. Both leave 500,100 entries.

### For the owner to decide
- **Most readers that are behind the work can't pause.** This is the open question in NOTES.md, and
  it's the usual case on a log that merges well. I took 10,000 adds at random on 1,000 counters, with
  keys. After 20,000 steps, `protect` refused every position from 1 to 3,550. Once the work was done, it
  refused all but the start and the end. So the user still has to keep the original for those readers,
  though the ticket lets them ask at any time, and wanted to do away with the spare copy.
- **Operations that touch everything are slow even if none survives.** The README only warns of those
  that do. 1,000,000 sets on 100,000 keys take 15 s if every hundredth is followed by two such
  operations that cancel each other, against about 1.6 s for a log like it with none.
- **With keys, `protect` can take longer than the README's 0.2 s** on a million operations. I saw 0.4
  to 0.6 s for a position far into the log, part of the way through the work. In one such case `new`
  and `into_result` together took half as long as it did.
