# Notes

## Open questions about the spec
None.

## Rules that must always hold
These hold with keys and without.
1. If my rules and keys are truthful, a reader at a protected position, or at the end, sees the same
   state as before, wherever I stop the work.
2. Nothing merges or moves across a protected position, and I'm told where each one is now.
3. Operations only trade places, cancel or combine when my rules say that they can. The one exception
   is that those which my keys show to be unrelated can always trade places, and never merge.
4. My log never grows.
5. Each of my operations is accounted for exactly once, as kept, combined or canceled. An entry
   or a canceled group lists the very originals that went into it.
6. Compaction always ends, does no more steps than I ask for, and can be stopped after any of them.
7. When it has run to its end, no two operations are left that could meet and merge, unless they're
   out of reach or have a protected position between them.
8. When I give keys, my three rules are never asked about unrelated operations.
9. Protecting a position during the work calls none of my rules, nor my key function. From then on
   it's protected like one that I gave at the start.
10. If a position is refused, the work goes on as if I had never asked.
11. A program that never adds a position pays nothing for being able to. Its operations needn't be
    copyable, and it gets the same answers in the same time.
12. A position that a merge has already crossed is refused, and no merge is undone.
13. If my program has no claims of its own, the package's claims don't keep it from being released,
    whatever type my operations and keys have.
14. Wherever README.md says that a reach makes the time linear, it does. No merge is given up for speed.

## Other rules that a user would notice
- Bounded steps are a budget that the caller sets and can resume.
- Only the two that merge move, and only in order to merge, so the result needn't be the shortest.
- A pair is tried only in its order in the log.
- There's no default reach.
- If a pair could both cancel and combine, it cancels.
- Where one merge would rule out another, which of them is made isn't promised. It may differ with
  keys and without.
- The later of a pair moves back as far as it can, and the earlier comes forward the rest of the way.
  The combined operation stands where they meet.
- An operation that absorbs others counts as combined, and so do they.
- If everything between two protected positions cancels, they end up at the same place.
- A rule may be asked about the same pair more than once, and about a pair that could never be
  neighbors.
- If a rule panics, so does the call that asked it. The key function counts as a rule.
- Two operations are related if they share a key, or if either touches everything. So one with no
  keys is related to those that touch everything, and to no others.
- A combined operation has the keys that the key function gives for it, whatever its parts had.
- With keys, a pair's distance is one plus the entries now between them that are related to either.
- A merge has crossed a position if an entry or a canceled group has originals on both sides of it.
  A pair that's only being tried hasn't, and is given up when a position is protected between them.
- Adding a position needn't give the same log as giving it at the start would have.
