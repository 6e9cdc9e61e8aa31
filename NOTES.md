# Notes

## Open questions about the spec
None.

## Rules that must always hold
These hold with keys and without.
1. If my rules and keys are truthful, a reader at a protected position, or at the end, sees the same
   state as before, wherever I stop the work. Nothing merges or moves across a protected position, and
   I'm told where each one is now.
2. Operations only trade places, cancel or combine when my rules say that they can. The one exception
   is those that my keys show to be unrelated. They can always trade places and never merge, and my
   three rules are never asked about them.
3. My log never grows, and each of my operations is accounted for exactly once, as kept, combined or
   canceled. An entry or a canceled group lists the very originals that went into it.
4. Compaction always ends, does no more steps than I ask for, and can be stopped after any of them.
5. When it has run to its end, no two operations are left that could meet and merge, unless they're
   out of reach or have a protected position between them. No merge is given up for speed.
6. Protecting a position during the work calls none of my rules, nor my key function, and undoes no
   merge. A position that a merge has already crossed is refused, and after any refusal the work goes
   on as if I had never asked. One that's accepted is from then on like one that I gave at the start.
7. My operations needn't be copyable.
8. If my program has no claims of its own, the package's claims don't keep it from being released,
   whatever type my operations and keys have.
9. Wherever README.md says that a reach makes the time linear, it does.

## Other rules that a user would notice
- If a pair could both cancel and combine, it cancels.
- Where one merge would rule out another, which of them is made isn't promised. It may differ with
  keys and without.
- The later of a pair moves back as far as it can, in the log as it stands at that moment, and the
  earlier comes forward the rest of the way. The combined operation stands where they meet.
- An operation that absorbs others counts as combined, and so do they.
- If everything between two protected positions cancels, they end up at the same place.
- A rule may be asked about the same pair more than once, and about a pair that could never be
  neighbors.
- A pair that's only being tried hasn't crossed a position, and is given up if one is protected
  between them.
- Adding a position needn't give the same log as giving it at the start would have.
