# Notes

## Open questions about the spec
- **What are "bounded steps"?** Taken to mean that the caller can ask for a limited amount of work,
  go on later, and stop at any point with a correct log.
- **How hard should it try to bring operations together?** Two operations merge if they can meet by
  moving just those two. The ones between them are never rearranged to clear the way, and the
  result isn't promised to be the shortest possible log.
- **Should a pair also be tried in the opposite order?** It's only tried in its order in the log. If
  `cancels` says yes to up-then-down but not to down-then-up, a down and then an up are both kept,
  even if they commute. Trying both would shorten such logs, and call the rules up to twice as often.
- **Should there be a default `reach`?** There's none, so no merge is missed, but a small log can be
  slow: 2,000 operations can take 13 s, and eight times as long at twice the size (README.md). A
  default would make time linear, and silently leave distant pairs unmerged. To have both, the search
  would need redesigning, to track which operation blocks which.

## Rules that must always hold
1. If my rules are truthful, a reader at a protected position, or at the end, sees the same state
   as before.
2. Nothing merges or moves across a protected position, and I'm told where each one is now.
3. Operations only trade places, cancel or combine when my rules say that they can.
4. My log never grows.
5. Each of my operations is accounted for exactly once, as kept, combined or canceled. An entry
   or a canceled group lists the very originals that went into it.
6. Compaction always ends, does no more steps than I ask for, and can be stopped after any of them.
7. When it has run to its end, no two operations are left that could meet and merge, unless they're
   out of reach or have a protected position between them.

## Other rules that a user would notice
- If a pair could both cancel and combine, it cancels.
- Operations move only in order to merge.
- Where one merge would rule out another, which of them is made isn't promised.
- The later of a pair moves back as far as it can, and the earlier comes forward the rest of the way.
  The combined operation stands where they meet.
- An operation that absorbs others counts as combined, and so do they.
- If everything between two protected positions cancels, they end up at the same place.
- A rule may be asked about the same pair more than once, and about a pair that could never be
  neighbors.
- If a rule panics, so does the call that asked it.
