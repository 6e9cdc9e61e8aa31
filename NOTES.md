# Notes

## Open questions about the spec
- **What are "bounded steps"?** Taken to mean that the caller can ask for a limited amount of work,
  go on later, and stop at any point with a correct log.
- **How hard should it try to bring operations together?** Two operations merge if they can meet by
  moving just those two. The ones between them are never rearranged to clear the way, and the
  result isn't promised to be the shortest possible log.

## Rules that must always hold
1. If my rules are truthful, a reader at a protected position, or at the end, sees the same state
   as before.
2. Nothing merges or moves across a protected position, and I'm told where each one is now.
3. Operations only trade places, cancel or combine when my rules say that they can.
4. My log never grows.
5. Each of my operations is accounted for exactly once, as kept, combined or canceled.
6. Compaction always ends, does no more steps than I ask for, and can be stopped after any of them.
7. When it has run to its end, no two operations are left that could meet and merge.
