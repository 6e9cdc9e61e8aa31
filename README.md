# compaction
Shortens a log of your own operations by rules that you declare. SPEC.md describes it.
