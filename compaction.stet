// Shortens a log of operations, by rules that say when two of them cancel, combine into one or can
// trade places.

pub module

import ./rules as declared

pub type Rules<Op: Owned> = declared.Rules<Op>

// Returns a log that does the same as the given one, provided that the rules are truthful.
pub fn compact<Op: Owned>(take log: List<Op>, rules: Rules<Op>) -> List<Op> {
  var shorter = List<Op>()
  for op in take log {
    shorter.push(op)
    while shorter.size >= 2 {
      merged = rules.merge(shorter[shorter.size - 2], shorter[shorter.size - 1]) else break
      shorter.truncate(shorter.size - 2)
      if take merged is :one(combined) { shorter.push(combined) }
    }
  }

  shorter
}
