// Shortens a log of operations, by rules that say when two of them cancel, combine into one or can
// trade places.

pub module

import ./rules as declared
import ./stretch { Stretch }

pub type Rules<Op: Owned> = declared.Rules<Op>

// How many places apart two operations may be, and still be tried as a pair. Neighbors are 1 apart.
pub type Reach = stretch.Reach

pub const any_distance: Reach = Int.max_value()

// Returns a log that does the same as the given one, provided that the rules are truthful.
pub fn compact<Op: Owned>(
  take log: List<Op>,
  rules: Rules<Op>,
  reach: Reach = any_distance,
) -> List<Op> {
  var whole = Stretch.new(log)
  while not whole.is_done() { whole.step(rules, reach) }
  whole.into_ops()
}
