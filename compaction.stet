// Shortens a log of operations, by rules that say when two of them cancel, combine into one or can
// trade places.

pub module

import ./rules as declared
import ./stretch { Entry, Stretch }

pub type Rules<Op: Owned> = declared.Rules<Op>

// How many places apart two operations may be, and still be tried as a pair. Neighbors are 1 apart.
pub type Reach = stretch.Reach

pub const any_distance: Reach = Int.max_value()

// What became of an original. The number is the index of its entry in the shorter log.
pub type Fate = kept(Size) | combined(Size) | canceled

// The shorter log and its record. An original is named by its index in the log that was given.
pub data Compacted<Op: Owned> {
  log: List<Op>,
  // For each entry of `log`, the originals that it replaces, in ascending order.
  replaces: List<List<Size>>,
  // Groups of originals that together came to nothing, each in ascending order.
  canceled: List<List<Size>>,
  // For each original, what became of it.
  fates: List<Fate>,
}

// Returns a log that does the same as the given one, provided that the rules are truthful.
pub fn compact<Op: Owned>(
  take log: List<Op>,
  rules: Rules<Op>,
  reach: Reach = any_distance,
) -> Compacted<Op> {
  count = log.size
  var entries = List<Entry<Op>>()
  for index, op in take log { entries.push(Entry { op, originals: [index] }) }

  var whole = Stretch.new(entries)
  while not whole.is_done() { whole.step(rules, reach) }

  var compacted = Compacted<Op> { log: [], replaces: [], canceled: [], fates: [] }
  compacted.append(whole)
  compacted.fates = fates_of(compacted.replaces, count)
  compacted
}

fn Compacted.append(edit self, take part: Stretch<Op>) {
  (entries, canceled) = part.into_parts()
  for entry in take entries {
    @log.push(entry.op)
    @replaces.push(entry.originals.sorted())
  }

  for group in canceled { @canceled.push(group.sorted()) }
}

fn fates_of(replaces: [List<Size>], count: Size) -> List<Fate> {
  var fates = List.filled(count, Fate.canceled)
  for at, originals in replaces {
    for original in originals {
      fates[original] = if originals.size == 1 { :kept(at) } else { :combined(at) }
    }
  }

  fates
}
