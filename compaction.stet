// Shortens a log of operations, by rules that say when two of them cancel, combine into one or can
// trade places.

pub module

import ./rules as declared
import ./stretch { Entry, Stretch }

pub type Rules<Op: Owned> = declared.Rules<Op>

// How many places apart two operations may be, and still be tried as a pair. Neighbors are 1 apart.
pub type Reach = stretch.Reach

pub const any_distance: Reach = Int.max_value()

// What became of an original. The number is the index of its entry in the shorter log.
pub type Fate = kept(Int) | combined(Int) | canceled

// The shorter log and its record. An original is named by its index in the log that was given.
pub data Compacted<Op: Owned> {
  log: List<Op>,
  // Where each protected position is in `log`, by where it was. The start and the end are here too.
  positions: Map<Int, Int>,
  // For each entry of `log`, the originals that it replaces, in ascending order.
  replaces: List<List<Int>>,
  // Groups of originals that together came to nothing, each in ascending order.
  canceled: List<List<Int>>,
  // For each original, what became of it.
  fates: List<Fate>,
}

// A protected position has to be from 0 to the size of the log.
pub data PositionOutOfRange { position: Int, log_size: Size }

PositionOutOfRange is Shown {
  fn text(self) -> Text {
    "protected position {@position} is outside a log of size {@log_size}"
  }
}

// Shortens a log. If the rules are truthful, replaying to any protected position, or to the end,
// gives the same state as before. A position is the number of operations that a reader has
// replayed. They can be in any order, and may repeat.
pub fn compact<Op: Owned>(
  take log: List<Op>,
  protected: [Int],
  rules: Rules<Op>,
  reach: Reach = any_distance,
) -> Compacted<Op> fails PositionOutOfRange {
  var compactor = Compactor.new(log, protected, rules, reach)
  while not compactor.is_done() { compactor.step() }
  compactor.into_result()
}

// Does the work of `compact` in as many installments as the caller likes.
pub type Compactor<Op: Owned> {
  rules: Rules<Op>,
  reach: Reach,
  log_size: Size,
  stretches: List<Stretch<Op>>,
  // The stretches before this one are done.
  current: Size = 0,
}
  claim every part in @stretches { part.is_sound(@rules) }

// The arguments are those of `compact`. This calls none of the rules.
pub fn Compactor.new(
  take log: List<Op>,
  protected: [Int],
  take rules: Rules<Op>,
  reach: Reach = any_distance,
) -> Compactor<Op> fails PositionOutOfRange {
  log_size = log.size
  is_end = stretch_ends(protected, log_size)
  Compactor { rules, reach, log_size, stretches: split(log, is_end) }
}

// Whether there's nothing left to merge.
pub fn Compactor.is_done(self) -> Bool { @current == @stretches.size }

// Takes that many steps, or fewer if it's done sooner. A step calls each rule at most once.
pub fn Compactor.advance(edit self, steps: Size) {
  for _ in 0..steps {
    if @is_done() { return }
    @step()
  }
}

// Returns the log as it stands, and calls none of the rules. If the compactor isn't done, the
// result is just as correct, but may be longer.
pub fn Compactor.into_result(take self) -> Compacted<Op> {
  var compacted = Compacted<Op> {
    log: [],
    positions: Map.of_pairs([(0, 0)]),
    replaces: [],
    canceled: [],
    fates: [],
  }

  for part in take @stretches { compacted.append(part) }
  compacted.fates = fates_of(compacted.replaces, @log_size)
  compacted
}

fn Compactor.step(edit self) {
  edit part = @stretches[@current]
  part.step(@rules, @reach)
  if part.is_done() { @current += 1 }
}

// For each position from 0 to log_size, whether a stretch has to end there.
fn stretch_ends(protected: [Int], log_size: Size) -> List<Bool> fails PositionOutOfRange {
  var is_end = List.filled(log_size + 1, false)
  is_end[log_size] = true
  for position in protected {
    if not (0 <= position <= log_size) { fail PositionOutOfRange { position, log_size } }
    is_end[position] = true
  }

  is_end
}

// Each stretch is compacted by itself, which is why nothing can cross a protected position.
fn split<Op: Owned>(take log: List<Op>, is_end: [Bool]) -> List<Stretch<Op>> {
  claim every part in result { part.is_fresh() }

  var stretches = List<Stretch<Op>>(), entries = List<Entry<Op>>()
  for index, op in take log {
    entries.push(Entry { op, originals: [index] })
    if is_end[index + 1] {
      stretches.push(Stretch.new(replace(edit entries, []), index + 1))
    }
  }

  stretches
}

fn Compacted.append(edit self, take part: Stretch<Op>) {
  end = part.end
  (entries, canceled) = part.into_parts()
  for entry in take entries {
    @log.push(entry.op)
    @replaces.push(entry.originals.sorted())
  }

  for group in canceled { @canceled.push(group.sorted()) }
  @positions[end] = @log.size
}

fn fates_of(replaces: [List<Int>], count: Size) -> List<Fate> {
  var fates = List.filled(count, Fate.canceled)
  for at, originals in replaces {
    for original in originals {
      fates[original] = if originals.size == 1 { :kept(at) } else { :combined(at) }
    }
  }

  fates
}
