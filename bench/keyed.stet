// Compacts a long log of a given shape by its keys, checks the result by replaying it, and prints
// the time. Usage: keyed SHAPE OPERATIONS [REACH]
import compaction { Keys, Rules, compact, compact_with_keys }
import random
import ./arguments { arguments }

type Op =
  | set(Int, Int)
  | add(Int, Int)
  | negate(Int)
  | load(Int, Int)  // Sets the first to the value of the second.
  | snapshot
  | add_to_all
  | clear

// `keyless` is for README.md's comparison, and the whole project's proofs pass without it. But
// proving this file by itself needs it: with no call of `compact`, the prover refuses the claims
// of Stretch.try_pair, saying that it never returns.
type Shape =
  | many_keys  // Ten operations for each key, at random, and one in ten is a copy between two.
  | snapshots  // The same, with ten snapshots.
  | clears     // The same, with ten clears.
  | keyless    // The same, but the keys aren't given, for comparison.
  | all_protected
  | hot_keys  // The same, on a hundred keys.
  | one_key   // Nothing merges, so each search goes as far as it may.
  | chain     // Each merge clears the way for just one more, which is earlier in the log.
  | crowded   // Every pair meets in the same place, and is then merged again.

fn target(op: Op) -> Int? {
  if op is :set(key, _) | :add(key, _) | :negate(key) | :load(key, _) { key } else { none }
}

fn keys(op: Op) -> Keys<Int> {
  match op {
    :set(key, _) | :add(key, _) | :negate(key) => :only([key])
    :load(key, source) => :only([key, source])
    :snapshot | :add_to_all | :clear => :everything
  }
}

fn cancels(earlier: Op, later: Op) -> Bool {
  target(earlier) == target(later) and match (earlier, later) {
    (:add(_, m), :add(_, n)) => m + n == 0
    (:negate(_), :negate(_)) => true
    else => false
  }
}

fn combine(earlier: Op, later: Op) -> Op? {
  key = try target(earlier)
  if later is :clear { return later }
  if target(later) != key { return none }
  match (earlier, later) {
    (_, :set(_, _)) => later
    (_, :load(_, source)) if source != key => later
    (:set(_, m), :add(_, n)) => :set(key, m + n)
    (:add(_, m), :add(_, n)) => :add(key, m + n)
    else => none
  }
}

fn commutes(earlier: Op, later: Op) -> Bool { earlier is :add(_, _) and later is :add_to_all }

// What the keys would say, for operations that don't touch everything.
fn are_independent(earlier: Op, later: Op) -> Bool {
  target(earlier) != target(later)
    and target(earlier) != source_of(later)
    and source_of(earlier) != target(later)
    and source_of(earlier) != source_of(later)
}

fn source_of(op: Op) -> Int? {
  if op is :load(_, source) { source } else { target(op) }
}

// Returns the values at the end, followed by their total at each snapshot.
fn replay(log: [Op], key_count: Size) -> List<Int> {
  var values = List.filled_by(key_count, key => key), totals = List<Int>()
  for op in log {
    match op {
      :set(key, n) => values[key] = n
      :add(key, n) => values[key] += n
      :negate(key) => values[key] = -values[key]
      :load(key, source) => values[key] = values[source]
      :snapshot => totals.push(values.sum())
      :add_to_all => for edit value in values { value += 1 }
      :clear => values = List.filled(key_count, 0)
    }
  }

  values + totals
}

fn log_of(shape: Shape, size: Size) -> List<Op> {
  var rng = random.new(1)
  (tenth, third) = (max(size / 10, 1), max(size / 3, 1))
  List.filled_by(size, at => match shape {
    :snapshots if at % tenth == tenth / 2 => Op.snapshot
    :clears if at % tenth == tenth / 2 => Op.clear
    :many_keys | :snapshots | :clears | :keyless | :all_protected => random_op(edit rng, tenth)
    :hot_keys => random_op(edit rng, min(size, 100))
    :one_key => if at % 2 == 0 { Op.negate(0) } else { Op.add(0, 1) }
    :chain => if at % 2 == 0 and at < size - 2 {
      Op.load(at / 2 + 1, at / 2)
    } else {
      Op.set(at / 2, 0)
    }
    :crowded if at < third => Op.add(at, 1)
    :crowded => if at == third { Op.add_to_all } else { Op.set(rng.below(third), at) }
  })
}

fn random_op(edit rng: random.Rng, key_count: Int) -> Op {
  key = rng.below(key_count)
  match rng.below(10) {
    0 => :load(key, rng.below(key_count))
    1..=3 => :set(key, rng.below(9))
    4..=6 => :add(key, rng.below(9) - 4)
    else => :negate(key)
  }
}

fn main() -> u8 {
  (shape, size, reach) = arguments(Shape.from_name) else {
    Log.line("usage: keyed SHAPE OPERATIONS [REACH]")
    return 2
  }

  log = log_of(shape, size)
  expected = replay(log, size)
  protected = if shape == :all_protected { List.filled_by(size, at => at) } else { List<Int>() }

  start = Clock.monotonic()
  compacted = if shape == :keyless {
    compact(log, protected, Rules { cancels, combine, commutes: are_independent }, reach)
  } else {
    compact_with_keys(log, protected, Rules { cancels, combine, commutes }, keys, reach)
  }

  elapsed = Clock.monotonic() - start

  Console.print("{shape.name}: {size} to {compacted.log.size} in {elapsed.ms()} ms")
  if replay(compacted.log, size) == expected { 0 } else { 1 }
}
