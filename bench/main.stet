// Compacts a long log of a given shape, checks the result by replaying it, and prints the time.
// Usage: bench SHAPE OPERATIONS [REACH]
import compaction { Rules, compact }
import random
import ./arguments { arguments }

data Op { key: Int, change: Change }
type Change = set(Int) | add(Int) | negate | load(Int)

type Shape =
  | hot_keys       // A hundred keys are changed over and over.
  | many_keys      // Each key is changed about ten times, mostly far apart.
  | all_different  // Everything commutes and nothing merges, so each search goes as far as it may.
  | nested         // The second half undoes the first.
  | absorbed       // The last operation absorbs every second one, past all the others.
  | chain          // Each merge clears the way for just one more, which is earlier in the log.
  | wide_chain     // The same, but each pair has half the log between them.
  | all_protected

fn cancels(earlier: Op, later: Op) -> Bool {
  earlier.key == later.key and match (earlier.change, later.change) {
    (:add(m), :add(n)) => m + n == 0
    (:negate, :negate) => true
    else => false
  }
}

fn combine(earlier: Op, later: Op) -> Op? {
  if earlier.key != later.key { return none }
  match (earlier.change, later.change) {
    (_, :set(_)) => later
    (:set(m), :add(n)) => Op { ..later, change: :set(m + n) }
    (:add(m), :add(n)) => Op { ..later, change: :add(m + n) }
    else => none
  }
}

fn commutes(earlier: Op, later: Op) -> Bool {
  earlier.key != later.key
    and earlier.change != :load(later.key)
    and later.change != :load(earlier.key)
}

fn replay(log: [Op], keys: Size) -> List<Int> {
  var values = List.filled(keys, 1)
  for op in log {
    values[op.key] = match op.change {
      :set(n) => n
      :add(n) => values[op.key] + n
      :negate => -values[op.key]
      :load(source) => values[source]
    }
  }

  values
}

fn log_of(shape: Shape, size: Size) -> List<Op> {
  var rng = random.new(1)
  List.filled_by(size, at => match shape {
    :hot_keys | :all_protected => Op {
      key: rng.below(min(size, 100)),
      change: random_change(edit rng),
    }
    :many_keys => Op { key: rng.below(size / 10 + 1), change: random_change(edit rng) }
    :all_different => Op { key: at, change: :negate }
    :nested => if at < size / 2 {
      Op { key: 0, change: if at % 2 == 0 { :negate } else { :add(1) } }
    } else {
      Op { key: 0, change: if (size - 1 - at) % 2 == 0 { :negate } else { :add(-1) } }
    }
    :chain => if at % 2 == 0 and at < size - 2 {
      Op { key: at / 2 + 1, change: :load(at / 2) }
    } else {
      Op { key: at / 2, change: :set(0) }
    }
    :wide_chain => if at < (size - 1) / 2 {
      Op { key: at + 1, change: :load(at) }
    } else {
      Op { key: at - (size - 1) / 2, change: :set(0) }
    }
    :absorbed => if at == size - 1 {
      Op { key: 0, change: :set(1) }
    } else if at % 2 == 0 {
      Op { key: 0, change: if at % 4 == 0 { :negate } else { :add(1) } }
    } else {
      Op { key: at, change: :negate }
    }
  })
}

fn random_change(edit rng: random.Rng) -> Change {
  match rng.below(3) {
    0 => :set(rng.below(9))
    1 => :add(rng.below(9) - 4)
    else => :negate
  }
}

fn main() -> u8 {
  (shape, size, reach) = arguments(Shape.from_name) else {
    Log.line("usage: bench SHAPE OPERATIONS [REACH]")
    return 2
  }

  log = log_of(shape, size)
  expected = replay(log, size)
  protected = if shape == :all_protected { List.filled_by(size, at => at) } else { List<Int>() }

  start = Clock.monotonic()
  compacted = compact(log, protected, Rules { cancels, combine, commutes }, reach)
  elapsed = Clock.monotonic() - start

  Console.print("{shape.name}: {size} to {compacted.log.size} in {elapsed.ms()} ms")
  if replay(compacted.log, size) == expected { 0 } else { 1 }
}
