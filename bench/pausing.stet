// Compacts a long log while a reader keeps pausing, with keys and without, and prints the times.
// Usage: pausing OPERATIONS
import compaction { Compacted, Compactor, KeyedCompactor, Keys, Rules }

// Each has a key of its own, so none merge and no pause is refused. They can't be copied, so this
// only builds while the package keeps no spare log.
unique type Op { key: Int }

const pauses = 100

fn cancels(earlier: Op, later: Op) -> Bool { earlier.key == later.key }
fn combine(_earlier: Op, _later: Op) -> Op? { none }
fn commutes(earlier: Op, later: Op) -> Bool { earlier.key != later.key }
fn keys(op: Op) -> Keys<Int> { :only([op.key]) }

// Each installment is longer than the last, so the work starts behind the reader and overtakes it.
fn without_keys(take log: List<Op>, edit slowest: Duration) -> Compacted<Op> {
  size = log.size
  var compactor = Compactor.new(log, [], Rules { cancels, combine, commutes }, reach: 8)
  for pause in 0..pauses {
    compactor.advance(size / 250 * pause)
    start = Clock.monotonic()
    compactor.protect(size / pauses * pause)
    slowest = max(slowest, Clock.monotonic() - start)
  }

  compactor.into_result()
}

fn with_keys(take log: List<Op>, edit slowest: Duration) -> Compacted<Op> {
  size = log.size
  var compactor = KeyedCompactor.new(log, [], Rules { cancels, combine, commutes }, keys)
  for pause in 0..pauses {
    compactor.advance(size / 2000 * pause)
    start = Clock.monotonic()
    compactor.protect(size / pauses * pause)
    slowest = max(slowest, Clock.monotonic() - start)
  }

  compactor.into_result()
}

fn main() -> u8 {
  size = (if Env.args() is [arg] { arg.to_int() } else { none }) else 0
  if size < pauses {
    Log.line("usage: pausing OPERATIONS, which are at least {pauses}")
    return 2
  }

  for name in ["without keys", "with keys"] {
    log = List.filled_by(size, key => Op { key })
    var slowest = 0s
    start = Clock.monotonic()
    compacted = if name == "with keys" {
      with_keys(log, edit slowest)
    } else {
      without_keys(log, edit slowest)
    }

    elapsed = Clock.monotonic() - start

    Console.print("{name}: {elapsed.ms()} ms, and the slowest pause took {slowest.ms()} ms")
    positions = compacted.positions
    if positions.size != pauses + 1 or positions.any((from, to) => from != to) { return 1 }
  }

  0
}
