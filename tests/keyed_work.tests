// How many steps compaction with keys takes, which unlike its time is the same on any machine.
import compaction { KeyedCompactor, Keys, Rules }
import random
import ./counters { Op, keys, log_of, rules }
import ./sets

fn compacted_in(steps: Size, log: List<Op>) -> List<Op> {
  var compactor = KeyedCompactor.new(log, [], rules(), keys)
  compactor.advance(steps)
  expect compactor.is_done()
  compactor.into_result().log
}

test "unrelated entries between a pair cost no steps" {
  ups = List.filled_by(1000, number => Op.add("{number}", 1))
  downs = List.filled_by(1000, number => Op.add("{number}", -1))
  expect compacted_in(3 * 2000, ups + downs) == []
}

test "one that absorbs many doesn't go back over the survivors for each" {
  log = List.filled_by(2000, at => if at % 2 == 0 { Op.add("{at}", 1) } else { Op.note })
  expect compacted_in(10 * log.size, log + log_of("clear"))
    == List.filled(1000, Op.note) + log_of("clear")
}

fn same_key(_op: sets.Op) -> Keys<Int> { :only([0]) }

test "inserts that were read don't make each later clear slow, though all have the same key" {
  log = sets.inserts_that_were_read()
  var compactor = KeyedCompactor.new(log, [], sets.rules(), same_key)
  compactor.advance(log.size * log.size)
  expect compactor.is_done()
  expect compactor.into_result().log == log
}

// Any two that are related would merge if they're on opposite sides of a wall, which nothing
// passes.
data Walled { side: Int, kind: Int, touched: Keys<Int> }

const kinds = 3

fn touched(op: Walled) -> Keys<Int> { op.touched }
fn never_cancels(_earlier: Walled, _later: Walled) -> Bool { false }

fn absorbs(earlier: Walled, later: Walled) -> Walled? {
  if earlier.side < 0 < later.side { later } else { none }
}

fn passes(commuting: List<Bool>, earlier: Walled, later: Walled) -> Bool {
  earlier.side != 0 and later.side != 0 and commuting[earlier.kind * kinds + later.kind]
}

// Long runs with a key each, and single operations that touch everything or a whole run's keys.
fn side_of_wall(edit rng: random.Rng, side: Int) -> List<Walled> {
  var log = List<Walled>()
  for _ in 0..1 + rng.below(3) {
    (kind, first_key) = (rng.below(kinds), 40 * rng.below(3))
    run = List.filled_by(40, at => first_key + at)
    match rng.below(4) {
      0 => log.push(Walled { side, kind, touched: :everything })
      1 => log.push(Walled { side, kind, touched: :only(run) })
      else => log.append(run.map(key => Walled { side, kind, touched: :only([key]) }))
    }
  }

  log
}

fn are_related(one: Walled, other: Walled) -> Bool {
  (:only(first), :only(second)) = (one.touched, other.touched) else return true
  first.any(key => second.has(key))
}

test "if nothing merges, there are two steps an operation and three a related pair" (seed: u64) {
  var rng = random.new(seed)
  commuting = List.filled_by(kinds * kinds, _ => rng.below(4) > 0)
  wall = Walled { side: 0, kind: 0, touched: :everything }
  log = side_of_wall(edit rng, -1) + [wall] + side_of_wall(edit rng, 1)
  var pairs = 0
  for at, later in log {
    pairs += log[..at].count(earlier => are_related(earlier, later))
  }

  walled = Rules { cancels: never_cancels, combine: absorbs, commutes: passes(commuting, _, _) }
  var compactor = KeyedCompactor.new(log, [], walled, touched)
  compactor.advance(2 + 2 * log.size + 3 * pairs)
  expect compactor.is_done()
  expect compactor.into_result().log == log
}
