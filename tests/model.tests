// Compares the package with a slow model of the spec, under rules that are drawn at random. Those
// needn't be symmetric, transitive or sensible in any other way.
import compaction { Compactor, PositionCrossed, Rules, compact }
import random
import ./outcomes { Answer, Op, Outcome, outcome_of }

// Each table has an item for each pair of kinds.
data World { merging: List<Answer>, commuting: List<Bool> }

const kinds = 4

fn pair(earlier: Op, later: Op) -> Int { earlier.kind * kinds + later.kind }

fn cancels(world: World, earlier: Op, later: Op) -> Bool {
  world.merging[pair(earlier, later)] == :cancels
}

fn combine(world: World, earlier: Op, later: Op) -> Op? {
  :combines(kind) = world.merging[pair(earlier, later)] else return none
  Op { kind, made_from: earlier.made_from + later.made_from }
}

fn commutes(world: World, earlier: Op, later: Op) -> Bool { world.commuting[pair(earlier, later)] }

data Case { world: World, log: List<Op>, protected: List<Int>, reach: Int }

fn random_case(seed: u64, max_size: Int) -> Case {
  var rng = random.new(seed)
  merging = List.filled_by(kinds * kinds, _ => match rng.below(10) {
    0 => Answer.cancels
    1 | 2 => Answer.combines(rng.below(kinds))
    else => Answer.neither
  })

  commuting = List.filled_by(kinds * kinds, _ => rng.below(3) > 0)
  log = List.filled_by(rng.below(max_size + 1), index => Op {
    kind: rng.below(kinds),
    made_from: [index],
  })

  protected = List.filled_by(rng.below(3), _ => rng.below(log.size + 1))

  // Short reaches are favored, since only they cause a recheck partway through a log.
  reach = 1 + rng.below(1 + rng.below(max_size))
  Case { world: World { merging, commuting }, log, protected, reach }
}

fn Case.rules(self) -> Rules<Op> {
  Rules {
    cancels: cancels(@world, _, _),
    combine: combine(@world, _, _),
    commutes: commutes(@world, _, _),
  }
}

// Every log that can be made from this one by changing two neighbors at a time, as the rules allow.
fn reachable(world: World, log: [Op]) -> Set<List<Op>> {
  var seen = Set.of([log.list()]), waiting: List<List<Op>> = [log.list()]
  while waiting.pop() is some(ops) {
    for at in 1..ops.size {
      (earlier, later) = (ops[at - 1], ops[at])
      var replacements = List<List<Op>>()
      if cancels(world, earlier, later) { replacements.push([]) }
      if combine(world, earlier, later) is some(op) { replacements.push([op]) }
      if commutes(world, earlier, later) { replacements.push([later, earlier]) }
      for replacement in replacements {
        next = ops[..at - 1].list() + replacement + ops[at + 1..].list()
        if not seen.has(next) {
          seen.add(next)
          waiting.push(next)
        }
      }
    }
  }

  seen
}

fn could_merge(world: World, log: [Op], earlier: Int, later: Int) -> Bool {
  world.merging[pair(log[earlier], log[later])] != :neither and any point in earlier + 1..=later {
    log[earlier + 1..point].all(op => commutes(world, log[earlier], op))
      and log[point..later].all(op => commutes(world, op, log[later]))
  }
}

// The start and the end of each run between protected positions.
fn Case.runs(self) -> List<(Int, Int)> {
  ends = (@protected + [0, @log.size]).sorted()
  List.filled_by(ends.size - 1, at => (ends[at], ends[at + 1]))
}

test "the result can be reached by declared moves between protected positions" (seed: u64) {
  case = random_case(seed, 6)
  compacted = compact(case.log, case.protected, case.rules(), case.reach)
  for (start, end) in case.runs() {
    run = compacted.log[compacted.positions[start]..compacted.positions[end]]
    expect reachable(case.world, case.log[start..end]).has(run)
  }
}

test "no pair within reach is left that could meet and merge" (seed: u64) {
  case = random_case(seed, each(12, 80))
  compacted = compact(case.log, case.protected, case.rules(), case.reach)
  for (start, end) in case.runs() {
    run = compacted.log[compacted.positions[start]..compacted.positions[end]]
    for later in 0..run.size {
      for earlier in max(later - case.reach, 0)..later {
        expect not could_merge(case.world, run, earlier, later)
      }
    }
  }
}

test "the record matches what each entry was made from, wherever the work stops" (
  seed: u64,
  steps: u16,
) {
  case = random_case(seed, 40)
  var compactor = Compactor.new(case.log, case.protected, case.rules(), case.reach)
  compactor.advance(steps)
  compacted = compactor.into_result()

  expect compacted.replaces == compacted.log.map(op => op.made_from.sorted())
  expect compacted.canceled.all(group => group.size >= 2 and group.is_sorted())
  listed = (compacted.replaces + compacted.canceled).flat_map(group => group)
  expect listed.sorted() == List.filled_by(case.log.size, index => index)

  expect compacted.fates.size == case.log.size
  for original, fate in compacted.fates {
    expect match fate {
      :kept(at) => compacted.log[at] == case.log[original]
      :combined(at) =>
        compacted.log[at].made_from.size > 1 and compacted.log[at].made_from.has(original)
      :canceled => compacted.canceled.any(group => group.has(original))
    }
  }
}

// What merging this pair leads to, or none if it mustn't be merged.
fn Case.after_merge(self, before: Outcome, earlier: Int, later: Int) -> Outcome? {
  if later - earlier > @reach or not could_merge(@world, before.log, earlier, later) { return none }
  if before.positions.any((_, position) => earlier < position <= later) { return none }

  var point = later
  while point > earlier + 1 and commutes(@world, before.log[point - 1], before.log[later]) {
    point -= 1
  }

  var after = before
  second = after.log.remove(later)
  first = after.log.remove(earlier)
  if not cancels(@world, first, second) {
    after.log.insert(point - 1, try combine(@world, first, second))
  } else {
    after.canceled.add((first.made_from + second.made_from).sorted())
  }

  after.replaces = after.log.map(op => op.made_from.sorted())
  for from, to in before.positions {
    if to > later {
      after.positions[from] = to - (before.log.size - after.log.size)
    }
  }

  after
}

// A canceled pair leaves nothing in the log to say what it was made from, so this watches it go.
test "each step merges at most one pair within reach, and records just that" (seed: u64) {
  case = random_case(seed, each(12, 60))
  var compactor = Compactor.new(case.log, case.protected, case.rules(), case.reach)
  var before = outcome_of((copy compactor).into_result())
  expect before.log == case.log and before.canceled.is_empty()

  while not compactor.is_done() {
    compactor.advance(1)
    after = outcome_of((copy compactor).into_result())
    expect after == before or any later in 0..before.log.size {
      any earlier in 0..later { case.after_merge(before, earlier, later) == after }
    }

    before = after
  }
}

test "a position can be protected at any step until a merge crosses it, and then holds" (
  seed: u64,
) {
  case = random_case(seed, each(12, 60))
  var rng = random.new(~seed), odds = 1 + rng.below(40)
  var compactor = Compactor.new(case.log, case.protected, case.rules(), case.reach)
  var before = outcome_of((copy compactor).into_result())
  while not compactor.is_done() {
    compactor.advance(1)
    after = outcome_of((copy compactor).into_result())
    expect after == before or any later in 0..before.log.size {
      any earlier in 0..later { case.after_merge(before, earlier, later) == after }
    }

    before = after
    if rng.below(odds) > 0 { continue }
    (position, was_done) = (rng.below(case.log.size + 1), compactor.is_done())
    if before.after_protecting(position) is some(expected) {
      compactor.protect(position)
      before = expected
    } else {
      expect compactor.protect(position) fails PositionCrossed { position }
    }

    expect outcome_of((copy compactor).into_result()) == before and compactor.is_done() == was_done
  }

  expect case.is_finished(before)
}

fn Case.is_finished(self, outcome: Outcome) -> Bool {
  every later in 0..outcome.log.size {
    every earlier in 0..later { @after_merge(outcome, earlier, later) is none }
  }
}

test "no merge is missed, whichever position is protected at whichever step" (seed: u64) {
  case = random_case(seed, 20)
  var compactor = Compactor.new(case.log, [], case.rules(), case.reach)
  while not compactor.is_done() {
    compactor.advance(1)
    for position in 1..case.log.size {
      var paused = copy compactor
      paused.protect(position) catch PositionCrossed(_) { continue }
      while not paused.is_done() { paused.advance(1000) }
      expect case.is_finished(outcome_of(paused.into_result()))
    }
  }
}

// The log has a long run of each kind, within which all trade places and none merge. That makes for
// long walks, which operations that are drawn one by one seldom need.
fn random_case_in_runs(seed: u64) -> Case {
  var world = random_case(seed, 1).world, rng = random.new(~seed), log = List<Op>()
  for kind in 0..kinds {
    for _ in 0..30 + rng.below(60) { log.push(Op { kind, made_from: [log.size] }) }
    alike = pair(log[log.size - 1], log[log.size - 1])
    world.merging[alike] = :neither
    world.commuting[alike] = true
  }

  Case { world, log, protected: [], reach: 1 + rng.below(2 * log.size) }
}

test "a log with nothing left to merge takes at most three steps for each pair in reach" (
  seed: u64,
) {
  case = random_case_in_runs(seed)
  log = compact(case.log, [], case.rules(), case.reach).log
  pairs = List.filled_by(log.size, later => min(later, case.reach)).sum()

  var compactor = Compactor.new(log, [], case.rules(), case.reach)
  compactor.advance(log.size + 3 * pairs)
  expect compactor.is_done()
  expect compactor.into_result().log == log
}
