// Compares compaction by keys with a slow model of the spec, under rules and keys that are drawn at
// random. Those needn't be sensible in any way, and a combined operation may have any keys.
import compaction {
  Compacted, KeyedCompactor, Keys, PositionCrossed, Rules, any_distance, compact_with_keys,
}
import random
import ./outcomes { Answer, Op, Outcome, outcome_of }

// `keys` has an item for each kind, and the others have one for each pair of kinds.
data World { keys: List<Keys<Int>>, merging: List<Answer>, commuting: List<Bool> }

fn keys(world: World, op: Op) -> Keys<Int> { world.keys[op.kind] }

fn World.relates(self, one: Op, other: Op) -> Bool {
  :only(first) = @keys[one.kind] else return true
  :only(second) = @keys[other.kind] else return true
  first.any(key => second.has(key))
}

fn World.pair(self, earlier: Op, later: Op) -> Int {
  if not @relates(earlier, later) { panic("a rule was asked about an unrelated pair") }
  earlier.kind * @keys.size + later.kind
}

fn cancels(world: World, earlier: Op, later: Op) -> Bool {
  world.merging[world.pair(earlier, later)] == :cancels
}

fn combine(world: World, earlier: Op, later: Op) -> Op? {
  :combines(kind) = world.merging[world.pair(earlier, later)] else return none
  Op { kind, made_from: earlier.made_from + later.made_from }
}

fn commutes(world: World, earlier: Op, later: Op) -> Bool {
  world.commuting[world.pair(earlier, later)]
}

fn World.lets_trade(self, earlier: Op, later: Op) -> Bool {
  not @relates(earlier, later) or commutes(self, earlier, later)
}

fn random_world(edit rng: random.Rng) -> World {
  (kinds, key_count) = (3 + rng.below(8), 1 + rng.below(6))
  (everything_share, merging_odds, commuting_share) =
    (rng.below(4), 4 + rng.below(30), rng.below(5))
  World {
    keys: List.filled_by(kinds, _ => if rng.below(8) < everything_share {
      Keys<Int>.everything
    } else {
      Keys<Int>.only(List.filled_by(rng.below(4), _ => rng.below(key_count)))
    }),
    merging: List.filled_by(kinds * kinds, _ => match rng.below(merging_odds) {
      0 => Answer.cancels
      1 | 2 => Answer.combines(rng.below(kinds))
      else => Answer.neither
    }),
    commuting: List.filled_by(kinds * kinds, _ => rng.below(4) < commuting_share),
  }
}

data Case { world: World, log: List<Op>, protected: List<Int>, reach: Int }

fn random_case(seed: u64, max_size: Int) -> Case {
  var rng = random.new(seed)
  world = random_world(edit rng)
  log = List.filled_by(rng.below(max_size + 1), index => Op {
    kind: rng.below(world.keys.size),
    made_from: [index],
  })

  protected = List.filled_by(rng.below(3), _ => rng.below(log.size + 1))
  reach = if rng.below(3) == 0 { any_distance } else { 1 + rng.below(1 + rng.below(12)) }
  Case { world, log, protected, reach }
}

fn Case.rules(self) -> Rules<Op> {
  Rules {
    cancels: cancels(@world, _, _),
    combine: combine(@world, _, _),
    commutes: commutes(@world, _, _),
  }
}

fn Case.compacted(self) -> Compacted<Op> {
  compact_with_keys(@log, @protected, @rules(), keys(@world, _), @reach)
}

// What merging this pair leads to, or none if it mustn't be merged.
fn Case.after_merge(self, before: Outcome, earlier: Int, later: Int) -> Outcome? {
  (first, second) = (before.log[earlier], before.log[later])
  if not @world.relates(first, second) { return none }
  if @world.merging[@world.pair(first, second)] == :neither { return none }
  if before.positions.any((_, position) => earlier < position <= later) { return none }

  between = before.log[earlier + 1..later]
  distance = 1 + between.count(op => @world.relates(first, op) or @world.relates(second, op))
  if distance > @reach { return none }

  var point = later
  while point > earlier + 1 and @world.lets_trade(before.log[point - 1], second) { point -= 1 }
  if not before.log[earlier + 1..point].all(op => @world.lets_trade(first, op)) { return none }

  var after = before
  _ = after.log.remove(later)
  _ = after.log.remove(earlier)
  if cancels(@world, first, second) {
    after.canceled.add((first.made_from + second.made_from).sorted())
  } else {
    after.log.insert(point - 1, try combine(@world, first, second))
  }

  after.replaces = after.log.map(op => op.made_from.sorted())
  for from, to in before.positions {
    if to > later {
      after.positions[from] = to - (before.log.size - after.log.size)
    }
  }

  after
}

// Every outcome that one more merge could lead to.
fn Case.merges(self, before: Outcome) -> List<Outcome> {
  var outcomes = List<Outcome>()
  for later in 0..before.log.size {
    for earlier in 0..later {
      if @after_merge(before, earlier, later) is some(after) { outcomes.push(after) }
    }
  }

  outcomes
}

test "each step merges at most one pair that may be, and records just that" (seed: u64) {
  case = random_case(seed, each(12, 40))
  var compactor =
    KeyedCompactor.new(case.log, case.protected, case.rules(), keys(case.world, _), case.reach)
  var before = outcome_of((copy compactor).into_result())
  expect before.log == case.log and before.canceled.is_empty()

  while not compactor.is_done() {
    compactor.advance(1)
    after = outcome_of((copy compactor).into_result())
    expect after == before or case.merges(before).has(after)
    before = after
  }

  expect compactor.into_result() == case.compacted()
}

// A merge that frees another in just one way is rare, so each seed stands for many cases.
test "no pair within reach is left that could meet and merge" (seed: u64) {
  for offset in 0..50 {
    case = random_case(seed +% u64(offset), 10 + 2 * offset)
    expect case.merges(outcome_of(case.compacted())).is_empty()
  }
}

test "a position can be protected at any step until a merge crosses it, and then holds" (
  seed: u64,
) {
  case = random_case(seed, each(12, 40))
  var rng = random.new(~seed), odds = 1 + rng.below(40)
  var compactor =
    KeyedCompactor.new(case.log, case.protected, case.rules(), keys(case.world, _), case.reach)
  var before = outcome_of((copy compactor).into_result())
  while not compactor.is_done() {
    compactor.advance(1)
    after = outcome_of((copy compactor).into_result())
    expect after == before or case.merges(before).has(after)

    before = after
    if rng.below(odds) > 0 { continue }
    (position, was_done) = (rng.below(case.log.size + 1), compactor.is_done())
    if before.after_protecting(position) is some(expected) {
      compactor.protect(position)
      before = expected
    } else {
      expect compactor.protect(position) fails PositionCrossed { position }
    }

    expect outcome_of((copy compactor).into_result()) == before and compactor.is_done() == was_done
  }

  expect case.merges(before).is_empty()
}

// A search is seldom lost in a way that no other makes up for, so here too a seed has many cases.
test "no merge is missed because a position was protected during the work" (seed: u64) {
  var rng = random.new(~seed)
  for offset in 0..50 {
    case = random_case(seed +% u64(offset), 10 + offset)
    var compactor = KeyedCompactor.new(case.log, [], case.rules(), keys(case.world, _), case.reach)
    while not compactor.is_done() {
      compactor.advance(rng.below(10 + 2 * offset))
      compactor.protect(rng.below(case.log.size + 1)) catch PositionCrossed(_) {}
    }

    expect case.merges(outcome_of(compactor.into_result())).is_empty()
  }
}

test "nor is one missed at any one step, whichever position is protected then" (seed: u64) {
  case = random_case(seed, 24)
  var compactor = KeyedCompactor.new(case.log, [], case.rules(), keys(case.world, _), case.reach)
  while not compactor.is_done() {
    compactor.advance(1)
    for position in 1..case.log.size {
      var paused = copy compactor
      paused.protect(position) catch PositionCrossed(_) { continue }
      while not paused.is_done() { paused.advance(1000) }
      expect case.merges(outcome_of(paused.into_result())).is_empty()
    }
  }
}

// Work is only postponed where a few operations are related to far more than the rest. So here each
// sort of operation has many copies, which behave alike and have keys of their own. The first few
// sorts touch everything instead, and sort 0 absorbs the last, which overdraws the allowance.
fn wide_case(seed: u64) -> Case {
  var rng = random.new(seed)
  (sorts, wide_sorts, copies) = (7, 3, 20)
  (merging_odds, commuting_share) = (4 + rng.below(12), rng.below(4))
  answers = List.filled_by(sorts * sorts, _ => (rng.below(merging_odds), rng.below(sorts)))
  commuting = List.filled_by(sorts * sorts, _ => rng.below(4) < commuting_share)
  kinds = sorts * copies
  sorts_of = List.filled_by(kinds * kinds, pair => pair / kinds % sorts * sorts + pair % sorts)
  world = World {
    keys: List.filled_by(kinds, kind => match kind % sorts {
      0..=2 => Keys<Int>.everything
      3..=5 => Keys<Int>.only([kind / sorts])
      else => Keys<Int>.only([])
    }),
    merging: List.filled_by(kinds * kinds, pair => match answers[sorts_of[pair]] {
      _ if sorts_of[pair] == sorts - 1 => Answer.combines(0)
      (0, _) => Answer.cancels
      (1 | 2, sort) => Answer.combines(pair % kinds / sorts * sorts + sort)
      else => Answer.neither
    }),
    commuting: sorts_of.map(pair => commuting[pair]),
  }

  var drawn = List<Int>()
  for _ in 0..4 + rng.below(3) {
    sort = wide_sorts + rng.below(sorts - wide_sorts)
    drawn.append(List.filled_by(copies, number => number * sorts + sort))
    drawn.append(List.filled_by(rng.below(3), _ => rng.below(wide_sorts)))
    if rng.below(3) == 0 {
      drawn.append(List.filled(copies, sorts - 1) + [rng.below(sorts)])
    }
  }

  log = List.filled_by(drawn.size, index => Op { kind: drawn[index], made_from: [index] })
  reach = if rng.below(2) == 0 { any_distance } else { 1 + rng.below(80) }
  Case { world, log, protected: [], reach }
}

// Kind 0 touches everything, and absorbs the one before it. Each such merge brings a few of the
// last run within reach of their partners, which then leave room for another.
fn closing_case(seed: u64) -> Case {
  var rng = random.new(seed)
  kinds = 80
  world = World {
    keys: List.filled_by(kinds, kind => if kind == 0 {
      Keys<Int>.everything
    } else {
      :only([kind])
    }),
    merging: List.filled_by(kinds * kinds, pair => if pair / kinds == pair % kinds {
      Answer.combines(pair % kinds)
    } else {
      Answer.neither
    }),
    commuting: List.filled_by(kinds * kinds, pair => pair % kinds == 0),
  }

  var last_run = List.filled_by(kinds - 1, at => at + 1)
  var drawn = last_run.flat_map(kind => [0, kind])
  rng.shuffle(edit last_run)
  drawn.append(last_run)
  log = List.filled_by(drawn.size, index => Op { kind: drawn[index], made_from: [index] })
  Case { world, log, protected: [], reach: 2 + rng.below(3) }
}

test "no merge is missed because work was postponed, with pauses or without" (seed: u64) {
  case = if each(true, false) { wide_case(seed) } else { closing_case(seed) }
  expect case.merges(outcome_of(case.compacted())).is_empty()

  var rng = random.new(~seed)
  var compactor = KeyedCompactor.new(case.log, [], case.rules(), keys(case.world, _), case.reach)
  while not compactor.is_done() {
    compactor.advance(rng.below(2000))
    compactor.protect(rng.below(case.log.size + 1)) catch PositionCrossed(_) {}
  }

  expect case.merges(outcome_of(compactor.into_result())).is_empty()
}

// Random cases seldom have this. 7 cancels 1, which lets 3 go back past 2 and absorb 0. Only then
// are 2 and 6 within reach.
test "a pair comes within reach when one that touches everything moves out from between them" {
  touched: List<Keys<Int>> = [
    :only([0]),
    :only([0]),
    :only([1]),
    :everything,
    :only([1]),
    :only([1]),
    :only([1]),
    :only([0]),
  ]

  log = List.filled_by(8, kind => Op { kind, made_from: [kind] })
  var world = World {
    keys: touched,
    merging: List.filled(64, Answer.neither),
    commuting: List.filled(64, false),
  }

  for (earlier, later) in [(3, 7), (2, 3), (4, 6), (5, 6)] {
    world.commuting[earlier * 8 + later] = true
  }

  for (earlier, later) in [(1, 7), (2, 6)] { world.merging[earlier * 8 + later] = :cancels }
  world.merging[3] = :combines(3)

  expect Case { world, log, protected: [], reach: 3 }.compacted().replaces == [[0, 3], [4], [5]]
}
