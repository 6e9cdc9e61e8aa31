// Draws long logs that repeat a few patterns, and rules for them at random, and fails if the work
// on one grows faster than it should with keys. Usage: patterns CHECK FIRST_SEED LAST_SEED
import compaction { KeyedCompactor, Keys, Reach, Rules, any_distance }
import random

// Operations of different kinds may have the same number, and so the same key.
data Op { kind: Int, number: Int }

type Touches = no_key | first_key | second_key | both_keys | shared_key | everything
type Answer = cancels | combines(Int) | neither

// `touches` has an item for each kind, and the others have one for each pair of kinds.
data World { touches: List<Touches>, merging: List<Answer>, commuting: List<Bool> }

fn keys(world: World, op: Op) -> Keys<Int> {
  match world.touches[op.kind] {
    :no_key => :only([])
    :first_key => :only([2 * op.number])
    :second_key => :only([2 * op.number + 1])
    :both_keys => :only([2 * op.number, 2 * op.number + 1])
    :shared_key => :only([2 * op.number, -1])
    :everything => :everything
  }
}

fn World.pair(self, earlier: Op, later: Op) -> Int { earlier.kind * @touches.size + later.kind }

fn cancels(world: World, earlier: Op, later: Op) -> Bool {
  world.merging[world.pair(earlier, later)] == :cancels
}

fn combine(world: World, earlier: Op, later: Op) -> Op? {
  :combines(kind) = world.merging[world.pair(earlier, later)] else return none
  Op { kind, number: if kind == earlier.kind { earlier.number } else { later.number } }
}

fn commutes(world: World, earlier: Op, later: Op) -> Bool {
  world.commuting[world.pair(earlier, later)]
}

// The first few kinds touch everything, and two others never combine into one of those.
const wide_kinds = 3
const kinds = 8

fn random_world(edit rng: random.Rng) -> World {
  (merging_odds, commuting_share) = (5 + rng.below(25), 1 + rng.below(3))
  World {
    touches: List.filled_by(kinds, kind => if kind < wide_kinds {
      Touches.everything
    } else {
      Touches.all[rng.below(4)]
    }),
    merging: List.filled_by(kinds * kinds, pair => {
      (earlier, later) = (pair / kinds, pair % kinds)
      lowest = if min(earlier, later) < wide_kinds { 0 } else { wide_kinds }
      match rng.below(merging_odds) {
        0 => Answer.cancels
        1 => Answer.combines(min(earlier, later))
        2 => Answer.combines(if rng.below(2) == 0 { earlier } else { later })
        3 => Answer.combines(lowest + rng.below(kinds - lowest))
        else => Answer.neither
      }
    }),
    commuting: List.filled_by(kinds * kinds, _ => rng.below(4) < commuting_share),
  }
}

// Some operations, which either come once or are repeated for each number.
data Part { motif: List<Int>, numbers: Numbers }
type Numbers = once | rising | falling | shuffled

// Only kinds from `lowest` on are repeated.
fn random_parts(edit rng: random.Rng, lowest: Int) -> List<Part> {
  List.filled_by(3 + rng.below(5), _ => if rng.below(2) == 0 {
    Part { motif: [rng.below(wide_kinds)], numbers: :once }
  } else {
    motif = List.filled_by(1 + rng.below(3), _ => lowest + rng.below(kinds - lowest))
    Part { motif, numbers: Numbers.all[1 + rng.below(3)] }
  })
}

fn log_of(parts: [Part], count: Size) -> List<Op> {
  var rng = random.new(1), log = List<Op>()
  for part in parts {
    var numbers = List.filled_by(if part.numbers is :once { 1 } else { count }, number => number)
    if part.numbers is :falling { numbers.reverse() }
    if part.numbers is :shuffled { rng.shuffle(edit numbers) }
    for number in numbers { log.append(part.motif.map(kind => Op { kind, number })) }
  }

  log
}

fn World.compactor(self, log: List<Op>, reach: Reach) -> KeyedCompactor<Op, Int> {
  rules = Rules {
    cancels: cancels(self, _, _),
    combine: combine(self, _, _),
    commutes: commutes(self, _, _),
  }

  KeyedCompactor.new(log, [], rules, keys(self, _), reach)
}

// Few operations touch everything, and few share a key, so the steps should be linear with no
// reach.
fn takes_few_steps(seed: u64) -> Bool {
  var rng = random.new(seed)
  world = random_world(edit rng)
  log = log_of(random_parts(edit rng, wide_kinds), 4000)
  var compactor = world.compactor(log, any_distance)
  compactor.advance(200 * log.size)
  compactor.is_done()
}

// With a reach, any number may touch everything or share a key. This goes by the clock, so that it
// sees the work inside a step. One slow run may be the machine's fault, so it takes three to fail.
// A few seeds in a thousand, such as 392, draw a kind of log that README.md says is still slow.
fn takes_linear_time(seed: u64) -> Bool {
  var rng = random.new(~seed), world = random_world(edit rng)
  if rng.below(2) == 0 { world.touches[kinds - 1] = :shared_key }
  parts = random_parts(edit rng, 0)
  [500, 1000, 2000].any(count => {
    world.time_for(log_of(parts, 16 * count)) < world.time_for(log_of(parts, count)) * 64 + 10ms
  })
}

fn World.time_for(self, log: List<Op>) -> Duration {
  var compactor = @compactor(log, 8)
  start = Clock.monotonic()
  while not compactor.is_done() { compactor.advance(1000) }
  Clock.monotonic() - start
}

type Check = steps | time

fn arguments(args: [Text]) -> (Check, u64, u64)? {
  [check, first, last] = args else return none
  (try Check.from_name(check), try first.to_u64(), try last.to_u64())
}

fn main() -> u8 {
  (check, first, last) = arguments(Env.args().map(arg => "{arg}")) else {
    Log.line("usage: patterns steps|time FIRST_SEED LAST_SEED")
    return 2
  }

  var status: u8 = 0
  for seed in first..=last {
    is_quick = if check is :steps { takes_few_steps(seed) } else { takes_linear_time(seed) }
    if not is_quick {
      Console.print("seed {seed} fails the check of its {check.name}")
      status = 1
    }
  }

  status
}
