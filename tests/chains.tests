// How many steps it takes when each merge clears the way for one that's earlier in the log.
import compaction { Compactor, Reach, Rules, any_distance }
import random

// Overwrites a variable, with a constant or with the value of another.
data Assign { target: Int, source: Int? = none }

fn cancels(_earlier: Assign, _later: Assign) -> Bool { false }

fn combine(earlier: Assign, later: Assign) -> Assign? {
  if earlier.target == later.target and later.source != later.target { later } else { none }
}

fn commutes(earlier: Assign, later: Assign) -> Bool {
  earlier.target != later.target
    and earlier.source != later.target
    and later.source != earlier.target
}

// A value is handed from each variable to the next, and each is then reset. No copy can be dropped
// until the one that reads it has been.
fn chain(links: Size) -> List<Assign> {
  var log = List<Assign>()
  for variable in 0..links {
    log.push(Assign { target: variable + 1, source: variable })
    log.push(Assign { target: variable })
  }

  log.push(Assign { target: links })
  log
}

fn expect_copies_dropped_quickly(log: List<Assign>, reach: Reach) {
  pairs = List.filled_by(log.size, later => min(later, reach)).sum()
  var compactor = Compactor.new(log, [], Rules { cancels, combine, commutes }, reach)
  compactor.advance(10 * pairs)
  expect compactor.is_done()

  compacted = compactor.into_result()
  resets = log.filter(op => op.source is none)
  expect compacted.log.sorted_by(op => op.target) == resets.sorted_by(op => op.target)
}

test "a chain of copies doesn't cost a pass over the log for each link" {
  expect_copies_dropped_quickly(chain(200), each(any_distance, 50))
}

test "nor does one that's broken in places, and has bystanders all around" (seed: u64) {
  var rng = random.new(seed), log = List<Assign>()
  max_gap = rng.below(4)
  for op in chain(1 + rng.below(100)) {
    // Each bystander has a variable of its own.
    bystanders = rng.below(max_gap + 1)
    for _ in 0..bystanders { log.push(Assign { target: -1 - log.size }) }
    if op.source is none or rng.below(50) > 0 { log.push(op) }
  }

  for _ in 0..rng.below(100) { log.push(Assign { target: -1 - log.size }) }

  // A copy and its reset have two of the chain's operations between them, and three gaps.
  expect_copies_dropped_quickly(log, 3 + 3 * max_gap + rng.below(2 * log.size))
}

test "merges that clear no way don't each cost a recheck" {
  var log = List<Assign>()
  for batch in 0..20 {
    variables = List.filled_by(60, at => batch * 60 + at)
    log.append(variables.map(target => Assign { target, source: -1 }))
    log.append(variables.map(target => Assign { target }))
  }

  expect_copies_dropped_quickly(log, 64)
}
