// The package's promises from end to end, for any rules and any way of applying an operation. This
// file is only here for its proofs.

// This covers every module that's imported here. If one that users import said it, their releases
// would have to prove our claims again, for types that those proofs have never been tried with.
must only panic explicitly

import ./compaction {
  Compacted, Compactor, Fate, KeyedCompactor, KeyedRules, PositionOutOfRange, Reach, Rules, compact,
  compact_with_keys, is_protected,
}
import ./meaning { are_truthful, keeps_state, keys_are_truthful, replay }
import ./proofs/recording

// These can stand for any types, since the package does nothing with an operation but move it and
// show it to the rules.
pub data Op { id: Int }
pub data State { id: Int }

pub fn compact_at_once(
  log: List<Op>,
  protected: [Int],
  rules: Rules<Op>,
  reach: Reach,
  apply: fn(State, Op) -> State,
  start: State,
) -> Compacted<Op> fails PositionOutOfRange {
  claim if succeeds and are_truthful(rules, apply) {
    no_reader_can_tell(log, protected, result, apply, start)
  }

  claim if succeeds { result.log.size <= log.size and result.accounts_for(log) }
  claim if succeeds {
    result.records_moves_from(log, rules) and result.respects_positions()
  }

  claim if succeeds { kept_are_in_order(result.fates) }
  claim if succeeds { result.is_fully_merged(rules, reach) }
  claim terminates

  compacted = compact(log, protected, rules, reach)
  proof recording.stays_in_order(rules, log, compacted.ledger())
  proof if are_truthful(rules, apply) {
    readers_are_safe(log, protected, compacted, rules, apply, start)
  }

  compacted
}

// With keys, what the three rules would say about unrelated operations needn't be true.
pub fn compact_at_once_with_keys(
  log: List<Op>,
  protected: [Int],
  keyed: KeyedRules<Op, Int>,
  reach: Reach,
  apply: fn(State, Op) -> State,
  start: State,
) -> Compacted<Op> fails PositionOutOfRange {
  claim if succeeds and are_truthful(keyed, apply) {
    no_reader_can_tell(log, protected, result, apply, start)
  }

  claim if succeeds { result.log.size <= log.size and result.accounts_for(log) }
  claim if succeeds {
    result.records_moves_from(log, keyed) and result.respects_positions()
  }

  claim if succeeds { kept_are_in_order(result.fates) }
  claim terminates

  compacted = compact_with_keys(log, protected, keyed.rules, keyed.keys, reach)
  proof recording.stays_in_order(keyed, log, compacted.ledger())
  proof if are_truthful(keyed, apply) {
    readers_are_safe(log, protected, compacted, keyed, apply, start)
  }

  compacted
}

pub type Turn = advance(Size) | protect(Int)

// The same holds however the work is divided, wherever it stops, and whenever readers pause. Each
// position that isn't refused is added to `protected`, which keeps those that it began with.
pub fn compact_with_pauses(
  log: List<Op>,
  edit protected: List<Int>,
  rules: Rules<Op>,
  reach: Reach,
  turns: [Turn],
  apply: fn(State, Op) -> State,
  start: State,
) -> Compacted<Op> fails PositionOutOfRange {
  claim every position in old protected { protected.has(position) }
  claim if succeeds and are_truthful(rules, apply) {
    no_reader_can_tell(log, protected, result, apply, start)
  }

  claim if succeeds { result.log.size <= log.size and result.accounts_for(log) }
  claim if succeeds {
    result.records_moves_from(log, rules) and result.respects_positions()
  }

  claim if succeeds { kept_are_in_order(result.fates) }
  claim if succeeds {
    every position: Int {
      result.positions.has(position) == is_protected(position, protected, log.size)
    }
  }

  var compactor = Compactor.new(log, protected, rules, reach)
  for turn in turns {
    invariant every position: Int {
      compactor.protects(position) == is_protected(position, protected, log.size)
    }

    match turn {
      :advance(steps) => compactor.advance(steps)
      :protect(position) => {
        compactor.protect(position) catch _ { continue }
        protected.push(position)
      }
    }
  }

  compacted = compactor.into_result()
  proof recording.stays_in_order(rules, log, compacted.ledger())
  proof if are_truthful(rules, apply) {
    readers_are_safe(log, protected, compacted, rules, apply, start)
  }

  compacted
}

pub fn compact_with_pauses_and_keys(
  log: List<Op>,
  edit protected: List<Int>,
  keyed: KeyedRules<Op, Int>,
  reach: Reach,
  turns: [Turn],
  apply: fn(State, Op) -> State,
  start: State,
) -> Compacted<Op> fails PositionOutOfRange {
  claim every position in old protected { protected.has(position) }
  claim if succeeds and are_truthful(keyed, apply) {
    no_reader_can_tell(log, protected, result, apply, start)
  }

  claim if succeeds { result.log.size <= log.size and result.accounts_for(log) }
  claim if succeeds {
    result.records_moves_from(log, keyed) and result.respects_positions()
  }

  claim if succeeds { kept_are_in_order(result.fates) }
  claim if succeeds {
    every position: Int {
      result.positions.has(position) == is_protected(position, protected, log.size)
    }
  }

  var compactor = KeyedCompactor.new(log, protected, keyed.rules, keyed.keys, reach)
  for turn in turns {
    invariant every position: Int {
      compactor.protects(position) == is_protected(position, protected, log.size)
    }

    match turn {
      :advance(steps) => compactor.advance(steps)
      :protect(position) => {
        compactor.protect(position) catch _ { continue }
        protected.push(position)
      }
    }
  }

  compacted = compactor.into_result()
  proof recording.stays_in_order(keyed, log, compacted.ledger())
  proof if are_truthful(keyed, apply) {
    readers_are_safe(log, protected, compacted, keyed, apply, start)
  }

  compacted
}

pub proof fn truthful_rules_and_keys_are_enough(
  keyed: KeyedRules<Op, Int>,
  apply: fn(State, Op) -> State,
) {
  require are_truthful(keyed.rules, apply), keys_are_truthful(keyed, apply)
  claim are_truthful(keyed, apply)
}

// With no reach given, no pair is too far apart.
pub fn compact_by_default(log: List<Op>, protected: [Int], rules: Rules<Op>) -> Compacted<Op>
    fails PositionOutOfRange {
  claim if succeeds { result.is_fully_merged(rules, log.size) }

  compact(log, protected, rules)
}

pub fn compactor_by_default(log: List<Op>, protected: [Int], rules: Rules<Op>) -> Compactor<Op>
    fails PositionOutOfRange {
  claim if succeeds { result.reach >= log.size }

  Compactor.new(log, protected, rules)
}

// A new reader ends in the same state. So does one that paused, and goes on in the shorter log from
// its new position. And replaying the shorter log to there gives the state that it paused in.
spec fn no_reader_can_tell(
  log: [Op],
  protected: [Int],
  compacted: Compacted<Op>,
  apply: fn(State, Op) -> State,
  start: State,
) -> Bool {
  at_end = replay(apply, start, log)
  replay(apply, start, compacted.log) == at_end and every paused in protected {
    0 <= paused <= log.size
      and compacted.positions.get(paused) is some(moved)
      and 0 <= moved <= compacted.log.size
      and replay(apply, start, compacted.log[..moved]) == replay(apply, start, log[..paused])
      and replay(apply, replay(apply, start, log[..paused]), compacted.log[moved..]) == at_end
  }
}

spec fn kept_are_in_order(fates: [Fate]) -> Bool {
  every later in 0..fates.size {
    every earlier in 0..later {
      if fates[earlier] is :kept(first) and fates[later] is :kept(second) { first < second }
    }
  }
}

proof fn readers_are_safe(
  log: [Op],
  protected: [Int],
  compacted: Compacted<Op>,
  rules: any meaning.Declares<Op>,
  apply: fn(State, Op) -> State,
  start: State,
) {
  require are_truthful(rules, apply), compacted.is_reduction_of(log, rules)
  require every paused in protected { compacted.positions.has(paused) }
  claim no_reader_can_tell(log, protected, compacted, apply, start)

  keeps_state(rules, apply, start, log, compacted.log)
  prove every paused, moved in compacted.positions {
    replay(apply, start, compacted.log[..moved]) == replay(apply, start, log[..paused])
      and replay(apply, replay(apply, start, log[..paused]), compacted.log[moved..])
        == replay(apply, start, log)
  } by {
    // The prefixes give the same state, and so the rest of the shorter log ends the same way.
    keeps_state(rules, apply, start, log[..paused], compacted.log[..moved])
    meaning.replay_in_two(apply, start, compacted.log[..moved], compacted.log[moved..])
  }
}
