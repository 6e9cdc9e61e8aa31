// Counts the calls that reach the user's own functions, by whatever route. The compactors' own
// claims only count those made through the `ask_` methods, since a claim can't name a stored
// function. Here the rules are functions that it can name. This file is only for its proofs.
import ../compaction {
  Compacted, Compactor, KeyedCompactor, KeyedRules, Keys, PositionCrossed, PositionOutOfRange,
  Reach, Rules,
}
import ../meaning { can_cancel, can_trade, combination }

// An operation holds the rules' answers for each id that may follow it, so no answer is ruled out.
// It holds the keys for each id too, so a combined operation may have any.
pub data Op {
  id: Int,
  canceling: Set<Int>,
  combining: Map<Int, Int>,
  commuting: Set<Int>,
  touching: Map<Int, List<Int>>,
}

fn cancels(earlier: Op, later: Op) -> Bool { earlier.canceling.has(later.id) }

fn combine(earlier: Op, later: Op) -> Op? {
  Op { ..later, id: try earlier.combining.get(later.id) }
}

fn commutes(earlier: Op, later: Op) -> Bool { earlier.commuting.has(later.id) }

pub fn counted_rules() -> Rules<Op> { Rules { cancels, combine, commutes } }

// The code and the claims both hear the rules through the `ask_` methods, so a slip in one of those
// would fool both. This says that each passes on just what its own rule answers.
pub proof fn answers_are_passed_on(earlier: Op, later: Op) {
  claim can_cancel(counted_rules(), earlier, later) == cancels(earlier, later)
  claim identical(combination(counted_rules(), earlier, later), combine(earlier, later))
  claim can_trade(counted_rules(), earlier, later) == commutes(earlier, later)
}

// `advance(steps)` calls each rule at most that many times, however far the work has got.
pub fn advance(edit compactor: Compactor<Op>, steps: Size) {
  require compactor.rules == counted_rules()
  claim cancels.calls.size <= steps, combine.calls.size <= steps, commutes.calls.size <= steps

  compactor.advance(steps)
}

// `new` calls no rules.
pub fn begin(log: List<Op>, protected: [Int], rules: Rules<Op>, reach: Reach) -> Compactor<Op>
    fails PositionOutOfRange {
  claim never uses cancels
  claim never uses combine
  claim never uses commutes

  Compactor.new(log, protected, rules, reach)
}

// Nor does `is_done` or `into_result`, however far the work has got.
pub fn finish(take compactor: Compactor<Op>) -> (Bool, Compacted<Op>) {
  claim never uses cancels
  claim never uses combine
  claim never uses commutes

  (compactor.is_done(), compactor.into_result())
}

// Nor does `protect`, whether or not it's refused.
pub fn pause(edit compactor: Compactor<Op>, position: Int)
    fails PositionOutOfRange | PositionCrossed {
  claim never uses cancels
  claim never uses combine
  claim never uses commutes

  compactor.protect(position)
}

fn touched(op: Op) -> Keys<Int> {
  if op.touching.get(op.id) is some(listed) { :only(listed) } else { :everything }
}

pub fn counted_keyed_rules() -> KeyedRules<Op, Int> {
  KeyedRules { rules: counted_rules(), keys: touched }
}

// This is written again from the spec, so that a slip in meaning.stet's version would show.
spec fn are_related(one: Op, other: Op) -> Bool {
  touched(one) is :everything or touched(other) is :everything or any key: Int {
    touched(one) is :only(first)
      and touched(other) is :only(second)
      and first.has(key)
      and second.has(key)
  }
}

pub proof fn answers_count_only_if_related(earlier: Op, later: Op) {
  (keyed, related) = (counted_keyed_rules(), are_related(earlier, later))

  claim can_cancel(keyed, earlier, later) == (related and cancels(earlier, later))
  claim identical(
    combination(keyed, earlier, later),
    if related { combine(earlier, later) } else { none },
  )
  claim can_trade(keyed, earlier, later) == (not related or commutes(earlier, later))
}

pub fn advance_with_keys(edit compactor: KeyedCompactor<Op, Int>, steps: Size) {
  require compactor.rules == counted_keyed_rules()
  claim cancels.calls.size <= steps, combine.calls.size <= steps, commutes.calls.size <= steps
  claim touched.calls.size <= steps
  claim before cancels(one, other) { are_related(one, other) }
  claim before combine(one, other) { are_related(one, other) }
  claim before commutes(one, other) { are_related(one, other) }

  compactor.advance(steps)
}

pub fn begin_with_keys(
  log: List<Op>,
  protected: [Int],
  keyed: KeyedRules<Op, Int>,
  reach: Reach,
) -> KeyedCompactor<Op, Int> fails PositionOutOfRange {
  claim never uses cancels
  claim never uses combine
  claim never uses commutes
  claim never uses touched

  KeyedCompactor.new(log, protected, keyed.rules, keyed.keys, reach)
}

pub fn finish_with_keys(take compactor: KeyedCompactor<Op, Int>) -> (Bool, Compacted<Op>) {
  claim never uses cancels
  claim never uses combine
  claim never uses commutes
  claim never uses touched

  (compactor.is_done(), compactor.into_result())
}

pub fn pause_with_keys(edit compactor: KeyedCompactor<Op, Int>, position: Int)
    fails PositionOutOfRange | PositionCrossed {
  claim never uses cancels
  claim never uses combine
  claim never uses commutes
  claim never uses touched

  compactor.protect(position)
}
