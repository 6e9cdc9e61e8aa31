// Counts the calls that reach the user's own functions, by whatever route. The claims in
// compaction.stet only count those made through the `ask_` methods, since a claim can't name a
// stored function. Here the rules are functions that it can name. This file is only for its proofs.
import ../compaction { Compacted, Compactor, PositionOutOfRange, Reach, Rules }
import ../meaning { can_cancel, can_trade, combination }

// An operation holds the rules' answers for each id that may follow it, so no answer is ruled out.
pub data Op { id: Int, canceling: Set<Int>, combining: Map<Int, Int>, commuting: Set<Int> }

fn cancels(earlier: Op, later: Op) -> Bool { earlier.canceling.has(later.id) }

fn combine(earlier: Op, later: Op) -> Op? {
  Op { ..later, id: try earlier.combining.get(later.id) }
}

fn commutes(earlier: Op, later: Op) -> Bool { earlier.commuting.has(later.id) }

pub fn counted_rules() -> Rules<Op> { Rules { cancels, combine, commutes } }

// The code and the claims both hear the rules through the `ask_` methods, so a slip in one of those
// would fool both. This says that each passes on just what its own rule answers.
pub proof fn answers_are_passed_on(earlier: Op, later: Op) {
  claim can_cancel(counted_rules(), earlier, later) == cancels(earlier, later)
  claim identical(combination(counted_rules(), earlier, later), combine(earlier, later))
  claim can_trade(counted_rules(), earlier, later) == commutes(earlier, later)
}

// `advance(steps)` calls each rule at most that many times, however far the work has got.
pub fn advance(edit compactor: Compactor<Op>, steps: Size) {
  require compactor.rules == counted_rules()
  claim cancels.calls.size <= steps, combine.calls.size <= steps, commutes.calls.size <= steps

  compactor.advance(steps)
}

// `new` calls no rules.
pub fn begin(log: List<Op>, protected: [Int], rules: Rules<Op>, reach: Reach) -> Compactor<Op>
    fails PositionOutOfRange {
  claim never uses cancels
  claim never uses combine
  claim never uses commutes

  Compactor.new(log, protected, rules, reach)
}

// Nor does `is_done` or `into_result`, however far the work has got.
pub fn finish(take compactor: Compactor<Op>) -> (Bool, Compacted<Op>) {
  claim never uses cancels
  claim never uses combine
  claim never uses commutes

  (compactor.is_done(), compactor.into_result())
}
