// Finds out where a pair can meet, one trade at a time. Nothing in the log moves meanwhile.
import ./chain { Id }
import ./keyed_log { KeyedLog }
import ./rules { Rules }

// The later one goes back as far as it can. If something blocks it, the earlier one then comes
// forward to just after that. Each asks only about the entries that are related to it.
pub data Approach {
  earlier: Id,
  later: Id,
  // How far the one that's moving has got.
  reached: Id,
  blocker: Id? = none,
}

pub type Progress =
  | under_way(Approach)
  | meets_after(Id)  // This is the earlier one itself, if the later one came all the way.
  | blocked(Id, Id)  // What the earlier one can't pass, and what the later one can't.

pub fn Approach.new(earlier: Id, later: Id) -> Approach {
  Approach { earlier, later, reached: later }
}

// Calls `commutes` at most once.
pub fn Approach.step<Op: Owned, K: Key + Copy + Owned>(
  self,
  log: KeyedLog<Op, K>,
  rules: Rules<Op>,
) -> Progress {
  if @blocker is some(blocker) {
    next = log.next_related(@earlier, @reached, :forward) else return :meets_after(blocker)
    if log.order.is_before(blocker, next) { return :meets_after(blocker) }
    if not rules.ask_commutes(log.op(@earlier), log.op(next)) { return :blocked(next, blocker) }
    return :under_way(Approach { ..self, reached: next })
  }

  next = log.next_related(@later, @reached, :backward) else return :meets_after(@earlier)
  if not log.order.is_before(@earlier, next) { return :meets_after(@earlier) }
  if rules.ask_commutes(log.op(next), log.op(@later)) {
    :under_way(Approach { ..self, reached: next })
  } else {
    :under_way(Approach { ..self, reached: @earlier, blocker: next })
  }
}
